fn shown(item: Item) -> Text {
  [item.mnemonic, item.unit, item.value, item.description].map(part => part.utf8_lossy()).join("|")
}

fn fields(line: Str) -> Text { shown(parse(line)) }

fn curve_fields(line: Str) -> Text { shown(parse_curve(line)) }

fn old_well_fields(line: Str) -> Text { shown(parse_old_well(line)) }

test fields {
  "STRT.M  1670.0 : START DEPTH"      => "STRT|M|1670.0|START DEPTH"
  "BHT .DEGC\t35.5:Temperature"       => "BHT|DEGC|35.5|Temperature"
  "COMP.  ANY OIL CO. LTD. : COMPANY" => "COMP||ANY OIL CO. LTD.|COMPANY"
  "UWI . : WELL ID"                   => "UWI|||WELL ID"
  "RUN 1.M 20 :"                      => "RUN 1|M|20|"

  // Colons in the unit, the value or the description.
  "TIME.HH:MM 12:30 : Start (hh:mm)"  => "TIME|HH:MM|12:30|Start (hh:mm)"
  "TIME. 12:30:05: Start"             => "TIME||12:30:05|Start"
  "LOC . Block : 12 : LOCATION"       => "LOC||Block : 12|LOCATION"
  "LOC . Lat: 25 N:LOCATION"          => "LOC||Lat: 25 N|LOCATION"
  "BS.MM 200:1 bit"                   => "BS|MM|200|1 bit"
  "null. -999.25 : NULL : absent"     => "null||-999.25|NULL : absent"

  // No colon, or no dot.
  "DATE. 13-DEC-86 12:30"             => "DATE||13-DEC-86 12:30|"
  "NULL -999.25 : NULL VALUE"         => "NULL||-999.25|NULL VALUE"
  "NULL -9999 : No data."             => "NULL||-9999|No data."
  "STEP=0.5 : STEP"                   => "STEP||0.5|STEP"
  "STRT: 1670.5"                      => "STRT||1670.5|"
  "STEP 1 metre."                     => "STEP||1 metre.|"
  "STEP2.M 0.5 :"                     => "STEP2|M|0.5|"
  "WELL: AIN DAR No. 12"              => "WELL||AIN DAR No. 12|"
  "WELL : AIN DAR 12 : NAME"          => "WELL||AIN DAR 12|NAME"
  "STRT.M-100.5 :"                    => "STRT|M|-100.5|"
  "STRT..1IN :"                       => "STRT|.1IN||"
  "VOL.M3 :"                          => "VOL|M3||"
  "REMARKS"                           => "REMARKS|||"
}

test curve_fields {
  "DT  .US/M  60 520 32 00:10 SONIC" => "DT|US/M|60 520 32 00|10 SONIC"
  "GR.API:Gamma ray"                 => "GR|API||Gamma ray"
  "GR.API: Gamma : corrected"        => "GR|API||Gamma : corrected"
  "RES.OHM.M : Ratio 1:2"            => "RES|OHM.M||Ratio 1:2"
  "DEPT..1IN :"                      => "DEPT|.1IN||"
  "TIME.HH:MM : Time"                => "TIME|HH:MM||Time"
  "DEPT:1.FT : Depth"                => "DEPT:1|FT||Depth"
  "GR:RUN2 .API : Gamma"             => "GR:RUN2|API||Gamma"
  "STEP-1.M :"                       => "STEP-1|M||"
  "GR: Gamma ray."                   => "GR|||Gamma ray."
}

test old_well_fields {
  "COMP.  COMPANY: ANY OIL LTD."     => "COMP||ANY OIL LTD.|COMPANY"
  "DATE.  LOG DATE: 13-DEC-86 12:30" => "DATE||13-DEC-86 12:30|LOG DATE"
  "WELL.  AIN DAR 12"                => "WELL||AIN DAR 12|"
  "STEP.M  -0.125:"                  => "STEP|M|-0.125|"
}

test "bytes that aren't UTF-8 are kept" {
  arabic: [u8; 3] = [0xC8, 0xC6, 0xD1]  // "Well", in Windows-1256.
  expect parse(concat(["WELL. ", arabic, " : NAME"])).value == arabic
}
