// Writing with a marker that the caller chooses. renaming.tests has the lines that it renames.

import ../las { read, salvage }
import ../src/problem { Problem }
import ./answers { refusal, squeezed }
import ./files { Head, file_with_rows, plain_rows, usual_rows, with_lines }

// The ordinary clean file of a log with the usual rows, whose own marker is -999.25.
fn customary_file() -> List<u8> {
  read(Head {}.file("100.0 10 2.1/100.5 -999.25 2.2/101.0 30 -999.25/")).write()
}

test "the chosen marker is NULL's value and stands in every gap, and the log doesn't change" {
  log = read(file_with_rows(usual_rows))
  ordinary = log.write()
  expect log.write_with_marker("-999.25") == customary_file()
  expect (try log.header().well_item("NULL")).value == "-9999".bytes
  expect log.write() == ordinary and squeezed(ordinary).contains("/NULL . -9999 : NULL VALUE/")
  expect log.write_with_marker("-9999") == ordinary
}

test "a number can stand for a word, in a log that runs upward" {
  head = Head { null: "NaN", start: "101.0", stop: "100.0", step: "-0.5" }
  log = read(head.file("101.0 30 2.3/100.5 NaN 2.2/100.0 10 2.1/"))
  clean = squeezed(log.write_with_marker("1E30"))
  expect clean.contains("/STEP .M 0.5 : STEP/NULL . 1E30 : NULL VALUE/")
  expect clean.ends_with("RHOB/100.0 10 2.1/100.5 1E30 2.2/101.0 30 2.3")
}

test "an unreadable reading is written as the chosen marker, and is still counted" {
  log = salvage(file_with_rows("100.0 10 2.1/100.5 ***** 2.2/101.0 30 -9999/"))
  remark = "~Other\r\nSALVAGED: unreadable readings 1, dropped lines 0\r\n"
  expect log.write_with_marker("-999.25") == customary_file().replace("~A", "{remark}~A")
}

test "a log with no NULL is given the chosen one" {
  data = "100.0 10 2.1/100.5 20 2.2/101.0 30 2.3"
  log = read(file_with_rows("{data}/").replace("NULL. -9999 :", "# No marker"))
  clean = squeezed(log.write_with_marker("-9999"))
  expect clean.contains("/NULL . -9999 : NULL VALUE/") and clean.ends_with("RHOB/{data}")
}

test "a marker has to be one short number that NULL could declare" {
  log = read(file_with_rows(usual_rows))
  not_numbers = ["", "NaN", "-999,25", "-999.25 0", " -999.25", "-999.25\n", "-", "1.5-999.25"]
  over_limits = ["-999.25000000000000000000", "1e36028797018963969", "1e-36028797018963969"]
  for null in not_numbers[..] + over_limits {
    expect log.write_with_marker(null) fails Problem { line: none, reason: :unusable_marker, .. }
  }

  expect log.write_with_marker([0xB0]) fails Problem { line: none, reason: :unusable_marker, .. }
}

test "a marker is spelled as it was given" {
  null = each("-999.2500000000000000000", "+.5", "7.", "-0", "1e36028797018963968")
  clean = read(file_with_rows(usual_rows)).write_with_marker(null)
  expect squeezed(clean).contains("/NULL . {null} : NULL VALUE/")
  expect squeezed(clean).ends_with("/100.5 {null} 2.2/101.0 30 {null}")
  expect read(clean).write() == clean
}

fn choosing(null: Str, data: Str) -> Text {
  log = salvage(file_with_rows(data))
  _ = log.write_with_marker(null) catch problem { return refusal(problem) }
  "written"
}

test choosing {
  "-999.25", "1 7 -999.25/"                             => "marker_in_use at line 14, value 3"
  "-999.25", "1 -9.992500E2 7/"                         => "marker_in_use at line 14, value 2"
  "0", "1 7 7/2 -0.00 0/"                               => "marker_in_use at line 15, value 2"
  "100.50", "100.0 7 7/100.5 7 7/"                      => "marker_in_use at line 15, value 1"

  // The first such row in the file isn't the shallowest.
  "8", "3 7 7/2 7 8/1 8 7/"                             => "marker_in_use at line 15, value 3"

  "-999.25", "1 999.25 -999.2500000000000000000000001/" => "written"

  // A row that's dropped isn't written.
  "8", "1 7 7/2 8/3 7 7/"                               => "written"
}

type Small = Int where -3 <= it <= 3
type SmallRows = List<(Small, Small?, Small?)> where 1 <= it.size <= 4

test "a marker is refused just if a row has its value, and otherwise every curve reads back" (
  rows: SmallRows,
  null: Small,
) {
  lines = rows.map(row => "{row.0} {row.1 else -9999}.0 {row.2 else -9999}0e-1/")
  log = read(file_with_rows(lines.join("")))
  if rows.any(row => row.0 == null or row.1 == null or row.2 == null) {
    expect log.write_with_marker("{null}.00") fails Problem { reason: :marker_in_use, .. }
    return
  }

  again = read(log.write_with_marker("{null}.00"))
  expect again.curve(0) == log.curve(0) and again.curve(1) == log.curve(1)
}

test "a header value that was the marker becomes the chosen one" {
  parameters =
    "~P\nBHT.DEGC -999.25 : was -999.25\nRM.OHMM -999.2 :\nRMF.OHMM -9999 :\nNULL. -999.25 :"
  file = with_lines(Head {}.file(plain_rows), parameters).replace("~C", "EKB.M -999.2500 :\n~C")
  log = read(file)
  clean = squeezed(log.write_with_marker("-9999"))
  expect clean.contains("/EKB .M -9999 :/")
  expect clean.contains(
    "/BHT .DEGC -9999 : was -999.25/RM .OHMM -999.2 :/RMF .OHMM -9999 :/ORIG_NULL . -999.25 :/"
  )

  for same in [squeezed(log.write_with_marker("-999.250")), squeezed(log.write())] {
    expect same.contains("/EKB .M -999.2500 :/") and same.contains("/BHT .DEGC -999.25 : was")
  }

  expect log.header() == read(file).header()
}

table Place | lines: Str {
  version   | "~V\nNAME.U VALUE : TEXT"
  well      | "NAME.U VALUE : TEXT"
  old_well  | "NAME.U TEXT : VALUE\n~V\nVERS. 1.2 :"
  parameter | "~P\nNAME.U VALUE : TEXT"
}

test "a header value is missing after a marker is chosen if it was before, and otherwise is kept" (
  own: Small,
  chosen: Small,
  place: Place,
) {
  for name in ["BHT", "STEP SIZE", "NULLS", "ORIG_NULL", "RUN 2"] {
    for value in -3..=3 {
      for spelled in ["{value}", "{value}.0", "{value}0e-1"] {
        line = place.lines.replace("NAME", name).replace("VALUE", spelled).replace("TEXT", "{own}")
        log = read("~W\nNULL. {own} :\n{line}\n~C\nDEPT.M :\nGR. {own} :\n~O\n{own}\n~A\n7 8\n")
        written = read(log.write_with_marker("{chosen}.00")).header()
        kept = try written.declarations().first_where(item => item.unit == "U".bytes)
        expected = if value == own and own != chosen { "{chosen}.00" } else { spelled }
        expect kept.value == expected.bytes and kept.description == "{own}".bytes
        expect written.curves == log.header().curves and written.other == log.header().other
      }
    }
  }
}

// How this parameter is written, in a log whose own marker gives way to -9999.
fn written_parameter(own: Str, line: Str) -> Text {
  log = read(with_lines(Head { null: own }.file(plain_rows), "~P\n{line}"))
  clean = log.write_with_marker("-9999")
  expect read(clean).curve(0) == log.curve(0)
  (squeezed(clean).cut_text("~Parameter/").1 else "").cut('/').0
}

test written_parameter {
  "", "BHT -999.25"               => "BHT . -9999 :"
  "-999.25", "STRT.M -999.25 :"   => "ORIG_STRT .M -9999 :"
  "-999.25", "NULL_GR. -999.25 :" => "ORIG_NULL_GR . -999.25 :"
  "-999.25", "BHT. -999.25 C :"   => "BHT . -999.25 C :"
  "-999.25", "BHT. -9999.0 :"     => "BHT . -9999.0 :"
  "NaN", "BHT. NaN :"             => "BHT . NaN :"

  // These don't begin with the word NULL, but the last would get the written file refused.
  "-999.25", ". -999.25 : NULL"   => ". -9999 : NULL"
  "-999.25", "2 NULL. -999.25 :"  => "2 NULL . -9999 :"
  "NaN", "2 NULL. NaN :"          => "ORIG_2 NULL . NaN :"
}

test "a written step that equals the old marker is still the step" {
  clean = read(Head { null: "0.5" }.file(plain_rows)).write_with_marker("-9999")
  expect squeezed(clean).contains("/STEP .M 0.5 : STEP/")
}
