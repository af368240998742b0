fn value_of(text: Str) -> Text {
  if Depth.parse(text) is some(depth) { format_units(depth.units) } else { "refused" }
}

test value_of {
  "1670.1250"                               => "1670.125"
  "+.5"                                     => "0.5"
  "-0012."                                  => "-12"
  "-0.000"                                  => "0"
  "1.6701E+03"                              => "1670.1"
  "0e999999999999999999999"                 => "0"
  "0.30000000000000004"                     => "0.30000000000000004"
  "1.000000000000000000000000000000000000000000000" => "1"
  "-999999999999999.9999999999999999999999" => "-999999999999999.9999999999999999999999"
  "1000000000000000"                        => "refused"
  "0.00000000000000000000001"               => "refused"
  "1e999999999999"                          => "refused"
  "12,5"                                    => "refused"
  "NaN"                                     => "refused"
  ""                                        => "refused"
}

test "tenths add up exactly" {
  expect 3 * (try parse_units("0.1")) == (try parse_units("0.3"))
}

test "any number of units reads back as it was written" (units: i128) {
  expect parse_units(format_units(units)) == units
}

fn bounds_of(step: Str) -> Text {
  if step_bounds(step) is some(bounds) { "{bounds.least} to {bounds.most}" } else { "none" }
}

test bounds_of {
  "10e-22"                   => "5 to 15"
  "-11e-22"                  => "6 to 16"
  "10.001e-22"               => "6 to 15"
  "-11.333333333333333333333333333333333333333333333e-22" => "6 to 16"
  "-11.3333333333333333333333333333333333333333333334e-22" => "6 to 17"
  "0.7e-22"                  => "1 to 1"
  "0.07e-22"                 => "none"
  "1e-999999999999999999999" => "none"
  "1e16"                     => "none"
  "1e999999999999999999999"  => "none"
  "-0.0"                     => "none"
  "VARIES"                   => "none"
}
