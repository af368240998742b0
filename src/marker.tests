fn marker_in(lines: Str) -> Text {
  marker = find(lines.lines().map(line => item.parse(line))) catch problem {
    return problem.reason.name
  }

  marker?.text else "undeclared"
}

test marker_in {
  "NULL. -999.25 : NULL VALUE"         => "-999.25"
  "null.M -9999 : Absent since 1986"   => "-9999"
  "NULL.-999.25:"                      => "-999.25"
  "NULL -999.25"                       => "-999.25"
  "NULL -999. :"                       => "-999."
  "NULL: -999.25"                      => "-999.25"
  "NULL. NULL VALUE: -999.25"          => "-999.25"
  "NULL=-9999"                         => "-9999"
  "NULL-999.25"                        => "-999.25"
  "NULL,.5"                            => ".5"
  "NULL .9999"                         => "9999"
  "NULL VALUE. -9999 :"                => "-9999"
  "NULL. -1 :\nNULL_GR. -1.0 :"        => "-1"
  "NULL. -1 :\nNULLIFIED. 3 :"         => "-1"
  "NULL. -1 :\nNULL POLICY. strict :"  => "-1"
  "NULL. NaN : Not a number"           => "NaN"
  "NULL VALUE. nan : -9999"            => "nan"
  "NULL VALUE. NaN : Note : 10"        => "NaN"
  "NULL. NONE : -9999"                 => "-9999"
  "NULL.-9999 NaN :"                   => "-9999"
  "NULL. -999.25 :\nNULL. -999.2500 :" => "-999.25"
  "NULL. : NULL VALUE"                 => "undeclared"
  "NULL VALUE :"                       => "undeclared"
  "STEP.M 0.5 :"                       => "undeclared"
  "NULL. -999,25 :"                    => "unreadable_marker"
  "NULL. -999.25 -9999 :"              => "unreadable_marker"
  "NULL. : Gaps are -9999"             => "unreadable_marker"
  "NULL -9999 no data."                => "unreadable_marker"
  "NULL.-9999 0 :"                     => "unreadable_marker"
  ".NULL -9999"                        => "doubtful_marker"
  "(NULL)-999.75"                      => "doubtful_marker"
  "NULL. -1 :\nNULL2. -9999 :"         => "doubtful_marker"
  "NULL. 1e99999999999999999999 :"     => "unreadable_marker"
  "NULL. not given :"                  => "unreadable_marker"
  "NULL. -999.25 :\nNULL. -9999 :"     => "conflicting_markers"
  "NULL. -1 :\nNULL. NaN : -1"         => "conflicting_markers"
}

test "a marker matches its value in any spelling, and nothing near it" {
  marker = Marker.customary()
  for word in ["-999.25", "-999.2500", "-0999.25", "-9.9925E+02", "-99925e-2"] {
    expect marker.matches(word)
  }

  for word in ["999.25", "-999.2", "-9992.5", "-999.250000000000000000000000000000000000001", "x"] {
    expect not marker.matches(word)
  }
}

expect Marker("0").matches("-0.00")
expect Marker("NaN").matches("nan") and not Marker("NaN").matches("0")

test "a marker keeps its spelling, unless that's over 64 characters longer than it needs to be" {
  padded = "-999.25" + "0".repeat(66)
  expect marker_in("NULL. {padded} :") == padded
  expect marker_in("NULL. {padded}0 :") == "-99925E-2"
}
