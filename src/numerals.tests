fn likeliest_in(line: Str) -> Text { numerals_in(line).map(found => found.likeliest()).join(" ") }

test likeliest_in {
  "Null is .5, +.5 or -.5"   => ".5 .5 -.5"
  "NULL VALUE.5 or....5"     => "5 5"
  "NULL VALUE.-9999."        => "-9999"
  "Null is .999.25 or .1E+3" => "999.25 .1E+3"
  "Edited 13-12-86"          => "13-12-86"
  "See - e.g. the header."   => ""
}

fn may_give(line: Str, null: Str) -> Bool {
  marker = Marker.chosen(null) else panic("not a marker")
  numerals_in(line).any(found => found.may_be(marker))
}

test may_give {
  "Null is .5", "5"     => true
  "Null is .5", "0.5"   => true
  "NULL VALUE.5", "0.5" => true
  "Null is 5", "0.5"    => false
  "Null is -.5", "-5"   => false
}
