import ./src/grid { Gap }

// A file with one curve. A slash separates its rows.
fn file_with(well: Str, data: Str) -> Text {
  "~V\nVERS. 2.0 :\nWRAP. NO :\n~W\n{well}\n~C\nDEPT.M :\nGR.API :\n~A\n{data.replace("/", "\n")}\n"
}

const null_line = "NULL. -999.25 :"

fn shown(curve: Curve) -> Text {
  curve.samples.map(sample => "{sample.depth}={sample.reading else "_"}").join(" ")
}

fn samples_of(data: Str) -> Text {
  shown(read(file_with(null_line, data)).curve(0) else panic("no curve"))
}

test samples_of {
  "3 0.30/2 -999.25/1 0.10" => "1=0.10 2=_ 3=0.30"
  "10 1/-5 2/9.5 3/1e2 4"   => "-5=2 9.5=3 10=1 1e2=4"
  "2.0 1/1 2/2.00 3/2 4"    => "1=2 2.0=1 2.00=3 2=4"
}

test "gaps are the runs of samples that have no reading" {
  log = read(file_with(null_line, "6 -999.25/5 0/4 -999.25/3 -999.250/2 7/1 -999.25"))
  expect (try log.curve(0)).gaps
    == [Gap { start: 0, end: 1 }, Gap { start: 2, end: 4 }, Gap { start: 5, end: 6 }]
  expect log.curve(1) is none and log.curve(-1) is none
}

test "only the declared marker is a gap" {
  log = read(file_with("NULL. -9999 :", "1 -999.25/2 -9999.0"))
  expect shown(try log.curve(0)) == "1=-999.25 2=_"
}

test "with no declared marker, the customary one is neither a gap nor a measurement" {
  expect shown(try read(file_with("", "1 5")).curve(0)) == "1=5"
  expect read(file_with("", "1 5/2 -999.25")) fails Problem {
    line: 11,
    reason: :undeclared_marker,
    ..,
  }
}

expect read(file_with(null_line, "")) fails Problem { reason: :no_rows, .. }

expect nearest_float("45.10") == 45.1 and nearest_float("+.5") == 0.5 and nearest_float("5.") == 5.0
expect nearest_float("1e999") is none
