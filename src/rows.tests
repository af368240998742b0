// A slash separates the lines, and an underscore is a gap.
fn read_rows(text: Str, curve_count: Size, is_wrapped: Bool) -> Text {
  lines = sections.split("~A\n{text.replace("/", "\n")}").rows
  rows = parse(lines, curve_count, is_wrapped, Marker.customary()) catch problem {
    return "{problem.reason.name} at {problem.line else 0}:{problem.column else 0}"
  }

  rows
    .map(row => "{row.depth.text}: {row.readings.map(value => value else "_").join(" ")}")
    .join(", ")
}

test read_rows {
  "10.0 1.50 -999.2500/10.5 -9.9925E2 1e-400", 2, false     => "10.0: 1.50 _, 10.5: _ 1e-400"
  "1 0.12345678901234567890123456789012345678901", 1, false => "1: 0.12345678901234567890123456789012345678901"
  "1 2 3/2 4 *****", 2, false                               => "not_a_number at 3:3"
  "1 2,5", 1, false                                         => "not_a_number at 2:2"
  "DEPT GR/1 2", 1, false                                   => "not_a_number at 2:1"
  "-999.250 2", 1, false                                    => "missing_depth at 2:1"
  "1e15 2", 1, false                                        => "depth_out_of_range at 2:1"
  "1/2 3", 2, false                                         => "wrong_row_size at 2:0"
}

test "wrapped rows may be out of order if their lines show where each begins" {
  expect read_rows("2/5 6/1/7 8/3/9 -999.25", 2, true) == "2: 5 6, 1: 7 8, 3: 9 _"
}

test "two lost lines can't turn readings into depths" {
  expect read_rows("100/45/101/46/102/47/103/48", 1, true) == "100: 45, 101: 46, 102: 47, 103: 48"
  expect read_rows("100/101/46/102/103/48", 1, true) == "doubtful_wrapping at 6:0"
}
