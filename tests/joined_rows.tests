// Wrapped files whose ~C lists more curves than their rows have.

import ../las { loss_message, problem_message, read, salvage }
import ../src/problem { Problem }
import ./answers { curve_at, refusal_or }
import ./files { Head, Shape, Stride, drawn_log, lookalike_log, with_lines }

const four_rows = "100.0/10 2.0/100.5/20 2.2/101.0/30 2.3/101.5/40 2.4/"
const same_curves = "DEPT.M :\nGR.GAPI :\nRHOB.G/C3 :"

// The file lists six curves, and its rows begin on line 17.
fn doubled(step: Str, stop: Str, data: Str, extra_curves: Str = same_curves) -> Text {
  with_lines(Head { wrap: "YES", step, stop }.file(data), extra_curves)
}

test "a wrapped file that lists twice its curves is refused, by salvage too" {
  data = each(four_rows, "100.0 10 2.0/100.5 20 2.2/101.0 30 2.3/101.5 40 2.4/")
  file = doubled("0.5", "101.5", data, each(same_curves, "NPHI. :\nILD. :\nSP. :"))
  expect read(file) fails Problem { line: 17, column: none, .. }
  expect salvage(file) fails Problem { line: 17, column: none, .. }
  _ = read(file) catch problem {
    expect problem_message(problem).contains("~C may list too many curves")
  }
}

test "such a file is read if its STEP or its STOP fits the longer rows, or its STEP is 0" {
  (step, stop) = each(("1", "101.5"), ("0", "101.5"), ("0.5", "101.0"))
  log = read(doubled(step, stop, four_rows))
  expect curve_at(log, 2) == "100.0=100.5 101.0=101.5"
}

test "an unreadable reading in such a file is salvaged only if its STOP fits the longer rows" {
  data = four_rows.replace("40", "*****")
  file = doubled("0.5", "101.5", data)
  expect read(file) fails Problem { line: 21, column: 5, reason: :not_a_number }
  expect salvage(file) fails Problem { line: 21, column: 5, reason: :not_a_number }

  log = salvage(doubled("0.5", "101.0", data))
  expect curve_at(log, 3) == "100.0=20 101.0=_"
  expect log.losses().map(loss_message)
    == [`line 21, value 5: "*****" at depth 101.0 is unreadable, so it's a gap`]
}

test "rows are never joined, however they're wrapped and however often ~C lists their curves" (
  shape: Shape,
  start: i16,
  stride: Stride,
) {
  (head, lines) = drawn_log(shape, start, stride)
  for copies in 1..=5 {
    extra_curves = "X.U :\n".repeat(copies * shape.sum())
    file = with_lines(head.replace("NO", "YES"), extra_curves) + lines.join("")
    expect read(file) fails Problem { .. }
    expect salvage(file) fails Problem { .. }
  }
}

test "a log whose readings look like depths is read if its STEP or its STOP is true" (
  shape: Shape,
) {
  (head, lines) = lookalike_log(shape, 10, 5)
  data = lines.join("")
  expect read(head.replace("STEP.M 10e-1", "STEP.M 5e-1") + data) succeeds
  expect read(head.replace("STOP.M 50e-1", "STOP.M 55e-1") + data) succeeds
}

// Salvage has to give the same answer as ordinary reading.
fn with_six_curves(step: Str, stop: Str, data: Str) -> Text {
  file = doubled(step, stop, data)
  answer = refusal_or(file, _ => "read")
  if answer != "read" { expect salvage(file) fails Problem { .. } }
  answer
}

test with_six_curves {
  "-1", "1", "4 7 7/3 7 7/2 7 7/1 7 7/"               => "joined_rows at line 17"
  "1", "", "1 7 7/2 7 7/"                             => "joined_rows at line 17"
  "1", "TD", "# Run 1/1 7 7/# Run 2/2-7.5 7/"         => "joined_rows at line 18"

  // Only the first STOP in ~W counts, by its value.
  "1", "1.00\nSTOP. 2", "1 7 7/2 7 7/"                => "read"
  "1", "2\nSTOP. 1", "1 7 7/2 7 7/"                   => "joined_rows at line 18"

  // Each row has to have the number, at the start of one of its own lines.
  "1", "4", "1 7 7/2 7 7/3 7 7/7 4 7/"                => "read"
  "1", "4", "1 7 7 2 7 7/3 7 7/2 7 7/"                => "read"

  // The ends are in step, and nothing is rounded.
  "1", "2", "1 7 7/1.5 7 7/"                          => "joined_rows at line 17"
  "1", "2", "1 7 7/-0.5 7 7/"                         => "joined_rows at line 17"
  "1", "2", "1 7 7/2.0000000000000000000000001 7 7/"  => "joined_rows at line 17"
  "1", "2", "0.5 7 7/-1e-99 7 7/"                     => "joined_rows at line 17"
  "1", "2", "0.5 7 7/1e-99 7 7/"                      => "read"
  "1", "2", "1 7 7/1.4999999999999999999999999 7 7/"  => "read"
  "1", "2", "1 7 7/-0.5000000000000000000000001 7 7/" => "read"
  "1", "2", "1 7 7/1e99 7 7/"                         => "read"
  "1", "2", "-9e14 7 7/1.7e16 7 7/"                   => "read"

  // Any other problem comes first, and salvage still refuses the file.
  "1", "4", "1 7 7/2 7 7/3 7 7/4 7 7"                 => "cut_reading at line 19"
  "1", "4", "1 7 7/2 7 7/3 7 */4 7 7/"                => "not_a_number at line 19, value 3"
  "1", "4", "1 7 7/2 7 7/3 7 7/4 7 7/~O/Null is 7"    => "doubtful_marker at line 22"

  // Cut into pieces, these would give a row at depth 2.
  "1", "6", "1/7 7/2/7 7/3/7/7/3.5/7 7/"              => "joined_rows at line 17"
  "1", "6", "1/7 7/2/7 7/3/7/7/3.5/7 7"               => "cut_reading at line 21"
}
