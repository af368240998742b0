// Wrapped files that have lost whole lines, though the values that are left add up.

import ../las { read }
import ./answers { refusal_or, step_lines, verdict }
import ./files { Head, Shape, Stride, drawn_log, is_part_of }

// These have lost the lines `20 2.2` and `101.0`.
const spliced_rows = "100.0/10 2.1/100.5/30 2.3/101.5/40 2.4/"

test "a wrapped file that has lost the end of one row and the start of the next is refused" {
  downward = Head { wrap: "YES", stop: "101.5" }
  expect verdict(downward.file(spliced_rows)) == "lost_lines at line 16"

  upward = Head { wrap: "YES", start: "101.5", stop: "100.0", step: "-0.5" }
  expect verdict(upward.file("101.5/30 2.3/100.5/20 2.2/100.0/10 2.1/")) == "lost_lines at line 14"
}

test "a skip is read if STEP is 0 or simply wrong, or if each row is one line" {
  (step, data, found) = each(
    ("0", spliced_rows, ""),
    ("0.1", spliced_rows, "step_differs"),
    ("0.5", "100.0 10 2.1/100.5 30 2.3/101.5 40 2.4/", "step_differs"),
  )
  file = Head { wrap: "YES", stop: "101.5", step }.file(data)
  expect verdict(file) == found
  expect step_lines(read(file).write()) == ["STEP .M 0 : STEP"]
}

test "wrapped rows are read if they're at most one and a half steps apart" {
  rounded = Head { wrap: "YES", stop: "100.46", step: "0.1524" }
  expect verdict(rounded.file("100.00/10 2.1/100.15/20 2.2/100.30/30 2.3/100.46/40 2.4/"))
    == "step_differs"

  stretched = Head { wrap: "YES", stop: "101.25" }
  expect verdict(stretched.file("100.0/10 2.1/100.5/20 2.2/101.25/30 2.3/")) == "step_differs"
}

// A slash separates the lines. The rows have one curve, and begin on line 7.
fn with_step(well: Str, data: Str) -> Text {
  file = "~V/WRAP. YES :/~C/DEPT.M :/GR.API :/~A/{data}/~W/{well}/".replace("/", "\n")
  refusal_or(file, _ => "read")
}

test with_step {
  "STEP. -1", "1/7/2/7/4/7/6/7"                        => "lost_lines at line 9"
  "STEP. 1", "6/7/4/7/3/7"                             => "lost_lines at line 7"
  "STEP. 1", "1/7/1.5/7/3.0001/7"                      => "lost_lines at line 9"
  "STEP. 1", "1/7/1.4999/7/4/7"                        => "read"
  "STEP. 1", "1/7/1/7/1.1/7/2/7"                       => "read"
  "STEP. 0.100000000000000005551115", ".1/7/.2/7/.4/7" => "lost_lines at line 9"

  // Only the jump's first row counts, and a comment isn't one of its lines.
  "STEP. 1", "1 7/2 7/# Run 2/4/7/5/7"                 => "read"
  "STEP. 1", "1 7/2 7/4/7/6 7"                         => "lost_lines at line 9"

  // Only the first STEP in ~W counts.
  "STEP. 1/STEP. 0", "1/7/2/7/4/7"                     => "lost_lines at line 9"
  "STEP. VARIES/STEP. 1", "1/7/2/7/4/7"                => "read"
  "~P/STEP. 1", "1/7/2/7/4/7"                          => "read"
}

test "whichever run of lines is lost, no reading is given at another's depth" (
  shape: Shape,
  start: i16,
  stride: Stride,
) {
  (head, lines) = drawn_log(shape, start, stride)
  whole = read(head + lines.join(""))
  last_row = lines.size - shape.size
  for first in 1..last_row {
    for end in first + 1..=last_row {
      // Two neighbors are still in step if the first two depths are left, or the last two.
      if first <= shape.size and end > last_row - shape.size { continue }
      log = read(head + (lines[..first] + lines[end..]).join("")) catch _ { continue }
      expect is_part_of(log, whole)
    }
  }
}
