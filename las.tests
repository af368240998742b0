// The main job: reading a log's curves, and writing it clean. Each rule has its own file in tests/.

import ./src/grid { Gap }
import ./tests/answers { first_curve }
import ./tests/files { file_with, null_line }

fn samples_of(data: Str) -> Text { first_curve(read(file_with(null_line, data))) }

test samples_of {
  "3 0.30/2 -999.25/1 0.10" => "1=0.10 2=_ 3=0.30"
  "10 1/-5 2/9.5 3/1e2 4"   => "-5=2 9.5=3 10=1 1e2=4"
  "2.0 1/1 2/2.00 3/2 4"    => "1=2 2.0=1 2.00=3 2=4"
}

test "gaps are the runs of samples that have no reading" {
  log = read(file_with(null_line, "6 -999.25/5 0/4 -999.25/3 -999.250/2 7/1 -999.25"))
  expect (try log.curve(0)).gaps
    == [Gap { start: 0, end: 1 }, Gap { start: 2, end: 4 }, Gap { start: 5, end: 6 }]
  expect log.curve(1) is none and log.curve(-1) is none
}

expect read(file_with(null_line, "")) fails Problem { reason: :no_rows, .. }

expect nearest_float("45.10") == 45.1 and nearest_float("+.5") == 0.5 and nearest_float("5.") == 5.0
expect nearest_float("1e999") is none

const wrapped_sample: [u8] = embed "samples/wrapped.las"
const clean_sample: [u8] = embed "samples/clean.las"

test "an old wrapped file is written clean" {
  log = read(wrapped_sample)
  expect log.write().utf8_lossy() == clean_sample.utf8_lossy()
  expect log.findings().map(finding => finding.kind) == [:stop_differs]
}

test "a clean file has no findings, and is written as it was" {
  log = read(clean_sample)
  expect log.findings().is_empty() and log.write() == clean_sample
}

test "a wrapped file that has lost any one value is refused" {
  (head, data) = wrapped_sample.cut_bytes("~A\n")
  lines = (try (try data).utf8()).replace("-999", " -999").lines()
  for damaged in 0..lines.size {
    for lost in 0..lines[damaged].words().count() {
      var words = lines.map(line => line.words().list())
      _ = words[damaged].remove(lost)
      file = concat([head, "~A\n", words.map(line => line.join(" ")).join("\n")])
      expect read(file) fails Problem { reason: :wrong_row_size | :depth_not_alone, .. }
    }
  }
}
