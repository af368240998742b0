// Wrapped files whose ~C lists more curves than their rows have.

import ../las { problem_message, read, salvage }
import ../src/problem { Problem }
import ./files { Head }

const four_rows = "100.0/10 2.0/100.5/20 2.2/101.0/30 2.3/101.5/40 2.4/"
const same_curves = "DEPT.M :\nGR.GAPI :\nRHOB.G/C3 :\n"

// The file lists six curves, and its rows begin on line 17.
fn doubled(step: Str, stop: Str, data: Str, extra_curves: Str = same_curves) -> Text {
  Head { wrap: "YES", step, stop }.file(data).replace("~A", "{extra_curves}~A")
}

test "a wrapped file that lists twice its curves is refused, by salvage too" {
  data = each(four_rows, "100.0 10 2.0/100.5 20 2.2/101.0 30 2.3/101.5 40 2.4/")
  file = doubled("0.5", "101.5", data, each(same_curves, "NPHI. :\nILD. :\nSP. :\n"))
  expect read(file) fails Problem { line: 17, column: none, .. }
  expect salvage(file) fails Problem { line: 17, column: none, .. }
  _ = read(file) catch problem {
    expect problem_message(problem).contains("~C may list too many curves")
  }
}

test "such a file is read if its STEP or its STOP fits the longer rows, or its STEP is 0" {
  (step, stop) = each(("1", "101.5"), ("0", "101.5"), ("0.5", "101.0"))
  log = read(doubled(step, stop, four_rows))
  expect (try log.curve(2)).samples.map(sample => "{sample.depth}={sample.reading else "_"}")
    == ["100.0=100.5", "101.0=101.5"]
}
