import ../las { problem_message, read, salvage }
import ../src/problem { Problem }
import ./files { Head }

const usual_rows = "100.0 10 2.1/100.5 -9999.0 2.2/101.0 30 -9999/"

fn file_with_rows(data: Str) -> Text { Head { null: "-9999" }.file(data) }

// The ordinary clean file of a log with the usual rows, whose own marker is -999.25.
fn customary_file() -> List<u8> {
  read(Head {}.file("100.0 10 2.1/100.5 -999.25 2.2/101.0 30 -999.25/")).write()
}

// A slash is a line end, and each run of spaces is one space.
fn squeezed(file: [u8]) -> Text {
  file.utf8_lossy().lines().map(line => line.words().list().join(" ")).join("/")
}

test "the chosen marker is NULL's value and stands in every gap, and the log doesn't change" {
  log = read(file_with_rows(usual_rows))
  ordinary = log.write()
  expect log.write_with_marker("-999.25") == customary_file()
  expect (try log.header().well_item("NULL")).value == "-9999".bytes
  expect log.write() == ordinary and squeezed(ordinary).contains("/NULL . -9999 : NULL VALUE/")
  expect log.write_with_marker("-9999") == ordinary
}

test "a number can stand for a word, in a log that runs upward" {
  head = Head { null: "NaN", start: "101.0", stop: "100.0", step: "-0.5" }
  log = read(head.file("101.0 30 2.3/100.5 NaN 2.2/100.0 10 2.1/"))
  clean = squeezed(log.write_with_marker("1E30"))
  expect clean.contains("/STEP .M 0.5 : STEP/NULL . 1E30 : NULL VALUE/")
  expect clean.ends_with("RHOB/100.0 10 2.1/100.5 1E30 2.2/101.0 30 2.3")
}

test "an unreadable reading is written as the chosen marker, and is still counted" {
  log = salvage(file_with_rows("100.0 10 2.1/100.5 ***** 2.2/101.0 30 -9999/"))
  remark = "~Other\r\nSALVAGED: unreadable readings 1, dropped lines 0\r\n"
  expect log.write_with_marker("-999.25") == customary_file().replace("~A", "{remark}~A")
}

test "a log with no NULL is given the chosen one" {
  data = "100.0 10 2.1/100.5 20 2.2/101.0 30 2.3"
  log = read(file_with_rows("{data}/").replace("NULL. -9999 :", "# No marker"))
  clean = squeezed(log.write_with_marker("-9999"))
  expect clean.contains("/NULL . -9999 : NULL VALUE/") and clean.ends_with("RHOB/{data}")
}

test "a marker has to be one short number that NULL could declare" {
  log = read(file_with_rows(usual_rows))
  not_numbers = ["", "NaN", "-999,25", "-999.25 0", " -999.25", "-999.25\n", "-", "1.5-999.25"]
  over_limits = ["-999.25000000000000000000", "1e36028797018963969", "1e-36028797018963969"]
  for null in not_numbers[..] + over_limits {
    expect log.write_with_marker(null) fails Problem { line: none, reason: :unusable_marker, .. }
  }

  expect log.write_with_marker([0xB0]) fails Problem { line: none, reason: :unusable_marker, .. }
}

test "a marker is spelled as it was given" {
  null = each("-999.2500000000000000000", "+.5", "7.", "-0", "1e36028797018963968")
  clean = read(file_with_rows(usual_rows)).write_with_marker(null)
  expect squeezed(clean).contains("/NULL . {null} : NULL VALUE/")
  expect squeezed(clean).ends_with("/100.5 {null} 2.2/101.0 30 {null}")
  expect read(clean).write() == clean
}

fn verdict(null: Str, data: Str) -> Text {
  log = salvage(file_with_rows(data))
  _ = log.write_with_marker(null) catch problem {
    return "{problem.reason.name} at {problem_message(problem).cut(':').0}"
  }

  "written"
}

test verdict {
  "-999.25", "1 7 -999.25/"                             => "marker_in_use at line 14, value 3"
  "-999.25", "1 -9.992500E2 7/"                         => "marker_in_use at line 14, value 2"
  "0", "1 7 7/2 -0.00 0/"                               => "marker_in_use at line 15, value 2"
  "100.50", "100.0 7 7/100.5 7 7/"                      => "marker_in_use at line 15, value 1"

  // The first such row in the file isn't the shallowest.
  "8", "3 7 7/2 7 8/1 8 7/"                             => "marker_in_use at line 15, value 3"

  "-999.25", "1 999.25 -999.2500000000000000000000001/" => "written"

  // A row that's dropped isn't written.
  "8", "1 7 7/2 8/3 7 7/"                               => "written"
}

type Small = Int where -3 <= it <= 3
type SmallRows = List<(Small, Small?, Small?)> where 1 <= it.size <= 4

test "a marker is refused just if a row has its value, and otherwise every curve reads back" (
  rows: SmallRows,
  null: Small,
) {
  lines = rows.map(row => "{row.0} {row.1 else -9999}.0 {row.2 else -9999}0e-1/")
  log = read(file_with_rows(lines.join("")))
  if rows.any(row => row.0 == null or row.1 == null or row.2 == null) {
    expect log.write_with_marker("{null}.00") fails Problem { reason: :marker_in_use, .. }
    return
  }

  again = read(log.write_with_marker("{null}.00"))
  expect again.curve(0) == log.curve(0) and again.curve(1) == log.curve(1)
}
