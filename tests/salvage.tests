import ../las { Log, loss_message, read, salvage }
import ../src/losses { Loss, UnreadableReading }
import ../src/problem { Problem }
import ./answers { refusal }
import ./files { Head, plain_rows, with_lines }

// A slash separates the rows, and an underscore is a gap.
fn rows_in(log: Log) -> Text {
  curves = List.filled_by(log.header().curves.size, at => log.curve(at) else panic("no curve"))
  List
    .filled_by(curves[0].samples.size, at => {
      readings = curves.map(curve => curve.samples[at].reading else "_")
      "{curves[0].samples[at].depth} {readings.join(" ")}"
    })
    .join("/")
}

fn shown(loss: Loss) -> Text {
  match loss {
    :unreadable(it) => "{it.line}: {it.bytes.utf8_lossy()} at {it.depth} in {it.curve}"
    :dropped(run) => "{run.first_line}-{run.last_line}: {run.depth_before}..{run.depth_after}"
  }
}

// The rows, the losses and the kinds of finding, or else where the file is refused.
fn salvaged(file: [u8]) -> Text {
  problem = problem_with(file) else panic("the file isn't damaged")
  log = salvage(file) catch own {
    return if own == problem { refusal(own) } else { "another problem" }
  }

  kinds = log.findings().map(finding => Text(finding.kind.name))
  ([rows_in(log)] + log.losses().map(shown) + kinds).join(", ")
}

fn problem_with(file: [u8]) -> Problem? {
  _ = read(file) catch problem { return problem }
  none
}

const wrapped_sample: [u8] = embed "../samples/wrapped.las"

test "a good file gives the same log, with no losses" {
  (log, whole) = (salvage(wrapped_sample), read(wrapped_sample))
  expect log.losses().is_empty() and whole.losses().is_empty()
  expect log.write() == whole.write() and log.findings() == whole.findings()
}

const starred_rows = "100.0 10 2.1/100.5 ***** 2.2/101.0 -999.25 2,3/"

test "an unreadable reading becomes a gap" {
  expect salvaged(Head {}.file(starred_rows))
    == "100.0 10 2.1/100.5 _ 2.2/101.0 _ _, 15: ***** at 100.5 in 0, 16: 2,3 at 101.0 in 1"
}

test "an unreadable reading needn't be UTF-8" {
  file = Head {}.file(starred_rows)
  (log, starred) = (salvage(file.bytes.replace("*****", [0xB0])), salvage(file))
  first = Loss.unreadable(UnreadableReading { line: 15, depth: "100.5", curve: 0, bytes: [0xB0] })
  expect log.losses() == [first, starred.losses()[1]]
  expect log.write() == starred.write() and log.findings().is_empty()
}

const merged_rows =
  "DEPT GR RHOB/100.0 10 2.1/100.5 20/# note/-999.25 30 2.3/101.5 40 2.4/2 RUNS MERGED/"

test "bad rows and remarks are dropped, and neighbors among them are one loss" {
  expect salvaged(Head { stop: "101.5" }.file(merged_rows))
    == "100.0 10 2.1/101.5 40 2.4, 14-14: ..100.0, 16-18: 100.0..101.5, 20-20: 101.5.., step_differs"
}

test "a row that's cut off is dropped" {
  file = Head { stop: "102.0" }.file("100.0 10 2.1/100.5 20 2.2/101.0 {each("30 2", "3", "30 -")}")
  expect salvaged(file) == "100.0 10 2.1/100.5 20 2.2, 16-16: 100.5.., stop_differs"

  log = salvage(file)
  expect log.range().start == "100.0" and log.range().stop == "100.5" and log.range().step == "0.5"
}

// The data follows a good row on line 14.
fn after_good_row(data: Str) -> Text { salvaged(Head { step: "0" }.file("100 1 2/{data}")) }

test after_good_row {
  "100.5 3 4 5/101 5 6"  => "100 1 2/101 5 6, 15-15: 100..101"
  "1e15 3 4/101 5 6"     => "100 1 2/101 5 6, 15-15: 100..101"
  "101 3 -99"            => "100 1 2, 15-15: 100.., stop_differs"
  "101 3 -"              => "100 1 2/101 3 _, 15: - at 101 in 1"
  "101 2,3-999.25/"      => "100 1 2/101 _ _, 15: 2,3 at 101 in 0"

  // Only the row that the file stops in can be cut off.
  "100.5 3 -99/101 5"    => "100 1 2/100.5 3 -99, 16-16: 100.5.., stop_differs"

  // Losses are in the file's order, and not the log's.
  "?/99 * 4/?/98 5 ?/"   => "98 5 _/99 _ 4/100 1 2, 15-15: 100..99, 16: * at 99 in 0, 17-17: 99..98, 18: ? at 98 in 1, stop_differs"

  // A refusal has the first problem that ordinary reading meets.
  "101 * 4/~A/"          => "repeated_section at line 16"
  "101 * 4/~/102 5 6/"   => "stray_row at line 17"
  "101 * 4/~P/NULL. 7"   => "conflicting_markers"
  "101 * 4/~O/NULL. 7"   => "not_a_number at line 15, value 2"

  // Only a kept row's reading puts the marker in doubt.
  "101 * 7/~O/Null is 7" => "not_a_number at line 15, value 2"
  "101 7/~O/Null is 7"   => "100 1 2, 15-15: 100.., stop_differs"
}

test "a file with no row left is refused" {
  expect salvaged(Head {}.file("")) == "no_rows"
  expect salvaged(Head {}.file("100.0 * */100.5 20/")) == "wrong_row_size at line 15"
}

fn with_no_null(last: Str) -> Text {
  salvaged(Head {}.file("100.0 10 2.1/100.5 NaN 2.2/101.0 {last}/").replace("NULL.", "#"))
}

test with_no_null {
  "30 2.3"      => "100.0 10 2.1/100.5 _ 2.2/101.0 30 2.3, 15: NaN at 100.5 in 0, no_marker"
  "-999.25 2.3" => "not_a_number at line 15, value 2"
  "-999.25"     => "100.0 10 2.1/100.5 _ 2.2, 15: NaN at 100.5 in 0, 16-16: 100.5.., stop_differs, no_marker"
}

test "a row of a log with no curve but the depth isn't taken for a remark" {
  expect salvage("~C\nDEPT.M :\n~A\n1\n*\n3\n").losses().map(shown) == ["5-5: 1..3"]
}

test "a depth's spare zeros aren't repeated in each loss, if there are over 64" {
  (zeros, repeated) = each((64, 64), (65, 0))
  log = salvage(Head {}.file("100.5{"0".repeat(zeros)} * 2/?/"))
  depth = "100.5{"0".repeat(repeated)}"
  expect log.losses().map(shown) == ["14: * at {depth} in 0", "15-15: {depth}.."]
  expect log.range().start == "100.5{"0".repeat(zeros)}"
}

test "each loss has a message" {
  expect salvage(Head { stop: "101.5" }.file(merged_rows)).losses().map(loss_message) == [
    "line 14: dropped, before depth 100.0",
    "lines 16 to 18: dropped, between depths 100.0 and 101.5",
    "line 20: dropped, after depth 101.5",
  ]

  file = Head {}.file(starred_rows).bytes.replace("*****", [0xB0, 0x1B, '\\', '5'])
  expect salvage(file).losses().map(loss_message) == [
    `line 15, value 2: "\xb0\x1b\x5c5" at depth 100.5 is unreadable, so it's a gap`,
    `line 16, value 3: "2,3" at depth 101.0 is unreadable, so it's a gap`,
  ]
}

test "the clean file counts the losses, and is read and written as it was" {
  (data, step, counts) = each(
    (starred_rows, "0.5", "unreadable readings 2, dropped lines 0"),
    (merged_rows, "1.5", "unreadable readings 0, dropped lines 4"),
  )
  log = salvage(Head {}.file(data))
  again = read(log.write())
  expect (try again.header().well_item("STEP")).value == step.bytes
  expect again.header().other == [concat(["SALVAGED: ", counts])]
  expect rows_in(again) == rows_in(log) and again.write() == log.write()
}

test "the count of the losses ends ~O, and isn't in the header as declared" {
  log = salvage(Head {}.file("{starred_rows}~O/Run one/~Tops/ARAB 1/"))
  expect log.header().other == [copy "Run one".bytes]
  expect log.write()
    .contains("Run one\r\nSALVAGED: unreadable readings 2, dropped lines 0\r\n~Tops")
}

fn wrapped_with_no_step(data: Str) -> Text { salvaged(Head { wrap: "YES", step: "0" }.file(data)) }

test wrapped_with_no_step {
  "100.0/10 2.1/100.5/***** 2.2/101.0/30 2.3/" => "100.0 10 2.1/100.5 _ 2.2/101.0 30 2.3, 16: ***** at 100.5 in 0"
  "100 1/*/100.5 */*/101 5/6/"                 => "100 1 _/101 5 6, 14: * at 100 in 1, 16-17: 100..101"

  // Each of these has another fault, and no step to find its rows by.
  "100.0/10 2.1/100.5/2.2/101.0/30 2.3/"       => "depth_not_alone at line 19"
  "100/1 2/*/3 4/101/5 6/"                     => "not_a_number at line 16, value 1"
  "100 1/*/99 3/4/101 5/6/"                    => "not_a_number at line 14, value 3"
  "100/1 */100.5/3 4"                          => "not_a_number at line 14, value 3"
}

test "a wrapped row that has another's readings is dropped" {
  file =
    Head { wrap: "YES", stop: "102.0" }.file("100.0/10 2.1/100.5/30 2.3/101.5/40 2.4/102.0/50 ***/")
  expect salvaged(file)
    == "100.0 10 2.1/101.5 40 2.4/102.0 50 _, 16-17: 100.0..101.5, 20: *** at 102.0 in 1, step_differs"
  expect (try read(salvage(file).write()).header().well_item("STEP")).value == "0".bytes
}

test "a last reading that looks like the next depth isn't taken for it" {
  // The line `101.0` has been lost.
  data = "100.0/10 2.1/100.4/100.5/20 2.2/100.9/30 2.3/101.4/101.5/40 2.4/101.9/102.0/50 2.5/102.4/"
  file = with_lines(Head { wrap: "YES", stop: "102.0" }.file(data), "TVD.M :")
  expect salvaged(file)
    == "100.0 10 2.1 100.4/101.5 40 2.4 101.9/102.0 50 2.5 102.4, 18-22: 100.0..101.5, step_differs"
}

test "in a log that runs upward, a long piece is dropped, and so is a last one short of STOP" {
  head = Head { wrap: "YES", start: "102.0", stop: "100.0", step: "-0.5" }
  expect salvaged(head.file("102.0/50 2.5/101.5/40 2.4/40 2.4/101.0/30 2.3/100.5/20 2.2/"))
    == "101.0 30 2.3/102.0 50 2.5, 16-18: 102.0..101.0, 21-22: 101.0.., stop_differs, step_differs"
}

fn in_pieces(data: Str) -> Text { salvaged(Head { wrap: "YES" }.file(data)) }

test in_pieces {
  "DEPT GR/100/1 2/100.5 3 4/101/# note//5 6/" => "100 1 2/100.5 3 4/101 5 6, 14-14: ..100"
  "100/1 2/100.5/3 4/101/5 -99"                => "100 1 2/100.5 3 4, 18-19: 100.5.., stop_differs"
  "100/1 2/100.5/3 4/*/5 6/"                   => "100 1 2, 16-19: 100.., stop_differs"
  "100/1 2/100.75/3 4/100.99/5 6 7/"           => "100 1 2, 16-19: 100.., stop_differs"

  // Ordinary reading wants every depth alone here, but nothing has to be dropped.
  "100/1 2/100.5 3 4/101 5 6/"                 => "100 1 2/100.5 3 4/101 5 6"

  // The marker isn't a depth, even where it fits the step.
  "-998.25/1 2/-998.75/3 4/-999.25/5 6/"       => "-998.25 1 2, 16-19: -998.25.., start_differs, stop_differs"

  // The depths aren't alone, or none are in step.
  "100.0 10/2.0/100.5 20/2.5/101.0 30/"        => "wrong_row_size at line 18"
  "100/1 2 3 4/101/5 6/"                       => "wrong_row_size at line 14"
}

test "a wrapped file with an undeclared marker is cut into pieces, and only the kept ones count" {
  head = Head { wrap: "YES", null: "" }
  expect salvaged(head.file("100/1 -999.25/100.5/3 4/")) == "undeclared_marker at line 14"
  expect salvaged(head.file("100/1 2/100.5/3 -999.25/"))
    == "100 1 2, 16-17: 100.., stop_differs, no_marker"
}

const five_rows = "100.0 10 2.1/100.5 20 2.2/101.0 30 2.3/101.5 40 2.4/102.0 50 2.5/"
const five_wrapped_rows = "100.0/10 2.1/100.5/20 2.2/101.0/30 2.3/101.5/40 2.4/102.0/50 2.5/"

// The zeros run from the 0 of `20` through the 4 of `40`.
fn with_zeroed_block(data: Str) -> Text { data[..20] + "\u{0}".repeat(26) + data[46..] }

test "a row with a zeroed block in it is dropped" {
  expect salvaged(Head { stop: "102.0" }.file(with_zeroed_block(five_rows)))
    == "100.0 10 2.1/102.0 50 2.5, 15-15: 100.0..102.0, step_differs"
}

test "a wrapped row with a zeroed block in it is dropped" {
  head = Head { wrap: "YES", stop: "102.0", step: "0" }
  expect salvaged(head.file(with_zeroed_block(five_wrapped_rows)))
    == "100.0 10 2.1/102.0 50 2.5, 16-17: 100.0..102.0"
}

test "zeros at the file's end cost no row" {
  padding = "\u{0}".repeat(512)
  file = Head {}.file(plain_rows.trim_suffix("/") + each("/", ""))
  log = salvage(file + padding)
  expect log.losses().is_empty() and log.write() == read(file).write()

  damaged = file.replace("20 2.2", "* 2.2")
  expect salvaged(damaged + padding) == salvaged(damaged)
}

test "zeros before the last line end are ignored, but before any other they cost the row" {
  zeros = "\u{0}\u{0}"
  last = Head {}.file(plain_rows.replace("2.3", "2{zeros}"))
  for log in [read(last), salvage(last)] {
    expect rows_in(log) == "100.0 10 2.0/100.5 20 2.2/101.0 30 2"
    expect log.findings().is_empty() and log.losses().is_empty()
  }

  second = Head {}.file(plain_rows.replace("2.2", "2{zeros}"))
  expect read(second) fails Problem { line: 15, column: 3, reason: :not_a_number }
  expect salvaged(second) == "100.0 10 2.0/101.0 30 2.3, 15-15: 100.0..101.0, step_differs"
}
