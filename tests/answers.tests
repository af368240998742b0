// Puts the library's answers into short texts, for tests to compare.

import ../las { Log, finding_message, problem_message, read }
import ../src/problem { Problem }

// A curve's samples, as in `1=5 2=_`, where an underscore is a gap.
pub fn curve_at(log: Log, index: Int) -> Text {
  curve = log.curve(index) else panic("no curve")
  curve.samples.map(sample => "{sample.depth}={sample.reading else "_"}").join(" ")
}

pub fn first_curve(log: Log) -> Text { curve_at(log, 0) }

// Whether this is the log that `file_declaring` is meant to give.
pub fn has_one_gap(log: Log) -> Bool { first_curve(log) == "1=75 2=_ 3=-999 4=0.75" }

// The problem's reason, and the place that its message gives.
pub fn refusal(problem: Problem) -> Text {
  if problem.line is none { return problem.reason.name }
  "{problem.reason.name} at {problem_message(problem).cut(':').0}"
}

// Why the file is refused, or else what `describe` says of its log.
pub fn refusal_or(file: Str, describe: fn(Log) -> Text) -> Text {
  describe(read(file) catch problem { return refusal(problem) })
}

// Why the file is refused, or else the kinds of its findings.
pub fn verdict(file: Str) -> Text {
  refusal_or(file, log => log.findings().map(finding => finding.kind.name).join(" "))
}

pub fn findings_in(file: Str) -> Text { read(file).findings().map(finding_message).join("; ") }

// A slash is a line end, and each run of spaces is one space.
pub fn squeezed(file: [u8]) -> Text {
  file.utf8_lossy().lines().map(line => line.words().list().join(" ")).join("/")
}

// The lines that a reader could take for a step: they begin with that word, and have a digit.
pub fn step_lines(clean: [u8]) -> List<Text> {
  lines = clean.utf8_lossy().upper_ascii().lines().map(line => line.words().list().join(" "))
  lines.filter(line => {
    letters = line.bytes.split_where(byte => not byte.is_letter()).filter(run => run.size > 0)
    letters.first() == "STEP".bytes and line.bytes.any(byte => byte.is_digit())
  })
}

// The clean header, on one line, of a file that begins like this and has uneven depths.
pub fn clean_header(head: Str) -> Text {
  clean = read("{head}\n~C\nDEPT. :\n~A\n1\n2\n4").write().utf8_lossy()
  clean.cut_text("~A").0.words().list().join(" ")
}
