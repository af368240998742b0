import ./src/grid { Gap }
import ./src/item { Item }
import ./tests/answers {
  clean_header, findings_in, first_curve, has_one_gap, refusal_or, step_lines, verdict,
}
import ./tests/files {
  Head, Shape, Stride, drawn_log, file_declaring, file_with, heads, is_part_of, null_line,
  with_lines,
}
import ./tests/punctuation { Marks, Piece, lead_of, line_of, spelled }

fn samples_of(data: Str) -> Text { first_curve(read(file_with(null_line, data))) }

test samples_of {
  "3 0.30/2 -999.25/1 0.10" => "1=0.10 2=_ 3=0.30"
  "10 1/-5 2/9.5 3/1e2 4"   => "-5=2 9.5=3 10=1 1e2=4"
  "2.0 1/1 2/2.00 3/2 4"    => "1=2 2.0=1 2.00=3 2=4"
}

test "gaps are the runs of samples that have no reading" {
  log = read(file_with(null_line, "6 -999.25/5 0/4 -999.25/3 -999.250/2 7/1 -999.25"))
  expect (try log.curve(0)).gaps
    == [Gap { start: 0, end: 1 }, Gap { start: 2, end: 4 }, Gap { start: 5, end: 6 }]
  expect log.curve(1) is none and log.curve(-1) is none
}

expect read(file_with(null_line, "")) fails Problem { reason: :no_rows, .. }

expect nearest_float("45.10") == 45.1 and nearest_float("+.5") == 0.5 and nearest_float("5.") == 5.0
expect nearest_float("1e999") is none

const wrapped_sample: [u8] = embed "samples/wrapped.las"
const clean_sample: [u8] = embed "samples/clean.las"

test "an old wrapped file is written clean" {
  log = read(wrapped_sample)
  expect log.write().utf8_lossy() == clean_sample.utf8_lossy()
  expect log.findings().map(finding => finding.kind) == [:stop_differs]
}

test "a clean file has no findings, and is written as it was" {
  log = read(clean_sample)
  expect log.findings().is_empty() and log.write() == clean_sample
}

fn item_fields(header: Header) -> List<List<List<u8>>> {
  replaced = ["STRT", "STOP", "STEP", "NULL"]
  kept = header.well.filter(item => not replaced.any(name => item.is_named(name)))
  (kept + header.parameters + header.curves).map(item => {
    [item.mnemonic.replace("ORIG_", ""), item.unit, item.value, item.description.replace(":", ";")]
  })
}

test "a header line means the same in the clean file, however it's punctuated" (
  pieces: List<Piece>,
) {
  line = line_of(pieces)
  (well, curve, parameter) =
    each((line, Text("GR."), Text()), (Text(), "G{line}", Text()), (Text(), Text("GR."), line))
  file = "~V\nVERS. {each("1.2", "2.0")} :\n~W\nSTRT. 1 :\nSTOP. 1 :\n{well}\n~C\nDEPT. :\n{curve}\n~P\n{parameter}\n~A\n1 7"
  log = read(file) catch problem {
    expect problem.reason is :unreadable_marker | :doubtful_marker and line.contains("NULL")
    return
  }

  again = read(log.write())
  expect item_fields(again.header()) == item_fields(log.header())
  expect again.findings().is_empty()
}

test "a wrapped file that has lost any one value is refused" {
  (head, data) = wrapped_sample.cut_bytes("~A\n")
  lines = (try (try data).utf8()).replace("-999", " -999").lines()
  for damaged in 0..lines.size {
    for lost in 0..lines[damaged].words().count() {
      var words = lines.map(line => line.words().list())
      _ = words[damaged].remove(lost)
      file = concat([head, "~A\n", words.map(line => line.join(" ")).join("\n")])
      expect read(file) fails Problem { reason: :wrong_row_size | :depth_not_alone, .. }
    }
  }
}

test "no NULL line keeps the old marker once another is chosen, however it's punctuated" (
  before: Marks,
  between: Marks,
  after: Marks,
) {
  lead = lead_of(before)
  for own in ["-9999", "-999.75", " .5", " 1E30", " NaN "] {
    line = "{lead}NULL{spelled(between)}{own}{spelled(after)}"
    for head in heads + ["", "~O", "~Log_Parameter"] {
      log = read(file_declaring(head, "{line}\n~P\nNULL. {own} :", own)) catch _ { continue }
      clean = log.write_with_marker("-1")
      expect has_one_gap(read(clean))
      for written in clean.utf8_lossy().lines() {
        if written.contains(own.trim()) { expect written.starts_with("ORIG_") }
      }
    }
  }
}

// What may stand among the rows. A `row` is a good one, and the others damage the row after them.
table Filler   | spelling: Str {
  row          | ""
  blank        | "\n"
  comment      | "# 9 9\n"
  remark       | "Run 2\n"
  tilde        | "~\n"
  other        | "~Other\n"
  parameters   | "~P\n"
  tops         | "~Tops\n"
  second_data  | "~A\n"
  control_z    | "\u{1A}\n"
  tilde_on_row | "~"
  title_on_row | "~Tops "
}

test "each line of numbers after ~A is in a row, or the file is refused" (
  fillers: List<Filler>,
  is_wrapped: Bool,
  is_word: Bool,
) {
  null = if is_word { "NaN" } else { "-999.25" }
  wrap = if is_wrapped { "YES" } else { "NO" }
  var file = "~V\nWRAP. {wrap} :\n~W\nNULL. {null} :\n~C\nDEPT.M :\nGR.API :\n~A\n0 7\n"
  var expected = "0=7"
  for at, filler in fillers {
    is_gap = at % 3 == 0
    reading = if is_gap { null } else { "7" }
    file.add("{filler.spelling}{at + 1}{if is_wrapped { "\n" } else { " " }}{reading}\n")
    expected.add(" {at + 1}={if is_gap { "_" } else { "7" }}")
  }

  log = read(file) catch _ {
    expect fillers.any(filler => filler is not :row | :blank | :comment)
    return
  }

  expect first_curve(log) == expected
}

// A slash separates the lines. The ~A title is line 4.
fn below_curves(lines: Str) -> Text {
  refusal_or("~C\nDEPT.M :\nGR.API :\n{lines.replace("/", "\n")}", first_curve)
}

test below_curves {
  "~A/1 5/~/2 6"                         => "stray_row at line 7"
  "~A/1 5/~O/Run 2/2.0-6.0"              => "stray_row at line 8"
  "~A/1 5/~2 6"                          => "stray_row at line 6"
  "~A/1 5/~ 6"                           => "stray_row at line 6"
  "~A 1 5/2 6"                           => "stray_row at line 4"
  "~A DEPT GR 1 5/2 6"                   => "stray_row at line 4"
  "~ASCII1 5/2 6"                        => "stray_row at line 4"
  "~A/1 5/~Other2 6"                     => "stray_row at line 6"

  // Remarks may follow the rows, and a table of numbers may come before them.
  "~A Run 1/1 5/~O/12 edits/~T/ARAB 1 2" => "1=5"
  "~O/2 6/~A/1 5"                        => "1=5"
}

test "a title may list curves whose names are numbers" {
  log = read("~C\n0.M :\n1 2. :\n~A\n1 5")
  expect first_curve(read(log.write())) == "1=5"

  odd = read(concat(["~C\n", [0xB5], "1.M :\n2. :\n~A\n1 5"]))
  expect first_curve(read(odd.write())) == "1=5"
}

test "the clean file has one step, wherever the old one was declared and however it's punctuated" (
  before: Marks,
  between: Marks,
  after: Marks,
) {
  lead = lead_of(before)
  for name in ["STEP", "step", "{lead}STEP"] {
    line = "{name}{spelled(between)}0.5{spelled(after)}"
    for head in heads + ["", "~O", "~Log_Parameter", "~W\nSTEP.M 0.5 :"] {
      for (rows, step) in [("1\n1.5\n3", "0"), ("3\n2\n1", "1")] {
        clean = read("{head}\n{line}\n~C\nDEPT.M :\n~A\n{rows}").write()
        expect step_lines(clean) == ["STEP .M {step} : STEP"]
        expect read(clean).write() == clean
      }
    }
  }
}

test "a range that's declared outside the well section is written under other names" {
  section = each("~V", "~P")
  expect clean_header("{section}\nSTRT.M 7 :\nSTOP.M 9 :\nSTEP.M 1 :")
    == clean_header("~W\nSTRT.M :\n{section}\nORIG_STRT.M 7 :\nORIG_STOP.M 9 :\nORIG_STEP.M 1 :")
}

test "another line about a step is kept under another name, but a curve keeps its own" {
  expect clean_header("~P\nSTEP SIZE.M 1 :").ends_with("~Parameter ORIG_STEP SIZE .M 1 :")
  expect clean_header("~O\nSTEP.M 1 :\nStep out").ends_with("~Other ORIG_STEP.M 1 : Step out")
  expect clean_header("~Step 1\nSTEPS 2").ends_with("~Step 1 STEPS 2")

  log = read("~C\nDEPT.M :\nSTEP.M : 2 Motor step\n~A\n1 5")
  expect read(log.write()).header().curves[0].mnemonic == "STEP".bytes
}

test "a marker that the file's end has cut short isn't a measurement" {
  whole = file_with(null_line, "1 5/2 -999.25")
  expect read(whole.trim_suffix("5\n")) fails Problem { line: 11, column: 2, reason: :cut_marker }
}

test "a last reading needs no line end, unless it begins like the marker" {
  expect first_curve(read(file_with(null_line, "1 -99"))) == "1=-99"

  reading = each("99", "0.0", "-98", "-9.0", "-9E1", "-999.26", "-999.251")
  expect first_curve(read(file_with(null_line, "1 {reading}").trim())) == "1={reading}"
}

type Zeros = Int where 0 <= it <= 3
type Places = Int where 0 <= it <= 12

test "wherever a file is cut off, a gap never becomes a measurement" (
  leading: Zeros,
  trailing: Zeros,
  places: Places,
) {
  (sign, digits, scale) = each(("-", "99925", -2), ("", "9999", 0), ("", "1", 30), ("", "1005", -1))
  padded = "0".repeat(leading) + digits + "0".repeat(trailing)
  point = max(padded.size - places, 0)
  exponent = scale - trailing + padded.size - point
  plain = "{sign}{padded[..point]}.{padded[point..]}"
  gap = if exponent == 0 { plain } else { "{plain}E{exponent}" }

  (wrap, space) = each(("NO", " "), ("YES", "\n"))
  head = "~V\nWRAP. {wrap} :\n~W\nNULL. {sign}{digits}e{scale} :\n~C\nDEPT.M :\nGR.API :\n~A\n"
  data = "1{space}{gap}\r\n2{space}{gap}\r\n"
  expect first_curve(read(head + data)) == "1=_ 2=_"

  for end in 0..data.size {
    for padding in ["", "\u{0}\u{0}", "\u{1A}"] {
      log = read("{head}{data[..end]}{padding}") catch _ { continue }
      expect (try log.curve(0)).samples.all(sample => sample.reading is none)
    }
  }
}

test "a title that has lost its line end never hides the row after it" (marks: Marks, depth: i16) {
  // The last is "Well" in Windows-1256, which isn't UTF-8.
  arabic: List<u8> = [0xC8, 0xC6, 0xD1]
  for name in [
    copy "".bytes,
    copy "SCII".bytes,
    copy " DEPT GR".bytes,
    copy " Run 1".bytes,
    arabic,
  ] {
    for row in ["{depth} 7", "{depth}. 7", "{depth}.5-999.25", "{depth}E+00 7"] {
      for above in ["~A", "~A\n0 7\n~O", "~A\n0 7\n~Tops"] {
        head = "~W\n{null_line}\n~C\nDEPT.M :\nGR.API :\n{above}"
        below = if above == "~A" { "\n0 7\n" } else { "\n" }
        expect read(concat([head, name, spelled(marks), row, below])) fails Problem {
          reason: :stray_row,
          ..,
        }
      }
    }
  }
}

test "a wrapped file is read in each of the usual ways to punctuate its WRAP line" {
  name = each("WRAP", "wrap ")
  dot = each(".", ". ", " ", "\t", ":", ": ", "=", " = ", ", ", ";")
  for end in ["", ":", " : Several lines", " : No. of lines: 2"] {
    rest = "{end}\n~W\n{null_line}\n~C\nDEPT.M :\nGR.API :\n~A\n1\n5\n2\n6\n"
    for word in ["YES", "yes", "Y"] {
      log = read("~V\n{name}{dot}{word}{rest}")
      expect first_curve(log) == "1=5 2=6"
      expect log.write() == read(file_with(null_line, "1 5/2 6")).write()
    }

    expect read("~V\n{name}{dot}NO{rest}") fails Problem { reason: :wrong_row_size, .. }
  }
}

table NameMark | spelling: Str {
  letter       | "R"
  digit        | "2"
  colon        | ":"
  dash         | "-"
  underscore   | "_"
  open         | "["
  close        | "]"
  slash        | "/"
}

test "a curve keeps its name and its unit, whatever marks the name has" (marks: List<NameMark>) {
  name = "G" + marks.map(mark => Text(mark.spelling)).join("")
  unit = each("", "FT", "OHM.M", ".1IN", "1/S")
  for space in ["", "  "] {
    for end in [":", " : Run 1.", " 07 310 : Ratio 1:2"] {
      line = "{name}{space}.{unit}{end}"
      log = read("~C\n{line}\n{line}\n~A\n1 5")
      for header in [log.header(), read(log.write()).header()] {
        for curve in [header.depth] + header.curves {
          expect curve.mnemonic == name.bytes and curve.unit == unit.bytes
        }
      }
    }
  }
}

// These have lost the lines `20 2.2` and `101.0`.
const spliced_rows = "100.0/10 2.1/100.5/30 2.3/101.5/40 2.4/"

test "a wrapped file that has lost the end of one row and the start of the next is refused" {
  downward = Head { wrap: "YES", stop: "101.5" }
  expect verdict(downward.file(spliced_rows)) == "lost_lines at line 16"

  upward = Head { wrap: "YES", start: "101.5", stop: "100.0", step: "-0.5" }
  expect verdict(upward.file("101.5/30 2.3/100.5/20 2.2/100.0/10 2.1/")) == "lost_lines at line 14"
}

test "a skip is read if STEP is 0 or simply wrong, or if each row is one line" {
  (step, data, found) = each(
    ("0", spliced_rows, ""),
    ("0.1", spliced_rows, "step_differs"),
    ("0.5", "100.0 10 2.1/100.5 30 2.3/101.5 40 2.4/", "step_differs"),
  )
  file = Head { wrap: "YES", stop: "101.5", step }.file(data)
  expect verdict(file) == found
  expect step_lines(read(file).write()) == ["STEP .M 0 : STEP"]
}

test "wrapped rows are read if they're at most one and a half steps apart" {
  rounded = Head { wrap: "YES", stop: "100.46", step: "0.1524" }
  expect verdict(rounded.file("100.00/10 2.1/100.15/20 2.2/100.30/30 2.3/100.46/40 2.4/"))
    == "step_differs"

  stretched = Head { wrap: "YES", stop: "101.25" }
  expect verdict(stretched.file("100.0/10 2.1/100.5/20 2.2/101.25/30 2.3/")) == "step_differs"
}

test "whichever run of lines is lost, no reading is given at another's depth" (
  shape: Shape,
  start: i16,
  stride: Stride,
) {
  (head, lines) = drawn_log(shape, start, stride)
  whole = read(head + lines.join(""))
  last_row = lines.size - shape.size
  for first in 1..last_row {
    for end in first + 1..=last_row {
      // Two neighbors are still in step if the first two depths are left, or the last two.
      if first <= shape.size and end > last_row - shape.size { continue }
      log = read(head + (lines[..first] + lines[end..]).join("")) catch _ { continue }
      expect is_part_of(log, whole)
    }
  }
}

// A slash separates the lines. The rows have one curve, and begin on line 7.
fn with_step(well: Str, data: Str) -> Text {
  file = "~V/WRAP. YES :/~C/DEPT.M :/GR.API :/~A/{data}/~W/{well}/".replace("/", "\n")
  refusal_or(file, _ => "read")
}

test with_step {
  "STEP. -1", "1/7/2/7/4/7/6/7"                        => "lost_lines at line 9"
  "STEP. 1", "6/7/4/7/3/7"                             => "lost_lines at line 7"
  "STEP. 1", "1/7/1.5/7/3.0001/7"                      => "lost_lines at line 9"
  "STEP. 1", "1/7/1.4999/7/4/7"                        => "read"
  "STEP. 1", "1/7/1/7/1.1/7/2/7"                       => "read"
  "STEP. 0.100000000000000005551115", ".1/7/.2/7/.4/7" => "lost_lines at line 9"

  // Only the jump's first row counts, and a comment isn't one of its lines.
  "STEP. 1", "1 7/2 7/# Run 2/4/7/5/7"                 => "read"
  "STEP. 1", "1 7/2 7/4/7/6 7"                         => "lost_lines at line 9"

  // Only the first STEP in ~W counts.
  "STEP. 1/STEP. 0", "1/7/2/7/4/7"                     => "lost_lines at line 9"
  "STEP. VARIES/STEP. 1", "1/7/2/7/4/7"                => "read"
  "~P/STEP. 1", "1/7/2/7/4/7"                          => "read"
}

test "a last row that has its line end isn't taken for a cut one, if a comment ends like it" {
  expect verdict(Head { stop: "100.0" }.file("100.0 10 -99/# Checked: 100.0 10 -99")) == ""
}

test "a last reading is in doubt only if the file stops at it, whatever else follows" (
  marks: Marks,
) {
  (wrap, above, last) = each(("NO", "", "100.0 10 -99"), ("YES", "100.0\r10\r", "-99"))
  file = Head { wrap, stop: "100.0" }.file("{above} {last}")
  for padding in ["", "\u{0}\u{0}", "\u{1A}"] {
    expect verdict(file + padding) == "cut_marker at line 14, value 3"
    for space in [" ", "\t", "\n", "\r", "\r\n"] { expect verdict(file + space + padding) == "" }
    for below in ["\n#", "\r#", "\n~O\nRun ", "\n~P\nELEV.M ", "\n~Tops\nARAB "] {
      expect verdict("{file}{below}{spelled(marks)}{last}{padding}") == ""
    }
  }
}

test "a file that's cut inside a reading, short of its STOP, is refused" {
  data = "100.0 10 2.1/100.5 20 2"
  expect verdict(Head {}.file(data)) == "cut_reading at line 15"
  expect verdict(Head {}.file("{data}/")) == "stop_differs"
  expect verdict(Head { stop: "100.50" }.file(data)) == ""
}

test "wherever a log is cut off before its last row, no reading is shortened" (
  shape: Shape,
  start: i16,
  stride: Stride,
) {
  (head, lines) = drawn_log(shape, start, stride)
  whole = read(head + lines.join("").trim_end())
  data = lines[..lines.size - shape.size].join("")
  padding = each("", "\u{0}\u{0}", "\u{1A}")
  for end in 0..=data.size {
    log = read("{head}{data[..end]}{padding}") catch _ { continue }
    expect is_part_of(log, whole)
  }
}

fn with_stop(stop: Str, data: Str) -> Text { verdict(Head { wrap: "YES", stop }.file(data)) }

test with_stop {
  "101", "100.0/10/2"                         => "cut_reading at line 14"
  "99", "100.0 10 2"                          => "cut_reading at line 14"
  "1e99", "100.0 10 2"                        => "cut_reading at line 14"
  "100.00000000000000000000001", "100.0 10 2" => "cut_reading at line 14"
  "101", "100.0 10 -999.25"                   => "cut_reading at line 14"
  "101", "100.0 10 -999.2"                    => "cut_marker at line 14, value 3"
  "101", "100.0 10 2 "                        => "stop_differs"
  "TD", "100.0 10 2"                          => "stop_differs"

  // Only the first STOP in ~W counts.
  "100\nSTOP. 101", "100.0 10 2"              => "stop_differs"
  "\nSTOP. 101", "100.0 10 2"                 => "stop_differs"
}

test "a file needs no last line end if its STOP is outside ~W, or it has no readings" {
  expect read("~P\nSTOP.M 2 :\n~C\nDEPT.M :\nGR.API :\n~A\n1 7") succeeds
  expect read("~W\nSTOP.M 2 :\n~C\nDEPT.M :\n~A\n1") succeeds
}

test "a parameter that's named STEP is checked as a step, and is kept under another name" {
  plain = Head {}.file("100.0 10 2.1/100.5 20 2.2/101.0 30 2.3/")
  file = with_lines(plain, "~P\nSTEP.MS 4 : TOOL STEP")
  expect findings_in(file)
    == "line 17: STEP is 4, but the step to this depth is 0.5; "
      + "the range is in MS, but the depths are in M"

  clean = read(file).write()
  again = read(clean)
  expect (try again.header().well_item("STEP")).value == "0.5".bytes
  expect again.header().parameters
    == [Item { mnemonic: "ORIG_STEP", unit: "MS", value: "4", description: "TOOL STEP" }]
  expect again.findings().is_empty() and again.write() == clean
}

test "an item in ~V or ~P stays in its section, whatever its name and its punctuation" (
  between: Marks,
  after: Marks,
) {
  title = each("~V", "~P")
  for name in ["STRT", "stop", "Step", "STEP SIZE", "STOPS", "ORIG_STEP", "BHT"] {
    line = "{name}{spelled(between)}4{spelled(after)}"
    log = read("{title}\n{line}\n{line}\n~C\nDEPT.M :\n~A\n1\n2\n")
    again = read(log.write())
    expect again.findings().is_empty() and again.write() == log.write()

    // The clean file's ~V begins with its own VERS and WRAP.
    (declared, written) = if title == "~V" {
      (log.header.version[..], again.header.version[2..])
    } else {
      (log.header.parameters[..], again.header.parameters[..])
    }

    expect declared.size == 2 and written.size == 2
    for at, own in declared {
      mnemonic = written[at].mnemonic
      is_range = ["STRT", "STOP", "STEP"].any(word => own.is_named(word))
      expect mnemonic == concat(["ORIG_", own.mnemonic])
        or mnemonic == own.mnemonic and not is_range
      expect written[at] == Item { ..own, mnemonic, description: own.description.replace(":", ";") }
    }
  }
}

test "a marker's thousands of spare zeros aren't repeated in each gap" {
  data = List.filled_by(100, depth => "{depth} -999.25").join("/")
  file = file_with("NULL. -999.25{"0".repeat(5000)} :", data)
  expect read(file).write().size < file.size
}

type Padding = Int where 0 <= it <= 2000

test "a long field doesn't make the clean file's other rows long" (size: Padding) {
  zeros = "0".repeat(size)
  (sign, digits) = each(("-", "999.25"), ("", "1200."), ("-", "0.0"))
  gap = "{sign}{digits}"
  for null in ["{gap}{zeros}", "{sign}{zeros}{digits}", "{gap}E0{zeros}"] {
    head = "~W\nNULL. {null} :\n~C\nD{zeros}.M :\nG{zeros}.API :\n~A\n"
    clean = read("{head}1.{zeros} 7.{zeros}\n2 {gap}\n3 7\n").write()
    expect clean.utf8_lossy().lines().last_items(2).all(line => line.size < 128)
    expect first_curve(read(clean)) == "1.{zeros}=7.{zeros} 2=_ 3=7"
    expect read(clean).write() == clean
  }
}

test "what a line begins with goes by the order of its fields in the file" {
  expect clean_header("~V\nVERS. 1.2 :\n~W\n- STEP: 0.5").contains(" ORIG_- . 0.5 : STEP")
  expect clean_header("~W\n- 0.5 : STEP").contains(" - . 0.5 : STEP")
}
