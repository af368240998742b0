import ./src/grid { Gap }
import ./tests/answers { first_curve, refusal_or }
import ./tests/files { file_with, null_line }
import ./tests/punctuation { Marks, Piece, line_of, spelled }

fn samples_of(data: Str) -> Text { first_curve(read(file_with(null_line, data))) }

test samples_of {
  "3 0.30/2 -999.25/1 0.10" => "1=0.10 2=_ 3=0.30"
  "10 1/-5 2/9.5 3/1e2 4"   => "-5=2 9.5=3 10=1 1e2=4"
  "2.0 1/1 2/2.00 3/2 4"    => "1=2 2.0=1 2.00=3 2=4"
}

test "gaps are the runs of samples that have no reading" {
  log = read(file_with(null_line, "6 -999.25/5 0/4 -999.25/3 -999.250/2 7/1 -999.25"))
  expect (try log.curve(0)).gaps
    == [Gap { start: 0, end: 1 }, Gap { start: 2, end: 4 }, Gap { start: 5, end: 6 }]
  expect log.curve(1) is none and log.curve(-1) is none
}

expect read(file_with(null_line, "")) fails Problem { reason: :no_rows, .. }

expect nearest_float("45.10") == 45.1 and nearest_float("+.5") == 0.5 and nearest_float("5.") == 5.0
expect nearest_float("1e999") is none

const wrapped_sample: [u8] = embed "samples/wrapped.las"
const clean_sample: [u8] = embed "samples/clean.las"

test "an old wrapped file is written clean" {
  log = read(wrapped_sample)
  expect log.write().utf8_lossy() == clean_sample.utf8_lossy()
  expect log.findings().map(finding => finding.kind) == [:stop_differs]
}

test "a clean file has no findings, and is written as it was" {
  log = read(clean_sample)
  expect log.findings().is_empty() and log.write() == clean_sample
}

fn item_fields(header: Header) -> List<List<List<u8>>> {
  replaced = ["STRT", "STOP", "STEP", "NULL"]
  kept = header.well.filter(item => not replaced.any(name => item.is_named(name)))
  (kept + header.parameters + header.curves).map(item => {
    [item.mnemonic.replace("ORIG_", ""), item.unit, item.value, item.description.replace(":", ";")]
  })
}

test "a header line means the same in the clean file, however it's punctuated" (
  pieces: List<Piece>,
) {
  line = line_of(pieces)
  (well, curve, parameter) =
    each((line, Text("GR."), Text()), (Text(), "G{line}", Text()), (Text(), Text("GR."), line))
  file = "~V\nVERS. {each("1.2", "2.0")} :\n~W\nSTRT. 1 :\nSTOP. 1 :\n{well}\n~C\nDEPT. :\n{curve}\n~P\n{parameter}\n~A\n1 7"
  log = read(file) catch problem {
    expect problem.reason is :unreadable_marker | :doubtful_marker and line.contains("NULL")
    return
  }

  again = read(log.write())
  expect item_fields(again.header()) == item_fields(log.header())
  expect again.findings().is_empty()
}

test "a wrapped file that has lost any one value is refused" {
  (head, data) = wrapped_sample.cut_bytes("~A\n")
  lines = (try (try data).utf8()).replace("-999", " -999").lines()
  for damaged in 0..lines.size {
    for lost in 0..lines[damaged].words().count() {
      var words = lines.map(line => line.words().list())
      _ = words[damaged].remove(lost)
      file = concat([head, "~A\n", words.map(line => line.join(" ")).join("\n")])
      expect read(file) fails Problem { reason: :wrong_row_size | :depth_not_alone, .. }
    }
  }
}

// What may stand among the rows. A `row` is a good one, and the others damage the row after them.
table Filler   | spelling: Str {
  row          | ""
  blank        | "\n"
  comment      | "# 9 9\n"
  remark       | "Run 2\n"
  tilde        | "~\n"
  other        | "~Other\n"
  parameters   | "~P\n"
  tops         | "~Tops\n"
  second_data  | "~A\n"
  control_z    | "\u{1A}\n"
  tilde_on_row | "~"
  title_on_row | "~Tops "
}

test "each line of numbers after ~A is in a row, or the file is refused" (
  fillers: List<Filler>,
  is_wrapped: Bool,
  is_word: Bool,
) {
  null = if is_word { "NaN" } else { "-999.25" }
  wrap = if is_wrapped { "YES" } else { "NO" }
  var file = "~V\nWRAP. {wrap} :\n~W\nNULL. {null} :\n~C\nDEPT.M :\nGR.API :\n~A\n0 7\n"
  var expected = "0=7"
  for at, filler in fillers {
    is_gap = at % 3 == 0
    reading = if is_gap { null } else { "7" }
    file.add("{filler.spelling}{at + 1}{if is_wrapped { "\n" } else { " " }}{reading}\n")
    expected.add(" {at + 1}={if is_gap { "_" } else { "7" }}")
  }

  log = read(file) catch _ {
    expect fillers.any(filler => filler is not :row | :blank | :comment)
    return
  }

  expect first_curve(log) == expected
}

// A slash separates the lines. The ~A title is line 4.
fn below_curves(lines: Str) -> Text {
  refusal_or("~C\nDEPT.M :\nGR.API :\n{lines.replace("/", "\n")}", first_curve)
}

test below_curves {
  "~A/1 5/~/2 6"                         => "stray_row at line 7"
  "~A/1 5/~O/Run 2/2.0-6.0"              => "stray_row at line 8"
  "~A/1 5/~2 6"                          => "stray_row at line 6"
  "~A/1 5/~ 6"                           => "stray_row at line 6"
  "~A 1 5/2 6"                           => "stray_row at line 4"
  "~A DEPT GR 1 5/2 6"                   => "stray_row at line 4"
  "~ASCII1 5/2 6"                        => "stray_row at line 4"
  "~A/1 5/~Other2 6"                     => "stray_row at line 6"

  // Remarks may follow the rows, and a table of numbers may come before them.
  "~A Run 1/1 5/~O/12 edits/~T/ARAB 1 2" => "1=5"
  "~O/2 6/~A/1 5"                        => "1=5"
}

test "a title may list curves whose names are numbers" {
  log = read("~C\n0.M :\n1 2. :\n~A\n1 5")
  expect first_curve(read(log.write())) == "1=5"

  odd = read(concat(["~C\n", [0xB5], "1.M :\n2. :\n~A\n1 5"]))
  expect first_curve(read(odd.write())) == "1=5"
}

test "a title that has lost its line end never hides the row after it" (marks: Marks, depth: i16) {
  // The last is "Well" in Windows-1256, which isn't UTF-8.
  arabic: List<u8> = [0xC8, 0xC6, 0xD1]
  for name in [
    copy "".bytes,
    copy "SCII".bytes,
    copy " DEPT GR".bytes,
    copy " Run 1".bytes,
    arabic,
  ] {
    for row in ["{depth} 7", "{depth}. 7", "{depth}.5-999.25", "{depth}E+00 7"] {
      for above in ["~A", "~A\n0 7\n~O", "~A\n0 7\n~Tops"] {
        head = "~W\n{null_line}\n~C\nDEPT.M :\nGR.API :\n{above}"
        below = if above == "~A" { "\n0 7\n" } else { "\n" }
        expect read(concat([head, name, spelled(marks), row, below])) fails Problem {
          reason: :stray_row,
          ..,
        }
      }
    }
  }
}

test "a wrapped file is read in each of the usual ways to punctuate its WRAP line" {
  name = each("WRAP", "wrap ")
  dot = each(".", ". ", " ", "\t", ":", ": ", "=", " = ", ", ", ";")
  for end in ["", ":", " : Several lines", " : No. of lines: 2"] {
    rest = "{end}\n~W\n{null_line}\n~C\nDEPT.M :\nGR.API :\n~A\n1\n5\n2\n6\n"
    for word in ["YES", "yes", "Y"] {
      log = read("~V\n{name}{dot}{word}{rest}")
      expect first_curve(log) == "1=5 2=6"
      expect log.write() == read(file_with(null_line, "1 5/2 6")).write()
    }

    expect read("~V\n{name}{dot}NO{rest}") fails Problem { reason: :wrong_row_size, .. }
  }
}

table NameMark | spelling: Str {
  letter       | "R"
  digit        | "2"
  colon        | ":"
  dash         | "-"
  underscore   | "_"
  open         | "["
  close        | "]"
  slash        | "/"
}

test "a curve keeps its name and its unit, whatever marks the name has" (marks: List<NameMark>) {
  name = "G" + marks.map(mark => Text(mark.spelling)).join("")
  unit = each("", "FT", "OHM.M", ".1IN", "1/S")
  for space in ["", "  "] {
    for end in [":", " : Run 1.", " 07 310 : Ratio 1:2"] {
      line = "{name}{space}.{unit}{end}"
      log = read("~C\n{line}\n{line}\n~A\n1 5")
      for header in [log.header(), read(log.write()).header()] {
        for curve in [header.depth] + header.curves {
          expect curve.mnemonic == name.bytes and curve.unit == unit.bytes
        }
      }
    }
  }
}

test "a marker's thousands of spare zeros aren't repeated in each gap" {
  data = List.filled_by(100, depth => "{depth} -999.25").join("/")
  file = file_with("NULL. -999.25{"0".repeat(5000)} :", data)
  expect read(file).write().size < file.size
}

type Padding = Int where 0 <= it <= 2000

test "a long field doesn't make the clean file's other rows long" (size: Padding) {
  zeros = "0".repeat(size)
  (sign, digits) = each(("-", "999.25"), ("", "1200."), ("-", "0.0"))
  gap = "{sign}{digits}"
  for null in ["{gap}{zeros}", "{sign}{zeros}{digits}", "{gap}E0{zeros}"] {
    head = "~W\nNULL. {null} :\n~C\nD{zeros}.M :\nG{zeros}.API :\n~A\n"
    clean = read("{head}1.{zeros} 7.{zeros}\n2 {gap}\n3 7\n").write()
    expect clean.utf8_lossy().lines().last_items(2).all(line => line.size < 128)
    expect first_curve(read(clean)) == "1.{zeros}=7.{zeros} 2=_ 3=7"
    expect read(clean).write() == clean
  }
}
