// Made-up files for the tests of reading and of salvage.

import ../las { Log }

pub const null_line = "NULL. -999.25 :"

// The header of a file with two curves, whose rows begin on line 14.
pub data Head {
  wrap: Text = "NO",
  start: Text = "100.0",
  stop: Text = "101.0",
  step: Text = "0.5",
  null: Text = "-999.25",
}

// A slash is a line end, and none is added after the last line.
pub fn Head.file(self, data: Str) -> Text {
  "~V\nVERS. 2.0 :\nWRAP. {@wrap} :\n"
    + "~W\nSTRT.M {@start} :\nSTOP.M {@stop} :\nSTEP.M {@step} :\nNULL. {@null} :\n"
    + "~C\nDEPT.M :\nGR.GAPI :\nRHOB.G/C3 :\n~A\n{data.replace("/", "\n")}"
}

// The rows that the usual header describes.
pub const plain_rows = "100.0 10 2.0/100.5 20 2.2/101.0 30 2.3/"

// Such rows with a gap in each curve, for `file_with_rows`.
pub const usual_rows = "100.0 10 2.1/100.5 -9999.0 2.2/101.0 30 -9999/"

// A file whose own marker is -9999.
pub fn file_with_rows(data: Str) -> Text { Head { null: "-9999" }.file(data) }

// Puts the lines above ~A. A slash stays a slash, since a unit or a remark may have one.
pub fn with_lines(file: Str, lines: Str) -> Text { file.replace("~A", "{lines}\n~A") }

// A file with one curve. A slash separates its rows.
pub fn file_with(well: Str, data: Str) -> Text {
  "~V\nVERS. 2.0 :\nWRAP. NO :\n~W\n{well}\n~C\nDEPT.M :\nGR.API :\n~A\n{data.replace("/", "\n")}\n"
}

// The second row has the marker, and the others have pieces of it.
pub fn file_declaring(head: Str, line: Str, marker: Str) -> Text {
  "{head}\n{line}\n~C\nDEPT.M :\nGR.API :\n~A\n1 75\n2 {marker}\n3 -999\n4 0.75"
}

// What may stand above an item that declares something.
pub const heads: List<Text> = ["~V", "~W", "~P", "~V\nVERS. 1.2 :\n~W"]

pub type LineWidth = Int where 1 <= it <= 3

// How many values are on each line of a row.
pub type Shape = List<LineWidth> where 1 <= it.size <= 4
pub type Stride = i16 where it != 0

const drawn_row_count = 6

// Returns a true header, and the lines of evenly spaced rows in which no two readings are alike.
pub fn drawn_log(shape: Shape, start: i16, stride: Stride) -> (Text, List<Text>) {
  log_with_readings(shape, start, stride, (at, curve) => "{curve}.{at}5")
}

// Here each reading could pass for a depth, as a true vertical depth can. It's `offset` tenths from
// its row's depth, and its spelling shows its curve.
pub fn lookalike_log(shape: [LineWidth], stride: Stride, offset: Int) -> (Text, List<Text>) {
  log_with_readings(
    shape,
    0,
    stride,
    (at, curve) => "{at * stride + offset}.{"0".repeat(curve)}e-1",
  )
}

fn log_with_readings(
  shape: [LineWidth],
  start: i16,
  stride: Stride,
  reading: fn(Size, Size) -> Text,
) -> (Text, List<Text>) {
  depths = List.filled_by(drawn_row_count, at => "{Int(start) + at * Int(stride)}e-1")
  var lines = List<Text>()
  for at, depth in depths {
    var values = [depth] + List.filled_by(shape.sum() - 1, curve => reading(at, curve))
    for width in shape {
      lines.push(values[..width].join(" ") + "\n")
      values.remove_range(0, width)
    }
  }

  head = "~V\nWRAP. {if shape.size > 1 { "YES" } else { "NO" }} :\n"
    + "~W\nSTRT.M {depths[0]} :\nSTOP.M {depths[drawn_row_count - 1]} :\nSTEP.M {stride}e-1 :\n"
    + "{null_line}\n~C\nDEPT.M :\n{"C.U :\n".repeat(shape.sum() - 1)}~A\n"
  (head, lines)
}

// Whether each sample of the log is one that the whole log has, in the same curve.
pub fn is_part_of(log: Log, whole: Log) -> Bool {
  for index in 0..log.header().curves.size {
    own = log.curve(index) else panic("no curve")
    all = whole.curve(index) else panic("no curve")
    if not own.samples.all(sample => all.samples.has(sample)) { return false }
  }

  true
}
