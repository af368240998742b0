// Tries salvage against the promises about lost lines, cut files and zeroed blocks.

import ../las { Log, nearest_float, read, salvage }
import ./files { LineWidth, Shape, Stride, drawn_log, is_part_of, lookalike_log }

// The last row is left whole, and two neighbors are left in step.
fn expect_lost_lines_misplace_nothing(head: Str, lines: [Text], shape: [LineWidth]) {
  whole = read(head + lines.join(""))
  last_row = lines.size - shape.size

  // The promise begins below the first row. It's kept within that row too, unless the first reading
  // is alone on its line, and would become the depth of a log with another layout.
  spared = if shape.get(1) == 1 { shape.size } else { 1 }
  for first in spared..last_row {
    for end in first + 1..=last_row {
      if first <= shape.size and end > last_row - shape.size { continue }
      log = salvage(head + (lines[..first] + lines[end..]).join("")) catch _ { continue }
      expect is_at_own_depths(log, whole)
    }
  }
}

// Whether the whole log has each reading, in the same curve and at a depth of the same value.
fn is_at_own_depths(log: Log, whole: Log) -> Bool {
  all = readings_of(whole)
  readings_of(log).all(reading => all.has(reading))
}

fn readings_of(log: Log) -> List<(Int, F64?, Text?)> {
  var readings = List<(Int, F64?, Text?)>()
  for index in 0..log.header().curves.size {
    for sample in (log.curve(index) else panic("no curve")).samples {
      readings.push((index, nearest_float(sample.depth), sample.reading))
    }
  }

  readings
}

fn expect_cuts_shorten_nothing(head: Str, lines: [Text], shape: [LineWidth]) {
  whole = read(head + lines.join(""))
  data = lines[..lines.size - shape.size].join("")
  for end in 0..=data.size {
    log = salvage(head + data[..end]) catch _ { continue }
    expect is_part_of(log, whole)
  }
}

test "no reading of a drawn log is misplaced by lost lines, or shortened by a cut" (
  shape: Shape,
  start: i16,
  stride: Stride,
) {
  (head, lines) = drawn_log(shape, start, stride)
  expect_lost_lines_misplace_nothing(head, lines, shape)
  expect_cuts_shorten_nothing(head, lines, shape)
}

// In each of these, some line of a row has a lone reading.
const shapes_with_lone_readings: List<List<LineWidth>> = [
  [1, 1],
  [2, 1],
  [1, 1, 2],
  [1, 2, 1],
  [1, 2, 2, 1],
  [1, 2, 1, 1],
  [1, 2, 1, 1, 1],
  [1, 3, 1, 2],
]

test "nor is it if the readings look like depths" {
  shape = each(shapes_with_lone_readings)
  (head, lines) = lookalike_log(shape, each(10, -10), each(-30, -20, -10, -8, 0, 8, 10, 20, 30))
  expect_lost_lines_misplace_nothing(head, lines, shape)
  expect_cuts_shorten_nothing(head, lines, shape)
}

// A slash is a line end. Each row has four readings, and the rows before and after the data are
// good.
fn kept_depths(data: Str) -> Text {
  head = "~V/WRAP. YES :/~W/STOP.M 102.0 :/STEP.M 0.5 :/~C/DEPT.M :/GR. :/RHOB. :/TVD.M :/SP. :/~A"
  file = "{head}/100.0/10 2.1/100.4/6/{data}/101.5/40 2.4/101.9/9/102.0/50 2.5/102.4/5/"
  log = salvage(file.replace("/", "\n"))
  (log.curve(0) else panic("no curve")).samples.map(sample => sample.depth).join(" ")
}

test kept_depths {
  // The lines `7` and `101.0` have been lost, so the piece before 100.9 is two values short.
  "100.5/20 2.2/100.9/30 2.3/101.4/8" => "100.0 101.5 102.0"

  // The lines `100.9` and `7` have been lost.
  "100.5/20 2.2/101.0/30 2.3/101.4/8" => "100.0 101.0 101.5 102.0"

  // Rows needn't have one layout.
  "100.5/20 2.2/101.1/30 2.3/101.4 8" => "100.0 101.1 101.5 102.0"
}

fn zeroed(data: Str, start: Size, end: Size) -> Text {
  data[..start] + "\u{0}".repeat(end - start) + data[end..]
}

type RowWidth = Int where 2 <= it <= 3

test "wherever an unwrapped log's rows are zeroed, just the rows that the zeros touch are lost" (
  width: RowWidth,
  stride: Stride,
  position: u8,
) {
  (head, lines) = drawn_log([width], 0, stride)
  data = lines.join("")
  start = Int(position) % data.size
  for end in start + 1..=data.size {
    damaged = zeroed(data, start, end)

    // Zeros with no value after them are ignored, which leaves a file that's been cut off.
    expected = if end >= data.size - 1 {
      data[..start] + data[end..]
    } else {
      lines.filter(line => damaged.lines().has(line.trim())).join("")
    }

    expect salvaged_readings(head + damaged) == salvaged_readings(head + expected)
  }
}

fn salvaged_readings(file: Str) -> List<(Int, F64?, Text?)>? {
  readings_of(salvage(file) catch _ { return none })
}
