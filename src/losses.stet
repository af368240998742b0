// What a salvage couldn't keep.

import ./depth { Depth, format_units, has_units }
import ./number { max_padding }
import ./rows { Row }
import ./sections { Line, are_in_order }

pub type Loss = unreadable(UnreadableReading) | dropped(DroppedLines)

// A reading of a kept row that's neither a number nor the marker, and has become a gap.
pub data UnreadableReading {
  // The line that the row begins on.
  line: Int,
  depth: Text,
  // The curve's index in the header's `curves`.
  curve: Size,
  // What stood there, which needn't be UTF-8.
  bytes: List<u8>,
}

// Data lines that were dropped, with no kept row between them.
pub data DroppedLines {
  first_line: Int,
  last_line: Int,
  // How many there are, without any blank lines or comments among them.
  count: Size,
  // The depths of the kept rows before and after them in the file. Each is empty if there's no such
  // row. They aren't optional, since a `Text?` that C can see makes every reading 8 bytes larger.
  depth_before: Text,
  depth_after: Text,
}

// Whether the loss says that these bytes stood in this row, as this curve's reading.
pub spec fn Loss.is_reading(self, row: Row, curve: Int, bytes: [u8]) -> Bool {
  self is :unreadable(reading)
    and reading.line == row.line
    and has_units(reading.depth, row.depth.units)
    and reading.curve == curve
    and reading.bytes == bytes
}

pub fn Loss.first_line(self) -> Int {
  match self {
    :unreadable(reading) => reading.line
    :dropped(run) => run.first_line
  }
}

pub Loss is Shown {
  fn text(self) -> Text {
    match self {
      :unreadable(reading) => reading.message()
      :dropped(run) => run.message()
    }
  }
}

// Values are counted as in a problem, where the depth is the first.
fn UnreadableReading.message(self) -> Text {
  "line {@line}, value {@curve + 2}: \"{escaped(@bytes)}\" at depth {@depth} is unreadable, so it's a gap"
}

// Damage can leave any bytes, even some that a terminal would obey.
fn escaped(bytes: [u8]) -> Text {
  var text = Text()
  for byte in bytes {
    if byte is '!'..='~' and byte != '\\' { text.push(byte) } else { text.add("\\x{byte.hex(2)}") }
  }

  text
}

fn DroppedLines.message(self) -> Text {
  lines = if @count == 1 { "line {@first_line}" } else { "lines {@first_line} to {@last_line}" }
  if @depth_before.is_empty() { return "{lines}: dropped, before depth {@depth_after}" }
  if @depth_after.is_empty() { return "{lines}: dropped, after depth {@depth_before}" }
  "{lines}: dropped, between depths {@depth_before} and {@depth_after}"
}

// The remark that tells whoever reads the clean file that something was lost.
pub fn summary(losses: [Loss]) -> List<u8> {
  var readings = 0, lines: i128 = 0
  for loss in losses {
    match loss {
      :unreadable(_) => readings += 1
      :dropped(run) => lines += run.count
    }
  }

  "SALVAGED: unreadable readings {readings}, dropped lines {lines}".into_bytes()
}

// Each unreadable reading of a row repeats its depth, so a small file could fill the loader's
// memory with a depth that has enough spare zeros.
pub fn depth_text(depth: Depth) -> Text {
  claim has_units(result, depth.units)

  if depth.text.size <= max_padding { return depth.text }
  plain = format_units(depth.units)
  if depth.text.size - plain.size <= max_padding { depth.text } else { plain }
}

spec fn is_in_row(line: Line, row: Row) -> Bool { row.line <= line.number <= row.last_line }

spec fn is_in_dropped(line: Line, run: DroppedLines) -> Bool {
  run.first_line <= line.number <= run.last_line
}

spec fn times_dropped(line: Line, lost: [Loss]) -> Int {
  lost.count(loss => loss is :dropped(run) and is_in_dropped(line, run))
}

spec fn times_accounted(line: Line, kept: [Row], lost: [Loss]) -> Int {
  kept.count(row => is_in_row(line, row)) + times_dropped(line, lost)
}

// Each line is in just one kept row or dropped run.
pub spec fn accounts_for_each_line(kept: [Row], lost: [Loss], lines: [Line]) -> Bool {
  every line in lines { times_accounted(line, kept, lost) == 1 }
}

// The rows are in the file's order, and no two share a line.
pub spec fn are_separate(kept: [Row]) -> Bool {
  every at, row in kept {
    row.line <= row.last_line and every above in 0..at { kept[above].last_line < row.line }
  }
}

// Returns the runs of lines that are in none of the rows. Both lists are in the file's order.
pub fn find_dropped(lines: [Line], kept: [Row]) -> List<Loss> {
  proved require are_in_order(lines) and are_separate(kept)
  claim accounts_for_each_line(kept, result, lines)

  var runs = List<DroppedLines>(), rows_above = 0, is_in_run = false
  for at, line in lines {
    invariant 0 <= rows_above <= kept.size
    invariant if at < lines.size {
      every above in 0..rows_above { kept[above].last_line < lines[at].number }
    }

    invariant every run in runs {
      at > 0 and run.first_line <= run.last_line <= lines[at - 1].number
    }

    invariant if is_in_run {
      at > 0 and runs.size > 0 and runs[runs.size - 1].last_line == lines[at - 1].number
    }

    invariant every later in 0..runs.size {
      every above in 0..later { runs[above].last_line < runs[later].first_line }
    }

    invariant every done in 0..at {
      (any row in kept { is_in_row(lines[done], row) })
        != any run in runs { is_in_dropped(lines[done], run) }
    }

    while kept.get(rows_above) is some(row) and row.last_line < line.number { rows_above += 1 }

    if kept.get(rows_above) is some(row) and row.line <= line.number {
      is_in_run = false
    } else if is_in_run and edit runs.last() is some(run) {
      run.last_line = line.number
      run.count += 1
    } else {
      is_in_run = true
      runs.push(DroppedLines {
        first_line: line.number,
        last_line: line.number,
        count: 1,
        depth_before: kept.get(rows_above - 1).map(row => depth_text(row.depth)) else "",
        depth_after: kept.get(rows_above).map(row => depth_text(row.depth)) else "",
      })
    }
  }

  runs.map(run => Loss.dropped(run))
}
