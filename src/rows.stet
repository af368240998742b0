// Turns the data section into rows of readings, in the file's order.

part proofs/rows

import ./depth { Depth, Units, has_units }
import ./marker { Marker }
import ./number { is_number, number_in }
import ./problem { Problem, Reason }
import ./records { Record, Width, values_in }
import ./sections { Line, texts_of }

// A reading is kept as the file spells it, so it can't be rounded. It's none where there's a gap.
pub data Row { line: Int, last_line: Int, depth: Depth, readings: List<Text?> }

pub fn Row.has_gap(self) -> Bool { @readings.any(reading => reading is none) }

// A row's depth, and then its readings and gaps.
pub spec fn cells_of(row: Row) -> [List<u8>?] { [some(row.depth.text)] + row.readings }

// The same values, with a gap exactly where one is the marker.
pub spec fn as_cells(values: [List<u8>], marker: Marker) -> [List<u8>?] {
  values.map(value => if marker.is_spelled(value) { none } else { some(value) })
}

// The rows hold every value of these lines and nothing else, in order and as they're spelled.
pub spec fn are_rows_of(rows: [Row], lines: [List<u8>], marker: Marker) -> Bool {
  opaque

  rows.flat_map(cells_of) == as_cells(lines.flat_map(values_in), marker)
}

// The row has a number or a gap for each curve, and the marker is nowhere in it.
pub spec fn fits(row: Row, curve_count: Int, marker: Marker) -> Bool {
  row.readings.size == curve_count
    and not marker.is_spelled(row.depth.text)
    and every reading in row.readings {
      if reading is some(text) { number_in(text) is not none and not marker.is_spelled(text) }
    }
}

spec fn is_row_of(row: Row, record: Record, marker: Marker) -> Bool {
  opaque

  cells_of(row) == as_cells(record.words, marker) and fits(row, record.words.size - 1, marker)
}

// A depth that can be held exactly, followed by numbers and markers.
spec fn is_good_row(values: [List<u8>], marker: Marker) -> Bool {
  opaque

  values.size > 0
    and not marker.is_spelled(values[0])
    and (any units: Units { has_units(values[0], units) })
    and every value in values { number_in(value) is not none or marker.is_spelled(value) }
}

pub fn parse(lines: [Line], curve_count: Size, is_wrapped: Bool, marker: Marker) -> List<Row> {
  require curve_count <= Size.max_items()
  claim if succeeds {
    every row in result { fits(row, curve_count, marker) }
  }

  claim if succeeds { are_rows_of(result, texts_of(lines), marker) }

  // Unless the file says that it's wrapped, no value can move to another line's row.
  claim if succeeds and not is_wrapped {
    every line in lines { values_in(line.text).size == curve_count + 1 }
  }

  // Good rows that are one to a line are never refused.
  spec are_good = every line in lines {
    is_utf8(line.text)
      and values_in(line.text).size == curve_count + 1
      and is_good_row(values_in(line.text), marker)
  }

  claim if are_good and not is_wrapped { succeeds }

  width = curve_count + 1
  split_lines = lines.map(line => records.split_words(line))
  proof flat_map_same(split_lines, record => record.words, texts_of(lines), values_in)
  if not is_wrapped {
    records.check_unwrapped(split_lines, width)
    return parse_records(split_lines, marker)
  }

  rows = parse_records(records.unwrap(split_lines, width), marker)
  check_wrapping(split_lines, width, rows)
  rows
}

// Unless the lines show where each row begins, a depth that's out of order may be a reading.
pub fn check_wrapping(lines: [Record], width: Width, rows: [Row]) {
  if not records.shows_row_starts(lines, width) and first_turn(rows) is some(row) {
    fail Problem { line: row.line, reason: :doubtful_wrapping }
  }
}

fn parse_records(whole_rows: [Record], marker: Marker) -> List<Row> {
  proved require every record in whole_rows { record.words.size > 0 }
  claim if succeeds {
    result.size == whole_rows.size
      and every at in 0..result.size { is_row_of(result[at], whole_rows[at], marker) }
  }

  claim if succeeds {
    result.flat_map(cells_of) == as_cells(records.words_in(whole_rows), marker)
  }

  claim if every record in whole_rows { is_good_row(record.words, marker) } { succeeds }

  rows = whole_rows.map(record => parse_record(record, marker))
  proof rows_have_all_words(rows, whole_rows, marker)
  rows
}

fn parse_record(record: Record, marker: Marker) -> Row {
  require record.words.size > 0
  claim if succeeds { is_row_of(result, record, marker) }
  claim if is_good_row(record.words, marker) { succeeds }

  first = record.words[0].utf8() else fail problem_at(record, 0, :not_a_number)
  if marker.matches(first) { fail problem_at(record, 0, :missing_depth) }
  if not is_number(first) { fail problem_at(record, 0, :not_a_number) }
  depth = Depth.parse(first) else fail problem_at(record, 0, :depth_out_of_range)

  var readings = List<Text?>()
  readings.reserve(record.words.size - 1)  // Spare room in every row would add up.
  for at in 1..record.words.size {
    word = record.words[at].utf8() else fail problem_at(record, at, :not_a_number)
    if marker.matches(word) {
      readings.push(none)
    } else if is_number(word) {
      readings.push(word)
    } else {
      fail problem_at(record, at, :not_a_number)
    }
  }

  Row { line: record.line, last_line: record.last_line, depth, readings }
}

// Returns none if the record's depth would be refused.
pub fn depth_of(record: Record, marker: Marker) -> Depth? {
  text = try (try record.words.first()).utf8()
  if marker.matches(text) { none } else { Depth.parse(text) }
}

fn problem_at(record: Record, word: Size, reason: Reason) -> Problem {
  Problem { line: record.line, column: word + 1, reason }
}

// Returns how much deeper the row at this index is than the one before it.
pub fn distance_to(rows: [Row], at: Size) -> i128 {
  require 1 <= at < rows.size

  rows[at].depth.units - rows[at - 1].depth.units
}

// Returns the first row at which depths that were rising fall, or the reverse.
pub fn first_turn(rows: [Row]) -> read Row? {
  var has_risen = false, has_fallen = false
  for at in 1..rows.size {
    has_risen = has_risen or distance_to(rows, at) > 0
    has_fallen = has_fallen or distance_to(rows, at) < 0
    if has_risen and has_fallen { return rows[at] }
  }

  none
}
