// Turns the data section into rows of readings, in the file's order.

import ./depth { Depth }
import ./marker { Marker }
import ./number { is_number }
import ./problem { Problem, Reason }
import ./records { Record }
import ./sections { Line }

// A reading is kept as the file spells it, so it can't be rounded. It's none where there's a gap.
pub data Row { line: Int, depth: Depth, readings: List<Text?> }

pub fn Row.has_gap(self) -> Bool { @readings.any(reading => reading is none) }

// The row has the record's own depth and readings, with a gap exactly where it has the marker.
spec fn is_row_of(row: Row, record: Record, marker: Marker) -> Bool {
  record.words.size == row.readings.size + 1
    and row.depth.text == record.words[0]
    and not marker.is_spelled(record.words[0])
    and every curve in 0..row.readings.size {
      is_reading_of(row.readings[curve], record.words[curve + 1], marker)
    }
}

spec fn is_reading_of(reading: Text?, word: Str, marker: Marker) -> Bool {
  if reading is some(text) {
    text == word and not marker.is_spelled(word)
  } else {
    marker.is_spelled(word)
  }
}

// The row has a reading or a gap for each curve, and the marker is nowhere in it.
pub spec fn fits(row: Row, curve_count: Int, marker: Marker) -> Bool {
  row.readings.size == curve_count
    and not marker.is_spelled(row.depth.text)
    and every reading in row.readings {
      if reading is some(text) { not marker.is_spelled(text) }
    }
}

pub fn parse(lines: [Line], curve_count: Size, is_wrapped: Bool, marker: Marker) -> List<Row> {
  require curve_count <= Size.max_items()
  claim if succeeds {
    every row in result { fits(row, curve_count, marker) }
  }

  width = curve_count + 1
  split_lines = lines.map(line => records.split_words(line))
  if not is_wrapped {
    records.check_unwrapped(split_lines, width)
    return parse_records(split_lines, marker)
  }

  rows = parse_records(records.unwrap(split_lines, width), marker)
  if not records.shows_row_starts(split_lines, width) and first_turn(rows) is some(row) {
    fail Problem { line: row.line, reason: :doubtful_wrapping }
  }

  rows
}

fn parse_records(whole_rows: [Record], marker: Marker) -> List<Row> {
  proved require every record in whole_rows { record.words.size > 0 }
  claim if succeeds {
    result.size == whole_rows.size
      and every at in 0..result.size { is_row_of(result[at], whole_rows[at], marker) }
  }

  whole_rows.map(record => parse_record(record, marker))
}

fn parse_record(record: Record, marker: Marker) -> Row {
  require record.words.size > 0
  claim if succeeds { is_row_of(result, record, marker) }

  first = record.words[0]
  if marker.matches(first) { fail problem_at(record, 0, :missing_depth) }
  if not is_number(first) { fail problem_at(record, 0, :not_a_number) }
  depth = Depth.parse(first) else fail problem_at(record, 0, :depth_out_of_range)

  var readings = List<Text?>()
  readings.reserve(record.words.size - 1)  // Spare room in every row would add up.
  for at in 1..record.words.size {
    word = record.words[at]
    if marker.matches(word) {
      readings.push(none)
    } else if is_number(word) {
      readings.push(word)
    } else {
      fail problem_at(record, at, :not_a_number)
    }
  }

  Row { line: record.line, depth, readings }
}

fn problem_at(record: Record, word: Size, reason: Reason) -> Problem {
  Problem { line: record.line, column: word + 1, reason }
}

// Returns how much deeper the row at this index is than the one before it.
pub fn distance_to(rows: [Row], at: Size) -> i128 {
  require 1 <= at < rows.size

  rows[at].depth.units - rows[at - 1].depth.units
}

// Returns the first row at which depths that were rising fall, or the reverse.
pub fn first_turn(rows: [Row]) -> read Row? {
  var has_risen = false, has_fallen = false
  for at in 1..rows.size {
    has_risen = has_risen or distance_to(rows, at) > 0
    has_fallen = has_fallen or distance_to(rows, at) < 0
    if has_risen and has_fallen { return rows[at] }
  }

  none
}
