// Picks the sound rows out of a data section that ordinary reading refuses.

part proofs/recovery

import ./losses { Loss, UnreadableReading, accounts_for_each_line }
import ./hidden_damage { find_lost_lines, is_cut_off, look_joined }
import ./marker { Marker }
import ./number { is_number, number_in }
import ./outline { Outline }
import ./pieces
import ./records { Record, values_in }
import ./remarks
import ./rows { Row, fits }
import ./sections { Line, are_in_order, texts_of }

// Both lists are in the file's order.
pub data Recovery { rows: List<Row>, losses: List<Loss> }

spec fn values_between(lines: [Line], first: Int, last: Int) -> [List<u8>] {
  opaque

  texts_of(lines.filter(line => first <= line.number <= last)).flat_map(values_in)
}

// The row has these values as they're spelled, with a gap exactly where one is the marker or isn't
// a number.
spec fn has_values(row: Row, values: [List<u8>], marker: Marker) -> Bool {
  opaque

  values.size == row.readings.size + 1
    and row.depth.text == values[0]
    and every curve, reading in row.readings {
      if is_measurement(values[curve + 1], marker) {
        reading == some(values[curve + 1])
      } else {
        reading is none
      }
    }
}

spec fn is_measurement(value: [u8], marker: Marker) -> Bool {
  number_in(value) is not none and not marker.is_spelled(value)
}

// Each row has just the values of the lines from its first to its last.
pub spec fn makes_nothing_up(kept: [Row], lines: [Line], marker: Marker) -> Bool {
  every row in kept {
    has_values(row, values_between(lines, row.line, row.last_line), marker)
  }
}

pub spec fn keeps_no_zero_byte(kept: [Row], lines: [Line]) -> Bool {
  every row in kept {
    every value in values_between(lines, row.line, row.last_line) { not value.has(0) }
  }
}

spec fn explains_gaps(lost: [Loss], row: Row, values: [List<u8>], marker: Marker) -> Bool {
  every curve, reading in row.readings {
    if reading is none {
      values.get(curve + 1) is some(value)
        and (marker.is_spelled(value) or any loss in lost { loss.is_reading(row, curve, value) })
    }
  }
}

pub spec fn explains_every_gap(lost: [Loss], kept: [Row], lines: [Line], marker: Marker) -> Bool {
  every row in kept {
    explains_gaps(lost, row, values_between(lines, row.line, row.last_line), marker)
  }
}

pub spec fn Recovery.is_true_to(self, outline: Outline) -> Bool {
  @rows.size > 0
    and (every row in @rows { fits(row, outline.header.curves.size, outline.marker) })
    and makes_nothing_up(@rows, outline.parts.rows, outline.marker)
    and keeps_no_zero_byte(@rows, outline.parts.rows)
    and explains_every_gap(@losses, @rows, outline.parts.rows, outline.marker)
    and accounts_for_each_line(@rows, @losses, outline.parts.rows)
}

// The records are separate runs of these lines, in the file's order.
spec fn are_taken_from(runs: [Record], lines: [Line]) -> Bool {
  records.are_apart(runs) and every run in runs {
    run.line <= run.last_line and run.words == values_between(lines, run.line, run.last_line)
  }
}

// Returns none if the file has to be refused.
pub fn recover(outline: Outline) -> Recovery? {
  proved require are_in_order(outline.parts.rows)
  claim if result is some(found) { found.is_true_to(outline) }

  lines = outline.parts.rows.map(line => records.split_bytes(line))
  proof records.lines_are_runs(lines)
  proof runs_are_from_file(lines, lines, outline.parts.rows)
  if not outline.header.is_wrapped() { return keep_sound_rows(outline, lines) }

  match rebuild(outline, lines) {
    :rows(whole_rows) => if keep_sound_rows(outline, whole_rows) is some(found) { return found }
    :needs_pieces => {}
    :refused => return none
  }

  keep_sound_rows(outline, try pieces.find_trusted(outline, lines))
}

// What comes of joining a wrapped file's lines as ordinary reading does.
type Rebuilt =
  // The rows have no fault that ordinary reading would refuse, other than unreadable readings.
  | rows(List<Record>)
  // Counting values doesn't show where the rows begin.
  | needs_pieces
  // ~C may list too many curves, which leaves every row in doubt.
  | refused

fn rebuild(outline: Outline, lines: [Record]) -> Rebuilt {
  from lines
  claim if result is :rows(found) and records.are_lines(lines) { records.are_runs_of(found, lines) }

  whole_rows = records.unwrap(lines, outline.width()) catch _ { return :needs_pieces }
  parsed = whole_rows.filter_map(record => row_of(record, outline.marker))
  if parsed.is_empty() or parsed.size < whole_rows.size { return :needs_pieces }
  if look_joined(outline, parsed) { return :refused }
  if is_cut_off(outline, parsed[parsed.size - 1]) { return :needs_pieces }
  rows.check_wrapping(lines, outline.width(), parsed) catch _ { return :needs_pieces }
  if find_lost_lines(outline.header, parsed) is not none { return :needs_pieces }
  :rows(whole_rows)
}

// Each line that ends up in no kept row is reported as dropped, whether or not it's in a candidate.
// Returns none if no row is left, or if the kept ones put the marker in doubt.
fn keep_sound_rows(outline: Outline, candidates: [Record]) -> Recovery? {
  proved require are_in_order(outline.parts.rows) and are_taken_from(candidates, outline.parts.rows)
  claim if result is some(found) { found.is_true_to(outline) }

  var kept = List<Row>(), lost = List<Loss>()
  for at, record in candidates {
    invariant every loss in lost { loss is :unreadable(_) }
    invariant losses.are_separate(kept)
    invariant every row in kept {
      every later in at..candidates.size { row.last_line < candidates[later].line }
    }

    invariant every row in kept { fits(row, outline.header.curves.size, outline.marker) }
    invariant makes_nothing_up(kept, outline.parts.rows, outline.marker)
    invariant keeps_no_zero_byte(kept, outline.parts.rows)
    invariant explains_every_gap(lost, kept, outline.parts.rows, outline.marker)

    if record.words.size != outline.width() or has_zero_byte(record) { continue }
    row = row_of(record, outline.marker) else continue
    unreadable = unreadable_in(record, row, outline.marker)
    may_be_remark = not row.readings.is_empty() and unreadable.size == row.readings.size
    if may_be_remark or is_cut_off(outline, row) { continue }
    if not outline.is_marker_declared and has_marker(record, outline.marker) { return none }

    kept.push(row)
    lost.append(unreadable)
  }

  if kept.is_empty() { return none }
  remarks.check(outline.remarks(), outline.marker, kept) catch _ { return none }

  lost.append(losses.find_dropped(outline.parts.rows, kept))
  lost.sort_by_int(loss => loss.first_line())
  Recovery { rows: kept, losses: lost }
}

// A zeroed block can hide line ends, so the readings after it may be a later row's.
fn has_zero_byte(record: Record) -> Bool { record.words.any(word => word.has(0)) }

// Returns none if the record's depth would be refused.
fn row_of(record: Record, marker: Marker) -> Row? {
  claim if result is some(row) {
    fits(row, record.words.size - 1, marker) and has_values(row, record.words, marker)
  }

  depth = try rows.depth_of(record, marker)
  readings = record.words[1..].map(word => measurement(word, marker).map(text => Text(text)))
  Row { line: record.line, last_line: record.last_line, depth, readings }
}

// Returns none unless the word is a number other than the marker.
fn measurement(word: [u8], marker: Marker) -> Str? {
  from word

  text = try word.utf8()
  if is_number(text) and not marker.matches(text) { text } else { none }
}

fn is_marker(word: [u8], marker: Marker) -> Bool {
  word.utf8() is some(text) and marker.matches(text)
}

fn has_marker(record: Record, marker: Marker) -> Bool {
  record.words.any(word => is_marker(word, marker))
}

// Returns a loss for each of the row's gaps that the marker doesn't explain.
fn unreadable_in(record: Record, row: Row, marker: Marker) -> List<Loss> {
  require record.words.size == row.readings.size + 1
  claim explains_gaps(result, row, record.words, marker)
  claim every loss in result { loss is :unreadable(_) }

  var lost = List<Loss>()
  for curve, reading in row.readings {
    bytes = record.words[curve + 1]
    if reading is none and not is_marker(bytes, marker) {
      depth = losses.depth_text(row.depth)
      lost.push(:unreadable(UnreadableReading { line: row.line, depth, curve, bytes }))
    }
  }

  lost
}
