// Picks the sound rows out of a data section that ordinary reading refuses.

import ./damage { Loss, UnreadableReading }
import ./losses
import ./marker { Marker }
import ./number { is_number }
import ./outline { Outline }
import ./pieces
import ./records { Record }
import ./remarks
import ./rows { Row, fits }

// Both lists are in the file's order.
pub data Recovery { rows: List<Row>, losses: List<Loss> }

pub spec fn Recovery.has_whole_rows(self, outline: Outline) -> Bool {
  @rows.size > 0 and every row in @rows { fits(row, outline.header.curves.size, outline.marker) }
}

// Returns none if the file has to be refused.
pub fn recover(outline: Outline) -> Recovery? {
  claim if result is some(found) { found.has_whole_rows(outline) }

  lines = outline.parts.rows.map(line => records.split_bytes(line))
  if not outline.header.is_wrapped() { return keep_sound_rows(outline, lines) }
  if rebuild(outline, lines) is some(joined) and keep_sound_rows(outline, joined) is some(found) {
    return found
  }

  keep_sound_rows(outline, try pieces.find_trusted(outline, lines))
}

// Joins wrapped lines as ordinary reading does. Returns none if the rows have any fault that it
// would refuse, other than an unreadable reading.
fn rebuild(outline: Outline, lines: [Record]) -> List<Record>? {
  from lines

  joined = records.unwrap(lines, outline.width()) catch _ { return none }
  parsed = joined.filter_map(record => row_of(record, outline.marker))
  if parsed.size < joined.size or is_cut_off(outline, try parsed.last()) { return none }
  rows.check_wrapping(lines, outline.width(), parsed) catch _ { return none }
  losses.check_lost_lines(outline.header, parsed) catch _ { return none }
  joined
}

// Each line that ends up in no kept row is reported as dropped, whether or not it's in a candidate.
fn keep_sound_rows(outline: Outline, candidates: [Record]) -> Recovery? {
  claim if result is some(found) { found.has_whole_rows(outline) }

  var kept = List<Row>(), lost = List<Loss>()
  for record in candidates {
    if record.words.size != outline.width() { continue }
    row = row_of(record, outline.marker) else continue
    unreadable = unreadable_in(record, row, outline.marker)
    may_be_remark = not row.readings.is_empty() and unreadable.size == row.readings.size
    if may_be_remark or is_cut_off(outline, row) { continue }
    if not outline.is_marker_declared and has_marker(record, outline.marker) { return none }

    kept.push(row)
    lost.append(unreadable)
  }

  if kept.is_empty() { return none }
  remarks.check(outline.remarks(), outline.marker, kept) catch _ { return none }

  for run in take damage.find_dropped(outline.parts.rows, kept) { lost.push(:dropped(run)) }
  lost.sort_by_int(loss => loss.first_line())
  Recovery { rows: kept, losses: lost }
}

// Returns none if the record's depth would be refused.
fn row_of(record: Record, marker: Marker) -> Row? {
  claim if result is some(row) { fits(row, record.words.size - 1, marker) }

  depth = try rows.depth_of(record, marker)
  readings = record.words[1..].map(word => measurement(word, marker).map(text => Text(text)))
  Row { line: record.line, last_line: record.last_line, depth, readings }
}

// Returns none unless the word is a number other than the marker.
fn measurement(word: [u8], marker: Marker) -> Str? {
  from word

  text = try word.utf8()
  if is_number(text) and not marker.matches(text) { text } else { none }
}

fn is_marker(word: [u8], marker: Marker) -> Bool {
  word.utf8() is some(text) and marker.matches(text)
}

fn has_marker(record: Record, marker: Marker) -> Bool {
  record.words.any(word => is_marker(word, marker))
}

// Returns a loss for each of the row's gaps that the marker doesn't explain.
fn unreadable_in(record: Record, row: Row, marker: Marker) -> List<Loss> {
  require record.words.size == row.readings.size + 1

  var lost = List<Loss>()
  for curve, reading in row.readings {
    bytes = record.words[curve + 1]
    if reading is none and not is_marker(bytes, marker) {
      depth = damage.depth_text(row.depth)
      lost.push(:unreadable(UnreadableReading { line: row.line, depth, curve, bytes }))
    }
  }

  lost
}

fn is_cut_off(outline: Outline, row: Row) -> Bool {
  if not outline.is_unended or outline.parts.rows.last()?.number != row.last_line { return false }
  rows.check_cut_marker(row, outline.marker) catch _ { return true }
  losses.check_cut_reading(outline.header, row) catch _ { return true }
  false
}
