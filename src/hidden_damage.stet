// Refuses a file whose values add up, but that seems to be cut off, to have lost lines or to have
// joined rows. Only what the header declares can show that, so an honest file with the same signs
// is refused too.

import ./depth { StepBounds, Units, has_units, parse_units }
import ./header { Header }
import ./number { is_number }
import ./outline { Outline }
import ./problem { Problem }
import ./records
import ./rows { Row, distance_to }
import ./sections { Line }

// A file that has several of these problems is refused for the first.
pub fn check(outline: Outline, rows: [Row]) {
  require rows.size > 0
  claim if shows_lost_lines(outline.header, rows) { fails }

  last = rows[rows.size - 1]
  if has_cut_marker(outline, last) {
    fail Problem { line: last.line, column: last.readings.size + 1, reason: :cut_marker }
  }

  if find_lost_lines(outline.header, rows) is some(line) {
    fail Problem { line, reason: :lost_lines }
  }

  if has_cut_reading(outline, last) { fail Problem { line: last.line, reason: :cut_reading } }
  if look_joined(outline, rows) { fail Problem { line: rows[0].line, reason: :joined_rows } }
}

// Whether the file would be refused for being cut off in this row.
pub fn is_cut_off(outline: Outline, row: Row) -> Bool {
  has_cut_marker(outline, row) or has_cut_reading(outline, row)
}

// What's left of a marker would pass for a measurement, even in the row at STOP.
fn has_cut_marker(outline: Outline, row: Row) -> Bool {
  outline.unended_line == row.last_line
    and row.readings.last() is some(some(text))
    and outline.marker.may_begin_with(text)
}

// Many whole files stop at their last reading, but not short of their STOP.
fn has_cut_reading(outline: Outline, row: Row) -> Bool {
  outline.unended_line == row.last_line
    and not row.readings.is_empty()
    and outline.header.well_value("STOP") is some(stop)
    and is_number(stop)
    and parse_units(stop) != row.depth.units
}

spec fn distance_between(a: Row, b: Row) -> Int {
  max(a.depth.units, b.depth.units) - min(a.depth.units, b.depth.units)
}

// Some neighbors are in step, and a row of several lines is followed by a jump.
spec fn has_wrapped_jump(rows: [Row], step: Int) -> Bool {
  opaque

  (any at in 1..rows.size {
    step <= 2 * distance_between(rows[at - 1], rows[at]) <= 3 * step
  })
    and any at in 1..rows.size {
      rows[at - 1].last_line > rows[at - 1].line
        and 2 * distance_between(rows[at - 1], rows[at]) > 3 * step
    }
}

// This leaves out a step that has more digits than a depth may.
pub spec fn shows_lost_lines(header: Header, rows: [Row]) -> Bool {
  opaque

  header.well_item("STEP") is some(step) and any units: Units {
    has_units(step.value, units) and units != 0 and has_wrapped_jump(rows, max(units, -units))
  }
}

// If the end of one wrapped row is lost with the start of a later one, the first depth gets the
// later row's readings. All that shows it is the jump to the next depth.
pub fn find_lost_lines(header: Header, rows: [Row]) -> Int? {
  claim if shows_lost_lines(header, rows) { result is not none }

  first_wrapped_jump(rows, try header.step_bounds())
}

// Returns the first line of the row before the jump.
fn first_wrapped_jump(rows: [Row], bounds: StepBounds) -> Int? {
  claim every step: Int {
    if bounds.are_for(step) { (result is not none) == has_wrapped_jump(rows, step) }
  }

  var is_any_in_step = false, line: Int? = none
  for at in 1..rows.size {
    invariant is_any_in_step == any done in 1..at {
      bounds.least <= distance_between(rows[done - 1], rows[done]) <= bounds.most
    }

    invariant (line is not none) == any done in 1..at {
      rows[done - 1].last_line > rows[done - 1].line
        and distance_between(rows[done - 1], rows[done]) > bounds.most
    }

    row = rows[at - 1]
    distance = distance_to(rows, at).abs()
    if bounds.allow(distance) { is_any_in_step = true }
    if line is none and distance > bounds.most and row.last_line > row.line { line = row.line }
  }

  // A step that no neighbors have is simply wrong, and says nothing about the rows.
  if is_any_in_step { line } else { none }
}

// If ~C lists twice the curves that wrapped rows have, each pair of rows passes for one. A wrong
// STEP can look the same, so a file is refused only if it has every sign of that.
pub fn look_joined(outline: Outline, rows: [Row]) -> Bool {
  bounds = outline.header.step_bounds() else return false
  (every at in 1..rows.size { not bounds.allow(distance_to(rows, at).abs()) })
    and rows.all(row => has_second_depth(row, outline.parts.rows, bounds))
    and rows.last() is some(last)
    and outline.header.stop() != last.depth.units
}

// Whether one of the row's later lines begins with a number that's in step with its depth.
fn has_second_depth(row: Row, lines: [Line], bounds: StepBounds) -> Bool {
  below = lines[lines.partition_point(line => line.number <= row.line)..]
  below[..below.partition_point(line => line.number <= row.last_line)].any(line => {
    records.split_bytes(line).words.first() is some(word)
      and word.utf8() is some(text)
      and bounds.allow_number(text, row.depth.units)
  })
}
