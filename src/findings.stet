// Checks what a header declares against the actual rows. The rows are always believed, so a finding
// changes none of them.

import ./depth { format_units, has_units, parse_units }
import ./header { Header }
import ./marker { Marker, has_customary_value }
import ./rows { Row, distance_to }

pub type FindingKind =
  | start_differs
  | stop_differs
  | step_differs
  | unit_differs
  | out_of_order
  | repeated_depth
  | no_marker
  | possible_marker

pub data Finding {
  kind: FindingKind,
  // The first row that shows it, by its line in the file.
  line: Int? = none,
  // What the header says, which is empty if it says nothing.
  declared: Text = "",
  // The depth, the step or the unit that the data has.
  actual: Text = "",
}

pub Finding is Shown {
  fn text(self) -> Text {
    place = if @line is some(number) { "line {number}: " } else { "" }
    declared = if @declared.is_empty() { "not declared" } else { @declared }
    place + match @kind {
      :start_differs => "STRT is {declared}, but the first depth is {@actual}"
      :stop_differs => "STOP is {declared}, but the last depth is {@actual}"
      :step_differs => "STEP is {declared}, but the step to this depth is {@actual}"
      :unit_differs => "the range is in {declared}, but the depths are in {@actual}"
      :out_of_order => "depth {@actual} is out of order"
      :repeated_depth => "depth {@actual} is repeated"
      :no_marker => "NULL is not declared"
      :possible_marker => "-999.25 may be an undeclared marker, though NULL is {declared}"
    }
  }
}

// An item that's missing counts as a blank one, which agrees with no depth.
spec fn values_for(header: Header, name: Str) -> [List<u8>] {
  items = header.declaring_items().filter(item => item.is_named(name))
  if items.size == 0 { [[]] } else { items.map(item => item.value) }
}

spec fn end_agrees(values: [List<u8>], row: Row) -> Bool {
  opaque

  every value in values { has_units(value, row.depth.units) }
}

// A step of 0 says that the depths needn't be regular, so nothing disagrees with it.
spec fn step_agrees(value: [u8], rows: [Row]) -> Bool {
  has_units(value, 0) or every at in 1..rows.size {
    has_units(value, rows[at].depth.units - rows[at - 1].depth.units)
  }
}

spec fn steps_agree(values: [List<u8>], rows: [Row]) -> Bool {
  opaque

  every value in values { step_agrees(value, rows) }
}

spec fn has_kind(findings: [Finding], kind: FindingKind) -> Bool {
  any finding in findings { finding.kind == kind }
}

// The start, the stop and the step are each reported exactly when they disagree with the rows.
pub spec fn reports_range(findings: [Finding], header: Header, rows: [Row]) -> Bool {
  rows.size > 0
    and has_kind(findings, :start_differs) != end_agrees(values_for(header, "STRT"), rows[0])
    and has_kind(findings, :stop_differs)
      != end_agrees(values_for(header, "STOP"), rows[rows.size - 1])
    and has_kind(findings, :step_differs) != steps_agree(values_for(header, "STEP"), rows)
}

spec fn measures_customary(row: Row) -> Bool {
  opaque

  any reading in row.readings { reading is some(text) and has_customary_value(text) }
}

// A measurement of -999.25 is reported at the first row that has one, and only if one does.
pub spec fn reports_possible_marker(findings: [Finding], rows: [Row]) -> Bool {
  if rows.find_where(row => measures_customary(row)) is some(at) {
    any finding in findings {
      finding.kind is :possible_marker and finding.line == rows[at].line
    }
  } else {
    not has_kind(findings, :possible_marker)
  }
}

// The rows are in the file's order, since that's what the header describes.
pub fn check_range(header: Header, rows: [Row]) -> List<Finding> {
  require rows.size > 0
  claim reports_range(result, header, rows) and not has_kind(result, :possible_marker)

  [
    check_end(:start_differs, declared_values(header, "STRT"), rows[0]),
    check_end(:stop_differs, declared_values(header, "STOP"), rows[rows.size - 1]),
    check_steps(declared_values(header, "STEP"), rows),
    check_unit(header),
    check_order(rows),
  ].filter_map(finding => finding)
}

fn declared_values(header: Header, name: Str) -> List<List<u8>> {
  claim result == values_for(header, name)

  items = header.declarations().filter(item => item.is_named(name))
  if items.is_empty() { [[]] } else { items.map(item => item.value) }
}

fn units_in(value: [u8]) -> i128? {
  claim if result is some(units) { has_units(value, units) }
  claim every units: i128 {
    if has_units(value, units) { result == units }
  }

  parse_units(try value.utf8())
}

fn check_end(kind: FindingKind, values: [List<u8>], row: Row) -> Finding? {
  claim (result is none) == end_agrees(values, row)
  claim if result is some(finding) { finding.kind == kind }

  declared = try values.first_where(value => units_in(value) != row.depth.units)
  Finding { kind, line: row.line, declared: declared.utf8_lossy(), actual: row.depth.text }
}

fn check_steps(values: [List<u8>], rows: [Row]) -> Finding? {
  claim (result is none) == steps_agree(values, rows)
  claim if result is some(finding) { finding.kind is :step_differs }

  // A header that repeats its step many times mustn't cost a pass over the rows for each.
  var agreed: i128? = 0
  for declared in values {
    invariant agreed == 0 or first_other_step(agreed, rows) is none

    step = units_in(declared)
    if step == 0 or step == agreed { continue }
    if first_other_step(step, rows) is some(at) {
      return Finding {
        kind: :step_differs,
        line: rows[at].line,
        declared: declared.utf8_lossy(),
        actual: format_units(distance_to(rows, at)),
      }
    }

    agreed = step
  }

  none
}

// Returns the index of the first row that isn't this far below the one before it.
fn first_other_step(step: i128?, rows: [Row]) -> Size? {
  claim if result is some(at) {
    1 <= at < rows.size and step != distance_to(rows, at)
  } else {
    every at in 1..rows.size { step == distance_to(rows, at) }
  }

  for at in 1..rows.size {
    if step != distance_to(rows, at) { return at }
  }

  none
}

fn check_unit(header: Header) -> Finding? {
  actual = header.depth_unit()
  usual = usual_spelling(actual)
  units = header.range_units()
  other = try units.first_where(unit => usual_spelling(unit) != usual)
  Finding { kind: :unit_differs, declared: other.utf8_lossy(), actual: actual.utf8_lossy() }
}

fn usual_spelling(unit: [u8]) -> Text {
  name = unit.utf8_lossy().upper_ascii()
  match name {
    "F" | "FEET" | "FOOT" => "FT"
    "METER" | "METERS" | "METRE" | "METRES" => "M"
    else => name
  }
}

fn check_order(in_file_order: [Row]) -> Finding? {
  row = try rows.first_turn(in_file_order)
  Finding { kind: :out_of_order, line: row.line, actual: row.depth.text }
}

pub fn check_repeats(sorted: [Row]) -> Finding? {
  claim if result is some(finding) { finding.kind is :repeated_depth }

  for at in 1..sorted.size {
    if distance_to(sorted, at) == 0 {
      return Finding { kind: :repeated_depth, line: sorted[at].line, actual: sorted[at].depth.text }
    }
  }

  none
}

// Under another marker, -999.25 may be a true value, such as an elevation. So it's only reported.
pub fn check_possible_marker(in_file_order: [Row], declared: Marker) -> Finding? {
  claim if in_file_order.find_where(row => measures_customary(row)) is some(at) {
    result is some(finding)
      and finding.kind is :possible_marker
      and finding.line == in_file_order[at].line
  } else {
    result is none
  }

  row = try in_file_order.first_where(each_row => has_customary_reading(each_row))
  Finding { kind: :possible_marker, line: row.line, declared: declared.text }
}

fn has_customary_reading(row: Row) -> Bool {
  claim result == measures_customary(row)

  row.readings.any(reading => reading is some(text) and marker.is_customary(text))
}
