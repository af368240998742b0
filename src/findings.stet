// Checks what a header declares against the actual depths. The depths are always believed, so a
// finding changes no row.

import ./depth { format_units, parse_units }
import ./header { Header }
import ./rows { Row, distance_to }

pub type FindingKind =
  | start_differs
  | stop_differs
  | step_differs
  | unit_differs
  | out_of_order
  | repeated_depth
  | no_marker

pub data Finding {
  kind: FindingKind,
  // The first row that shows it, by its line in the file.
  line: Int? = none,
  // What the header says, which is empty if it says nothing.
  declared: Text = "",
  // The depth, the step or the unit that the data has.
  actual: Text = "",
}

pub Finding is Shown {
  fn text(self) -> Text {
    place = if @line is some(number) { "line {number}: " } else { "" }
    declared = if @declared.is_empty() { "not declared" } else { @declared }
    place + match @kind {
      :start_differs => "STRT is {declared}, but the first depth is {@actual}"
      :stop_differs => "STOP is {declared}, but the last depth is {@actual}"
      :step_differs => "STEP is {declared}, but the step to this depth is {@actual}"
      :unit_differs => "the range is in {declared}, but the depths are in {@actual}"
      :out_of_order => "depth {@actual} is out of order"
      :repeated_depth => "depth {@actual} is repeated"
      :no_marker => "NULL is not declared"
    }
  }
}

// The rows are in the file's order, since that's what the header describes.
pub fn check_range(header: Header, rows: [Row]) -> List<Finding> {
  require rows.size > 0

  [
    check_end(:start_differs, declared_values(header, "STRT"), rows[0]),
    check_end(:stop_differs, declared_values(header, "STOP"), rows[rows.size - 1]),
    check_steps(declared_values(header, "STEP"), rows),
    check_unit(header),
    check_order(rows),
  ].filter_map(finding => finding)
}

// An item that's missing counts as a blank one, which agrees with no depth.
fn declared_values(header: Header, name: Str) -> List<Text> {
  items = header.declarations().filter(item => item.is_named(name))
  if items.is_empty() { [""] } else { items.map(item => item.value.utf8_lossy()) }
}

fn check_end(kind: FindingKind, values: [Text], row: Row) -> Finding? {
  claim (result is none) == every value in values { parse_units(value) == row.depth.units }

  declared = try values.first_where(value => parse_units(value) != row.depth.units)
  Finding { kind, line: row.line, declared, actual: row.depth.text }
}

// A step of 0 says that the depths needn't be regular, so nothing disagrees with it.
spec fn step_agrees(step: i128?, rows: [Row]) -> Bool {
  step == 0 or every at in 1..rows.size {
    step is some(units) and rows[at].depth.units - rows[at - 1].depth.units == units
  }
}

fn check_steps(values: [Text], rows: [Row]) -> Finding? {
  claim (result is none) == every value in values { step_agrees(parse_units(value), rows) }

  // A header that repeats its step many times mustn't cost a pass over the rows for each.
  var agreed: i128? = 0
  for declared in values {
    invariant step_agrees(agreed, rows)

    step = parse_units(declared)
    if step == 0 or step == agreed { continue }
    if check_step(declared, rows) is some(finding) { return finding }
    agreed = step
  }

  none
}

fn check_step(declared: Str, rows: [Row]) -> Finding? {
  claim (result is none) == step_agrees(parse_units(declared), rows)

  step = parse_units(declared)
  if step == 0 { return none }
  for at in 1..rows.size {
    actual = distance_to(rows, at)
    if step != actual {
      return Finding {
        kind: :step_differs,
        line: rows[at].line,
        declared,
        actual: format_units(actual),
      }
    }
  }

  none
}

fn check_unit(header: Header) -> Finding? {
  actual = header.depth_unit()
  for name in ["STRT", "STOP", "STEP"] {
    unit = header.well_item(name)?.unit else continue
    if not unit.is_empty() and usual_spelling(unit) != usual_spelling(actual) {
      return Finding {
        kind: :unit_differs,
        declared: unit.utf8_lossy(),
        actual: actual.utf8_lossy(),
      }
    }
  }

  none
}

fn usual_spelling(unit: [u8]) -> Text {
  name = unit.utf8_lossy().upper_ascii()
  match name {
    "F" | "FEET" | "FOOT" => "FT"
    "METER" | "METERS" | "METRE" | "METRES" => "M"
    else => name
  }
}

fn check_order(in_file_order: [Row]) -> Finding? {
  row = try rows.first_turn(in_file_order)
  Finding { kind: :out_of_order, line: row.line, actual: row.depth.text }
}

pub fn check_repeats(sorted: [Row]) -> Finding? {
  for at in 1..sorted.size {
    if distance_to(sorted, at) == 0 {
      return Finding { kind: :repeated_depth, line: sorted[at].line, actual: sorted[at].depth.text }
    }
  }

  none
}
