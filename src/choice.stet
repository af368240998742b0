// Decides whether a log can be written with a marker that the caller has chosen, and what that
// changes in its header.

import ./grid { Grid }
import ./item { Item }
import ./marker { Marker, may_be_chosen }
import ./number { is_number, number_in, spells }
import ./problem { Problem }
import ./rows { Row }
import ./sections { is_one_line }

// Some depth or reading has this number's value, in any spelling.
pub spec fn is_in_use(null: [u8], rows: [Row]) -> Bool {
  any row in rows { has_value_of(row, null) }
}

spec fn has_value_of(row: Row, null: [u8]) -> Bool {
  value = number_in(null) else return false
  spells(row.depth.text, value)
    or any reading in row.readings { reading is some(text) and spells(text, value) }
}

// A depth or a reading that had the marker's value would be a gap to whoever read the clean file.
// So such a marker is refused, at the first row in the log's own file that has its value.
pub fn marker_for(grid: Grid, null: [u8]) -> Marker {
  claim succeeds == (may_be_chosen(null) and not is_in_use(null, grid.rows))
  claim if succeeds { result.text == null }

  marker = Marker.chosen(null) else fail Problem { line: none, reason: :unusable_marker }
  clashes = grid.rows.filter_map(row => (row.line, try column_with(marker, row)))
  if clashes.min() is some((line, column)) { fail Problem { line, column, reason: :marker_in_use } }
  marker
}

// Returns which of the row's values is the first to match the marker. The depth is 1.
fn column_with(marker: Marker, row: Row) -> Int? {
  claim if number_in(marker.text) is not none {
    (result is not none) == has_value_of(row, marker.text)
  }

  if marker.matches(row.depth.text) { return 1 }
  at = try row.readings.find_where(reading => reading is some(text) and marker.matches(text))
  at + 2
}

// The log's own marker gives way to a chosen one that has another value.
pub data MarkerChange { own: Marker, chosen: Marker }

// Returns none if the two markers have the same value.
pub fn MarkerChange.of(own: Marker, chosen: Marker) -> MarkerChange? {
  if own.matches(chosen.text) { none } else { MarkerChange { own, chosen } }
}

// An item's value that was missing has to stay so. A word such as NaN can't pass for a measurement,
// and is kept.
pub fn with_chosen_marker(declared: Item, change: MarkerChange?) -> Item {
  claim if declared.is_tidy() { result.is_tidy() }

  markers = change else return declared
  is_missing = declared.value.utf8() is some(text) and is_number(text) and markers.own.matches(text)
  if is_missing { Item { ..declared, value: markers.chosen.text.bytes } } else { declared }
}
