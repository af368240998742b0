// Decides whether a log can be written with a marker that the caller has chosen.

import ./grid { Grid }
import ./marker { Marker }
import ./problem { Problem }
import ./rows { Row }

// A depth or a reading that had the marker's value would be a gap to whoever read the clean file.
// So such a marker is refused, at the first row in the log's own file that has its value.
pub fn marker_for(grid: Grid, null: [u8]) -> Marker {
  marker = Marker.chosen(null) else fail Problem { line: none, reason: :unusable_marker }
  clashes = grid.rows.filter_map(row => (row.line, try column_with(marker, row)))
  if clashes.min() is some((line, column)) { fail Problem { line, column, reason: :marker_in_use } }
  marker
}

// Returns which of the row's values is the first to match the marker. The depth is 1.
fn column_with(marker: Marker, row: Row) -> Int? {
  if marker.matches(row.depth.text) { return 1 }
  at = try row.readings.find_where(reading => reading is some(text) and marker.matches(text))
  at + 2
}
