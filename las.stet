// Reads and writes well logs in the LAS format.

// A panic would end the loader's process, whatever file had caused it.
must not panic

import ./src/findings { Finding }
import ./src/grid { Curve, Grid, Range }
import ./src/header { Header }
import ./src/marker { Marker }
import ./src/problem { Problem }
import ./src/rows
import ./src/sections
import ./src/strays
import ./src/writer

// A well log that has been read. It keeps nothing that points into the file.
pub type Log { header: Header, grid: Grid, findings: List<Finding> }
  claim @grid.curve_count == @header.curves.size

// Reads the bytes of one file, in LAS 1.2 or 2.0.
export fn read(file: [u8]) -> Log fails Problem {
  parts = sections.split(file)
  declared = header.parse(parts)
  declared_marker = marker.find(declared.declarations())
  null = declared_marker else Marker.customary()

  strays.check(parts, declared, null)
  in_file_order = rows.parse(parts.rows, declared.curves.size, declared.is_wrapped(), null)
  if in_file_order.is_empty() { fail Problem { line: none, reason: :no_rows } }
  if declared_marker is none and in_file_order.first_where(row => row.has_gap()) is some(row) {
    fail Problem { line: row.line, reason: :undeclared_marker }
  }

  var found = findings.check_range(declared, in_file_order)
  grid = Grid(in_file_order, declared.curves.size, null)
  if findings.check_repeats(grid.rows) is some(repeat) { found.push(repeat) }
  if declared_marker is none { found.push(Finding { kind: :no_marker }) }
  Log { header: declared, grid, findings: found }
}

// Returns a copy of the header, as the file declared it.
export fn Log.header(self) -> Header { @header }

// Returns the ways in which the header and the depths disagree, with at most one of each kind. They
// belong to the log, so don't free them.
export fn Log.findings(self) -> [Finding] { @findings }

// Returns the start, stop and step that `write` declares. Its text points into the log.
export fn Log.range(self) -> Range { @grid.range() }

// Returns the curve at this index in the header's `curves`, or none if there isn't one. Its text
// points into the log, so keep the log for as long as you use it.
export fn Log.curve(self, index: Int) -> Curve? {
  if 0 <= index < @header.curves.size { @grid.curve(index) } else { none }
}

// Returns a clean file: LAS 2.0, with one line for each row, in increasing depth.
export fn Log.write(self) -> List<u8> { writer.write(@header, @grid) }

// Returns the float that's nearest to a depth or a reading, or none if it's too large for one.
export fn nearest_float(number: Str) -> F64? {
  value = try number.to_float()
  if value.is_finite() { value } else { none }
}

// Says what's wrong, in English.
export fn problem_message(problem: Problem) -> Text { "{problem}" }

// Says what was found, in English.
export fn finding_message(finding: Finding) -> Text { "{finding}" }
