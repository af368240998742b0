// Writes a log as LAS 2.0, unwrapped, with the range that its depths really have.

part proofs/writer

import ./choice { MarkerChange }
import ./formatting { item_line, item_text, line_of, padding, text_of, write_right }
import ./grid { Grid, Range }
import ./header { Header, well_order }
import ./item { FieldOrder, Item }
import ./marker { Marker, is_word }
import ./number { number_in }
import ./records { values_in }
import ./renaming { is_about_step }
import ./rows { Row, fits }
import ./sections {
  content_of, data_lines, is_data_title, is_header_line, is_one_line, lines_above_title,
  lines_below_title, lines_in,
}

const line_end = "\r\n"  // The standard asks for CR LF on every system.

// A row's depth and readings as the file spelled them, with the marker for each gap.
pub spec fn values_of(row: Row, null: [u8]) -> [List<u8>] {
  [row.depth.text] + row.readings.map(reading => reading else null)
}

// Below its ~A title, the file has one line for each row, with just that row's values.
pub spec fn has_rows(file: [u8], grid: Grid, null: [u8]) -> Bool {
  lines = data_lines(file)
  lines == lines_below_title(file)
    and lines.size == grid.rows.size
    and every at, row in grid.rows { values_in(lines[at]) == values_of(row, null) }
}

// The lines that declare the range and the marker.
spec fn range_lines(unit: [u8], range: Range, null: [u8]) -> [List<u8>] {
  [
    item_text("STRT", unit, range.start, "START DEPTH"),
    item_text("STOP", unit, range.stop, "STOP DEPTH"),
    item_text("STEP", unit, range.step, "STEP"),
    item_text("NULL", "", null, "NULL VALUE"),
  ]
}

// The header declares this range and marker, and nothing else in it but a curve is about a step.
pub spec fn has_range(file: [u8], header: Header, unit: [u8], range: Range, null: [u8]) -> Bool {
  lines = lines_above_title(file)
  declared = range_lines(unit, range, null)
  curves = ([Item { ..header.depth, unit }] + header.curves).map(text_of)
  (every line in declared { lines.has(line.trim()) }) and every line in lines {
    if is_about_step(line) {
      any own in declared + curves { line == own.trim() }
    }
  }
}

spec fn joined(lines: [List<u8>]) -> [u8] { lines.flat_map(line => line + line_end) }

pub fn write(header: Header, grid: Grid, marker: Marker) -> List<u8> {
  require grid.curve_count == header.curves.size
  proved require header.is_tidy()
  claim has_rows(result, grid, marker.text)
  claim has_range(result, header, header.depth_unit(), grid.range(), marker.text)

  columns = [Item { ..header.depth, unit: header.depth_unit() }] + header.curves
  widths = column_widths(columns, grid, marker)
  head = header_lines(header, columns, grid, marker)
  title = title_line(columns, widths)

  var out = List<u8>()
  write_lines(edit out, head)
  write_line(edit out, title)

  spec var body: List<List<u8>> = []
  for at, row in grid.rows {
    invariant out == joined(head) + title + line_end + joined(body)
    invariant body.size == at and every done in 0..at {
      is_row_line(body[done], values_of(grid.rows[done], marker.text))
    }

    spec start = out.size
    proof row_has_values(row, grid.curve_count, grid.marker, marker)
    write_row(edit out, row, marker, widths)
    spec body = body + [out[start..]]
    out.extend(line_end)
  }

  proof file_has_rows(out, head, title, body, grid, marker.text)
  proof header_reads_back(
    head,
    range_lines(header.depth_unit(), grid.range(), marker.text),
    columns.map(text_of),
  )
  out
}

fn header_lines(header: Header, columns: [Item], grid: Grid, marker: Marker) -> List<List<u8>> {
  proved require header.is_tidy() and every column in columns { column.is_tidy() }
  claim result.size > 0 and result[0] == "~Version"
  claim every line in result { is_header_line(line) }

  spec declared = range_lines(header.depth_unit(), grid.range(), marker.text)
  claim every line in declared { result.has(line) }
  claim every line in result {
    if is_about_step(line) { declared.has(line) or columns.map(text_of).has(line) }
  }

  change = MarkerChange.of(grid.marker, marker)
  version_lines(header, change)
    + well_lines(header, grid, marker, change)
    + curve_lines(columns)
    + remaining_lines(header, grid, change)
}

fn version_lines(header: Header, change: MarkerChange?) -> List<List<u8>> {
  proved require header.is_tidy()
  claim result.size > 0 and result[0] == "~Version"
  claim every line in result { is_header_line(line) and not is_about_step(line) }

  [
    copy "~Version".bytes,
    item_line("VERS", "", "2.0", "CWLS LOG ASCII STANDARD - VERSION 2.0"),
    item_line("WRAP", "", "NO", "ONE LINE PER DEPTH STEP"),
  ] + kept_items(header.version, ["VERS", "WRAP", "DLM"], change)
}

fn well_lines(header: Header, grid: Grid, marker: Marker, change: MarkerChange?) -> List<List<u8>> {
  proved require header.is_tidy()
  claim every line in result { is_header_line(line) }

  spec declared = range_lines(header.depth_unit(), grid.range(), marker.text)
  claim every line in declared { result.has(line) }
  claim every line in result {
    if is_about_step(line) { declared.has(line) }
  }

  range = grid.range()
  unit = header.depth_unit()
  proof range_is_one_line(grid, marker)
  proof number_or_word_is_value(range.step)
  [
    copy "~Well".bytes,
    item_line("STRT", unit, range.start, "START DEPTH"),
    item_line("STOP", unit, range.stop, "STOP DEPTH"),
    item_line("STEP", unit, range.step, "STEP"),
    item_line("NULL", "", marker.text, "NULL VALUE"),
  ] + kept_items(header.well, ["STRT", "STOP", "STEP", "NULL"], change, well_order(header.version))
}

fn curve_lines(columns: [Item]) -> List<List<u8>> {
  proved require every column in columns { column.is_tidy() }
  claim every line in result { is_header_line(line) }
  claim result == ["~Curve"] + columns.map(text_of)

  [copy "~Curve".bytes] + columns.map(line_of)
}

// The parameters, the remarks, and the sections that LAS doesn't define.
fn remaining_lines(header: Header, grid: Grid, change: MarkerChange?) -> List<List<u8>> {
  proved require header.is_tidy()
  claim every line in result { is_header_line(line) and not is_about_step(line) }

  var lines = kept_items(header.parameters, [], change)
  if not lines.is_empty() { lines.insert(0, "~Parameter") }
  if not header.other.is_empty() { lines.push("~Other") }
  lines + renaming.remarks_to_write(header.other + header.custom, change, grid.rows)
}

// `order` is the one that the items' fields had in the log's own file.
fn kept_items(
  items: [Item],
  replaced: [Str],
  change: MarkerChange?,
  order: FieldOrder = :value_first,
) -> List<List<u8>> {
  proved require every each_item in items { each_item.is_tidy() }
  claim every line in result { is_header_line(line) and not is_about_step(line) }

  kept = items.filter(each_item => not replaced.any(name => each_item.is_named(name)))
  kept.map(each_item => line_of(renaming.item_to_write(each_item, order, change)))
}

fn title_line(columns: [Item], widths: [Size]) -> List<u8> {
  require columns.size == widths.size
  proved require every column in columns { column.is_tidy() }
  claim result.starts_with("~A") and is_one_line(result)

  var line: List<u8> = copy "~A".bytes
  for at, column in columns { write_right(edit line, column.mnemonic, widths[at]) }
  line
}

fn write_row(edit out: List<u8>, row: Row, marker: Marker, widths: [Size]) {
  require widths.size == row.readings.size + 1

  spec start = old out.size
  spec values = values_of(row, marker.text)
  proved require every value in values_of(row, marker.text) { is_value(value) }
  claim out.starts_with(old out) and is_row_line(out[start..], values)

  out.extend("  ")
  spec indent = out[start..]
  write_right(edit out, row.depth.text, widths[0])
  proof one_more_value(indent, [], padding(row.depth.text, widths[0]), row.depth.text, out[start..])
  for at, reading in row.readings {
    spec before = out[start..]
    text = reading else marker.text
    write_right(edit out, text, widths[at + 1])
    proof one_more_value(
      before,
      values[..at + 1],
      padding(text, widths[at + 1]),
      text,
      out[start..],
    )
  }
}

// A longer value is still written whole, but doesn't widen every other row.
const max_aligned_width = 24

fn column_widths(columns: [Item], grid: Grid, marker: Marker) -> List<Size> {
  require columns.size == grid.curve_count + 1

  var widths = columns.map(column => column.mnemonic.size)
  for row in grid.rows {
    widths[0] = max(widths[0], row.depth.text.size)
    for at, reading in row.readings {
      widths[at + 1] = max(widths[at + 1], reading?.size else marker.text.size)
    }
  }

  widths.map(width => min(width, max_aligned_width))
}

fn write_lines(edit out: List<u8>, lines: [List<u8>]) {
  claim out == old out + joined(lines)

  for line in lines { write_line(edit out, line) }
}

fn write_line(edit out: List<u8>, text: [u8]) {
  out.extend(text)
  out.extend(line_end)
}
