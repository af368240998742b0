// Writes a log as LAS 2.0, unwrapped, with the range that its depths really have.

import ./grid { Grid }
import ./header { Header }
import ./item { Item }

const line_end = "\r\n"  // The standard asks for CR LF on every system.

pub fn write(header: Header, grid: Grid) -> List<u8> {
  require grid.curve_count == header.curves.size

  columns = [Item { ..header.depth, unit: header.depth_unit() }] + header.curves

  var out = List<u8>()
  for line in header_lines(header, columns, grid) { write_line(edit out, line) }
  write_rows(edit out, columns, grid)
  out
}

fn header_lines(header: Header, columns: [Item], grid: Grid) -> List<List<u8>> {
  range = grid.range()
  unit = header.depth_unit()

  var lines = List<List<u8>>()
  lines.push("~Version")
  lines.push(item_line("VERS", "", "2.0", "CWLS LOG ASCII STANDARD - VERSION 2.0"))
  lines.push(item_line("WRAP", "", "NO", "ONE LINE PER DEPTH STEP"))
  lines.append(kept_items(header.version, ["VERS", "WRAP", "DLM"]))

  lines.push("~Well")
  lines.push(item_line("STRT", unit, range.start, "START DEPTH"))
  lines.push(item_line("STOP", unit, range.stop, "STOP DEPTH"))
  lines.push(item_line("STEP", unit, range.step, "STEP"))
  lines.push(item_line("NULL", "", grid.marker.text, "NULL VALUE"))
  lines.append(kept_items(header.well, ["NULL"]))

  lines.push("~Curve")
  lines.append(columns.map(line_of))

  parameters = kept_items(header.parameters, [])
  if not parameters.is_empty() { lines.push("~Parameter") }
  lines.append(parameters)

  if not header.other.is_empty() { lines.push("~Other") }
  lines.append((header.other + header.custom).map(line => disowned(line)))
  lines
}

// The declared range is left out of every section, since the true one replaces it.
fn kept_items(items: [Item], replaced: [Str]) -> List<List<u8>> {
  names = ["STRT", "STOP", "STEP"] + replaced
  kept = items.filter(each_item => not names.any(name => each_item.is_named(name)))
  kept.map(each_item => {
    if not may_declare_step(line_of(each_item)) { return line_of(each_item) }
    line_of(Item { ..each_item, mnemonic: concat([disowned_prefix, each_item.mnemonic]) })
  })
}

const digits = ascii_set("0123456789")

// Whether some reader could take this line for the log's step, as in `STEP SIZE.M 0.5 :`
fn may_declare_step(line: [u8]) -> Bool {
  not line.starts_with("~")
    and item.begins_with_word(line, "STEP")
    and line.find_in(digits) is not none
}

// Such a line may be about something else, such as a tool's motor, so it's renamed and not dropped.
const disowned_prefix = "ORIG_"

fn disowned(line: [u8]) -> List<u8> {
  if may_declare_step(line) { concat([disowned_prefix, line]) } else { copy line }
}

fn line_of(each_item: Item) -> List<u8> {
  item_line(each_item.mnemonic, each_item.unit, each_item.value, each_item.description)
}

fn item_line(mnemonic: [u8], unit: [u8], value: [u8], description: [u8]) -> List<u8> {
  var line = List<u8>()
  write_left(edit line, mnemonic, 5)
  line.push('.')
  write_left(edit line, unit, 7)
  write_left(edit line, value, 24)
  line.push(':')
  if not description.is_empty() { line.push(' ') }

  // Other readers end the value at the line's last colon, so the description can't have one.
  line.extend(description.replace(":", ";"))
  line
}

fn write_rows(edit out: List<u8>, columns: [Item], grid: Grid) {
  require columns.size == grid.curve_count + 1

  widths = column_widths(columns, grid)
  out.extend("~A")
  for at, column in columns { write_right(edit out, column.mnemonic, widths[at]) }
  out.extend(line_end)

  for row in grid.rows {
    out.extend("  ")
    write_right(edit out, row.depth.text, widths[0])
    for at, reading in row.readings {
      write_right(edit out, reading else grid.marker.text, widths[at + 1])
    }

    out.extend(line_end)
  }
}

// A longer value is still written whole, but doesn't widen every other row.
const max_aligned_width = 24

fn column_widths(columns: [Item], grid: Grid) -> List<Size> {
  require columns.size == grid.curve_count + 1

  var widths = columns.map(column => column.mnemonic.size)
  for row in grid.rows {
    widths[0] = max(widths[0], row.depth.text.size)
    for at, reading in row.readings {
      widths[at + 1] = max(widths[at + 1], reading?.size else grid.marker.text.size)
    }
  }

  widths.map(width => min(width, max_aligned_width))
}

// Pads the text on its right, and then always adds a space.
fn write_left(edit out: List<u8>, text: [u8], width: Size) {
  out.extend(text)
  out.grow_by(max(width - text.size, 0) + 1, ' ')
}

// Always adds a space, and then pads the text on its left.
fn write_right(edit out: List<u8>, text: [u8], width: Size) {
  out.grow_by(max(width - text.size, 0) + 1, ' ')
  out.extend(text)
}

fn write_line(edit out: List<u8>, text: [u8]) {
  out.extend(text)
  out.extend(line_end)
}
