// Writes a log as LAS 2.0, unwrapped, with the range that its depths really have.

import ./grid { Grid }
import ./header { Header }
import ./item { Item }

const line_end = "\r\n"  // The standard asks for CR LF on every system.

pub fn write(header: Header, grid: Grid) -> List<u8> {
  require grid.curve_count == header.curves.size

  depth = Item { ..header.depth, unit: header.depth_unit() }
  columns = [depth] + header.curves

  var out = List<u8>()
  write_section(edit out, "~Version", version_items(header))
  write_section(edit out, "~Well", well_items(header, grid))
  write_section(edit out, "~Curve", columns)
  if not header.parameters.is_empty() { write_section(edit out, "~Parameter", header.parameters) }
  if not header.other.is_empty() { write_line(edit out, "~Other") }
  for line in header.other { write_line(edit out, line) }
  for line in header.custom { write_line(edit out, line) }
  write_rows(edit out, columns, grid)
  out
}

fn version_items(header: Header) -> List<Item> {
  [
    new_item("VERS", "", "2.0", "CWLS LOG ASCII STANDARD - VERSION 2.0"),
    new_item("WRAP", "", "NO", "ONE LINE PER DEPTH STEP"),
  ] + without(header.version, ["VERS", "WRAP", "DLM"])
}

fn well_items(header: Header, grid: Grid) -> List<Item> {
  range = grid.range()
  unit = header.depth_unit()
  [
    new_item("STRT", unit, range.start, "START DEPTH"),
    new_item("STOP", unit, range.stop, "STOP DEPTH"),
    new_item("STEP", unit, range.step, "STEP"),
    new_item("NULL", "", grid.marker.text, "NULL VALUE"),
  ] + without(header.well, ["STRT", "STOP", "STEP", "NULL"])
}

fn new_item(mnemonic: [u8], unit: [u8], value: [u8], description: [u8]) -> Item {
  Item { mnemonic, unit, value, description }
}

fn without(items: [Item], names: [Str]) -> List<Item> {
  items.filter(item => not names.any(name => item.is_named(name)))
}

fn write_section(edit out: List<u8>, title: Str, items: [Item]) {
  write_line(edit out, title)
  for item in items {
    write_left(edit out, item.mnemonic, 5)
    out.push('.')
    write_left(edit out, item.unit, 7)
    write_left(edit out, item.value, 24)
    out.push(':')
    if not item.description.is_empty() { out.push(' ') }

    // Other readers end the value at the line's last colon, so the description can't have one.
    write_line(edit out, item.description.replace(":", ";"))
  }
}

fn write_rows(edit out: List<u8>, columns: [Item], grid: Grid) {
  require columns.size == grid.curve_count + 1

  widths = column_widths(columns, grid)
  out.extend("~A")
  for at, column in columns { write_right(edit out, column.mnemonic, widths[at]) }
  out.extend(line_end)

  for row in grid.rows {
    out.extend("  ")
    write_right(edit out, row.depth.text, widths[0])
    for at, reading in row.readings {
      write_right(edit out, reading else grid.marker.text, widths[at + 1])
    }

    out.extend(line_end)
  }
}

// A longer value is still written whole, but doesn't widen every other row.
const max_aligned_width = 24

fn column_widths(columns: [Item], grid: Grid) -> List<Size> {
  require columns.size == grid.curve_count + 1

  var widths = columns.map(column => column.mnemonic.size)
  for row in grid.rows {
    widths[0] = max(widths[0], row.depth.text.size)
    for at, reading in row.readings {
      widths[at + 1] = max(widths[at + 1], reading?.size else grid.marker.text.size)
    }
  }

  widths.map(width => min(width, max_aligned_width))
}

// Pads the text on its right, and then always adds a space.
fn write_left(edit out: List<u8>, text: [u8], width: Size) {
  out.extend(text)
  out.grow_by(max(width - text.size, 0) + 1, ' ')
}

// Always adds a space, and then pads the text on its left.
fn write_right(edit out: List<u8>, text: [u8], width: Size) {
  out.grow_by(max(width - text.size, 0) + 1, ' ')
  out.extend(text)
}

fn write_line(edit out: List<u8>, text: [u8]) {
  out.extend(text)
  out.extend(line_end)
}
