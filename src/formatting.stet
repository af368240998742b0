// Lines up the clean file's text in columns: an item's fields, and a row's values.

import ./item { Item }
import ./sections { is_header_line }

pub spec fn item_text(mnemonic: [u8], unit: [u8], value: [u8], description: [u8]) -> [u8] {
  opaque

  mnemonic
    + padding(mnemonic, 5)
    + "."
    + unit
    + padding(unit, 7)
    + value
    + padding(value, 24)
    + (if description.size == 0 { ":" } else { ": " })
    + description.replace(":", ";")
}

pub spec fn text_of(each_item: Item) -> [u8] {
  item_text(each_item.mnemonic, each_item.unit, each_item.value, each_item.description)
}

pub fn line_of(each_item: Item) -> List<u8> {
  claim result == text_of(each_item)
  claim if each_item.is_tidy() { is_header_line(result) }

  item_line(each_item.mnemonic, each_item.unit, each_item.value, each_item.description)
}

pub fn item_line(mnemonic: [u8], unit: [u8], value: [u8], description: [u8]) -> List<u8> {
  claim result == item_text(mnemonic, unit, value, description)
  claim if Item { mnemonic, unit, value, description }.is_tidy() { is_header_line(result) }

  var line = List<u8>()
  write_left(edit line, mnemonic, 5)
  line.push('.')
  write_left(edit line, unit, 7)
  write_left(edit line, value, 24)
  line.push(':')
  if not description.is_empty() { line.push(' ') }

  // Other readers end the value at the line's last colon, so the description can't have one.
  line.extend(description.replace(":", ";"))
  line
}

pub spec fn padding(text: [u8], width: Int) -> [u8] {
  repeated_byte(' ', max(width - text.size, 0) + 1)
}

// Pads the text on its right, and then always adds a space.
fn write_left(edit out: List<u8>, text: [u8], width: Size) {
  claim out == old out + text + padding(text, width)

  out.extend(text)
  out.grow_by(max(width - text.size, 0) + 1, ' ')
}

// Always adds a space, and then pads the text on its left.
pub fn write_right(edit out: List<u8>, text: [u8], width: Size) {
  claim out == old out + padding(text, width) + text

  out.grow_by(max(width - text.size, 0) + 1, ' ')
  out.extend(text)
}
