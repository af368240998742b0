// Looks for a marker among the remarks, where a lost or a stray title can leave the NULL item.
// Remarks declare nothing, so the file is refused if one gives another number than the marker. The
// writer also looks for the marker in such lines, when a caller replaces it.

import ./item { Item }
import ./marker { Marker, is_declaration, word_bytes }
import ./number { Reduced, digit_set, is_number }
import ./problem { Problem }
import ./rows { Row }
import ./sections { Line }

pub fn check(lines: [Line], marker: Marker, rows: [Row]) {
  // A looser remark may mean something else, as `Null values: 12` does. So its number is only in
  // doubt if it's also a reading.
  var line_by_number = Map<Reduced, Int>()
  for line in lines {
    if declares_another(line.text, marker) {
      fail Problem { line: line.number, reason: :doubtful_marker }
    }

    if mentioned_marker(line.text, marker) is some(value) { line_by_number[value] = line.number }
  }

  if line_by_number.is_empty() { return }
  for row in rows {
    for reading in row.readings {
      text = reading else continue
      value = number.reduce(text) else continue
      if line_by_number.get(value) is some(line) { fail Problem { line, reason: :doubtful_marker } }
    }
  }
}

// Returns the remarks that can't stand once the chosen marker replaces the log's own. Each gives
// the old marker and isn't a title, or would get the written file refused.
pub fn misleading(lines: [List<u8>], own: Marker, chosen: Marker, rows: [Row]) -> Set<List<u8>> {
  var found = Set<List<u8>>(), lines_by_number = Map<Reduced, List<List<u8>>>()
  for line in lines {
    if not line.starts_with("~") and gives_marker(line, own) {
      found.add(line)
    } else if mentioned_marker(line, chosen) is some(value) {
      lines_by_number.get_or_insert(value, []).push(line)
    }
  }

  for row in rows {
    if lines_by_number.is_empty() { break }
    for reading in row.readings {
      text = reading else continue
      value = number.reduce(text) else continue
      if lines_by_number.swap_remove(value) is some(doubtful) { found.extend(doubtful) }
    }
  }

  found
}

fn declares_another(line: [u8], marker: Marker) -> Bool {
  null = item.parse(line)
  text = value_of(null).utf8() else return false
  if not is_declaration(null) or not is_number(text) or marker.matches(text) { return false }

  // In `NULL .5`, what would be an item's dot may be the marker's own point.
  not (marker.matches(".{text}") and numbers_in(line).has(".{text}"))
}

// In `NULL.-9999`, the value stands where the unit would.
fn value_of(null: Item) -> [u8] {
  if null.value.is_empty() { null.unit } else { null.value }
}

// Whether the line begins with the word NULL, and has this marker anywhere else in it.
pub fn gives_marker(line: [u8], marker: Marker) -> Bool {
  if not item.begins_with_word(line, "NULL") { return false }

  // The marker may itself be the word NULL.
  lower = line.lower_ascii()
  (before, after) = lower.cut_bytes("null")
  rest = concat([before, " ", after else ""])
  marker.matches(value_of(item.parse(line)).utf8_lossy())
    or number_runs(line).any(run => may_spell(run, marker))
    or rest
      .split_where(byte => not word_bytes.has(byte))
      .any(word => marker.matches(word.utf8_lossy()))
}

// A dot before the first digit may end a name, as in `NULL VALUE.5`, or be the number's point.
fn may_spell(run: [u8], marker: Marker) -> Bool {
  text = number_within(run) else return false
  marker.matches(text) or run.contains(".{text}") and marker.matches(".{text}")
}

// If the line begins with the word NULL, and has one number besides the marker, returns that.
fn mentioned_marker(line: [u8], marker: Marker) -> Reduced? {
  if not item.begins_with_word(line, "NULL") { return none }
  [only] = numbers_in(line).filter(text => not marker.matches(text)) else return none
  number.reduce(only)
}

fn numbers_in(line: [u8]) -> List<Text> {
  var numbers = List<Text>(), start: Size = 0
  while start < line.size {
    end = line.skip(start, number_bytes)
    if number_within(line[start..end]) is some(text) {
      lacks_point =
        not text.has('.') and ends_with_own_point(line[..line.skip(start, number_marks)])
      numbers.push(if lacks_point { ".{text}" } else { text })
    }

    start = end + 1
  }

  numbers
}

// A point before a number's digits is its own, unless it ends a word or a row of dots.
fn ends_with_own_point(before_digits: [u8]) -> Bool {
  before_point = before_digits.strip_suffix(".") else return false
  not (before_point.last() is some(byte) and (byte.is_letter() or byte == '.'))
}

const number_marks = ascii_set("+-.eE")
const number_bytes = ascii_set_where(byte => byte.is_digit() or number_marks.has(byte))

fn number_runs(line: [u8]) -> List<[u8]> { line.split_where(byte => not number_bytes.has(byte)) }

// Drops the marks that aren't the number's own, as in the E.-9999. of `NULL VALUE.-9999.`
fn number_within(run: [u8]) -> Text? {
  text = run.trim_end_chars(number_marks)
  start = try text.find_in(digit_set)
  lead = if text[..start].ends_with("-.") {
    "-."
  } else if text[..start].ends_with("-") {
    "-"
  } else {
    ""
  }

  lead + text[start..].utf8_lossy()
}
