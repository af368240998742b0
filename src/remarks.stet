// Looks for a marker among the remarks, where a lost or a stray title can leave the NULL item.
// Remarks declare nothing, so the file is refused if one gives another number than the marker.

import ./item
import ./marker { Marker, is_declaration }
import ./number { Reduced, is_number }
import ./numerals { Numeral, numerals_in }
import ./problem { Problem }
import ./rows { Row }
import ./sections { Line }

pub fn check(lines: [Line], marker: Marker, rows: [Row]) {
  // A looser remark may mean something else, as `Null values: 12` does. So its number is only in
  // doubt if it's also a reading.
  var line_by_number = Map<Reduced, Int>()
  for line in lines {
    if declares_another(line.text, marker) {
      fail Problem { line: line.number, reason: :doubtful_marker }
    }

    if mentioned_marker(line.text, marker) is some(value) { line_by_number[value] = line.number }
  }

  if find_by_readings(line_by_number, rows, limit: 1).first() is some(line) {
    fail Problem { line, reason: :doubtful_marker }
  }
}

// Returns each remark that `check` would refuse under this marker because its number is a reading.
pub fn find_doubtful(lines: [List<u8>], marker: Marker, rows: [Row]) -> Set<List<u8>> {
  var lines_by_number = Map<Reduced, List<List<u8>>>()
  for line in lines {
    value = mentioned_marker(line, marker) else continue
    lines_by_number.get_or_insert(value, []).push(line)
  }

  var found = Set<List<u8>>()
  for doubtful in find_by_readings(lines_by_number, rows) { found.extend(doubtful) }
  found
}

// Returns what the map has for the readings' values, once for each value and in the rows' order.
// It stops once it has found `limit` of them.
fn find_by_readings<T: Owned>(
  take by_number: Map<Reduced, T>,
  rows: [Row],
  limit: Size? = none,
) -> List<T> {
  var found = List<T>()
  for row in rows {
    if by_number.is_empty() { break }
    for reading in row.readings {
      text = reading else continue
      value = number.reduce(text) else continue
      found.push(by_number.swap_remove(value) else continue)
      if found.size == limit { return found }
    }
  }

  found
}

fn declares_another(line: [u8], marker: Marker) -> Bool {
  null = item.parse(line)
  text = null.value_or_unit().utf8() else return false
  if not is_declaration(null) or not is_number(text) or marker.matches(text) { return false }

  // In `NULL .5`, what would be an item's dot may be the marker's own point.
  pointed = Numeral { dot: :likely_point, text }
  not (marker.matches(pointed.likeliest()) and numerals_in(line).has(pointed))
}

// If the line begins with the word NULL, and has one number besides the marker, returns that. A
// dot is taken only the likelier way here, since the other could get a good file refused.
fn mentioned_marker(line: [u8], marker: Marker) -> Reduced? {
  if not item.begins_with_word(line, "NULL") { return none }
  var texts = numerals_in(line).map(numeral => numeral.likeliest())
  texts.retain(text => not marker.matches(text))
  [only] = texts else return none
  number.reduce(only)
}
