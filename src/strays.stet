// Looks for rows that stand outside the data section. One stray ~ among the rows starts a new
// section, and the rows below it would otherwise pass for remarks and be lost.

import ./header { Header }
import ./marker { Marker }
import ./number { is_number, number_in }
import ./problem { Problem }
import ./records { values_in }

import ./sections { Line, Sections }

// The line has nothing but numbers and markers, apart from a ~ at its start.
pub spec fn is_line_of_values(line: [u8], marker: Marker) -> Bool {
  opaque

  text = line.strip_prefix("~") else line
  is_utf8(text)
    and values_in(text).size > 0
    and every value in values_in(text) { number_in(value) is not none or marker.is_spelled(value) }
}

pub fn check(parts: Sections, header: Header, marker: Marker) {
  claim if succeeds {
    every line in parts.after_rows { not is_line_of_values(line.text, marker) }
  }

  if parts.rows_title is some(title) and ends_with_row(title, header, marker) {
    fail Problem { line: title.number, reason: :stray_row }
  }

  for line in parts.after_rows {
    if is_all_values(line, marker) or line.is_title() and ends_with_row(line, header, marker) {
      fail Problem { line: line.number, reason: :stray_row }
    }
  }
}

fn is_all_values(line: Line, marker: Marker) -> Bool {
  claim result == is_line_of_values(line.text, marker)

  words = words_of(line)
  not words.is_empty() and words.all(word => is_value(word, marker))
}

// A lost line end joins a row to a title, whose last word the depth may then touch. But a title may
// list the curves, even if their names are numbers.
fn ends_with_row(title: Line, header: Header, marker: Marker) -> Bool {
  text = title.text.utf8_lossy()
  words = words_of(Line { ..title, text: text.bytes })
  last = words.last_items(header.curves.size + 1)
  if last.size <= header.curves.size { return false }

  has_depth = is_value(last[0], marker) or ends_with_number(last[0])
  if not has_depth or not last[1..].all(word => is_value(word, marker)) { return false }

  names = ([header.depth] + header.curves).map(curve => curve.mnemonic.utf8_lossy()).join(" ")
  last != names.bytes.words().list().last_items(last.size)
}

fn ends_with_number(word: [u8]) -> Bool {
  (word.strip_suffix(".") else word).last() is some(byte) and byte.is_digit()
}

// A line that isn't UTF-8 can't be a row, so it's given no words.
fn words_of(line: Line) -> List<[u8]> {
  from line

  text = line.text.strip_prefix("~") else line.text
  record = records.split_words(Line { ..line, text }) catch _ { return [] }
  record.words
}

fn is_value(word: [u8], marker: Marker) -> Bool {
  word.utf8() is some(text) and (is_number(text) or marker.matches(text))
}
