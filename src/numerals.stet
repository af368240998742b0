// Finds the numbers in a line of free text. A dot before a number's digits may be its point, as in
// `Null is .5`, or end what came before, as in `NULL VALUE.5`. So a numeral keeps that dot apart,
// and each rule chooses how to take it.

import ./marker { Marker }
import ./number { digit_set }

// The dot that stands just before a numeral's text.
pub type Dot = absent | likely_point | likely_punctuation

// The text needn't be a valid number, as the date 13-12-86 isn't.
pub data Numeral { dot: Dot, text: Text }

// Returns the number that the line's author most likely meant.
pub fn Numeral.likeliest(self) -> Text {
  if @dot is :likely_point { @with_point() } else { @text }
}

// Whether it's the marker, however its dot is taken.
pub fn Numeral.may_be(self, marker: Marker) -> Bool {
  marker.matches(@text) or @dot is not :absent and marker.matches(@with_point())
}

fn Numeral.with_point(self) -> Text { ".{@text}" }

const number_marks = ascii_set("+-.eE")
const number_bytes = ascii_set_where(byte => byte.is_digit() or number_marks.has(byte))

pub fn numerals_in(line: [u8]) -> List<Numeral> {
  var found = List<Numeral>(), start: Size = 0
  while start < line.size {
    end = line.skip(start, number_bytes)

    // Not all of the marks around the digits are the number's own, as in `NULL VALUE.-9999.`
    run = line[start..end].trim_end_chars(number_marks)
    if run.find_in(digit_set) is some(at) { found.push(numeral(line[..start + at], run[at..])) }
    start = end + 1
  }

  found
}

// `digits` runs from the number's first digit to its last, and `before` is the line up to there.
fn numeral(before: [u8], digits: [u8]) -> Numeral {
  text = digits.utf8_lossy()
  if before.ends_with("-.") { return Numeral { dot: :absent, text: "-.{text}" } }
  if before.ends_with("-") { return Numeral { dot: :absent, text: "-{text}" } }
  before_dot = before.strip_suffix(".") else return Numeral { dot: :absent, text }

  // A dot may end a word or a row of dots, and a number has only one point.
  ends_text = before_dot.last() is some(byte) and (byte.is_letter() or byte == '.')
  Numeral {
    dot: if ends_text or digits.has('.') { :likely_punctuation } else { :likely_point },
    text,
  }
}
