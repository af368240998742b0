// Depths, and the distances between them. Both are counted exactly, in units of 10^-22, so that
// three steps of 0.1 make 0.3.

import decimal

const places = 22

// This allows 15 digits before the point, and leaves room in an i128 to subtract any two depths.
const units_limit: i128 = 10_000_000_000_000_000_000_000_000_000_000_000_000

pub type Units = i128 where -units_limit < it < units_limit

// `text` is the depth as its file spells it.
pub type Depth { pub readonly text: Text, pub readonly units: Units }

// Returns none if the text isn't a number, or couldn't be held without rounding.
pub fn Depth.parse(text: Str) -> Depth? {
  claim if result is some(depth) { depth.text == text }

  Depth { text, units: try Units.of(try parse_units(text)) }
}

const max_i128_digits = 39

pub fn parse_units(text: Str) -> i128? {
  number = try decimal.split(text)
  (digits, scale) = number.significant()
  if digits.is_empty() { return 0 }

  zeros = scale + places
  if not 0 <= zeros < max_i128_digits { return none }
  sign = if number.is_negative { "-" } else { "" }
  i128.parse("{sign}{digits}{"0".repeat(zeros)}") catch _ { return none }
}

// Writes a number of units as a decimal, with no exponent and no zeros to spare.
pub fn format_units(units: i128) -> Text {
  sign = if units < 0 { "-" } else { "" }
  digits = "{units}".trim_prefix("-").pad_start(places + 1, '0')
  whole = digits.first_bytes(digits.size - places)
  fraction = digits.last_bytes(places).trim_end_chars("0")
  if fraction.is_empty() { "{sign}{whole}" } else { "{sign}{whole}.{fraction}" }
}
