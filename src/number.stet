// What the text of a decimal number means. The claims about depths and the marker are in these
// terms, which share no code with the parsers that they judge.

part proofs/number

import decimal { Written }

// This stands for mantissa × 10^exponent, with no limit on either.
pub spec data Number { mantissa: Int, exponent: Int }

// The power of ten is 1 on the side that has the lower exponent.
pub spec fn are_equal(a: Number, b: Number) -> Bool {
  opaque

  a.mantissa * pow10(a.exponent - b.exponent) == b.mantissa * pow10(b.exponent - a.exponent)
}

// Returns none unless the text is a number such as -12.50, +.5, 5. or 1.2E-7.
pub spec fn number_in(text: [u8]) -> Number? {
  opaque

  parts = try parts_of(text)
  Number {
    mantissa: signed(parts.is_negative, parts.whole + parts.fraction),
    exponent: parts.exponent - parts.fraction.size,
  }
}

// Whether the text is a number with exactly this value.
pub spec fn spells(text: [u8], value: Number) -> Bool {
  number_in(text) is some(number) and are_equal(number, value)
}

pub spec fn signed(is_negative: Bool, digits: [u8]) -> Int {
  if is_negative { -value_of_digits(digits, 10) } else { value_of_digits(digits, 10) }
}

spec data Parts { is_negative: Bool, whole: List<u8>, fraction: List<u8>, exponent: Int }

spec fn parts_of(text: [u8]) -> Parts? {
  start = if text.size > 0 and text[0] is '+' | '-' { 1 } else { 0 }
  point = text.skip(start, digit_set)
  after_point = if point < text.size and text[point] == '.' { point + 1 } else { point }
  end = text.skip(after_point, digit_set)
  if point == start and end == after_point { return none }
  if end < text.size and text[end] is not 'e' | 'E' { return none }

  Parts {
    is_negative: start == 1 and text[0] == '-',
    whole: text[start..point],
    fraction: text[after_point..end],
    exponent: if end == text.size { 0 } else { try parsed_int(text[end + 1..]) },
  }
}

pub fn is_number(text: Str) -> Bool {
  claim result == (number_in(text) is not none)

  split(text) is not none
}

pub const digit_set = ascii_set("0123456789")

pub fn has_digit(text: [u8]) -> Bool {
  claim result == any byte in text { byte.is_digit() }

  text.find_in(digit_set) is not none
}

// A number with no zero at either end of its digits, so that each value has just one form. Zero has
// no digits, no sign and a scale of 0.
pub data Reduced { is_negative: Bool, digits: Text, scale: Int }

pub spec fn Reduced.mantissa(self) -> Int { signed(@is_negative, @digits) }

pub spec fn are_digits(text: [u8]) -> Bool {
  every byte in text { '0' <= byte <= '9' }
}

pub spec fn is_reduced(number: Reduced) -> Bool {
  digits = number.digits
  if digits.size == 0 { return not number.is_negative and number.scale == 0 }
  are_digits(digits) and digits[0] != '0' and digits[digits.size - 1] != '0'
}

// std clamps an exponent of over 2^56, so a scale can only be trusted within this.
pub const max_scale = 1 << 55

// The power of ten that the text's last digit other than 0 stands for.
pub spec fn true_scale(text: [u8]) -> Int {
  opaque

  parts = parts_of(text) else return 0
  all = parts.whole + parts.fraction
  end = all.skip_back("0")
  if end == 0 { 0 } else { parts.exponent - parts.fraction.size + all.size - end }
}

// The number has the text's value, unless both are too large or too small for `max_scale`.
pub spec fn is_reduction_of(number: Reduced, text: [u8]) -> Bool {
  scale = true_scale(text)
  is_reduced(number)
    and spells(text, Number { mantissa: number.mantissa(), exponent: scale })
    and (number.scale == scale
      or min(number.scale, scale) > max_scale
      or max(number.scale, scale) < -max_scale)
}

// Returns none if the text isn't a number.
pub fn reduce(text: Str) -> Reduced? {
  claim (result is none) == (number_in(text) is none)
  claim if result is some(number) { is_reduction_of(number, text) }

  written = try split(text)
  (digits, scale) = significant(written)
  proof trimming_keeps_value(text)
  Reduced { is_negative: written.is_negative and not digits.is_empty(), digits, scale }
}

// No program's column is this much wider than its number.
pub const max_padding = 64

// Writes the number as its digits and a power of ten, such as -99925E-2.
pub fn Reduced.with_exponent(self) -> Text {
  proved require is_reduced(self)
  claim is_reduction_of(self, result)

  digits = if @digits.is_empty() { "0" } else { @digits }
  exponent = "{@scale}"
  text = "{if @is_negative { "-" } else { "" }}{digits}E{exponent}"
  proof exponent_reads_back(self, digits, exponent, text)
  text
}

fn significant(written: Written) -> (Text, Int) {
  spec all = written.whole + written.fraction
  spec zeros = all.size - all.skip_back("0")

  claim result.0 == all.trim_chars("0")
  claim result.1 == if result.0.size == 0 { 0 } else { written.scale() + zeros }

  written.significant()
}

fn split(text: Str) -> Written? {
  from text
  claim (result is none) == (parts_of(text) is none)
  claim if result is some(written) and parts_of(text) is some(parts) {
    written.is_negative == parts.is_negative
      and written.whole == parts.whole
      and written.fraction == parts.fraction
      and written.exponent == max(-(1 << 56), min(parts.exponent, 1 << 56))
  }

  decimal.split(text)
}
