// Shows that zeros at either end of a number's digits can be dropped, and that what's left is
// unique.

part of number

pub proof fn trailing_zeros(digits: [u8], end: Int) {
  require 0 <= end <= digits.size, every at in end..digits.size { digits[at] == '0' }
  claim value_of_digits(digits, 10) == value_of_digits(digits[..end], 10) * pow10(digits.size - end)
  decreases digits.size

  if end < digits.size { trailing_zeros(digits[..digits.size - 1], end) }
}

pub proof fn leading_zeros(digits: [u8], start: Int) {
  require 0 <= start <= digits.size, every at in 0..start { digits[at] == '0' }
  claim value_of_digits(digits, 10) == value_of_digits(digits[start..], 10)
  decreases digits.size

  if digits.size > 0 {
    leading_zeros(digits[..digits.size - 1], min(start, digits.size - 1))
  }
}

// Two numbers can be compared in units of any power of ten that's small enough for both.
proof fn compare_in_units(a: Number, b: Number, unit: Int) {
  require unit <= a.exponent, unit <= b.exponent
  claim are_equal(a, b)
    == (a.mantissa * pow10(a.exponent - unit) == b.mantissa * pow10(b.exponent - unit))

  low = min(a.exponent, b.exponent)
  pow10_of_sum(a.exponent - low, low - unit)
  pow10_of_sum(b.exponent - low, low - unit)
  cancel(
    a.mantissa,
    pow10(a.exponent - low),
    b.mantissa,
    pow10(b.exponent - low),
    pow10(low - unit),
  )
}

proof fn cancel(a: Int, b: Int, c: Int, d: Int, factor: Int) {
  require factor > 0
  claim (a * (b * factor) == c * (d * factor)) == (a * b == c * d)
}

// Equal numbers are equal to the same others.
pub proof fn substitute(a: Number, b: Number, other: Number) {
  require are_equal(a, b)
  claim are_equal(a, other) == are_equal(b, other)

  unit = min(a.exponent, min(b.exponent, other.exponent))
  compare_in_units(a, b, unit)
  compare_in_units(a, other, unit)
  compare_in_units(b, other, unit)
}

pub proof fn move_zeros(mantissa: Int, exponent: Int, zeros: Int) {
  require zeros >= 0
  claim are_equal(
    Number { mantissa: mantissa * pow10(zeros), exponent },
    Number { mantissa, exponent: exponent + zeros },
  )
}

proof fn trimming_keeps_value(text: [u8]) {
  claim if parts_of(text) is some(parts) {
    digits = (parts.whole + parts.fraction).trim_chars("0")
    are_digits(digits) and spells(text, Number {
      mantissa: signed(parts.is_negative, digits),
      exponent: true_scale(text),
    })
  }

  parts = parts_of(text) else return
  all = parts.whole + parts.fraction
  end = all.skip_back("0")
  start = all[..end].skip(0, "0")
  digits = all[..end][start..]
  prove are_digits(all)
  prove digits == all.trim_chars("0")
  trailing_zeros(all, end)
  leading_zeros(all[..end], start)
  move_zeros(
    signed(parts.is_negative, digits),
    parts.exponent - parts.fraction.size,
    all.size - end,
  )
}

// Only zero has a mantissa that's a multiple of ten.
pub proof fn ends_without_zero(number: Reduced) {
  require is_reduced(number)
  claim if number.digits.size == 0 { number.mantissa() == 0 } else { number.mantissa() % 10 != 0 }
}

// With no zeros to spare, a number can't be written with a higher exponent.
pub proof fn has_highest_exponent(a: Number, b: Number) {
  require a.mantissa % 10 != 0, are_equal(a, b)
  claim b.exponent <= a.exponent and b.mantissa == a.mantissa * pow10(a.exponent - b.exponent)
}

// Two texts have the same value exactly when they reduce to the same number.
pub proof fn compare_reduced(a: Reduced, a_text: [u8], b: Reduced, b_text: [u8]) {
  require is_reduction_of(a, a_text), is_reduction_of(b, b_text)
  require -max_scale <= b.scale <= max_scale
  claim number_in(b_text) is some(value) and spells(a_text, value) == (a == b)

  a_value = number_in(a_text) else return
  b_value = number_in(b_text) else return
  x = Number { mantissa: a.mantissa(), exponent: true_scale(a_text) }
  y = Number { mantissa: b.mantissa(), exponent: b.scale }
  substitute(a_value, x, b_value)
  substitute(b_value, y, x)
  prove are_equal(a_value, b_value) == are_equal(x, y)
  if are_equal(x, y) {
    // Neither has a higher exponent than the other, so they have the same mantissa.
    if a.digits.size > 0 { has_highest_exponent(x, y) }
    if b.digits.size > 0 { has_highest_exponent(y, x) }
    one_decimal(a.digits)
    one_decimal(b.digits)
  }
}

pub spec fn plain_text(is_negative: Bool, whole: [u8], fraction: [u8]) -> [u8] {
  (if is_negative { ['-'] } else { [] })
    + whole
    + if fraction.size == 0 { [] } else { ['.'] + fraction }
}

pub proof fn plain_text_reads_back(is_negative: Bool, whole: [u8], fraction: [u8]) {
  require whole.size > 0, are_digits(whole), are_digits(fraction)
  claim number_in(plain_text(is_negative, whole, fraction))
    == Number { mantissa: signed(is_negative, whole + fraction), exponent: -fraction.size }
}

proof fn exponent_reads_back(number: Reduced, digits: [u8], exponent: [u8], text: [u8]) {
  require parsed_int(exponent) == number.scale
  require is_reduced(number), digits == if number.digits.size == 0 { ['0'] } else { number.digits }
  require text == (if number.is_negative { ['-'] } else { [] }) + digits + ['E'] + exponent
  claim is_reduction_of(number, text)

  start = if number.is_negative { 1 } else { 0 }
  end = start + digits.size
  prove text[start..end] == digits and text[end] == 'E' and text[end + 1..] == exponent
  prove text.skip(start, digit_set) == end
  prove parts_of(text) == Parts {
    is_negative: number.is_negative,
    whole: digits,
    fraction: [],
    exponent: number.scale,
  }
}

// Whatever has the value of one of a number's spellings has that of any other.
pub proof fn same_reduction(number: Reduced, a: [u8], b: [u8], word: [u8]) {
  require is_reduction_of(number, a), is_reduction_of(number, b)
  require -max_scale <= number.scale <= max_scale
  claim if number_in(a) is some(value) and spells(word, value) {
    number_in(b) is some(other) and spells(word, other)
  }

  a_value = number_in(a) else return
  b_value = number_in(b) else return
  own = number_in(word) else return
  compare_reduced(number, a, number, b)
  if are_equal(own, a_value) { substitute(own, a_value, b_value) }
}

// A number has no spaces, and a minus sign only at its start or after its E.
pub proof fn has_number_shape(text: [u8]) {
  require number_in(text) is not none
  claim text.size > 0 and every byte in text { byte is '0'..='9' | '+' | '-' | '.' | 'e' | 'E' }
  claim every at in 1..text.size {
    if text[at] == '-' { text[at - 1] is 'e' | 'E' }
  }
}

// A number's sign and its digits all come from its text.
pub proof fn reducing_adds_nothing(text: Str, digit: u8) {
  claim if reduce(text) is some(number) and number.is_negative { text.starts_with("-") }
  claim if reduce(text) is some(number) {
    number.digits.bytes.count(byte => byte == digit) <= text.bytes.count(byte => byte == digit)
  }

  parts = parts_of(text) else return
  all = parts.whole + parts.fraction
  bytes = text.bytes
  start = if bytes[0] is '+' | '-' { 1 } else { 0 }
  point = bytes.skip(start, digit_set)
  prove parts.whole.count(byte => byte == digit) <= bytes[..point].count(byte => byte == digit)
  prove parts.fraction.count(byte => byte == digit) <= bytes[point..].count(byte => byte == digit)
  prove all.count(byte => byte == digit) <= bytes.count(byte => byte == digit)
  prove all.trim_chars("0").count(byte => byte == digit) <= all.count(byte => byte == digit)
}
