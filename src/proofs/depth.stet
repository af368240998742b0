part of depth

proof fn zeros_only_grow(start: Int, fewer: Int, zeros: Int) {
  require fewer <= zeros
  claim if fits_i128(start * pow10(zeros)) { fits_i128(start * pow10(fewer)) }
}

proof fn units_of_reduced(reduced: Reduced, text: [u8], units: Int) {
  require is_reduction_of(reduced, text), fits_i128(units)
  claim has_units(text, units)
    == (0 <= reduced.scale + places < max_i128_digits
      and units == reduced.mantissa() * pow10(reduced.scale + places))

  value = number_in(text) else return
  exact = Number { mantissa: reduced.mantissa(), exponent: number.true_scale(text) }
  counted = Number { mantissa: units, exponent: -places }
  number.substitute(value, exact, counted)
  number.ends_without_zero(reduced)
  prove has_units(text, units) == number.are_equal(exact, counted)
  if reduced.digits.size > 0 and number.are_equal(exact, counted) {
    number.has_highest_exponent(exact, counted)
    if exact.exponent + places >= max_i128_digits {
      zeros_only_grow(exact.mantissa, max_i128_digits, exact.exponent + places)
    }
  }
}

proof fn padded_digits(units: Int, digits: [u8]) {
  require digits == decimal(max(units, -units)).pad_start(places + 1, '0')
  claim are_digits(digits) and digits.size > places and signed(units < 0, digits) == units

  plain = decimal(max(units, -units))
  number.leading_zeros(digits, digits.size - plain.size)
}

proof fn point_keeps_value(is_negative: Bool, digits: [u8], whole: [u8], fraction: [u8]) {
  require are_digits(digits), digits.size > places
  require whole == digits[..digits.size - places]
  require fraction == digits[digits.size - places..].trim_end_chars("0")
  claim has_units(number.plain_text(is_negative, whole, fraction), signed(is_negative, digits))

  kept = whole.size + fraction.size
  number.trailing_zeros(digits, kept)
  number.plain_text_reads_back(is_negative, whole, fraction)
  number.move_zeros(signed(is_negative, whole + fraction), -places, places - fraction.size)
}
