// Depths, and the distances between them. Both are counted exactly, in units of 10^-22, so that
// three steps of 0.1 make 0.3.

part proofs/depth

import ./number { Number, Reduced, are_digits, is_reduction_of, number_in, signed, spells }

const places = 22

// This allows 15 digits before the point, and leaves room in an i128 to subtract any two depths.
const units_limit: i128 = 10_000_000_000_000_000_000_000_000_000_000_000_000

pub type Units = i128 where -units_limit < it < units_limit

// Whether the text is a number that's exactly this many units.
pub spec fn has_units(text: [u8], units: Int) -> Bool {
  opaque

  spells(text, Number { mantissa: units, exponent: -places })
}

// `text` is the depth as its file spells it.
pub type Depth { pub readonly text: Text, pub readonly units: Units }
  claim has_units(@text, @units)

// Returns none if the text isn't a number, or couldn't be held without rounding.
pub fn Depth.parse(text: Str) -> Depth? {
  claim if result is some(depth) { depth.text == text }
  claim every units: Units {
    if has_units(text, units) { result is not none }
  }

  Depth { text, units: try Units.of(try parse_units(text)) }
}

const max_i128_digits = 39

pub fn parse_units(text: Str) -> i128? {
  // Nothing is rounded, and no number that fits is refused.
  claim if result is some(units) { has_units(text, units) }
  claim every units: i128 {
    if has_units(text, units) { result == units }
  }

  reduced = try number.reduce(text)
  prove every units: i128 {
    has_units(text, units)
      == (0 <= reduced.scale + places < max_i128_digits
        and units == reduced.mantissa() * pow10(reduced.scale + places))
  } by {
    units_of_reduced(reduced, text, units)
  }

  zeros = reduced.scale + places
  if not 0 <= zeros < max_i128_digits { return none }
  shifted(try mantissa_of(reduced), zeros)
}

spec fn fits_i128(value: Int) -> Bool { -(1 << 127) <= value < 1 << 127 }

fn mantissa_of(reduced: Reduced) -> i128? {
  proved require are_digits(reduced.digits)
  claim if result is some(value) {
    value == reduced.mantissa()
  } else {
    not fits_i128(reduced.mantissa())
  }

  var value: i128 = 0
  for at, byte in reduced.digits.bytes {
    invariant value == signed(reduced.is_negative, reduced.digits.bytes[..at])

    proof valued_on(reduced.digits.bytes, 10, at + 1)

    digit: i128 = Int(byte) - '0'
    value =
      try (try value.checked_mul(10)).checked_add(if reduced.is_negative { -digit } else { digit })
  }

  value
}

// Returns the number with this many zeros after it, or none if that's too large.
fn shifted(start: i128, zeros: Size) -> i128? {
  claim if result is some(value) {
    value == start * pow10(zeros)
  } else {
    not fits_i128(start * pow10(zeros))
  }

  var value = start
  for done in 0..zeros {
    invariant value == start * pow10(done)

    proof zeros_only_grow(start, done + 1, zeros)

    value = try value.checked_mul(10)
  }

  value
}

// Writes a number of units as a decimal, with no exponent and no zeros to spare.
pub fn format_units(units: i128) -> Text {
  claim has_units(result, units)

  sign = if units < 0 { "-" } else { "" }
  digits = "{units}".trim_prefix("-").pad_start(places + 1, '0')
  whole = digits.first_bytes(digits.size - places)
  fraction = digits.last_bytes(places).trim_end_chars("0")
  proof padded_digits(units, digits)
  proof point_keeps_value(units < 0, digits, whole, fraction)
  if fraction.is_empty() { "{sign}{whole}" } else { "{sign}{whole}.{fraction}" }
}

// The least and the most units that are from half to one and a half times a step.
pub data StepBounds { least: i128, most: i128 }

pub spec fn StepBounds.are_for(self, step: Int) -> Bool {
  step > 0 and @least == (step + 1) / 2 and @most == 3 * step / 2
}

// Whether two depths that are this far apart are in step.
pub fn StepBounds.allow(self, distance: i128) -> Bool { @least <= distance <= @most }

// Whether the text is a number that's in step with this depth. One that has more places than a
// depth is in step if the whole units on both sides of it are.
pub fn StepBounds.allow_number(self, text: Str, depth: Units) -> Bool {
  around = units_around(text) else return false
  around.all(units => {
    max(units, depth).checked_sub(min(units, depth)) is some(distance) and @allow(distance)
  })
}

// Returns the number in whole units, rounded toward zero and away from it.
fn units_around(text: Str) -> [i128; 2]? {
  if parse_units(text) is some(units) { return [units, units] }

  reduced = try number.reduce(text)
  is_under_one_unit = reduced.scale <= -places - reduced.digits.size
  inner: i128 = if is_under_one_unit { 0 } else { (try split_units(text)).0 }
  [inner, try inner.checked_add(if reduced.is_negative { -1 } else { 1 })]
}

// No two depths are even half of this apart.
const step_limit: i128 = 4 * units_limit

// Ignores the step's sign. Returns none if it isn't a number, or is 0, or is far too large or too
// small for any two depths to have.
pub fn step_bounds(step: Str) -> StepBounds? {
  claim every units: Units {
    if has_units(step, units) and units != 0 {
      result is some(bounds) and bounds.are_for(max(units, -units))
    }
  }

  (units, fraction) = try split_units(step)
  if units == 0 and fraction.is_empty() or not -step_limit < units < step_limit { return none }

  // Three times the fraction has this many whole units.
  var carry = 0
  for byte in reverse fraction.bytes { carry = (3 * (Int(byte) - '0') + carry) / 10 }

  size = max(units, -units)
  rounded_up = if fraction.is_empty() { size } else { size + 1 }
  StepBounds { least: (rounded_up + 1) / 2, most: (3 * size + carry) / 2 }
}

// A step or a reading may have more places than a depth. This returns its whole units, and the
// digits after those. It returns none if it's too large to count, or is under a tenth of a unit.
fn split_units(text: Str) -> (i128, Text)? {
  if parse_units(text) is some(units) { return (units, "") }

  reduced = try number.reduce(text)
  if not -places - reduced.digits.size <= reduced.scale < -places { return none }
  fraction = reduced.digits.last_bytes(-places - reduced.scale)
  whole = reduced.digits.first_bytes(reduced.digits.size - fraction.size)
  (try mantissa_of(Reduced { ..reduced, digits: whole }), fraction)
}
