// The missing-value marker, which a file's NULL item declares.

import decimal
import ./item { Item }
import ./number {
  Number, Reduced, has_digit, is_number, is_reduction_of, max_padding, max_scale, number_in, spells,
}
import ./problem { Problem }

// `value` is none if the marker is a word, such as NaN.
pub type Marker { pub readonly text: Text, value: Reduced? }
  claim if @value is some(value) {
    is_reduction_of(value, @text) and -max_scale <= value.scale <= max_scale
  } else {
    number_in(@text) is none and is_word(@text)
  }

pub spec fn is_word(text: [u8]) -> Bool {
  text.size > 0 and every byte in text { byte.is_letter() or byte is '*' | '/' }
}

// With an exponent that's too large to hold, a marker would match numbers other than its own.
fn Marker.new(text: Str) -> Marker {
  proved require number_in(text) is not none or is_word(text)
  claim if succeeds { result.text == text }

  value = number.reduce(text)
  if value is some(exact) and not -max_scale <= exact.scale <= max_scale {
    fail Problem { line: none, reason: :unreadable_marker }
  }

  Marker { text, value }
}

pub spec fn may_be_chosen(text: [u8]) -> Bool {
  text.size <= 24
    and number_in(text) is not none
    and -max_scale <= number.true_scale(text) <= max_scale
}

const max_chosen_size = 24

// A marker that a caller asks for. Returns none unless it's a short number that NULL could declare.
pub fn Marker.chosen(bytes: [u8]) -> Marker? {
  claim (result is not none) == may_be_chosen(bytes)
  claim if result is some(marker) { marker.text == bytes }

  if bytes.size > max_chosen_size { return none }
  text = try bytes.utf8()
  if not is_number(text) { return none }
  Marker(text) catch _ { return none }
}

// The marker that nearly every file declares.
pub fn Marker.customary() -> Marker {
  // This text is a number.
  proof number.plain_text_reads_back(true, "999", "25")
  prove number.plain_text(true, "999", "25") == "-999.25"
  Marker("-999.25")
}

pub spec fn has_customary_value(word: [u8]) -> Bool {
  opaque

  spells(word, Number { mantissa: -99925, exponent: -2 })
}

pub fn is_customary(word: Str) -> Bool {
  claim result == has_customary_value(word)

  proof customary_reduces(word)
  proof number.reducing_adds_nothing(word, '9')
  prove customary_value.digits.bytes.count(byte => byte == '9') == 3

  // Every reading is asked this, so most are ruled out before they're parsed.
  if not word.starts_with("-") or word.bytes.count(byte => byte == '9') < 3 { return false }
  number.reduce(word) == customary_value
}

const customary_value = Reduced { is_negative: true, digits: "99925", scale: -2 }

proof fn customary_reduces(word: Str) {
  claim has_customary_value(word) == (number.reduce(word) == customary_value)

  number.plain_text_reads_back(true, "999", "25")
  prove number.plain_text(true, "999", "25") == "-999.25"
  value = number.reduce(word) else return
  number.compare_reduced(value, word, customary_value, "-999.25")
}

// A number stands for a gap if it has exactly the marker's value, so -999.2500 matches -999.25. A
// marker that's a word may be in either case.
pub spec fn Marker.is_spelled(self, word: [u8]) -> Bool {
  opaque

  if number_in(@text) is some(value) {
    spells(word, value)
  } else {
    word.equals_no_case_ascii(@text)
  }
}

pub fn Marker.matches(self, word: Str) -> Bool {
  claim result == @is_spelled(word)

  value = @value else return word.equals_no_case_ascii(@text)
  other = number.reduce(word) else return false
  proof number.compare_reduced(other, word, value, @text)
  other == value
}

// Whether this number may be what's left of the marker, in any spelling, once its end is cut off.
// So -99, -9.99 and -9.9925E+0 may all have been -999.25.
pub fn Marker.may_begin_with(self, word: Str) -> Bool {
  value = @value else return false
  written = decimal.split(word) else return false
  if written.is_negative != value.is_negative { return false }

  // Once its exponent has begun, a number has all of its other digits.
  left = written.digits()
  has_exponent = word.has('e') or word.has('E')
  value.digits == left.trim_chars("0")
    or not has_exponent and value.digits.starts_with(left.trim_start_chars("0"))
}

// Each NULL item whose value is a number has this marker's value.
pub spec fn is_declared_by(marker: Marker?, items: [Item]) -> Bool {
  every null in items {
    if null.is_named("NULL") and number_in(null.value) is not none {
      marker is some(found) and found.is_spelled(null.value)
    }
  }
}

// Any other spelling of a declared value is a gap too.
proof fn same_value_matches(marker: Marker, declared: [u8], word: [u8]) {
  about marker.is_spelled(declared), marker.is_spelled(word)
  claim if marker.is_spelled(declared)
      and number_in(declared) is some(value)
      and spells(word, value) {
    marker.is_spelled(word)
  }

  value = number_in(declared) else return
  other = number_in(word) else return
  if not marker.is_spelled(declared) or not spells(word, value) { return }
  own = number_in(marker.text) else return
  number.substitute(other, value, own)
}

// Returns none if none of the items declares a marker.
pub fn find(items: [Item]) -> Marker? {
  claim if succeeds { is_declared_by(result, items) }

  var found: Marker? = none
  for each_item in items {
    if not is_declaration(each_item) { continue }
    marker = declared_by(each_item) else continue
    if found is none { found = marker }
    if found is some(first) and not first.matches(marker.text) {
      fail Problem { line: none, reason: :conflicting_markers }
    }
  }

  in_force = found else Marker.customary()
  if items.any(each_item => may_declare_another(each_item, in_force)) {
    fail Problem { line: none, reason: :doubtful_marker }
  }

  found.map(marker => marker.without_padding())
}

// The clean file repeats the marker in each gap, so a small file could fill the loader's memory
// with a marker that has enough spare zeros.
fn Marker.without_padding(self) -> Marker {
  claim every word: [u8] {
    if @is_spelled(word) { result.is_spelled(word) }
  }

  value = @value else return self
  text = value.with_exponent()
  if @text.size - text.size <= max_padding { return self }

  prove every word: [u8] {
    if @is_spelled(word) { number_in(text) is some(short) and spells(word, short) }
  } by {
    // Both spellings have one value, so they match the same words.
    number.same_reduction(value, @text, text, word)
  }

  Marker { text, value }
}

pub fn is_declaration(null: Item) -> Bool { null.is_named("NULL") or null.is_named("NULL VALUE") }

// A line such as `"NULL" -9999`, `1 NULL. -9999` or `NULL_GR. -9999` can't be trusted to give the
// marker. But if it were ignored, the number in it might be handed out as a measurement.
pub fn may_declare_another(other: Item, marker: Marker) -> Bool {
  // In LAS 1.2, the description comes before the value.
  name = concat([other.mnemonic, " ", other.unit, " "])
  texts = [concat([name, other.value]), concat([name, other.description])]
  not is_declaration(other)
    and texts.any(text => item.first_letters_are(text, "NULL"))
    and texts.any(text => has_digit(text))
    and not (other.value.utf8() is some(value) and marker.matches(value))
}

pub const word_bytes = ascii_set_where(byte => byte.is_letter() or byte is '*' | '/')

// Returns none if the item is blank.
fn declared_by(null: Item) -> Marker? {
  claim if succeeds and number_in(null.value) is not none {
    result is some(marker) and marker.text == null.value
  }

  (value, description) = value_and_description(null)
  declared_number(value, null.unit, description) else declared_word(value)
}

// Another word may be a label for a number in the description, but NaN is the marker itself. So its
// description is left out.
fn value_and_description(null: Item) -> ([u8], [u8]) {
  // The value of NULL VALUE runs to the line's last colon, so it may hold part of the description.
  first = null.value.cut(':').0.trim()
  is_nan = first.equals_no_case_ascii("NaN") and not has_digit(null.unit)
  if is_nan { (first, "".bytes) } else { (null.value, null.description) }
}

// A marker that's overlooked would turn into measurements. So it's also looked for where the unit
// would be, as in `NULL.-999.25`, and after the colon, as in `NULL. NULL VALUE: -999.25`.
fn declared_number(value: [u8], unit: [u8], description: [u8]) -> Marker? {
  // Either number in `NULL.-9999 0` could be the marker.
  if item.starts_with_number(unit) and has_digit(value) {
    fail Problem { line: none, reason: :unreadable_marker }
  }

  for field in [value, unit, description] {
    if field.utf8() is some(text) and is_number(text) { return Marker(text) }
    if has_digit(field) { fail Problem { line: none, reason: :unreadable_marker } }
  }

  none
}

fn declared_word(value: [u8]) -> Marker? {
  // With no dot, the second word of a blank `NULL VALUE :` stands where the value would.
  if value.is_empty() or value.equals_no_case_ascii("VALUE") { return none }
  word = value.span(word_bytes).as_str()
  if word.size < value.size { fail Problem { line: none, reason: :unreadable_marker } }
  Marker(word)
}
