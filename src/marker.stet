// The missing-value marker, which a file's NULL item declares.

import decimal { Unbounded }
import ./item { Item }
import ./problem { Problem }

// `number` is none if the marker is a word, such as NaN.
pub type Marker { pub readonly text: Text, number: Unbounded? }

fn Marker.new(text: Str) -> Marker { Marker { text, number: Unbounded.read(text) } }

// The marker that nearly every file declares.
pub fn Marker.customary() -> Marker { Marker("-999.25") }

// Numbers are compared by their exact values, so -999.2500 matches -999.25.
pub fn Marker.matches(self, word: Str) -> Bool {
  if @number is none { word.equals_no_case_ascii(@text) } else { Unbounded.read(word) == @number }
}

// Returns none if none of the items declares a marker.
pub fn find(items: [Item]) -> Marker? {
  var found: Marker? = none
  for each_item in items {
    if not each_item.is_named("NULL") { continue }
    marker = declared_by(each_item) else continue
    if found is none { found = marker }
    if found is some(first) and not first.matches(marker.text) {
      fail Problem { line: none, reason: :conflicting_markers }
    }
  }

  found
}

const digits = ascii_set("0123456789")
const word_bytes = ascii_set_where(byte => byte.is_letter() or byte is '*' | '/')

// A marker that's overlooked would turn into measurements. So it's also looked for where the unit
// would be, as in `NULL.-999.25`, and after the colon, as in `NULL. NULL VALUE: -999.25`.
fn declared_by(null: Item) -> Marker? {
  for field in [null.value[..], null.unit[..], null.description[..]] {
    if field.utf8() is some(text) and decimal.split(text) is not none { return Marker(text) }
    if field.find_in(digits) is not none { fail Problem { line: none, reason: :unreadable_marker } }
  }

  if null.value.is_empty() { return none }
  word = null.value.span(word_bytes).as_str()
  if word.size < null.value.size { fail Problem { line: none, reason: :unreadable_marker } }
  Marker(word)
}
