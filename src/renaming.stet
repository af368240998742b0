// Decides which header lines get ORIG_ in front in the clean file. A line is renamed if:
//
// 1. it could pass for the log's start, stop or step, which the clean file declares afresh
// 2. it gives the old marker, once another has been chosen
// 3. it would get the written file refused, once another marker has been chosen.
//
// Such a line may be about something else, such as a tool's motor, so it isn't dropped. A title is
// renamed only for the third reason, and a curve never is.

import ./choice { MarkerChange, with_chosen_marker }
import ./formatting { item_line, line_of, text_of }
import ./item { FieldOrder, Item, first_word }
import ./marker { Marker, may_declare_another, word_bytes }
import ./number { has_digit }
import ./numerals { numerals_in }
import ./remarks
import ./rows { Row }
import ./sections { is_header_line }

// Returns an item of ~V, ~W or ~P as it's to be written. Its fields had this order in its own file.
pub fn item_to_write(declared: Item, order: FieldOrder, change: MarkerChange?) -> Item {
  claim not is_about_step(text_of(result))
  claim if declared.is_tidy() { result.is_tidy() }

  // This one keeps its value, which says what the marker was.
  if item_gives_old_marker(declared, order, change) { return renamed_item(declared) }

  written = with_chosen_marker(declared, change)
  needs_renaming = passes_for_range(written, declared, order) or would_be_refused(written, change)
  if needs_renaming { renamed_item(written) } else { written }
}

// Returns the lines of ~O and of unknown sections as they're to be written above these rows.
pub fn remarks_to_write(lines: [List<u8>], change: MarkerChange?, rows: [Row]) -> List<List<u8>> {
  claim every line in result { not is_about_step(line) }
  claim if every line in lines { is_header_line(line) } {
    every line in result { is_header_line(line) }
  }

  var written = lines.map(line => {
    needs_renaming = may_declare_step(line) or remark_gives_old_marker(line, change)
    if needs_renaming { renamed_remark(line) } else { copy line }
  })

  markers = change else return written
  refused = remarks.find_doubtful(written, markers.chosen, rows)
  for edit line in written {
    if refused.has(line) { line = renamed_remark(line) }
  }

  written
}

const prefix = "ORIG_"

fn renamed_item(take original: Item) -> Item {
  claim not is_about_step(text_of(result))
  claim if (old original).is_tidy() { result.is_tidy() }

  Item { ..original, mnemonic: concat([prefix, original.mnemonic]) }
}

fn renamed_remark(line: [u8]) -> List<u8> {
  claim not is_about_step(result)
  claim if is_header_line(line) { is_header_line(result) }

  // A title has to stay one, or the lines below it would join the section above.
  if line.strip_prefix("~") is some(name) { return concat(["~", prefix, name]) }
  concat([prefix, line])
}

fn passes_for_range(written: Item, declared: Item, order: FieldOrder) -> Bool {
  claim if is_about_step(text_of(written)) { result }

  if item.is_range_name(written.mnemonic) { return true }
  line = line_of(written)
  if may_declare_step(line) { return true }

  // LAS 1.2's `- STEP: 0.5` is about a step, though it's written with its number before the word.
  item.first_letters_are(line, "STEP") and may_declare_step(line_in(order, declared))
}

// Some reader could take this line for the log's step, as in `STEP SIZE.M 0.5 :`
pub spec fn is_about_step(line: [u8]) -> Bool {
  opaque

  not line.starts_with("~")
    and first_word(line).equals_no_case_ascii("STEP")
    and any byte in line { byte.is_digit() }
}

pub proof fn first_letter_hides_step(line: [u8]) {
  about is_about_step
  claim if line.size > 0 and line[0] is 'O' | 'V' | 'W' { not is_about_step(line) }
}

fn may_declare_step(line: [u8]) -> Bool {
  claim result == is_about_step(line)

  not line.starts_with("~") and item.begins_with_word(line, "STEP") and has_digit(line)
}

// An item with no name, such as `. NULL VALUE : -9999`, begins with NULL in just one order of its
// fields. Reading looks for that word in both orders, whatever the version, so this does too. But
// a line that began with a number in its own file isn't about NULL.
fn item_gives_old_marker(declared: Item, order: FieldOrder, change: MarkerChange?) -> Bool {
  change is some(markers)
    and FieldOrder.all.any(either => gives_marker(line_in(either, declared), markers.own))
    and not item.is_numbered(line_in(order, declared))
}

fn remark_gives_old_marker(line: [u8], change: MarkerChange?) -> Bool {
  change is some(markers) and not line.starts_with("~") and gives_marker(line, markers.own)
}

// Whether the line begins with the word NULL, and has this marker anywhere else in it. A dot
// is taken both ways here, since it does no harm to rename a line that meant something else.
fn gives_marker(line: [u8], marker: Marker) -> Bool {
  if not item.begins_with_word(line, "NULL") { return false }

  // The marker may itself be the word NULL.
  lower = line.lower_ascii()
  (before, after) = lower.cut_bytes("null")
  rest = concat([before, " ", after else ""])
  marker.matches(item.parse(line).value_or_unit().utf8_lossy())
    or numerals_in(line).any(numeral => numeral.may_be(marker))
    or rest
      .split_where(byte => not word_bytes.has(byte))
      .any(word => marker.matches(word.utf8_lossy()))
}

fn would_be_refused(written: Item, change: MarkerChange?) -> Bool {
  change is some(markers) and may_declare_another(written, markers.chosen)
}

fn line_in(order: FieldOrder, fields: Item) -> List<u8> {
  match order {
    :value_first => line_of(fields)
    :description_first => item_line(fields.mnemonic, fields.unit, fields.description, fields.value)
  }
}
