// One line of a header, which LAS lays out as `MNEMONIC.UNIT  VALUE : DESCRIPTION`. Real files
// leave out the dot or the colon, and put more of both in the text around them.

import ./number { is_number }
import ./sections { is_item_line, is_one_line }

// The fields are the file's own bytes, in whatever encoding it has.
pub data Item { mnemonic: List<u8>, unit: List<u8>, value: List<u8>, description: List<u8> }

pub fn Item.is_named(self, name: Str) -> Bool { @mnemonic.equals_no_case_ascii(name) }

// With no space after its dot, as in `NULL.-9999`, the value stands where a unit would.
pub fn Item.value_or_unit(self) -> [u8] {
  if @value.is_empty() { @unit } else { @value }
}

// The item can be written on one line, which won't be taken for a title.
pub spec fn Item.is_tidy(self) -> Bool {
  (@mnemonic.size == 0 or is_item_line(@mnemonic))
    and is_one_line(@unit)
    and is_one_line(@value)
    and is_one_line(@description)
}

// Which of an item's fields comes before the colon.
pub type FieldOrder = value_first | description_first

// Where a line's value is, and whether it can have a colon of its own.
type ValueStyle = plain_value | free_value | value_after_colon

// The items whose value is a number or a single word in every version of LAS.
const control_names: List<Text> = ["VERS", "WRAP", "STRT", "STOP", "STEP", "NULL"]

fn is_control(mnemonic: [u8]) -> Bool {
  control_names.any(name => mnemonic.equals_no_case_ascii(name))
}

pub fn is_range_name(mnemonic: [u8]) -> Bool {
  ["STRT", "STOP", "STEP"].any(name => mnemonic.equals_no_case_ascii(name))
}

pub fn parse(line: [u8]) -> Item {
  claim if is_item_line(line) { result.is_tidy() }

  parse_dotless_control(line) else with_number_out_of_unit(parse_as(line, :free_value))
}

// Programs number their copies of a curve, as in `GR:2.API : Gamma ray`. That colon doesn't begin
// the description, since it's inside one word and another follows the dot.
pub fn parse_curve(line: [u8]) -> Item {
  claim if is_item_line(line) { result.is_tidy() }

  (before, after) = line.cut('.')
  name = before.trim()
  if after is some(rest) and rest.has(':') and name.find_in(spaces) is none {
    return parse_fields(name, rest, :plain_value)
  }

  parse_as(line, :plain_value)
}

// LAS 1.2 writes most of its well section as `COMP.  COMPANY: ANY OIL LTD.`
pub fn parse_old_well(line: [u8]) -> Item {
  claim if is_item_line(line) { result.is_tidy() }

  parse_dotless_control(line) else with_number_out_of_unit(parse_as(line, :value_after_colon))
}

const letters = ascii_set_where(byte => byte.is_letter())
const dot_substitutes = ascii_set(" \t:=,;")

// In `NULL=-999.25` or `WRAP=YES`, the value follows the name with no dot between them. The line's
// first dot comes later if at all, and would make the value part of the mnemonic.
fn parse_dotless_control(line: [u8]) -> Item? {
  name = line[..line.skip(0, letters)]
  start = line.skip(name.size, dot_substitutes)
  (between, value) = (line[name.size..start], line[start..])
  is_setting = starts_with_number(value) or name.equals_no_case_ascii("WRAP") and is_answer(value)
  if not is_control(name) or not is_setting { return none }

  // NULL2 is another name, and `NULL .9999` has its dot.
  if between.is_empty() and is_digit_at(value, 0) { return none }
  if between.trim().is_empty() and value.starts_with(".") { return none }
  parse_fields(name, concat([" ", value]), :plain_value)
}

// In `STRT.M1670.0` or `STEP.0.5`, no space ends the unit.
fn with_number_out_of_unit(item: Item) -> Item {
  claim if item.is_tidy() { result.is_tidy() }

  if not is_range_name(item.mnemonic) or not item.value.is_empty() { return item }
  end = item.unit.skip(0, letters)
  if not is_number(item.unit[end..].utf8_lossy()) { return item }
  Item { ..item, unit: item.unit[..end], value: item.unit[end..] }
}

fn is_answer(text: [u8]) -> Bool {
  word = text[..text.skip(0, letters)]
  ["YES", "Y", "NO", "N"].any(answer => word.equals_no_case_ascii(answer))
}

pub fn starts_with_number(text: [u8]) -> Bool {
  unsigned = text.strip_prefix("-") else text.strip_prefix("+") else text
  is_digit_at(unsigned.strip_prefix(".") else unsigned, 0)
}

// This is empty if a digit comes before the first letter.
pub spec fn first_word(text: [u8]) -> [u8] {
  start = text.find_where(byte => byte.is_letter() or byte.is_digit()) else text.size
  text[start..text.skip(start, letters)]
}

const letters_and_digits = ascii_set_where(byte => byte.is_letter() or byte.is_digit())

// Whether the text begins with this word, whatever punctuation is around it.
pub fn begins_with_word(text: [u8], word: Str) -> Bool {
  claim result == first_word(text).equals_no_case_ascii(word)

  start = text.find_in_or_end(letters_and_digits)
  text[start..text.skip(start, letters)].equals_no_case_ascii(word)
}

// Whether a digit comes before the text's first letter.
pub fn is_numbered(text: [u8]) -> Bool {
  is_digit_at(text, text.find_in_or_end(letters_and_digits))
}

// Whether the text's first letters are this word, even if a number comes before them.
pub fn first_letters_are(text: [u8], word: Str) -> Bool {
  begins_with_word(text[text.find_in_or_end(letters)..], word)
}

fn parse_as(line: [u8], usual_style: ValueStyle) -> Item {
  claim if is_item_line(line) { result.is_tidy() }

  (mnemonic, after_dot) = cut_mnemonic(line)
  style = if is_control(mnemonic) { ValueStyle.plain_value } else { usual_style }

  // In `WELL: AIN DAR 12`, the colon stands for the dot.
  rest = if after_dot is some(text) { text } else { line[mnemonic.size..] }
  if after_dot is none and style is :free_value and rest.trim().strip_prefix(":") is some(text) {
    return parse_fields(mnemonic, concat([" ", text]), style)
  }

  parse_fields(mnemonic, rest, style)
}

const spaces = ascii_set_where(byte => byte.is_space())
const word_ends = ascii_set_where(byte => byte.is_space() or byte == ':')
const number_starts = ascii_set("+-0123456789")

// Returns the mnemonic, and what follows its dot. With no dot, the mnemonic is the first word.
fn cut_mnemonic(line: [u8]) -> ([u8], [u8]?) {
  (before, after) = line.cut('.')
  if after is some(rest) and not before.has(':') and not is_decimal_point(before, rest) {
    return (before.trim(), rest)
  }

  (line[..line.find_in_or_end(word_ends)], none)
}

// Whether the dot between these two is a number's, as in `BHT  35.5` or `NULL  -999.`
fn is_decimal_point(before: [u8], after: [u8]) -> Bool {
  lead = before.trim_end_chars(number_starts)
  ends_with_number = lead.size < before.size and is_space_at(lead, lead.size - 1)
  ends_with_number and (is_digit_at(after, 0) or is_control(lead.trim()))
}

// Parses all that follows the mnemonic and its dot.
fn parse_fields(mnemonic: [u8], text: [u8], style: ValueStyle) -> Item {
  claim result.mnemonic == mnemonic
  claim if is_one_line(text) {
    is_one_line(result.unit) and is_one_line(result.value) and is_one_line(result.description)
  }

  colon = if style is :free_value { last_separator(text) } else { first_separator(text) }
  (left, right) = if colon is some(at) {
    (text[..at], text[at + 1..].trim())
  } else {
    (text, text[..0])
  }

  unit = left[..left.find_in_or_end(spaces)]
  middle = left[unit.size..].trim()
  if style is :value_after_colon and colon is not none {
    Item { mnemonic, unit, value: right, description: middle }
  } else {
    Item { mnemonic, unit, value: middle, description: right }
  }
}

// Finds the first colon, apart from those inside a unit such as HH:MM.
fn first_separator(text: [u8]) -> Int? {
  unit_end = text.find_in_or_end(spaces)
  last = try text.find_last(':')
  for at in 0..last {
    if text[at] == ':' and not (at + 1 < unit_end and text[at + 1].is_letter()) { return at }
  }

  last
}

// LAS says that the last colon ends the value, but descriptions have colons too. So one that
// follows a space is preferred, and one in a time of day never counts.
fn last_separator(text: [u8]) -> Int? {
  var unspaced: Int? = none
  for at in reverse 0..text.size {
    if text[at] != ':' { continue }
    if is_space_at(text, at - 1) { return at }
    if unspaced is none and not is_in_time(text, at) { unspaced = at }
  }

  unspaced
}

fn is_in_time(text: [u8], colon: Size) -> Bool {
  is_digit_at(text, colon - 1) and is_digit_at(text, colon + 1) and is_digit_at(text, colon + 2)
}

fn is_digit_at(text: [u8], at: Int) -> Bool { text.get(at) is some(byte) and byte.is_digit() }

fn is_space_at(text: [u8], at: Int) -> Bool { text.get(at) is some(byte) and byte.is_space() }
