// Cuts the data section into records, which have one word for each curve, and rebuilds those that
// are wrapped over several lines. A word that's missing or extra would move the readings after it
// to another curve or depth, so anything that doesn't add up is refused.

part proofs/records

import ./number { digit_set, number_in }
import ./problem { Problem }
import ./sections { Line }

// The words of one line, or of the row that runs from `line` to `last_line`.
pub data Record { line: Int = 0, last_line: Int = 0, words: List<[u8]> = [] }

// How many words a row has: its depth, and one for each curve.
pub type Width = Int where 1 <= it <= Size.max_items() + 1

// A line's values are its words, with those cut apart in which several numbers touch.
pub spec fn values_in(line: [u8]) -> [List<u8>] {
  opaque

  line.word_list().flat_map(word => pieces_of(word, 0, 1))
}

// The pieces of the word from `start` on, given that it isn't cut between there and `at`.
spec fn pieces_of(word: [u8], start: Int, at: Int) -> [List<u8>] {
  require 0 <= start <= word.size, start < at
  decreases word.size - at

  // Cutting loses no character.
  claim result.flat_map(piece => piece) == word[start..]

  if at >= word.size { return [word[start..]] }
  if not is_cut_before(word, at) { return pieces_of(word, start, at + 1) }
  [word[start..at]] + pieces_of(word, at, at + 1)
}

// A negative number that fills its column touches the one before, as in 12.5-999.25. It has to have
// a point, since Fortran writes 1.5e-100 as 1.5-100.
spec fn is_cut_before(word: [u8], at: Int) -> Bool {
  0 < at < word.size
    and word[at] == '-'
    and word[at - 1] is '0'..='9' | '.'
    and word.get(word.skip(at + 1, digit_set)) == '.'
}

// One number is never taken for two.
pub proof fn number_is_one_piece(word: [u8]) {
  require number_in(word) is not none
  claim pieces_of(word, 0, 1) == [word]

  is_one_piece(word, 1)
}

// A line whose words are numbers, or have no minus sign, has just those for its values.
pub proof fn words_are_values(line: [u8]) {
  require every word in line.word_list() { number_in(word) is not none or not word.has('-') }
  claim values_in(line) == line.word_list()

  prove every word in line.word_list() { pieces_of(word, 0, 1) == [word] } by {
    if number_in(word) is not none { number_is_one_piece(word) } else { is_one_piece(word, 1) }
  }
}

proof fn is_one_piece(word: [u8], from: Int) {
  require from > 0, every at in 0..word.size { not is_cut_before(word, at) }
  claim pieces_of(word, 0, from) == [word]
  decreases word.size - from

  if from < word.size { is_one_piece(word, from + 1) }
}

// Refuses a line that isn't UTF-8, since some word in it can't be a number.
pub fn split_words(line: Line) -> Record {
  from line
  claim if succeeds {
    result.words == values_in(line.text) and result.line == line.number
  }

  claim succeeds == is_utf8(line.text)

  if line.text.utf8() is none { fail Problem { line: line.number, reason: :not_a_number } }
  split_bytes(line)
}

pub fn split_bytes(line: Line) -> Record {
  from line
  claim result.words == values_in(line.text)
  claim result.line == line.number and result.last_line == line.number

  var words = List<[u8]>()
  for word in line.text.words() { push_pieces(edit words, word) }

  Record { line: line.number, last_line: line.number, words }
}

fn push_pieces(edit words: List<[u8]>, word: [u8]) {
  from word

  claim words == old words + pieces_of(word, 0, 1)

  var start = 0
  for at in 1..word.size {
    invariant 0 <= start < at
      and words + pieces_of(word, start, at) == old words + pieces_of(word, 0, 1)

    if starts_next_number(word, at) {
      words.push(word[start..at])
      start = at
    }
  }

  words.push(word[start..])
}

fn starts_next_number(word: [u8], at: Size) -> Bool {
  require 1 <= at < word.size
  claim result == is_cut_before(word, at)

  word[at] == '-'
    and word[at - 1] is '0'..='9' | '.'
    and word.get(word.skip(at + 1, digit_set)) == '.'
}

// Checks that each line is a whole row.
pub fn check_unwrapped(lines: [Record], width: Width) {
  claim succeeds == lines.all(line => line.words.size == width)

  if lines.first_where(line => line.words.size != width) is some(line) {
    fail Problem { line: line.line, reason: :wrong_row_size }
  }
}

pub spec fn words_in(records: [Record]) -> [List<u8>] { records.flat_map(record => record.words) }

// Each record is one line, and they're in the file's order.
pub spec fn are_lines(lines: [Record]) -> Bool {
  (every line in lines { line.last_line == line.line }) and are_apart(lines)
}

// The records are in the file's order, and no two share a line.
pub spec fn are_apart(records: [Record]) -> Bool {
  every at in 0..records.size {
    every above in 0..at { records[above].last_line < records[at].line }
  }
}

// The record has just the words of the lines from its first to its last.
pub spec fn is_run_of(record: Record, lines: [Record]) -> Bool {
  opaque

  record.line <= record.last_line
    and record.words == words_between(lines, record.line, record.last_line)
}

pub spec fn words_between(lines: [Record], first: Int, last: Int) -> [List<u8>] {
  lines.flat_map(line => if first <= line.line <= last { line.words } else { [] })
}

pub spec fn are_runs_of(records: [Record], lines: [Record]) -> Bool {
  are_apart(records) and every record in records { is_run_of(record, lines) }
}

// Joins lines into rows of `width` words.
pub fn unwrap(lines: [Record], width: Width) -> List<Record> {
  from lines

  // No word is lost, repeated or moved, and each row has one for each curve.
  claim if succeeds { words_in(result) == words_in(lines) }

  claim if succeeds { result.all(row => row.words.size == width) }
  claim if succeeds and are_lines(lines) { are_runs_of(result, lines) }

  // LAS puts each depth on a line of its own. A file that begins that way is held to it, which
  // catches a short row that has swallowed the next depth.
  has_lone_depths = lines.first()?.words.size == 1

  var rows = List<Record>(), row = Record {}
  spec var start = 0
  for at, line in lines {
    invariant words_in(rows) + row.words == words_in(lines[..at])
    invariant if row.words.size > 0 { joins(row, lines, start, at) }
    invariant if are_lines(lines) and at < lines.size {
      every done in rows {
        done.last_line < if row.words.size > 0 { row.line } else { lines[at].line }
      }
    }

    if row.words.is_empty() {
      spec start = at
      row.line = line.line
      if has_lone_depths and line.words.size != 1 {
        fail Problem { line: line.line, reason: :depth_not_alone }
      }
    }

    row.last_line = line.line
    row.words.extend(line.words)
    proof joined_lines_are_run(row, lines, start, at + 1)
    if row.words.size > width { fail Problem { line: row.line, reason: :wrong_row_size } }
    if row.words.size == width { rows.push(replace(edit row, Record {})) }
  }

  if not row.words.is_empty() { fail Problem { line: row.line, reason: :wrong_row_size } }
  rows
}

// Whether the lines' shapes alone show where each row begins: it's a whole line, or a lone depth
// before a line of several readings. Otherwise, two short rows could pass for whole ones.
pub fn shows_row_starts(lines: [Record], width: Width) -> Bool {
  var words_in_row = 0
  for index, line in lines {
    if words_in_row == 0 and line.words.size != width {
      if line.words.size > 1 or lines.get(index + 1)?.words.size == 1 { return false }
    }

    words_in_row += line.words.size
    if words_in_row >= width { words_in_row = 0 }
  }

  true
}
