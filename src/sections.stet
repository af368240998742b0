// Splits a file into lines, and sorts those into its sections. It works on bytes, since old headers
// are in many encodings and don't say which.

part proofs/sections

import ./problem { Problem }

// A line that's neither blank nor a comment, without the spaces around it.
pub data Line { number: Int, text: [u8] }

pub fn Line.is_title(self) -> Bool { @text.starts_with("~") }

pub data Sections {
  version: List<Line> = [],
  well: List<Line> = [],
  curves: List<Line> = [],
  parameters: List<Line> = [],
  // The free text of ~O, and any text before the first section.
  other: List<Line> = [],
  // The sections that LAS doesn't define, with their title lines.
  custom: List<Line> = [],
  rows_title: Line? = none,
  rows: List<Line> = [],
  // Every line from the title that ends the rows. Each is in its own section too.
  after_rows: List<Line> = [],
}

table Kind   | may_repeat: Bool {
  version    | false
  well       | false
  curves     | false
  parameters | true
  other      | true
  custom     | true
  rows       | false
}

// A section is named by the first letter of its title.
table kind_of(letter: u8?) -> Kind {
  some('v') => :version
  some('w') => :well
  some('c') => :curves
  some('p') => :parameters
  some('o') => :other
  some('a') => :rows
  else      => :custom
}

pub spec fn texts_of(lines: [Line]) -> [List<u8>] { lines.map(line => line.text) }

pub spec fn are_in_order(lines: [Line]) -> Bool {
  every at in 0..lines.size {
    every above in 0..at { lines[above].number < lines[at].number }
  }
}

pub spec fn is_title(text: [u8]) -> Bool { text.starts_with("~") }

pub spec fn is_data_title(text: [u8]) -> Bool {
  is_title(text) and text[1..].trim().first() is some('A' | 'a')
}

pub spec fn lines_above_title(file: [u8]) -> [List<u8>] {
  opaque

  lines = lines_in(content_of(file))
  lines[..lines.find_where(line => is_data_title(line)) else lines.size]
}

// Every line below the file's first ~A title.
pub spec fn lines_below_title(file: [u8]) -> [List<u8>] {
  opaque

  lines = lines_in(content_of(file))
  if lines.find_where(line => is_data_title(line)) is some(at) { lines[at + 1..] } else { [] }
}

// The lines from the ~A title to the next title.
pub spec fn data_lines(file: [u8]) -> [List<u8>] {
  opaque

  below = lines_below_title(file)
  below[..below.find_where(line => is_title(line)) else below.size]
}

pub spec fn is_one_line(text: [u8]) -> Bool {
  every byte in text { byte is not '\r' | '\n' }
}

// The text can be written as a line of a header, and won't begin the data there.
pub spec fn is_header_line(text: [u8]) -> Bool {
  is_one_line(text) and not is_data_title(text.trim())
}

pub spec fn is_item_line(text: [u8]) -> Bool {
  is_one_line(text) and text.size > 0 and not text[0].is_space() and text[0] != '~'
}

pub spec fn Sections.has_tidy_lines(self) -> Bool {
  (every line in @version { is_item_line(line.text) })
    and (every line in @well { is_item_line(line.text) })
    and (every line in @curves { is_item_line(line.text) })
    and (every line in @parameters { is_item_line(line.text) })
    and (every line in @other { is_header_line(line.text) })
    and every line in @custom { is_header_line(line.text) }
}

spec fn is_trimmed_line(text: [u8]) -> Bool {
  is_one_line(text) and text.size > 0 and not text[0].is_space() and text.trim() == text
}

pub fn split(file: [u8]) -> Sections {
  claim if succeeds { result.has_tidy_lines() }
  claim if succeeds { are_in_order(result.rows) }

  // Each line below the ~A title is in one of the two lists, once and in order.
  claim if succeeds {
    texts_of(result.rows) == data_lines(file)
      and data_lines(file) + texts_of(result.after_rows) == lines_below_title(file)
  }

  lines = lines_of(file)
  sections = sort(lines)
  proof rows_are_data_lines(file, lines, sections)
  sections
}

spec fn has_rows_of(sections: Sections, lines: [Line]) -> Bool {
  title = lines.find_where(line => is_data_title(line.text))
    else return sections.rows_title is none
      and sections.rows.size == 0
      and sections.after_rows.size == 0

  sections.rows_title is not none
    and sections.rows + sections.after_rows == lines[title + 1..]
    and (every line in sections.rows { not is_title(line.text) })
    and (sections.after_rows.size == 0 or is_title(sections.after_rows[0].text))
}

fn sort(lines: [Line]) -> Sections {
  from lines
  proved require every line in lines { is_trimmed_line(line.text) }
  claim if succeeds { has_rows_of(result, lines) and result.has_tidy_lines() }

  var sections = Sections {}, kind = Kind.other, seen = List<Kind>()
  for at, line in lines {
    invariant has_rows_of(sections, lines[..at])
    invariant seen.has(:rows) == (sections.rows_title is not none)
    invariant (kind is :rows) == (sections.rows_title is not none and sections.after_rows.size == 0)

    if sections.rows_title is not none and (line.is_title() or kind is not :rows) {
      sections.after_rows.push(line)
    }

    if line.is_title() {
      kind = kind_of(line.text[1..].trim().first().map(letter => letter.lower_ascii()))
      if seen.has(kind) and not kind.may_repeat {
        fail Problem { line: line.number, reason: :repeated_section }
      }

      seen.push_unique(kind)
      if kind is :rows { sections.rows_title = line }
      if kind is not :custom { continue }
    }

    match kind {
      :version => sections.version.push(line)
      :well => sections.well.push(line)
      :curves => sections.curves.push(line)
      :parameters => sections.parameters.push(line)
      :other => sections.other.push(line)
      :custom => sections.custom.push(line)
      :rows => sections.rows.push(line)
    }
  }

  sections
}

const byte_order_mark: [u8; 3] = [0xEF, 0xBB, 0xBF]
const line_ends = ascii_set("\r\n")

// DOS ends a file with Ctrl-Z, and a tape fills its last block with zeros.
const end_padding = ascii_set_where(byte => byte == 0 or byte == 0x1A or byte.is_space())

const end_marks = ascii_set_where(byte => byte == 0 or byte == 0x1A)

// Whether the file stops at this line's last character, with no space or line end after it. A
// comment or a remark below it may end in the same way, so the whole line is compared.
pub fn stops_in(file: [u8], line: Line) -> Bool {
  content = file.trim_end_chars(end_marks)
  start = content.find_last_where(byte => line_ends.has(byte)) else 0
  content[start..].trim_start() == line.text
}

pub spec fn content_of(file: [u8]) -> [u8] {
  (if file.starts_with(byte_order_mark) { file[3..] } else { file }).trim_end_chars(end_padding)
}

// The lines that are neither blank nor comments, without the spaces around them.
pub spec fn lines_in(content: [u8]) -> [List<u8>] {
  opaque

  lines = content.split_where(byte => byte is '\r' | '\n').map(line => line.trim())
  lines.filter(line => line.size > 0 and line[0] != '#')
}

// A line ends with LF, CR LF or CR.
fn lines_of(file: [u8]) -> List<Line> {
  claim texts_of(result) == lines_in(content_of(file))
  claim every line in result { is_trimmed_line(line.text) }
  claim are_in_order(result)

  var rest = (file.strip_prefix(byte_order_mark) else file).trim_end_chars(end_padding)
  var lines = List<Line>(), number = 0
  while not rest.is_empty() {
    invariant texts_of(lines) + lines_in(rest) == lines_in(content_of(file))
    invariant are_in_order(lines) and every line in lines { line.number <= number }

    number += 1
    end = rest.find_in_or_end(line_ends)
    proof first_line(rest, end)
    if rest[end..].starts_with("\r\n") {
      proof first_line(rest[end + 1..], 0)
    }

    text = rest[..end].trim()
    if not text.is_empty() and not text.starts_with("#") { lines.push(Line { number, text }) }
    if end == rest.size { break }
    rest = rest[end..].strip_prefix("\r\n") else rest[end + 1..]
  }

  lines
}
