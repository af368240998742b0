// Splits a file into lines, and sorts those into its sections. It works on bytes, since old headers
// are in many encodings and don't say which.

import ./problem { Problem }

// A line that's neither blank nor a comment, without the spaces around it.
pub data Line { number: Int, text: [u8] }

pub fn Line.is_title(self) -> Bool { @text.starts_with("~") }

pub data Sections {
  version: List<Line> = [],
  well: List<Line> = [],
  curves: List<Line> = [],
  parameters: List<Line> = [],
  // The free text of ~O, and any text before the first section.
  other: List<Line> = [],
  // The sections that LAS doesn't define, with their title lines.
  custom: List<Line> = [],
  rows_title: Line? = none,
  rows: List<Line> = [],
  // Every line from the title that ends the rows. Each is in its own section too.
  after_rows: List<Line> = [],
}

table Kind   | may_repeat: Bool {
  version    | false
  well       | false
  curves     | false
  parameters | true
  other      | true
  custom     | true
  rows       | false
}

// A section is named by the first letter of its title.
table kind_of(letter: u8?) -> Kind {
  some('v') => :version
  some('w') => :well
  some('c') => :curves
  some('p') => :parameters
  some('o') => :other
  some('a') => :rows
  else      => :custom
}

pub fn split(file: [u8]) -> Sections {
  var sections = Sections {}, kind = Kind.other, seen = List<Kind>()
  for line in lines_of(file) {
    if sections.rows_title is not none and (line.is_title() or kind is not :rows) {
      sections.after_rows.push(line)
    }

    if line.is_title() {
      kind = kind_of(line.text[1..].trim().first().map(letter => letter.lower_ascii()))
      if seen.has(kind) and not kind.may_repeat {
        fail Problem { line: line.number, reason: :repeated_section }
      }

      seen.push_unique(kind)
      if kind is :rows { sections.rows_title = line }
      if kind is not :custom { continue }
    }

    match kind {
      :version => sections.version.push(line)
      :well => sections.well.push(line)
      :curves => sections.curves.push(line)
      :parameters => sections.parameters.push(line)
      :other => sections.other.push(line)
      :custom => sections.custom.push(line)
      :rows => sections.rows.push(line)
    }
  }

  sections
}

const byte_order_mark: [u8; 3] = [0xEF, 0xBB, 0xBF]
const line_ends = ascii_set("\r\n")

// DOS ends a file with Ctrl-Z, and a tape fills its last block with zeros.
const end_padding = ascii_set_where(byte => byte == 0 or byte == 0x1A or byte.is_space())

// A line ends with LF, CR LF or CR.
fn lines_of(file: [u8]) -> List<Line> {
  var rest = (file.strip_prefix(byte_order_mark) else file).trim_end_chars(end_padding)
  var lines = List<Line>(), number = 0
  while not rest.is_empty() {
    number += 1
    end = rest.find_in_or_end(line_ends)
    text = rest[..end].trim()
    if not text.is_empty() and not text.starts_with("#") { lines.push(Line { number, text }) }
    if end == rest.size { break }
    rest = rest[end..].strip_prefix("\r\n") else rest[end + 1..]
  }

  lines
}
