// Shows that the written bytes, split into lines and words as a reader would, give back the rows
// and the header's lines.

part of writer

spec fn is_value_byte(byte: u8) -> Bool {
  byte.is_letter() or byte is '0'..='9' | '+' | '-' | '.' | '*' | '/'
}

spec fn is_value(text: [u8]) -> Bool {
  opaque

  text.size > 0
    and (every byte in text { is_value_byte(byte) })
    and (number_in(text) is not none or not text.has('-'))
}

proof fn number_or_word_is_value(text: [u8]) {
  require number_in(text) is not none or is_word(text)
  claim is_value(text) and is_one_line(text)
}

proof fn row_has_values(row: Row, curve_count: Int, own: Marker, marker: Marker) {
  require fits(row, curve_count, own)
  claim every value in values_of(row, marker.text) { is_value(value) } by {
    number_or_word_is_value(value)
  }
}

proof fn range_is_one_line(grid: Grid, marker: Marker) {
  claim is_one_line(marker.text)
  claim every row in grid.rows { is_one_line(row.depth.text) } by {
    number_or_word_is_value(row.depth.text)
  }
}

// The line has these words, with spaces before each and nothing after the last.
spec fn is_row_line(line: [u8], values: [List<u8>]) -> Bool {
  opaque

  line.word_list() == values
    and (every value in values { is_value(value) })
    and (every byte in line { byte == ' ' or is_value_byte(byte) })
    and (values.size == 0 or line.size > 0 and line[line.size - 1] != ' ')
}

proof fn one_more_value(line: [u8], values: [List<u8>], spaces: [u8], value: [u8], longer: [u8]) {
  require is_row_line(line, values), is_value(value), longer == line + spaces + value
  require spaces.size > 0, every byte in spaces { byte == ' ' }
  claim is_row_line(longer, values + [value])
}

proof fn row_line_reads_back(line: [u8], values: [List<u8>]) {
  require is_row_line(line, values), values.size > 0
  claim is_one_line(line) and line.size > 0 and is_value_byte(line[line.size - 1])
  claim line.trim().size > 0 and line.trim()[0] is not '#' | '~'
  claim values_in(line.trim()) == values

  prove line.trim().word_list() == values

  records.words_are_values(line.trim())
}

spec fn kept(lines: [List<u8>]) -> [List<u8>] {
  lines.map(line => line.trim()).filter(line => line.size > 0 and line[0] != '#')
}

proof fn joined_lines_read_back(lines: [List<u8>], last: [u8]) {
  require is_one_line(last), every line in lines { is_one_line(line) }
  claim lines_in(joined(lines) + last) == kept(lines + [last])
  decreases lines.size

  if lines.size > 0 {
    rest = joined(lines[1..]) + last
    prove joined(lines) + last == lines[0] + line_end + rest
    line_reads_back(lines[0], rest)
    joined_lines_read_back(lines[1..], last)
  }
}

proof fn line_reads_back(line: [u8], rest: [u8]) {
  require is_one_line(line)
  claim lines_in(line + line_end + rest) == kept([line]) + lines_in(rest)

  all = line + line_end + rest
  sections.first_line(all, line.size)
  sections.first_line(all[line.size + 1..], 0)
}

proof fn file_reads_back(lines: [List<u8>]) {
  require lines.size > 1, lines[0] == "~Version", every line in lines { is_one_line(line) }
  require lines[lines.size - 1].last() is some(byte) and is_value_byte(byte)
  claim lines_in(content_of(joined(lines))) == kept(lines)

  (others, last) = (lines[..lines.size - 1], lines[lines.size - 1])
  prove lines == others + [last]
  prove joined(lines) == joined(others) + last + line_end
  prove joined(lines) == lines[0] + line_end + joined(lines[1..])
  prove content_of(joined(lines)) == joined(others) + last
  joined_lines_read_back(others, last)
}

proof fn file_has_rows(
  file: [u8],
  head: [List<u8>],
  title: [u8],
  body: [List<u8>],
  grid: Grid,
  null: [u8],
) {
  require file == joined(head) + title + line_end + joined(body)
  require head.size > 0, head[0] == "~Version", every line in head { is_header_line(line) }
  require title.starts_with("~A"), is_one_line(title), body.size == grid.rows.size
  require every at in 0..body.size { is_row_line(body[at], values_of(grid.rows[at], null)) }
  claim has_rows(file, grid, null) and lines_above_title(file) == kept(head)

  prove every at in 0..body.size {
    is_one_line(body[at])
      and body[at].size > 0
      and is_value_byte(body[at][body[at].size - 1])
      and body[at].trim().size > 0
      and body[at].trim()[0] is not '#' | '~'
      and values_in(body[at].trim()) == values_of(grid.rows[at], null)
  } by {
    row_line_reads_back(body[at], values_of(grid.rows[at], null))
  }

  lines = head + [title] + body
  prove file == joined(lines)
  file_reads_back(lines)
  prove is_data_title(title.trim())
  prove kept(body) == body.map(line => line.trim())
  prove kept(lines) == kept(head) + [title.trim()] + kept(body)
  prove every line in kept(head) { not is_data_title(line) }
  sections.title_divides(file, kept(head), title.trim(), kept(body))
}

proof fn header_reads_back(head: [List<u8>], declared: [List<u8>], curves: [List<u8>]) {
  require every line in declared { head.has(line) and line.size > 0 and line[0].is_letter() }
  require every line in head {
    if is_about_step(line) { declared.has(line) or curves.has(line) }
  }

  claim every line in declared { kept(head).has(line.trim()) }
  claim every line in kept(head) {
    if is_about_step(line) {
      any own in declared + curves { line == own.trim() }
    }
  }

  prove every line in head {
    if is_about_step(line.trim()) { is_about_step(line) }
  }
}
