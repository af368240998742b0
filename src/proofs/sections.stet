part of sections

pub proof fn first_line(content: [u8], end: Int) {
  require 0 <= end <= content.size, every at in 0..end { content[at] is not '\r' | '\n' }
  require end == content.size or content[end] is '\r' | '\n'

  spec line = content[..end].trim()
  claim lines_in(content)
    == (if line.size > 0 and line[0] != '#' { [line] } else { [] })
      + if end < content.size { lines_in(content[end + 1..]) } else { [] }

  prove content.find_where(byte => byte is '\r' | '\n')
    == if end < content.size { some(end) } else { none }
}

proof fn rows_are_data_lines(file: [u8], lines: [Line], sections: Sections) {
  require texts_of(lines) == lines_in(content_of(file)), has_rows_of(sections, lines)
  claim texts_of(sections.rows) == data_lines(file)
  claim data_lines(file) + texts_of(sections.after_rows) == lines_below_title(file)

  prove texts_of(lines).find_where(line => is_data_title(line))
    == lines.find_where(line => is_data_title(line.text))

  below = lines_below_title(file)
  prove below == texts_of(sections.rows) + texts_of(sections.after_rows)
  prove (below.find_where(line => is_title(line)) else below.size) == sections.rows.size
}

pub proof fn title_divides(file: [u8], above: [List<u8>], title: [u8], below: [List<u8>]) {
  require lines_in(content_of(file)) == above + [title] + below, is_data_title(title)
  require (every line in above { not is_data_title(line) }),
    every line in below { not is_title(line) }
  claim lines_below_title(file) == below and data_lines(file) == below
  claim lines_above_title(file) == above
}
