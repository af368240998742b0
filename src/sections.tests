fn shown(lines: [Line]) -> Text {
  lines.map(line => "{line.number} {line.text.utf8_lossy()}").join(", ")
}

test "each line goes to its section, whatever the line ending" {
  lines: List<Text> = [
    "Tape 7", "~Version", "v", "", "  ~w", "# comment", "  w ", "~ CURVES", "c", "~P", "p",
    "~Tops", "t", "~A DEPT", "1", "~Other", "o",
  ]

  sections = split(lines.join(each("\n", "\r\n", "\r")))
  expect shown(sections.version) == "3 v"
  expect shown(sections.well) == "7 w"
  expect shown(sections.curves) == "9 c"
  expect shown(sections.parameters) == "11 p"
  expect shown(sections.custom) == "12 ~Tops, 13 t"
  expect shown(sections.rows) == "15 1"
  expect shown(sections.other) == "1 Tape 7, 17 o"
  expect shown(sections.after_rows) == "16 ~Other, 17 o"
}

test "a byte order mark and padding at the end are ignored" {
  sections = split(concat([byte_order_mark, "~A\n1\n", [0x1A, '\n', 0, 0]]))
  expect shown(sections.rows) == "2 1"
}

test "two logs in one file are refused" {
  title = each("~V", "~W", "~C", "~A")
  expect split("{title}\n~O\n{title}") fails Problem { line: 3, reason: :repeated_section, .. }
}

test "parameters may come in several sections" {
  expect shown(split("~P\na\n~P\nb").parameters) == "2 a, 4 b"
}
