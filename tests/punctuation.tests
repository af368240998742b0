// The marks that tests draw to make oddly punctuated header lines.

pub table Mark | spelling: Str {
  dot          | "."
  colon        | ":"
  space        | " "
  tab          | "\t"
  equals       | "="
  comma        | ","
  semicolon    | ";"
  quote        | "\""
  bracket      | "("
  slash        | "/"
  underscore   | "_"
  dash         | "- "
  unit         | " M "
  word         | " VALUE "
}

pub type Marks = List<Mark> where it.size <= 4

pub fn spelled(marks: [Mark]) -> Text { marks.map(mark => Text(mark.spelling)).join("") }

// The marks without their words, for the front of a line whose first word matters.
pub fn lead_of(marks: [Mark]) -> Text { spelled(marks.filter(mark => mark is not :unit | :word)) }

pub table Piece | spelling: Str {
  dot           | "."
  colon         | ":"
  space         | " "
  letter        | "A"
  digits        | "12"
  minus         | "-"
  hash          | "#"
  step          | "STEP"
  null          | "NULL"
}

pub fn line_of(pieces: [Piece]) -> Text { pieces.map(piece => Text(piece.spelling)).join("") }
