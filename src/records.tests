fn words_of(text: Str) -> Text {
  split_words(Line { number: 1, text }).words.map(word => word.utf8_lossy()).join("|")
}

test words_of {
  "1670.0 \t 45.1  -999.25"      => "1670.0|45.1|-999.25"
  "1670.0-999.25-999.25 3.-.5"   => "1670.0|-999.25|-999.25|3.|-.5"
  "1.5E-02-3.0 1.5-100 12-05-86" => "1.5E-02|-3.0|1.5-100|12-05-86"
}

expect split_words(Line { number: 7, text: [0xB5] }) fails Problem {
  line: 7,
  reason: :not_a_number,
  ..,
}

test "a line that isn't UTF-8 can be split all the same" {
  text = concat(["1 ", [0xB0], "2-999.25"])
  expect split_bytes(Line { number: 1, text }).words == [text[..1], text[2..4], text[4..]]
}

// A slash separates the lines.
fn lines_of(text: Str) -> List<Record> {
  var lines = List<Record>()
  for line in text.split('/') {
    lines.push(split_words(Line { number: lines.size + 1, text: line }))
  }

  lines
}

fn rows_of(text: Str, width: Width) -> Text {
  rows = unwrap(lines_of(text), width) catch problem {
    return "{problem.reason.name} at {problem.line else 0}"
  }

  rows.map(row => "{row.line}: {row.words.map(word => word.utf8_lossy()).join(" ")}").join(", ")
}

test rows_of {
  "1/a b/c/2/d/e f", 4 => "1: 1 a b c, 4: 2 d e f"
  "1 a/b c/2 d e/f", 4 => "1: 1 a b c, 3: 2 d e f"
  "1 a b/2 c d", 3     => "1: 1 a b, 2: 2 c d"
  "1/2", 1             => "1: 1, 2: 2"

  // A short row, a long one, and one that's cut off.
  "1/a/2/c d/3/e f", 3 => "depth_not_alone at 4"
  "1/a b c/2/d", 3     => "wrong_row_size at 1"
  "1/a b/2/c", 3       => "wrong_row_size at 3"
}

test "an unwrapped row has to fill one line" {
  expect check_unwrapped(lines_of("1 a b/2 c d"), 3) succeeds
  expect check_unwrapped(lines_of(each("1 a b/2 c/d", "1 a b/2 c d e")), 3) fails Problem {
    line: 2,
    reason: :wrong_row_size,
    ..,
  }
}

fn shows_starts(text: Str, width: Width) -> Bool { shows_row_starts(lines_of(text), width) }

test shows_starts {
  "1/a b/c/2/d e/f", 4 => true
  "1 a b/2 c d", 3     => true
  "1/a/2/b", 2         => false
  "1 a/b c/2 d/e f", 4 => false
}
