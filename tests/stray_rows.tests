// Rows that a stray title, or a lost line end, has put outside the data.

import ../las { read }
import ../src/problem { Problem }
import ./answers { first_curve, refusal_or }
import ./files { null_line }
import ./punctuation { Marks, spelled }

// A slash separates the lines. The ~A title is line 4.
fn below_curves(lines: Str) -> Text {
  refusal_or("~C\nDEPT.M :\nGR.API :\n{lines.replace("/", "\n")}", first_curve)
}

test below_curves {
  "~A/1 5/~/2 6"                         => "stray_row at line 7"
  "~A/1 5/~O/Run 2/2.0-6.0"              => "stray_row at line 8"
  "~A/1 5/~2 6"                          => "stray_row at line 6"
  "~A/1 5/~ 6"                           => "stray_row at line 6"
  "~A 1 5/2 6"                           => "stray_row at line 4"
  "~A DEPT GR 1 5/2 6"                   => "stray_row at line 4"
  "~ASCII1 5/2 6"                        => "stray_row at line 4"
  "~A/1 5/~Other2 6"                     => "stray_row at line 6"

  // Remarks may follow the rows, and a table of numbers may come before them.
  "~A Run 1/1 5/~O/12 edits/~T/ARAB 1 2" => "1=5"
  "~O/2 6/~A/1 5"                        => "1=5"
}

test "a title may list curves whose names are numbers" {
  log = read("~C\n0.M :\n1 2. :\n~A\n1 5")
  expect first_curve(read(log.write())) == "1=5"

  odd = read(concat(["~C\n", [0xB5], "1.M :\n2. :\n~A\n1 5"]))
  expect first_curve(read(odd.write())) == "1=5"
}

// What may stand among the rows. A `row` is a good one, and the others damage the row after them.
table Filler   | spelling: Str {
  row          | ""
  blank        | "\n"
  comment      | "# 9 9\n"
  remark       | "Run 2\n"
  tilde        | "~\n"
  other        | "~Other\n"
  parameters   | "~P\n"
  tops         | "~Tops\n"
  second_data  | "~A\n"
  control_z    | "\u{1A}\n"
  tilde_on_row | "~"
  title_on_row | "~Tops "
}

test "each line of numbers after ~A is in a row, or the file is refused" (
  fillers: List<Filler>,
  is_wrapped: Bool,
  is_word: Bool,
) {
  null = if is_word { "NaN" } else { "-999.25" }
  wrap = if is_wrapped { "YES" } else { "NO" }
  var file = "~V\nWRAP. {wrap} :\n~W\nNULL. {null} :\n~C\nDEPT.M :\nGR.API :\n~A\n0 7\n"
  var expected = "0=7"
  for at, filler in fillers {
    is_gap = at % 3 == 0
    reading = if is_gap { null } else { "7" }
    file.add("{filler.spelling}{at + 1}{if is_wrapped { "\n" } else { " " }}{reading}\n")
    expected.add(" {at + 1}={if is_gap { "_" } else { "7" }}")
  }

  log = read(file) catch _ {
    expect fillers.any(filler => filler is not :row | :blank | :comment)
    return
  }

  expect first_curve(log) == expected
}

test "a title that has lost its line end never hides the row after it" (marks: Marks, depth: i16) {
  // The last is "Well" in Windows-1256, which isn't UTF-8.
  arabic: List<u8> = [0xC8, 0xC6, 0xD1]
  for name in [
    copy "".bytes,
    copy "SCII".bytes,
    copy " DEPT GR".bytes,
    copy " Run 1".bytes,
    arabic,
  ] {
    for row in ["{depth} 7", "{depth}. 7", "{depth}.5-999.25", "{depth}E+00 7"] {
      for above in ["~A", "~A\n0 7\n~O", "~A\n0 7\n~Tops"] {
        head = "~W\n{null_line}\n~C\nDEPT.M :\nGR.API :\n{above}"
        below = if above == "~A" { "\n0 7\n" } else { "\n" }
        expect read(concat([head, name, spelled(marks), row, below])) fails Problem {
          reason: :stray_row,
          ..,
        }
      }
    }
  }
}
