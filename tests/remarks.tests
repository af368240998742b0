// Remarks that speak of NULL, and which of them put the marker in doubt.

import ../las { read }
import ../src/problem { Problem }
import ./answers { has_one_gap, verdict }
import ./files { Head, file_declaring, heads, null_line, plain_rows, with_lines }
import ./punctuation { Marks, lead_of, spelled }

test "a marker that a title has left among the remarks isn't overlooked" {
  head = each("", "~O", "~W\n~", "~W\nNULL. -999.25 :\n~Log_Parameter")
  line = each("NULL. -9999 : NULL VALUE", "NULL.-9999", "null = -9999")
  expect read(file_declaring(head, line, "-9999")) fails Problem { reason: :doubtful_marker, .. }
}

test "a marker among the remarks isn't overlooked when it follows the word VALUE" {
  line = each(
    "NULL VALUE: -9999",
    "NULL VALUE = -9999",
    "NULL. NULL VALUE: -9999",
    "Null values are -999.25 and -.9999E+04.",
  )
  file = file_declaring("~W\n{null_line}\n~O", line, "-9999")
  expect read(file) fails Problem { reason: :doubtful_marker, .. }
}

test "a remark may repeat the marker, or talk about nulls" {
  line = each("NULL. -9999.0 :", "Null values: 12", "Null from 100 to 200 m", "Null from 75 to 80")
  expect has_one_gap(read(file_declaring("~W\nNULL. -9999 :\n~O", line, "-9999")))
}

fn with_remark(remark: Str, reading: Str) -> Text {
  verdict(with_lines(Head {}.file(plain_rows.replace("20", reading)), "~O\n{remark}"))
}

test with_remark {
  "Null value = .1E+31", ".1E+31" => "doubtful_marker at line 14"
  "Null value = .5", "0.5"        => "doubtful_marker at line 14"
  "Null value = .5", "5"          => ""
  "Null value....9999", "9999"    => "doubtful_marker at line 14"

  // A number has only one point.
  "Null is .999.25", "999.25"     => "doubtful_marker at line 14"
}

test "the remark that's refused is the one whose reading comes first, and a depth doesn't count" {
  expect with_remark("Null is 30\nNull is 10", "20") == "doubtful_marker at line 15"
  expect with_remark("Null is 10\nNull is 30", "20") == "doubtful_marker at line 14"
  expect with_remark("Null below 100.5", "20") == ""
}

test "a remark puts just its own number in doubt, however that's spelled and punctuated" (
  marks: Marks,
) {
  for word in ["Null is", "Null code"] {
    lead = "{word}{spelled(marks)}"
    for half in ["0.5", ".5", "+.5", ".50.", ".05E+1", "5e-1", "5.E-1"] {
      is_point_lost = half.starts_with(".") and (marks.is_empty() or marks.last() == :dot)
      (doubtful, sound) = if is_point_lost {
        (half.trim_chars("."), "0.5")
      } else if not half.has('.') and marks is [.., before, :dot] and before is not :dot {
        ("0.05", "0.5")
      } else {
        ("0.5", "5")
      }

      expect with_remark(lead + half, doubtful) == "doubtful_marker at line 14"
      expect with_remark(lead + half, sound) == ""
    }
  }
}

test "a remark may repeat a marker that has a leading point" {
  remark = each("Null value = .5", "Null value .5", "NULL .5 :")
  file = Head { null: "0.5" }.file(plain_rows.replace("20", "5"))
  expect verdict(with_lines(file, "~O\n{remark}")) == ""
}

test "reading takes a leading dot for the number's point, but writing allows that it may not be" {
  file = with_lines(Head { null: "5" }.file(plain_rows), "~O\nNull value = .5")
  expect read(file).write_with_marker("-9999").contains("\nORIG_Null value = .5\r")
  expect verdict(file.replace("20", "0.5")) == "doubtful_marker at line 14"
}

test "a remark that begins with a number is about neither NULL nor STEP" {
  text = "2. Null values are -999.25.\r\n10 null readings were edited out\r\n~TOPS\r\n100.7 STEP FAULT\r\n"
  log = read(with_lines(Head {}.file(plain_rows), "~O\n{text}"))
  expect log.findings().is_empty() and log.write().contains("~Other\r\n{text}~A")
}

test "a line with a digit before its first letter is written as it was, however it's punctuated" (
  before: Marks,
  between: Marks,
) {
  lead = lead_of(before).trim_start()
  for rest in ["NULL", "null is -9999", "STEP", "Step.M 1 :"] {
    line = "{lead}75{spelled(between)}{rest}"
    for title in ["", "~O", "~Tops"] {
      log = read(file_declaring(title, "{line}\n~W\nNULL. -9999 :", "-9999"))
      for clean in [log.write(), log.write_with_marker("-1")] {
        expect clean.contains("\n{line}\r") and has_one_gap(read(clean))
      }
    }
  }

  for head in heads {
    step = file_declaring(head, "{lead}75 STEP{spelled(between)}1", "7")
    expect not read(step).write().contains("ORIG_")
  }
}
