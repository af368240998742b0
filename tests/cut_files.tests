// Files that stop at their last reading, which may have been shortened.

import ../las { read }
import ../src/problem { Problem }
import ./answers { first_curve, verdict }
import ./files { Head, Shape, Stride, drawn_log, file_with, is_part_of, null_line }
import ./punctuation { Marks, spelled }

test "a marker that the file's end has cut short isn't a measurement" {
  whole = file_with(null_line, "1 5/2 -999.25")
  expect read(whole.trim_suffix("5\n")) fails Problem { line: 11, column: 2, reason: :cut_marker }
}

test "a last reading needs no line end, unless it begins like the marker" {
  expect first_curve(read(file_with(null_line, "1 -99"))) == "1=-99"

  reading = each("99", "0.0", "-98", "-9.0", "-9E1", "-999.26", "-999.251")
  expect first_curve(read(file_with(null_line, "1 {reading}").trim())) == "1={reading}"
}

type Zeros = Int where 0 <= it <= 3
type Places = Int where 0 <= it <= 12

test "wherever a file is cut off, a gap never becomes a measurement" (
  leading: Zeros,
  trailing: Zeros,
  places: Places,
) {
  (sign, digits, scale) = each(("-", "99925", -2), ("", "9999", 0), ("", "1", 30), ("", "1005", -1))
  padded = "0".repeat(leading) + digits + "0".repeat(trailing)
  point = max(padded.size - places, 0)
  exponent = scale - trailing + padded.size - point
  plain = "{sign}{padded[..point]}.{padded[point..]}"
  gap = if exponent == 0 { plain } else { "{plain}E{exponent}" }

  (wrap, space) = each(("NO", " "), ("YES", "\n"))
  head = "~V\nWRAP. {wrap} :\n~W\nNULL. {sign}{digits}e{scale} :\n~C\nDEPT.M :\nGR.API :\n~A\n"
  data = "1{space}{gap}\r\n2{space}{gap}\r\n"
  expect first_curve(read(head + data)) == "1=_ 2=_"

  for end in 0..data.size {
    for padding in ["", "\u{0}\u{0}", "\u{1A}"] {
      log = read("{head}{data[..end]}{padding}") catch _ { continue }
      expect (try log.curve(0)).samples.all(sample => sample.reading is none)
    }
  }
}

test "a file that's cut inside a reading, short of its STOP, is refused" {
  data = "100.0 10 2.1/100.5 20 2"
  expect verdict(Head {}.file(data)) == "cut_reading at line 15"
  expect verdict(Head {}.file("{data}/")) == "stop_differs"
  expect verdict(Head { stop: "100.50" }.file(data)) == ""
}

fn with_stop(stop: Str, data: Str) -> Text { verdict(Head { wrap: "YES", stop }.file(data)) }

test with_stop {
  "101", "100.0/10/2"                         => "cut_reading at line 14"
  "99", "100.0 10 2"                          => "cut_reading at line 14"
  "1e99", "100.0 10 2"                        => "cut_reading at line 14"
  "100.00000000000000000000001", "100.0 10 2" => "cut_reading at line 14"
  "101", "100.0 10 -999.25"                   => "cut_reading at line 14"
  "101", "100.0 10 -999.2"                    => "cut_marker at line 14, value 3"
  "101", "100.0 10 2 "                        => "stop_differs"
  "TD", "100.0 10 2"                          => "stop_differs"

  // Only the first STOP in ~W counts.
  "100\nSTOP. 101", "100.0 10 2"              => "stop_differs"
  "\nSTOP. 101", "100.0 10 2"                 => "stop_differs"
}

test "a cut marker comes before lost lines, and those come before a cut reading" {
  head = Head { wrap: "YES", stop: "102.0" }
  data = "100.0/10 2.1/100.5/30 2.3/101.5/40"
  expect verdict(head.file("{data} -99")) == "cut_marker at line 18, value 3"
  expect verdict(head.file("{data} 2")) == "lost_lines at line 16"
  expect verdict(Head { ..head, step: "0" }.file("{data} 2")) == "cut_reading at line 18"
}

test "a file needs no last line end if its STOP is outside ~W, or it has no readings" {
  expect read("~P\nSTOP.M 2 :\n~C\nDEPT.M :\nGR.API :\n~A\n1 7") succeeds
  expect read("~W\nSTOP.M 2 :\n~C\nDEPT.M :\n~A\n1") succeeds
}

test "wherever a log is cut off before its last row, no reading is shortened" (
  shape: Shape,
  start: i16,
  stride: Stride,
) {
  (head, lines) = drawn_log(shape, start, stride)
  whole = read(head + lines.join("").trim_end())
  data = lines[..lines.size - shape.size].join("")
  padding = each("", "\u{0}\u{0}", "\u{1A}")
  for end in 0..=data.size {
    log = read("{head}{data[..end]}{padding}") catch _ { continue }
    expect is_part_of(log, whole)
  }
}

test "a last row that has its line end isn't taken for a cut one, if a comment ends like it" {
  expect verdict(Head { stop: "100.0" }.file("100.0 10 -99/# Checked: 100.0 10 -99")) == ""
}

test "a last reading is in doubt only if the file stops at it, whatever else follows" (
  marks: Marks,
) {
  (wrap, above, last) = each(("NO", "", "100.0 10 -99"), ("YES", "100.0\r10\r", "-99"))
  file = Head { wrap, stop: "100.0" }.file("{above} {last}")
  for padding in ["", "\u{0}\u{0}", "\u{1A}"] {
    expect verdict(file + padding) == "cut_marker at line 14, value 3"
    for space in [" ", "\t", "\n", "\r", "\r\n"] { expect verdict(file + space + padding) == "" }
    for below in ["\n#", "\r#", "\n~O\nRun ", "\n~P\nELEV.M ", "\n~Tops\nARAB "] {
      expect verdict("{file}{below}{spelled(marks)}{last}{padding}") == ""
    }
  }
}
