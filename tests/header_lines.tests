// Header lines keep their meaning, however they're punctuated, and don't swell the clean file.

import ../las { read }
import ../src/header { Header }
import ../src/problem { Problem }
import ./answers { first_curve }
import ./files { file_with, null_line }
import ./punctuation { Piece, line_of }

fn item_fields(header: Header) -> List<List<List<u8>>> {
  replaced = ["STRT", "STOP", "STEP", "NULL"]
  kept = header.well.filter(item => not replaced.any(name => item.is_named(name)))
  (kept + header.parameters + header.curves).map(item => {
    [item.mnemonic.replace("ORIG_", ""), item.unit, item.value, item.description.replace(":", ";")]
  })
}

test "a header line means the same in the clean file, however it's punctuated" (
  pieces: List<Piece>,
) {
  line = line_of(pieces)
  (well, curve, parameter) =
    each((line, Text("GR."), Text()), (Text(), "G{line}", Text()), (Text(), Text("GR."), line))
  file = "~V\nVERS. {each("1.2", "2.0")} :\n~W\nSTRT. 1 :\nSTOP. 1 :\n{well}\n~C\nDEPT. :\n{curve}\n~P\n{parameter}\n~A\n1 7"
  log = read(file) catch problem {
    expect problem.reason is :unreadable_marker | :doubtful_marker and line.contains("NULL")
    return
  }

  again = read(log.write())
  expect item_fields(again.header()) == item_fields(log.header())
  expect again.findings().is_empty()
}

test "a wrapped file is read in each of the usual ways to punctuate its WRAP line" {
  name = each("WRAP", "wrap ")
  dot = each(".", ". ", " ", "\t", ":", ": ", "=", " = ", ", ", ";")
  for end in ["", ":", " : Several lines", " : No. of lines: 2"] {
    rest = "{end}\n~W\n{null_line}\n~C\nDEPT.M :\nGR.API :\n~A\n1\n5\n2\n6\n"
    for word in ["YES", "yes", "Y"] {
      log = read("~V\n{name}{dot}{word}{rest}")
      expect first_curve(log) == "1=5 2=6"
      expect log.write() == read(file_with(null_line, "1 5/2 6")).write()
    }

    expect read("~V\n{name}{dot}NO{rest}") fails Problem { reason: :wrong_row_size, .. }
  }
}

table NameMark | spelling: Str {
  letter       | "R"
  digit        | "2"
  colon        | ":"
  dash         | "-"
  underscore   | "_"
  open         | "["
  close        | "]"
  slash        | "/"
}

test "a curve keeps its name and its unit, whatever marks the name has" (marks: List<NameMark>) {
  name = "G" + marks.map(mark => Text(mark.spelling)).join("")
  unit = each("", "FT", "OHM.M", ".1IN", "1/S")
  for space in ["", "  "] {
    for end in [":", " : Run 1.", " 07 310 : Ratio 1:2"] {
      line = "{name}{space}.{unit}{end}"
      log = read("~C\n{line}\n{line}\n~A\n1 5")
      for header in [log.header(), read(log.write()).header()] {
        for curve in [header.depth] + header.curves {
          expect curve.mnemonic == name.bytes and curve.unit == unit.bytes
        }
      }
    }
  }
}

test "a marker's thousands of spare zeros aren't repeated in each gap" {
  data = List.filled_by(100, depth => "{depth} -999.25").join("/")
  file = file_with("NULL. -999.25{"0".repeat(5000)} :", data)
  expect read(file).write().size < file.size
}

type Padding = Int where 0 <= it <= 2000

test "a long field doesn't make the clean file's other rows long" (size: Padding) {
  zeros = "0".repeat(size)
  (sign, digits) = each(("-", "999.25"), ("", "1200."), ("-", "0.0"))
  gap = "{sign}{digits}"
  for null in ["{gap}{zeros}", "{sign}{zeros}{digits}", "{gap}E0{zeros}"] {
    head = "~W\nNULL. {null} :\n~C\nD{zeros}.M :\nG{zeros}.API :\n~A\n"
    clean = read("{head}1.{zeros} 7.{zeros}\n2 {gap}\n3 7\n").write()
    expect clean.utf8_lossy().lines().last_items(2).all(line => line.size < 128)
    expect first_curve(read(clean)) == "1.{zeros}=7.{zeros} 2=_ 3=7"
    expect read(clean).write() == clean
  }
}
