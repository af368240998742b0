import ../las { read, salvage }
import ../src/problem { Problem }
import ./answers { refusal, squeezed }
import ./files { Head, plain_rows, with_lines }

const usual_rows = "100.0 10 2.1/100.5 -9999.0 2.2/101.0 30 -9999/"

fn file_with_rows(data: Str) -> Text { Head { null: "-9999" }.file(data) }

// The ordinary clean file of a log with the usual rows, whose own marker is -999.25.
fn customary_file() -> List<u8> {
  read(Head {}.file("100.0 10 2.1/100.5 -999.25 2.2/101.0 30 -999.25/")).write()
}

test "the chosen marker is NULL's value and stands in every gap, and the log doesn't change" {
  log = read(file_with_rows(usual_rows))
  ordinary = log.write()
  expect log.write_with_marker("-999.25") == customary_file()
  expect (try log.header().well_item("NULL")).value == "-9999".bytes
  expect log.write() == ordinary and squeezed(ordinary).contains("/NULL . -9999 : NULL VALUE/")
  expect log.write_with_marker("-9999") == ordinary
}

test "a number can stand for a word, in a log that runs upward" {
  head = Head { null: "NaN", start: "101.0", stop: "100.0", step: "-0.5" }
  log = read(head.file("101.0 30 2.3/100.5 NaN 2.2/100.0 10 2.1/"))
  clean = squeezed(log.write_with_marker("1E30"))
  expect clean.contains("/STEP .M 0.5 : STEP/NULL . 1E30 : NULL VALUE/")
  expect clean.ends_with("RHOB/100.0 10 2.1/100.5 1E30 2.2/101.0 30 2.3")
}

test "an unreadable reading is written as the chosen marker, and is still counted" {
  log = salvage(file_with_rows("100.0 10 2.1/100.5 ***** 2.2/101.0 30 -9999/"))
  remark = "~Other\r\nSALVAGED: unreadable readings 1, dropped lines 0\r\n"
  expect log.write_with_marker("-999.25") == customary_file().replace("~A", "{remark}~A")
}

test "a log with no NULL is given the chosen one" {
  data = "100.0 10 2.1/100.5 20 2.2/101.0 30 2.3"
  log = read(file_with_rows("{data}/").replace("NULL. -9999 :", "# No marker"))
  clean = squeezed(log.write_with_marker("-9999"))
  expect clean.contains("/NULL . -9999 : NULL VALUE/") and clean.ends_with("RHOB/{data}")
}

test "a marker has to be one short number that NULL could declare" {
  log = read(file_with_rows(usual_rows))
  not_numbers = ["", "NaN", "-999,25", "-999.25 0", " -999.25", "-999.25\n", "-", "1.5-999.25"]
  over_limits = ["-999.25000000000000000000", "1e36028797018963969", "1e-36028797018963969"]
  for null in not_numbers[..] + over_limits {
    expect log.write_with_marker(null) fails Problem { line: none, reason: :unusable_marker, .. }
  }

  expect log.write_with_marker([0xB0]) fails Problem { line: none, reason: :unusable_marker, .. }
}

test "a marker is spelled as it was given" {
  null = each("-999.2500000000000000000", "+.5", "7.", "-0", "1e36028797018963968")
  clean = read(file_with_rows(usual_rows)).write_with_marker(null)
  expect squeezed(clean).contains("/NULL . {null} : NULL VALUE/")
  expect squeezed(clean).ends_with("/100.5 {null} 2.2/101.0 30 {null}")
  expect read(clean).write() == clean
}

fn choosing(null: Str, data: Str) -> Text {
  log = salvage(file_with_rows(data))
  _ = log.write_with_marker(null) catch problem { return refusal(problem) }
  "written"
}

test choosing {
  "-999.25", "1 7 -999.25/"                             => "marker_in_use at line 14, value 3"
  "-999.25", "1 -9.992500E2 7/"                         => "marker_in_use at line 14, value 2"
  "0", "1 7 7/2 -0.00 0/"                               => "marker_in_use at line 15, value 2"
  "100.50", "100.0 7 7/100.5 7 7/"                      => "marker_in_use at line 15, value 1"

  // The first such row in the file isn't the shallowest.
  "8", "3 7 7/2 7 8/1 8 7/"                             => "marker_in_use at line 15, value 3"

  "-999.25", "1 999.25 -999.2500000000000000000000001/" => "written"

  // A row that's dropped isn't written.
  "8", "1 7 7/2 8/3 7 7/"                               => "written"
}

type Small = Int where -3 <= it <= 3
type SmallRows = List<(Small, Small?, Small?)> where 1 <= it.size <= 4

test "a marker is refused just if a row has its value, and otherwise every curve reads back" (
  rows: SmallRows,
  null: Small,
) {
  lines = rows.map(row => "{row.0} {row.1 else -9999}.0 {row.2 else -9999}0e-1/")
  log = read(file_with_rows(lines.join("")))
  if rows.any(row => row.0 == null or row.1 == null or row.2 == null) {
    expect log.write_with_marker("{null}.00") fails Problem { reason: :marker_in_use, .. }
    return
  }

  again = read(log.write_with_marker("{null}.00"))
  expect again.curve(0) == log.curve(0) and again.curve(1) == log.curve(1)
}

const null_lines = "~P\nNULL. -9999 :\n~O\nNull value = -9999\nNull readings were checked"

test "other lines that give the old marker are renamed" {
  log = read(with_lines(file_with_rows(usual_rows), null_lines))
  clean = log.write_with_marker("-999.25")
  expect squeezed(clean).contains(
    "/~Parameter/ORIG_NULL . -9999 :/~Other/ORIG_Null value = -9999/Null readings were checked/~A"
  )
  expect read(clean).findings().is_empty()
}

test "nothing is renamed for another spelling of the log's own marker" {
  log = read(with_lines(file_with_rows(usual_rows), null_lines))
  clean = squeezed(log.write_with_marker("-9999.00"))
  expect clean.contains("/NULL . -9999.00 : NULL VALUE/") and not clean.contains("ORIG_")
  expect clean.ends_with("/100.5 -9999.00 2.2/101.0 30 -9999.00")
  expect log.write_with_marker("-9999") == log.write()
}

// Whether this line is renamed, in a log whose own marker gives way to -999.25.
fn is_renamed(own: Str, title: Str, line: Str) -> Bool {
  log = read("~C\nDEPT.M :\nGR. :\n~W\nNULL. {own} :\n{title}\n{line}\n~A\n1 7\n2 {own}\n")
  clean = log.write_with_marker("-999.25")
  expect read(clean).curve(0) == log.curve(0)
  clean.contains("ORIG_")
}

test is_renamed {
  "-9999", "~V", "null.-9.999E3"                      => true
  "-9999", "", "NULL VALUE. -9999.0 :"                => true
  "-9999", "~P", "NULL_GR. -9999 :"                   => true
  "-9999", "~P", "NULL. NULL VALUE : -9999"           => true
  "-9999", "~O", "(Null) was -9999, from 1986."       => true
  "-9999", "~O", "NULL2.-9999"                        => true
  "-9999", "~Tops", "NULL VALUE.-9999."               => true
  ".5", "~P", "NULL. : .5"                            => true
  ".5", "~O", "Null value=.50"                        => true
  "NaN", "~P", "NULL. nan :"                          => true
  "N/A", "~O", "Null value is \"N/A\"."               => true
  "***", "~O", "NULL***"                              => true
  "NULL", "~P", "NULL. null :"                        => true
  "1E30", "", ". NULL VALUE : 1E30\n~V\nVERS. 1.2 :"  => true
  "-9999", "", "NULL. -9999 :"                        => false
  "-9999", "~P", "NULL. :"                            => false
  "-9999", "~O", "Null isn't 9999, -99999 or -9999.5" => false
  "-9999", "~O", "Nulls are -9999"                    => false
  "-9999", "~O", "The null is -9999"                  => false
  "-9999", "~Null -9999", ""                          => false
  ".5", "~O", "Null values: 5"                        => false
  "NaN", "~O", "Null during maintenance"              => false
  "***", "~O", "Null isn't *****"                     => false
  "NULL", "~O", "Null readings were checked"          => false
}

test "a curve that's named NULL keeps its name" {
  log = read(file_with_rows(usual_rows).replace("GR.GAPI :", "NULL. -9999 :"))
  expect not log.write_with_marker("-999.25").contains("ORIG_")
}

test "the old marker of a log with no NULL is -999.25" {
  clean = read("~O\nNULL. -999.25 :\n~C\nDEPT.M :\n~A\n1\n").write_with_marker("-9999")
  expect read(clean).header().other == ["ORIG_NULL. -999.25 :".bytes]
}

test "a remark is renamed if it would get the written file refused" {
  (run, prefix) = each((10, "ORIG_"), (7, ""))
  log = read(with_lines(file_with_rows(usual_rows), "~O\nNull was -999.25 in run {run}"))
  clean = log.write_with_marker("-999.25")
  expect squeezed(clean).contains("/~Other/{prefix}Null was -999.25 in run {run}/")
  expect read(clean).curve(0) == log.curve(0)
}

test "a header value that was the marker becomes the chosen one" {
  parameters =
    "~P\nBHT.DEGC -999.25 : was -999.25\nRM.OHMM -999.2 :\nRMF.OHMM -9999 :\nNULL. -999.25 :"
  file = with_lines(Head {}.file(plain_rows), parameters).replace("~C", "EKB.M -999.2500 :\n~C")
  log = read(file)
  clean = squeezed(log.write_with_marker("-9999"))
  expect clean.contains("/EKB .M -9999 :/")
  expect clean.contains(
    "/BHT .DEGC -9999 : was -999.25/RM .OHMM -999.2 :/RMF .OHMM -9999 :/ORIG_NULL . -999.25 :/"
  )

  for same in [squeezed(log.write_with_marker("-999.250")), squeezed(log.write())] {
    expect same.contains("/EKB .M -999.2500 :/") and same.contains("/BHT .DEGC -999.25 : was")
  }

  expect log.header() == read(file).header()
}

table Place | lines: Str {
  version   | "~V\nNAME.U VALUE : TEXT"
  well      | "NAME.U VALUE : TEXT"
  old_well  | "NAME.U TEXT : VALUE\n~V\nVERS. 1.2 :"
  parameter | "~P\nNAME.U VALUE : TEXT"
}

test "a header value is missing after a marker is chosen if it was before, and otherwise is kept" (
  own: Small,
  chosen: Small,
  place: Place,
) {
  for name in ["BHT", "STEP SIZE", "NULLS", "ORIG_NULL", "RUN 2"] {
    for value in -3..=3 {
      for spelled in ["{value}", "{value}.0", "{value}0e-1"] {
        line = place.lines.replace("NAME", name).replace("VALUE", spelled).replace("TEXT", "{own}")
        log = read("~W\nNULL. {own} :\n{line}\n~C\nDEPT.M :\nGR. {own} :\n~O\n{own}\n~A\n7 8\n")
        written = read(log.write_with_marker("{chosen}.00")).header()
        kept = try written.declarations().first_where(item => item.unit == "U".bytes)
        expected = if value == own and own != chosen { "{chosen}.00" } else { spelled }
        expect kept.value == expected.bytes and kept.description == "{own}".bytes
        expect written.curves == log.header().curves and written.other == log.header().other
      }
    }
  }
}

// How this parameter is written, in a log whose own marker gives way to -9999.
fn written_parameter(own: Str, line: Str) -> Text {
  log = read(with_lines(Head { null: own }.file(plain_rows), "~P\n{line}"))
  clean = log.write_with_marker("-9999")
  expect read(clean).curve(0) == log.curve(0)
  (squeezed(clean).cut_text("~Parameter/").1 else "").cut('/').0
}

test written_parameter {
  "", "BHT -999.25"               => "BHT . -9999 :"
  "-999.25", "STRT.M -999.25 :"   => "ORIG_STRT .M -9999 :"
  "-999.25", "NULL_GR. -999.25 :" => "ORIG_NULL_GR . -999.25 :"
  "-999.25", "BHT. -999.25 C :"   => "BHT . -999.25 C :"
  "-999.25", "BHT. -9999.0 :"     => "BHT . -9999.0 :"
  "NaN", "BHT. NaN :"             => "BHT . NaN :"

  // These don't begin with the word NULL, but the last would get the written file refused.
  "-999.25", ". -999.25 : NULL"   => ". -9999 : NULL"
  "-999.25", "2 NULL. -999.25 :"  => "2 NULL . -9999 :"
  "NaN", "2 NULL. NaN :"          => "ORIG_2 NULL . NaN :"
}

test "a written step that equals the old marker is still the step" {
  clean = read(Head { null: "0.5" }.file(plain_rows)).write_with_marker("-9999")
  expect squeezed(clean).contains("/STEP .M 0.5 : STEP/")
}

table Word | spelling: Str {
  own      | "OWN"
  chosen   | "-999.25"
  reading  | "10"
  fraction | ".5"
  unused   | "7"
  dot      | "."
  colon    | ":"
  value    | "value"
}

type Words = List<Word> where it.size <= 4

test "a written file reads back with the same curves, whatever a line says about NULL" (
  words: Words,
) {
  for own in ["-9999", "NaN"] {
    rest = words.map(word => word.spelling.replace("OWN", own)).join(" ")
    for above in ["", "~O\n", "~Tops\n", "~", "~V\n", "~P\n", "~V\nVERS. 1.2 :\n~W\n"] {
      for start in ["Null", "Null was -999.25", "2 NULL.", "NULL2."] {
        file =
          "{above}{start} {rest}\n~C\nDEPT.M :\nGR. :\n~P\nNULL. {own} :\n~A\n1 10\n2 {own}\n3 .5\n"
        log = read(file) catch _ { continue }
        for clean in [log.write(), log.write_with_marker("-999.25")] {
          expect read(clean).curve(0) == log.curve(0)
        }
      }
    }
  }
}

test "a title that would get the written file refused is renamed, and is still a title" {
  log = read(with_lines(file_with_rows(usual_rows), "~Null was -999.25 in run 10\nARAB 7"))
  expect squeezed(log.write_with_marker("-999.25"))
    .contains("/~ORIG_Null was -999.25 in run 10/ARAB 7/~A")
}
