// The header lines that get ORIG_ in the clean file: first those about the range, and then those
// about a marker.

import ../las { read, salvage }
import ../src/item { Item }
import ./answers { clean_header, findings_in, has_one_gap, squeezed, step_lines }
import ./files { Head, file_declaring, file_with_rows, heads, plain_rows, usual_rows, with_lines }
import ./punctuation { Marks, lead_of, spelled }

test "a range that's declared outside the well section is written under other names" {
  section = each("~V", "~P")
  expect clean_header("{section}\nSTRT.M 7 :\nSTOP.M 9 :\nSTEP.M 1 :")
    == clean_header("~W\nSTRT.M :\n{section}\nORIG_STRT.M 7 :\nORIG_STOP.M 9 :\nORIG_STEP.M 1 :")
}

test "another line about a step is kept under another name, but a curve keeps its own" {
  expect clean_header("~P\nSTEP SIZE.M 1 :").ends_with("~Parameter ORIG_STEP SIZE .M 1 :")
  expect clean_header("~O\nSTEP.M 1 :\nStep out").ends_with("~Other ORIG_STEP.M 1 : Step out")
  expect clean_header("~Step 1\nSTEPS 2").ends_with("~Step 1 STEPS 2")

  log = read("~C\nDEPT.M :\nSTEP.M : 2 Motor step\n~A\n1 5")
  expect read(log.write()).header().curves[0].mnemonic == "STEP".bytes
}

test "a parameter that's named STEP is checked as a step, and is kept under another name" {
  plain = Head {}.file("100.0 10 2.1/100.5 20 2.2/101.0 30 2.3/")
  file = with_lines(plain, "~P\nSTEP.MS 4 : TOOL STEP")
  expect findings_in(file)
    == "line 17: STEP is 4, but the step to this depth is 0.5; "
      + "the range is in MS, but the depths are in M"

  clean = read(file).write()
  again = read(clean)
  expect (try again.header().well_item("STEP")).value == "0.5".bytes
  expect again.header().parameters
    == [Item { mnemonic: "ORIG_STEP", unit: "MS", value: "4", description: "TOOL STEP" }]
  expect again.findings().is_empty() and again.write() == clean
}

test "what a line begins with goes by the order of its fields in the file" {
  expect clean_header("~V\nVERS. 1.2 :\n~W\n- STEP: 0.5").contains(" ORIG_- . 0.5 : STEP")
  expect clean_header("~W\n- 0.5 : STEP").contains(" - . 0.5 : STEP")
}

test "the clean file has one step, wherever the old one was declared and however it's punctuated" (
  before: Marks,
  between: Marks,
  after: Marks,
) {
  lead = lead_of(before)
  for name in ["STEP", "step", "{lead}STEP"] {
    line = "{name}{spelled(between)}0.5{spelled(after)}"
    for head in heads + ["", "~O", "~Log_Parameter", "~W\nSTEP.M 0.5 :"] {
      for (rows, step) in [("1\n1.5\n3", "0"), ("3\n2\n1", "1")] {
        clean = read("{head}\n{line}\n~C\nDEPT.M :\n~A\n{rows}").write()
        expect step_lines(clean) == ["STEP .M {step} : STEP"]
        expect read(clean).write() == clean
      }
    }
  }
}

test "an item in ~V or ~P stays in its section, whatever its name and its punctuation" (
  between: Marks,
  after: Marks,
) {
  title = each("~V", "~P")
  for name in ["STRT", "stop", "Step", "STEP SIZE", "STOPS", "ORIG_STEP", "BHT"] {
    line = "{name}{spelled(between)}4{spelled(after)}"
    log = read("{title}\n{line}\n{line}\n~C\nDEPT.M :\n~A\n1\n2\n")
    again = read(log.write())
    expect again.findings().is_empty() and again.write() == log.write()

    // The clean file's ~V begins with its own VERS and WRAP.
    (declared, written) = if title == "~V" {
      (log.header.version[..], again.header.version[2..])
    } else {
      (log.header.parameters[..], again.header.parameters[..])
    }

    expect declared.size == 2 and written.size == 2
    for at, own in declared {
      mnemonic = written[at].mnemonic
      is_range = ["STRT", "STOP", "STEP"].any(word => own.is_named(word))
      expect mnemonic == concat(["ORIG_", own.mnemonic])
        or mnemonic == own.mnemonic and not is_range
      expect written[at] == Item { ..own, mnemonic, description: own.description.replace(":", ";") }
    }
  }
}

const null_lines = "~P\nNULL. -9999 :\n~O\nNull value = -9999\nNull readings were checked"

test "other lines that give the old marker are renamed" {
  log = read(with_lines(file_with_rows(usual_rows), null_lines))
  clean = log.write_with_marker("-999.25")
  expect squeezed(clean).contains(
    "/~Parameter/ORIG_NULL . -9999 :/~Other/ORIG_Null value = -9999/Null readings were checked/~A"
  )
  expect read(clean).findings().is_empty()
}

test "nothing is renamed for another spelling of the log's own marker" {
  log = read(with_lines(file_with_rows(usual_rows), null_lines))
  clean = squeezed(log.write_with_marker("-9999.00"))
  expect clean.contains("/NULL . -9999.00 : NULL VALUE/") and not clean.contains("ORIG_")
  expect clean.ends_with("/100.5 -9999.00 2.2/101.0 30 -9999.00")
  expect log.write_with_marker("-9999") == log.write()
}

// Whether this line is renamed, in a log whose own marker gives way to -999.25.
fn is_renamed(own: Str, title: Str, line: Str) -> Bool {
  log = read("~C\nDEPT.M :\nGR. :\n~W\nNULL. {own} :\n{title}\n{line}\n~A\n1 7\n2 {own}\n")
  clean = log.write_with_marker("-999.25")
  expect read(clean).curve(0) == log.curve(0)
  clean.contains("ORIG_")
}

test is_renamed {
  "-9999", "~V", "null.-9.999E3"                      => true
  "-9999", "", "NULL VALUE. -9999.0 :"                => true
  "-9999", "~P", "NULL_GR. -9999 :"                   => true
  "-9999", "~P", "NULL. NULL VALUE : -9999"           => true
  "-9999", "~O", "(Null) was -9999, from 1986."       => true
  "-9999", "~O", "NULL2.-9999"                        => true
  "-9999", "~Tops", "NULL VALUE.-9999."               => true
  ".5", "~P", "NULL. : .5"                            => true
  ".5", "~O", "Null value=.50"                        => true
  "NaN", "~P", "NULL. nan :"                          => true
  "N/A", "~O", "Null value is \"N/A\"."               => true
  "***", "~O", "NULL***"                              => true
  "NULL", "~P", "NULL. null :"                        => true
  "1E30", "", ". NULL VALUE : 1E30\n~V\nVERS. 1.2 :"  => true
  "-9999", "", "NULL. -9999 :"                        => false
  "-9999", "~P", "NULL. :"                            => false
  "-9999", "~O", "Null isn't 9999, -99999 or -9999.5" => false
  "-9999", "~O", "Nulls are -9999"                    => false
  "-9999", "~O", "The null is -9999"                  => false
  "-9999", "~Null -9999", ""                          => false
  ".5", "~O", "Null values: 5"                        => false
  "NaN", "~O", "Null during maintenance"              => false
  "***", "~O", "Null isn't *****"                     => false
  "NULL", "~O", "Null readings were checked"          => false
}

test "a curve that's named NULL keeps its name" {
  log = read(file_with_rows(usual_rows).replace("GR.GAPI :", "NULL. -9999 :"))
  expect not log.write_with_marker("-999.25").contains("ORIG_")
}

test "the old marker of a log with no NULL is -999.25" {
  clean = read("~O\nNULL. -999.25 :\n~C\nDEPT.M :\n~A\n1\n").write_with_marker("-9999")
  expect read(clean).header().other == ["ORIG_NULL. -999.25 :".bytes]
}

test "no NULL line keeps the old marker once another is chosen, however it's punctuated" (
  before: Marks,
  between: Marks,
  after: Marks,
) {
  lead = lead_of(before)
  for own in ["-9999", "-999.75", " .5", " 1E30", " NaN "] {
    line = "{lead}NULL{spelled(between)}{own}{spelled(after)}"
    for head in heads + ["", "~O", "~Log_Parameter"] {
      log = read(file_declaring(head, "{line}\n~P\nNULL. {own} :", own)) catch _ { continue }
      clean = log.write_with_marker("-1")
      expect has_one_gap(read(clean))
      for written in clean.utf8_lossy().lines() {
        if written.contains(own.trim()) { expect written.starts_with("ORIG_") }
      }
    }
  }
}

test "a remark is renamed if it would get the written file refused" {
  (run, prefix) = each((10, "ORIG_"), (7, ""))
  log = read(with_lines(file_with_rows(usual_rows), "~O\nNull was -999.25 in run {run}"))
  clean = log.write_with_marker("-999.25")
  expect squeezed(clean).contains("/~Other/{prefix}Null was -999.25 in run {run}/")
  expect read(clean).curve(0) == log.curve(0)
}

test "only a kept reading gets a remark renamed, in any spelling, and a depth doesn't" {
  (run, pass, depth) = ("in run 20", "in pass 20.0", "below 100.5")
  was = "Null was -999.25"
  (second_row, prefix) = each(("100.5 20 2.2", "ORIG_"), ("100.5 20", ""))
  file = file_with_rows("100.0 10 2.0/{second_row}/101.0 30 2.3/")
  log = salvage(with_lines(file, "~O\n{was} {run}\n{was} {pass}\n{was} {depth}"))
  expect log.losses().is_empty() == (prefix == "ORIG_")

  clean = log.write_with_marker("-999.25")
  expect squeezed(clean).contains("/~Other/{prefix}{was} {run}/{prefix}{was} {pass}/{was} {depth}/")
  expect read(clean).curve(0) == log.curve(0)
}

test "a title that would get the written file refused is renamed, and is still a title" {
  log = read(with_lines(file_with_rows(usual_rows), "~Null was -999.25 in run 10\nARAB 7"))
  expect squeezed(log.write_with_marker("-999.25"))
    .contains("/~ORIG_Null was -999.25 in run 10/ARAB 7/~A")
}

table Word | spelling: Str {
  own      | "OWN"
  chosen   | "-999.25"
  reading  | "10"
  fraction | ".5"
  unused   | "7"
  dot      | "."
  colon    | ":"
  value    | "value"
}

type Words = List<Word> where it.size <= 4

test "a written file reads back with the same curves, whatever a line says about NULL" (
  words: Words,
) {
  for own in ["-9999", "NaN"] {
    rest = words.map(word => word.spelling.replace("OWN", own)).join(" ")
    for above in ["", "~O\n", "~Tops\n", "~", "~V\n", "~P\n", "~V\nVERS. 1.2 :\n~W\n"] {
      for start in ["Null", "Null was -999.25", "2 NULL.", "NULL2."] {
        file =
          "{above}{start} {rest}\n~C\nDEPT.M :\nGR. :\n~P\nNULL. {own} :\n~A\n1 10\n2 {own}\n3 .5\n"
        log = read(file) catch _ { continue }
        for clean in [log.write(), log.write_with_marker("-999.25")] {
          expect read(clean).curve(0) == log.curve(0)
        }
      }
    }
  }
}

test "a line is renamed only once, even if the marker is changed and then changed back" {
  lines = "~P\nNULL. -999.25 :\nBHT.DEGC -999.25 :\nSTEP SIZE.M 4 :\n~O\nNull value = -999.25"
  first = read(with_lines(Head {}.file(plain_rows), lines)).write_with_marker("-9999")
  second = read(first).write_with_marker("-999.25")
  for (clean, null) in [(first, "-9999"), (second, "-999.25")] {
    parameters = "ORIG_NULL . -999.25 :/BHT .DEGC {null} :/ORIG_STEP SIZE .M 4 :"
    expect squeezed(clean).contains("/~Parameter/{parameters}/~Other/ORIG_Null value = -999.25/~A")
    expect not clean.contains("ORIG_ORIG_")
  }
}
