// Finding the marker that ~V, ~W or ~P declares, and what becomes of -999.25 under another or none.

import ../las { read }
import ../src/problem { Problem }
import ./answers { curve_at, findings_in, first_curve, has_one_gap, verdict }
import ./files { Head, file_declaring, file_with, heads, null_line, plain_rows }
import ./punctuation { Marks, Piece, lead_of, line_of, spelled }

test "only the declared marker is a gap" {
  log = read(file_with("NULL. -9999 :", "1 -999.25/2 -9999.0"))
  expect first_curve(log) == "1=-999.25 2=_"
}

test "a marker that's declared among the parameters still counts" {
  log = read(file_with("~P\nNULL. -9999 :", "1 5/2 -9999"))
  expect first_curve(log) == "1=5 2=_"
  expect first_curve(read(log.write())) == "1=5 2=_"
}

test "the marker is found in each of the usual ways to punctuate its line" {
  name = each("NULL", "null ")
  dot = each(".", ". ", ".M ", ". :", " ", "\t", ":", ": ", "=", " = ", ", ")
  for marker in ["-9999", "-9999.", "-999.75", "999.75", "-1e30"] {
    for end in ["", ":", " : NULL VALUE", " :No data.", " : Since 1986 : see note 1.2"] {
      if dot == ". :" and not end.is_empty() { continue }
      for head in heads {
        expect has_one_gap(read(file_declaring(head, "{name}{dot}{marker}{end}", marker)))
      }
    }
  }
}

// The marker's line is refused only as a line, and never through a row that it failed to match.
fn expect_found_or_refused(line: Str, marker: Str) {
  for head in heads + ["", "~O", "~W\n{null_line}\n~Log_Parameter"] {
    log = read(file_declaring(head, line, marker)) catch problem {
      expect problem.reason is :unreadable_marker | :doubtful_marker
      continue
    }

    expect has_one_gap(log) and has_one_gap(read(log.write()))
  }
}

test "in LAS 1.2, a marker that follows its description isn't overlooked" {
  expect_found_or_refused(", NULL: VALUE -9999", "-9999")
}

test "the marker is found or the file is refused, however its line is punctuated" (
  before: Marks,
  between: Marks,
  after: Marks,
) {
  lead = lead_of(before)
  for marker in ["-9999", "-999.75", " 999.75"] {
    expect_found_or_refused("NULL{spelled(between)}{marker}{spelled(after)}", marker)
    expect_found_or_refused("{lead}NULL{spelled(between)}{marker}{spelled(after)}", marker)
  }
}

test "a numbered NULL among the items is still in doubt" {
  file = Head {}.file(plain_rows).replace(null_line, "1 NULL. -9999 :")
  expect verdict(file) == "doubtful_marker"
}

test "a NULL line that's left blank declares nothing, however it's punctuated" (marks: Marks) {
  // A unit or a slash could be a marker that's a word.
  rest = spelled(marks.filter(mark => mark is not :unit | :slash))
  for head in heads {
    expect read(file_declaring(head, "NULL{rest}", "-999.25")) fails Problem {
      reason: :undeclared_marker | :unreadable_marker,
      ..,
    }
  }
}

test "NULL's description doesn't override NaN, though it may follow a label" {
  (line, gap) = each(("NaN : 10", "NaN"), ("NaN : IEEE 754", "NaN"), ("MISSING : -9999", "-9999"))
  file = Head {}.file("100.0 10 2.0/100.5 {gap} 2.2/101.0 30 2.3/")
  log = read(file.replace(null_line, "NULL. {line}"))
  expect first_curve(log) == "100.0=10 100.5=_ 101.0=30" and log.findings().is_empty()
  expect read(log.write()).header().well_value("NULL") == gap
}

test "when NULL is NaN, a log is the same whatever the description says" (pieces: List<Piece>) {
  description = line_of(pieces)
  for head in heads {
    for declaration in ["NULL. NaN", "null.M nan", "NULL NAN"] {
      for tail in [description, "75", "-999"] {
        log = read(file_declaring(head, "{declaration} : {tail}", "NaN"))
        expect has_one_gap(log) and has_one_gap(read(log.write()))
        expect has_one_gap(read(log.write_with_marker("-1")))
      }
    }
  }
}

test "with no declared marker, the customary one is neither a gap nor a measurement" {
  expect first_curve(read(file_with("", "1 5"))) == "1=5"
  expect read(file_with("", "1 5/2 -999.25")) fails Problem {
    line: 11,
    reason: :undeclared_marker,
    ..,
  }
}

test "under another marker, -999.25 is a measurement and is reported" {
  data = "100.0 -9999 2.1/100.5 20 -999.2500/101.0 -999.25 2.3/"
  (null, first) = each(("-9999", "_"), ("UNKNOWN", "-9999"))
  file = Head { null }.file(data)
  expect first_curve(read(file)) == "100.0={first} 100.5=20 101.0=-999.25"
  expect curve_at(read(file), 1) == "100.0=2.1 100.5=-999.2500 101.0=2.3"
  expect findings_in(file) == "line 15: -999.25 may be an undeclared marker, though NULL is {null}"

  expect findings_in(Head { null: "-999.250" }.file(data)) == ""
}

fn doubted_lines(data: Str) -> List<Int> {
  log = read(Head { null: "-9999" }.file(data))
  doubts = log.findings().filter(finding => finding.kind is :possible_marker)
  doubts.filter_map(finding => finding.line)
}

test doubted_lines {
  "3 7 7/2 -9.9925E2 7/1 7 -999.25/"         => [15]
  "1 7 -099925e-2/"                          => [14]
  "-999.25 999.25 -999.2500000000000000001/" => []
}
