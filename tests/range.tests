// The start, the stop, the step and their unit: as they're checked, and as they're written.

import ../las { read }
import ./answers { clean_header, findings_in }
import ./files { file_with, null_line }

// The rows begin on line 13.
fn range_findings(start: Str, stop: Str, step: Str, depths: Str) -> Text {
  well = "STRT.M {start} :\nSTOP.M {stop} :\nSTEP.M {step} :\n{null_line}"
  findings_in(file_with(well, depths.words().map(depth => "{depth} 7").join("/")))
}

test range_findings {
  "0.10", "3e-1", ".1", "0.1 0.2 0.3" => ""
  "3", "1", "-1", "3 2 1"             => ""
  "1", "4", "0", "1 2 4"              => ""
  "1", "3", "0", "1 2 3"              => ""
  "1", "1", "0.5", "1"                => ""
  "0", "3", "1", "1 2 3"              => "line 13: STRT is 0, but the first depth is 1"
  "top", "3", "1", "1 2 3"            => "line 13: STRT is top, but the first depth is 1"
  "1", "", "1", "1 2 3"               => "line 15: STOP is not declared, but the last depth is 3"
  "3", "1", "1", "3 2 1"              => "line 14: STEP is 1, but the step to this depth is -1"
  "1", "4", "1", "1 2 2.9999 4"       => "line 15: STEP is 1, but the step to this depth is 0.9999"
  "1", "2", "0", "1 3 2"              => "line 15: depth 2 is out of order"
  "1", "2", "0", "1 1.0 2"            => "line 14: depth 1.0 is repeated"
}

test "every start, stop and step is checked, even a second one or one outside the well section" {
  well = "STRT.M 1 :\nSTOP.M 3 :\nSTEP.M 1 :\n{null_line}{each("\n", "\n~P\n")}"
  expect findings_in(file_with("{well}STRT. 1.0 :\nSTOP. 3.0 :\nSTEP. 0 :", "1 7/2 7/3 7")) == ""

  log = read(file_with("{well}STRT. 0 :\nSTOP. 4 :\nSTEP. 2 :", "1 7/2 7/3 7"))
  expect log.findings().map(finding => "{finding.kind.name} {finding.declared}")
    == ["start_differs 0", "stop_differs 4", "step_differs 2"]
}

test "an empty well section is reported, and the rows are still read" {
  kinds = read(file_with("", "1 7/2 8")).findings().map(finding => finding.kind)
  expect kinds == [:start_differs, :stop_differs, :step_differs, :no_marker]
}

test "a range whose numbers touch their dots or units is still read" {
  unit = each("", "M")
  well = "STRT.{unit}1.0 :\nSTOP.{unit}3.0 :\nSTEP.{unit}1.0 :\n{null_line}"
  expect findings_in(file_with(well, "1 7/2 7/3 7")) == ""
  expect clean_header("~W\nSTEP.M0.5 :").contains("STEP .M 0 :")
}

test "a declared range is checked by its value, however it's spaced" (start: i16, is_true: Bool) {
  (first, last) = ("{start}.25", "{Int(start) + if start < 0 { -2 } else { 2 }}.25")
  step = if start < 0 { "-2" } else { "2" }
  exponent = if is_true { each("", "E+00") } else { each("1", "E1") }
  for unit in ["", "M", "ft"] {
    for space in ["", " ", "\t"] {
      for end in ["", ":", " : Since 1986"] {
        items = [("STRT", first), ("STOP", last), ("STEP", step + ".0")]
        well = items.map(((name, value)) => "{name}.{unit}{space}{value}{exponent}{end}\n").join("")
        log = read("~W\n{well}{null_line}\n~C\nDEPT. :\n~A\n{first}\n{last}")
        kinds = log.findings().map(finding => finding.kind.name).join(" ")
        expect kinds == if is_true { "" } else { "start_differs stop_differs step_differs" }
        expect read(log.write()).header().depth.unit == unit.bytes
      }
    }
  }
}

fn written_step(depths: Str) -> Text {
  log = read(file_with(null_line, depths.words().map(depth => "{depth} 7").join("/")))
  clean = read(log.write()).header()
  clean.well_item("STEP")?.value.utf8_lossy() else "missing"
}

test written_step {
  "0.3 0.2 0.1"                  => "0.1"
  "1000.1524 1000 1000.3048"     => "0.1524"
  "-1 0 1.00 2e0"                => "1"
  "1 2 3 5"                      => "0"
  "1 2 2.9 4"                    => "0"
  "1 2 3.0000000000000000000001" => "0"
  "1 2 2 3"                      => "0"
  "1"                            => "0"
}

test "a range in another unit is reported, but not another spelling of the same one" {
  rest = "STOP. 1 :\nSTEP.M 0 :\n{null_line}"
  expect findings_in(file_with("STRT.metres 1 :\n{rest}", "1 7")) == ""
  expect findings_in(file_with("STRT.FT 1 :\n{rest}", "1 7"))
    == "the range is in FT, but the depths are in M"
}

test "the clean file has the depth curve's unit, or else the declared range's" {
  (depth_unit, written) = each(("FT", "FT"), ("", "F"))
  log = read("~W\nSTRT.F 1 :\nSTOP.F 1 :\n{null_line}\n~C\nDEPT.{depth_unit} :\n~A\n1")
  expect log.findings().is_empty()

  clean = read(log.write()).header()
  expect clean.depth.unit == written.bytes and (try clean.well_item("STEP")).unit == written.bytes
}

test "a range's unit counts outside the well section too" {
  range = "~P\nSTRT.FT 1 :\nSTOP.FT 1 :\nSTEP.FT 0 :\n{null_line}"
  expect findings_in(file_with(range, "1 7")) == "the range is in FT, but the depths are in M"
  expect clean_header(range).contains("DEPT .FT")
}

test "a step that stands where its unit would isn't written as the depths' unit" {
  expect clean_header("~W\nSTEP.0.5 :") == clean_header("")
  expect clean_header("~W\nSTEP..1IN 5 :").contains("STEP ..1IN 0 :")
}

table RangeName | spelling: Str {
  start         | "STRT"
  stop          | "STOP"
  step          | "step"
}

table Unit | spelling: Str {
  blank    | ""
  metres   | "M"
  feet     | "FT"
}

data RangeLine { name: RangeName, unit: Unit }

fn range_section(title: Str, lines: [RangeLine]) -> Text {
  "{title}\n" + lines.map(line => "{line.name.spelling}.{line.unit.spelling} 1 :\n").join("")
}

test "the depths get a declared unit, and any other is reported, wherever it's declared" (
  version: List<RangeLine>,
  well: List<RangeLine>,
  parameters: List<RangeLine>,
  own: Unit,
) {
  head = range_section("~V", version) + range_section("~W", well) + range_section("~P", parameters)
  log = read("{head}~C\nDEPT.{own.spelling} :\n~A\n1")
  all = [own] + (well + version + parameters).map(line => line.unit)
  units = all.filter(unit => unit is not :blank)

  written = read(log.write()).header().depth.unit
  if units.is_empty() {
    expect written.is_empty()
  } else {
    expect units.any(unit => written == unit.spelling.bytes)
  }

  expect own is :blank or written == own.spelling.bytes
  expect log.findings().any(finding => finding.kind is :unit_differs)
    == (units.has(:metres) and units.has(:feet))
}
