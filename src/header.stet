// All that a file says apart from its rows.

import ./depth { StepBounds, parse_units, step_bounds }
import ./item { FieldOrder, Item }
import ./number { is_number }
import ./problem { Problem }
import ./sections { Line, Sections, is_header_line, is_one_line }

pub data Header {
  version: List<Item>,
  well: List<Item>,
  // The first item of the ~C section, which the other curves are measured against.
  depth: Item,
  curves: List<Item>,
  parameters: List<Item>,
  // The lines of the ~O section, and any text before the first section.
  other: List<List<u8>>,
  // The lines of the sections that LAS doesn't define, with their titles.
  custom: List<List<u8>>,
}

// Nothing in the header can break a line of the clean file, or begin its data too soon.
pub spec fn Header.is_tidy(self) -> Bool {
  (every item in @version { item.is_tidy() })
    and (every item in @well { item.is_tidy() })
    and @depth.is_tidy()
    and (every item in @curves { item.is_tidy() })
    and (every item in @parameters { item.is_tidy() })
    and (every line in @other { is_header_line(line) })
    and every line in @custom { is_header_line(line) }
}

pub fn parse(sections: Sections) -> Header {
  claim if succeeds and sections.has_tidy_lines() { result.is_tidy() }

  version = sections.version.map(line => item.parse(line.text))
  check_version(version)
  order = well_order(version)
  depth = sections.curves.first() else fail Problem { line: none, reason: :no_curves }

  Header {
    version,
    well: sections.well.map(line => match order {
      :value_first => item.parse(line.text)
      :description_first => item.parse_old_well(line.text)
    }),
    depth: item.parse_curve(depth.text),
    curves: sections.curves[1..].map(line => item.parse_curve(line.text)),
    parameters: sections.parameters.map(line => item.parse(line.text)),
    other: texts_of(sections.other),
    custom: texts_of(sections.custom),
  }
}

// Whether a row may run over several lines.
pub fn Header.is_wrapped(self) -> Bool {
  setting(@version, "WRAP") is some(word) and word.starts_with_no_case_ascii("Y")
}

// Returns the first item in ~W that has this name.
pub fn Header.well_item(self, name: Str) -> read Item? {
  from self

  @well.first_where(each_item => each_item.is_named(name))
}

pub fn Header.well_value(self, name: Str) -> Str? {
  from self

  (try @well_item(name)).value.utf8()
}

// Returns the first STOP in ~W, counted as depths are.
pub fn Header.stop(self) -> i128? { parse_units(try @well_value("STOP")) }

// Returns the first STEP in ~W, counted as depths are.
pub fn Header.step(self) -> i128? { parse_units(try @well_value("STEP")) }

// Returns the distances that are in step, or none if that STEP gives nothing to go by.
pub fn Header.step_bounds(self) -> StepBounds? { step_bounds(try @well_value("STEP")) }

// The items that may declare the range or the marker. LAS puts those in ~W, but not every file
// does.
pub spec fn Header.declaring_items(self) -> [Item] { @well + @version + @parameters }

pub fn Header.declarations(self) -> List<Item> {
  claim result == @declaring_items()

  @well + @version + @parameters
}

// The units that the declared starts, stops and steps have, with those in ~W first.
pub fn Header.range_units(self) -> List<List<u8>> {
  claim if @is_tidy() {
    every unit in result { is_one_line(unit) }
  }

  range = @declarations().filter(each_item => item.is_range_name(each_item.mnemonic))
  range.map(each_item => each_item.unit).filter(unit => is_unit(unit))
}

// If the depth curve has no unit, it's the first that the declared range gives.
pub fn Header.depth_unit(self) -> List<u8> {
  claim if @is_tidy() { is_one_line(result) }

  if not @depth.unit.is_empty() { return @depth.unit }
  @range_units().first() else []
}

// In `STEP.0.5 M`, the value stands where the unit would.
fn is_unit(field: [u8]) -> Bool { not field.is_empty() and not is_number(field.utf8_lossy()) }

// A file that gives no version is read as LAS 2.0. Version 3 lays out its data in other ways.
fn check_version(version: [Item]) {
  if major_version(version) is some(major) and major is not '1' | '2' {
    fail Problem { line: none, reason: :unsupported_version }
  }
}

// The order of the fields in ~W, given the items of ~V. LAS 1.2 puts the description first.
pub fn well_order(version: [Item]) -> FieldOrder {
  if major_version(version) == '1' { :description_first } else { :value_first }
}

fn major_version(version: [Item]) -> u8? {
  (try setting(version, "VERS")).first_where(byte => byte.is_digit())
}

fn setting(items: [Item], name: Str) -> [u8]? {
  from items

  (try items.first_where(item => item.is_named(name))).value_or_unit()
}

fn texts_of(lines: [Line]) -> List<List<u8>> { lines.map(line => copy line.text) }
