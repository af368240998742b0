// Reads and writes well logs in the LAS format.

// A panic would end the loader's process, whatever file had caused it.
must not panic

import ./src/choice
import ./src/losses { Loss, accounts_for_each_line }
import ./src/depth { has_units }
import ./src/findings { Finding, reports_possible_marker, reports_range }
import ./src/grid { Curve, Grid, Range, are_gaps_of, true_step }
import ./src/header { Header }
import ./src/hidden_damage { shows_lost_lines }
import ./src/marker { Marker }
import ./src/number
import ./src/outline { Outline }
import ./src/problem { Problem }
import ./src/records
import ./src/recovery { explains_every_gap, keeps_no_zero_byte, makes_nothing_up }
import ./src/remarks
import ./src/rows { Row, are_rows_of }
import ./src/sections { data_lines, lines_below_title }
import ./src/strays { is_line_of_values }
import ./src/writer

// A well log that has been read. It keeps nothing that points into the file.
pub type Log {
  header: Header,
  grid: Grid,
  findings: List<Finding>,
  losses: List<Loss>,
  file_rows: ProofOnly<List<Row>>,
}
  claim @grid.curve_count == @header.curves.size
  claim @header.is_tidy()
  // The grid has the file's rows, each whole, in increasing depth.
  claim is_permutation(@grid.rows, @file_rows)
  claim reports_range(@findings, @header, @file_rows)
  claim reports_possible_marker(@findings, @file_rows)
  claim marker.is_declared_by(@grid.marker, @header.declaring_items())

// Reads the bytes of one file, in LAS 1.2 or 2.0.
export fn read(file: [u8]) -> Log fails Problem {
  // The rows have every value between the ~A title and the next title, and nothing else.
  claim if succeeds {
    are_rows_of(result.file_rows, data_lines(file), result.grid.marker)
  }

  claim if succeeds and not result.header.is_wrapped() {
    every line in data_lines(file) {
      records.values_in(line).size == result.header.curves.size + 1
    }
  }

  // No line of numbers below the ~A title is left out of those.
  claim if succeeds {
    every at, line in lines_below_title(file) {
      if is_line_of_values(line, result.grid.marker) { at < data_lines(file).size }
    }
  }

  claim if succeeds { not shows_lost_lines(result.header, result.file_rows) }

  outline = Outline.parse(file)
  declared = outline.header
  null = outline.marker
  in_file_order = rows.parse(outline.parts.rows, declared.curves.size, declared.is_wrapped(), null)
  if in_file_order.is_empty() { fail Problem { line: none, reason: :no_rows } }
  remarks.check(outline.remarks(), null, in_file_order)
  if not outline.is_marker_declared
      and in_file_order.first_where(row => row.has_gap()) is some(row) {
    fail Problem { line: row.line, reason: :undeclared_marker }
  }

  hidden_damage.check(outline, in_file_order)
  Log(outline, in_file_order, [])
}

// Reads a file as `read` does, or if that refuses it, keeps its sound rows. Look at the log's
// `losses` for what was left out. A refusal has the problem that `read` gives.
export fn salvage(file: [u8]) -> Log fails Problem {
  claim if read(file) succeeds {
    succeeds and identical(result, read(file)) and result.losses.size == 0
  }

  claim if fails Problem(own) { read(file) fails Problem(first) and own == first }

  // Each reading is spelled as in its row's lines, and each gap is the marker or a listed loss.
  claim if succeeds and read(file) fails {
    lines = sections.split(file).rows
    makes_nothing_up(result.file_rows, lines, result.grid.marker)
      and explains_every_gap(result.losses, result.file_rows, lines, result.grid.marker)
  }

  // Each data line is in just one kept row or dropped run.
  claim if succeeds and read(file) fails {
    accounts_for_each_line(result.file_rows, result.losses, sections.split(file).rows)
  }

  // Zeros may have overwritten line ends, so no row is kept from lines that have one.
  claim if succeeds and read(file) fails {
    keeps_no_zero_byte(result.file_rows, sections.split(file).rows)
  }

  read(file) catch problem {
    outline = Outline.parse(file)
    recovered = recovery.recover(outline) else fail problem
    Log(outline, take recovered.rows, take recovered.losses)
  }
}

fn Log.new(outline: Outline, take in_file_order: List<Row>, take lost: List<Loss>) -> Log {
  proved require outline.header.is_tidy()
  proved require marker.is_declared_by(outline.marker, outline.header.declaring_items())
  proved require in_file_order.size > 0
    and every row in in_file_order { rows.fits(row, outline.header.curves.size, outline.marker) }

  null = outline.marker
  var found = findings.check_range(outline.header, in_file_order)
  if findings.check_possible_marker(in_file_order, null) is some(doubt) { found.push(doubt) }
  spec file_rows = in_file_order
  grid = Grid(in_file_order, outline.header.curves.size, null)
  if findings.check_repeats(grid.rows) is some(repeat) { found.push(repeat) }
  if not outline.is_marker_declared { found.push(Finding { kind: :no_marker }) }
  Log {
    header: outline.header,
    grid,
    findings: found,
    losses: lost,
    file_rows: proof_only(file_rows),
  }
}

// Returns a copy of the header, as the file declared it.
export fn Log.header(self) -> Header { @header }

// Returns the ways in which the header and the rows disagree, with at most one of each kind. They
// belong to the log, so don't free them.
export fn Log.findings(self) -> [Finding] {
  claim reports_range(result, @header, @file_rows)
  claim reports_possible_marker(result, @file_rows)

  @findings
}

// Returns all that `salvage` left out, in the file's order. They belong to the log, so don't free
// them.
export fn Log.losses(self) -> [Loss] { @losses }

// Returns the start, stop and step that `write` declares. Its text points into the log.
export fn Log.range(self) -> Range {
  spec sorted = @grid.rows

  claim result.start == sorted[0].depth.text and result.stop == sorted[sorted.size - 1].depth.text
  claim has_units(result.step, true_step(sorted))

  @grid.range()
}

// Returns the curve at this index in the header's `curves`, or none if there isn't one. Its text
// points into the log, so keep the log for as long as you use it.
export fn Log.curve(self, index: Int) -> Curve? {
  claim (result is not none) == (0 <= index < @header.curves.size)

  // Each sample is one row's depth, with that row's reading for this curve.
  claim if result is some(curve) {
    curve.samples.size == @grid.rows.size and every at, row in @grid.rows {
      curve.samples[at].depth == row.depth.text and curve.samples[at].reading == row.readings[index]
    }
  }

  claim if result is some(curve) { are_gaps_of(curve.gaps, curve.samples) }

  // No number that the header declares as NULL is handed out as a measurement, in any spelling.
  claim if result is some(curve) {
    every null in @header.declaring_items() {
      if null.is_named("NULL") and number.number_in(null.value) is some(value) {
        every sample in curve.samples {
          if sample.reading is some(text) { not number.spells(text, value) }
        }
      }
    }
  }

  if 0 <= index < @header.curves.size { @grid.curve(index) } else { none }
}

// Returns a clean file: LAS 2.0, with one line for each row, in increasing depth. If the log has
// losses, a last line in ~O counts them.
export fn Log.write(self) -> List<u8> {
  claim writer.has_rows(result, @grid, @grid.marker.text)
  claim writer.has_range(result, @header, @header.depth_unit(), @range(), @grid.marker.text)

  @clean_file(@grid.marker)
}

// Returns the clean file with this marker as its NULL, in every gap, and for each header value that
// was the old marker's number. The marker has to be one number of at most 24 characters, whose
// value no depth or reading of the log has.
export fn Log.write_with_marker(self, null: [u8]) -> List<u8> fails Problem {
  // NULL and every gap are the marker as it was given, and the rows and the range are as usual.
  claim if succeeds { writer.has_rows(result, @grid, null) }
  claim if succeeds {
    writer.has_range(result, @header, @header.depth_unit(), @range(), null)
  }

  // Whoever reads the file can't take a depth or a measurement for a gap.
  claim if succeeds {
    number.number_in(null) is some(value) and every row in @grid.rows {
      not number.spells(row.depth.text, value) and every reading in row.readings {
        if reading is some(text) { not number.spells(text, value) }
      }
    }
  }

  claim succeeds == (marker.may_be_chosen(null) and not choice.is_in_use(null, @grid.rows))

  @clean_file(choice.marker_for(@grid, null))
}

fn Log.clean_file(self, null: Marker) -> List<u8> {
  claim writer.has_rows(result, @grid, null.text)
  claim writer.has_range(result, @header, @header.depth_unit(), @range(), null.text)

  if @losses.is_empty() { return writer.write(@header, @grid, null) }
  writer.write(Header { ..@header, other: @header.other + [losses.summary(@losses)] }, @grid, null)
}

// Returns the float that's nearest to a depth, a reading or a header's value. Returns none if it
// isn't a number, or is too large for a float. It takes bytes, since a header needn't be UTF-8.
export fn nearest_float(number: [u8]) -> F64? {
  value = try number.to_float()
  if value.is_finite() { value } else { none }
}

// Says what's wrong, in English.
export fn problem_message(problem: Problem) -> Text { "{problem}" }

// Says what was found, in English.
export fn finding_message(finding: Finding) -> Text { "{finding}" }

// Says what was lost, in English.
export fn loss_message(loss: Loss) -> Text { "{loss}" }
