// A log's rows in increasing depth, and the curves that run down them.

import ./depth { format_units, has_units }
import ./marker { Marker }
import ./rows { Row, distance_to, fits }

pub type Grid {
  pub readonly rows: List<Row>,
  pub readonly curve_count: Size,
  pub readonly marker: Marker,
}
  claim @rows.size > 0
  claim every row in @rows { fits(row, @curve_count, @marker) }
  claim every at in 1..@rows.size { @rows[at - 1].depth.units <= @rows[at].depth.units }

// Rows at the same depth stay in the order that they came in.
pub fn Grid.new(take rows: List<Row>, curve_count: Size, marker: Marker) -> Grid {
  proved require rows.size > 0 and every row in rows { fits(row, curve_count, marker) }

  // Rows move whole, and none is lost or added.
  claim is_permutation(result.rows, old rows)
  claim result.curve_count == curve_count and identical(result.marker, marker)

  rows.sort_with((a, b) => a.depth.units < b.depth.units)
  Grid { rows, curve_count, marker }
}

// The depths that a log really covers. The step is "0" unless every pair of neighbors has it.
pub data Range { start: Str, stop: Str, step: Text }

pub fn Grid.range(self) -> Range {
  claim result.start == @rows[0].depth.text and result.stop == @rows[@rows.size - 1].depth.text
  claim result.step == format_units(@regular_step())
  claim has_units(result.step, true_step(@rows))

  Range {
    start: @rows[0].depth.text,
    stop: @rows[@rows.size - 1].depth.text,
    step: format_units(@regular_step()),
  }
}

spec fn has_step(rows: [Row], step: Int) -> Bool {
  every at in 1..rows.size { rows[at].depth.units - rows[at - 1].depth.units == step }
}

// The distance between every pair of neighboring depths, or 0 if they don't all have the same one.
pub spec fn true_step(rows: [Row]) -> Int {
  if rows.size < 2 { return 0 }
  first = rows[1].depth.units - rows[0].depth.units
  if has_step(rows, first) { first } else { 0 }
}

// Returns 0 if there's no regular step, as LAS does.
fn Grid.regular_step(self) -> i128 {
  // A step is given exactly when every pair of neighbors has it.
  claim if result != 0 { @rows.size > 1 and has_step(@rows, result) }
  claim every step: i128 {
    if @rows.size > 1 and has_step(@rows, step) { result == step }
  }

  // Someone who works out the depths from the start and the step gets every one right.
  claim result >= 0
  claim if result != 0 {
    every at in 0..@rows.size { @rows[at].depth.units == @rows[0].depth.units + at * result }
  }

  if @rows.size < 2 { return 0 }
  step = distance_to(@rows, 1)
  for at in 2..@rows.size {
    if distance_to(@rows, at) != step { return 0 }
  }

  step
}

// One curve at one depth. Both are decimal numbers as the file spells them, such as "45.10" or
// "-1.5E-03". There's no reading where the file has the missing-value marker.
pub data Sample { depth: Str, reading: Str? }

// A run of samples that have no reading, from the index `start` up to but not including `end`.
pub data Gap { start: Int, end: Int }

// The samples are in increasing depth, and every curve of a log has the same depths.
pub data Curve { samples: List<Sample>, gaps: List<Gap> }

pub fn Grid.curve(self, index: Size) -> Curve {
  require index < @curve_count

  // Each sample is one row's depth, with that same row's reading.
  claim result.samples.size == @rows.size
  claim every at, sample in result.samples {
    sample.depth == @rows[at].depth.text and sample.reading == @rows[at].readings[index]
  }

  // The marker is never handed out as a measurement.
  claim every sample in result.samples {
    if sample.reading is some(text) { not @marker.is_spelled(text) }
  }

  claim are_gaps_of(result.gaps, result.samples)

  samples = @rows.map(row => Sample { depth: row.depth.text, reading: row.readings[index] })
  gaps = find_gaps(samples)
  Curve { samples, gaps }
}

// The gaps cover just the samples that have no reading, in order, and no two of them touch.
pub spec fn are_gaps_of(gaps: [Gap], samples: [Sample]) -> Bool {
  (every gap in gaps { 0 <= gap.start < gap.end <= samples.size })
    and (every at in 1..gaps.size { gaps[at - 1].end < gaps[at].start })
    and every at in 0..samples.size {
      (samples[at].reading is none) == any gap in gaps { gap.start <= at < gap.end }
    }
}

fn find_gaps(samples: [Sample]) -> List<Gap> {
  claim are_gaps_of(result, samples)

  var gaps = List<Gap>()
  for at, sample in samples {
    if sample.reading is not none { continue }
    if edit gaps.last() is some(gap) and gap.end == at {
      gap.end = at + 1
    } else {
      gaps.push(Gap { start: at, end: at + 1 })
    }
  }

  gaps
}
