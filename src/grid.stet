// A log's rows in increasing depth, and the curves that run down them.

import ./depth { format_units }
import ./marker { Marker }
import ./rows { Row, distance_to, fits }

pub type Grid {
  pub readonly rows: List<Row>,
  pub readonly curve_count: Size,
  pub readonly marker: Marker,
}
  claim @rows.size > 0
  claim every row in @rows { fits(row, @curve_count, @marker) }
  claim every at in 1..@rows.size { @rows[at - 1].depth.units <= @rows[at].depth.units }

// Rows at the same depth stay in the order that they came in.
pub fn Grid.new(take rows: List<Row>, curve_count: Size, marker: Marker) -> Grid {
  proved require rows.size > 0 and every row in rows { fits(row, curve_count, marker) }

  // Rows move whole, and none is lost or added.
  claim is_permutation(result.rows, old rows)
  claim result.curve_count == curve_count and identical(result.marker, marker)

  rows.sort_with((a, b) => a.depth.units < b.depth.units)
  Grid { rows, curve_count, marker }
}

// The depths that a log really covers. The step is "0" unless every pair of neighbors has it.
pub data Range { start: Str, stop: Str, step: Text }

pub fn Grid.range(self) -> Range {
  Range {
    start: @rows[0].depth.text,
    stop: @rows[@rows.size - 1].depth.text,
    step: format_units(@regular_step()),
  }
}

// Returns 0 if there's no regular step, as LAS does.
fn Grid.regular_step(self) -> i128 {
  if @rows.size < 2 { return 0 }
  step = distance_to(@rows, 1)
  for at in 2..@rows.size {
    if distance_to(@rows, at) != step { return 0 }
  }

  step
}

// One curve at one depth. Both are decimal numbers as the file spells them, such as "45.10" or
// "-1.5E-03". There's no reading where the file has the missing-value marker.
pub data Sample { depth: Str, reading: Str? }

// A run of samples that have no reading, from the index `start` up to but not including `end`.
pub data Gap { start: Int, end: Int }

// The samples are in increasing depth, and every curve of a log has the same depths.
pub data Curve { samples: List<Sample>, gaps: List<Gap> }

pub fn Grid.curve(self, index: Size) -> Curve {
  require index < @curve_count

  samples = @rows.map(row => Sample { depth: row.depth.text, reading: row.readings[index] })
  gaps = find_gaps(samples)
  Curve { samples, gaps }
}

fn find_gaps(samples: [Sample]) -> List<Gap> {
  var gaps = List<Gap>()
  for at, sample in samples {
    if sample.reading is not none { continue }
    if edit gaps.last() is some(gap) and gap.end == at {
      gap.end = at + 1
    } else {
      gaps.push(Gap { start: at, end: at + 1 })
    }
  }

  gaps
}
