// A log's rows in increasing depth, and the curves that run down them.

import ./marker { Marker }
import ./rows { Row, fits }

pub type Grid {
  pub readonly rows: List<Row>,
  pub readonly curve_count: Size,
  pub readonly marker: Marker,
}
  claim @rows.size > 0
  claim every row in @rows { fits(row, @curve_count, @marker) }
  claim every at in 1..@rows.size { @rows[at - 1].depth.units <= @rows[at].depth.units }

// Rows at the same depth stay in the order that they came in.
pub fn Grid.new(take rows: List<Row>, curve_count: Size, marker: Marker) -> Grid {
  proved require rows.size > 0 and every row in rows { fits(row, curve_count, marker) }

  // Rows move whole, and none is lost or added.
  claim is_permutation(result.rows, old rows)
  claim result.curve_count == curve_count and identical(result.marker, marker)

  rows.sort_with((a, b) => a.depth.units < b.depth.units)
  Grid { rows, curve_count, marker }
}

// One curve at one depth. Both are decimal numbers as the file spells them, such as "45.10" or
// "-1.5E-03". There's no reading where the file has the missing-value marker.
pub data Sample { depth: Str, reading: Str? }

// A run of samples that have no reading, from the index `start` up to but not including `end`.
pub data Gap { start: Int, end: Int }

// The samples are in increasing depth, and every curve of a log has the same depths.
pub data Curve { samples: List<Sample>, gaps: List<Gap> }

pub fn Grid.curve(self, index: Size) -> Curve {
  require index < @curve_count

  samples = @rows.map(row => Sample { depth: row.depth.text, reading: row.readings[index] })
  gaps = find_gaps(samples)
  Curve { samples, gaps }
}

fn find_gaps(samples: [Sample]) -> List<Gap> {
  var gaps = List<Gap>()
  for at, sample in samples {
    if sample.reading is not none { continue }
    if edit gaps.last() is some(gap) and gap.end == at {
      gap.end = at + 1
    } else {
      gaps.push(Gap { start: at, end: at + 1 })
    }
  }

  gaps
}
