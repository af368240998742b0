// How a wrapped log spreads each row over its lines. If a reading has a line to itself in the
// middle of a row, lost lines can leave it where a depth would be. It may even be in step, as a
// true vertical depth can be, and then only the layout shows that a piece isn't a row.

import ./records { Record, Width }

// How many values are on each line.
pub type Layout = List<Size>

// Returns the last row's layout, if it begins with a lone depth and a line of several readings, and
// every row would have it but for one lost run of lines.
pub fn shared_by(lines: [Record], width: Width) -> Layout? {
  counts: Layout = lines.map(line => line.words.size)
  layout = try of_last_row(counts, width)
  [1, second, ..] = layout else return none

  from_top = repeating_lines(counts, layout)
  from_bottom = repeating_lines(counts.reversed(), layout.reversed())
  if second > 1 and from_top + from_bottom >= counts.size { layout } else { none }
}

fn of_last_row(counts: [Size], width: Width) -> Layout? {
  var left: Int = width
  for at, count in reverse counts {
    if count > left { return none }
    if count == left { return counts[at..] }
    left -= count
  }

  none
}

// Returns how many lines, from the first, repeat the layout.
fn repeating_lines(counts: [Size], layout: [Size]) -> Size {
  require layout.size > 0

  for at, count in counts {
    if count != layout[at % layout.size] { return at }
  }

  counts.size
}
