part of damage

proof fn in_one_row_at_most(line: Line, kept: [Row]) {
  require are_separate(kept)
  claim kept.count(row => is_in_row(line, row))
    == if any row in kept { is_in_row(line, row) } { 1 } else { 0 }
  decreases kept.size

  if kept.size > 0 { in_one_row_at_most(line, kept[..kept.size - 1]) }
}

proof fn in_one_run_at_most(line: Line, runs: [DroppedLines], lost: [Loss]) {
  require lost.size == runs.size, every at, run in runs { lost[at] == :dropped(run) }
  require every later in 0..runs.size {
    every above in 0..later { runs[above].last_line < runs[later].first_line }
  }

  claim times_dropped(line, lost)
    == if any run in runs { is_in_dropped(line, run) } { 1 } else { 0 }
  decreases runs.size

  if runs.size > 0 {
    in_one_run_at_most(line, runs[..runs.size - 1], lost[..runs.size - 1])
  }
}
