part of recovery

spec fn are_split_from(split: [Record], lines: [Line]) -> Bool {
  split.size == lines.size and every at, line in lines {
    split[at].line == line.number
      and split[at].last_line == line.number
      and split[at].words == values_in(line.text)
  }
}

proof fn words_are_values_between(split: [Record], lines: [Line], first: Int, last: Int) {
  require are_split_from(split, lines)
  claim records.words_between(split, first, last) == values_between(lines, first, last)
  decreases lines.size

  if lines.size > 0 {
    words_are_values_between(split[..lines.size - 1], lines[..lines.size - 1], first, last)
  }
}

proof fn runs_are_from_file(runs: [Record], split: [Record], lines: [Line]) {
  require are_split_from(split, lines), records.are_runs_of(runs, split)
  claim are_taken_from(runs, lines)

  prove every run in runs {
    run.line <= run.last_line and run.words == values_between(lines, run.line, run.last_line)
  } by {
    words_are_values_between(split, lines, run.line, run.last_line)
  }
}
