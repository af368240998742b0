part of records

// The record was made from the lines at these indexes.
pub spec fn joins(record: Record, lines: [Record], start: Int, end: Int) -> Bool {
  0 <= start < end <= lines.size
    and record.line == lines[start].line
    and record.last_line == lines[end - 1].line
    and record.words == words_in(lines[start..end])
}

pub proof fn joined_lines_are_run(record: Record, lines: [Record], start: Int, end: Int) {
  require joins(record, lines, start, end)
  claim if are_lines(lines) { is_run_of(record, lines) }

  if are_lines(lines) { words_between_ends(lines, start, end, lines.size) }
}

proof fn words_between_ends(lines: [Record], start: Int, end: Int, done: Int) {
  require are_lines(lines), 0 <= start < end <= lines.size, 0 <= done <= lines.size
  claim words_between(lines[..done], lines[start].line, lines[end - 1].line)
    == words_in(lines[min(start, done)..min(end, done)])
  decreases done

  if done > 0 { words_between_ends(lines, start, end, done - 1) }
}

pub proof fn lines_are_runs(lines: [Record]) {
  require are_lines(lines)
  claim are_runs_of(lines, lines)

  prove every at in 0..lines.size { is_run_of(lines[at], lines) } by {
    joined_lines_are_run(lines[at], lines, at, at + 1)
  }
}
