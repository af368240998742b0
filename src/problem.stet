// Why a file can't be read, or can't be written with a chosen marker. Each problem with reading
// would leave some reading's depth, curve or value in doubt, so ordinary reading returns nothing
// for such a file.

pub data Problem {
  // This counts from 1, and is none if the problem is with the file as a whole. For a value in a
  // wrapped row, it's the line that the row begins on.
  line: Int?,
  // Which of a row's values is at fault, if one is. The depth is the first.
  column: Int? = none,
  reason: Reason,
}

pub type Reason =
  | repeated_section
  | unsupported_version
  | no_curves
  | unreadable_marker
  | conflicting_markers
  | wrong_row_size
  | depth_not_alone
  | not_a_number
  | missing_depth
  | depth_out_of_range
  | doubtful_wrapping
  | undeclared_marker
  | no_rows
  | stray_row
  | doubtful_marker
  | cut_marker
  | lost_lines
  | cut_reading
  | unusable_marker
  | marker_in_use
  | joined_rows

pub Problem is Shown {
  fn text(self) -> Text {
    line = @line else return explain(@reason)
    column = @column else return "line {line}: {explain(@reason)}"
    "line {line}, value {column}: {explain(@reason)}"
  }
}

fn explain(reason: Reason) -> Text {
  match reason {
    :repeated_section => "this section appears twice, so the file may hold several logs"
    :unsupported_version => "only LAS 1.2 and 2.0 can be read"
    :no_curves => "no ~C section lists any curves"
    :unreadable_marker => "NULL isn't one number or one word"
    :conflicting_markers => "NULL is declared with two different values"
    :wrong_row_size => "this row doesn't have one value for each curve"
    :depth_not_alone => "a depth should be alone on this line, so the row before may be short"
    :not_a_number => "a value is neither a number nor the missing-value marker"
    :missing_depth => "this row's depth is the missing-value marker"
    :depth_out_of_range => "a depth has over 15 digits before the point, or over 22 after it"
    :doubtful_wrapping => "this depth is out of order, and may be a reading of a wrapped row"
    :undeclared_marker => "-999.25 may be a gap or a measurement, since no NULL is declared"
    :no_rows => "no ~A section has any rows"
    :stray_row => "these numbers may be a row, but a ~ has put them outside the data"
    :doubtful_marker => "a misplaced or misnamed NULL may declare another missing-value marker"
    :cut_marker => "the file has no last line end, and may be cut off inside a missing-value marker"
    :lost_lines => "the depth jumps after this wrapped row, so lines may be lost there"
    :cut_reading => "the last row has no line end and isn't at STOP, so the file may be cut off"
    :unusable_marker =>
      "the chosen marker isn't one number that NULL could declare, in at most 24 characters"
    :marker_in_use => "this value equals the chosen marker, so it would be taken for a gap"
    :joined_rows => "each wrapped row seems to hold a second depth, so ~C may list too many curves"
  }
}
