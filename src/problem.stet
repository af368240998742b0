// Why a file can't be read. Each of these would leave some reading's depth, curve or value in
// doubt, so nothing is returned for such a file.

// `line` counts from 1, and is none if the problem is with the file as a whole.
pub data Problem { line: Int?, reason: Reason }

pub type Reason =
  | repeated_section
  | unsupported_version
  | no_curves
  | unreadable_marker
  | conflicting_markers
  | wrong_row_size
  | depth_not_alone
  | not_a_number

pub Problem is Shown {
  fn text(self) -> Text {
    if @line is some(number) { "line {number}: {explain(@reason)}" } else { explain(@reason) }
  }
}

fn explain(reason: Reason) -> Text {
  match reason {
    :repeated_section => "this section appears twice, so the file may hold several logs"
    :unsupported_version => "only LAS 1.2 and 2.0 can be read"
    :no_curves => "no ~C section lists any curves"
    :unreadable_marker => "NULL isn't one number or one word"
    :conflicting_markers => "NULL is declared with two different values"
    :wrong_row_size => "this row doesn't have one value for each curve"
    :depth_not_alone => "a depth should be alone on this line, so the row before may be short"
    :not_a_number => "a value is neither a number nor the missing-value marker"
  }
}
