// Looks for the rows of a wrapped file whose values don't add up. Counting can't say where a row
// begins there, so the lines' shapes propose it, and the depths have to bear it out.

import ./depth { StepBounds, Units }
import ./layout { Layout }
import ./number { is_number }
import ./outline { Outline }
import ./records { Record, Width, are_lines, are_runs_of, is_run_of, joins }
import ./rows

// `depth` is none if the first value would be refused as one.
data Piece { record: Record, depth: Units?, layout: Layout }

// Returns the pieces whose neighbors leave them in no doubt, which needn't be whole rows. Returns
// none if the pieces don't seem to begin at depths.
pub fn find_trusted(outline: Outline, lines: [Record]) -> List<Record>? {
  from lines
  proved require are_lines(lines)
  claim if result is some(found) { are_runs_of(found, lines) }

  width = outline.width()
  first_numbered = try lines.find_where(line => first_value_is_number(line))
  if not begins_piece(lines, first_numbered, width) { return none }

  pieces = cut(outline, lines)
  bounds = try outline.header.step_bounds()
  if not any at in 1..pieces.size { are_in_step(pieces[at - 1], pieces[at], bounds) } {
    return none
  }

  exact_step = outline.header.step()
  stop = outline.header.stop()
  row_layout = layout.shared_by(lines, width)
  var trusted = List<Record>()
  for at, piece in pieces {
    invariant every done in trusted {
      every later in at..pieces.size { done.last_line < pieces[later].record.line }
    }

    // What looks like this piece's depth may be the last reading of the one before.
    if at > 0 and pieces[at - 1].record.words.size == width - 1 { continue }
    if row_layout is some(usual) and may_be_spliced(pieces, at, usual, exact_step) { continue }

    is_borne_out = if pieces.get(at + 1) is some(next) {
      are_in_step(piece, next, bounds)
    } else {
      piece.depth is some(last) and stop == last
    }

    if is_borne_out { trusted.push(piece.record) }
  }

  trusted
}

fn first_value_is_number(line: Record) -> Bool {
  line.words.first() is some(word) and word.utf8() is some(text) and is_number(text)
}

// A piece begins at a whole row, or at a lone value before a line of several.
fn begins_piece(lines: [Record], at: Size, width: Width) -> Bool {
  require at < lines.size

  count = lines[at].words.size
  count == width or count == 1 and lines.get(at + 1) is some(next) and next.words.size > 1
}

spec fn are_pieces_of(pieces: [Piece], lines: [Record]) -> Bool {
  every at, piece in pieces {
    is_run_of(piece.record, lines)
      and every above in 0..at { pieces[above].record.last_line < piece.record.line }
  }
}

// The lines above the first piece are left out.
fn cut(outline: Outline, lines: [Record]) -> List<Piece> {
  from lines
  proved require are_lines(lines)
  claim are_pieces_of(result, lines)

  var pieces = List<Piece>()
  spec var start = 0
  for at, line in lines {
    invariant if pieces.size > 0 { joins(pieces[pieces.size - 1].record, lines, start, at) }

    if begins_piece(lines, at, outline.width()) {
      spec start = at
      proof records.joined_lines_are_run(line, lines, at, at + 1)
      depth = rows.depth_of(line, outline.marker)?.units
      pieces.push(Piece { record: line, depth, layout: [line.words.size] })
    } else if edit pieces.last() is some(piece) {
      piece.record.last_line = line.line
      piece.record.words.extend(line.words)
      piece.layout.push(line.words.size)
      proof records.joined_lines_are_run(piece.record, lines, start, at + 1)
    }
  }

  pieces
}

fn distance(piece: Piece, next: Piece) -> i128? { (try next.depth) - (try piece.depth) }

fn are_in_step(piece: Piece, next: Piece, bounds: StepBounds) -> Bool {
  distance(piece, next) is some(units) and bounds.allow(units.abs())
}

// Whether lost lines may have made this piece out of two rows that had the usual layout.
fn may_be_spliced(pieces: [Piece], at: Size, usual: Layout, step: i128?) -> Bool {
  require at < pieces.size

  piece = pieces[at]
  if piece.layout != usual { return true }
  before = pieces.get(at - 1) else return false
  next = pieces.get(at + 1) else return false
  may_begin_at_reading = usual.first_items(before.layout.size + 1) == before.layout + [1]
  may_begin_at_reading and not is_one_step_before(before, piece, next, step)
}

// Whether the piece is exactly a step before the next, on the way from the one before. Its readings
// are then at their own depth, even if that was a reading of another row.
fn is_one_step_before(before: Piece, piece: Piece, next: Piece, step: i128?) -> Bool {
  whole_way = distance(before, next) else return false
  rest = distance(piece, next) else return false
  (rest > 0) == (whole_way > 0) and (step == rest or step == -rest)
}
