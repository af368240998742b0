// Looks for the rows of a wrapped file whose values don't add up. Counting can't say where a row
// begins there, so the lines' shapes propose it, and the depths have to bear it out.

import ./depth { Depth, StepBounds, parse_units, step_bounds }
import ./number { is_number }
import ./outline { Outline }
import ./records { Record, Width }
import ./rows

// Returns the pieces whose neighbors leave them in no doubt, which needn't be whole rows. Returns
// none if the pieces don't seem to begin at depths.
pub fn find_trusted(outline: Outline, lines: [Record]) -> List<Record>? {
  from lines

  width = outline.width()
  first_numbered = try lines.find_where(line => starts_with_number(line))
  if not begins_piece(lines, first_numbered, width) { return none }

  pieces = cut(lines, width)
  depths = pieces.map(piece => rows.depth_of(piece, outline.marker))
  bounds = try step_bounds(try well_value(outline, "STEP"))
  if not any at in 1..depths.size { are_in_step(depths[at - 1], depths[at], bounds) } {
    return none
  }

  var trusted = List<Record>()
  for at, piece in pieces {
    // What looks like this piece's depth may be the last reading of the one before.
    if at > 0 and pieces[at - 1].words.size == width - 1 { continue }

    is_borne_out = if at + 1 < pieces.size {
      are_in_step(depths[at], depths[at + 1], bounds)
    } else {
      is_stop(outline, depths[at])
    }

    if is_borne_out { trusted.push(piece) }
  }

  trusted
}

fn starts_with_number(line: Record) -> Bool {
  line.words.first() is some(word) and word.utf8() is some(text) and is_number(text)
}

// A piece begins at a whole row, or at a lone value before a line of several.
fn begins_piece(lines: [Record], at: Size, width: Width) -> Bool {
  require at < lines.size

  count = lines[at].words.size
  count == width or count == 1 and lines.get(at + 1) is some(next) and next.words.size > 1
}

// The lines above the first piece are left out.
fn cut(lines: [Record], width: Width) -> List<Record> {
  from lines

  var pieces = List<Record>()
  for at, line in lines {
    if begins_piece(lines, at, width) {
      pieces.push(line)
    } else if edit pieces.last() is some(piece) {
      piece.last_line = line.line
      piece.words.extend(line.words)
    }
  }

  pieces
}

fn are_in_step(depth: Depth?, next: Depth?, bounds: StepBounds) -> Bool {
  depth is some(a) and next is some(b) and bounds.allow((b.units - a.units).abs())
}

fn is_stop(outline: Outline, depth: Depth?) -> Bool {
  depth is some(last)
    and well_value(outline, "STOP") is some(stop)
    and parse_units(stop) == last.units
}

fn well_value(outline: Outline, name: Str) -> Str? {
  from outline

  (try outline.header.well_item(name)).value.utf8()
}
