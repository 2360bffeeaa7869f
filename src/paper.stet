// What to print on a page or a sheet.
part proofs/paper

import json { Json }
import ./grid { Area, Position }
import ./question { Origin }
import ./wrapping

// A `heading` or a `caption` is only on a sheet, where a caption names one part of a record.
pub type Purpose = answer | tick | separator | reference | filler | heading | caption

// Characters to print one to a cell, from this position rightward. A space is a blank cell.
pub data Run { row: Int, column: Int, text: Text, purpose: Purpose, of: Origin? = none }

pub spec fn Run.is_inside(self, area: Area) -> Bool {
  area.row <= @row < area.row + area.lines
    and area.column <= @column
    and @column + @text.char_list().size <= area.column + area.width
}

pub spec fn Run.covers(self, row: Int, column: Int) -> Bool {
  @row == row and @column <= column < @column + @text.char_list().size
}

// The cell is in one of the runs, even if only as a space.
pub spec fn is_printed(runs: [Run], row: Int, column: Int) -> Bool {
  any run in runs { run.covers(row, column) }
}

pub data Paper { number: Int, rows: Int, columns: Int, runs: List<Run> = [] }
pub Paper is Json

// Text that hasn't been given a position yet.
pub data Piece { text: List<Char>, purpose: Purpose, of: Origin }

// Returns which of its letters stand between words. All of a separator does, if it has no space.
fn Piece.gaps(self) -> List<Bool> {
  if @purpose is :separator and not @text.has(' ') { return List.filled(@text.size, true) }
  wrapping.spaces_in(@text)
}

// What a reader gets by joining the runs that have this purpose and origin.
pub spec fn reading(runs: [Run], purpose: Purpose, of: Origin) -> [Char] {
  runs.flat_map(run => if run.purpose == purpose and run.of == some(of) {
    run.text.char_list()
  } else {
    []
  })
}

pub spec fn runs_on(papers: [Paper]) -> [Run] { papers.flat_map(paper => paper.runs) }

pub spec fn ticks_in(runs: [Run]) -> [Run] { runs.filter(run => run.purpose is :tick) }

// The row, column and text of each tick that has this origin.
pub spec fn ticks_for(runs: [Run], of: Origin) -> [(Int, Int, Text)] {
  ticks_in(runs)
    .flat_map(run => if run.of == some(of) { [(run.row, run.column, run.text)] } else { [] })
}

pub spec fn text_in(pieces: [Piece], purpose: Purpose, of: Origin) -> [Char] {
  pieces.flat_map(piece => if piece.purpose == purpose and piece.of == of {
    piece.text
  } else {
    []
  })
}

pub const tick_mark = "X"

pub fn Paper.tick(edit self, at: Position, take of: Origin) {
  @runs.push(Run { row: at.row, column: at.column, text: tick_mark, purpose: :tick, of })
}

// Prints pieces one after another in `area`, which has to have enough cells for them. A reference
// comes last, and is kept on one line, since its start alone could be another item's.
pub fn Paper.write(edit self, area: Area, pieces: [Piece]) {
  proved require every piece in pieces { piece.purpose is not :tick }
  claim ticks_in(@runs) == ticks_in(old @runs)
  claim every purpose: Purpose, of: Origin {
    reading(@runs, purpose, of) == reading(old @runs, purpose, of) + text_in(pieces, purpose, of)
  }

  claim (old @runs).is_prefix_of(@runs)
  claim every run in @runs[(old @runs).size..] { run.is_inside(area) }

  var owners = List<Size>(), done = 0
  for index, piece in pieces {
    invariant owners == owners_of(pieces[..index])

    owners.grow_by(piece.text.size, index)
  }

  text = pieces.flat_map(piece => piece.text)
  unbroken = if pieces.last() is some(last) and last.purpose is :reference {
    last.text.size
  } else {
    0
  }

  is_gap = pieces.flat_map(piece => piece.gaps())
  lines = wrapping.wrap(text, is_gap, area.width, area.lines, unbroken)
  for down, line in lines {
    invariant ticks_in(@runs) == ticks_in(old @runs)
    invariant done == lines[..down].flat_map(each => each).size
    invariant every purpose: Purpose, of: Origin {
      reading(@runs, purpose, of)
        == reading(old @runs, purpose, of)
          + picked(text[..done], owners[..done], pieces, purpose, of)
    }

    @runs.append(
      runs_of(line, owners[done..done + line.size], pieces, area.row + down, area.column)
    )
    prove line == text[done..done + line.size] by {
      flat_map_join(lines[..down + 1], lines[down + 1..], each => each)
    }

    prove every purpose: Purpose, of: Origin {
      picked(text[..done + line.size], owners[..done + line.size], pieces, purpose, of)
        == picked(text[..done], owners[..done], pieces, purpose, of)
          + picked(line, owners[done..done + line.size], pieces, purpose, of)
    } by {
      picked_in_parts(text, owners, done, done + line.size, pieces, purpose, of)
    }

    done += line.size
  }

  prove every purpose: Purpose, of: Origin {
    picked(text, owners, pieces, purpose, of) == text_in(pieces, purpose, of)
  } by {
    picked_from_pieces(pieces, pieces.size, purpose, of)
  }
}

// Cuts a line into runs. `owners` says which piece each of its letters is from.
fn runs_of(line: [Char], owners: [Size], pieces: [Piece], row: Int, column: Int) -> List<Run> {
  proved require owners.size == line.size
  proved require every piece in pieces { piece.purpose is not :tick }
  claim ticks_in(result).size == 0
  claim every purpose: Purpose, of: Origin {
    reading(result, purpose, of) == picked(line, owners, pieces, purpose, of)
  }

  claim every run in result {
    run.row == row
      and column <= run.column
      and run.column + run.text.char_list().size <= column + line.size
  }

  var runs = List<Run>(), start: Size = 0
  while start < line.size {
    invariant every purpose: Purpose, of: Origin {
      reading(runs, purpose, of) == picked(line[..start], owners[..start], pieces, purpose, of)
    }

    var end = start + 1
    while end < line.size and owners[end] == owners[start] { end += 1 }
    (piece, text) = (pieces[owners[start]], Text.from_chars(line[start..end]))
    runs.push(Run { row, column: column + start, text, purpose: piece.purpose, of: piece.of })
    prove every purpose: Purpose, of: Origin {
      reading(runs, purpose, of) == picked(line[..end], owners[..end], pieces, purpose, of)
    } by {
      picked_in_parts(line, owners, start, end, pieces, purpose, of)
      picked_from_one(line[start..end], owners[start..end], owners[start], pieces, purpose, of)
    }

    start = end
  }

  runs
}
