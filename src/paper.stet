// What to print on a page or a sheet.
import json { Json }
import ./grid { Area }
import ./question { Origin }
import ./wrapping

// A `heading` or a `caption` is only on a sheet, where a caption names one part of a record.
pub type Purpose = answer | separator | reference | heading | caption

// Characters to print one to a cell, from this position rightward. A space is a blank cell.
pub data Run { row: Int, column: Int, text: Text, purpose: Purpose, of: Origin? = none }

pub data Paper { number: Int, rows: Int, columns: Int, runs: List<Run> = [] }
pub Paper is Json

// Text that hasn't been given a position yet.
pub data Piece { text: List<Char>, purpose: Purpose, of: Origin }

// Prints pieces one after another in `area`, which has to have enough cells for them.
pub fn Paper.write(edit self, area: Area, pieces: [Piece]) {
  var owners = List<Size>(), done = 0
  for index, piece in pieces { owners.grow_by(piece.text.size, index) }
  for down, line in wrapping.wrap(pieces.flat_map(piece => piece.text), area.width, area.lines) {
    var across = 0
    for stretch in owners[done..done + line.size].chunks_by(owner => owner) {
      piece = pieces[stretch[0]]
      @runs.push(Run {
        row: area.row + down,
        column: area.column + across,
        text: Text.from_chars(line[across..across + stretch.size]),
        purpose: piece.purpose,
        of: piece.of,
      })

      across += stretch.size
    }

    done += line.size
  }
}
