// Lays out the entries that moved on as many continuation sheets as they need.
import ./form { Form }
import ./paper { Paper, Run }
import ./question { Origin }
import ./wrapping

// An entry that moved, with the full wording of each part that it has.
pub data Note { origin: Origin, heading: Text, values: List<NoteValue> }
pub data NoteValue { part: Text?, text: List<Char> }

// `starts` has the number of the sheet on which each note begins.
pub data Sheets { papers: List<Paper>, starts: List<Int> }

// The title, the form's code, the file number and a blank row, so a loose sheet can be put back.
const header_rows = 4
const indent = 2

data Line { part: Text?, column: Int, text: List<Char> }

// A note's heading and as many of its lines as one sheet can take.
data Block { note: Size, lines: List<Line> }

fn Block.height(self) -> Int { @lines.size + 1 }

pub fn lay_out(notes: [Note], form: Form, file_number: Str) -> Sheets {
  (rows, columns) = (form.continuation.rows, form.continuation.columns)
  var blocks = List<Block>()
  for index, note in notes {
    lines = lines_of(note, columns)
    if lines.is_empty() { blocks.push(Block { note: index, lines: [] }) }
    for some_lines in lines.chunks(rows - header_rows - 1) {
      blocks.push(Block { note: index, lines: some_lines })
    }
  }

  packed = pack(blocks, rows - header_rows)
  var sheets = Sheets { papers: [], starts: [] }
  for index, sheet_blocks in packed {
    var paper = Paper { number: index + 1, rows, columns }, row = header_rows + 1
    for above, text in [
      "{form.continuation.title} {paper.number}/{packed.size}",
      form.code,
      file_number,
    ] {
      paper.runs.push(Run { row: above + 1, column: 1, text, purpose: :heading })
    }

    for block in sheet_blocks {
      if block.note == sheets.starts.size { sheets.starts.push(paper.number) }
      draw(edit paper, row, block, notes[block.note])
      row += block.height()
    }

    sheets.papers.push(paper)
  }

  sheets
}

fn caption(part: Str) -> Text { "{part}: " }

fn lines_of(note: Note, columns: Int) -> List<Line> {
  captions = note.values.filter_map(value => caption(try value.part).size)
  margin = indent + (captions.max() else 0)
  note.values.flat_map(value => {
    wrapping.wrap(value.text, columns - margin, max_lines: value.text.size)
      .map(text => Line { part: value.part, column: margin + 1, text })
  })
}

// Shares out the blocks among sheets of `room` rows, in order.
fn pack(blocks: [Block], room: Int) -> List<List<Block>> {
  require every block in blocks { block.height() <= room }
  claim result.flat_map(sheet => sheet) == blocks
  claim every sheet in result {
    sheet.size >= 1 and sheet.sum(block => block.lines.size + 1) <= room
  }

  var sheets = List<List<Block>>(), current = List<Block>(), used = 0
  for block in blocks {
    invariant used == current.sum(each => each.lines.size + 1)

    if used + block.height() > room {
      sheets.push(replace(edit current, []))
      used = 0
    }

    current.push(block)
    used += block.height()
  }

  if not current.is_empty() { sheets.push(current) }
  sheets
}

fn draw(edit paper: Paper, top: Int, block: Block, note: Note) {
  paper.runs.push(Run {
    row: top,
    column: 1,
    text: note.heading,
    purpose: :heading,
    of: note.origin,
  })

  for index, line in block.lines {
    (row, of) = (top + 1 + index, Origin { ..note.origin, part: line.part })
    if line.part is some(part) and (index == 0 or block.lines[index - 1].part != line.part) {
      paper.runs.push(Run { row, column: indent + 1, text: caption(part), purpose: :caption, of })
    }

    paper.runs.push(Run {
      row,
      column: line.column,
      text: Text.from_chars(line.text),
      purpose: :answer,
      of,
    })
  }
}
