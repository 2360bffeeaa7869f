// Lays out the entries that moved on as many continuation sheets as they need.
part proofs/sheets

import ./form { Form }
import ./paper { Paper, reading, Run, runs_on }
import ./question { Origin }
import ./wrapping

// An entry that moved, with the full wording of each part that it has.
pub data Note { origin: Origin, heading: Text, values: List<NoteValue> }
pub data NoteValue { part: Text?, text: List<Char> }

// The wording that a note has for this entry and part, which is empty if it's another's.
pub spec fn Note.text_for(self, of: Origin) -> [Char] {
  @values.flat_map(value => if of.is_part_of(@origin, value.part) { value.text } else { [] })
}

pub spec fn has_heading(runs: [Run], heading: Text, of: Origin) -> Bool {
  any run in runs {
    run.purpose is :heading and run.text == heading and run.of == some(of)
  }
}

// `starts` has the number of the sheet on which each note begins.
pub data Sheets { papers: List<Paper>, starts: List<Int> }

// The title, the form's code, the file number and a blank row, so a loose sheet can be put back.
const header_rows = 4
const indent = 2

data Line { part: Text?, column: Int, text: List<Char> }

// A note's heading and as many of its lines as one sheet can take.
data Block { note: Size, lines: List<Line> }

fn Block.height(self) -> Int { @lines.size + 1 }

pub fn lay_out(notes: [Note], form: Form, file_number: Str) -> Sheets {
  // The sheets have the notes' wordings, whole and once each, and no other answers.
  claim every of: Origin {
    reading(runs_on(result.papers), :answer, of) == notes.flat_map(note => note.text_for(of))
  }

  claim every note in notes {
    has_heading(runs_on(result.papers), note.heading, note.origin)
  }

  (rows, columns) = (form.continuation.rows, form.continuation.columns)
  blocks = blocks_of(notes, rows - header_rows - 1, columns)
  packed = pack(blocks, rows - header_rows)
  var sheets = Sheets { papers: [], starts: [] }
  for index, sheet_blocks in packed {
    invariant shows(runs_on(sheets.papers), packed[..index].flat_map(sheet => sheet), notes)

    var paper = Paper { number: index + 1, rows, columns }, row = header_rows + 1
    for above, text in [
      "{form.continuation.title} {paper.number}/{packed.size}",
      form.code,
      file_number,
    ] {
      invariant shows(paper.runs, [], notes)

      paper.runs.push(Run { row: above + 1, column: 1, text, purpose: :heading })
    }

    for done, block in sheet_blocks {
      if block.note == sheets.starts.size { sheets.starts.push(paper.number) }
      runs = draw(row, block, notes[block.note])
      proof shows_both(paper.runs, sheet_blocks[..done], runs, [block], notes)
      paper.runs.append(runs)
      row += block.height()
    }

    proof shows_both(
      runs_on(sheets.papers),
      packed[..index].flat_map(sheet => sheet),
      paper.runs,
      sheet_blocks,
      notes,
    )
    sheets.papers.push(paper)
  }

  sheets
}

fn blocks_of(notes: [Note], max_lines: Int, columns: Int) -> List<Block> {
  claim every of: Origin {
    text_in_blocks(result, notes, of) == notes.flat_map(note => note.text_for(of))
  }

  claim every index in 0..notes.size {
    any block in result { block.note == index }
  }

  var blocks = List<Block>()
  for index, note in notes {
    invariant every of: Origin {
      text_in_blocks(blocks, notes, of) == notes[..index].flat_map(each => each.text_for(of))
    }

    blocks.append(cut_up(lines_of(note, columns), max_lines, notes, index))
  }

  blocks
}

// Even a note with no lines gets a block, for its heading.
fn cut_up(lines: [Line], max_lines: Int, notes: [Note], note: Size) -> List<Block> {
  require note < notes.size
  claim result.size > 0 and result[0].note == note
  claim every of: Origin {
    text_in_blocks(result, notes, of) == text_in_lines(lines, notes[note].origin, of)
  }

  var blocks = List<Block>(), done: Size = 0
  while done < lines.size or blocks.is_empty() {
    invariant done <= lines.size and every block in blocks { block.note == note }
    invariant every of: Origin {
      text_in_blocks(blocks, notes, of) == text_in_lines(lines[..done], notes[note].origin, of)
    }

    end = min(done + max_lines, lines.size)
    blocks.push(Block { note, lines: lines[done..end] })
    done = end
  }

  blocks
}

fn caption(part: Str) -> Text { "{part}: " }

fn lines_of(note: Note, columns: Int) -> List<Line> {
  claim every of: Origin { text_in_lines(result, note.origin, of) == note.text_for(of) }

  captions = note.values.filter_map(value => caption(try value.part).size)
  margin = indent + (captions.max() else 0)
  var lines = List<Line>()
  for index, value in note.values {
    invariant every of: Origin {
      text_in_lines(lines, note.origin, of)
        == note.values[..index].flat_map(each => if of.is_part_of(note.origin, each.part) {
          each.text
        } else {
          []
        })
    }

    spec before = lines
    is_gap = wrapping.spaces_in(value.text)
    wrapped = wrapping.wrap(value.text, is_gap, columns - margin, max_lines: value.text.size)
    for done, text in wrapped {
      invariant every of: Origin {
        text_in_lines(lines, note.origin, of)
          == text_in_lines(before, note.origin, of)
            + if of.is_part_of(note.origin, value.part) {
              wrapped[..done].flat_map(line => line)
            } else {
              []
            }
      }

      lines.push(Line { part: value.part, column: margin + 1, text })
    }
  }

  lines
}

// Shares out the blocks among sheets of `room` rows, in order.
fn pack(blocks: [Block], room: Int) -> List<List<Block>> {
  require every block in blocks { block.height() <= room }
  claim result.flat_map(sheet => sheet) == blocks
  claim every sheet in result {
    sheet.size >= 1 and sheet.sum(block => block.lines.size + 1) <= room
  }

  var sheets = List<List<Block>>(), current = List<Block>(), used = 0
  for block in blocks {
    invariant used == current.sum(each => each.lines.size + 1)

    if used + block.height() > room {
      sheets.push(replace(edit current, []))
      used = 0
    }

    current.push(block)
    used += block.height()
  }

  if not current.is_empty() { sheets.push(current) }
  sheets
}

fn draw(top: Int, block: Block, note: Note) -> List<Run> {
  claim has_heading(result, note.heading, note.origin)
  claim every of: Origin {
    reading(result, :answer, of) == text_in_lines(block.lines, note.origin, of)
  }

  var runs: List<Run> = [
    Run { row: top, column: 1, text: note.heading, purpose: :heading, of: note.origin },
  ]
  for index, line in block.lines {
    // Lines are only added, so the heading stays.
    invariant has_heading(runs, note.heading, note.origin)

    (row, of) = (top + 1 + index, Origin { ..note.origin, part: line.part })
    if line.part is some(part) and (index == 0 or block.lines[index - 1].part != line.part) {
      runs.push(Run { row, column: indent + 1, text: caption(part), purpose: :caption, of })
    }

    runs.push(Run {
      row,
      column: line.column,
      text: Text.from_chars(line.text),
      purpose: :answer,
      of,
    })
  }

  runs
}
