// What lines, blocks and runs each hold of the notes' wordings.
part of sheets

spec fn text_in_lines(lines: [Line], entry: Origin, of: Origin) -> [Char] {
  lines.flat_map(line => if of.is_part_of(entry, line.part) { line.text } else { [] })
}

spec fn text_in_blocks(blocks: [Block], notes: [Note], of: Origin) -> [Char] {
  blocks.flat_map(block => {
    if block.note < notes.size {
      text_in_lines(block.lines, notes[block.note].origin, of)
    } else {
      []
    }
  })
}

// The runs have these blocks' headings and answers, and no other answers.
spec fn shows(runs: [Run], blocks: [Block], notes: [Note]) -> Bool {
  (every of: Origin {
    reading(runs, :answer, of) == text_in_blocks(blocks, notes, of)
  })
    and every block in blocks {
      block.note < notes.size
        and has_heading(runs, notes[block.note].heading, notes[block.note].origin)
    }
}

proof fn shows_both(
  runs: [Run],
  blocks: [Block],
  more_runs: [Run],
  more_blocks: [Block],
  notes: [Note],
) {
  require shows(runs, blocks, notes), shows(more_runs, more_blocks, notes)
  claim shows(runs + more_runs, blocks + more_blocks, notes)
}
