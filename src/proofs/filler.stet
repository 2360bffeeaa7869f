// The terms of the claims on striking out, and why it changes nothing that's read back.
part of filler

// The page is as it was, apart from more runs at the end. Each is the filler of one of the items,
// and is in no cell that had been printed.
spec fn only_adds_filler(before: Paper, after: Paper, items: [Item], sign: Char) -> Bool {
  opaque
  (after.number, after.rows, after.columns) == (before.number, before.rows, before.columns)
    and before.runs.is_prefix_of(after.runs)
    and every run in after.runs[before.runs.size..] {
      (any item in items { is_filler_of(run, item, sign) }) and every row: Int, column: Int {
        not (run.covers(row, column) and is_printed(before.runs, row, column))
      }
    }
}

spec fn is_filler_of(run: Run, item: Item, sign: Char) -> Bool {
  item.place is not :ticks(_)
    and run.of == some(Origin { item: item.label, source: item.source })
    and any area in item.areas() { is_filler_in(run, area, sign) }
}

spec fn is_filler_in(run: Run, area: Area, sign: Char) -> Bool {
  run.purpose is :filler
    and run.is_inside(area)
    and every letter in run.text.char_list() { letter == sign }
}

spec fn avoids(run: Run, used: Used) -> Bool {
  every row: Int, column: Int { not (run.covers(row, column) and used.has((row, column))) }
}

// The runs have each cell of the area that wasn't used.
spec fn closes(runs: [Run], area: Area, used: Used) -> Bool {
  closes_before(runs, area, used, area.row + area.lines, area.column)
}

// The same, for the cells that are read before this one.
spec fn closes_before(
  runs: [Run],
  area: Area,
  used: Used,
  next_row: Int,
  next_column: Int,
) -> Bool {
  every row: Int, column: Int {
    if area.covers(row, column) and (row < next_row or row == next_row and column < next_column) {
      used.has((row, column)) or is_printed(runs, row, column)
    }
  }
}

pub spec fn reads_the_same(before: [Run], after: [Run]) -> Bool {
  ticks_in(after) == ticks_in(before) and every purpose: Purpose, of: Origin {
    purpose is :filler or reading(after, purpose, of) == reading(before, purpose, of)
  }
}

proof fn filler_is_not_read(runs: [Run], added: [Run]) {
  require every run in added { run.purpose is :filler }
  claim reads_the_same(runs, runs + added)
}
