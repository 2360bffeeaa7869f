// Strikes out the cells of a page's boxes that nothing was printed in, so that nothing can be
// written there afterwards. It comes last, so it has no say in where anything else goes.
part proofs/filler

import ./form { Form, Item }
import ./grid { Area }
import ./paper { is_printed, Paper, Purpose, reading, Run, ticks_in }
import ./promise { has_no_open_cell }
import ./question { Origin }

// The row and column of each cell that's in a run. A space in a run counts, and so stays blank.
type Used = Set<(Int, Int)>

// Returns the form's filled-in pages with its filler added, if it has one.
pub fn strike_out(take pages: List<Paper>, form: Form) -> List<Paper> {
  proved require pages.size == form.pages.size
  claim result.size == form.pages.size
  claim if form.filler is none { result == old pages }
  claim every index, page in old pages { reads_the_same(page.runs, result[index].runs) }
  claim if form.filler is some(filler) {
    every index, page in form.pages {
      has_no_open_cell(result[index].runs, page.items)
        and only_adds_filler((old pages)[index], result[index], page.items, filler.char_list()[0])
    }
  }

  sign = (form.filler else return pages).char_list()[0]
  for index, page in form.pages { strike_out_page(edit pages[index], page.items, sign) }

  pages
}

fn strike_out_page(edit page: Paper, items: [Item], sign: Char) {
  claim reads_the_same(old page.runs, page.runs)
  claim has_no_open_cell(page.runs, items)
  claim only_adds_filler(old page, page, items, sign)

  used = cells_used(page.runs)
  var added = List<Run>()
  for item in items { added.append(runs_for_item(item, sign, used)) }

  proof filler_is_not_read(page.runs, added)
  page.runs.append(added)
}

fn cells_used(runs: [Run]) -> Used {
  claim every row: Int, column: Int { result.has((row, column)) == is_printed(runs, row, column) }

  var used = Used()
  for done, run in runs {
    for at in run.column..run.column + run.text.char_list().size {
      invariant every row: Int, column: Int {
        used.has((row, column))
          == (is_printed(runs[..done], row, column) or row == run.row and run.column <= column < at)
      }

      used.add((run.row, at))
    }
  }

  used
}

fn runs_for_item(item: Item, sign: Char, used: Used) -> List<Run> {
  claim every run in result { is_filler_of(run, item, sign) and avoids(run, used) }
  claim every area in item.areas() { closes(result, area, used) }

  (whole, areas) = (Origin { item: item.label, source: item.source }, item.areas())
  var runs = List<Run>()
  for area in areas { runs.append(runs_in(area, sign, whole, used)) }

  runs
}

// Returns a run for each stretch of unused cells. A line is written from its first cell with no
// gaps, so it has one at most.
fn runs_in(area: Area, sign: Char, of: Origin, used: Used) -> List<Run> {
  claim every run in result {
    is_filler_in(run, area, sign) and run.of == some(of) and avoids(run, used)
  }

  claim closes(result, area, used)

  edge = area.column + area.width
  var runs = List<Run>()
  for row in area.row..area.row + area.lines {
    var start: Int = area.column
    while start < edge {
      // Each cell before this one, in reading order, was used or has been struck out.
      invariant closes_before(runs, area, used, row, start)

      var end = start
      while end < edge and not used.has((row, end)) {
        invariant start <= end <= edge and every at in start..end { not used.has((row, at)) }

        end += 1
      }

      if end > start {
        text = Text.from_chars(List.filled(end - start, sign))
        runs.push(Run { row, column: start, text, purpose: :filler, of })
      }

      start = end + 1
    }
  }

  runs
}
