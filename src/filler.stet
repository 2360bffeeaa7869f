// Strikes out the cells of a page's boxes that nothing was printed in, so that nothing can be
// written there afterwards. It comes last, so it has no say in where anything else goes.
import ./form { Form, Item }
import ./grid { Area }
import ./paper { Paper, Run }
import ./question { Origin }

// The row and column of each cell that's in a run. A space in a run counts, and so stays blank.
type Used = Set<(Int, Int)>

// Returns the form's filled-in pages with its filler added, if it has one.
pub fn strike_out(take pages: List<Paper>, form: Form) -> List<Paper> {
  filler = form.filler else return pages
  for index, page in form.pages {
    pages[index].runs.append(runs_on_page(page.items, filler, cells_used(pages[index].runs)))
  }

  pages
}

fn cells_used(runs: [Run]) -> Used {
  var used = Used()
  for run in runs {
    for column in run.column..run.column + run.text.char_count() { used.add((run.row, column)) }
  }

  used
}

fn runs_on_page(items: [Item], filler: Str, used: Used) -> List<Run> {
  var runs = List<Run>()
  for item in items {
    if item.place is :ticks(_) { continue }
    whole = Origin { item: item.label, source: item.source }
    for area in item.areas() {
      for row in area.row..area.row + area.lines {
        runs.append(runs_on_line(area, row, filler, whole, used))
      }
    }
  }

  runs
}

// Returns a run for each stretch of unused cells. A line is written from its first cell with no
// gaps, so it has one at most.
fn runs_on_line(area: Area, row: Int, filler: Str, of: Origin, used: Used) -> List<Run> {
  var runs = List<Run>(), start: Int = area.column
  edge = area.column + area.width
  while start < edge {
    var end = start
    while end < edge and not used.has((row, end)) { end += 1 }
    if end > start {
      runs.push(Run { row, column: start, text: filler.repeat(end - start), purpose: :filler, of })
    }

    start = end + 1
  }

  runs
}
