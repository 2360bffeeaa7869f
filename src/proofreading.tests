// Lays out drawn applications on drawn forms, and compares every cell with the same form filled in
// by hand.
import random
import ./application { Application }
import ./by_hand { Given }
import ./form { Form, Item }
import ./layout { Layout }
import ./paper { Paper, Purpose }
import ./question { CannotPrint, Origin, Unprintable }
import ./samples
import ./shapes { PlainBox }

// An item, and what should become of each of its entries.
data Expected { item: Item, page: Int, entries: List<List<Given>>, staying: List<List<Text>?> }

fn expectations(form: Form, application: Application) -> List<Expected> {
  var all = List<Expected>()
  for index, page in form.pages {
    for item in page.items {
      entries = by_hand.answers_to(form, item, application)
      all.push(Expected {
        item,
        page: index + 1,
        entries,
        staying: by_hand.staying(form, item, entries),
      })
    }
  }

  all
}

data Cell { letter: Char, purpose: Purpose, of: Origin? }
type Cells = Map<(Int, Int), Cell>

fn written(text: Str, purpose: Purpose, of: Origin?) -> List<Cell> {
  text.char_list().map(letter => Cell { letter, purpose, of })
}

fn cells_on(paper: Paper) -> Cells {
  _ = samples.printed(paper)
  var cells = Cells()
  for run in paper.runs {
    for offset, cell in written(run.text, run.purpose, run.of) {
      cells[(run.row, run.column + offset)] = cell
    }
  }

  cells
}

// Reads a box, and rubs it out. Each line is read from its first cell up to the first that's empty.
fn read_out(edit cells: Cells, box: PlainBox) -> List<Cell> {
  var found = List<Cell>()
  for row in box.top..box.top + box.lines {
    if not cells.has((row, box.left)) { break }
    for column in box.left..box.left + box.width {
      found.push(cells.swap_remove((row, column)) else break)
    }
  }

  expect shapes.is_made_of(Text.from_chars(found.map(cell => cell.letter)), box.letters)
  found
}

fn check_item(edit cells: Cells, form: Form, expected: Expected) {
  Expected { item, entries, staying, .. } = expected
  whole = Origin { item: item.label, source: item.source }
  reference = written(form.continuation.marker + item.label, :reference, whole)
  has_moved = staying.any(texts => texts is none)
  if shapes.margin(form, item) is some(margin) and has_moved {
    expect read_out(edit cells, margin) == reference
  }

  (boxes, refers_in_box) = (shapes.boxes(form, item), item.reference_at is none)
  match item.place {
    :box(box) => {
      var pieces = List<List<Cell>>()
      for index, texts in staying {
        if texts is some([text]) {
          pieces.push(written(text, :answer, entries[index][0].origin))
        }
      }

      if has_moved and refers_in_box { pieces.push(reference) }
      expect read_out(edit cells, boxes[0][0])
        == pieces.join(written(box.separator, :separator, whole))
    }
    :rows(_) => for index, row in boxes.first_items(entries.size) {
      if staying[index] is some(texts) {
        for column, box in row {
          expect read_out(edit cells, box)
            == written(texts[column], :answer, entries[index][column].origin)
        }
      } else if refers_in_box {
        expect read_out(edit cells, row[0]) == reference
      }
    }
  }
}

fn check_pages(result: Layout, form: Form, all: [Expected]) {
  expect result.pages.size == form.pages.size
  for index, paper in result.pages {
    page = form.pages[index]
    expect (paper.number, paper.rows, paper.columns) == (index + 1, page.rows, page.columns)
    var cells = cells_on(paper)
    for expected in all.filter(each => each.page == paper.number) {
      check_item(edit cells, form, expected)
    }

    expect cells.keys() == []
  }
}

fn unprintable(form: Form, application: Application) -> List<Unprintable> {
  form.pages
    .flat_map(page => page.items)
    .flat_map(item => by_hand.answers_to(form, item, application))
    .flat_map(entry => entry.map(given => Unprintable {
      of: given.origin,
      letters: given.obstacles(form),
    }))
    .filter(answer => answer.letters != "")
}

fn proofread(form: Form, application: Application) {
  (catalog, at_fault) = (shapes.catalog(), unprintable(form, application))
  result = layout.lay_out(form, application, catalog) catch CannotPrint(refused) {
    expect refused.answers == at_fault and at_fault != []
    return
  }

  expect at_fault == []
  all = expectations(form, application)
  check_pages(result, form, all)
}

test "a layout is what a clerk would have written by hand" (seed: u64) {
  var rng = random.new(seed)
  proofread(shapes.draw_form(edit rng), shapes.draw_application(edit rng))
}
