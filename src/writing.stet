// Writes on the form's pages what stays there, in each of the three kinds of place.
part proofs/writing

import ./form { Box, Form, Rows, Ticks }
import ./paper { Paper, Piece, reading, Run, text_in, ticks_for, ticks_in }
import ./phrasebook { Phrasebook }
import ./placing { Fate }
import ./promise {
  are_fair, column_of, due_ticks, entry_of, has_reference, kept_text, own_tick, pages_show,
  pages_tick, tick_box_of,
}
import ./question { are_regular, is_regular, Origin, Question }
import ./wording { Fitted }

// Returns the form's pages, and the fates of each question's entries.
pub fn fill_in_pages(
  form: Form,
  questions: [Question],
  book: Phrasebook,
) -> (List<Paper>, List<List<Fate>>) {
  proved require are_regular(questions)
  claim result.0.size == form.pages.size and result.1.size == questions.size
  claim every i, asked in questions { are_fair(result.1[i], asked, book) }
  claim every i, asked in questions { pages_show(result.0, asked, result.1[i], form) }
  claim every i, asked in questions { pages_tick(result.0, asked, result.1[i]) }

  var pages = List.filled_by(form.pages.size, index => Paper {
    number: index + 1,
    rows: form.pages[index].rows,
    columns: form.pages[index].columns,
  })

  var fates = List<List<Fate>>()
  for done, asked in questions {
    invariant pages.size == form.pages.size and fates.size == done

    // The pages show the questions that are done, and have nothing yet for the rest.
    invariant every i in 0..done { pages_show(pages, questions[i], fates[i], form) }
    invariant every i in done..questions.size { are_blank_for(pages, questions[i]) }

    // A later question leaves their ticks alone too.
    invariant every i in 0..done { pages_tick(pages, questions[i], fates[i]) }

    spec before = pages
    fates.push(fill_in(edit pages[asked.page - 1], form, asked, book))
    proof filling_shows(before, pages, asked, fates[done], form)
    prove every i in 0..done {
      pages_show(pages, questions[i], fates[i], form) and pages_tick(pages, questions[i], fates[i])
    } by {
      filling_leaves_others(before, pages, asked, fates[done], questions[i], fates[i], form)
    }
  }

  (pages, fates)
}

// Prints what stays on the form, with a reference if anything doesn't. Returns each entry's fate.
fn fill_in(edit page: Paper, form: Form, asked: Question, book: Phrasebook) -> List<Fate> {
  proved require is_regular(asked)
  claim are_fair(result, asked, book)
  claim gains(old page.runs, page.runs, asked, result, result.size)
  claim keeps_other_references(old page.runs, page.runs, asked)
  claim gains_ticks(old page.runs, page.runs, asked, result)
  claim if result.any(fate => fate is :moved) {
    has_reference(page.runs, form.reference(asked.item).char_list(), asked)
  }

  reference = Piece {
    text: form.reference(asked.item).char_list(),
    purpose: :reference,
    of: asked.whole(),
  }

  margin = form.margin(asked.item)
  in_box = if margin is none { some(reference) } else { none }
  fates = match asked.item.place {
    :box(box) => fill_in_box(edit page, box, asked, in_box, book)
    :rows(rows) => fill_in_rows(edit page, rows, asked, in_box, book)
    :ticks(ticks) => fill_in_ticks(edit page, ticks, asked)
  }

  if margin is some(area) and fates.any(fate => fate is :moved) { page.write(area, [reference]) }
  fates
}

fn fill_in_box(
  edit page: Paper,
  box: Box,
  asked: Question,
  reference: Piece?,
  book: Phrasebook,
) -> List<Fate> {
  proved require is_regular(asked)
    and asked.item.place == :box(box)
    and is_reference_for(reference, asked)
  claim ticks_in(page.runs) == ticks_in(old page.runs)
  claim are_fair(result, asked, book)
  claim gains(old page.runs, page.runs, asked, result, result.size)
  claim keeps_other_references(old page.runs, page.runs, asked)
  claim if reference is some(mark) and result.any(fate => fate is :moved) {
    has_reference(page.runs, mark.text, asked)
  }

  separator = Piece { text: box.separator.char_list(), purpose: :separator, of: asked.whole() }
  entries = asked.wordings.map(entry => entry[0])
  kept = placing.fill_box(entries, asked.slots[0], separator.text.size, reference?.text.size, book)
  fates = List.filled_by(entries.size, entry => if entry < kept.size {
    Fate.on_form([kept[entry]])
  } else {
    :moved
  })

  prove entries.sum(entry => entry.full.size)
    == asked.wordings.sum(entry => entry.first()?.full.size else 0)
  prove are_fair(fates, asked, book)

  var pieces = List<Piece>()
  for entry, fitted in kept {
    invariant every of: Origin {
      text_in(pieces, :answer, of)
        == if entry_of(of) < entry { kept_text(of, asked, fates) } else { [] }
    }

    invariant every of: Origin { text_in(pieces, :reference, of).size == 0 }

    if entry > 0 { pieces.push(separator) }
    pieces.push(Piece { text: fitted.text, purpose: :answer, of: asked.origin(entry) })
  }

  if kept.size < entries.size and reference is some(mark) {
    if kept.size > 0 { pieces.push(separator) }
    pieces.push(mark)
  }

  page.write(box.area(), pieces)
  fates
}

fn fill_in_rows(
  edit page: Paper,
  rows: Rows,
  asked: Question,
  reference: Piece?,
  book: Phrasebook,
) -> List<Fate> {
  proved require is_regular(asked)
    and asked.item.place == :rows(rows)
    and is_reference_for(reference, asked)
  proved require (reference is none) == (asked.item.reference_at is not none)
  claim ticks_in(page.runs) == ticks_in(old page.runs)
  claim are_fair(result, asked, book)
  claim gains(old page.runs, page.runs, asked, result, result.size)
  claim keeps_other_references(old page.runs, page.runs, asked)
  claim if reference is some(mark) and result.any(fate => fate is :moved) {
    has_reference(page.runs, mark.text, asked)
  }

  fates = placing.fill_rows(asked.wordings, asked.slots, rows.at.size, reference is none, book)
  for entry, fate in fates.first_items(rows.at.size) {
    // The page gains this item's reference if an entry has moved, and no other item's.
    invariant keeps_other_references(old page.runs, page.runs, asked)
    invariant if reference is some(mark) and fates[..entry].any(each => each is :moved) {
      has_reference(page.runs, mark.text, asked)
    }

    match fate {
      :on_form(row) => write_row(edit page, rows, asked, entry, row)
      :ticked => panic("a row has no tick box")
      :moved => if reference is some(mark) {
        page.write(rows.columns[0].area(rows.at[entry]), [copy mark])
      }
    }
  }

  fates
}

fn write_row(edit page: Paper, rows: Rows, asked: Question, entry: Size, row: [Fitted]) {
  proved require is_regular(asked) and entry < asked.wordings.size and row.size == asked.parts.size
  claim gains_row(old page.runs, page.runs, asked, entry, row)
  claim ticks_in(page.runs) == ticks_in(old page.runs)

  for column, fitted in row {
    invariant gains_row(old page.runs, page.runs, asked, entry, row[..column])

    piece = Piece { text: fitted.text, purpose: :answer, of: asked.origin(entry, column) }
    prove every of: Origin {
      (of == piece.of) == (entry_of(of) == entry and column_of(of, asked) == some(column))
    }

    page.write(rows.columns[column].area(rows.at[entry]), [piece])
  }
}

fn fill_in_ticks(edit page: Paper, ticks: Ticks, asked: Question) -> List<Fate> {
  proved require is_regular(asked) and asked.item.place == :ticks(ticks)
  claim are_ticked_or_moved(result, asked) and result.size == asked.typed.size
  claim gains_ticks(old page.runs, page.runs, asked, result)
  claim keeps_text(old page.runs, page.runs)

  var fates = List<Fate>()
  for entry, typed in asked.typed {
    invariant fates.size == entry and are_ticked_or_moved(fates, asked)
    invariant keeps_text(old page.runs, page.runs)
    invariant every of: Origin {
      ticks_for(page.runs, of)
        == ticks_for(old page.runs, of)
          + if entry_of(of) < entry { own_tick(of, asked) } else { [] }
    }

    if asked.item.tick_box(typed[0]) is some(at) {
      page.tick(at, asked.origin(entry))
      fates.push(:ticked)
    } else {
      fates.push(:moved)
    }
  }

  if ticks.other is some(at) and fates.any(fate => fate is :moved) { page.tick(at, asked.whole()) }
  fates
}
