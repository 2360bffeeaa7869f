// Fits one application onto one form.
part proofs/layout

import json { Json }
import ./alterations { Alteration, Change, Move }
import ./application { Application }
import ./dates
import ./field { Catalog }
import ./filler
import ./form { Box, Form, Rows, Ticks }
import ./form_checks
import ./omissions
import ./paper { Paper, Piece, reading, Run, runs_on, text_in, ticks_for, ticks_in }
import ./phrasebook { Phrasebook }
import ./placing { Fate }
import ./printing { Slot }
import ./promise {
  are_fair, column_of, due_ticks, entry_of, full_text, has_exact_names, has_no_open_cell,
  has_reference, has_true_dates, is_approved_by, kept_text, moved_text, own_tick, pages_show,
  pages_tick, refers_back, sheets_show, tick_box_of,
}
import ./question { Origin, Question }
import ./sheets { Note, NoteValue }
import ./spelling { Alphabet }
import ./wording { Fitted, Wording }

pub data Layout {
  pages: List<Paper>,
  sheets: List<Paper>,
  alterations: List<Alteration>,
  unanswered: List<Origin>,
  not_asked: List<Text>,
}

pub Layout is Json

// Fails with `question.CannotPrint` if an answer has a letter that its box can't take.
pub fn lay_out(form: Form, application: Application, catalog: Catalog) -> Layout {
  proved require form_checks.has_distinct_boxes(form.items()) and application.suits(catalog)
  proved require every item in form.items() {
    form_checks.suits_its_field(item, form, catalog) and form_checks.has_margin_for_ticks(item)
  }

  claim if succeeds { result.pages.size == form.pages.size }

  // Every entry that an item asks for is ticked or printed exactly once, on its page or on the
  // sheets.
  claim if succeeds {
    every item in form.items() {
      any asked: Question, fates: List<Fate> {
        identical(asked.item, item)
          and asked.is_from(form, application, catalog)
          and are_fair(fates, asked, phrasebook_of(form))
          and pages_show(result.pages, asked, fates, form)
          and pages_tick(result.pages, asked, fates)
          and sheets_show(result.sheets, asked, fates, form)
      }
    }
  }

  // A name or a number is only tidied and put in capitals, if its box has the letters.
  claim if succeeds {
    every item in form.items() {
      has_exact_names(result.pages, result.sheets, item, form, application, catalog)
    }
  }

  claim if succeeds {
    every item in form.items() {
      has_true_dates(result.pages, result.sheets, item, application, catalog)
    }
  }

  claim if succeeds and form.filler is not none {
    every index, page in form.pages { has_no_open_cell(result.pages[index].runs, page.items) }
  }

  questions = question.gather(form, application, catalog)
  prove every asked in questions { is_regular(asked) }

  (written, fates) = fill_in_pages(form, questions, phrasebook_of(form))
  spec before = written
  pages = filler.strike_out(written, form)
  prove every i, asked in questions {
    pages_show(pages, asked, fates[i], form) and pages_tick(pages, asked, fates[i])
  } by {
    striking_keeps_answers(before, pages, asked, fates[i], form)
  }

  notes = all_notes(form, questions, fates)
  continued = sheets.lay_out(notes, form, application.file_number)
  prove every i, asked in questions { sheets_show(continued.papers, asked, fates[i], form) }

  prove every i, item in form.items() {
    has_exact_names(pages, continued.papers, item, form, application, catalog)
      and has_true_dates(pages, continued.papers, item, application, catalog)
  } by {
    names_and_dates_are_exact(
      pages,
      continued.papers,
      questions[i],
      fates[i],
      phrasebook_of(form),
      form,
      application,
      catalog,
    )
  }

  Layout {
    pages,
    sheets: continued.papers,
    alterations: list_alterations(questions, fates, continued.starts),
    unanswered: omissions.unanswered(questions, application),
    not_asked: omissions.not_asked(questions, application),
  }
}

fn phrasebook_of(form: Form) -> Phrasebook {
  claim every key, shortened in result.shorts { is_approved_by(form, key, shortened) }

  var book = Phrasebook()
  for phrase, short in form.abbreviations { book.add(form.plain(phrase), form.plain(short)) }
  book
}

// Returns the form's pages, and the fates of each question's entries.
fn fill_in_pages(
  form: Form,
  questions: [Question],
  book: Phrasebook,
) -> (List<Paper>, List<List<Fate>>) {
  proved require are_regular(questions)
  claim result.0.size == form.pages.size and result.1.size == questions.size
  claim every i, asked in questions { are_fair(result.1[i], asked, book) }
  claim every i, asked in questions { pages_show(result.0, asked, result.1[i], form) }
  claim every i, asked in questions { pages_tick(result.0, asked, result.1[i]) }

  var pages = List.filled_by(form.pages.size, index => Paper {
    number: index + 1,
    rows: form.pages[index].rows,
    columns: form.pages[index].columns,
  })

  var fates = List<List<Fate>>()
  for done, asked in questions {
    invariant pages.size == form.pages.size and fates.size == done

    // The pages show the questions that are done, and have nothing yet for the rest.
    invariant every i in 0..done { pages_show(pages, questions[i], fates[i], form) }
    invariant every i in done..questions.size { are_blank_for(pages, questions[i]) }

    // A later question leaves their ticks alone too.
    invariant every i in 0..done { pages_tick(pages, questions[i], fates[i]) }

    spec before = pages
    fates.push(fill_in(edit pages[asked.page - 1], form, asked, book))
    proof filling_shows(before, pages, asked, fates[done], form)
    prove every i in 0..done {
      pages_show(pages, questions[i], fates[i], form) and pages_tick(pages, questions[i], fates[i])
    } by {
      filling_leaves_others(before, pages, asked, fates[done], questions[i], fates[i], form)
    }
  }

  (pages, fates)
}

// Prints what stays on the form, with a reference if anything doesn't. Returns each entry's fate.
fn fill_in(edit page: Paper, form: Form, asked: Question, book: Phrasebook) -> List<Fate> {
  proved require is_regular(asked)
  claim are_fair(result, asked, book)
  claim gains(old page.runs, page.runs, asked, result, result.size)
  claim keeps_other_references(old page.runs, page.runs, asked)
  claim gains_ticks(old page.runs, page.runs, asked, result)
  claim if result.any(fate => fate is :moved) {
    has_reference(page.runs, form.reference(asked.item).char_list(), asked)
  }

  reference = Piece {
    text: form.reference(asked.item).char_list(),
    purpose: :reference,
    of: asked.whole(),
  }

  margin = form.margin(asked.item)
  in_box = if margin is none { some(reference) } else { none }
  fates = match asked.item.place {
    :box(box) => fill_in_box(edit page, box, asked, in_box, book)
    :rows(rows) => fill_in_rows(edit page, rows, asked, in_box, book)
    :ticks(ticks) => fill_in_ticks(edit page, ticks, asked)
  }

  if margin is some(area) and fates.any(fate => fate is :moved) { page.write(area, [reference]) }
  fates
}

fn fill_in_box(
  edit page: Paper,
  box: Box,
  asked: Question,
  reference: Piece?,
  book: Phrasebook,
) -> List<Fate> {
  proved require is_regular(asked)
    and asked.item.place == :box(box)
    and is_reference_for(reference, asked)
  claim ticks_in(page.runs) == ticks_in(old page.runs)
  claim are_fair(result, asked, book)
  claim gains(old page.runs, page.runs, asked, result, result.size)
  claim keeps_other_references(old page.runs, page.runs, asked)
  claim if reference is some(mark) and result.any(fate => fate is :moved) {
    has_reference(page.runs, mark.text, asked)
  }

  separator = Piece { text: box.separator.char_list(), purpose: :separator, of: asked.whole() }
  entries = asked.wordings.map(entry => entry[0])
  kept = placing.fill_box(entries, asked.slots[0], separator.text.size, reference?.text.size, book)
  fates = List.filled_by(entries.size, entry => if entry < kept.size {
    Fate.on_form([kept[entry]])
  } else {
    :moved
  })

  prove entries.sum(entry => entry.full.size)
    == asked.wordings.sum(entry => entry.first()?.full.size else 0)
  prove are_fair(fates, asked, book)

  var pieces = List<Piece>()
  for entry, fitted in kept {
    invariant every of: Origin {
      text_in(pieces, :answer, of)
        == if entry_of(of) < entry { kept_text(of, asked, fates) } else { [] }
    }

    invariant every of: Origin { text_in(pieces, :reference, of).size == 0 }

    if entry > 0 { pieces.push(separator) }
    pieces.push(Piece { text: fitted.text, purpose: :answer, of: asked.origin(entry) })
  }

  if kept.size < entries.size and reference is some(mark) {
    if kept.size > 0 { pieces.push(separator) }
    pieces.push(mark)
  }

  page.write(box.area(), pieces)
  fates
}

fn fill_in_rows(
  edit page: Paper,
  rows: Rows,
  asked: Question,
  reference: Piece?,
  book: Phrasebook,
) -> List<Fate> {
  proved require is_regular(asked)
    and asked.item.place == :rows(rows)
    and is_reference_for(reference, asked)
  proved require (reference is none) == (asked.item.reference_at is not none)
  claim ticks_in(page.runs) == ticks_in(old page.runs)
  claim are_fair(result, asked, book)
  claim gains(old page.runs, page.runs, asked, result, result.size)
  claim keeps_other_references(old page.runs, page.runs, asked)
  claim if reference is some(mark) and result.any(fate => fate is :moved) {
    has_reference(page.runs, mark.text, asked)
  }

  fates = placing.fill_rows(asked.wordings, asked.slots, rows.at.size, reference is none, book)
  for entry, fate in fates.first_items(rows.at.size) {
    // The page gains this item's reference if an entry has moved, and no other item's.
    invariant keeps_other_references(old page.runs, page.runs, asked)
    invariant if reference is some(mark) and fates[..entry].any(each => each is :moved) {
      has_reference(page.runs, mark.text, asked)
    }

    match fate {
      :on_form(row) => write_row(edit page, rows, asked, entry, row)
      :ticked => panic("a row has no tick box")
      :moved => if reference is some(mark) {
        page.write(rows.columns[0].area(rows.at[entry]), [copy mark])
      }
    }
  }

  fates
}

fn write_row(edit page: Paper, rows: Rows, asked: Question, entry: Size, row: [Fitted]) {
  proved require is_regular(asked) and entry < asked.wordings.size and row.size == asked.parts.size
  claim gains_row(old page.runs, page.runs, asked, entry, row)
  claim ticks_in(page.runs) == ticks_in(old page.runs)

  for column, fitted in row {
    invariant gains_row(old page.runs, page.runs, asked, entry, row[..column])

    piece = Piece { text: fitted.text, purpose: :answer, of: asked.origin(entry, column) }
    prove every of: Origin {
      (of == piece.of) == (entry_of(of) == entry and column_of(of, asked) == some(column))
    }

    page.write(rows.columns[column].area(rows.at[entry]), [piece])
  }
}

fn fill_in_ticks(edit page: Paper, ticks: Ticks, asked: Question) -> List<Fate> {
  proved require is_regular(asked) and asked.item.place == :ticks(ticks)
  claim are_ticked_or_moved(result, asked) and result.size == asked.typed.size
  claim gains_ticks(old page.runs, page.runs, asked, result)
  claim keeps_text(old page.runs, page.runs)

  var fates = List<Fate>()
  for entry, typed in asked.typed {
    invariant fates.size == entry and are_ticked_or_moved(fates, asked)
    invariant keeps_text(old page.runs, page.runs)
    invariant every of: Origin {
      ticks_for(page.runs, of)
        == ticks_for(old page.runs, of)
          + if entry_of(of) < entry { own_tick(of, asked) } else { [] }
    }

    if asked.item.tick_box(typed[0]) is some(at) {
      page.tick(at, asked.origin(entry))
      fates.push(:ticked)
    } else {
      fates.push(:moved)
    }
  }

  if ticks.other is some(at) and fates.any(fate => fate is :moved) { page.tick(at, asked.whole()) }
  fates
}

fn all_notes(form: Form, questions: [Question], fates: [List<Fate>]) -> List<Note> {
  proved require are_regular(questions) and fates.size == questions.size
  proved require every i, asked in questions { fates[i].size == asked.wordings.size }
  claim every i, asked in questions { notes_show(result, asked, fates[i], form) }

  var notes = List<Note>()
  for done, asked in questions {
    // The notes show the questions that are done, and have nothing yet for the rest.
    invariant every i in 0..done { notes_show(notes, questions[i], fates[i], form) }
    invariant every i in done..questions.size { notes_show(notes, questions[i], [], form) }

    notes.append(notes_for(form, asked, fates[done]))
  }

  notes
}

fn notes_for(form: Form, asked: Question, fates: [Fate]) -> List<Note> {
  proved require is_regular(asked) and fates.size == asked.wordings.size
  claim notes_show(result, asked, fates, form) and are_only_for(result, asked)

  var notes = List<Note>()
  for entry, fate in fates {
    if fate is :moved { notes.push(note_for(form, asked, entry)) }
  }

  notes
}

fn note_for(form: Form, asked: Question, entry: Size) -> Note {
  proved require is_regular(asked) and entry < asked.wordings.size
  claim refers_back(result.heading, result.origin, asked, entry, form)
  claim every of: Origin {
    result.text_for(of) == if entry_of(of) == entry { full_text(of, asked) } else { [] }
  }

  origin = asked.origin(entry)
  var heading = "{form.reference(asked.item)} ({form.continuation.page_word} {asked.page})"
  if origin.entry is some(number) { heading.add(" #{number}") }
  var note = Note { origin, heading, values: [] }
  for column, wording in asked.wordings[entry] {
    invariant every of: Origin {
      note.text_for(of)
        == if entry_of(of) == entry and (column_of(of, asked) else 0) < column {
          full_text(of, asked)
        } else {
          []
        }
    }

    if not wording.full.is_empty() {
      note.values.push(NoteValue { part: asked.parts[column], text: wording.full })
    }
  }

  note
}

// `starts` has a sheet's number for each entry that moved, in order.
fn list_alterations(questions: [Question], fates: [List<Fate>], starts: [Int]) -> List<Alteration> {
  var listed = List<Alteration>(), moved = 0
  for index, asked in questions {
    for entry, fate in fates[index] {
      for column, wording in asked.wordings[entry] {
        typed = asked.typed[entry][column] else continue
        fitted = if fate is :on_form(row) { row[column] } else { wording.in_full() }
        slot = asked.slots[column]
        changes: List<Change> = match slot.printer.style {
          _ if fate is :ticked => [alterations.ticking(typed)]
          :date(pattern) => [alterations.formatting(typed, pattern, fitted.text)]
          :exact | :text => alterations.changes(typed, wording.plain, fitted, slot.printer.alphabet)
        }

        for change in changes { listed.push(Alteration(asked.origin(entry, column), change)) }
      }

      if fate is :moved {
        listed.push(Alteration(asked.origin(entry), :moved(Move { sheet: starts[moved] })))
        moved += 1
      }
    }
  }

  listed
}
