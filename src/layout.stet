// Fits one application onto one form.
part proofs/layout

import json { Json }
import ./alterations { Alteration, Change, Move }
import ./application { Application }
import ./dates
import ./field { Catalog }
import ./filler
import ./form { Form }
import ./form_checks
import ./omissions
import ./paper { Paper, reading, runs_on }
import ./phrasebook { Phrasebook }
import ./placing { Fate }
import ./printing { Slot }
import ./promise {
  are_fair, column_of, entry_of, full_text, has_exact_names, has_no_open_cell, has_true_dates,
  is_approved_by, kept_text, moved_text, pages_show, pages_tick, refers_back, sheets_show,
}
import ./question { are_regular, is_regular, Origin, Question }
import ./sheets { Note, NoteValue }
import ./spelling { Alphabet }
import ./wording { Wording }
import ./writing

pub data Layout {
  pages: List<Paper>,
  sheets: List<Paper>,
  alterations: List<Alteration>,
  unanswered: List<Origin>,
  not_asked: List<Text>,
}

pub Layout is Json

// Fails with `question.CannotPrint` if an answer has a letter that its box can't take.
pub fn lay_out(form: Form, application: Application, catalog: Catalog) -> Layout {
  proved require form_checks.has_distinct_boxes(form.items()) and application.suits(catalog)
  proved require every item in form.items() {
    form_checks.suits_its_field(item, form, catalog) and form_checks.has_margin_for_ticks(item)
  }

  claim if succeeds { result.pages.size == form.pages.size }

  // Every entry that an item asks for is ticked or printed exactly once, on its page or on the
  // sheets.
  claim if succeeds {
    every item in form.items() {
      any asked: Question, fates: List<Fate> {
        identical(asked.item, item)
          and asked.is_from(form, application, catalog)
          and are_fair(fates, asked, phrasebook_of(form))
          and pages_show(result.pages, asked, fates, form)
          and pages_tick(result.pages, asked, fates)
          and sheets_show(result.sheets, asked, fates, form)
      }
    }
  }

  // A name or a number is only tidied and put in capitals, if its box has the letters.
  claim if succeeds {
    every item in form.items() {
      has_exact_names(result.pages, result.sheets, item, form, application, catalog)
    }
  }

  claim if succeeds {
    every item in form.items() {
      has_true_dates(result.pages, result.sheets, item, application, catalog)
    }
  }

  claim if succeeds and form.filler is not none {
    every index, page in form.pages { has_no_open_cell(result.pages[index].runs, page.items) }
  }

  questions = question.gather(form, application, catalog)
  prove every asked in questions { is_regular(asked) }

  (written, fates) = writing.fill_in_pages(form, questions, phrasebook_of(form))
  spec before = written
  pages = filler.strike_out(written, form)
  prove every i, asked in questions {
    pages_show(pages, asked, fates[i], form) and pages_tick(pages, asked, fates[i])
  } by {
    striking_keeps_answers(before, pages, asked, fates[i], form)
  }

  notes = all_notes(form, questions, fates)
  continued = sheets.lay_out(notes, form, application.file_number)
  prove every i, asked in questions { sheets_show(continued.papers, asked, fates[i], form) }

  prove every i, item in form.items() {
    has_exact_names(pages, continued.papers, item, form, application, catalog)
      and has_true_dates(pages, continued.papers, item, application, catalog)
  } by {
    names_and_dates_are_exact(
      pages,
      continued.papers,
      questions[i],
      fates[i],
      phrasebook_of(form),
      form,
      application,
      catalog,
    )
  }

  Layout {
    pages,
    sheets: continued.papers,
    alterations: list_alterations(questions, fates, continued.starts),
    unanswered: omissions.unanswered(questions, application),
    not_asked: omissions.not_asked(questions, application),
  }
}

fn phrasebook_of(form: Form) -> Phrasebook {
  claim every key, shortened in result.shorts { is_approved_by(form, key, shortened) }

  var book = Phrasebook()
  for phrase, short in form.abbreviations { book.add(form.plain(phrase), form.plain(short)) }
  book
}

fn all_notes(form: Form, questions: [Question], fates: [List<Fate>]) -> List<Note> {
  proved require are_regular(questions) and fates.size == questions.size
  proved require every i, asked in questions { fates[i].size == asked.wordings.size }
  claim every i, asked in questions { notes_show(result, asked, fates[i], form) }

  var notes = List<Note>()
  for done, asked in questions {
    // The notes show the questions that are done, and have nothing yet for the rest.
    invariant every i in 0..done { notes_show(notes, questions[i], fates[i], form) }
    invariant every i in done..questions.size { notes_show(notes, questions[i], [], form) }

    notes.append(notes_for(form, asked, fates[done]))
  }

  notes
}

fn notes_for(form: Form, asked: Question, fates: [Fate]) -> List<Note> {
  proved require is_regular(asked) and fates.size == asked.wordings.size
  claim notes_show(result, asked, fates, form) and are_only_for(result, asked)

  var notes = List<Note>()
  for entry, fate in fates {
    if fate is :moved { notes.push(note_for(form, asked, entry)) }
  }

  notes
}

fn note_for(form: Form, asked: Question, entry: Size) -> Note {
  proved require is_regular(asked) and entry < asked.wordings.size
  claim refers_back(result.heading, result.origin, asked, entry, form)
  claim every of: Origin {
    result.text_for(of) == if entry_of(of) == entry { full_text(of, asked) } else { [] }
  }

  origin = asked.origin(entry)
  var heading = "{form.reference(asked.item)} ({form.continuation.page_word} {asked.page})"
  if origin.entry is some(number) { heading.add(" #{number}") }
  var note = Note { origin, heading, values: [] }
  for column, wording in asked.wordings[entry] {
    invariant every of: Origin {
      note.text_for(of)
        == if entry_of(of) == entry and (column_of(of, asked) else 0) < column {
          full_text(of, asked)
        } else {
          []
        }
    }

    if not wording.full.is_empty() {
      note.values.push(NoteValue { part: asked.parts[column], text: wording.full })
    }
  }

  note
}

// `starts` has a sheet's number for each entry that moved, in order.
fn list_alterations(questions: [Question], fates: [List<Fate>], starts: [Int]) -> List<Alteration> {
  var listed = List<Alteration>(), moved = 0
  for index, asked in questions {
    for entry, fate in fates[index] {
      for column, wording in asked.wordings[entry] {
        typed = asked.typed[entry][column] else continue
        fitted = if fate is :on_form(row) { row[column] } else { wording.in_full() }
        slot = asked.slots[column]
        changes: List<Change> = match slot.printer.style {
          _ if fate is :ticked => [alterations.ticking(typed)]
          :date(pattern) => [alterations.formatting(typed, pattern, fitted.text)]
          :exact | :text => alterations.changes(typed, wording.plain, fitted, slot.printer.alphabet)
        }

        for change in changes { listed.push(Alteration(asked.origin(entry, column), change)) }
      }

      if fate is :moved {
        listed.push(Alteration(asked.origin(entry), :moved(Move { sheet: starts[moved] })))
        moved += 1
      }
    }
  }

  listed
}
