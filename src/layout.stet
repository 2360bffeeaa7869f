// Fits one application onto one form.
import json { Json }
import ./alterations { Alteration, Move }
import ./application { Application }
import ./field { Catalog }
import ./form { Box, Form, Rows }
import ./omissions
import ./paper { Paper, Piece }
import ./phrasebook { Phrasebook }
import ./placing { Fate }
import ./question { Origin, Question }
import ./sheets { Note, NoteValue }

pub data Layout {
  pages: List<Paper>,
  sheets: List<Paper>,
  alterations: List<Alteration>,
  unanswered: List<Origin>,
  not_asked: List<Text>,
}

pub Layout is Json

// Fails with `question.CannotPrint` if an answer has a letter that its box can't take. The form and
// the application have to have been validated.
pub fn lay_out(form: Form, application: Application, catalog: Catalog) -> Layout {
  questions = question.gather(form, application, catalog)
  var book = Phrasebook()
  for phrase, short in form.abbreviations { book.add(phrase, form.cased(short)) }

  var pages = List.filled_by(form.pages.size, index => Paper {
    number: index + 1,
    rows: form.pages[index].rows,
    columns: form.pages[index].columns,
  })

  var fates = List<List<Fate>>(), notes = List<Note>()
  for asked in questions {
    placed = fill_in(edit pages[asked.page - 1], form, asked, book)
    for entry, fate in placed {
      if fate is :moved { notes.push(note_for(form, asked, entry)) }
    }

    fates.push(placed)
  }

  continued = sheets.lay_out(notes, form, application.file_number)
  Layout {
    pages,
    sheets: continued.papers,
    alterations: list_alterations(questions, fates, continued.starts),
    unanswered: omissions.unanswered(questions, application),
    not_asked: omissions.not_asked(questions, application),
  }
}

// Prints what stays on the form, with a reference if anything doesn't. Returns each entry's fate.
fn fill_in(edit page: Paper, form: Form, asked: Question, book: Phrasebook) -> List<Fate> {
  reference = Piece {
    text: form.reference(asked.item).char_list(),
    purpose: :reference,
    of: asked.whole(),
  }

  margin = form.margin(asked.item)
  in_box = if margin is none { some(reference) } else { none }
  fates = match asked.item.place {
    :box(box) => fill_in_box(edit page, box, asked, in_box, book)
    :rows(rows) => fill_in_rows(edit page, rows, asked, in_box, book)
  }

  if margin is some(area) and fates.any(fate => fate is :moved) { page.write(area, [reference]) }
  fates
}

fn fill_in_box(
  edit page: Paper,
  box: Box,
  asked: Question,
  reference: Piece?,
  book: Phrasebook,
) -> List<Fate> {
  separator = Piece { text: box.separator.char_list(), purpose: :separator, of: asked.whole() }
  entries = asked.wordings.map(entry => entry[0])
  kept = placing.fill_box(entries, asked.slots[0], separator.text.size, reference?.text.size, book)

  var pieces = List<Piece>()
  for entry, fitted in kept {
    if entry > 0 { pieces.push(separator) }
    pieces.push(Piece { text: fitted.text, purpose: :answer, of: asked.origin(entry) })
  }

  if kept.size < entries.size and reference is some(mark) {
    if kept.size > 0 { pieces.push(separator) }
    pieces.push(mark)
  }

  page.write(asked.item.columns()[0].area(asked.item.origins()[0]), pieces)
  List.filled_by(entries.size, entry => if entry < kept.size {
    Fate.on_form([kept[entry]])
  } else {
    :moved
  })
}

fn fill_in_rows(
  edit page: Paper,
  rows: Rows,
  asked: Question,
  reference: Piece?,
  book: Phrasebook,
) -> List<Fate> {
  fates = placing.fill_rows(asked.wordings, asked.slots, rows.at.size, reference is none, book)
  for entry, fate in fates.first_items(rows.at.size) {
    match fate {
      :on_form(row) => for column, fitted in row {
        piece = Piece { text: fitted.text, purpose: :answer, of: asked.origin(entry, column) }
        page.write(rows.columns[column].area(rows.at[entry]), [piece])
      }
      :moved => if reference is some(mark) {
        page.write(rows.columns[0].area(rows.at[entry]), [copy mark])
      }
    }
  }

  fates
}

fn note_for(form: Form, asked: Question, entry: Size) -> Note {
  origin = asked.origin(entry)
  var heading = "{form.reference(asked.item)} ({form.continuation.page_word} {asked.page})"
  if origin.entry is some(number) { heading.add(" #{number}") }
  values = List.filled_by(asked.parts.size, column => NoteValue {
    part: asked.parts[column],
    text: asked.wordings[entry][column].full,
  })

  Note { origin, heading, values: values.filter(value => not value.text.is_empty()) }
}

// `starts` has a sheet's number for each entry that moved, in order.
fn list_alterations(questions: [Question], fates: [List<Fate>], starts: [Int]) -> List<Alteration> {
  var listed = List<Alteration>(), moved = 0
  for index, asked in questions {
    for entry, fate in fates[index] {
      for column, wording in asked.wordings[entry] {
        typed = asked.typed[entry][column] else continue
        fitted = if fate is :on_form(row) { row[column] } else { wording.in_full() }
        for change in alterations.changes(
          typed,
          wording.plain,
          fitted,
          asked.slots[column].alphabet,
        ) {
          listed.push(Alteration(asked.origin(entry, column), change))
        }
      }

      if fate is :moved {
        listed.push(Alteration(asked.origin(entry), :moved(Move { sheet: starts[moved] })))
        moved += 1
      }
    }
  }

  listed
}
