// Writes a note for each entry that moved, for sheets.stet to lay out.
import ./form { Form }
import ./placing { Fate }
import ./promise { column_of, entry_of, full_text, moved_text, refers_back }
import ./question { are_regular, is_regular, Origin, Question }
import ./sheets { Note, NoteValue }

spec fn noted(notes: [Note], of: Origin) -> [Char] { notes.flat_map(note => note.text_for(of)) }

// The same as `sheets_show`, before the notes are drawn.
pub spec fn notes_show(notes: [Note], asked: Question, fates: [Fate], form: Form) -> Bool {
  has_answers = every of: Origin {
    if of.item == asked.item.label { noted(notes, of) == moved_text(of, asked, fates) }
  }

  has_answers and every entry, fate in fates {
    if fate is :moved {
      any note in notes { refers_back(note.heading, note.origin, asked, entry, form) }
    }
  }
}

spec fn are_only_for(notes: [Note], asked: Question) -> Bool {
  every of: Origin { of.item == asked.item.label or noted(notes, of).size == 0 }
}

pub fn all_notes(form: Form, questions: [Question], fates: [List<Fate>]) -> List<Note> {
  proved require are_regular(questions) and fates.size == questions.size
  proved require every i, asked in questions { fates[i].size == asked.wordings.size }
  claim every i, asked in questions { notes_show(result, asked, fates[i], form) }

  var notes = List<Note>()
  for done, asked in questions {
    // The notes show the questions that are done, and have nothing yet for the rest.
    invariant every i in 0..done { notes_show(notes, questions[i], fates[i], form) }
    invariant every i in done..questions.size { notes_show(notes, questions[i], [], form) }

    notes.append(notes_for(form, asked, fates[done]))
  }

  notes
}

fn notes_for(form: Form, asked: Question, fates: [Fate]) -> List<Note> {
  proved require is_regular(asked) and fates.size == asked.wordings.size
  claim notes_show(result, asked, fates, form) and are_only_for(result, asked)

  var notes = List<Note>()
  for entry, fate in fates {
    if fate is :moved { notes.push(note_for(form, asked, entry)) }
  }

  notes
}

fn note_for(form: Form, asked: Question, entry: Size) -> Note {
  proved require is_regular(asked) and entry < asked.wordings.size
  claim refers_back(result.heading, result.origin, asked, entry, form)
  claim every of: Origin {
    result.text_for(of) == if entry_of(of) == entry { full_text(of, asked) } else { [] }
  }

  origin = asked.origin(entry)
  var heading = "{form.reference(asked.item)} ({form.continuation.page_word} {asked.page})"
  if origin.entry is some(number) { heading.add(" #{number}") }
  var note = Note { origin, heading, values: [] }
  for column, wording in asked.wordings[entry] {
    invariant every of: Origin {
      note.text_for(of)
        == if entry_of(of) == entry and (column_of(of, asked) else 0) < column {
          full_text(of, asked)
        } else {
          []
        }
    }

    if not wording.full.is_empty() {
      note.values.push(NoteValue { part: asked.parts[column], text: wording.full })
    }
  }

  note
}
