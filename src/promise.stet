// The terms of the claims on `layout.lay_out`. Nothing here is run.
import ./fitting { Fitted, is_in_full, is_whole }
import ./paper { Paper, reading, Run, runs_on }
import ./phrasebook { Phrasebook }
import ./placing { Fate }
import ./question { Origin, Question }
import ./form

// Each entry has one fate. If it stays, it's whole, and is abbreviated only if it's text that
// doesn't fit in full.
pub spec fn are_fair(fates: [Fate], asked: Question, book: Phrasebook) -> Bool {
  fates.size == asked.wordings.size and every entry, fate in fates {
    if fate is :on_form(row) {
      row.size == asked.slots.size
        and row.size == asked.wordings[entry].size
        and every column, fitted in row {
          is_in_full(fitted, asked.wordings[entry][column])
            or asked.slots[column].kind is :text
              and cells_needed(asked, asked.wordings[entry][column].full)
                > asked.slots[column].capacity
              and is_whole(
                fitted,
                asked.wordings[entry][column],
                asked.slots[column].alphabet,
                book,
              )
        }
    }
  }
}

// A row's box takes one wording, and a lone box takes every entry, with separators between them.
spec fn cells_needed(asked: Question, wording: [Char]) -> Int {
  :box(box) = asked.item.place else return wording.size
  asked.wordings.sum(entry => entry.first()?.full.size else 0)
    + box.separator.char_list().size * (asked.wordings.size - 1)
}

pub spec fn entry_of(of: Origin) -> Int { (of.entry else 1) - 1 }

// Returns which column of `asked` an origin names, if it names one of its answers.
pub spec fn column_of(of: Origin, asked: Question) -> Int? {
  is_own = of.item == asked.item.label
    and of.source == asked.item.source
    and (of.entry is not none) == asked.is_list
  if is_own { asked.parts.find_where(part => part == of.part) } else { none }
}

// What the form should have for an origin. It's nothing if that entry moved, or doesn't exist.
pub spec fn kept_text(of: Origin, asked: Question, fates: [Fate]) -> [Char] {
  column = column_of(of, asked) else return []
  if fates.get(entry_of(of)) is some(:on_form(row)) and row.get(column) is some(fitted) {
    fitted.text
  } else {
    []
  }
}

// What the sheets should have for an origin. It's nothing if that entry stayed, or doesn't exist.
pub spec fn moved_text(of: Origin, asked: Question, fates: [Fate]) -> [Char] {
  if fates.get(entry_of(of)) is some(:moved) { full_text(of, asked) } else { [] }
}

pub spec fn full_text(of: Origin, asked: Question) -> [Char] {
  column = column_of(of, asked) else return []
  if asked.wordings.get(entry_of(of)) is some(row) and row.get(column) is some(wording) {
    wording.full
  } else {
    []
  }
}

// Each answer that stays is on its own page once, and on no other. If any moves, that page has the
// item's reference.
pub spec fn pages_show(pages: [Paper], asked: Question, fates: [Fate], form: form.Form) -> Bool {
  opaque
  every index, page in pages {
    is_own = index + 1 == asked.page
    has_answers = every of: Origin {
      if of.item == asked.item.label {
        reading(page.runs, :answer, of) == if is_own { kept_text(of, asked, fates) } else { [] }
      }
    }

    has_answers
      and if is_own and fates.any(fate => fate is :moved) {
        has_reference(page.runs, form.reference(asked.item).char_list(), asked)
      }
  }
}

// Each answer that moves is on the sheets once, in full, and they have a heading for its entry.
// Those that stay aren't there.
pub spec fn sheets_show(sheets: [Paper], asked: Question, fates: [Fate], form: form.Form) -> Bool {
  opaque
  has_answers = every of: Origin {
    if of.item == asked.item.label {
      reading(runs_on(sheets), :answer, of) == moved_text(of, asked, fates)
    }
  }

  has_answers and every entry, fate in fates {
    if fate is :moved {
      any run in runs_on(sheets) {
        run.purpose is :heading
          and run.of is some(of)
          and refers_back(run.text, of, asked, entry, form)
      }
    }
  }
}

pub spec fn refers_back(
  heading: Text,
  of: Origin,
  asked: Question,
  entry: Int,
  form: form.Form,
) -> Bool {
  of.item == asked.item.label
    and entry_of(of) == entry
    and heading.starts_with(form.reference(asked.item))
}

// Several rows may each have the reference, so this looks at the last.
pub spec fn has_reference(runs: [Run], reference: [Char], asked: Question) -> Bool {
  shown = reading(runs, :reference, asked.whole())
  reference.size <= shown.size and shown[shown.size - reference.size..] == reference
}
