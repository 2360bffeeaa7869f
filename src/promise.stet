// The terms of the claims on `layout.lay_out`. Nothing here is run.
import ./application { Application }
import ./dates
import ./field { Catalog }
import ./fitting { is_whole }
import ./grid { Position }
import ./paper { is_printed, Paper, reading, Run, runs_on, ticks_for }
import ./phrasebook { Phrasebook }
import ./placing { Fate }
import ./printing { Slot }
import ./question { Origin, Question }
import ./wording { Fitted, is_in_full, Wording }
import ./form

// Each entry has one fate, and there's a reason for it.
pub spec fn are_fair(fates: [Fate], asked: Question, book: Phrasebook) -> Bool {
  fates.size == asked.wordings.size and every entry, wordings in asked.wordings {
    wordings.size == asked.slots.size and match fates[entry] {
      :on_form(row) => asked.item.place is not :ticks(_)
        and row.size == wordings.size
        and every column, fitted in row {
          may_print(fitted, wordings[column], asked.slots[column], asked, book)
        }
      :ticked => tick_box_of(entry, asked) is not none
      :moved if asked.item.place is :ticks(_) => tick_box_of(entry, asked) is none
      :moved => has_no_row(entry, asked) or any column, wording in wordings {
        cells_needed(asked, wording.full) > asked.slots[column].capacity
      }
    }
  }
}

// Only text that doesn't fit in full is shortened, and then only by approved abbreviations.
spec fn may_print(
  fitted: Fitted,
  wording: Wording,
  slot: Slot,
  asked: Question,
  book: Phrasebook,
) -> Bool {
  is_in_full(fitted, wording)
    or slot.printer.style is :text
      and cells_needed(asked, wording.full) > slot.capacity
      and is_whole(fitted, wording, slot, book)
}

pub spec fn tick_box_of(entry: Int, asked: Question) -> Position? {
  question.box_for(try (try asked.typed.get(entry)).first(), asked.item)
}

spec fn has_no_row(entry: Int, asked: Question) -> Bool {
  :rows(rows) = asked.item.place else return false
  gives_up_last = asked.item.reference_at is none and asked.wordings.size > rows.at.size
  entry >= rows.at.size or gives_up_last and entry == rows.at.size - 1
}

// A row's box takes one wording, and a lone box takes every entry, with separators between them.
spec fn cells_needed(asked: Question, wording: [Char]) -> Int {
  :box(box) = asked.item.place else return wording.size
  asked.wordings.sum(entry => entry.first()?.full.size else 0)
    + box.separator.char_list().size * (asked.wordings.size - 1)
}

pub spec fn entry_of(of: Origin) -> Int { (of.entry else 1) - 1 }

// Returns which column of `asked` an origin names, if it names one of its answers.
pub spec fn column_of(of: Origin, asked: Question) -> Int? {
  is_own = of.item == asked.item.label
    and of.source == asked.item.source
    and (of.entry is not none) == asked.is_list
  if is_own { asked.parts.find_where(part => part == of.part) } else { none }
}

// What the form should have for an origin. It's nothing if that entry moved, or doesn't exist.
pub spec fn kept_text(of: Origin, asked: Question, fates: [Fate]) -> [Char] {
  column = column_of(of, asked) else return []
  if fates.get(entry_of(of)) is some(:on_form(row)) and row.get(column) is some(fitted) {
    fitted.text
  } else {
    []
  }
}

// The ticks that the form should have for an origin: its option's, and `other` if anything moved.
pub spec fn due_ticks(of: Origin, asked: Question, fates: [Fate]) -> [(Int, Int, Text)] {
  :ticks(ticks) = asked.item.place else return []
  has_moved = of == asked.whole() and fates.any(fate => fate is :moved)
  own_tick(of, asked) + if has_moved { tick_at(ticks.other) } else { [] }
}

pub spec fn own_tick(of: Origin, asked: Question) -> [(Int, Int, Text)] {
  if column_of(of, asked) is none { [] } else { tick_at(tick_box_of(entry_of(of), asked)) }
}

spec fn tick_at(box: Position?) -> [(Int, Int, Text)] {
  if box is some(at) { [(at.row, at.column, "X")] } else { [] }
}

// What the sheets should have for an origin. It's nothing if that entry stayed, or doesn't exist.
pub spec fn moved_text(of: Origin, asked: Question, fates: [Fate]) -> [Char] {
  if fates.get(entry_of(of)) is some(:moved) { full_text(of, asked) } else { [] }
}

pub spec fn full_text(of: Origin, asked: Question) -> [Char] {
  column = column_of(of, asked) else return []
  if asked.wordings.get(entry_of(of)) is some(row) and row.get(column) is some(wording) {
    wording.full
  } else {
    []
  }
}

// Each answer that stays is on its own page once, and on no other. If any moves, that page has the
// item's reference.
pub spec fn pages_show(pages: [Paper], asked: Question, fates: [Fate], form: form.Form) -> Bool {
  opaque
  every index, page in pages {
    is_own = index + 1 == asked.page
    has_answers = every of: Origin {
      if of.item == asked.item.label {
        reading(page.runs, :answer, of) == if is_own { kept_text(of, asked, fates) } else { [] }
      }
    }

    has_answers
      and if is_own and fates.any(fate => fate is :moved) {
        has_reference(page.runs, form.reference(asked.item).char_list(), asked)
      }
  }
}

// The item's own page has the ticks that are due, once each, and no page has any other of its.
pub spec fn pages_tick(pages: [Paper], asked: Question, fates: [Fate]) -> Bool {
  opaque
  every index, page in pages {
    every of: Origin {
      if of.item == asked.item.label {
        ticks_for(page.runs, of)
          == if index + 1 == asked.page { due_ticks(of, asked, fates) } else { [] }
      }
    }
  }
}

// Each answer that moves is on the sheets once, in full, and they have a heading for its entry.
// Those that stay aren't there.
pub spec fn sheets_show(sheets: [Paper], asked: Question, fates: [Fate], form: form.Form) -> Bool {
  opaque
  has_answers = every of: Origin {
    if of.item == asked.item.label {
      reading(runs_on(sheets), :answer, of) == moved_text(of, asked, fates)
    }
  }

  has_answers and every entry, fate in fates {
    if fate is :moved {
      any run in runs_on(sheets) {
        run.purpose is :heading
          and run.of is some(of)
          and refers_back(run.text, of, asked, entry, form)
      }
    }
  }
}

pub spec fn refers_back(
  heading: Text,
  of: Origin,
  asked: Question,
  entry: Int,
  form: form.Form,
) -> Bool {
  of.item == asked.item.label
    and entry_of(of) == entry
    and heading.starts_with(form.reference(asked.item))
}

// Several rows may each have the reference, so this looks at the last.
pub spec fn has_reference(runs: [Run], reference: [Char], asked: Question) -> Bool {
  shown = reading(runs, :reference, asked.whole())
  reference.size <= shown.size and shown[shown.size - reference.size..] == reference
}

// The form has this abbreviation, apart from case and spacing.
pub spec fn is_approved_by(form: form.Form, key: [Char], shortened: [Char]) -> Bool {
  any phrase, short in form.abbreviations {
    form.plain(phrase) returns _
      and phrasebook.key_of(form.plain(phrase)) returns _
      and phrasebook.key_of(form.plain(phrase)) == key
      and form.plain(short) returns _
      and form.plain(short) == shortened
  }
}

// Reading all the paper gives each of the item's names and document numbers once, letter for
// letter. This goes straight from what staff sent to the runs, with no word of slots, fates or
// fitting.
pub spec fn has_exact_names(
  pages: [Paper],
  sheets: [Paper],
  item: form.Item,
  form: form.Form,
  application: Application,
  catalog: Catalog,
) -> Bool {
  opaque
  every column in item.columns() {
    every of: Origin {
      if of.item == item.label
          and of.source == item.source
          and of.part == column.part
          and is_an_entry(of, application)
          and question.kind_in(catalog, of.source, of.part) is some(:name | :document_number) {
        typed = question.typed_in(application, of.source, entry_of(of), of.part)
        allowed = (column.letters else form.letters).char_list()
        question.plain_of(typed, form) returns _
          and if question.plain_of(typed, form).all(letter => allowed.has(letter)) {
            reading(runs_on(pages), :answer, of) + reading(runs_on(sheets), :answer, of)
              == question.plain_of(typed, form)
          }
      }
    }
  }
}

// Reading all the paper gives each of the item's dates once, and its pattern reads it as it was
// entered. This too goes straight from what staff sent.
pub spec fn has_true_dates(
  pages: [Paper],
  sheets: [Paper],
  item: form.Item,
  application: Application,
  catalog: Catalog,
) -> Bool {
  opaque
  every column in item.columns() {
    every of: Origin {
      if of.item == item.label
          and of.source == item.source
          and of.part == column.part
          and is_an_entry(of, application)
          and question.kind_in(catalog, of.source, of.part) is some(:date)
          and question.typed_in(application, of.source, entry_of(of), of.part) is some(date) {
        printed = reading(runs_on(pages), :answer, of) + reading(runs_on(sheets), :answer, of)
        column.pattern is some(pattern)
          and dates.reads_as(printed, pattern.char_list(), date.char_list())
      }
    }
  }
}

// Every cell of these items' boxes and columns is in a run.
pub spec fn has_no_open_cell(runs: [Run], items: [form.Item]) -> Bool {
  opaque
  every item in items {
    every area in item.areas() {
      every row: Int, column: Int {
        if area.covers(row, column) { is_printed(runs, row, column) }
      }
    }
  }
}

spec fn is_an_entry(of: Origin, application: Application) -> Bool {
  match application.answers.get(of.source) {
    none => false
    some(:one(_)) => of.entry is none
    some(:list(entries)) => of.entry is some(number) and 1 <= number <= entries.size
  }
}
