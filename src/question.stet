// Gathers the answers that each item of a form asks for, and spells them for its boxes.
import json { Json }
import ./application { Application, Entry }
import ./field { Catalog, Holds, Kind }
import ./fitting { Slot, Wording }
import ./form { Form, Item }
import ./spelling { Alphabet }

// Which answer something is about, and in which item. Entries count from 1.
pub data Origin { item: Text, source: Text, entry: Int? = none, part: Text? = none }
pub Origin is Json

// An answer with letters that its box doesn't allow, and that have no usable replacement.
pub data Unprintable { of: Origin, letters: Text }
pub Unprintable is Json

// An item with its answers. `typed` and `wordings` have a row for each entry and a column for each
// of `slots`. A part that the clerk left out is none in the first, and empty in the second.
pub data Question {
  item: Item,
  page: Int,
  is_list: Bool,
  parts: List<Text?>,
  slots: List<Slot>,
  typed: List<List<Text?>>,
  wordings: List<List<Wording>>,
}

pub fn Question.whole(self) -> Origin { Origin { item: @item.label, source: @item.source } }

// Takes indexes into `typed`.
pub fn Question.origin(self, entry: Size, column: Size? = none) -> Origin {
  Origin {
    ..@whole(),
    entry: if @is_list { entry + 1 } else { none },
    part: if column is some(index) { @parts[index] } else { none },
  }
}

pub data CannotPrint { answers: List<Unprintable> }

// Returns the form's questions in order. It fails with every answer that can't be printed, so that
// the clerk can mend them all at once. The form and the application have to have been validated.
pub fn gather(form: Form, application: Application, catalog: Catalog) -> List<Question> {
  replacements = Frozen.of(replacements_of(form))
  var questions = List<Question>(), unprintable = List<Unprintable>()
  for index, page in form.pages {
    for item in page.items {
      source = catalog.get(item.source) else panic("a form's source fields are never removed")
      var question = unanswered(form, item, index + 1, source.holds, replacements)
      for entry in entries_of(application, item.source) {
        question.add(entry, form, edit unprintable)
      }

      questions.push(question)
    }
  }

  if not unprintable.is_empty() { fail CannotPrint { answers: unprintable } }
  questions
}

fn replacements_of(form: Form) -> Map<Char, List<Char>> {
  var replacements = Map<Char, List<Char>>()
  for from, to in form.replacements {
    replacements[form.cased(from).char_list()[0]] = form.cased(to).char_list()
  }

  replacements
}

fn unanswered(
  form: Form,
  item: Item,
  page: Int,
  holds: Holds,
  replacements: Frozen<Map<Char, List<Char>>>,
) -> Question {
  var parts = List<Text?>(), slots = List<Slot>()
  for column in item.columns() {
    alphabet = Alphabet { letters: Set.of(form.letters_in(column).char_list()), replacements }
    parts.push(column.part)
    slots.push(Slot { kind: kind_of(holds, column.part), capacity: column.capacity(), alphabet })
  }

  Question { item, page, is_list: holds is not :one(_), parts, slots, typed: [], wordings: [] }
}

fn kind_of(holds: Holds, part: Text?) -> Kind {
  match holds {
    :one(kind) | :list(kind) => kind
    :records(parts) => parts.get(part else panic("a record's column has a part"))
      else panic("a field's parts are never removed")
  }
}

fn entries_of(application: Application, source: Str) -> List<Entry> {
  match application.answers.get(source) {
    none => []
    some(:one(value)) => [:value(value)]
    some(:list(entries)) => entries
  }
}

fn Question.add(edit self, entry: Entry, form: Form, edit unprintable: List<Unprintable>) {
  typed: List<Text?> = @parts.map(part => value_in(entry, part))
  var wordings = List<Wording>()
  for column, slot in @slots {
    plain = form.cased(spelling.tidied(typed[column] else "")).char_list()
    if slot.alphabet.spell(plain) is some(full)
        and (plain.is_empty() or not spelling.is_blank(full)) {
      wordings.push(Wording { plain, full })
    } else {
      letters = Text.from_chars(slot.alphabet.obstacles(plain))
      unprintable.push(Unprintable { of: @origin(@typed.size, column), letters })
    }
  }

  @typed.push(typed)
  @wordings.push(wordings)
}

fn value_in(entry: Entry, part: Text?) -> Text? {
  match entry {
    :value(value) => value
    :record(values) => try values.get(part else panic("a record's column has a part"))
  }
}
