// Gathers the answers that each item of a form asks for, and spells them for its boxes.
import json { Json }
import ./application { Application, Entry }
import ./dates { Date, Pattern }
import ./field { Catalog, Kind }
import ./form { Column, Form, Item }
import ./form_checks
import ./grid { Position }
import ./printing { Obstacles, Printer, Slot, Style }
import ./spelling { Alphabet }
import ./wording { Wording }

// Which answer something is about, and in which item. Entries count from 1.
pub data Origin { item: Text, source: Text, entry: Int? = none, part: Text? = none }
pub Origin is Json

pub spec fn Origin.is_part_of(self, whole: Origin, part: Text?) -> Bool {
  @item == whole.item and @source == whole.source and @entry == whole.entry and @part == part
}

// An answer with letters that its box doesn't allow, and that have no usable replacement. Dropping
// one isn't usable between two digits of a text, if the box has no space to keep them apart. Nor
// are those that turn an option into another.
pub data Unprintable { of: Origin, letters: Text }
pub Unprintable is Json

// An item with its answers. `typed` and `wordings` have a row for each entry and a column for each
// of `slots`. A part that the clerk left out is none in the first, and empty in the second. An
// option that has a tick box is empty in the second too.
pub data Question {
  item: Item,
  page: Int,
  is_list: Bool,
  parts: List<Text?>,
  slots: List<Slot>,
  typed: List<List<Text?>>,
  wordings: List<List<Wording>>,
}

pub fn Question.whole(self) -> Origin { Origin { item: @item.label, source: @item.source } }

// Takes indexes into `typed`.
pub fn Question.origin(self, entry: Size, column: Size? = none) -> Origin {
  Origin {
    ..@whole(),
    entry: if @is_list { entry + 1 } else { none },
    part: if column is some(index) { @parts[index] } else { none },
  }
}

// The kind that the catalog gives to a field, or to one part of its records.
pub spec fn kind_in(catalog: Catalog, source: Text, part: Text?) -> Kind? {
  field.kind_in((try catalog.get(source)).holds, part)
}

// A single answer counts as one entry.
pub spec fn entry_count(application: Application, source: Text) -> Int {
  match application.answers.get(source) {
    none => 0
    some(:one(_)) => 1
    some(:list(entries)) => entries.size
  }
}

// What the clerk typed for one entry, or for one part of it.
pub spec fn typed_in(application: Application, source: Text, entry: Int, part: Text?) -> Text? {
  match try application.answers.get(source) {
    :one(value) => value
    :list(entries) => part_of(try entries.get(entry), part)
  }
}

spec fn part_of(entry: Entry, part: Text?) -> Text? {
  match entry {
    :value(value) => value
    :record(values) => try values.get(try part)
  }
}

spec fn are_approved(replacements: Map<Char, List<Char>>, form: Form) -> Bool {
  opaque
  every letter, replacement in replacements {
    any from, to in form.replacements {
      form.cased(from) returns _
        and form.cased(from).char_list().first() == some(letter)
        and form.cased(to) returns _
        and form.cased(to).char_list() == replacement
    }
  }
}

// The slot has these letters, and the form's replacements.
spec fn has_letters(slot: Slot, letters: Text, form: Form) -> Bool {
  are_approved(slot.printer.alphabet.replacements, form) and every letter: Char {
    slot.printer.alphabet.letters.has(letter) == letters.char_list().has(letter)
  }
}

// The slot has its box's size and letters.
spec fn describes(slot: Slot, column: Column, form: Form) -> Bool {
  slot.capacity == column.width * column.lines
    and has_letters(slot, column.letters else form.letters, form)
}

spec fn is_style_of(style: Style, kind: Kind?, pattern: Text?) -> Bool {
  match style {
    :exact => kind is some(:name | :document_number)
    :text => kind is some(:text | :choice(_))
    :date(signs) => kind is some(:date) and pattern is some(own) and own.char_list() == signs
  }
}

pub spec fn Question.is_on(self, form: Form) -> Bool {
  1 <= @page <= form.pages.size and form.pages[@page - 1].items.has(@item)
}

// The slots are those that the item calls for, of the kinds that the catalog says.
pub spec fn Question.has_boxes_of(self, form: Form, catalog: Catalog) -> Bool {
  opaque
  (catalog.get(@item.source) is some(source) and @is_list == (source.holds is not :one(_)))
    and if @item.place is :ticks(_) {
      @has_slot_for_sheets(form, catalog)
    } else {
      @has_slot_for_each_column(form, catalog)
    }
}

spec fn Question.has_slot_for_each_column(self, form: Form, catalog: Catalog) -> Bool {
  columns = @item.columns()
  @parts.size == columns.size and @slots.size == columns.size and every i, column in columns {
    @parts[i] == column.part
      and is_style_of(
        @slots[i].printer.style,
        kind_in(catalog, @item.source, column.part),
        column.pattern,
      )
      and describes(@slots[i], column, form)
  }
}

spec fn Question.has_slot_for_sheets(self, form: Form, catalog: Catalog) -> Bool {
  @parts.size == 1
    and @parts[0] is none
    and @slots.size == 1
    and is_style_of(@slots[0].printer.style, kind_in(catalog, @item.source, none), none)
    and has_letters(@slots[0], form.letters, form)
}

spec fn is_plain_of(plain: [Char], typed: Text?, style: Style, form: Form) -> Bool {
  if style is :date(pattern) and typed is some(date) {
    dates.reads_as(plain, pattern, date.char_list())
  } else {
    plain_of(typed, form) returns _ and plain == plain_of(typed, form)
  }
}

// Where the item has a tick box for what was typed.
pub spec fn box_for(typed: Text?, item: Item) -> Position? {
  if item.place is :ticks(ticks) and typed is some(option) and ticks.at.get(option) is some(at) {
    at
  } else {
    none
  }
}

spec fn unless_ticked(typed: Text?, item: Item) -> Text? {
  if box_for(typed, item) is none { typed } else { none }
}

// The wording is what was typed, once it's been made plain and printed.
pub spec fn is_wording_of(wording: Wording, typed: Text?, slot: Slot, form: Form) -> Bool {
  opaque
  is_plain_of(wording.plain, typed, slot.printer.style, form)
    and slot.printer.prints(wording.plain, wording.full)
    and (wording.plain.size == 0 or any letter in wording.full { letter != ' ' })
}

// There's a wording for each column of each entry that the application has.
pub spec fn Question.has_answers_of(self, form: Form, application: Application) -> Bool {
  opaque
  @wordings.size == entry_count(application, @item.source)
    and @has_first_answers_of(form, application)
}

spec fn Question.has_first_answers_of(self, form: Form, application: Application) -> Bool {
  @parts.size == @slots.size and @typed.size == @wordings.size and every entry, row in @wordings {
    row.size == @slots.size and @typed[entry].size == row.size and every i, wording in row {
      typed = typed_in(application, @item.source, entry, @parts[i])
      @typed[entry][i] == typed
        and is_wording_of(wording, unless_ticked(typed, @item), @slots[i], form)
    }
  }
}

pub spec fn Question.is_from(self, form: Form, application: Application, catalog: Catalog) -> Bool {
  @is_on(form) and @has_boxes_of(form, catalog) and @has_answers_of(form, application)
}

// Each of the question's answers has an origin of its own.
pub spec fn is_regular(asked: Question) -> Bool {
  asked.parts.size == asked.slots.size
    and asked.parts.all_distinct(part => part)
    and (asked.is_list or asked.wordings.size <= 1)
    and (asked.item.place is :rows(_) or asked.parts.size == 1 and asked.parts[0] is none)
    and (every row in asked.wordings { row.size == asked.slots.size })
    and form_checks.has_margin_for_ticks(asked.item)
    and asked.typed.size == asked.wordings.size
    and every row in asked.typed { row.size == asked.slots.size }
}

pub spec fn are_regular(questions: [Question]) -> Bool {
  questions.all_distinct(asked => asked.item.label)
    and every asked in questions { is_regular(asked) }
}

pub data CannotPrint { answers: List<Unprintable> }

// Returns the form's questions in order. It fails with every answer that can't be printed, so that
// the clerk can mend them all at once. The form and the application have to have been validated.
pub fn gather(form: Form, application: Application, catalog: Catalog) -> List<Question> {
  claim if succeeds { identical(result.map(asked => asked.item), form.items()) }
  claim if succeeds {
    every asked in result { asked.is_from(form, application, catalog) }
  }

  replacements = Frozen.of(replacements_of(form))
  var questions = List<Question>(), unprintable = List<Unprintable>()
  for index, page in form.pages {
    for done, item in page.items {
      invariant identical(
        questions.map(asked => asked.item),
        form.pages[..index].flat_map(each => each.items) + page.items[..done],
      )
      invariant every asked in questions { asked.is_on(form) and asked.has_boxes_of(form, catalog) }
      invariant if unprintable.size == 0 {
        every asked in questions { asked.has_answers_of(form, application) }
      }

      var question = empty_question(form, item, index + 1, catalog, replacements)
      question.answer(application, form, edit unprintable)
      questions.push(question)
    }
  }

  if not unprintable.is_empty() { fail CannotPrint { answers: unprintable } }
  questions
}

fn replacements_of(form: Form) -> Map<Char, List<Char>> {
  claim are_approved(result, form)

  var replacements = Map<Char, List<Char>>()
  for from, to in form.replacements {
    replacements[form.cased(from).char_list()[0]] = form.cased(to).char_list()
  }

  replacements
}

// Returns the item's question, with its slots but no answers yet.
fn empty_question(
  form: Form,
  item: Item,
  page: Int,
  catalog: Catalog,
  replacements: Frozen<Map<Char, List<Char>>>,
) -> Question {
  proved require are_approved(replacements, form)
  claim identical(result.item, item) and result.page == page and result.wordings.size == 0
  claim result.typed.size == 0
  claim result.has_boxes_of(form, catalog)

  holds = (catalog.get(item.source) else panic("a form's source fields are never removed")).holds
  var parts = List<Text?>(), slots = List<Slot>()
  columns = item.columns()
  for index, column in columns {
    invariant parts.size == index and slots.size == index

    // Each slot has the catalog's kind, which decides whether it may be abbreviated or respaced.
    invariant every i in 0..index {
      is_style_of(
        slots[i].printer.style,
        kind_in(catalog, item.source, columns[i].part),
        columns[i].pattern,
      )
    }

    invariant every i in 0..index { describes(slots[i], columns[i], form) }

    parts.push(column.part)
    (kind, letters) = (holds.kind_of(column.part), form.letters_in(column))
    printer = printer_for(kind, column.pattern, letters, replacements)
    slots.push(Slot(printer, column.capacity(), options_of(kind, form)))
  }

  // An option with no tick box is spelled in the form's letters, and has no cells on the page.
  if item.place is :ticks(_) {
    kind = holds.kind_of(none)
    parts.push(none)
    slots.push(Slot(printer_for(kind, none, form.letters, replacements), 0, options_of(kind, form)))
  }

  Question { item, page, is_list: holds is not :one(_), parts, slots, typed: [], wordings: [] }
}

fn printer_for(
  kind: Kind,
  pattern: Text?,
  letters: Str,
  replacements: Frozen<Map<Char, List<Char>>>,
) -> Printer {
  style: Style = match kind {
    :name | :document_number => :exact
    :text | :choice(_) => :text
    :date => {
      signs = (pattern else panic("a date's box has a pattern")).char_list()
      :date(Pattern.of(signs) else panic("the pattern was checked"))
    }
  }

  Printer { style, alphabet: Alphabet { letters: Set.of(letters.char_list()), replacements } }
}

fn options_of(kind: Kind, form: Form) -> List<List<Char>> {
  :choice(options) = kind else return []
  options.map(option => form.plain(option))
}

fn entries_of(application: Application, source: Str) -> List<Entry> {
  match application.answers.get(source) {
    none => []
    some(:one(value)) => [:value(value)]
    some(:list(entries)) => entries
  }
}

fn Question.answer(
  edit self,
  application: Application,
  form: Form,
  edit unprintable: List<Unprintable>,
) {
  proved require @typed.size == 0 and @wordings.size == 0 and @parts.size == @slots.size
  claim identical(self, Question { ..old self, typed: @typed, wordings: @wordings })
  claim if unprintable.size == 0 {
    (old unprintable).size == 0 and @has_answers_of(form, application)
  }

  for index, entry in entries_of(application, @item.source) {
    invariant @wordings.size == index
    invariant if unprintable.size == 0 {
      (old unprintable).size == 0 and @has_first_answers_of(form, application)
    }

    @add(entry, form, edit unprintable)
  }
}

fn Question.add(edit self, entry: Entry, form: Form, edit unprintable: List<Unprintable>) {
  proved require @parts.size == @slots.size
  claim @wordings.size == (old @wordings).size + 1
    and @wordings[..@wordings.size - 1] == old @wordings
  claim @typed == old @typed + [@parts.map(part => part_of(entry, part))]
  claim if unprintable.size == 0 {
    (old unprintable).size == 0
      and @wordings.last() is some(row)
      and row.size == @slots.size
      and every i, wording in row {
        is_wording_of(wording, unless_ticked(part_of(entry, @parts[i]), @item), @slots[i], form)
      }
  }

  typed: List<Text?> = @parts.map(part => value_in(entry, part))
  var wordings = List<Wording>()
  for column, slot in @slots {
    plain = plain_in(slot.printer.style, to_write(typed[column], @item), form)
    wording = slot.wording_for(plain) catch Obstacles(at_fault) {
      letters = Text.from_chars(at_fault.letters)
      unprintable.push(Unprintable { of: @origin(@typed.size, column), letters })
      continue
    }

    wordings.push(wording)
  }

  @typed.push(typed)
  @wordings.push(wordings)
}

// An option that's ticked isn't written, so it needn't be printable.
fn to_write(typed: Text?, item: Item) -> Text? {
  if item.tick_box(typed) is none { typed } else { none }
}

// A date is put in its pattern, and any other answer is tidied and put in the form's case.
fn plain_in(style: Style, typed: Text?, form: Form) -> List<Char> {
  claim is_plain_of(result, typed, style, form)

  (:date(pattern), some(answer)) = (style, typed) else return plain_of(typed, form)
  dates.formatted(Date.of(answer) else panic("the date was checked"), pattern)
}

// A part that was left out is empty.
pub fn plain_of(typed: Text?, form: Form) -> List<Char> { form.plain(typed else "") }

fn value_in(entry: Entry, part: Text?) -> Text? {
  claim result == part_of(entry, part)

  match entry {
    :value(value) => value
    :record(values) => try values.get(part else panic("a record's column has a part"))
  }
}
