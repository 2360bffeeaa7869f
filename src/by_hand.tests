// Fills in a form slowly, as a clerk would from NOTES.md. It uses none of the code that it's
// compared with, and knows only the letters that shapes.tests draws.
import ./application { Application, Entry }
import ./field { Catalog }
import ./form { Form, Item }
import ./question { Origin }
import ./shapes { is_made_of, PlainBox }

pub fn in_capitals(text: Str) -> Text {
  small = "abcdefghijklmnopqrstuvwxyzñíéèóź".char_list()
  large = "ABCDEFGHIJKLMNOPQRSTUVWXYZÑÍÉÈÓŹ".char_list()
  Text.from_chars(
    text.char_list().map(letter => small.find(letter).map(at => large[at]) else letter)
  )
}

pub fn cased(form: Form, text: Str) -> Text {
  if form.capitals { in_capitals(text) } else { text }
}

pub fn plain(form: Form, typed: Str) -> Text {
  spaced = typed.replace("n\u{303}", "ñ").replace("\u{a0}", " ")
  cased(form, spaced.words().list().join(" "))
}

// What the clerk typed for one box of one entry. `box` is that of the item's first row.
pub data Given {
  origin: Origin,
  typed: Text,
  options: List<Text>,  // Those of its field, if it's a choice.
  is_text: Bool,
  is_ticked: Bool,
  box: PlainBox,
}

pub fn Given.plain(self, form: Form) -> Text {
  if @typed != "" and @box.pattern is some(pattern) { return dated(@typed, pattern) }
  plain(form, @typed)
}

pub fn dated(typed: Str, pattern: Str) -> Text {
  numbers = typed.split('-').list()
  pattern
    .replace("YYYY", numbers[0])
    .replace("YY", numbers[0][2..])
    .replace("MM", numbers.get(1) else "00")
    .replace("DD", numbers.get(2) else "00")
}

pub fn left_out(typed: Str, pattern: Str) -> List<Text> {
  var lost = List<Text>()
  if not pattern.contains("YYYY") {
    lost.push(if pattern.contains("YY") { "century" } else { "year" })
  }

  if typed.count("-") >= 1 and not pattern.contains("MM") { lost.push("month") }
  if typed.count("-") == 2 and not pattern.contains("DD") { lost.push("day") }
  lost
}

pub fn spelled(form: Form, box: PlainBox, text: Str) -> Text? {
  var printed = ""
  for letter in text.chars {
    if is_made_of("{letter}", box.letters) {
      printed.push_char(letter)
    } else {
      approved = form.replacements.entry_list()
      replacement = try approved.first_where(each => cased(form, each.key) == "{letter}")
      printed.add(cased(form, replacement.value))
    }
  }

  if is_made_of(printed, box.letters) { printed } else { none }
}

// Returns what each letter is spelled as, with "?" for one that can't be printed.
fn Given.pieces(self, form: Form, letters: [Char]) -> List<Text> {
  letters.map(letter => spelled(form, @box, "{letter}") else "?")
}

// Returns whether a visible letter was dropped here, from between two digits.
fn parts_digits(letters: [Char], pieces: [Text], at: Size) -> Bool {
  pieces[at] == ""
    and letters[at] is not ('\u{ad}' | '\u{200b}')
    and pieces[..at].join("").bytes.last() is some('0'..='9')
    and pieces[at..].join("").bytes.first() is some('0'..='9')
}

// Returns none if the box can't print it.
fn Given.printed(self, form: Form, letters: [Char]) -> Text? {
  pieces = @pieces(form, letters)
  var text = ""
  for at, piece in pieces {
    text.add(piece)
    if @is_text and parts_digits(letters, pieces, at) { text.add(" ") }
  }

  if @is_text { text = text.words().list().join(" ") }
  if is_made_of(text, @box.letters) { text } else { none }
}

pub fn Given.full(self, form: Form) -> Text {
  @printed(form, @plain(form).char_list()) else panic("it can be printed")
}

// Returns the answers that the clerk might have chosen instead, and that the box can print.
fn Given.rivals(self, form: Form) -> List<Given> {
  @options
    .filter(option => option != @typed)
    .map(option => Given { ..self, typed: option })
    .filter(rival => (rival.shortened(form, []) else "") != "")
}

// Returns what an answer could read as: in full, and with each set of its phrases abbreviated.
fn Given.readings(self, form: Form) -> List<Text> {
  var sets: List<List<Use>> = [[]]
  for use in phrases_in(form, self, 0) {
    sets += sets.filter(made => made.all(other => are_apart(other, use))).map(made => made + [use])
  }

  sets.filter_map(made => @shortened(form, made))
}

// Returns the letters that stop an answer from being printed, which is usually none.
pub fn Given.obstacles(self, form: Form) -> Text {
  if @is_ticked { return "" }
  letters = @plain(form).char_list()
  pieces = @pieces(form, letters)
  (is_erased, lacks_space) = (pieces.join("").is_blank(), @is_text and not @box.letters.has(' '))
  is_a_rival = @rivals(form).any(rival => rival.full(form) == @printed(form, letters))
  var at_fault = Set<Char>()
  for at, letter in letters {
    if pieces[at] == "?"
        or is_a_rival and pieces[at] != "{letter}"
        or is_erased and letter != ' '
        or lacks_space and parts_digits(letters, pieces, at) {
      at_fault.add(letter)
    }
  }

  Text.from_chars(Set.of(letters).keys().filter(letter => at_fault.has(letter)))
}

// Returns a row for each entry. A part that was left out is empty.
pub fn answers_to(
  form: Form,
  item: Item,
  application: Application,
  catalog: Catalog,
) -> List<List<Given>> {
  holds = catalog.get(item.source)?.holds else panic("the form is sound")
  entries: List<Entry> = match application.answers.get(item.source) {
    some(:list(all)) => all
    some(:one(value)) => [:value(value)]
    none => []
  }

  List.filled_by(entries.size, index => shapes.boxes(form, item)[0].map(box => Given {
    origin: Origin {
      item: item.label,
      source: item.source,
      entry: if holds is :one(_) { none } else { index + 1 },
      part: box.part,
    },
    typed: match entries[index] {
      :value(value) => value
      :record(values) => if values.get(box.part else "") is some(value) { value } else { "" }
    },
    options: if shapes.kind_of(holds, box.part) is :choice(options) { options } else { [] },
    is_text: shapes.kind_of(holds, box.part) is :text | :choice(_),
    is_ticked: item.place is :ticks(ticks)
      and entries[index] is :value(option)
      and ticks.at.has(option),
    // An option that isn't ticked is written in the form's letters.
    box: if item.place is :ticks(_) { PlainBox { ..box, letters: form.letters } } else { box },
  }))
}

data Use { answer: Int, start: Int, end: Int, short: Text, saving: Int }

fn are_apart(one: Use, other: Use) -> Bool { one.end <= other.start or other.end <= one.start }

// Returns each place where a phrase has an approved abbreviation, from left to right.
fn phrases_in(form: Form, given: Given, answer: Int) -> List<Use> {
  letters = given.plain(form).char_list()
  var found = List<Use>()
  for phrase, approved in form.abbreviations {
    for start in 0..=letters.size - phrase.char_count() {
      end = start + phrase.char_count()
      if not [start - 1, end].all(
        at => letters.get(at) is none | some(' ' | ',' | '.' | '/' | '²')
      ) {
        continue
      }

      if in_capitals(Text.from_chars(letters[start..end])) == in_capitals(phrase) {
        found.push(Use { answer, start, end, short: plain(form, approved), saving: 0 })
      }
    }
  }

  found.sorted_by(use => (use.start, use.end))
}

// Returns those that would save cells.
fn uses_in(form: Form, given: Given, answer: Int) -> List<Use> {
  var found = List<Use>()
  for use in phrases_in(form, given, answer) {
    if (spelled(form, given.box, use.short) else continue).is_blank() { continue }
    alone = given.shortened(form, [copy use]) else continue
    saving = given.full(form).char_count() - alone.char_count()
    if saving > 0 { found.push(Use { ..use, saving }) }
  }

  found
}

fn Given.shortened(self, form: Form, made: [Use]) -> Text? {
  var letters = @plain(form).char_list()
  for use in made.sorted_by(each => -each.start) {
    letters = letters[..use.start] + use.short.char_list() + letters[use.end..]
  }

  @printed(form, letters)
}

// Abbreviates one phrase at a time, until the answers fit in `room` cells.
fn fitted(form: Form, answers: [Given], room: Int) -> List<Text>? {
  var left = List<Use>(), made = List.filled(answers.size, List<Use>())
  for index, given in answers {
    if given.is_text { left += uses_in(form, given, index) }
  }

  var texts = answers.map(given => given.full(form))
  while texts.sum(text => text.char_count()) > room {
    most = try left.map(use => use.saving).max()
    best = left.remove(try left.find_where(use => use.saving == most))
    shorter = answers[best.answer].shortened(form, made[best.answer] + [best]) else continue
    if shorter.char_count() >= texts[best.answer].char_count() { continue }

    left.retain(use => use.answer != best.answer or are_apart(use, best))
    made[best.answer].push(best)
    texts[best.answer] = shorter
  }

  for index, given in answers {
    if made[index].is_empty() { continue }
    if given.rivals(form).any(rival => rival.readings(form).has(texts[index])) { return none }
  }

  texts
}

// Returns the texts of each entry that stays on the form, and none for each that moves.
pub fn staying(form: Form, item: Item, entries: [List<Given>]) -> List<List<Text>?> {
  match item.place {
    :box(box) => {
      (answers, room) = (entries.map(entry => entry[0]), box.width * box.lines)
      kept = fitted(form, answers, room - box.separator.char_count() * (answers.size - 1))
        else first_few(form, item, answers, box.separator, room)
      List.filled_by(entries.size, index => if index < kept.size { [kept[index]] } else { none })
    }
    :rows(rows) => List.filled_by(entries.size, index => {
      is_given_up =
        item.reference_at is none and index == rows.at.size - 1 and entries.size > rows.at.size
      if index >= rows.at.size or is_given_up { none } else { fitted_row(form, entries[index]) }
    })
    :ticks(_) => entries.map(entry => if entry[0].is_ticked { ["X"] } else { none })
  }
}

fn first_few(form: Form, item: Item, answers: [Given], separator: Str, room: Int) -> List<Text> {
  ending: List<Text> = if item.reference_at is none {
    [form.continuation.marker + item.label]
  } else {
    []
  }

  var kept = answers.map(given => given.full(form))
  while (kept + ending).join(separator).char_count() > room { _ = kept.pop() }
  kept
}

fn fitted_row(form: Form, entry: [Given]) -> List<Text>? {
  var row = List<Text>()
  for given in entry {
    row += try fitted(form, [given], given.box.width * given.box.lines)
  }

  row
}
