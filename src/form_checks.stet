// Checks a form when a supervisor saves it, so that a clerk is never stopped by a fault in the
// form.
import unicode
import ./dates
import ./field { Catalog, Holds, Kind, Parts }
import ./form { Column, Form, Item, Letters, Page, Ticks }
import ./grid { Area }
import ./phrasebook
import ./refusal { invalid }
import ./spelling

const max_items = 500
const max_boxes = 5_000

// The braille blank, the null notehead and two blank hieroglyphs print nothing, though Unicode
// counts them as symbols and letters.
const blanks = ['\u{2800}', '\u{1d159}', '\u{13441}', '\u{13442}']

// No two items have one label, and no two columns of an item have one part. So a label, an entry's
// number and a part are enough to name one box.
pub spec fn has_distinct_boxes(items: [Item]) -> Bool {
  items.all_distinct(item => item.label)
    and every item in items { item.columns().all_distinct(column => column.part) }
}

pub spec fn has_each_list_once(items: [Item], catalog: Catalog) -> Bool {
  every i, item in items {
    is_single(item, catalog) or every j in 0..i { items[j].source != item.source }
  }
}

spec fn is_single(item: Item, catalog: Catalog) -> Bool {
  catalog.get(item.source) is some(source) and source.holds is :one(_)
}

// All that the checks ask of an item's field.
pub spec fn suits(item: Item, holds: Holds, form: Form) -> Bool {
  has_place_for(item, holds, form) and every column in item.columns() {
    field.kind_in(holds, column.part) is some(kind) and has_pattern_for(column, kind, form)
  }
}

spec fn has_place_for(item: Item, holds: Holds, form: Form) -> Bool {
  match (item.place, holds) {
    (:box(_), :one(_)) => true
    (:box(box), :list(_)) => box.separator.size > 0
      and box.separator.char_list()
        .all(letter => (box.letters else form.letters).char_list().has(letter))
    (:rows(rows), :list(_)) => rows.columns.size == 1 and rows.columns[0].part is none
    (:rows(rows), :records(parts)) => rows.columns.all_distinct(column => column.part)
      and every column in rows.columns { column.part is some(part) and parts.has(part) }
    (:ticks(ticks), :one(:choice(options)) | :list(:choice(options))) => ticks.at.size > 0
      and every option, _ in ticks.at { options.has(option) }
    else => false
  }
}

spec fn has_pattern_for(column: Column, kind: Kind, form: Form) -> Bool {
  pattern = column.pattern else return kind is not :date
  (signs, allowed) = (pattern.char_list(), (column.letters else form.letters).char_list())
  kind is :date
    and signs.size <= column.width
    and dates.is_pattern(signs)
    and (every sign in signs { sign is 'D' | 'M' | 'Y' or allowed.has(sign) })
    and every digit in "0123456789".char_list() { allowed.has(digit) }
}

pub proof fn amending_keeps_items(item: Item, form: Form, before: Holds, after: Holds) {
  claim if field.may_amend(before, after) and suits(item, before, form) {
    suits(item, after, form) and (after is :one(_)) == (before is :one(_))
  }
}

pub spec fn suits_its_field(item: Item, form: Form, catalog: Catalog) -> Bool {
  opaque
  catalog.get(item.source) is some(source) and suits(item, source.holds, form)
}

pub spec fn has_margin_for_ticks(item: Item) -> Bool {
  item.place is not :ticks(_) or item.reference_at is not none
}

// What `validate` knows of the items that it has been through.
spec fn are_checked(
  items: [Item],
  labels: Set<List<Char>>,
  lists: Set<Text>,
  form: Form,
  catalog: Catalog,
) -> Bool {
  has_distinct_boxes(items) and has_each_list_once(items, catalog) and every item in items {
    appearance(item.label) returns _
      and labels.has(appearance(item.label))
      and (is_single(item, catalog) or lists.has(item.source))
      and suits_its_field(item, form, catalog)
      and has_margin_for_ticks(item)
  }
}

// Fails with 422, and the path of the first fault, unless any application can be laid out on
// `form`.
pub fn validate(form: Form, catalog: Catalog) {
  claim if succeeds {
    has_distinct_boxes(form.items()) and has_each_list_once(form.items(), catalog)
  }

  claim if succeeds {
    every item in form.items() {
      suits_its_field(item, form, catalog) and has_margin_for_ticks(item)
    }
  }

  if form.pages.sum(page => page.items.size) > max_items {
    fail invalid("pages", "have more than {max_items} items")
  }

  if form.pages.sum(page => page.items.sum(item => box_count(item))) > max_boxes {
    fail invalid("pages", "have more than {max_boxes} boxes")
  }

  check_blanks(form)
  check_replacements(form)
  check_abbreviations(form)
  var labels = Set<List<Char>>(), lists = Set<Text>()
  for page_index, page in form.pages {
    invariant are_checked(
      form.pages[..page_index].flat_map(each => each.items),
      labels,
      lists,
      form,
      catalog,
    )

    spec earlier = form.pages[..page_index].flat_map(each => each.items)
    for index, item in page.items {
      invariant are_checked(earlier + page.items[..index], labels, lists, form, catalog)

      path = "pages[{page_index}].items[{index}]"
      if not labels.add(appearance(item.label)) {
        fail invalid("{path}.label", "can't be told from another item's label on paper")
      }

      source = catalog.get(item.source) else fail invalid("{path}.source", "isn't a source field")
      if lists.has(item.source) {
        fail invalid(
          "{path}.source",
          "is a list that's already on the form, and each entry may appear only once",
        )
      }

      if source.holds is not :one(_) { lists.add(item.source) }
      check_source(form, item, source.holds, path)
      check_reference(form, item, source.holds, path)
    }

    check_areas(form, page, "pages[{page_index}]")
  }

  if form.filler is some(filler) {
    check_filler(form, filler)
    check_references_with_filler(form, filler, catalog)
  }
}

// Returns what a reader can make out of a label. A blank cell can't be seen at either end of a
// line, and a character such as the angstrom sign is only another code for a letter.
fn appearance(label: Str) -> List<Char> {
  unicode.nfkc(label).char_list().filter(letter => letter != ' ')
}

// Everything else takes the space to be the only character that leaves its cell empty. What's
// printed in a box is made of its letters, so replacements and abbreviations need no check here.
fn check_blanks(form: Form) {
  for page_index, page in form.pages {
    for index, item in page.items {
      path = "pages[{page_index}].items[{index}]"
      check_visible(item.label, "{path}.label")
      for column in item.columns() {
        if column.letters is some(letters) { check_visible(letters, "{path}.place") }
      }
    }
  }

  check_visible(form.code, "code")
  check_visible(form.letters, "letters")
  check_visible(form.continuation.title, "continuation.title")
  check_visible(form.continuation.marker, "continuation.marker")
  check_visible(form.continuation.page_word, "continuation.page_word")
}

fn check_visible(text: Str, path: Str) {
  if text.chars.any(letter => blanks.has(letter)) {
    fail invalid(path, "has a character that prints nothing, and isn't a space")
  }
}

fn check_replacements(form: Form) {
  var seen = Map<Text, Text>()
  for from, to in form.replacements {
    path = "replacements.{from}"

    // It's the capital that gets replaced, and one Greek accent has a letter for its capital.
    if to.is_blank() and not form.cased(from).chars.all(letter => spelling.may_drop(letter)) {
      fail invalid(
        path,
        "can't be blank, since only punctuation, accents, ° and invisible characters may be left out",
      )
    }

    if seen.get_or_insert(form.cased(from), form.cased(to)) != form.cased(to) {
      fail invalid(path, "disagrees with another replacement, once both are in capitals")
    }
  }
}

fn check_abbreviations(form: Form) {
  var seen = Set<List<Char>>()
  for phrase, short in form.abbreviations {
    (path, key) = ("abbreviations.{phrase}", phrasebook.key_of(form.plain(phrase)))
    if seen.has(key) { fail invalid(path, "already has an abbreviation") }
    if form.plain(short).size >= key.size { fail invalid(path, "must be given a shorter wording") }

    seen.add(key)
  }
}

fn box_count(item: Item) -> Int {
  match item.place {
    :box(_) => 1
    :rows(rows) => rows.at.size * rows.columns.size
    :ticks(ticks) => ticks.at.size + if ticks.other is none { 0 } else { 1 }
  }
}

fn allows(letters: Letters, text: Str) -> Bool {
  allowed = letters.char_list()
  text.chars.all(letter => allowed.has(letter))
}

fn check_source(form: Form, item: Item, holds: Holds, path: Str) {
  claim succeeds == suits(item, holds, form)
  claim if succeeds { item.columns().all_distinct(column => column.part) }

  check_place(form, item, holds, path)
  for index, column in item.columns() {
    place = if item.place is :rows(_) { "rows.columns[{index}]" } else { "box" }
    check_pattern(form, column, holds.kind_of(column.part), "{path}.place.{place}.pattern")
  }
}

fn check_place(form: Form, item: Item, holds: Holds, path: Str) {
  claim succeeds == has_place_for(item, holds, form)
  claim if succeeds { item.columns().all_distinct(column => column.part) }

  match (item.place, holds) {
    (:box(_), :one(_)) => {}
    (:box(box), :list(_)) => if box.separator.is_empty()
        or not allows(box.letters else form.letters, box.separator) {
      fail invalid("{path}.place.box.separator", "must be made of the box's letters")
    }
    (:box(_), :records(_)) => fail invalid("{path}.place", "must be rows, for a list of records")
    (:rows(_), :one(_)) => fail invalid("{path}.place", "must be a box, for a single answer")
    (:rows(rows), :list(_)) => if rows.columns.size > 1 or rows.columns[0].part is not none {
      fail invalid("{path}.place.rows.columns", "must be one column with no part, for a plain list")
    }
    (:rows(rows), :records(parts)) => check_parts(rows.columns, parts, "{path}.place.rows.columns")
    (:ticks(ticks), :one(:choice(options)) | :list(:choice(options))) =>
      check_ticks(ticks, options, "{path}.place.ticks.at")
    (:ticks(_), _) =>
      fail invalid("{path}.place", "may be ticks only for a choice, or a list of them")
  }
}

fn check_ticks(ticks: Ticks, options: [Text], path: Str) {
  if ticks.at.is_empty() {
    fail invalid(path, "must have a tick box for one or more options")
  }

  for option, _ in ticks.at {
    if not options.has(option) {
      fail invalid("{path}.{option}", "isn't one of the field's options")
    }
  }
}

fn check_parts(columns: [Column], parts: Parts, path: Str) {
  for index, column in columns {
    if not (column.part is some(part) and parts.has(part)) {
      fail invalid("{path}[{index}].part", "must be a part of the source field")
    }

    if columns[..index].any(earlier => earlier.part == column.part) {
      fail invalid("{path}[{index}].part", "is already in another column")
    }
  }
}

fn check_pattern(form: Form, column: Column, kind: Kind, path: Str) {
  claim succeeds == has_pattern_for(column, kind, form)

  if kind is not :date {
    if column.pattern is not none { fail invalid(path, "is only for a date") }
    return
  }

  signs = (column.pattern else fail invalid(path, "is needed for a date")).char_list()
  if signs.size > column.width { fail invalid(path, "is longer than the box is wide") }
  if not dates.is_pattern(signs) {
    fail invalid(
      path,
      "must have one or more of DD, MM and YYYY or YY, each at most once, and no other letters or digits",
    )
  }

  allowed = form.letters_in(column).char_list()
  needed = signs.filter(sign => not dates.is_placeholder(sign)) + "0123456789".char_list()
  if not needed.all(letter => allowed.has(letter)) {
    fail invalid(path, "needs a box that allows all ten digits, and its other characters")
  }
}

// A single date can't, since its pattern fits its box.
fn can_move(holds: Holds) -> Bool { holds is not :one(:date) }

// An item whose answer can move needs somewhere to say so.
fn check_reference(form: Form, item: Item, holds: Holds, path: Str) {
  if item.reference_at is not none or not can_move(holds) { return }
  if item.place is :ticks(_) {
    fail invalid("{path}.reference_at", "is needed for tick boxes")
  }

  (column, reference) = (item.columns()[0], form.reference(item))
  if reference.char_count() > column.width or not allows(form.letters_in(column), reference) {
    fail invalid(
      "{path}.reference_at",
      "is needed, since the box lacks the width or the letters for its marker and label",
    )
  }
}

// A box holds only its own letters, and none may be left open, so each has to allow the filler.
fn check_filler(form: Form, filler: Str) {
  if not (filler.char_list() is [sign] and is_punctuation_or_symbol(sign)) {
    fail invalid("filler", "must be one punctuation mark or symbol")
  }

  check_visible(filler, "filler")
  for page_index, page in form.pages {
    for index, item in page.items {
      if not item.columns().all(column => allows(form.letters_in(column), filler)) {
        fail invalid("filler", "isn't among the letters of pages[{page_index}].items[{index}]")
      }
    }
  }
}

fn is_punctuation_or_symbol(sign: Char) -> Bool { unicode.category(sign).label[0] is 'P' | 'S' }

// Among struck-out cells, *1 and *1- would both read *1---, and a reference that's nothing but the
// filler would pass for an empty box. Those cells may be a neighbor's, so this goes for any place.
fn check_references_with_filler(form: Form, filler: Str, catalog: Catalog) {
  var seen = Set<List<Char>>()
  for page_index, page in form.pages {
    for index, item in page.items {
      if not can_move((catalog.get(item.source) else panic("it was checked")).holds) { continue }
      stem = trimmed(appearance(form.reference(item)), appearance(filler))
      if stem.is_empty() or not seen.add(stem) {
        fail invalid(
          "filler",
          "would make the reference of pages[{page_index}].items[{index}] look like another's, or like none",
        )
      }
    }
  }
}

// Returns `text` without any copies of `padding` at either end.
fn trimmed(text: [Char], padding: [Char]) -> List<Char> {
  require padding.size > 0

  var rest = text
  while rest.first_items(padding.size) == padding { rest = rest[padding.size..] }
  while rest.last_items(padding.size) == padding { rest = rest[..rest.size - padding.size] }
  rest
}

// Returns all the cells that an item takes on its page.
fn areas_of(form: Form, item: Item) -> List<Area> {
  var areas = item.areas()
  if item.place is :ticks(ticks) { areas.append(ticks.areas()) }
  if form.margin(item) is some(margin) { areas.push(margin) }
  areas
}

fn check_areas(form: Form, page: Page, path: Str) {
  var areas = List<Area>(), owners = List<Int>()
  for index, item in page.items {
    for area in areas_of(form, item) {
      if not area.is_within(page.rows, page.columns) {
        fail invalid("{path}.items[{index}]", "runs off the page")
      }

      areas.push(area)
      owners.push(index)
    }
  }

  if grid.find_overlap(areas) is some((earlier, later)) {
    fail invalid("{path}.items[{owners[later]}]", "shares a cell with items[{owners[earlier]}]")
  }
}
