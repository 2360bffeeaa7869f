// Draws forms of many shapes, and applications for them, for the tests that need a great variety.
import random { Rng }
import ./application { Answer, Application, Entry, Value }
import ./field { Catalog, Field, Holds, Kind, Name }
import ./form {
  Box, Column, Continuation, Form, Item, Letter, Letters, Page, Phrase, Place, Rows, Snippet, Ticks,
}
import ./grid { Position }
import ./samples

const longest_part = "a_part_with_a_name_of_32_letters"

// The sample fields, the two kinds of list that they lack, and options that are hard to print.
pub fn catalog() -> Catalog {
  var all = samples.catalog(), parts = Map<Name, Kind>()
  parts["number"] = :document_number
  parts["reason"] = :text
  parts[longest_part] = :text
  all.put("visas", Field { title: "Visas", holds: :records(parts) })
  all.put("old_passports", Field { title: "Pasaportes", holds: :list(:document_number) })
  places = Kind.choice(["Calle Real", " avenida  7.1", "Mun\u{303}oz", "A", "5½", "Weiß", "Łódź"])
  all.put("place", Field { title: "Lugar", holds: :one(places) })
  all.put("places", Field { title: "Lugares", holds: :list(places) })
  all
}

pub fn holds(source: Str) -> Holds? { catalog().get(source)?.holds }

pub fn kind_of(source: Holds, part: Text?) -> Kind {
  match source {
    :one(kind) | :list(kind) => kind
    :records(parts) => parts.get(part else "") else panic("the field has this part")
  }
}

pub fn pick<T: Copy>(edit rng: Rng, choices: [T]) -> T { choices[rng.below(choices.size)] }

const basic = "ABCDEFGHIJKLMNOPQRSTUVWXYZ0123456789*- "
const small = "abcdefghijklmnopqrstuvwxyz"

const labels: List<Text> = [
  "1", "2", "3", "12", "1 A", "4B", "5", "6", "7.1", "8", "9", "10", "11", "13", "14", "1234567890",
]

const replacements: List<(Text, Text)> = [
  ("ñ", "ny"),
  ("í", "i"),
  ("ß", "ss"),
  (".", ""),
  (",", " "),
  (" ", "-"),
  ("½", "-1-2"),
  ("é", "è"),
]

// Some overlap, one saves nothing once it's spelled, and some can't be printed in every box.
const abbreviations: List<(Text, Text)> = [
  ("avenida", "Av."),
  ("Estados Unidos", "EEUU"),
  ("unidos", "U"),
  ("calle", "Cl"),
  ("calle real", "C. R."),
  ("María", "Ma."),
  ("Muñoz", "Mñz"),
  ("real", "ßß"),
  ("Weiß", "."),
  ("edificio", "é"),
]

const words: List<Text> = [
  "A",
  "Mun\u{303}oz",
  "Weiß",
  " 1.234 ",
  "María",
  "avenida",
  "AVENIDA,",
  "Estados\u{a0} Unidos",
  "calle",
  "Avenida estados unidos",
  "calle real avenida",
  "Calle Real",
  "bocacalle",
  "edificio",
  "5½",
  "Avenidaparangaricutirí",
  "Av.\n7",
]

fn draw_letters(edit rng: Rng, capitals: Bool) -> Letters {
  letters = basic + if capitals { "" } else { small }
  match rng.below(4) {
    0 => letters + "ÑñÍí.,"
    1 => letters.replace(" ", "")
    else => letters
  }
}

pub const patterns: List<Text> = [
  "DD-MM-YYYY", "YYYY  MM  DD", "MMYY", " YY*DD ", "MM-YYYY", "DDMM",
]

fn draw_column(edit rng: Rng, form: Form, kind: Kind) -> Column {
  var column = Column {
    width: if rng.chance(0.15) { rng.between(1, 6) } else { rng.between(7, 24) },
    lines: rng.between(1, 3),
    letters: if rng.chance(0.3) { some(draw_letters(edit rng, form.capitals)) } else { none },
  }

  if kind is :date {
    pattern =
      pick(edit rng, patterns.filter(each => is_made_of(each, column.letters else form.letters)))
    if column.width < pattern.size or rng.chance(0.3) { column.width = pattern.size }
    column.pattern = pattern
  }

  column
}

// Each column is beside or below those before it, and the rows run down the page or across it.
fn draw_rows(edit rng: Rng, form: Form, source: Holds, corner: Position) -> Rows {
  parts: List<Name?> = if source is :records(all) {
    rng.sample(all.keys(), rng.between(1, all.size)).map(part => some(part))
  } else {
    [none]
  }

  var columns = List<Column>(), height = 0, width = 0
  for part in parts {
    var column = Column { ..draw_column(edit rng, form, kind_of(source, part)), part }
    if rng.chance(0.5) { column.down = height } else { column.across = width }
    height = max(height, column.down + column.lines)
    width = max(width, column.across + column.width)
    columns.push(column)
  }

  (down, across) = pick(edit rng, [(height, 0), (0, width)])
  var at = List.filled_by(rng.between(1, 3), row => Position {
    row: corner.row + row * down,
    column: corner.column + row * across,
  })

  rng.shuffle(edit at)
  rng.shuffle(edit columns)
  Rows { at, columns }
}

// The boxes are in no order, and often touch.
fn draw_ticks(edit rng: Rng, options: [Text], corner: Position) -> Ticks {
  cells =
    List.filled_by(12, at => Position { row: corner.row + at / 4, column: corner.column + at % 4 })
  var unused = rng.sample(cells, cells.size), at = Map<Text, Position>()
  for option in rng.sample(options, rng.between(1, options.size)) { at[option] = unused.remove(0) }
  Ticks { at, other: if rng.chance(0.7) { unused[0] } else { none } }
}

fn draw_place(edit rng: Rng, form: Form, source: Holds, corner: Position) -> Place {
  if source is :one(:choice(options)) | :list(:choice(options)) and rng.chance(0.6) {
    return :ticks(draw_ticks(edit rng, options, corner))
  }

  if source is :records(_) or source is :list(_) and rng.chance(0.5) {
    return :rows(draw_rows(edit rng, form, source, corner))
  }

  column = draw_column(edit rng, form, kind_of(source, none))
  separators: List<Text> = ["-", "--", " ", " - ", ", ", "-**-"]
  letters = column.letters else form.letters
  :box(Box {
    row: corner.row,
    column: corner.column,
    width: column.width,
    lines: column.lines,
    letters: column.letters,
    separator: pick(edit rng, separators.filter(each => is_made_of(each, letters))),
    pattern: column.pattern,
  })
}

fn draw_item(edit rng: Rng, form: Form, label: Str, source: Str, top: Int) -> Item {
  shape = holds(source) else panic("it's in the catalog")
  corner = Position { row: top + 1, column: rng.between(1, 4) }
  var item = Item { label, source, place: draw_place(edit rng, form, shape, corner) }
  if rng.chance(0.3) or item.place is :ticks(_) or needs_margin(form, item) {
    item.reference_at = Position { row: top, column: rng.between(1, 9) }
  }

  item
}

// Returns a form with no fault. Its boxes often touch each other and the edges of their pages.
pub fn draw_form(edit rng: Rng) -> Form {
  capitals = rng.chance(0.5)
  var replaced = Map<Letter, Snippet>(), shortened = Map<Phrase, Phrase>()
  for (from, to) in replacements {
    if rng.chance(0.98) { replaced[from] = to }
  }

  for (phrase, short) in abbreviations {
    if rng.chance(0.8) { shortened[phrase] = short }
  }

  var form = Form {
    ..samples.form(),
    letters: draw_letters(edit rng, capitals),
    capitals,
    replacements: replaced,
    abbreviations: shortened,
    continuation: Continuation {
      rows: pick(edit rng, [10, 13, 60]),
      columns: pick(edit rng, [50, 80]),
      title: pick<Text>(edit rng, ["ANEXO", "A".repeat(30)]),
      marker: pick<Text>(edit rng, ["*", "*", "VER ", "CONTINUA--"]),
      page_word: pick<Text>(edit rng, ["P.", "EN LA PÁG."]),
    },
  }

  var unused = rng.sample(labels, labels.size), pages = List<Page>()
  var sources = catalog().all().to_list().map(((name, _)) => name) + ["job", "passport"]
  rng.shuffle(edit sources)
  for _ in 0..rng.between(1, 3) {
    var page = Page { rows: 1, columns: 1, items: [] }
    for _ in 0..min(rng.between(0, 9), unused.size) {
      item = draw_item(edit rng, form, unused.remove(0), sources.remove(0), page.rows + 1)
      for (row, column) in cells_of(form, item) {
        page.rows = max(page.rows, row)
        page.columns = max(page.columns, column)
      }

      page.items.push(item)
    }

    pages.push(page)
  }

  form.pages = pages
  form.filler = pick<Text?>(edit rng, [none, none, "-", "*"])
  form
}

const dates: List<Text> = ["1990-03-07", "2018-12-31", "1800-01-20", "2199-11", "2004-05", "1876"]

// No drawn form can print these letters.
fn is_usual(option: Str) -> Bool { not option.contains("ó") }

fn draw_value(edit rng: Rng, kind: Kind) -> Value {
  if kind is :date { return pick(edit rng, dates) }
  if kind is :choice(options) {
    return pick(edit rng, options.filter(option => is_usual(option) or rng.chance(0.1)))
  }

  if rng.chance(0.004) { return pick<Text>(edit rng, ["...", "Łódź", "José"]) }
  count = rng.between(1, pick(edit rng, [1, 2, 2, 3, 3, 3, 5, 60]))
  List.filled_by(count, _ => pick(edit rng, words)).join(" ")
}

fn draw_entry(edit rng: Rng, source: Holds) -> Entry {
  :records(parts) = source else return :value(draw_value(edit rng, kind_of(source, none)))
  var values = Map<Name, Value>()
  for part in rng.sample(parts.keys(), rng.between(1, parts.size)) {
    values[part] = draw_value(edit rng, kind_of(source, part))
  }

  :record(values)
}

fn draw_entries(edit rng: Rng, source: Holds) -> List<Entry> {
  var entries = List<Entry>()
  for _ in 0..rng.between(0, 4) {
    entry = draw_entry(edit rng, source)
    if source is :list(:choice(_)) { _ = entries.push_unique(entry) } else { entries.push(entry) }
  }

  entries
}

// It may leave out a field or a record's part, and a list may be empty or repeat an entry.
pub fn draw_application(edit rng: Rng) -> Application {
  var answers = Map<Name, Answer>()
  for (name, source) in catalog().all().to_list() {
    if rng.chance(0.1) { continue }
    answers[name] = if source.holds is :one(kind) {
      :one(draw_value(edit rng, kind))
    } else {
      :list(draw_entries(edit rng, source.holds))
    }
  }

  Application { file_number: pick<Text>(edit rng, ["V-1", "9".repeat(40)]), answers }
}

const short_words: List<Text> = ["1", "23", "A", "BCD", "4E", "FG5", "6H7"]

const gaps: List<Text> = [
  ".",
  "/",
  "./",
  " ",
  " / ",
  ". ",
  ",",
  "²",
  ".²/",
  "\u{ad}",
  "²\u{200b}²",
  ".\u{200b}/",
]

// Returns short words and numbers, with a gap before each.
fn draw_pieces(edit rng: Rng) -> List<Text> {
  usual = rng.sample(gaps, rng.between(1, 4))
  List.filled_by(
    rng.between(2, 13),
    at => pick(edit rng, if at % 2 == 0 { usual } else { short_words }),
  )
}

fn draw_short(edit rng: Rng, pieces: Size) -> Text {
  letters: List<Text> = ["8", "9", "X"]
  List
    .filled_by(pieces, _ => {
      choices = if rng.chance(0.7) { letters } else { gaps }
      pick(edit rng, choices)
    })
    .join("")
    .trim()
}

// Returns a form with one box that's a little too small for its answers. They're thick with digits
// and dropped signs, and so are the abbreviations, whose phrases are cut from the answers.
pub fn draw_tight_fit(edit rng: Rng) -> (Form, Application) {
  entries = List.filled_by(rng.between(1, 2), _ => draw_pieces(edit rng))
  var shortened = Map<Phrase, Phrase>()
  longest = pick(edit rng, [1, 1, 2, 4])  // Short phrases give abbreviations that are neighbors.
  for _ in 0..12 {
    pieces = pick(edit rng, entries)
    phrase =
      copy pieces[rng.below(pieces.size)..].first_items(rng.between(1, longest)).join("").trim()
    short = draw_short(edit rng, rng.between(1, longest))
    if 0 < short.char_count() < phrase.char_count() { shortened[phrase] = short }
  }

  typed = entries.map(pieces => pieces.join(""))
  width = max(typed.sum(text => text.char_count()) - rng.below(14), 2)
  source = pick<Text>(edit rng, ["countries", "countries", "countries", "old_passports"])
  form = draw_one_box(edit rng, source, width, shortened)
  answer = Answer.list(typed.map(text => Entry.value(text)))
  (form, Application { file_number: "V-1", answers: Map.of_pairs([(Name(source), answer)]) })
}

// Returns a form that drops or replaces each of the signs in `gaps`.
fn draw_one_box(edit rng: Rng, source: Str, width: Int, shortened: Map<Phrase, Phrase>) -> Form {
  item = Item { label: "1", source, place: :box(Box { row: 1, column: 1, width, separator: "-" }) }
  var form = Form {
    ..samples.form(),
    letters: if rng.chance(0.6) { basic } else { basic.replace(" ", "") },
    abbreviations: shortened,
    pages: [Page { rows: 1, columns: width, items: [item] }],
  }

  for sign in ["/", " ", "\u{ad}", "\u{200b}"] { form.replacements[sign] = "" }
  form.replacements[","] = pick<Text>(edit rng, ["", " ", "  ", " - ", "-"])
  form.replacements["²"] = pick<Text>(edit rng, ["2", "2", " 2", "2 ", "2  2"])
  form
}

// A form with one box for a list of choices, its field's options, and a catalog that has the field.
pub data CloseOptions { form: Form, options: List<Text>, catalog: Catalog }

// The options and their abbreviations are made of a few words and gaps, so they often print alike.
pub fn draw_close_options(edit rng: Rng) -> CloseOptions {
  few_words = rng.sample(short_words, 3) + ["8"]
  few_gaps = rng.sample(gaps, 3)
  var options = List<Text>(), shortened = Map<Phrase, Phrase>()
  for _ in 0..rng.between(2, 8) {
    pieces = List.filled_by(
      rng.between(1, 5),
      at => pick(edit rng, if at % 2 == 0 { few_words } else { few_gaps }),
    )
    _ = options.push_unique(pieces.join("").trim())
    for _ in 0..3 {
      phrase = copy pieces[rng.below(pieces.size)..].first_items(rng.between(1, 3)).join("").trim()
      short = if rng.chance(0.5) { "8" } else { draw_short(edit rng, rng.between(1, 3)) }
      if 0 < short.char_count() < phrase.char_count() { shortened[phrase] = short }
    }
  }

  var fields = Catalog()
  fields.put("chosen", Field { title: "A", holds: :list(:choice(options)) })
  form = draw_one_box(edit rng, "chosen", rng.between(2, 12), shortened)
  CloseOptions { form, options, catalog: fields }
}

pub fn choosing(options: [Text]) -> Application {
  answer = Answer.list(options.map(option => Entry.value(option)))
  Application { file_number: "V-1", answers: Map.of_pairs([(Name("chosen"), answer)]) }
}

// One box as the README describes it, worked out with none of the code's geometry.
pub data PlainBox {
  top: Int,
  left: Int,
  width: Int,
  lines: Int,
  letters: Text,
  part: Text? = none,
  pattern: Text? = none,
}

pub fn is_made_of(text: Str, letters: Str) -> Bool {
  text.chars.all(letter => letters.contains("{letter}"))
}

pub fn PlainBox.has_a_line_for(self, text: Str) -> Bool {
  text.char_count() <= @width and is_made_of(text, @letters)
}

// Returns each cell's row and column, in reading order.
pub fn PlainBox.cells(self) -> List<(Int, Int)> {
  List.filled_by(@width * @lines, at => (@top + at / @width, @left + at % @width))
}

// Returns the boxes of each of an item's rows. A tick box is a row to itself.
pub fn boxes(form: Form, item: Item) -> List<List<PlainBox>> {
  match item.place {
    :box(box) => [
      [
        PlainBox {
          top: box.row,
          left: box.column,
          width: box.width,
          lines: box.lines,
          letters: box.letters else form.letters,
          pattern: box.pattern,
        },
      ],
    ]
    :rows(rows) => rows.at.map(at => rows.columns.map(column => PlainBox {
      top: at.row + column.down,
      left: at.column + column.across,
      width: column.width,
      lines: column.lines,
      letters: column.letters else form.letters,
      part: column.part,
      pattern: column.pattern,
    }))
    :ticks(ticks) => (ticks.at.values() + [ticks.other].filter_map(at => at)).map(at => [
      PlainBox { top: at.row, left: at.column, width: 1, lines: 1, letters: "X" },
    ])
  }
}

// Returns whether the item's answer could move, and its first box can't take the reference.
pub fn needs_margin(form: Form, item: Item) -> Bool {
  holds(item.source) is not some(:one(:date))
    and not boxes(form, item)[0][0].has_a_line_for(form.continuation.marker + item.label)
}

// Returns the cells at `reference_at`, as a box that takes the reference and nothing else.
pub fn margin(form: Form, item: Item) -> PlainBox? {
  (at, letters) = (try item.reference_at, form.continuation.marker + item.label)
  PlainBox { top: at.row, left: at.column, width: letters.char_count(), lines: 1, letters }
}

pub fn cells_of(form: Form, item: Item) -> List<(Int, Int)> {
  boxes(form, item).flat_map(row => row.flat_map(box => box.cells()))
    + (margin(form, item)?.cells() else [])
}
