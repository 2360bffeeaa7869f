import error
import json
import ./samples

// Returns the path of the fault that this edit puts in the sample form, if it puts any.
fn fault(piece: Str, replacement: Str) -> Text? { fault_in(samples.form_with(piece, replacement)) }

fn fault_in(edited: Form) -> Text? {
  catalog = samples.catalog()
  validate(edited, catalog) catch e { return error.field_of(e) }
  none
}

test "boxes and references stay on the page and apart" {
  expect fault(`"width": 16`, `"width": 18`) is none
  expect fault(`"width": 16`, `"width": 19`) == "pages[0].items[1]"
  expect fault(`"column": 19`, `"column": 22`) == "pages[0].items[1]"
  expect fault(`"lines": 2`, `"lines": 3`) == "pages[0].items[3]"
  expect fault(`"row": 2, "column": 10`, `"row": 2, "column": 8`) == "pages[0].items[2]"
  expect fault(`"row": 2, "column": 10`, `"row": 2, "column": 30`) == "pages[0].items[2]"
  expect fault(`"across": 22`, `"across": 19`) == "pages[1].items[0]"
  expect fault(`"width": 20`, `"width": 20, "down": 1`) == "pages[1].items[0]"
}

test "a list is on a form once, but a single answer may be repeated" {
  expect fault(`"countries"`, `"surnames"`) == "pages[0].items[3].source"
  expect fault(`"countries"`, `"passport"`) is none
  expect fault(`"part": "host"`, `"part": "street"`)
    == "pages[1].items[0].place.rows.columns[1].part"
}

test "an item's place suits its source" {
  expect fault(`"countries"`, `"pets"`) == "pages[0].items[3].source"
  expect fault(`"countries"`, `"addresses"`) == "pages[0].items[3].place"
  expect fault(`"addresses"`, `"job"`) == "pages[1].items[0].place"
  expect fault(`"part": "host",`, each("", `"part": "zip",`))
    == "pages[1].items[0].place.rows.columns[1].part"
}

test "entries that share a box can be told apart" {
  separator = each(`"separator": ""`, `"separator": ";"`)
  expect fault(`"separator": "-"`, separator) == "pages[0].items[3].place.box.separator"
}

test "every item can print a reference of its own" {
  expect fault(`"label": "2"`, `"label": "1"`) == "pages[0].items[1].label"
  expect fault(`"width": 16`, `"width": 2`) is none
  expect fault(`"width": 16`, `"width": 1`) == "pages[0].items[0].reference_at"
  expect fault(`"width": 20`, `"width": 1`) == "pages[1].items[0].reference_at"
  expect fault(`"width": 10, "lines": 2`, `"width": 1, "lines": 2`)
    == "pages[0].items[3].reference_at"
  expect fault(`"label": "2"`, `"label": "2b"`) == "pages[0].items[1].reference_at"
}

fn fault_with_labels(first: Str, second: Str) -> Text? {
  var edited = samples.form()
  edited.letters = edited.letters + first + second
  edited.pages[0].items[0].label = first
  edited.pages[1].items[0].label = second
  fault_in(edited)
}

test "no two references look the same on paper" {
  refused = "pages[1].items[0].label"
  expect fault_with_labels("1", each("1 ", " 1", "1\u{2800}", "１")) == refused
  expect fault_with_labels("1 A", each("1A", "1  A")) == refused
  expect fault_with_labels("Å", "\u{212b}") == refused
  expect fault_with_labels("1 A", each("1", "1 B", "1 a", "1.A")) is none
}

test "a box's letters each fill a cell" {
  letter = each(`\n`, `\u0301`, `\u200b`)
  expect json.try_decode<Form>(samples.form_json.replace("AB01", "AB{letter}01")) is none
}

test "a character that prints nothing can't stand for a letter, or be a reference" {
  var erasing = samples.form_with(`"Ñ": "N"`, `"Ñ": "\u2800"`)
  erasing.letters = erasing.letters + "\u{2800}"
  expect fault_in(erasing) == "letters"
  expect fault(`"label": "3"`, `"label": "\u2800"`) == "pages[0].items[2].label"
}

test "a replacement can't cut a letter or a digit, or disagree with another" {
  expect fault(`"ß": "SS"`, each(`"ß": ""`, `"ß": " "`)) == "replacements.ß"
  expect fault(`"ß": "SS"`, `"0": ""`) == "replacements.0"
  expect fault(`"ß": "SS"`, `"ñ": "n"`) is none
  expect fault(`"ß": "SS"`, `"ñ": "ny"`) == "replacements.ñ"
}

test "a replacement drops only punctuation, spaces, accents, what's invisible and three signs" {
  blank = each("", " ")
  for kept in [
    "½",
    "Ⅲ",
    "²",
    "①",
    "€",
    "+",
    "№",
    "º",
    "ー",
    "々",
    "\u{93f}",
    "\u{941}",
    "\u{364}",
  ] {
    expect fault(`"ß": "SS"`, "\"{kept}\": \"{blank}\"") == "replacements.{kept}"
  }

  for dropped in ["-", "(", "’", "«", "_", " ", "´", "ʼ", "ˇ", "\u{303}", "ь", "Ъ", "°", "\u{ad}"] {
    expect fault(`"ß": "SS"`, "\"{dropped}\": \"{blank}\"") is none
  }
}

test "dropping the iota subscript can't drop its capital, which is the letter iota" {
  var edited = samples.form_with(`"ß": "SS"`, `"\u0345": ""`)
  expect fault_in(edited) == "replacements.\u{345}"
  edited.capitals = false
  expect fault_in(edited) is none
}

test "a phrase has one abbreviation, which is shorter" {
  expect fault(`"apartamento"`, `"AVENIDA"`) == "abbreviations.AVENIDA"
  expect fault(`"Av."`, `"Avenue."`) == "abbreviations.avenida"
}

test "a plain list's rows have one column, with no part" {
  var edited = samples.form()
  edited.pages[1].items[0].source = "countries"
  edited.pages.remove_range(0, 1)
  expect fault_in(edited) == "pages[0].items[0].place.rows.columns"
}

test "a form has at most 500 items and 5,000 boxes" {
  var many_items = samples.form(), many_boxes = samples.form()
  many_items.pages[0].items = List.filled(500, many_items.pages[0].items[1])
  expect fault_in(many_items) == "pages"

  at = List.filled(200, grid.Position { row: 1, column: 1 })
  rows = form.Rows { at, columns: [Column { width: 2 }] }
  many_boxes.pages[1].items =
    List.filled(25, Item { label: "9", source: "job", place: :rows(rows) })
  expect fault_in(many_boxes) == "pages"
}

fn fault_in_box(source: Str, members: Str) -> Text? {
  fault_in(samples.one_page([samples.box_item(1, source, members)]))
}

test "a date's box has a pattern that it can print on one line, and no other box has one" {
  (source, refused) = (each("birth_date", "trips"), "pages[0].items[0].place.box.pattern")
  expect fault_in_box(source, `"width": 10, "pattern": "DD/MM/YYYY"`) is none
  expect fault_in_box(source, `"width": 4, "pattern": "YY·", "letters": "0123456789·* "`) is none
  for members in [
    `"width": 10`,
    `"width": 10, "pattern": ""`,
    `"width": 10, "pattern": "DD/MM/AAAA"`,
    `"width": 10, "pattern": "YY/YYYY"`,
    `"width": 10, "pattern": "DD-MM-YYYY"`,
    `"width": 10, "pattern": "DD\nMM"`,
    `"width": 8, "lines": 2, "pattern": "DD/MM/YYYY"`,
    `"width": 10, "pattern": "MM", "letters": "012345678* "`,
  ] {
    expect fault_in_box(source, members) == refused
  }

  expect fault_in_box("given_names", `"width": 10, "pattern": "DD/MM/YYYY"`) == refused
}

test "a single date needs nowhere for a reference, but a list of dates does" {
  members =
    each(`"width": 2, "pattern": "DD"`, `"width": 10, "pattern": "DD", "letters": "0123456789 "`)
  for (source, refused) in [
    ("birth_date", none),
    ("trips", some("pages[0].items[0].reference_at")),
  ] {
    var edited = samples.one_page([samples.box_item(1, source, members)])
    edited.pages[0].items[0].label = "12A"
    expect fault_in(edited) == refused
  }
}

test "a column has a pattern just if its part is a date" {
  (item, columns) = (samples.homes_item(), "pages[0].items[0].place.rows.columns")
  expect fault_in(samples.one_page([item])) is none
  expect fault_in(samples.one_page([item.replace(`, "pattern": "MM/YYYY"`, "")]))
    == "{columns}[1].pattern"
  expect fault_in(samples.one_page([item.replace(`"width": 10`, `"width": 10, "pattern": "YY"`)]))
    == "{columns}[0].pattern"
}

fn fault_in_ticks(piece: Str, replacement: Str) -> Text? {
  expect samples.status_item.count(piece) == 1
  fault_in(samples.one_page([samples.status_item.replace(piece, replacement)]))
}

test "tick boxes are for some of a choice's options, and need a place for the reference" {
  item = "pages[0].items[0]"
  expect fault_in_ticks("Casado", "Unión libre") is none
  expect fault_in_ticks(`"reference_at": {"row": 1, "column": 25},`, "") == "{item}.reference_at"
  for option in ["Divorciado", "casado"] {
    expect fault_in_ticks("Casado", option) == "{item}.place.ticks.at.{option}"
  }

  expect fault_in_ticks("marital_status", each("job", "countries", "birth_date", "children"))
    == "{item}.place"
  expect fault_in_ticks(
    `"Soltero": {"row": 1, "column": 1}, "Casado": {"row": 1, "column": 10}`,
    "",
  ) == "{item}.place.ticks.at"
}

test "a tick box has a cell to itself, on the page" {
  box = each(`"column": 10`, `"column": 20`)
  expect fault_in_ticks(box, "\"column\": {each(2, 24, 27, 30)}") is none
  expect fault_in_ticks(box, "\"column\": {each(1, 25, 26, 31)}") == "pages[0].items[0]"
}

test "each tick box counts toward the 5,000, and so does `other`" {
  var many = samples.one_page([samples.status_item])
  cell = grid.Position { row: 1, column: 1 }
  many.pages[0].items = List.filled(499, many.pages[0].items[0])
  for (boxes, refused) in [(3_503, "pages[0].items[1].label"), (3_504, "pages")] {
    var edited = copy many
    cells = Map.of(List.filled_by(boxes, i => i), i => ("{i}", cell))
    edited.pages[0].items.push(Item {
      label: "9",
      source: "marital_status",
      place: :ticks(Ticks { at: cells }),
    })

    expect fault_in(edited) == refused
  }
}

fn fault_with_filler(filler: Str, letters: Str, items: [Text]) -> Text? {
  var edited = samples.one_page(items)
  edited.letters = edited.letters + letters
  edited.filler = filler
  fault_in(edited)
}

test "a filler is one punctuation mark or symbol that can be seen" {
  // With no boxes, it doesn't matter what the form's letters are.
  for filler in ["-", "*", "/", "_", "«", "—", "=", "€", "^", "■", "\u{1d100}"] {
    expect fault_with_filler(filler, "", []) is none
  }

  for filler in ["", " ", "--", "A", "0", "ñ", "º", "½", "- ", "-\u{301}", "\u{301}", "\n"] {
    expect fault_with_filler(filler, "", []) == "filler"
  }

  for blank in ["\u{a0}", "\u{ad}", "\u{2800}", "\u{1d159}"] {
    expect fault_with_filler(blank, "", []) == "filler"
  }
}

test "every box and column allows the filler, and a tick box needn't" {
  plain_box = samples.box_item(1, "passport", `"width": 9`)
  expect fault_with_filler("-", "-", [plain_box]) is none
  expect fault_with_filler("-", "", [plain_box]) == "filler"
  expect fault_with_filler("-", "", [samples.status_item]) is none

  item = each(plain_box.replace("9", "7"), samples.homes_item())
  (with_it, without_it) =
    (`"width": 7, "letters": "0123456789/*-"`, `"width": 7, "letters": "0123456789/*"`)
  expect fault_with_filler("-", "-", [item.replace(`"width": 7`, with_it)]) is none
  expect fault_with_filler("-", "-", [item.replace(`"width": 7`, without_it)]) == "filler"
}

test "the form's own letters needn't have the filler if every box has its own" {
  own_letters = samples.box_item(1, "passport", `"width": 9, "letters": "0123456789*-"`)
  expect fault_with_filler("-", "", [own_letters]) is none
}

// Returns an item in a row of its own. Its box is 9 cells wide.
fn labeled(row: Int, label: Str, has_margin: Bool = false) -> Text {
  margin = if has_margin { ", \"reference_at\": \{\"row\": {row}, \"column\": 20}" } else { "" }
  samples.box_item(row, "job", `"width": 9`)
    .replace("\"label\": \"{row}\"", "\"label\": \"{label}\"{margin}")
}

test "the filler can't make one reference look like another" {
  (first, second) = each(("1", "1-"), ("1-", "1"), ("1--", "1- "), ("1", "1 －"))
  (first_margin, second_margin) = (each(false, true), each(false, true))
  items = [labeled(1, first, first_margin), labeled(2, second, second_margin)]
  expect fault_with_filler("-", "-－", items) == "filler"
  expect fault_with_filler("/", "-－", items) is none
}

// Returns an item with one repeating row of 10 cells, of which the first column has `width`.
fn one_row(row: Int, label: Str, source: Str, parts: [Str], width: Int) -> Text {
  first = json.object().put("part", parts[0]).put("width", width)
  second = json.object().put("part", parts[1]).put("across", width).put("width", 10 - width)
  "\{\"label\": \"{label}\", \"source\": \"{source}\", \"place\": \{\"rows\": \{"
    + "\"at\": [\{\"row\": {row}, \"column\": 1}], \"columns\": [{first.finish()}, {second.finish()}]}}}"
}

test "references can't differ only by the filler, though they fill their columns or are in margins" {
  for (label, refused) in [("1-", some("filler")), ("1-A", none)] {
    reference = "*{label}"
    in_rows: List<Text> = [
      one_row(1, "1", "addresses", ["street", "host"], 2),
      one_row(2, label, "children", ["name", "sex"], reference.size),
    ]
    in_margins = [labeled(1, "1", has_margin: true), labeled(2, label, has_margin: true)].map(
      item => item.replace("job", "given_names")
    )

    for items in [in_rows, in_margins] {
      expect fault_with_filler("-", "-", items) == refused
      var unstruck = samples.one_page(items)
      unstruck.letters = unstruck.letters + "-"
      expect fault_in(unstruck) is none
    }
  }
}

test "a label may have the filler in it, if its reference is still its own" {
  expect fault_with_filler("-", "-", [labeled(1, "1"), labeled(2, each("2-", "1-A", "-1", "-"))])
    is none

  // A single date has no reference.
  born = samples.box_item(1, "birth_date", `"width": 9, "pattern": "YYYY"`)
  expect fault_with_filler("-", "-", [born, labeled(2, "1-")]) is none
}

test "the filler counts at the start of a reference too, and after one that's as wide as its box" {
  expect fault_with_filler("*", "", [labeled(1, "1"), labeled(2, "*1")]) == "filler"
  narrow = samples.box_item(1, "job", `"width": 2`)
  expect fault_with_filler("-", "-", [narrow, labeled(2, "1-", has_margin: true)]) == "filler"
}

test "a reference isn't all filler, though the marker may be the filler" {
  has_margin = each(false, true)
  expect fault_with_filler("*", "", [labeled(1, "*", has_margin)]) == "filler"
  expect fault_with_filler("*", "", [labeled(1, "1", has_margin), labeled(2, "2")]) is none
}

test "a form with several faults is refused for one at a time, in a fixed order" {
  items = [samples.box_item(1, "job", `"width": 31`), samples.box_item(2, "pets", `"width": 9`)]
  var edited = Form { ..samples.one_page(items), filler: "A" }
  edited.abbreviations["sur"] = "Sur."
  expect fault_in(edited) == "abbreviations.sur"

  edited.abbreviations["sur"] = "S"
  expect fault_in(edited) == "pages[0].items[1].source"

  edited.pages[0].items[1].source = "passport"
  expect fault_in(edited) == "pages[0].items[0]"

  edited.pages[0].columns = 31
  expect fault_in(edited) == "filler"
}

test "no punctuation mark or symbol is invisible, or a variant of the space" {
  for code in 0..=0x10ffff {
    sign = Char.of(u32(code)) else continue
    if is_punctuation_or_symbol(sign) {
      expect appearance("{sign}") != []
        and unicode.is_printable(sign)
        and not spelling.is_invisible(sign)
    }
  }
}
