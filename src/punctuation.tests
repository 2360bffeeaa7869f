// Lays out addresses and numbers on a form that drops their punctuation.
import json
import random
import unicode
import ./form { Box, Form, Item, Page }
import ./form_checks
import ./layout { Layout }
import ./question { CannotPrint }
import ./samples
import ./shapes { pick }

const letters = "ABCDEFGHIJKLMNOPQRSTUVWXYZ0123456789 *"

// A form in capitals, with one box. The source "job" is text.
fn form_of(width: Int, source: Str = "job") -> Form {
  item = Item { label: "1", source, place: :box(Box { row: 1, column: 1, width }) }
  Form {
    ..samples.form(),
    letters,
    replacements: json.decode<form.Replacements>(`{"#": "", "-": "", ".": "", "/": ""}`),
    abbreviations: json.decode<form.Abbreviations>(`{"calle": "Cl"}`),
    pages: [Page { rows: 1, columns: width, items: [item] }],
  }
}

fn laid_out(typed: Str, paper_form: Form) -> Layout {
  answers = json.object().put(paper_form.pages[0].items[0].source, typed).finish()
  form_checks.validate(paper_form, samples.catalog())
  layout.lay_out(paper_form, samples.application(answers), samples.catalog())
}

fn in_box(typed: Str, paper_form: Form) -> Text {
  laid_out(typed, paper_form).pages[0].runs.map(run => run.text).join("")
}

test "two houses don't get the same address" {
  expect in_box("Calle 10 #2-34", form_of(20)) == "CALLE 10 2 34"
  expect in_box("Calle 10 #23-4", form_of(20)) == "CALLE 10 23 4"
  expect in_box("Calle 10 # 23-4", form_of(20)) == "CALLE 10 23 4"
}

test "an address that fits once its sign is dropped isn't abbreviated" {
  expect in_box("Calle 10 # 2", form_of(10)) == "CALLE 10 2"
  expect in_box("# 5 Sur -", form_of(5)) == "5 SUR"
}

test "the spaces that replacements make are printed as one, but not in a name or a number" {
  var text = form_of(5), exact = form_of(9, each("given_names", "passport"))
  text.replacements["-"] = " "
  exact.replacements["-"] = " "
  expect in_box("23 - 45", text) == "23 45"
  expect in_box("23 - 45 #", exact) == "23   45 "
}

test "an address is abbreviated or moved only if it's too long as it's spaced" {
  address = "Calle 10 # 2-34"
  expect in_box(address, form_of(13)) == "CALLE 10 2 34"
  expect in_box(address, form_of(each(10..=12))) == "CL 10 2 34"
  expect in_box(address, form_of(9)) == "*1"
  expect samples.printed(laid_out(address, form_of(9)).sheets[0]).ends_with("\n  CALLE 10 2 34")
}

fn changes(typed: Str, paper_form: Form) -> List<Text> {
  laid_out(typed, paper_form).alterations.map(each => json.encode(each.change.value))
}

test "respacing is listed after the replacements" {
  expect changes("Calle 10 # 2-34", form_of(13)) == [
    `{"change":"capitalized","from":"Calle 10 # 2-34","to":"CALLE 10 # 2-34"}`,
    `{"change":"replaced","from":"#","to":""}`,
    `{"change":"replaced","from":"-","to":""}`,
    `{"change":"respaced","from":"CALLE 10  234","to":"CALLE 10 2 34"}`,
  ]
}

fn is_respaced(typed: Str, paper_form: Form) -> Bool {
  changes(typed, paper_form).any(change => change.contains("respaced"))
}

test "only digits are kept apart, and only in a text" {
  exact = form_of(20, each("passport", "given_names"))
  expect in_box("1.234.567-8", exact) == "12345678" and not is_respaced("1.234.567-8", exact)
  expect in_box("Apto. 4-B", form_of(20)) == "APTO 4B" and not is_respaced("Apto. 4-B", form_of(20))
}

// Returns the letters that the layout is refused for.
fn obstacles(typed: Str, paper_form: Form) -> Text? {
  _ = laid_out(typed, paper_form) catch CannotPrint(refused) { return refused.answers[0].letters }
  none
}

test "a box with no space refuses numbers that it can't keep apart" {
  digits = Form { ..form_of(20), letters: "0123456789*" }
  expect obstacles("1/2.", digits) == "/"
  expect obstacles("1/-2.B#3", digits) == "/-B"
  expect in_box("12.", digits) == "12"
}

fn with_numerals(width: Int, allowed: Str = letters) -> Form {
  abbreviations = json.decode<form.Abbreviations>(`{"cinco": "5", "seis": "6", "sur": "S"}`)
  Form { ..form_of(width), letters: allowed, abbreviations }
}

test "the space that an abbreviation needs takes a cell" {
  expect in_box("cinco-seis-sur", with_numerals(6)) == "5 6SUR"
  expect in_box("cinco-seis-sur", with_numerals(5)) == "5 6S"
}

test "an abbreviation isn't used if it needs a space that the box lacks" {
  no_space = letters.replace(" ", "")
  expect in_box("4-cinco-sur", with_numerals(7, no_space)) == "4CINCOS"
  expect in_box("cinco-seis-sur", with_numerals(6, no_space)) == "5SEISS"
  expect in_box("cinco-seis-sur", with_numerals(5, no_space)) == "*1"
}

fn also_dropping(dropped: Str, source: Str = "job") -> Form {
  var paper_form = form_of(20, source)
  for letter in dropped.chars { paper_form.replacements["{letter}"] = "" }
  paper_form
}

test "a degree sign or an invisible character is dropped, if the form approves" {
  more = "°\u{ad}\u{200b}"
  expect in_box("Calle 5 N° 12-30", also_dropping(more)) == "CALLE 5 N 12 30"
  expect in_box("Ale\u{ad}jandra", also_dropping(more, "given_names")) == "ALEJANDRA"
  expect changes("ALE\u{ad}JANDRA", also_dropping(more, "given_names"))
    == ["\{\"change\":\"replaced\",\"from\":{json.quote("\u{ad}")},\"to\":\"\"}"]
  expect obstacles("N{more}", form_of(20)) == more
}

test "no invisible character parts a number, or hides a sign that does" {
  ranges = unicode.property_ranges("Default_Ignorable_Code_Point") else panic("Unicode has it")
  for range in ranges.chunks(2) {
    for code in range[0]..=range[1] {
      unseen = Char.of(u32(code)) else panic("it's a character")
      expect in_box("12{unseen}34{unseen}-{unseen}5", also_dropping("{unseen}")) == "1234 5"
    }
  }
}

test "a refusal names a dropped space, but nothing invisible" {
  digits = Form { ..also_dropping(" \u{200b}"), letters: "0123456789*" }
  expect obstacles("1\u{200b}/ 2", digits) == "/ "
  expect in_box("1\u{200b}2", digits) == "12"
}

fn numbers_in(text: Str) -> List<Text> {
  groups = text.char_list().split_where(letter => not letter.is_digit()).map(Text.from_chars)
  groups.filter(digits => digits != "")
}

const signs: List<Text> = ["#", ".", "/", ",", " ", "(", "’", "–", "´", "\u{332}", "Ь", "°"]

test "a text is printed with the numbers that were typed, wherever it goes" (seed: u64) {
  var rng = random.new(seed)
  var paper_form = shapes.draw_form(edit rng)
  for sign in signs { paper_form.replacements[sign] = "" }

  pieces = signs + ["0", "1", "23", "456", "78", "9", "B", " calle "]
  typed = "1" + List.filled_by(rng.between(1, 12), _ => pick(edit rng, pieces)).join("")
  answers = `{"job":?,"countries":[?,?],"addresses":[{"street":?}],"visas":[{"reason":?}]}`
  application = samples.application(answers.replace("?", json.quote(typed)))
  result = layout.lay_out(paper_form, application, shapes.catalog()) catch CannotPrint(_) {
    columns = paper_form.pages.flat_map(page => page.items).flat_map(item => item.columns())
    expect columns.any(column => not paper_form.letters_in(column).contains(" "))
    return
  }

  runs = (result.pages + result.sheets).flat_map(paper => paper.runs)
  for _, own in runs.filter(run => run.purpose is :answer).group_by(run => run.of) {
    expect numbers_in(own.map(run => run.text).join("")) == numbers_in(typed)
  }
}

test "words that fit with one space between them are printed just so" (seed: u64) {
  var rng = random.new(seed)
  words = List.filled_by(rng.between(1, 5), _ => pick<Text>(edit rng, ["CALLE", "10", "4B", "SUR"]))
  full = words.join(" ")
  var paper_form = form_of(full.size)
  for sign in signs { paper_form.replacements[sign] = " ".repeat(rng.below(3)) }

  var typed = copy words
  for _ in 0..rng.between(1, 6) {
    typed.insert(rng.between(0, typed.size), pick(edit rng, signs))
  }

  expect in_box(typed.join(" "), paper_form) == full

  // This is longer by more than abbreviations can save.
  ending = " " + "A".repeat(16)
  runs = laid_out(typed.join(" ") + ending, paper_form).sheets[0].runs
  expect runs.filter(run => run.purpose is :answer).map(run => run.text).join("") == full + ending
}
