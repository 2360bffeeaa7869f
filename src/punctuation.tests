// Lays out addresses and numbers on a form that drops their punctuation.
import json
import random
import unicode
import ./form { Box, Form, Item, Page }
import ./question { CannotPrint }
import ./samples { changes, in_box, laid_out, only_answer, refused_for }
import ./shapes { pick }

const letters = "ABCDEFGHIJKLMNOPQRSTUVWXYZ0123456789 *"

// A form in capitals, with one box. The source "job" is text.
fn form_of(width: Int, source: Str = "job") -> Form {
  item = Item { label: "1", source, place: :box(Box { row: 1, column: 1, width }) }
  Form {
    ..samples.form(),
    letters,
    replacements: json.decode<form.Replacements>(`{"#": "", "-": "", ".": "", "/": ""}`),
    abbreviations: json.decode<form.Abbreviations>(`{"calle": "Cl"}`),
    pages: [Page { rows: 1, columns: width, items: [item] }],
  }
}

fn job(typed: Str) -> Text { json.object().put("job", typed).finish() }

test "two houses don't get the same address" {
  expect in_box(form_of(20), "Calle 10 #2-34") == "CALLE 10 2 34"
  expect in_box(form_of(20), "Calle 10 #23-4") == "CALLE 10 23 4"
  expect in_box(form_of(20), "Calle 10 # 23-4") == "CALLE 10 23 4"
}

test "an address that fits once its sign is dropped isn't abbreviated" {
  expect in_box(form_of(10), "Calle 10 # 2") == "CALLE 10 2"
  expect in_box(form_of(5), "# 5 Sur -") == "5 SUR"
}

test "the spaces that replacements make are printed as one, but not in a name or a number" {
  var text = form_of(5), exact = form_of(9, each("given_names", "passport"))
  text.replacements["-"] = " "
  exact.replacements["-"] = " "
  expect in_box(text, "23 - 45") == "23 45"
  expect in_box(exact, "23 - 45 #") == "23   45 "
}

test "an address is abbreviated or moved only if it's too long as it's spaced" {
  address = "Calle 10 # 2-34"
  expect in_box(form_of(13), address) == "CALLE 10 2 34"
  expect in_box(form_of(each(10..=12)), address) == "CL 10 2 34"
  expect in_box(form_of(9), address) == "*1"
  expect samples.printed(laid_out(form_of(9), job(address)).sheets[0])
    .ends_with("\n  CALLE 10 2 34")
}

test "respacing is listed after the replacements" {
  expect changes(laid_out(form_of(13), job("Calle 10 # 2-34"))) == [
    `{"change":"capitalized","from":"Calle 10 # 2-34","to":"CALLE 10 # 2-34"}`,
    `{"change":"replaced","from":"#","to":""}`,
    `{"change":"replaced","from":"-","to":""}`,
    `{"change":"respaced","from":"CALLE 10  234","to":"CALLE 10 2 34"}`,
  ]
}

fn is_respaced(paper_form: Form, typed: Str) -> Bool {
  result = laid_out(paper_form, only_answer(paper_form, json.quote(typed)))
  changes(result).any(change => change.contains("respaced"))
}

test "only digits are kept apart, and only in a text" {
  exact = form_of(20, each("passport", "given_names"))
  expect in_box(exact, "1.234.567-8") == "12345678" and not is_respaced(exact, "1.234.567-8")
  expect in_box(form_of(20), "Apto. 4-B") == "APTO 4B" and not is_respaced(form_of(20), "Apto. 4-B")
}

test "a box with no space refuses numbers that it can't keep apart" {
  digits = Form { ..form_of(20), letters: "0123456789*" }
  expect refused_for(digits, json.quote("1/2.")) == ["/"]
  expect refused_for(digits, json.quote("1/-2.B#3")) == ["/-B"]
  expect in_box(digits, "12.") == "12"
}

fn with_numerals(width: Int, allowed: Str = letters) -> Form {
  abbreviations = json.decode<form.Abbreviations>(`{"cinco": "5", "seis": "6", "sur": "S"}`)
  Form { ..form_of(width), letters: allowed, abbreviations }
}

test "the space that an abbreviation needs takes a cell" {
  expect in_box(with_numerals(6), "cinco-seis-sur") == "5 6SUR"
  expect in_box(with_numerals(5), "cinco-seis-sur") == "5 6S"
}

test "an abbreviation isn't used if it needs a space that the box lacks" {
  no_space = letters.replace(" ", "")
  expect in_box(with_numerals(7, no_space), "4-cinco-sur") == "4CINCOS"
  expect in_box(with_numerals(6, no_space), "cinco-seis-sur") == "5SEISS"
  expect in_box(with_numerals(5, no_space), "cinco-seis-sur") == "*1"
}

fn also_dropping(dropped: Str, source: Str = "job") -> Form {
  var paper_form = form_of(20, source)
  for letter in dropped.chars { paper_form.replacements["{letter}"] = "" }
  paper_form
}

test "a degree sign or an invisible character is dropped, if the form approves" {
  more = "°\u{ad}\u{200b}"
  expect in_box(also_dropping(more), "Calle 5 N° 12-30") == "CALLE 5 N 12 30"
  expect in_box(also_dropping(more, "given_names"), "Ale\u{ad}jandra") == "ALEJANDRA"
  expect changes(laid_out(also_dropping(more, "given_names"), `{"given_names":"ALE\u00adJANDRA"}`))
    == ["\{\"change\":\"replaced\",\"from\":{json.quote("\u{ad}")},\"to\":\"\"}"]
  expect refused_for(form_of(20), json.quote("N{more}")) == [more]
}

test "no invisible character parts a number, or hides a sign that does" {
  ranges = unicode.property_ranges("Default_Ignorable_Code_Point") else panic("Unicode has it")
  for range in ranges.chunks(2) {
    for code in range[0]..=range[1] {
      unseen = Char.of(u32(code)) else panic("it's a character")
      expect in_box(also_dropping("{unseen}"), "12{unseen}34{unseen}-{unseen}5") == "1234 5"
    }
  }
}

test "a refusal names a dropped space, but nothing invisible" {
  digits = Form { ..also_dropping(" \u{200b}"), letters: "0123456789*" }
  expect refused_for(digits, json.quote("1\u{200b}/ 2")) == ["/ "]
  expect in_box(digits, "1\u{200b}2") == "12"
}

fn numbers_in(text: Str) -> List<Text> {
  groups = text.char_list().split_where(letter => not letter.is_digit()).map(Text.from_chars)
  groups.filter(digits => digits != "")
}

const signs: List<Text> = ["#", ".", "/", ",", " ", "(", "’", "–", "´", "\u{332}", "Ь", "°"]

test "a text is printed with the numbers that were typed, wherever it goes" (seed: u64) {
  var rng = random.new(seed)
  var paper_form = shapes.draw_form(edit rng)
  for sign in signs { paper_form.replacements[sign] = "" }

  pieces = signs + ["0", "1", "23", "456", "78", "9", "B", " calle "]
  typed = "1" + List.filled_by(rng.between(1, 12), _ => pick(edit rng, pieces)).join("")
  answers = `{"job":?,"countries":[?,?],"addresses":[{"street":?}],"visas":[{"reason":?}]}`
  filled_in = answers.replace("?", json.quote(typed))
  result = laid_out(paper_form, filled_in, shapes.catalog()) catch CannotPrint(_) {
    columns = paper_form.pages.flat_map(page => page.items).flat_map(item => item.columns())
    expect columns.any(column => not paper_form.letters_in(column).contains(" "))
    return
  }

  runs = (result.pages + result.sheets).flat_map(paper => paper.runs)
  for _, own in runs.filter(run => run.purpose is :answer).group_by(run => run.of) {
    expect numbers_in(own.map(run => run.text).join("")) == numbers_in(typed)
  }
}

test "words that fit with one space between them are printed just so" (seed: u64) {
  var rng = random.new(seed)
  words = List.filled_by(rng.between(1, 5), _ => pick<Text>(edit rng, ["CALLE", "10", "4B", "SUR"]))
  full = words.join(" ")
  var paper_form = form_of(full.size)
  for sign in signs { paper_form.replacements[sign] = " ".repeat(rng.below(3)) }

  var typed = copy words
  for _ in 0..rng.between(1, 6) {
    typed.insert(rng.between(0, typed.size), pick(edit rng, signs))
  }

  expect in_box(paper_form, typed.join(" ")) == full

  // This is longer by more than abbreviations can save.
  ending = " " + "A".repeat(16)
  runs = laid_out(paper_form, job(typed.join(" ") + ending)).sheets[0].runs
  expect runs.filter(run => run.purpose is :answer).map(run => run.text).join("") == full + ending
}
