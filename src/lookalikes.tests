// Lays out choices whose options could be taken for each other.
import json
import random
import ./field { Field, Holds, Kind }
import ./form { Form }
import ./form_checks
import ./layout { Layout }
import ./question { CannotPrint }
import ./samples { box_item, status_item, printed }
import ./shapes

const statuses = Kind.choice(["Soltero", "Separado", "Casado"])
const visas = Kind.choice(["M-1", "M1", "V-2"])

// Returns a form that drops the hyphen, and has one item for the field "marital_status".
fn form_of(item: Text) -> Form {
  var paper_form = samples.one_page([item])
  paper_form.replacements["-"] = ""
  paper_form.abbreviations = json.decode<form.Abbreviations>(`
    {"soltero": "S", "separado": "S", "señor": "S", "casado": "C",
     "trabajador": "Tr", "independiente": "Ind", "industrial": "Ind"}
    `)
  paper_form
}

// Checks the form and the answer first, as the route does.
fn laid_out(item: Text, holds: Holds, answer: Str) -> Layout {
  var catalog = samples.catalog()
  catalog.put("marital_status", Field { title: "Estado civil", holds })
  (paper_form, application) =
    (form_of(item), samples.application("\{\"marital_status\": {answer}}"))
  form_checks.validate(paper_form, catalog)
  application.validate(catalog)
  layout.lay_out(paper_form, application, catalog)
}

fn box(width: Int) -> Text { box_item(1, "marital_status", "\"width\": {width}") }

fn in_box(kind: Kind, answer: Str, width: Int) -> Text {
  printed(laid_out(box(width), :one(kind), json.quote(answer)).pages[0])
}

test "an option moves if its abbreviation is another's too, whatever the box's size" {
  expect in_box(statuses, "Casado", 2) == "C"
  expect in_box(statuses, "Soltero", 2) == "*1" and in_box(statuses, "Soltero", 7) == "SOLTERO"

  result = laid_out(box(each(2, 7)), :one(statuses), `"Separado"`)
  expect printed(result.pages[0]) == "*1" and printed(result.sheets[0]).ends_with("\n  SEPARADO")
  expect result.alterations.map(each => each.change.value) is [:capitalized(_), :moved(_)]
}

test "it moves if its abbreviation is another in full, or with only some words abbreviated" {
  expect in_box(:choice(["Soltero", "S"]), "Soltero", 2) == "*1"
  expect in_box(:choice(["Soltero", "S"]), "S", 2) == "S"

  jobs = Kind.choice(["Trabajador independiente", "Trabajador industrial"])
  expect in_box(jobs, "Trabajador independiente", 14) == "*1"
  expect in_box(jobs, "Trabajador industrial", 14) == "TR INDUSTRIAL"
}

test "then no option that shares its box is abbreviated" {
  expect printed(laid_out(box(9), :list(statuses), `["Casado", "Separado"]`).pages[0])
    == "CASADO *1"
}

test "ordinary text is abbreviated, and so is an option that no other could read as" {
  expect in_box(:text, "Separado", 2) == "S"
  expect in_box(:choice(["Soltero", "Casado"]), "Soltero", 2) == "S"
  expect in_box(:choice(["Soltero", "Señor"]), "Soltero", 2) == "S"  // The box has no Ñ.
}

// Returns the letters that the layout is refused for.
fn refused_for(item: Text, holds: Holds, answer: Str) -> List<Text> {
  _ = laid_out(item, holds, answer) catch CannotPrint(refused) {
    return refused.answers.map(each => each.letters)
  }

  []
}

test "an option isn't respelled as another, on a page or on a sheet" {
  expect refused_for(box(5), :one(visas), `"M-1"`) == ["-"]
  expect in_box(visas, "M1", 5) == "M1" and in_box(visas, "V-2", 5) == "V2"

  both = Kind.choice(["Ó-1 Sur", "O1 Sur-"])
  expect refused_for(box(2), :list(both), `["Ó-1 Sur", "O1 Sur-"]`) == ["Ó-", "-"]
}

test "such an option is still ticked, if it has a tick box of its own" {
  ticks = status_item.replace("Soltero", "V-2")
  result = laid_out(ticks.replace("Casado", "M-1"), :one(visas), `"M-1"`)
  expect printed(result.pages[0]).trim() == "X"
  expect refused_for(ticks.replace("Casado", "M1"), :one(visas), `"M-1"`) == ["-"]
}

test "a record's option is compared with those of its own part" {
  item =
    `{"label": "1", "source": "marital_status", "place": {"rows": {"at": [{"row": 1, "column": 1}],`
      + `"columns": [{"part": "now", "width": 2}, {"part": "was", "across": 3, "width": 2}]}}}`
  parts = Holds.records(Map.of_pairs([("now", statuses), ("was", Kind.choice(["Soltero"]))]))
  expect printed(laid_out(item, parts, `[{"now": "Casado", "was": "Soltero"}]`).pages[0]) == "C  S"
  expect printed(laid_out(item, parts, `[{"now": "Soltero", "was": "Soltero"}]`).pages[0]) == "*1"
}

// This asks nothing of how options are compared, only of what ends up on paper.
test "no two options ever print alike, in boxes of any sizes or on a sheet" (seed: u64) {
  var rng = random.new(seed), meanings = Map<Text, Text>()
  close = shapes.draw_close_options(edit rng)
  for width in 2..=24 {
    var paper_form = copy close.form
    paper_form.pages[0].columns = width
    if edit paper_form.pages[0].items[0].place is :box(own) { own.width = width }

    for option in close.options {
      application = shapes.choosing([option])
      result = layout.lay_out(paper_form, application, close.catalog) catch CannotPrint(_) {
        continue
      }

      runs = (result.pages + result.sheets).flat_map(paper => paper.runs)
      wording = runs.filter(run => run.purpose is :answer).map(run => run.text).join("")
      expect meanings.get_or_insert(wording, option) == option
    }
  }
}
