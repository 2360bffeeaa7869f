// Lays out choices whose options could be taken for each other.
import json
import random
import ./field { Catalog, Field, Holds, Kind }
import ./form { Form }
import ./question { CannotPrint, Origin, Unprintable }
import ./samples { box_item, in_box, laid_out, printed, refused_for, status_item }
import ./shapes

const statuses: List<Text> = ["Soltero", "Separado", "Casado"]
const visas: List<Text> = ["M-1", "M1", "V-2"]

// Returns a form that drops the hyphen, and has one item for the field "marital_status".
fn form_of(item: Text) -> Form {
  var paper_form = samples.one_page([item])
  paper_form.replacements["-"] = ""
  paper_form.abbreviations = json.decode<form.Abbreviations>(`
    {"soltero": "S", "separado": "S", "señor": "S", "casado": "C",
     "trabajador": "Tr", "independiente": "Ind", "industrial": "Ind"}
    `)
  paper_form
}

fn box(width: Int) -> Form { form_of(box_item(1, "marital_status", "\"width\": {width}")) }

// Returns the sample fields, with "marital_status" changed to hold this.
fn holding(holds: Holds) -> Catalog {
  var catalog = samples.catalog()
  catalog.put("marital_status", Field { title: "Estado civil", holds })
  catalog
}

fn one_of(options: List<Text>) -> Catalog { holding(:one(:choice(options))) }

fn list_of(options: List<Text>) -> Catalog { holding(:list(:choice(options))) }

test "an option moves if its abbreviation is another's too, whatever the box's size" {
  expect in_box(box(2), "Casado", one_of(statuses)) == "C"
  expect in_box(box(2), "Soltero", one_of(statuses)) == "*1"
    and in_box(box(7), "Soltero", one_of(statuses)) == "SOLTERO"

  result = laid_out(box(each(2, 7)), `{"marital_status":"Separado"}`, one_of(statuses))
  expect printed(result.pages[0]) == "*1" and printed(result.sheets[0]).ends_with("\n  SEPARADO")
  expect result.alterations.map(each => each.change.value) is [:capitalized(_), :moved(_)]
}

test "it moves if its abbreviation is another in full, or with only some words abbreviated" {
  expect in_box(box(2), "Soltero", one_of(["Soltero", "S"])) == "*1"
  expect in_box(box(2), "S", one_of(["Soltero", "S"])) == "S"

  jobs: List<Text> = ["Trabajador independiente", "Trabajador industrial"]
  expect in_box(box(14), "Trabajador independiente", one_of(jobs)) == "*1"
  expect in_box(box(14), "Trabajador industrial", one_of(jobs)) == "TR INDUSTRIAL"
}

test "abbreviations that differ only in case are alike just if the form is in capitals" {
  var paper_form = box(2)
  paper_form.abbreviations["separado"] = "s"
  expect in_box(paper_form, each("Soltero", "Separado"), one_of(statuses)) == "*1"

  paper_form.capitals = false
  paper_form.letters = paper_form.letters + "abcdefghijklmnopqrstuvwxyz"
  expect in_box(paper_form, "Soltero", one_of(statuses)) == "S"
  expect in_box(paper_form, "Separado", one_of(statuses)) == "s"
}

test "then no option that shares its box is abbreviated" {
  result = laid_out(box(9), `{"marital_status":["Casado","Separado"]}`, list_of(statuses))
  expect printed(result.pages[0]) == "CASADO *1"
}

test "ordinary text is abbreviated, and so is an option that no other could read as" {
  expect in_box(box(2), "Separado", holding(:one(:text))) == "S"
  expect in_box(box(2), "Soltero", one_of(["Soltero", "Casado"])) == "S"
  expect in_box(box(2), "Soltero", one_of(["Soltero", "Señor"])) == "S"  // The box has no Ñ.
}

test "an option isn't respelled as another, on a page or on a sheet" {
  expect refused_for(box(5), `"M-1"`, one_of(visas)) == ["-"]
  expect in_box(box(5), "M1", one_of(visas)) == "M1"
    and in_box(box(5), "V-2", one_of(visas)) == "V2"

  both: List<Text> = ["Ó-1 Sur", "O1 Sur-"]
  expect refused_for(box(2), json.encode(both), list_of(both)) == ["Ó-", "-"]
}

test "one refusal has every answer that can't be printed, in order, whatever the cause" {
  digits = box_item(2, "job", `"width": 10, "letters": "0123456789*"`)
  var paper_form = box(20)
  paper_form.pages[0].items.push(samples.one_page([digits]).pages[0].items[0])

  (catalog, listed) =
    (list_of(["M-1", "M1", "Ωtro", "V-2"]), Origin { item: "1", source: "marital_status" })
  answers = `{"marital_status": ["V-2", "M-1", "Ωtro"], "job": "2-34"}`
  _ = laid_out(paper_form, answers, catalog) catch CannotPrint(refused) {
    expect refused.answers == [
      Unprintable { of: Origin { ..listed, entry: 2 }, letters: "-" },
      Unprintable { of: Origin { ..listed, entry: 3 }, letters: "Ω" },
      Unprintable { of: Origin { item: "2", source: "job" }, letters: "-" },
    ]
    return
  }

  expect false
}

test "such an option is still ticked, if it has a tick box of its own" {
  ticks = status_item.replace("Soltero", "V-2")
  (own, another) = (form_of(ticks.replace("Casado", "M-1")), form_of(ticks.replace("Casado", "M1")))
  result = laid_out(own, `{"marital_status":"M-1"}`, one_of(visas))
  expect printed(result.pages[0]).trim() == "X"
  expect refused_for(another, `"M-1"`, one_of(visas)) == ["-"]
}

test "a record's option is compared with those of its own part" {
  item =
    `{"label": "1", "source": "marital_status", "place": {"rows": {"at": [{"row": 1, "column": 1}],`
      + `"columns": [{"part": "now", "width": 2}, {"part": "was", "across": 3, "width": 2}]}}}`
  parts =
    Holds.records(Map.of_pairs([("now", Kind.choice(statuses)), ("was", Kind.choice(["Soltero"]))]))
  catalog = holding(parts)
  for (now, expected) in [("Casado", "C  S"), ("Soltero", "*1")] {
    answers = `{"marital_status": [{"now": "?", "was": "Soltero"}]}`.replace("?", now)
    expect printed(laid_out(form_of(item), answers, catalog).pages[0]) == expected
  }
}

// This asks nothing of how options are compared, only of what ends up on paper.
test "no two options ever print alike, in boxes of any sizes or on a sheet" (seed: u64) {
  var rng = random.new(seed), meanings = Map<Text, Text>()
  close = shapes.draw_close_options(edit rng)
  for width in 2..=24 {
    var paper_form = copy close.form
    paper_form.pages[0].columns = width
    if edit paper_form.pages[0].items[0].place is :box(own) { own.width = width }

    for option in close.options {
      application = shapes.choosing([option])
      result = samples.checked_layout(paper_form, application, close.catalog) catch CannotPrint(_) {
        continue
      }

      runs = (result.pages + result.sheets).flat_map(paper => paper.runs)
      wording = runs.filter(run => run.purpose is :answer).map(run => run.text).join("")
      expect meanings.get_or_insert(wording, option) == option
    }
  }
}
