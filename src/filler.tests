import json
import ./samples { box_item, homes_item, laid_out, printed }

// Returns a form of one page that allows the hyphen, and has it for its filler.
fn struck_form(items: [Text]) -> Form {
  var paper_form = samples.one_page(items)
  paper_form.letters = paper_form.letters + "-"
  paper_form.filler = "-"
  paper_form
}

fn filler_at(paper: Paper) -> List<(Int, Int)> {
  paper.runs.filter(run => run.purpose is :filler).map(run => (run.row, run.column))
}

fn struck_box(source: Str, members: Str) -> Form { struck_form([box_item(1, source, members)]) }

test "the rest of a box is struck out, which isn't an alteration" {
  result = laid_out(struck_box("given_names", `"width": 10`), `{"given_names":"Ana Luz"}`)
  expect printed(result.pages[0]) == "ANA LUZ---" and filler_at(result.pages[0]) == [(1, 8)]
  expect json.encode(result.pages[0]).ends_with(
    `{"row":1,"column":8,"text":"---","purpose":"filler","of":{"item":"1","source":"given_names"}}]}`
  )
  expect result.alterations is [only] and only.change.value is :capitalized(_)
}

test "a full box has no filler" {
  page = laid_out(struck_box("given_names", `"width": 7`), `{"given_names":"Ana Luz"}`).pages[0]
  expect printed(page) == "ANA LUZ" and filler_at(page) == []
}

test "each line is struck out, and a space at a line's end stays blank" {
  page =
    laid_out(struck_box("job", `"width": 12, "lines": 3`), `{"job":"Avenida Circunvalar"}`).pages[0]
  expect printed(page) == "AVENIDA ----\nCIRCUNVALAR-\n------------"
  expect filler_at(page) == [(1, 9), (2, 12), (3, 1)]
}

test "the filler follows a reference in a box, and isn't in a margin or on a sheet" {
  var paper_form = struck_box("surnames", `"width": 10`)
  both = `{"surnames":["Ruiz","Santodomingo"]}`
  result = laid_out(paper_form, both)
  expect printed(result.pages[0]) == "RUIZ *1---"
  expect printed(result.sheets[0]).ends_with("SANTODOMINGO") and filler_at(result.sheets[0]) == []

  paper_form.pages[0].items[0].reference_at = grid.Position { row: 1, column: 20 }
  expect printed(laid_out(paper_form, both).pages[0]) == "RUIZ------         *1"
  expect printed(laid_out(paper_form, `{"surnames":["Ruiz"]}`).pages[0]) == "RUIZ------"
}

test "unused rows and unanswered parts are struck out, but not the gaps between columns" {
  result = laid_out(
    struck_form([homes_item(rows: 3)]),
    `{"homes":[{"street":"Calle 1","since":"2015-06"},{"street":"Calle 3"}]}`,
  )
  whole = Origin { item: "2", source: "homes" }
  expect printed(result.pages[0]) == "CALLE 1--- 06/2015\nCALLE 3--- -------\n---------- -------"
  expect result.pages[0].runs.all(run => run.purpose is not :filler or run.of == whole)
  expect result.unanswered == [Origin { ..whole, entry: 2, part: "since" }]
}

test "the row of an entry that moved is struck out, apart from any reference" {
  var paper_form = struck_form([homes_item(rows: 3)])
  long = `{"homes":[{"street":"Avenida Circunvalar","since":"2015"}]}`
  expect printed(laid_out(paper_form, long).pages[0]).lines()[0] == "*2-------- -------"

  paper_form.pages[0].items[0].reference_at = grid.Position { row: 1, column: 20 }
  expect printed(laid_out(paper_form, long).pages[0]).lines()[0] == "---------- ------- *2"
}

test "a record with none of the parts that are asked for still takes its row, or a heading" {
  item = `
    {"label": "1", "source": "addresses", "reference_at": {"row": 1, "column": 20}, "place": {"rows": {
      "at": [{"row": 1, "column": 1}, {"row": 2, "column": 1}],
      "columns": [{"part": "street", "width": 8}]}}}
    `
  answers = `{"addresses": [{"host": "Cali"}, {"street": "Neiva"}, {"host": "Pasto"}]}`
  result = laid_out(struck_form([item]), answers)
  expect printed(result.pages[0]) == "--------           *1\nNEIVA---"
  expect printed(result.sheets[0]).lines()[4..] == ["*1 (PÁG. 1) #3"]

  street = Origin { item: "1", source: "addresses", part: "street" }
  expect result.not_asked == ["addresses.host"]
  expect result.unanswered == [Origin { ..street, entry: 1 }, Origin { ..street, entry: 3 }]
}

test "an unanswered box is struck out, and a tick box isn't" {
  items = [
    box_item(1, "given_names", `"width": 5`),
    samples.status_item.replace(`"row": 1`, `"row": 2`),
  ]
  result = laid_out(struck_form(items), `{"marital_status":"Casado"}`)
  expect printed(result.pages[0]) == "-----\n         X"
  expect result.unanswered == [Origin { item: "1", source: "given_names" }]
}

test "boxes that touch each have their own run, and a filler of several bytes takes one cell" {
  beside = box_item(1, "job", `"width": 3`).replace(`"column": 1`, `"column": 5`)
  var paper_form = struck_form([box_item(1, "given_names", `"width": 4`), beside])
  paper_form.pages[0].items[1].label = "2"
  paper_form.letters = paper_form.letters + "Ñⓐ"
  paper_form.filler = "ⓐ"
  page = laid_out(paper_form, `{"given_names":"Ñu"}`).pages[0]
  expect printed(page) == "ÑUⓐⓐⓐⓐⓐ" and filler_at(page) == [(1, 3), (1, 5)]
}
