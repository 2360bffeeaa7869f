// Lays out addresses and numbers on a form that drops their punctuation.
import json
import ./form { Box, Form, Item, Letters, Page }
import ./form_checks
import ./layout { Layout }
import ./paper { Paper }
import ./samples

const letters = "ABCDEFGHIJKLMNOPQRSTUVWXYZ0123456789 *"

// A form in capitals, with one box. The source "job" is text.
fn form_of(width: Int, source: Str = "job") -> Form {
  item = Item { label: "1", source, place: :box(Box { row: 1, column: 1, width }) }
  Form {
    ..samples.form(),
    letters,
    replacements: json.decode<form.Replacements>(`{"#": "", "-": "", ".": "", "/": ""}`),
    abbreviations: json.decode<form.Abbreviations>(`{"calle": "Cl"}`),
    pages: [Page { rows: 1, columns: width, items: [item] }],
  }
}

fn laid_out(typed: Str, paper_form: Form) -> Layout {
  answers = json.object().put(paper_form.pages[0].items[0].source, typed).finish()
  form_checks.validate(paper_form, samples.catalog())
  layout.lay_out(paper_form, samples.application(answers), samples.catalog())
}

fn in_box(typed: Str, paper_form: Form) -> Text {
  laid_out(typed, paper_form).pages[0].runs.map(run => run.text).join("")
}

fn answer_on(papers: [Paper]) -> Text {
  runs = papers.flat_map(paper => paper.runs)
  runs.filter(run => run.purpose is :answer).map(run => run.text).join("")
}

test "two houses don't get the same address" {
  expect in_box("Calle 10 #2-34", form_of(20)) == "CALLE 10 2 34"
  expect in_box("Calle 10 #23-4", form_of(20)) == "CALLE 10 23 4"
}
