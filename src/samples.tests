// A small visa section, and the ways to lay out its forms and read them, which many tests share.
import json
import ./application { Application }
import ./field { Catalog, Field }
import ./form { Form }
import ./form_checks
import ./grid { Position }
import ./layout { Layout }
import ./paper { Paper }
import ./question { CannotPrint }

pub const fields: List<(Text, Text)> = [
  ("surnames", `{"title":"Apellidos","holds":{"list":"name"}}`),
  ("given_names", `{"title":"Nombres","holds":{"one":"name"}}`),
  ("passport", `{"title":"Pasaporte","holds":{"one":"document_number"}}`),
  ("job", `{"title":"Ocupación","holds":{"one":"text"}}`),
  ("countries", `{"title":"Países visitados","holds":{"list":"text"}}`),
  ("addresses", `{"title":"Direcciones","holds":{"records":{"street":"text","host":"name"}}}`),
  ("birth_date", `{"title":"Nacimiento","holds":{"one":"date"}}`),
  ("trips", `{"title":"Viajes anteriores","holds":{"list":"date"}}`),
  ("homes", `{"title":"Domicilios","holds":{"records":{"street":"text","since":"date"}}}`),
  (
    "marital_status",
    `{"title":"Estado civil","holds":{"one":{"choice":["Soltero","Casado","Unión libre","Viudo"]}}}`,
  ),
  (
    "purposes",
    `{"title":"Motivos","holds":{"list":{"choice":["Turismo","Negocios","Estudio","Salud"]}}}`,
  ),
  ("children", `{"title":"Hijos","holds":{"records":{"name":"name","sex":{"choice":["F","M"]}}}}`),
]

pub fn catalog() -> Catalog {
  var all = Catalog()
  for (name, definition) in fields { all.put(name, json.decode<Field>(definition)) }
  all
}

pub fn application_json(answers: Str, file_number: Str = "V-1") -> Text {
  "\{\"file_number\":\"{file_number}\",\"answers\":{answers}}"
}

pub fn application(answers: Str) -> Application {
  json.decode<Application>(application_json(answers))
}

pub const form_json = `
  {
    "code": "DP-1",
    "title": "Solicitud de visa",
    "letters": "ABCDEFGHIJKLMNOPQRSTUVWXYZ0123456789 *#-",
    "capitals": true,
    "replacements": {"Á": "A", "É": "E", "Í": "I", "Ó": "O", "Ñ": "N", "ß": "SS", ".": ""},
    "abbreviations": {"avenida": "Av.", "apartamento": "Apto.", "Estados Unidos": "EEUU", "María": "Ma."},
    "continuation": {"rows": 12, "columns": 50},
    "pages": [
      {"rows": 5, "columns": 30, "items": [
        {"label": "1", "source": "surnames", "place": {"box": {"row": 1, "column": 1, "width": 16}}},
        {"label": "2", "source": "given_names", "place": {"box": {"row": 1, "column": 19, "width": 10}}},
        {"label": "3", "source": "passport", "reference_at": {"row": 2, "column": 10},
          "place": {"box": {"row": 2, "column": 1, "width": 8, "letters": "AB0123456789"}}},
        {"label": "4", "source": "countries",
          "place": {"box": {"row": 4, "column": 1, "width": 10, "lines": 2, "separator": "-"}}}
      ]},
      {"rows": 2, "columns": 30, "items": [
        {"label": "5", "source": "addresses", "place": {"rows": {
          "at": [{"row": 1, "column": 1}, {"row": 2, "column": 1}],
          "columns": [{"part": "street", "width": 20}, {"part": "host", "across": 22, "width": 8}]}}}
      ]}
    ]
  }
  `

pub fn form() -> Form { json.decode<Form>(form_json) }

// Returns the sample form, with one piece of its JSON replaced.
pub fn form_with(piece: Str, replacement: Str) -> Form {
  expect form_json.count(piece) == 1
  json.decode<Form>(form_json.replace(piece, replacement))
}

// Returns a form in capitals with one page, which has these items.
pub fn one_page_json(items: [Text]) -> Text {
  `{"code": "DP-2", "title": "Solicitud", "capitals": true,`
    + `"letters": "ABCDEFGHIJKLMNOPQRSTUVWXYZ0123456789 */", "replacements": {"Ó": "O", "-": " "},`
    + "\"pages\": [\{\"rows\": 5, \"columns\": 30, \"items\": [{items.join(",")}]}]}"
}

pub fn one_page(items: [Text]) -> Form { json.decode<Form>(one_page_json(items)) }

// Returns an item with a box at the start of a row, whose number is its label. `members` are the
// rest of the box's.
pub fn box_item(row: Int, source: Str, members: Str) -> Text {
  "\{\"label\": \"{row}\", \"source\": \"{source}\","
    + "\"place\": \{\"box\": \{\"row\": {row}, \"column\": 1, {members}}}}"
}

// Returns an item whose `rows` repeating rows are at the top of the page.
pub fn homes_item(rows: Size = 2, reference_at: Position? = none) -> Text {
  at = List.filled_by(rows, row => Position { row: row + 1, column: 1 })
  `{"label": "2", "source": "homes", `
    + "\"reference_at\": {json.encode(reference_at)}, \"place\": \{\"rows\": \{\"at\": {json.encode(at)},"
    + `"columns": [{"part": "street", "width": 10},`
    + `{"part": "since", "across": 11, "width": 7, "pattern": "MM/YYYY"}]}}}`
}

pub const status_item = `
  {"label": "3", "source": "marital_status", "reference_at": {"row": 1, "column": 25}, "place": {"ticks": {
    "at": {"Soltero": {"row": 1, "column": 1}, "Casado": {"row": 1, "column": 10}},
    "other": {"row": 1, "column": 20}}}}
  `

// Returns the answers of an application that has only what the form's first item asks for.
// `answer` is JSON.
pub fn only_answer(paper_form: Form, answer: Str) -> Text {
  "\{\"{paper_form.pages[0].items[0].source}\": {answer}}"
}

// Checks the form and the application first, as the route does.
pub fn checked_layout(paper_form: Form, entered: Application, all: Catalog = catalog()) -> Layout {
  form_checks.validate(paper_form, all)
  entered.validate(all)
  layout.lay_out(paper_form, entered, all)
}

pub fn laid_out(paper_form: Form, answers: Str, all: Catalog = catalog()) -> Layout {
  checked_layout(paper_form, application(answers), all)
}

// Returns what's printed for `typed`, with any spaces at its end, on a form whose only item is a
// box of one line in the top left corner.
pub fn in_box(paper_form: Form, typed: Str, all: Catalog = catalog()) -> Text {
  page = laid_out(paper_form, only_answer(paper_form, json.quote(typed)), all).pages[0]
  text = page.runs.map(run => run.text).join("")
  expect printed(page) == text.trim_end()
  text
}

// Returns the letters that each answer is refused for, on a form that has one item. `answer` is
// JSON.
pub fn refused_for(paper_form: Form, answer: Str, all: Catalog = catalog()) -> List<Text> {
  _ = laid_out(paper_form, only_answer(paper_form, answer), all) catch CannotPrint(refused) {
    return refused.answers.map(each => each.letters)
  }

  []
}

// Returns the JSON of each alteration's change.
pub fn changes(result: Layout) -> List<Text> {
  result.alterations.map(each => json.encode(each.change.value))
}

// Returns a paper's rows as they'd be printed, without the blanks at their ends. It fails the test
// if a cell is off the paper or is printed twice.
pub fn printed(paper: Paper) -> Text {
  var cells = List.filled(paper.rows, List<Char?>.filled(paper.columns, none))
  for run in paper.runs {
    for offset, letter in run.text.char_list() {
      expect cells[run.row - 1][run.column - 1 + offset] is none
      cells[run.row - 1][run.column - 1 + offset] = letter
    }
  }

  lines: List<Text> =
    cells.map(row => copy Text.from_chars(row.map(cell => cell else ' ')).trim_end())
  lines.join("\n").trim_end()
}
