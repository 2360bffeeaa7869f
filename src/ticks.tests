// Lays out choices on forms that have tick boxes for some of their options.
import json
import ./layout { Layout }
import ./question { CannotPrint }
import ./samples { changes, status_item, laid_out, one_page, printed }

fn runs(result: Layout) -> List<Text> {
  page = json.parse(json.encode(result.pages[0]))
  page.at("runs").items().map(run => copy run.json())
}

test "an option that has a tick box is ticked, and nothing else is" {
  result = laid_out(one_page([status_item]), `{"marital_status":"Casado"}`)
  expect runs(result) == [
    `{"row":1,"column":10,"text":"X","purpose":"tick","of":{"item":"3","source":"marital_status"}}`,
  ]
  expect changes(result) == [`{"change":"ticked","from":"Casado","to":"X"}`]
  expect result.sheets.is_empty()
}

test "an option that has none ticks `other`, and moves in full" {
  var form = one_page([status_item])
  form.abbreviations["Unión libre"] = "U"
  result = laid_out(form, `{"marital_status":"Unión libre"}`)
  expect runs(result) == [
    `{"row":1,"column":20,"text":"X","purpose":"tick","of":{"item":"3","source":"marital_status"}}`,
    `{"row":1,"column":25,"text":"*3","purpose":"reference","of":{"item":"3","source":"marital_status"}}`,
  ]
  expect printed(result.sheets[0]).lines()[4..] == ["*3 (PÁG. 1)", "  UNION LIBRE"]
  expect changes(result) == [
    `{"change":"capitalized","from":"Unión libre","to":"UNIÓN LIBRE"}`,
    `{"change":"replaced","from":"Ó","to":"O"}`,
    `{"change":"moved","sheet":1}`,
  ]
}

const purposes_item = `
  {"label": "4", "source": "purposes", "reference_at": {"row": 1, "column": 7}, "place": {"ticks": {
    "at": {"Turismo": {"row": 1, "column": 1}, "Negocios": {"row": 1, "column": 3}},
    "other": {"row": 1, "column": 5}}}}
  `

test "`other` is ticked once, however many entries move" {
  result = laid_out(one_page([purposes_item]), `{"purposes":["Salud","Turismo","Estudio"]}`)
  expect runs(result) == [
    `{"row":1,"column":1,"text":"X","purpose":"tick","of":{"item":"4","source":"purposes","entry":2}}`,
    `{"row":1,"column":5,"text":"X","purpose":"tick","of":{"item":"4","source":"purposes"}}`,
    `{"row":1,"column":7,"text":"*4","purpose":"reference","of":{"item":"4","source":"purposes"}}`,
  ]
  expect printed(result.sheets[0]).lines()[4..]
    == ["*4 (PÁG. 1) #1", "  SALUD", "*4 (PÁG. 1) #3", "  ESTUDIO"]
}

test "an empty list and no answer tick nothing, and only the second is unanswered" {
  result = laid_out(
    one_page([purposes_item, status_item.replace(`"row": 1`, `"row": 2`)]),
    `{"purposes":[]}`,
  )
  expect runs(result) == [] and result.unanswered.map(each => each.item) == ["3"]
}

test "an option has to be printable only if it moves, and a tick needs no letters" {
  var boxed = one_page([status_item.replace("Casado", "Unión libre")])
  var unboxed = one_page([status_item])
  boxed.letters = "A"
  unboxed.replacements.retain((from, _) => from != "Ó")
  expect printed(laid_out(boxed, `{"marital_status":"Unión libre"}`).pages[0]).trim() == "X"
  expect laid_out(unboxed, `{"marital_status":"Unión libre"}`) fails CannotPrint { .. }
}
