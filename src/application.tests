import error
import ./samples

// Returns the path of the answer that's refused, if any is.
fn fault(answers: Str) -> Text? {
  application = json.decode<Application>(samples.application_json(answers))
  catalog = samples.catalog()
  application.validate(catalog) catch e { return error.field_of(e) }
  none
}

test "answers have the shapes of their fields" {
  expect fault(`{"job":"a","surnames":["b","b"],"countries":[],"addresses":[{"host":"c"}]}`) is none
  expect fault(`{"jbo":"a"}`) == "answers.jbo"
  expect fault(`{"job":["a"]}`) == "answers.job"
  expect fault(`{"surnames":"a"}`) == "answers.surnames"
  expect fault(`{"surnames":["a",{"host":"b"}]}`) == "answers.surnames[1]"
  expect fault(`{"addresses":["a"]}`) == "answers.addresses[0]"
  expect fault(`{"addresses":[{"stret":"a"}]}`) == "answers.addresses[0].stret"
}

test "a date is real, wherever it is" {
  expect fault("\{\"birth_date\":\"{each("2000-02-29", "1990-03", "1990")}\"}") is none
  wrong = each("1900-02-29", "1990-3-7", "07/03/1990", "1990-00-00", "1799")
  expect fault("\{\"birth_date\":\"{wrong}\"}") == "answers.birth_date"
  expect fault(`{"trips":["2020","2020","2021-02-31"]}`) == "answers.trips[2]"
  expect fault(`{"homes":[{"street":"1","since":"1"}]}`) == "answers.homes[0].since"
}

test "a choice is exactly one of the options, and a list of them doesn't repeat one" {
  expect fault(`{"marital_status":"Unión libre","purposes":["Salud","Turismo"]}`) is none
  expect fault(
    each(
      `{"marital_status":"casado"}`,
      `{"marital_status":"Casado "}`,
      `{"marital_status":"Unio\u0301n libre"}`,
    )
  ) == "answers.marital_status"
  expect fault(`{"purposes":["Turismo","Casado"]}`) == "answers.purposes[1]"
  expect fault(`{"purposes":["Turismo","Salud","Turismo"]}`) == "answers.purposes[2]"
  expect fault(`{"children":[{"sex":"F"},{"sex":"F"},{"sex":"f"}]}`) == "answers.children[2].sex"
}

test "a blank answer or entry can't be read" {
  answers = each(`{"job":""}`, `{"job":" \u00a0"}`, `{"surnames":[" "]}`, `{"addresses":[{}]}`)
  expect json.try_decode<Application>(samples.application_json(answers)) is none
}
