import error
import ./samples

// Returns the path of the answer that's refused, if any is.
fn fault(answers: Str) -> Text? {
  application = json.decode<Application>(samples.application_json(answers))
  catalog = samples.catalog()
  application.validate(catalog) catch e { return error.field_of(e) }
  none
}

test "answers have the shapes of their fields" {
  expect fault(`{"job":"a","surnames":["b","b"],"countries":[],"addresses":[{"host":"c"}]}`) is none
  expect fault(`{"jbo":"a"}`) == "answers.jbo"
  expect fault(`{"job":["a"]}`) == "answers.job"
  expect fault(`{"surnames":"a"}`) == "answers.surnames"
  expect fault(`{"surnames":["a",{"host":"b"}]}`) == "answers.surnames[1]"
  expect fault(`{"addresses":["a"]}`) == "answers.addresses[0]"
  expect fault(`{"addresses":[{"stret":"a"}]}`) == "answers.addresses[0].stret"
}

test "a date is real, wherever it is" {
  expect fault("\{\"nacimiento\":\"{each("2000-02-29", "1990-03", "1990")}\"}") is none
  wrong = each("1900-02-29", "1990-3-7", "07/03/1990", "1990-00-00", "1799")
  expect fault("\{\"nacimiento\":\"{wrong}\"}") == "answers.nacimiento"
  expect fault(`{"viajes":["2020","2020","2021-02-31"]}`) == "answers.viajes[2]"
  expect fault(`{"domicilios":[{"calle":"1","desde":"1"}]}`) == "answers.domicilios[0].desde"
}

test "a choice is exactly one of the options, and a list of them doesn't repeat one" {
  expect fault(`{"civil":"Unión libre","motivos":["Salud","Turismo"]}`) is none
  expect fault(each(`{"civil":"casado"}`, `{"civil":"Casado "}`, `{"civil":"Unio\u0301n libre"}`))
    == "answers.civil"
  expect fault(`{"motivos":["Turismo","Casado"]}`) == "answers.motivos[1]"
  expect fault(`{"motivos":["Turismo","Salud","Turismo"]}`) == "answers.motivos[2]"
  expect fault(`{"hijos":[{"sexo":"F"},{"sexo":"F"},{"sexo":"f"}]}`) == "answers.hijos[2].sexo"
}

test "a blank answer or entry can't be read" {
  answers = each(`{"job":""}`, `{"job":" \u00a0"}`, `{"surnames":[" "]}`, `{"addresses":[{}]}`)
  expect json.try_decode<Application>(samples.application_json(answers)) is none
}
