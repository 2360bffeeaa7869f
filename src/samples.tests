// A small visa section, which several modules' tests share.
import json
import ./field { Catalog, Field }

pub const fields: List<(Text, Text)> = [
  ("surnames", `{"title":"Apellidos","holds":{"list":"name"}}`),
  ("given_names", `{"title":"Nombres","holds":{"one":"name"}}`),
  ("passport", `{"title":"Pasaporte","holds":{"one":"document_number"}}`),
  ("job", `{"title":"Ocupación","holds":{"one":"text"}}`),
  ("countries", `{"title":"Países visitados","holds":{"list":"text"}}`),
  ("addresses", `{"title":"Direcciones","holds":{"records":{"street":"text","host":"name"}}}`),
]

pub fn catalog() -> Catalog {
  var all = Catalog()
  for (name, definition) in fields { all.put(name, json.decode<Field>(definition)) }
  all
}

pub fn application_json(answers: Str, file_number: Str = "V-1") -> Text {
  "\{\"file_number\":\"{file_number}\",\"answers\":{answers}}"
}
