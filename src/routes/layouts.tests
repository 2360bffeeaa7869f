import /src/form { Form }
import /src/samples
import /src/state { Revised }

// Returns the path of the fault that stops a layout on this stored form, if any does.
fn fault_in_stored(stored: Form) -> Text? {
  var state = State { fields: samples.catalog() }
  application = samples.application(`{"addresses":[{"street":"Calle 5½ Ⅲ"}]}`)
  state.applications.put("a", Revised { revision: 1, content: application })
  state.forms.put("f", Revised { revision: 1, content: stored })
  response = reply(state, "a", "f") catch e { return error.field_of(e) }
  expect response.status == 200
  none
}

test "a form that an earlier version accepted isn't printed if it breaks a rule" {
  expect fault_in_stored(samples.form_with(`"ß": "SS"`, `"½": " 1-2", "Ⅲ": "III"`)) is none
  expect fault_in_stored(samples.form_with(`"ß": "SS"`, `"½": "", "Ⅲ": ""`)) == "replacements.½"
  expect fault_in_stored(samples.form_with(`"label": "2"`, `"label": "1 "`))
    == "pages[0].items[1].label"
}
