// These tests break the rules in `State.rules` that no route breaks, since nothing else would
// notice if one were weakened.

import json
import ./samples

const surnames = field.Field { title: "Apellidos", holds: :list(:name) }

// Returns whether the rules let someone in this role make the edit.
fn is_allowed(role: Role, make_edit: fn(edit State)) -> Bool {
  var before = State {}
  before.fields.put("surnames", surnames)
  application = Application { file_number: "V-1", answers: Map() }
  before.applications.put("a", Revised { revision: 1, content: application })
  var after = copy before, tx = saved_state.fake_tx("ana", Moment.epoch(), role.rank)
  make_edit(edit after)
  saved_state.run_rules(before, after, edit tx)
  tx.broken_rule is none
}

test "only supervisors define fields" {
  expect is_allowed(:supervisor, state => state.fields.put("aliases", surnames))
  expect not is_allowed(:clerk, state => state.fields.put("aliases", surnames))
}

test "only supervisors define forms" {
  stored = Revised { revision: 1, content: json.decode<Form>(samples.form_json) }
  expect is_allowed(:supervisor, state => state.forms.put("f", stored))
  expect not is_allowed(:clerk, state => state.forms.put("f", stored))
}

test "only supervisors delete applications" {
  expect is_allowed(:supervisor, state => state.applications.remove("a"))
  expect not is_allowed(:clerk, state => state.applications.remove("a"))
}

test "a field is never removed" {
  expect not is_allowed(:head, state => state.fields.remove("surnames"))
}

test "there are at most 2,000 fields" {
  expect is_allowed(:head, state => for i in 1..2_000 { state.fields.put("f{i}", surnames) })
  expect not is_allowed(:head, state => for i in 1..2_001 { state.fields.put("f{i}", surnames) })
}
