// The stored data, and the rules that every change to it follows. The whole visa section shares it.
import server/saved_state { Tx }
import server/store
import ./field { Field }

// A higher role includes the lower ones. The head of section is the account that the operator
// makes, and outranks supervisors so as to be able to disable one.
pub table Role | rank: Int {
  clerk        | 0
  supervisor   | 1
  head         | 2
}

const max_fields = 2_000

pub type State { pub fields: store.Table<Text, Field> = store.Table() }
pub State is store.Tables

pub const database = saved_state.Database<State>.new()

pub State is saved_state.Stored {
  keeps_members = true

  fn rules(before: State, after: State, edit tx: Tx) {
    State { fields } = after
    is_supervisor = tx.role >= Role.supervisor.rank

    tx.guard_rule(
      "only supervisors define fields",
      fields.all_changes(before.fields, (_, _, _) => is_supervisor),
    )

    fields_last = fields.all_changes(before.fields, (_, was, now) => match (was, now) {
      (none, _) => true
      (some(_), none) => false
      (some(old_field), some(new_field)) => field.may_amend(old_field.holds, new_field.holds)
    })

    tx.guard_rule(
      "a field keeps its shape and its protection",
      fields_last,
      message: "A field keeps its shape and its parts, and a name or a document number can't become text.",
    )

    tx.guard_rule(
      "there are at most 2,000 fields",
      fields.size() <= max_fields,
      message: "There are too many fields.",
    )
  }
}
