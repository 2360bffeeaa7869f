// The stored data, and the rules that every change to it follows. The whole visa section shares it.
import server/saved_state { Tx }
import server/store
import ./application { Application }
import ./field { Catalog }
import ./form { Form }
import ./refusal

// A higher role includes the lower ones. The head of section is the account that the operator
// makes, and outranks supervisors so as to be able to disable one.
pub table Role | rank: Int {
  clerk        | 0
  supervisor   | 1
  head         | 2
}

const max_fields = 2_000

// Something that staff can replace. Its revisions count from 1.
pub data Revised<T> { revision: Int, content: T }

// Fails with 409 unless this is the revision that the caller saw.
pub fn Revised.check_seen<T: Copy>(self, seen: Int) {
  if seen != @revision { fail refusal.stale(@revision) }
}

// Returns the next revision, or fails with 409 if the replacement was made from another one.
pub fn Revised.replaced<T: Copy>(self, made_from: Int, take content: T) -> Revised<T> {
  @check_seen(made_from)
  Revised { revision: @revision + 1, content }
}

pub data ApplicationIndexes { file_number: store.Index<Text> }

pub ApplicationIndexes is store.Indexes<Text, Revised<Application>> {
  fn add_keys(edit self, _id: Text, stored: Revised<Application>) {
    @file_number.add_unique(stored.content.file_number.upper_ascii())
  }
}

pub type State {
  pub fields: Catalog = store.Table(),
  pub forms: store.Table<Text, Revised<Form>> = store.Table(),
  pub applications: store.Table<Text, Revised<Application>, store.InMemory, ApplicationIndexes> =
    store.Table(),
}

pub State is store.Tables

pub const database = saved_state.Database<State>.new()

pub State is saved_state.Stored {
  keeps_members = true

  fn rules(before: State, after: State, edit tx: Tx) {
    State { fields, forms, applications } = after
    is_supervisor = tx.role >= Role.supervisor.rank

    kept_fields = tx.keeps_rule(
      "only supervisors define fields",
      fields.all_changes(before.fields, (_, _, _) => is_supervisor),
    )
    proved require kept_fields

    kept_forms = tx.keeps_rule(
      "only supervisors define forms",
      forms.all_changes(before.forms, (_, _, _) => is_supervisor),
    )
    proved require kept_forms

    kept_applications = tx.keeps_rule(
      "only supervisors delete applications",
      applications.all_changes(
        before.applications,
        (_, _, now) => now is not none or is_supervisor,
      ),
    )
    proved require kept_applications

    fields_last = fields.all_changes(before.fields, (_, was, now) => match (was, now) {
      (none, _) => true
      (some(_), none) => false
      (some(old_field), some(new_field)) => field.may_amend(old_field.holds, new_field.holds)
    })

    tx.guard_rule(
      "a field keeps its shape and its protection",
      fields_last,
      message: "A field keeps its shape, its parts and its options, a name or a document number can't become text, and no kind can change to or from a date or a choice.",
    )

    tx.guard_rule(
      "there are at most 2,000 fields",
      fields.size() <= max_fields,
      message: "There are too many fields.",
    )
  }
}
