// A visa application: the answers that a clerk enters once, kept exactly as they were typed.
import json { Json }
import unicode
import ./dates
import ./field { Catalog, Holds, Kind, Name }
import ./refusal

// The consulate's file number, which heads each continuation sheet.
pub type FileNumber = Text
  where 1 <= it.size <= 40 and it.bytes.all(byte => byte is '!'..='~'),
    "must be 1 to 40 ASCII characters, with no spaces"

pub type Value = Text
  where it.char_count() <= 2_000 and not unicode.trim(it).is_empty(),
    "must be 1 to 2,000 characters, and not blank"

pub type Record = Map<Name, Value> where it.size >= 1
pub type Entry = value(Value) | record(Record)
pub Entry is Json { tag = :untagged }

pub type Entries = List<Entry> where it.size <= 200
pub type Answer = one(Value) | list(Entries)
pub Answer is Json { tag = :untagged }

pub data Application { file_number: FileNumber, answers: Map<Name, Answer> }
pub Application is Json

// Each answer has a field, and is a list just if its field is.
pub spec fn Application.suits(self, catalog: Catalog) -> Bool {
  every name, answer in @answers {
    catalog.get(name) is some(source) and (answer is :one(_)) == (source.holds is :one(_))
  }
}

spec fn is_answer_for(answer: Answer, holds: Holds) -> Bool {
  match (answer, holds) {
    (:one(value), :one(kind)) => is_value_for(value, kind)
    (:list(entries), :list(_) | :records(_)) => every index, entry in entries {
      is_entry_for(entry, holds)
        and not (holds is :list(:choice(_)) and entries[..index].has(entry))
    }
    else => false
  }
}

spec fn is_entry_for(entry: Entry, holds: Holds) -> Bool {
  match (entry, holds) {
    (:value(value), :one(kind) | :list(kind)) => is_value_for(value, kind)
    (:record(values), :records(parts)) => every part, value in values {
      parts.get(part) is some(kind) and is_value_for(value, kind)
    }
    else => false
  }
}

spec fn is_value_for(value: Value, kind: Kind) -> Bool {
  match kind {
    :name | :document_number | :text => true
    :date => dates.is_date(value)
    :choice(options) => options.has(value)
  }
}

// `validate` asks nothing else of a field, so a stored application stays valid.
pub proof fn amending_keeps_answers(answer: Answer, before: Holds, after: Holds) {
  claim if field.may_amend(before, after) and is_answer_for(answer, before) {
    is_answer_for(answer, after)
  }
}

// Fails with 422 unless each answer has a field and is of that field's shape and kind. An answer
// under a misspelled name would otherwise be accepted and never printed.
pub fn Application.validate(self, catalog: Catalog) {
  claim succeeds == every name, answer in @answers {
    catalog.get(name) is some(source) and is_answer_for(answer, source.holds)
  }

  for name, answer in @answers {
    path = "answers.{name}"
    source = catalog.get(name) else fail refusal.invalid(path, "isn't a source field")
    match (source.holds, answer) {
      (:one(kind), :one(value)) => validate_value(value, kind, path)
      (:one(_), :list(_)) => fail refusal.invalid(path, "must be one text")
      (_, :one(_)) => fail refusal.invalid(path, "must be a list")
      (_, :list(entries)) => for index, entry in entries {
        validate_entry(entry, source.holds, "{path}[{index}]")
        if source.holds is :list(:choice(_)) and entries[..index].has(entry) {
          fail refusal.invalid("{path}[{index}]", "is already in the list")
        }
      }
    }
  }
}

fn validate_entry(entry: Entry, holds: Holds, path: Str) {
  claim succeeds == is_entry_for(entry, holds)

  match (holds, entry) {
    (:records(parts), :record(values)) => for part, value in values {
      kind =
        parts.get(part) else fail refusal.invalid("{path}.{part}", "isn't a part of this field")
      validate_value(value, kind, "{path}.{part}")
    }
    (:records(_), :value(_)) => fail refusal.invalid(path, "must be a record")
    (_, :record(_)) => fail refusal.invalid(path, "must be a text")
    (:one(kind) | :list(kind), :value(value)) => validate_value(value, kind, path)
  }
}

fn validate_value(value: Value, kind: Kind, path: Str) {
  match kind {
    :name | :document_number | :text => {}
    :choice(options) => if not options.has(value) {
      fail refusal.invalid(path, "must be exactly one of the field's options")
    }
    :date => if not dates.is_date(value) {
      fail refusal.invalid(
        path,
        "must be a real date from 1800 to 2199, as in 1990-03-07, 1990-03 or 1990",
      )
    }
  }
}
