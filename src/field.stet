// A source field is a question that a clerk answers once, and that any form may then print.
//
// What kind of answer it takes is said here and not on each form, so a slip in one form's
// definition can't get a name abbreviated.
import json { Json }
import server/store

const name_letters = ascii_set("abcdefghijklmnopqrstuvwxyz0123456789_")

// The name of a field, or of one part of a record.
pub type Name = Text
  where 1 <= it.size <= 32 and it.bytes.all(byte => name_letters.has(byte)),
    "must be 1 to 32 of a-z, 0-9 and _"

pub type Title = Text where 1 <= it.char_count() <= 200

pub type Kind = name | document_number | text | date

pub type Parts = Map<Name, Kind> where 1 <= it.size <= 20

// A passport number is `one` answer, surnames are a `list`, and previous addresses are `records`.
pub type Holds = one(Kind) | list(Kind) | records(Parts)

// Returns the kind of the answers, or of one part of the records, which has to be there.
pub fn Holds.kind_of(self, part: Text?) -> read Kind {
  match self {
    :one(kind) | :list(kind) => kind
    :records(parts) => parts.get(part else panic("a record's column has a part"))
      else panic("a field's parts are never removed")
  }
}

pub data Field { title: Title, holds: Holds }
pub Field is Json

// Every field, by its name.
pub type Catalog = store.Table<Text, Field>

// The field's answers, or this part of its records, are never abbreviated.
spec fn protects(holds: Holds, part: Name) -> Bool {
  match holds {
    :one(kind) | :list(kind) => kind is :name | :document_number
    :records(parts) => parts.get(part) is some(:name | :document_number)
  }
}

// Returns whether a field may be amended from `before` to `after`. Stored answers and forms have to
// stay valid, so its shape is fixed and its parts stay. Text may turn out to be a name, but a name
// or a document number never becomes text, and nothing becomes a date or stops being one.
pub fn may_amend(before: Holds, after: Holds) -> Bool {
  claim every part: Name {
    if result and protects(before, part) { protects(after, part) }
  }

  match (before, after) {
    (:one(was), :one(now)) | (:list(was), :list(now)) => may_become(was, now)
    (:records(was), :records(now)) =>
      was.all((part, kind) => now.get(part) is some(new_kind) and may_become(kind, new_kind))
    else => false
  }
}

fn may_become(before: Kind, after: Kind) -> Bool {
  match before {
    :name | :document_number => after is :name | :document_number
    :text => after is :name | :document_number | :text
    :date => after is :date
  }
}

test "text may become a name, but a name may not become text" {
  expect may_amend(:one(:text), :one(:name))
  expect may_amend(:list(:name), :list(:document_number))
  expect not may_amend(:one(each(:name, :document_number)), :one(:text))
  expect not may_amend(:list(:name), :list(:text))
}

test "nothing becomes a date, or stops being one" {
  other = each(Kind.name, Kind.document_number, Kind.text)
  expect may_amend(:one(:date), :one(:date))
  expect not may_amend(:one(other), :one(:date))
  expect not may_amend(:list(:date), :list(other))
}

test "a field keeps its shape and its parts" {
  narrow = Holds.records(Map.of_pairs([("host", Kind.name)]))
  wider = Holds.records(Map.of_pairs([("host", Kind.name), ("city", Kind.text)]))
  expect may_amend(narrow, wider)
  expect not may_amend(wider, narrow)
  expect not may_amend(narrow, :records(Map.of_pairs([("host", Kind.text)])))
  expect not may_amend(:one(:name), :list(:name))
}
