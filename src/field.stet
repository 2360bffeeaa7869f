// A source field is a question that a clerk answers once, and that any form may then print.
//
// What kind of answer it takes is said here and not on each form, so a slip in one form's
// definition can't get a name abbreviated.
import json { Json }
import unicode
import server/store
import ./phrasebook
import ./refusal { invalid }
import ./spelling

const name_letters = ascii_set("abcdefghijklmnopqrstuvwxyz0123456789_")

// The name of a field, or of one part of a record.
pub type Name = Text
  where 1 <= it.size <= 32 and it.bytes.all(byte => name_letters.has(byte)),
    "must be 1 to 32 of a-z, 0-9 and _"

pub type Title = Text where 1 <= it.char_count() <= 200

pub type Kind = name | document_number | text | date | choice(List<Text>)

pub type Parts = Map<Name, Kind> where 1 <= it.size <= 20

// A passport number is `one` answer, surnames are a `list`, and previous addresses are `records`.
pub type Holds = one(Kind) | list(Kind) | records(Parts)

// Returns the kind of the answers, or of one part of the records, which has to be there.
pub fn Holds.kind_of(self, part: Text?) -> read Kind {
  match self {
    :one(kind) | :list(kind) => kind
    :records(parts) => parts.get(part else panic("a record's column has a part"))
      else panic("a field's parts are never removed")
  }
}

pub data Field { title: Title, holds: Holds }
pub Field is Json

const max_options = 100
const max_option_size = 60

// Fails with 422 if one of the field's choices has a bad list of options.
pub fn Field.validate(self) {
  match @holds {
    :one(kind) => check_options(kind, "holds.one")
    :list(kind) => check_options(kind, "holds.list")
    :records(parts) => for part, kind in parts { check_options(kind, "holds.records.{part}") }
  }
}

fn check_options(kind: Kind, kind_path: Str) {
  :choice(options) = kind else return
  if not 1 <= options.size <= max_options {
    fail invalid("{kind_path}.choice", "must have 1 to {max_options} options")
  }

  var seen = Set<List<Char>>()
  for index, option in options {
    path = "{kind_path}.choice[{index}]"
    if option.char_count() > max_option_size or unicode.trim(option).is_empty() {
      fail invalid(path, "must be 1 to {max_option_size} characters, and not blank")
    }

    // Capitals come first, since ı and i are different letters that have the same one.
    if not seen.add(phrasebook.key_of(spelling.in_capitals(spelling.tidied(option)).char_list())) {
      fail invalid(path, "is the same as another option, apart from case and tidying")
    }
  }
}

// Every field, by its name.
pub type Catalog = store.Table<Text, Field>

// The field's answers, or this part of its records, are never abbreviated.
spec fn protects(holds: Holds, part: Name) -> Bool {
  match holds {
    :one(kind) | :list(kind) => kind is :name | :document_number
    :records(parts) => parts.get(part) is some(:name | :document_number)
  }
}

pub spec fn kind_in(holds: Holds, part: Text?) -> Kind? {
  match holds {
    :one(kind) | :list(kind) => kind
    :records(parts) => try parts.get(try part)
  }
}

// Returns whether a field may be amended from `before` to `after`. Stored answers and forms have to
// stay valid, so its shape is fixed and its parts stay. Text may turn out to be a name, but a name
// or a document number never becomes text. Nothing becomes a date or a choice or stops being one,
// and a choice keeps its options.
pub fn may_amend(before: Holds, after: Holds) -> Bool {
  claim every part: Name {
    if result and protects(before, part) { protects(after, part) }
  }

  match (before, after) {
    (:one(was), :one(now)) | (:list(was), :list(now)) => may_become(was, now)
    (:records(was), :records(now)) =>
      was.all((part, kind) => now.get(part) is some(new_kind) and may_become(kind, new_kind))
    else => false
  }
}

fn may_become(before: Kind, after: Kind) -> Bool {
  match before {
    :name | :document_number => after is :name | :document_number
    :text => after is :name | :document_number | :text
    :date => after is :date
    :choice(was) => after is :choice(now) and was.all(option => now.has(option))
  }
}

test "text may become a name, but a name may not become text" {
  expect may_amend(:one(:text), :one(:name))
  expect may_amend(:list(:name), :list(:document_number))
  expect not may_amend(:one(each(:name, :document_number)), :one(:text))
  expect not may_amend(:list(:name), :list(:text))
}

test "nothing becomes a date or a choice, or stops being one" {
  fixed = each(Kind.date, Kind.choice(["a"]))
  other = each(Kind.name, Kind.document_number, Kind.text, Kind.date, Kind.choice(["a"]))
  expect may_amend(:one(other), :one(fixed)) == (other == fixed)
  expect may_amend(:list(fixed), :list(other)) == (other == fixed)
}

test "a choice may gain options or reorder them, but not lose or reword one" {
  was = Holds.one(:choice(["a", "b"]))
  expect may_amend(was, :one(:choice(["c", "b", "a"])))
  expect not may_amend(was, :one(:choice(["a", each("c", "B", "b ")])))
}

test "a field keeps its shape and its parts" {
  narrow = Holds.records(Map.of_pairs([("host", Kind.name)]))
  wider = Holds.records(Map.of_pairs([("host", Kind.name), ("city", Kind.text)]))
  expect may_amend(narrow, wider)
  expect not may_amend(wider, narrow)
  expect not may_amend(narrow, :records(Map.of_pairs([("host", Kind.text)])))
  expect not may_amend(:one(:name), :list(:name))
}
