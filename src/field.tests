import error

// Returns the path of the fault in a field, if it has any.
fn fault_in(holds: Holds) -> Text? {
  Field { title: "A", holds }.validate() catch e { return error.field_of(e) }
  none
}

fn fault(options: List<Text>) -> Text? { fault_in(:one(:choice(options))) }

test "a choice has 1 to 100 options, wherever it is" {
  expect fault(List.filled_by(each(1, 100), i => "{i}")) is none
  kind = Kind.choice(List.filled_by(each(0, 101), i => "{i}"))
  expect fault_in(:one(kind)) == "holds.one.choice"
  expect fault_in(:list(kind)) == "holds.list.choice"
  expect fault_in(:records(Map.of_pairs([("a", Kind.text), ("b", kind)])))
    == "holds.records.b.choice"
}

test "an option has up to 60 characters, and isn't blank" {
  expect fault(["ñ".repeat(60)]) is none
  expect fault(["a", each("", " ", "\u{a0}\n", "ñ".repeat(61))]) == "holds.one.choice[1]"
}

test "no two options differ only by case or tidying" {
  same =
    each("Unión libre", "UNIÓN LIBRE", " Unión\u{a0} libre", "unio\u{301}n libre", "Unıón libre")
  expect fault(["Unión libre", "Casado", same]) == "holds.one.choice[2]"
  expect fault(["Unión libre", "Union libre", "Unión-libre", "Uniónlibre"]) is none
}
