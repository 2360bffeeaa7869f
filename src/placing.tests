import ./printing { Printer }
import ./spelling { Alphabet }

fn name(text: Str) -> Wording { Wording { plain: text.char_list(), full: text.char_list() } }

fn slot(capacity: Size) -> Slot {
  alphabet = Alphabet { letters: Set(), replacements: Frozen.of(Map<Char, List<Char>>()) }
  Slot(Printer { style: :exact, alphabet }, capacity)
}

fn kept_in_box(capacity: Size, reference: Size?) -> Int {
  names = [name("GARCIA"), name("PAZ"), name("CASTRO")]
  fill_box(names, slot(capacity), 1, reference, Phrasebook()).size
}

test "a shared box keeps as many whole entries as leave room for the reference" {
  expect kept_in_box(17, 2) == 3
  expect kept_in_box(each(13..=16), 2) == 2
  expect kept_in_box(each(9..=12), 2) == 1
  expect kept_in_box(each(2..=8), 2) == 0
  expect kept_in_box(10, none) == 2 and kept_in_box(9, none) == 1
}

fn stays_in_two_rows(names: [Str], has_margin: Bool) -> List<Bool> {
  entries: List<List<Wording>> = names.map(text => [name(text)])
  fill_rows(entries, [slot(3)], 2, has_margin, Phrasebook()).map(fate => fate is :on_form(_))
}

test "the last row is given up only if the reference needs it" {
  expect stays_in_two_rows(["A", "B"], false) == [true, true]
  expect stays_in_two_rows(["A", "B", "C"], false) == [true, false, false]
  expect stays_in_two_rows(["A", "B", "C"], true) == [true, true, false]
}

test "an entry that's too long moves by itself" {
  expect stays_in_two_rows(["LONG", "B"], each(false, true)) == [false, true]
}
