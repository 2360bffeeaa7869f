import ./printing { Style }
import ./spelling { Alphabet }

const phrases: List<(Text, Text)> = [
  ("avenida", "AV."),
  ("norte", "N"),
  ("calle", "CL"),
  ("calle real", "CR"),
  ("edificio", "É"),
  ("sur", "."),
]

// Fits texts into a box that has no full stop and no accents.
fn fitted(texts: [Str], room: Size, style: Style = :text) -> Text? {
  var book = Phrasebook()
  for (phrase, short) in phrases { book.add(phrase.char_list(), short.char_list()) }
  alphabet = Alphabet {
    letters: Set.of("ABCDEFGHIJKLMNOPQRSTUVWXYZ ".char_list()),
    replacements: Frozen.of(Map.of_pairs([('.', List<Char>()), ('Ü', "UE".char_list())])),
  }

  slot = Slot(Printer { style, alphabet }, room)
  wordings = texts.map(text => slot.wording_for(text.char_list()))
  all = try fit(wordings, room, slot, book)
  all.map(each => Text.from_chars(each.text)).join("|")
}

test "text is shortened no more than it has to be" {
  expect fitted(["NORTE AVENIDA"], 13) == "NORTE AVENIDA"
  expect fitted(["NORTE AVENIDA"], each(8..=12)) == "NORTE AV"
  expect fitted(["NORTE AVENIDA"], each(4..=7)) == "N AV"
  expect fitted(["NORTE AVENIDA"], 3) is none
}

test "names, document numbers and dates fit in full or not at all" {
  style = each(Style.exact, Style.date("YYYY".char_list()))
  expect fitted(["NORTE"], 5, style) == "NORTE" and fitted(["NORTE"], 4, style) is none
}

test "a tie goes to the first, and no word is abbreviated twice" {
  expect fitted(["NORTE", "NORTE"], 9) == "N|NORTE"
  expect fitted(["CALLE REAL CALLE"], 5) == "CR CL"
}

test "it's the printed size that counts" {
  expect fitted(["NORTE Ü"], 7) == "N UE"
  expect fitted(["NORTE A.."], 7) == "NORTE A"
}

test "an abbreviation isn't used if the box can't print it, or would print nothing" {
  expect fitted(["EDIFICIO"], 7) is none
  expect fitted(["A SUR"], 4) is none
}
