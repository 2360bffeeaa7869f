fn alphabet(letters: Str) -> Alphabet {
  var replacements = Map<Char, List<Char>>()
  for (from, to) in [('Ñ', "N"), ('ß', "SS"), ('.', ""), ('Ü', "UE"), ('Ǖ', "Ü")] {
    replacements[from] = to.char_list()
  }

  Alphabet { letters: Set.of(letters.char_list()), replacements: Frozen.of(replacements) }
}

fn spelled(letters: Str, text: Str) -> Text? {
  Text.from_chars(try alphabet(letters).spell(text.char_list()))
}

test "a letter is replaced only where it isn't allowed" {
  expect spelled("ANS", "Ñ.Aß") == "NASS"
  expect spelled("AÑNS.", "Ñ.Aß") == "Ñ.ASS"
}

test "a letter is never guessed at or dropped" {
  expect spelled("AE", "AÉ") is none
  expect spelled("U", "Ü") is none and spelled("UE", "Ǖ") is none
}

expect tidied(" Mun\u{303}oz\u{a0}\n Paz ") == "Muñoz Paz"
expect in_capitals("Muñoz Weiß") == "MUÑOZ WEIß"
expect may_drop(each('.', ' ', 'ʻ', 'Ь', '\u{300}')) and not may_drop(each('A', 'ñ', '7', '李'))

test "no number or sign in all of Unicode may be dropped, but the degree sign" {
  ranges = unicode.category_ranges(each("N", "Sm", "Sc", "So")) else panic("it's a category")
  for range in ranges.chunks(2) {
    for code in range[0]..=range[1] {
      expect Char.of(u32(code)) is some(letter) and may_drop(letter) == (letter == '°')
    }
  }
}
