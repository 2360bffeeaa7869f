// Returns the letters that an answer is refused for, in a box that has `letters` and drops ".".
fn obstacles(letters: Str, answer: Str, style: Style, options: [Str] = []) -> Text {
  alphabet = Alphabet {
    letters: Set.of(letters.char_list()),
    replacements: Frozen.of(Map.of_pairs([('Ñ', "N".char_list()), ('.', List<Char>())])),
  }

  slot = Slot(Printer { style, alphabet }, 10, options.map(option => option.char_list()))
  _ = slot.wording_for(answer.char_list()) catch refused { return Text.from_chars(refused.letters) }
  ""
}

test "an answer is refused for each letter that its box can't spell, once and in order" {
  style = each(Style.exact, Style.text)
  expect obstacles("AN", "ÉÑA李É", style) == "É李"
  expect obstacles("A", "A.", style) == ""
}

test "replacements can't erase an answer, though a part may be left out" {
  style = each(Style.exact, Style.text)
  expect obstacles("A ", ". .", style) == "."
  expect obstacles("A ", "", style) == ""
}

test "only a text needs a space between its digits" {
  expect obstacles("12", "1.2É", :text) == ".É" and obstacles("12", "1.2É", :exact) == "É"
  expect obstacles("12", "1.2", :text) == "." and obstacles("12 ", "1.2", :text) == ""
}

test "an option is refused if it's respelled as another, but the other isn't" {
  options = ["Ñ.A", "NA", "ÑN", "É"]
  expect options.map(option => obstacles("AN", option, :text, options)) == ["Ñ.", "", "", "É"]
}
