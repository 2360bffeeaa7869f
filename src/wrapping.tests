fn wrapped(text: Str, width: Size, max_lines: Size) -> Text {
  letters = text.char_list()
  wrap(letters, spaces_in(letters), width, max_lines).map(line => Text.from_chars(line)).join("|")
}

test "words stay whole if there's room for that" {
  expect wrapped("CALLE REAL 5", 8, 2) == "CALLE |REAL 5"
  expect wrapped("CALLE REAL 5", 5, 3) == "CALLE| REAL| 5"
  expect wrapped("LA CANDELARIA", 7, 2) == "LA CAND|ELARIA"
  expect wrapped("", 7, 2) == ""
}
