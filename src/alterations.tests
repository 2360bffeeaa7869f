import ./phrasebook { Abbreviation }

fn alphabet() -> Alphabet {
  Alphabet {
    letters: Set.of("ANOPV ".char_list()),
    replacements: Frozen.of(Map.of_pairs([('Ñ', "N".char_list()), ('.', List<Char>())])),
  }
}

test "an answer that's printed as it was typed has no changes" {
  plain = "ANA".char_list()
  expect changes("ANA", plain, Fitted { text: plain, abbreviations: [] }, alphabet()).is_empty()
}

test "each change is listed in the order that it was made, even one inside an abbreviation" {
  fitted = Fitted {
    text: "NONO AV".char_list(),
    abbreviations: [Abbreviation { start: 5, end: 12, short: "AV.".char_list() }],
  }

  expect changes("Ñoño  Avenida", "ÑOÑO AVENIDA".char_list(), fitted, alphabet()) == [
    :tidied(Rewrite { from: "Ñoño  Avenida", to: "Ñoño Avenida" }),
    :capitalized(Rewrite { from: "Ñoño Avenida", to: "ÑOÑO AVENIDA" }),
    :abbreviated(Shortening { at: 5, from: "AVENIDA", to: "AV." }),
    :replaced(Rewrite { from: "Ñ", to: "N" }),
    :replaced(Rewrite { from: ".", to: "" }),
  ]
}
