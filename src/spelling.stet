// Spells text with the letters that a box allows.
import unicode

// Returns what was typed with each accent joined to its letter, so that the two take one cell, and
// with single spaces between its words and none around them.
pub fn tidied(typed: Str) -> Text { unicode.nfc(unicode.words(typed).join(" ")) }

// Changes one letter at a time, so ß stays as it is, and needs a replacement like any other letter.
pub fn in_capitals(text: Str) -> Text {
  Text.from_chars(text.char_list().map(letter => unicode.upper_char(letter)))
}

// Returns whether a clerk can't see this character, as with a soft hyphen or a zero-width space.
pub fn is_invisible(letter: Char) -> Bool { unicode.is_default_ignorable(letter) }

// Returns whether a replacement may leave this character out. Punctuation, spaces, accents and
// invisible characters may go. So may the degree sign, as in "N° 12", and the Cyrillic soft and
// hard signs, which passports drop. Anything else, such as a fraction or a vowel sign, is part of
// what the answer says.
pub fn may_drop(letter: Char) -> Bool {
  if letter is '°' | 'Ь' | 'ь' | 'Ъ' | 'ъ' or is_invisible(letter) { return true }
  match unicode.category(letter) {
    :connector_punctuation | :dash_punctuation | :open_punctuation | :close_punctuation => true
    :initial_punctuation | :final_punctuation | :other_punctuation | :space_separator => true
    :nonspacing_mark | :modifier_symbol => is_diacritic(letter)
    // Unicode counts these apostrophes and accents as letters.
    :modifier_letter => letter is '\u{2b9}'..='\u{2bf}' | '\u{2c6}'..='\u{2cf}' | '\u{2ee}'
    else => false
  }
}

fn is_diacritic(letter: Char) -> Bool {
  ranges = unicode.property_ranges("Diacritic") else panic("Unicode has this property")
  ranges.chunks(2).any(range => range[0] <= Int(letter) <= range[1])
}

// The letters that one box allows, and its form's approved replacements.
pub data Alphabet { letters: Set<Char>, replacements: Frozen<Map<Char, List<Char>>> }

// Returns what's printed for a letter, or none if it can't be. A replacement isn't replaced again.
pub fn Alphabet.spell_letter(self, letter: Char) -> List<Char>? {
  claim if result is some(spelled) {
    if @letters.has(letter) {
      spelled == [letter]
    } else {
      @replacements.get(letter) == some(spelled)
    }
  }

  if @letters.has(letter) { return [letter] }
  replacement = try @replacements.get(letter)
  if replacement.all(other => @letters.has(other)) { replacement } else { none }
}

pub fn Alphabet.can_spell(self, letter: Char) -> Bool { @spell_letter(letter) is not none }

pub fn Alphabet.allows_space(self) -> Bool { @letters.has(' ') }

// `printed` is `text` with each letter kept if it's allowed, and otherwise replaced as approved.
pub spec fn Alphabet.spells(self, text: [Char], printed: [Char]) -> Bool {
  (every letter in text { @letters.has(letter) or @replacements.has(letter) })
    and (every letter in printed { @letters.has(letter) })
    and printed == text.flat_map(letter => @spelling_of(letter))
}

pub spec fn Alphabet.spelling_of(self, letter: Char) -> [Char] {
  if @letters.has(letter) { [letter] } else { @replacements.get(letter) else [] }
}

// Returns none if any letter can't be printed.
pub fn Alphabet.spell(self, text: [Char]) -> List<Char>? {
  claim if result is some(spelled) {
    spelled == text.flat_map(letter => @spell_letter(letter) else [])
  }

  claim if result is some(spelled) { @spells(text, spelled) }
  claim (result is not none) == every letter in text { @spell_letter(letter) is not none }
  claim if every letter in text { @letters.has(letter) } { result is some(same) and same == text }

  var spelled = List<Char>()
  for letter in text { spelled.extend(try @spell_letter(letter)) }
  spelled
}
