// Finds where a form's approved abbreviations could be used in a text.
import unicode
import ./spelling

pub type Phrasebook { pub readonly shorts: Map<List<Char>, List<Char>> = Map(), longest: Size = 0 }

// The letters from `start` up to `end` may be written as `short`.
pub data Abbreviation { start: Size, end: Size, short: List<Char> }

// Two phrases are the same if they differ only in their case.
pub fn key_of(phrase: [Char]) -> List<Char> { phrase.map(letter => unicode.fold_char(letter)) }

pub fn Phrasebook.new() -> Phrasebook { Phrasebook {} }

pub fn Phrasebook.add(edit self, phrase: [Char], short: [Char]) {
  key = key_of(phrase)
  @longest = max(@longest, key.size)
  @shorts[key] = short
}

fn is_in_word(letter: Char) -> Bool {
  unicode.is_letter(letter)
    or unicode.is_digit(letter)
    or unicode.category(letter) is :nonspacing_mark | :spacing_mark | :enclosing_mark
    or spelling.is_invisible(letter)
}

// The abbreviation stands for whole words of `text`, and is the one that this book has for them.
pub spec fn Phrasebook.approves(self, abbreviation: Abbreviation, text: [Char]) -> Bool {
  Abbreviation { start, end, short } = abbreviation
  start < end <= text.size
    and (start == 0 or not is_in_word(text[start - 1]))
    and (end == text.size or not is_in_word(text[end]))
    and @shorts.get(text.map(letter => unicode.fold_char(letter))[start..end]) == some(short)
}

// Returns every use of a phrase as whole words, from left to right. They may overlap.
pub fn Phrasebook.find_in(self, text: [Char]) -> List<Abbreviation> {
  claim every abbreviation in result { @approves(abbreviation, text) }

  (keys, in_word) = (key_of(text), text.map(letter => is_in_word(letter)))
  var found = List<Abbreviation>()
  for start in 0..text.size {
    if start > 0 and in_word[start - 1] { continue }
    for end in start + 1..=min(start + @longest, text.size) {
      if end < text.size and in_word[end] { continue }
      if @shorts.get(keys[start..end]) is some(short) {
        found.push(Abbreviation { start, end, short })
      }
    }
  }

  found
}

// Each abbreviation ends before the next begins, and by `end`.
pub spec fn are_in_order(abbreviations: [Abbreviation], end: Int) -> Bool {
  every i, each in abbreviations {
    each.start < each.end <= end and every j in 0..i { abbreviations[j].end <= each.start }
  }
}

// Returns `text` up to `end`, with each abbreviation in place of its phrase and all else kept.
pub spec fn substituted(text: [Char], abbreviations: [Abbreviation], end: Int) -> [Char] {
  require are_in_order(abbreviations, end), 0 <= end <= text.size

  last = abbreviations.last() else return text[..end]
  substituted(text, abbreviations[..abbreviations.size - 1], last.start)
    + last.short
    + text[last.end..end]
}

pub fn abbreviated(text: [Char], abbreviations: [Abbreviation]) -> List<Char> {
  claim if are_in_order(abbreviations, text.size) {
    result == substituted(text, abbreviations, text.size)
  }

  var shortened = List<Char>(), done: Size = 0
  for abbreviation in abbreviations {
    shortened.extend(text[done..abbreviation.start])
    shortened.extend(abbreviation.short)
    done = abbreviation.end
  }

  shortened.extend(text[done..])
  shortened
}

test "a phrase is found only as whole words, in any case" {
  var book = Phrasebook()
  book.add("calle".char_list(), "Cl.".char_list())
  book.add("Estados Unidos".char_list(), "EEUU".char_list())
  text = "CALLE Callejón, bocacalle (calle) estados unidos".char_list()
  expect Text.from_chars(abbreviated(text, book.find_in(text)))
    == "Cl. Callejón, bocacalle (Cl.) EEUU"
}

// The claims share `is_in_word` with the code, so they wouldn't notice a slip in it.
test "any letter, digit, mark or invisible character joins a phrase to a longer word" {
  var book = Phrasebook()
  book.add("calle".char_list(), "Cl.".char_list())
  ranges = each(
    unicode.category_ranges("L"),
    unicode.category_ranges("Nd"),
    unicode.category_ranges("M"),
    unicode.property_ranges("Default_Ignorable_Code_Point"),
  ) else panic("Unicode has these")

  for range in ranges.chunks(2) {
    for code in range[0]..=range[1] {
      joined = Char.of(u32(code)) else panic("it's a character")
      expect book.find_in("calle{joined} {joined}calle".char_list()).is_empty()
    }
  }
}
