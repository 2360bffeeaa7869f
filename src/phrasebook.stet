// Finds where a form's approved abbreviations could be used in a text.
import unicode
import ./spelling

// `shorts` has each phrase's key. `nodes` is a tree of those keys, whose root comes first, so that
// one pass finds all that begin at some point in a text.
pub type Phrasebook {
  pub readonly shorts: Map<List<Char>, List<Char>> = Map(),
  nodes: List<Node> = [Node {}],
}

// The first few letters of one or more keys, and the node that each next letter leads to.
data Node { phrase: Size? = none, next: Map<Char, Size> = Map() }

// The letters from `start` up to `end` are a phrase, which has this position among `shorts`.
pub data Match { start: Size, end: Size, phrase: Size }

// The letters from `start` up to `end` may be written as `short`.
pub data Abbreviation { start: Size, end: Size, short: List<Char> }

// Two phrases are the same if they differ only in their case.
pub fn key_of(phrase: [Char]) -> List<Char> { phrase.map(letter => unicode.fold_char(letter)) }

pub fn Phrasebook.new() -> Phrasebook { Phrasebook {} }

pub fn Phrasebook.add(edit self, phrase: [Char], short: [Char]) {
  key = key_of(phrase)
  var node: Size = 0
  for letter in key {
    unused = @nodes.size
    node = @nodes[node].next.get_or_insert(letter, unused)
    if node == unused { @nodes.push(Node {}) }
  }

  if @nodes[node].phrase is none { @nodes[node].phrase = @shorts.size }
  @shorts[key] = short
}

fn is_in_word(letter: Char) -> Bool {
  unicode.is_letter(letter)
    or unicode.is_digit(letter)
    or unicode.category(letter) is :nonspacing_mark | :spacing_mark | :enclosing_mark
    or spelling.is_invisible(letter)
}

pub spec fn are_whole_words(text: [Char], start: Int, end: Int) -> Bool {
  0 <= start < end <= text.size
    and (start == 0 or not is_in_word(text[start - 1]))
    and (end == text.size or not is_in_word(text[end]))
}

// The abbreviation stands for whole words of `text`, and is the one that this book has for them.
pub spec fn Phrasebook.approves(self, abbreviation: Abbreviation, text: [Char]) -> Bool {
  Abbreviation { start, end, short } = abbreviation
  are_whole_words(text, start, end)
    and @shorts.get(text[start..end].map(letter => unicode.fold_char(letter))) == some(short)
}

// Returns every use of a phrase as whole words, from left to right. They may overlap, and a text
// may have 100,000.
pub fn Phrasebook.find_in(self, text: [Char]) -> List<Match> {
  claim every each in result { are_whole_words(text, each.start, each.end) }

  (keys, in_word) = (key_of(text), text.map(letter => is_in_word(letter)))
  var found = List<Match>()
  for start in 0..text.size {
    if start > 0 and in_word[start - 1] { continue }
    var node: Size = 0
    for end in start + 1..=text.size {
      node = @nodes[node].next.get(keys[end - 1]) else break
      if @nodes[node].phrase is some(phrase) and (end == text.size or not in_word[end]) {
        found.push(Match { start, end, phrase })
      }
    }
  }

  found
}

// Returns the abbreviation for a phrase that was found in `text`.
pub fn Phrasebook.abbreviation(self, found: Match, text: [Char]) -> Abbreviation {
  claim result.start == found.start and result.end == found.end
  claim if are_whole_words(text, found.start, found.end) { @approves(result, text) }

  Match { start, end, .. } = found
  short = @shorts.get(key_of(text[start..end])) else panic("each phrase has a short wording")
  Abbreviation { start, end, short }
}

// Each abbreviation ends before the next begins, and by `end`.
pub spec fn are_in_order(abbreviations: [Abbreviation], end: Int) -> Bool {
  every i, each in abbreviations {
    each.start < each.end <= end and every j in 0..i { abbreviations[j].end <= each.start }
  }
}

// Returns `text` up to `end`, with each abbreviation in place of its phrase and all else kept.
pub spec fn substituted(text: [Char], abbreviations: [Abbreviation], end: Int) -> [Char] {
  require are_in_order(abbreviations, end), 0 <= end <= text.size

  last = abbreviations.last() else return text[..end]
  substituted(text, abbreviations[..abbreviations.size - 1], last.start)
    + last.short
    + text[last.end..end]
}

pub fn abbreviated(text: [Char], abbreviations: [Abbreviation]) -> List<Char> {
  claim if are_in_order(abbreviations, text.size) {
    result == substituted(text, abbreviations, text.size)
  }

  var shortened = List<Char>(), done: Size = 0
  for abbreviation in abbreviations {
    shortened.extend(text[done..abbreviation.start])
    shortened.extend(abbreviation.short)
    done = abbreviation.end
  }

  shortened.extend(text[done..])
  shortened
}

test "a phrase is found only as whole words, in any case" {
  var book = Phrasebook()
  book.add("calle".char_list(), "Cl.".char_list())
  book.add("Estados Unidos".char_list(), "EEUU".char_list())
  text = "CALLE Callejón, bocacalle (calle) estados unidos".char_list()
  abbreviations = book.find_in(text).map(found => book.abbreviation(found, text))
  expect Text.from_chars(abbreviated(text, abbreviations)) == "Cl. Callejón, bocacalle (Cl.) EEUU"
}

// The claims share `is_in_word` with the code, so they wouldn't notice a slip in it.
test "any letter, digit, mark or invisible character joins a phrase to a longer word" {
  var book = Phrasebook()
  book.add("calle".char_list(), "Cl.".char_list())
  ranges = each(
    unicode.category_ranges("L"),
    unicode.category_ranges("Nd"),
    unicode.category_ranges("M"),
    unicode.property_ranges("Default_Ignorable_Code_Point"),
  ) else panic("Unicode has these")

  for range in ranges.chunks(2) {
    for code in range[0]..=range[1] {
      joined = Char.of(u32(code)) else panic("it's a character")
      expect book.find_in("calle{joined} {joined}calle".char_list()).is_empty()
    }
  }
}
