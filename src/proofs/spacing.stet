// What the rule on spacing means for someone who reads the paper.
part of spacing

// If something visible is dropped from between two digits, there's a space between what's printed
// for the text before it and for the text after it.
pub proof fn numbers_stay_apart(before: [Char], gone: [Char], after: [Char], alphabet: Alphabet) {
  require before.last() is some(letter) and alphabet.spelling_of(letter).last() is some('0'..='9')
  require after.first() is some(letter) and alphabet.spelling_of(letter).first() is some('0'..='9')
  require every letter in gone { alphabet.spelling_of(letter).size == 0 }
  require any letter in gone { not unicode.is_default_ignorable(letter) }
  claim on_paper(marked(before + gone + after, alphabet))
    == on_paper(marked(before, alphabet)) + [' '] + on_paper(marked(after, alphabet))

  prove marked(after, alphabet) == marks_for(after[0], alphabet) + marked(after[1..], alphabet) by {
    flat_map_join(after[..1], after[1..], letter => marks_for(letter, alphabet))
  }

  digits_stay_apart(marked(before, alphabet), marked(gone, alphabet), marked(after, alphabet))
}

// A text that's spaced has every other character of its spelling, in order, and no cell is spent on
// a second space or on one at either end.
pub proof fn only_spaces_change(printed: [Char], text: [Char], alphabet: Alphabet) {
  require is_spacing_of(printed, text, alphabet)
  claim without_spaces(printed)
    == without_spaces(text.flat_map(letter => alphabet.spelling_of(letter)))
  claim has_no_spare_space(printed)

  ink_is_kept(marked(text, alphabet))
  ink_is_spelled(text, alphabet)
}

spec fn without_spaces(text: [Char]) -> [Char] { text.filter(letter => letter != ' ') }

spec fn has_no_spare_space(text: [Char]) -> Bool {
  every at, letter in text {
    if letter == ' ' { 0 < at < text.size - 1 and text[at - 1] != ' ' }
  }
}

spec fn ink_of(marks: [Mark]) -> [Char] {
  marks.flat_map(mark => if mark is :ink(letter) { [letter] } else { [] })
}

proof fn ink_is_kept(marks: [Mark]) {
  require not marks.has(:ink(' '))
  claim without_spaces(on_paper(marks)) == ink_of(marks)
  claim has_no_spare_space(on_paper(marks))

  if marks.size > 0 { ink_is_kept(marks[..marks.size - 1]) }
}

proof fn ink_is_spelled(text: [Char], alphabet: Alphabet) {
  claim ink_of(marked(text, alphabet))
    == without_spaces(text.flat_map(letter => alphabet.spelling_of(letter)))

  if text.last() is some(last) {
    ink_is_spelled(text[..text.size - 1], alphabet)
    ink_is_marked(alphabet.spelling_of(last))
  }
}

proof fn ink_is_marked(spelled: [Char]) {
  claim ink_of(as_marks(spelled)) == without_spaces(spelled)

  if spelled.size > 0 { ink_is_marked(spelled[..spelled.size - 1]) }
}

proof fn gap_prints_nothing(marks: [Mark], gap: [Mark]) {
  require every mark in gap { mark is not :ink(_) }
  claim on_paper(marks + gap) == on_paper(marks)

  if gap.size > 0 { gap_prints_nothing(marks, gap[..gap.size - 1]) }
}

proof fn digits_stay_apart(left: [Mark], gap: [Mark], right: [Mark]) {
  require left.last() is some(:ink('0'..='9')), right.first() is some(:ink('0'..='9'))
  require gap.size > 0, every mark in gap { mark is not :ink(_) }
  claim on_paper(left + gap + right) == on_paper(left) + [' '] + on_paper(right)
  claim since_ink(left + gap + right) == since_ink(right) and on_paper(right).size > 0

  if right.size == 1 {
    gap_prints_nothing(left, gap)
  } else {
    digits_stay_apart(left, gap, right[..right.size - 1])
  }
}
