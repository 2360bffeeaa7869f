// Decides where a text has spaces, once its letters have been replaced. Names and document numbers
// don't come here.
part proofs/spacing

import unicode
import ./spelling { Alphabet }

// What spelling leaves in a text. Ink is always printed, and the rest only decide where spaces go.
// An invisible character that's dropped leaves no mark, since the clerk saw nothing there.
pub type Mark = ink(Char) | space | dropped(Char)

// `printed` has the ink of `text` as it's spelled, with a space just where `is_spaced` says.
pub spec fn is_spacing_of(printed: [Char], text: [Char], alphabet: Alphabet) -> Bool {
  opaque
  (every letter in text {
    alphabet.letters.has(letter) or alphabet.replacements.has(letter)
  })
    and (every letter in printed { alphabet.letters.has(letter) })
    and printed == on_paper(marked(text, alphabet))
}

spec fn marked(text: [Char], alphabet: Alphabet) -> [Mark] {
  text.flat_map(letter => marks_for(letter, alphabet))
}

spec fn marks_for(letter: Char, alphabet: Alphabet) -> [Mark] {
  spelled = alphabet.spelling_of(letter)
  if spelled.size == 0 and not unicode.is_default_ignorable(letter) {
    return [Mark.dropped(letter)]
  }

  as_marks(spelled)
}

spec fn as_marks(spelled: [Char]) -> [Mark] {
  spelled.map(printed => if printed == ' ' { Mark.space } else { Mark.ink(printed) })
}

spec fn on_paper(marks: [Mark]) -> [Char] {
  last = marks.last() else return []
  earlier = marks[..marks.size - 1]
  :ink(letter) = last else return on_paper(earlier)
  previous = on_paper(earlier).last() else return [letter]
  on_paper(earlier)
    + if is_spaced(previous, since_ink(earlier), letter) { [' ', letter] } else { [letter] }
}

spec fn is_spaced(previous: Char, gap: [Mark], next: Char) -> Bool {
  gap.has(:space) or gap.size > 0 and previous.is_digit() and next.is_digit()
}

spec fn since_ink(marks: [Mark]) -> [Mark] {
  last = marks.last() else return []
  if last is :ink(_) { [] } else { since_ink(marks[..marks.size - 1]) + [last] }
}

// Returns none if any letter can't be printed.
pub fn marks_of(text: [Char], alphabet: Alphabet) -> List<Mark>? {
  claim if result is some(found) { found == marked(text, alphabet) }
  claim (result is not none) == every letter in text { alphabet.spell_letter(letter) is not none }
  claim if result is some(found) {
    every mark in found {
      if mark is :ink(letter) { alphabet.letters.has(letter) }
    }
  }

  var marks = List<Mark>()
  for letter in text {
    spelled = try alphabet.spell_letter(letter)
    if spelled.is_empty() and not spelling.is_invisible(letter) { marks.push(:dropped(letter)) }
    for printed in spelled {
      marks.push(if printed == ' ' { :space } else { :ink(printed) })
    }
  }

  marks
}

// What's seen on looking one way from a point in a text: the nearest ink, and what comes before it.
pub data Edge { ink: Char? = none, has_space: Bool = false, has_drop: Bool = false }

pub fn Edge.of(mark: Mark) -> Edge {
  match mark {
    :ink(letter) => Edge { ink: letter }
    :space => Edge { has_space: true }
    :dropped(_) => Edge { has_drop: true }
  }
}

// Returns what's seen if `farther` lies beyond this.
pub fn Edge.then(self, farther: Edge) -> Edge {
  if @ink is not none { return self }
  Edge {
    ink: farther.ink,
    has_space: @has_space or farther.has_space,
    has_drop: @has_drop or farther.has_drop,
  }
}

// Returns whether a space is printed between the ink on the two sides of a point.
pub fn are_parted(left: Edge, right: Edge) -> Bool {
  (some(before), some(after)) = (left.ink, right.ink) else return false
  if left.has_space or right.has_space { return true }
  (left.has_drop or right.has_drop) and before.is_digit() and after.is_digit()
}

pub fn spaced(marks: [Mark]) -> List<Char> {
  claim result == on_paper(marks)
  claim every letter in result { letter == ' ' or marks.has(:ink(letter)) }

  var printed = List<Char>(), behind = Edge {}
  for at, mark in marks {
    invariant printed == on_paper(marks[..at]) and behind.ink == printed.last()
    invariant behind.has_space == since_ink(marks[..at]).has(:space)
    invariant (behind.has_space or behind.has_drop) == (since_ink(marks[..at]).size > 0)

    if are_parted(behind, Edge.of(mark)) { printed.push(' ') }
    if mark is :ink(letter) { printed.push(letter) }
    behind = Edge.of(mark).then(behind)
  }

  printed
}

// Returns where `marks` end in a text that's been spaced, if they begin after its first `start`
// cells, or none if they can't have been there.
pub fn end_of(marks: [Mark], printed: [Char], start: Size) -> Size? {
  var done = start
  for mark in marks { done = try end_of_mark(mark, printed, done) }
  done
}

// A space's cell goes to the first mark that calls for it.
fn end_of_mark(mark: Mark, printed: [Char], done: Size) -> Size? {
  next = printed.get(done)
  if mark is :ink(letter) {
    return if next == letter { done + 1 } else { none }
  }

  if done == 0 or printed[done - 1] == ' ' { return done }

  behind = Edge.of(mark).then(Edge { ink: printed[done - 1] })
  ahead = Edge { ink: if next == ' ' { printed[done + 1] } else { next } }
  if not are_parted(behind, ahead) { return done }
  if next == ' ' { done + 1 } else { none }
}

// Returns the dropped characters that a space is printed in place of.
pub fn dropped_for_spaces(marks: [Mark]) -> List<Char> {
  var found = List<Char>(), gap = List<Char>(), behind = Edge {}
  for mark in marks {
    if are_parted(behind, Edge.of(mark)) { found.extend(gap) }
    match mark {
      :ink(_) => gap.clear()
      :space => {}
      :dropped(letter) => gap.push(letter)
    }

    behind = Edge.of(mark).then(behind)
  }

  found
}
