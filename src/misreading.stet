// Says whether what's printed for one option could be misread as another, with any of that one's
// phrases abbreviated. There are too many ways to abbreviate it to print each, and a form may need
// to ask half a million times. So its wording is gone through once from the left, keeping the
// boundaries between cells that the wording so far could reach.
import ./phrasebook { Match, Phrasebook }
import ./spacing
import ./spelling { Alphabet }
import ./stretches { Boundaries, Stretches }

// A text that's been printed, and the stretches of it that could be each letter and each phrase's
// short wording, once they've been looked for. The spaces around a wording can give it stretches of
// more than one size. It's always used with the same alphabet and phrasebook.
pub type Printout {
  printed: List<Char>,
  letters: Map<Char, Stretches> = Map(),
  shorts: List<Stretches?>,
}

pub fn Printout.new(take printed: List<Char>, book: Phrasebook) -> Printout {
  Printout { printed, shorts: List<Stretches?>.filled(book.shorts.size, none) }
}

// `phrases` are all that the book finds in `wording`.
pub fn Printout.could_be(
  edit self,
  wording: [Char],
  phrases: [Match],
  alphabet: Alphabet,
  book: Phrasebook,
) -> Bool {
  // `reached[n]` has each boundary up to which the text could be the wording's first n letters.
  var reached = List.filled(wording.size + 1, Boundaries(@printed.size)), later = phrases
  reached[0].add(0)
  for start, letter in wording {
    starting = later[..later.partition_point(found => found.start == start)]
    later = later[starting.size..]
    here = reached[start].take_all()
    if here.is_empty() { continue }

    @stretches_for_letter(letter, alphabet).follow(here, edit reached[start + 1])
    for found in starting {
      if @shorts[found.phrase] is some(known) {
        known.follow(here, edit reached[found.end])
      } else {
        short = @stretches_for(book.abbreviation(found, wording).short, alphabet)
        short.follow(here, edit reached[found.end])
        @shorts[found.phrase] = short
      }
    }
  }

  reached[wording.size].has(@printed.size)
}

fn Printout.stretches_for_letter(edit self, letter: Char, alphabet: Alphabet) -> edit Stretches {
  @letters.get_or_insert_by(letter, () => look_for(letter, @printed, alphabet))
}

fn look_for(letter: Char, printed: [Char], alphabet: Alphabet) -> Stretches {
  var found = Stretches()
  marks = spacing.marks_of([letter], alphabet) else return found
  for start in 0..=printed.size {
    if spacing.end_of(marks, printed, start) is some(end) { found.add(start, end) }
  }

  found
}

// A stretch could be a wording if it's a stretch for each of its letters in turn.
fn Printout.stretches_for(edit self, wording: [Char], alphabet: Alphabet) -> Stretches {
  var so_far = copy @stretches_for_letter(wording[0], alphabet), longer = Stretches()
  for letter in wording[1..] {
    longer.set_to_joined(so_far, @stretches_for_letter(letter, alphabet))
    swap(edit so_far, edit longer)
  }

  so_far
}
