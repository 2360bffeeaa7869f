// Says whether a printed text could have come from some wording, with any of its phrases
// abbreviated. There are too many ways to do that to print each, and a form may need to ask half a
// million times. So the wording is read once from the left, with a bit for each point in the text
// that it could have reached.
import ./phrasebook { Match, Phrasebook }
import ./spacing
import ./spelling { Alphabet }

// A text that's been spaced, and where it has each letter and each phrase's short wording, once
// they've been looked for. It's always used with the same alphabet and phrasebook.
pub type Reader {
  printed: List<Char>,
  letters: Map<Char, Sightings> = Map(),
  shorts: List<Sightings?>,
}

pub fn Reader.new(take printed: List<Char>, book: Phrasebook) -> Reader {
  Reader { printed, shorts: List<Sightings?>.filled(book.shorts.size, none) }
}

// `phrases` are all that the book finds in `wording`.
pub fn Reader.could_be(
  edit self,
  wording: [Char],
  phrases: [Match],
  alphabet: Alphabet,
  book: Phrasebook,
) -> Bool {
  nowhere = Points.filled(word_for(@printed.size) + 1, 0)
  var reached = List.filled(wording.size + 1, nowhere), later = phrases
  reached[0][0] = bit_for(0)
  for start, letter in wording {
    starting = later[..later.partition_point(found => found.start == start)]
    later = later[starting.size..]
    here = replace(edit reached[start], [])
    if here == nowhere { continue }

    advance(here, @letter_sightings(letter, alphabet), edit reached[start + 1])
    for found in starting {
      if @shorts[found.phrase] is none {
        @shorts[found.phrase] = @sightings(book.abbreviation(found, wording).short, alphabet)
      }

      if @shorts[found.phrase] is some(seen) { advance(here, seen, edit reached[found.end]) }
    }
  }

  reached[wording.size][word_for(@printed.size)] & bit_for(@printed.size) != 0
}

// A bit for each point before or after a cell.
type Points = List<u64>

fn word_for(point: Size) -> Size { point / 64 }

fn bit_for(point: Size) -> u64 { u64(1) << (point % 64) }

// Points at which the text has some wording. Rotating each one's bit by `turn` gives the point at
// which it ends, in `to_word`. The spaces around a wording can give it more than one size.
data Sighting { from_word: Size, to_word: Size, turn: Size, starts: u64 }
type Sightings = List<Sighting>

// Adds the end of each sighting that starts at one of `from`.
inline fn advance(from: Points, seen: Sightings, edit to: Points) {
  for each in seen {
    to[each.to_word] |= (from[each.from_word] & each.starts).rotate_left(each.turn)
  }
}

fn Reader.letter_sightings(edit self, letter: Char, alphabet: Alphabet) -> edit Sightings {
  @letters.get_or_insert_by(letter, () => look_for(letter, @printed, alphabet))
}

fn look_for(letter: Char, printed: [Char], alphabet: Alphabet) -> Sightings {
  marks = spacing.marks_of([letter], alphabet) else return []
  var seen = Sightings()
  for start in 0..=printed.size {
    end = spacing.end_of(marks, printed, start) else continue
    add(edit seen, Sighting {
      from_word: word_for(start),
      to_word: word_for(end),
      turn: (end - start) % 64,
      starts: bit_for(start),
    })
  }

  seen
}

fn Reader.sightings(edit self, wording: [Char], alphabet: Alphabet) -> Sightings {
  var seen = copy @letter_sightings(wording[0], alphabet), longer = Sightings()
  for letter in wording[1..] {
    join(seen, @letter_sightings(letter, alphabet), edit longer)
    swap(edit seen, edit longer)
  }

  seen
}

// Sets `both` to the sightings of one wording with another right after it.
fn join(first: Sightings, second: Sightings, edit both: Sightings) {
  both.clear()
  for one in first {
    for next in second {
      starts = one.starts & next.starts.rotate_right(one.turn)
      if one.to_word != next.from_word or starts == 0 { continue }
      turn = (one.turn + next.turn) % 64
      add(edit both, Sighting { ..one, to_word: next.to_word, turn, starts })
    }
  }
}

// Sightings that differ only in their starts are kept as one.
fn add(edit seen: Sightings, new: Sighting) {
  edit alike = seen.first_where(each => Sighting { ..each, starts: new.starts } == new)
    else return seen.push(new)
  alike.starts |= new.starts
}
