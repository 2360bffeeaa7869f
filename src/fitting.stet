// Decides the wording that goes in one box. This is the only place where anything is abbreviated.
import ./field { Kind }
import ./phrasebook { Abbreviation, Phrasebook }
import ./spelling { Alphabet }

// An answer in full, before and after its letters were replaced.
pub data Wording { plain: List<Char>, full: List<Char> }

// What's printed for an answer, and the abbreviations that were made in its plain wording.
pub data Fitted { text: List<Char>, abbreviations: List<Abbreviation> }

// What one box takes.
pub data Slot { kind: Kind, capacity: Size, alphabet: Alphabet }

pub fn Wording.in_full(self) -> Fitted { Fitted { text: @full, abbreviations: [] } }

pub spec fn is_in_full(fitted: Fitted, wording: Wording) -> Bool {
  fitted.text == wording.full and fitted.abbreviations.size == 0
}

// Returns what to print for each of `wordings`, so that together they take at most `room` cells, or
// none if they can't be made to.
pub fn fit(wordings: [Wording], room: Int, slot: Slot, book: Phrasebook) -> List<Fitted>? {
  spec fits_in_full = wordings.sum(wording => wording.full.size) <= room
  claim if fits_in_full { result is not none }
  claim if result is some(fitted) {
    fitted.size == wordings.size and fitted.sum(each => each.text.size) <= room
  }

  claim if result is some(fitted) and (fits_in_full or slot.kind is not :text) {
    every i in 0..wordings.size { is_in_full(fitted[i], wordings[i]) }
  }

  excess = wordings.sum(wording => wording.full.size) - room
  if excess <= 0 { return wordings.map(wording => wording.in_full()) }
  if slot.kind is not :text { return none }

  chosen = choose(wordings, excess, slot.alphabet, book)
  fitted = List.filled_by(wordings.size, i => shorten(wordings[i], chosen[i], slot.alphabet))
  if fitted.sum(each => each.text.size) <= room { fitted } else { none }
}

data Candidate { owner: Size, abbreviation: Abbreviation, saving: Int }

// Returns the abbreviations that this box can print, and that save it some cells.
fn candidates(wordings: [Wording], alphabet: Alphabet, book: Phrasebook) -> List<Candidate> {
  var found = List<Candidate>()
  for owner, wording in wordings {
    starts = cells_before(wording.plain, alphabet)
    for abbreviation in book.find_in(wording.plain) {
      short = alphabet.spell(abbreviation.short) else continue
      saving = starts[abbreviation.end] - starts[abbreviation.start] - short.size
      if saving > 0 and not spelling.is_blank(short) {
        found.push(Candidate { owner, abbreviation, saving })
      }
    }
  }

  found
}

// Returns how many cells are printed before each letter of `text`, and then how many in all.
fn cells_before(text: [Char], alphabet: Alphabet) -> List<Int> {
  var counts: List<Int> = [0]
  for index, letter in text {
    counts.push(counts[index] + spelled([letter], alphabet).size)
  }

  counts
}

// Picks abbreviations for each wording until they save `excess` cells, or there are no more. The
// largest saving goes first, so none of those picked could be left out.
fn choose(
  wordings: [Wording],
  excess: Int,
  alphabet: Alphabet,
  book: Phrasebook,
) -> List<List<Abbreviation>> {
  var chosen = List.filled(wordings.size, List<Abbreviation>()), saved = 0
  var is_taken = wordings.map(wording => List.filled(wording.plain.size, false))
  for candidate in candidates(wordings, alphabet, book).sorted_by(each => -each.saving) {
    if saved >= excess { break }
    Abbreviation { start, end, .. } = candidate.abbreviation
    if is_taken[candidate.owner][start..end].has(true) { continue }
    for at in start..end { is_taken[candidate.owner][at] = true }
    chosen[candidate.owner].push(candidate.abbreviation)
    saved += candidate.saving
  }

  chosen
}

fn shorten(wording: Wording, chosen: [Abbreviation], alphabet: Alphabet) -> Fitted {
  abbreviations = chosen.sorted_by(abbreviation => abbreviation.start)
  Fitted {
    text: spelled(phrasebook.abbreviated(wording.plain, abbreviations), alphabet),
    abbreviations,
  }
}

fn spelled(text: [Char], alphabet: Alphabet) -> List<Char> {
  alphabet.spell(text) else panic("an answer and its abbreviations are known to be printable")
}
