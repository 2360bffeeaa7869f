// Decides the wording that goes in one box. This is the only place where anything is abbreviated.
import ./field { Kind }
import ./phrasebook { Abbreviation, Phrasebook }
import ./spelling { Alphabet }

// An answer in full, before and after its letters were replaced.
pub data Wording { plain: List<Char>, full: List<Char> }

// What's printed for an answer, and the abbreviations that were made in its plain wording.
pub data Fitted { text: List<Char>, abbreviations: List<Abbreviation> }

// What one box takes.
pub data Slot { kind: Kind, capacity: Size, alphabet: Alphabet }

pub fn Wording.in_full(self) -> Fitted { Fitted { text: @full, abbreviations: [] } }

pub spec fn is_in_full(fitted: Fitted, wording: Wording) -> Bool {
  fitted.text == wording.full and fitted.abbreviations.size == 0
}

// The text is the whole of the wording, apart from the abbreviations that it lists, and each of
// those is approved.
pub spec fn is_whole(
  fitted: Fitted,
  wording: Wording,
  alphabet: Alphabet,
  book: Phrasebook,
) -> Bool {
  (plain, made) = (wording.plain, fitted.abbreviations)
  is_in_full(fitted, wording)
    or (every abbreviation in made { book.approves(abbreviation, plain) })
      and phrasebook.are_in_order(made, plain.size)
      and alphabet.spells(phrasebook.substituted(plain, made, plain.size), fitted.text)
}

// Returns what to print for each of `wordings`, so that together they take at most `room` cells, or
// none if they can't be made to.
pub fn fit(wordings: [Wording], room: Int, slot: Slot, book: Phrasebook) -> List<Fitted>? {
  spec fits_in_full = wordings.sum(wording => wording.full.size) <= room
  claim if fits_in_full { result is not none }
  claim if result is some(fitted) {
    fitted.size == wordings.size and fitted.sum(each => each.text.size) <= room
  }

  claim if result is some(fitted) and (fits_in_full or slot.kind is not :text) {
    every i in 0..wordings.size { is_in_full(fitted[i], wordings[i]) }
  }

  claim if result is some(fitted) {
    every i in 0..wordings.size { is_whole(fitted[i], wordings[i], slot.alphabet, book) }
  }

  excess = wordings.sum(wording => wording.full.size) - room
  if excess <= 0 { return wordings.map(wording => wording.in_full()) }
  if slot.kind is not :text { return none }

  chosen = choose(wordings, excess, slot.alphabet, book)
  fitted = List.filled_by(wordings.size, i => shorten(wordings[i], chosen[i], slot.alphabet))
  if fitted.sum(each => each.text.size) <= room { fitted } else { none }
}

data Candidate { owner: Size, abbreviation: Abbreviation, saving: Int }

// Returns the abbreviations that this box can print, and that save it some cells.
fn candidates(wordings: [Wording], alphabet: Alphabet, book: Phrasebook) -> List<Candidate> {
  claim every each in result {
    each.owner < wordings.size and book.approves(each.abbreviation, wordings[each.owner].plain)
  }

  // A phrase may be found thousands of times, so its short wording is only spelled the first.
  var found = List<Candidate>(), sizes = Map<List<Char>, Size?>()
  for owner, wording in wordings {
    starts = cells_before(wording.plain, alphabet)
    for abbreviation in book.find_in(wording.plain) {
      short = abbreviation.short
      size = sizes.get_or_insert_by(short, () => printed_size(short, alphabet)) else continue
      saving = starts[abbreviation.end] - starts[abbreviation.start] - size
      if saving > 0 { found.push(Candidate { owner, abbreviation, saving }) }
    }
  }

  found
}

// Returns none if `text` can't be printed, or would come out blank.
fn printed_size(text: [Char], alphabet: Alphabet) -> Size? {
  printed = try alphabet.spell(text)
  if spelling.is_blank(printed) { none } else { printed.size }
}

// Returns how many cells are printed before each letter of `text`, and then how many in all.
fn cells_before(text: [Char], alphabet: Alphabet) -> List<Int> {
  var counts: List<Int> = [0]
  for index, letter in text {
    counts.push(counts[index] + spelled([letter], alphabet).size)
  }

  counts
}

spec fn are_apart(abbreviations: [Abbreviation]) -> Bool {
  every i, one in abbreviations {
    every j, other in abbreviations { i == j or one.end <= other.start or other.end <= one.start }
  }
}

spec fn are_marked(abbreviations: [Abbreviation], is_taken: [Bool]) -> Bool {
  every each in abbreviations {
    each.start < each.end <= is_taken.size and every at in each.start..each.end { is_taken[at] }
  }
}

// Picks abbreviations for each wording until they save `excess` cells, or there are no more. The
// largest saving goes first, so none of those picked could be left out.
fn choose(
  wordings: [Wording],
  excess: Int,
  alphabet: Alphabet,
  book: Phrasebook,
) -> List<List<Abbreviation>> {
  claim result.size == wordings.size
  claim every i in 0..wordings.size {
    every abbreviation in result[i] { book.approves(abbreviation, wordings[i].plain) }
  }

  claim every picked in result { are_apart(picked) }

  var chosen = List.filled(wordings.size, List<Abbreviation>()), saved = 0
  var is_taken = wordings.map(wording => List.filled(wording.plain.size, false))
  for candidate in candidates(wordings, alphabet, book).sorted_by(each => -each.saving) {
    if saved >= excess { break }
    if pick(candidate.abbreviation, edit chosen[candidate.owner], edit is_taken[candidate.owner]) {
      saved += candidate.saving
    }
  }

  chosen
}

// Adds an abbreviation to those picked, unless one of its letters is already taken.
fn pick(
  abbreviation: Abbreviation,
  edit picked: List<Abbreviation>,
  edit is_taken: List<Bool>,
) -> Bool {
  proved require abbreviation.start < abbreviation.end
  proved require are_apart(picked) and are_marked(picked, is_taken)
  claim are_apart(picked) and are_marked(picked, is_taken)
  claim picked == if result { old picked + [abbreviation] } else { old picked }

  Abbreviation { start, end, .. } = abbreviation
  if is_taken[start..end].has(true) { return false }

  for at in start..end { is_taken[at] = true }
  picked.push(abbreviation)
  true
}

fn shorten(wording: Wording, chosen: [Abbreviation], alphabet: Alphabet) -> Fitted {
  proved require are_apart(chosen)
  proved require every each in chosen { each.start < each.end <= wording.plain.size }
  claim every each in result.abbreviations { chosen.has(each) }
  claim phrasebook.are_in_order(result.abbreviations, wording.plain.size)
    and alphabet.spells(
      phrasebook.substituted(wording.plain, result.abbreviations, wording.plain.size),
      result.text,
    )

  abbreviations = chosen.sorted_by(abbreviation => abbreviation.start)
  Fitted {
    text: spelled(phrasebook.abbreviated(wording.plain, abbreviations), alphabet),
    abbreviations,
  }
}

fn spelled(text: [Char], alphabet: Alphabet) -> List<Char> {
  alphabet.spell(text) else panic("an answer and its abbreviations are known to be printable")
}
