// Plans the abbreviations that make answers fit their box. Nothing is abbreviated anywhere else.
import ./phrasebook { Abbreviation, Match, Phrasebook }
import ./printing { Printer, Slot }
import ./ruler { Ruler, Span }
import ./spacing
import ./wording { Fitted, is_in_full, Wording }

// The text is the whole of the wording, apart from the abbreviations that it lists, and each of
// those is approved.
pub spec fn is_whole(fitted: Fitted, wording: Wording, slot: Slot, book: Phrasebook) -> Bool {
  (plain, made) = (wording.plain, fitted.abbreviations)
  is_in_full(fitted, wording)
    or (every abbreviation in made { book.approves(abbreviation, plain) })
      and phrasebook.are_in_order(made, plain.size)
      and slot.printer.prints(phrasebook.substituted(plain, made, plain.size), fitted.text)
}

// Returns what to print for each of `wordings`, so that together they take at most `room` cells, or
// none if they can't be made to.
pub fn fit(wordings: [Wording], room: Int, slot: Slot, book: Phrasebook) -> List<Fitted>? {
  spec fits_in_full = wordings.sum(wording => wording.full.size) <= room
  claim if fits_in_full { result is not none }
  claim if result is some(fitted) {
    fitted.size == wordings.size and fitted.sum(each => each.text.size) <= room
  }

  claim if result is some(fitted) and (fits_in_full or slot.printer.style is not :text) {
    every i in 0..wordings.size { is_in_full(fitted[i], wordings[i]) }
  }

  claim if result is some(fitted) {
    every i in 0..wordings.size { is_whole(fitted[i], wordings[i], slot, book) }
  }

  excess = wordings.sum(wording => wording.full.size) - room
  if excess <= 0 { return wordings.map(wording => wording.in_full()) }
  if slot.printer.style is not :text { return none }

  chosen = choose(wordings, excess, slot.printer, book)
  fitted = List.filled_by(wordings.size, i => shorten(wordings[i], chosen[i], slot.printer))
  if fitted.sum(each => each.text.size) > room { return none }
  if slot.options.are_mistakable(wordings, fitted, slot.printer.alphabet, book) { return none }
  fitted
}

// The span of each phrase's short wording. A phrase may be found thousands of times, so that's only
// spelled the first.
type Spans = Map<Size, Span?>

fn span_for(
  found: Match,
  text: [Char],
  edit spans: Spans,
  printer: Printer,
  book: Phrasebook,
) -> Span? {
  spans.get_or_insert_by(found.phrase, () => span_of(book.abbreviation(found, text).short, printer))
}

data Candidate { found: Match, saving: Int }

// Returns the phrases whose abbreviations this box can print, and that would each save it some
// cells. The largest saving comes first, and the leftmost on a tie.
fn candidates(
  text: [Char],
  measured: Ruler,
  edit spans: Spans,
  printer: Printer,
  book: Phrasebook,
) -> List<Candidate> {
  claim every each in result {
    phrasebook.are_whole_words(text, each.found.start, each.found.end)
  }

  var useful = List<Candidate>()
  for found in book.find_in(text) {
    span = span_for(found, text, edit spans, printer, book) else continue
    saving = measured.saving(found.start, found.end, span) else continue
    useful.push(Candidate { found, saving })
  }

  useful.sort_by_int(each => -each.saving)
  useful
}

// Returns none if `short` can't be printed.
fn span_of(short: [Char], printer: Printer) -> Span? {
  _ = printer.print(short) catch _ { return none }
  measure(short, printer)
}

fn ruler_for(wording: Wording, printer: Printer) -> Ruler {
  Ruler(wording.plain.map(letter => measure([letter], printer)), printer.alphabet.allows_space())
}

fn measure(printable: [Char], printer: Printer) -> Span {
  Span.of(spacing.marks_of(printable, printer.alphabet) else panic("each letter can be spelled"))
}

spec fn are_apart(abbreviations: [Abbreviation]) -> Bool {
  every i, one in abbreviations {
    every j, other in abbreviations { i == j or one.end <= other.start or other.end <= one.start }
  }
}

spec fn are_marked(abbreviations: [Abbreviation], is_taken: [Bool]) -> Bool {
  every each in abbreviations {
    each.start < each.end <= is_taken.size and every at in each.start..each.end { is_taken[at] }
  }
}

// What an abbreviation would save by itself, and what it does save after those before it.
data Saving { alone: Int, in_turn: Int }

// The abbreviations for one wording, in the order that they're made, and what each saves.
data Plan { picked: List<Abbreviation>, savings: List<Saving> }

// Picks abbreviations for each wording until they save `excess` cells, or there are no more. The
// largest saving goes first. No wording affects another, so each is planned by itself, and only one
// has its candidates in memory at a time.
fn choose(
  wordings: [Wording],
  excess: Int,
  printer: Printer,
  book: Phrasebook,
) -> List<List<Abbreviation>> {
  claim result.size == wordings.size
  claim every i in 0..wordings.size {
    every abbreviation in result[i] { book.approves(abbreviation, wordings[i].plain) }
  }

  claim every picked in result { are_apart(picked) }

  var spans = Spans()
  plans = wordings.map(wording => plan(wording, excess, edit spans, printer, book))
  counts = counts_needed(plans, excess)
  List.filled_by(plans.size, i => copy plans[i].picked[..counts[i]])
}

// Returns how many abbreviations are made from each plan, if the largest saving of all goes first.
fn counts_needed(plans: [Plan], excess: Int) -> List<Size> {
  var turns = List<(Size, Saving)>()
  for owner, each in plans {
    for saving in each.savings { turns.push((owner, saving)) }
  }

  var counts = List<Size>.filled(plans.size, 0), saved = 0
  for (owner, saving) in turns.sorted_by(((_, saving)) => -saving.alone) {
    if saved >= excess { break }
    counts[owner] += 1
    saved += saving.in_turn
  }

  counts
}

// Stops once it saves `excess` cells. Each candidate is measured again in its turn, since its
// neighbors may have changed.
fn plan(
  wording: Wording,
  excess: Int,
  edit spans: Spans,
  printer: Printer,
  book: Phrasebook,
) -> Plan {
  claim every abbreviation in result.picked { book.approves(abbreviation, wording.plain) }
  claim are_apart(result.picked)

  text = wording.plain
  var picked = List<Abbreviation>(), is_taken = List.filled(text.size, false)
  var savings = List<Saving>(), saved = 0
  var measured = ruler_for(wording, printer)
  for candidate in candidates(text, measured, edit spans, printer, book) {
    if saved >= excess { break }
    Match { start, end, .. } = candidate.found
    if is_taken[start..end].has(true) { continue }
    span = span_for(candidate.found, text, edit spans, printer, book) else panic("it has a saving")
    saving = measured.saving(start, end, span) else continue

    pick(book.abbreviation(candidate.found, text), edit picked, edit is_taken)
    measured.shorten(start, end, span)
    savings.push(Saving { alone: candidate.saving, in_turn: saving })
    saved += saving
  }

  Plan { picked, savings }
}

// Adds an abbreviation to those picked. None of its letters may be taken yet.
fn pick(abbreviation: Abbreviation, edit picked: List<Abbreviation>, edit is_taken: List<Bool>) {
  proved require abbreviation.start < abbreviation.end <= is_taken.size
  proved require not is_taken[abbreviation.start..abbreviation.end].has(true)
  proved require are_apart(picked) and are_marked(picked, is_taken)
  claim are_apart(picked) and are_marked(picked, is_taken)
  claim picked == old picked + [abbreviation]

  for at in abbreviation.start..abbreviation.end { is_taken[at] = true }
  picked.push(abbreviation)
}

fn shorten(wording: Wording, chosen: [Abbreviation], printer: Printer) -> Fitted {
  proved require are_apart(chosen)
  proved require every each in chosen { each.start < each.end <= wording.plain.size }
  claim every each in result.abbreviations { chosen.has(each) }
  claim phrasebook.are_in_order(result.abbreviations, wording.plain.size)
    and printer.prints(
      phrasebook.substituted(wording.plain, result.abbreviations, wording.plain.size),
      result.text,
    )

  abbreviations = chosen.sorted_by(abbreviation => abbreviation.start)
  text = printer.print(phrasebook.abbreviated(wording.plain, abbreviations)) catch _ {
    panic("only abbreviations that can be printed are chosen")
  }

  Fitted { text, abbreviations }
}
