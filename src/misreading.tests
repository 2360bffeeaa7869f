import random { Rng }
import ./phrasebook { Abbreviation }
import ./shapes { pick }

// Ñ takes four cells, so a text soon runs past 64 of them. Ł can't be printed.
fn alphabet() -> Alphabet {
  replacements = [('.', ""), (',', " "), ('Ñ', "1A 1"), ('\u{ad}', "")]
  Alphabet {
    letters: Set.of("1A /".char_list()),
    replacements: Frozen.of(Map.of(replacements, ((from, to)) => (from, to.char_list()))),
  }
}

fn draw_text(edit rng: Rng, most: Size) -> List<Char> {
  List.filled_by(rng.between(1, most), _ => pick(edit rng, "11A /..,ÑÑ\u{ad}".char_list()))
}

// Prints `wording` with each set of its phrases abbreviated.
fn readings(wording: [Char], book: Phrasebook) -> List<List<Char>> {
  var sets: List<List<Abbreviation>> = [[]]
  for found in book.find_in(wording) {
    sets += sets
      .filter(made => (made.last()?.end else 0) <= found.start)
      .map(made => made + [book.abbreviation(found, wording)])
  }

  texts = sets.map(made => phrasebook.abbreviated(wording, made))
  texts.filter_map(text => spacing.spaced(try spacing.marks_of(text, alphabet())))
}

test "a text could be a wording just if some of its abbreviations print so" (seed: u64) {
  var rng = random.new(seed), book = Phrasebook()
  wording = draw_text(edit rng, pick(edit rng, [6, 30, 120]))
  for _ in 0..20 {
    var wider = copy book
    short = if rng.chance(0.1) { "Ł".char_list() } else { draw_text(edit rng, 4) }
    wider.add(wording[rng.below(wording.size)..].first_items(rng.between(1, 6)), short)
    if wider.find_in(wording).size <= 6 { book = wider }
  }

  // Each of the near misses has one character changed, added or removed.
  all = readings(wording, book)
  near = List.filled_by(20, _ => {
    at = rng.below(wording.size)
    edited = wording[..at] + draw_text(edit rng, 2)[1..] + wording[at + rng.below(2)..]
    pick(edit rng, readings(edited, book))
  })

  for printed in all + near {
    var printout = Printout(printed, book)
    expect printout.could_be(wording, book.find_in(wording), alphabet(), book) == all.has(printed)
  }
}
