// Keeps an option of a choice from being printed as what another of its field's would read as.
import ./misreading { Printout }
import ./phrasebook { Phrasebook }
import ./spelling { Alphabet }
import ./wording { Fitted, Wording }

// The plain wordings of a field's options, as one box sees them. Any other kind of field has none.
pub type Options { printable: List<List<Char>> = [], respelled_alike: Set<List<Char>> = Set() }

// Takes the options that the box can print.
pub fn Options.new(take wordings: List<Wording>) -> Options {
  var options = Options {}, by_print = Map<List<Char>, List<List<Char>>>()
  for each in take wordings {
    by_print.get_or_insert(each.full, []).push(each.plain)
    options.printable.push(each.plain)
  }

  for full, alike in by_print {
    if alike.size > 1 {
      options.respelled_alike.extend(alike.filter(plain => plain != full))
    }
  }

  options
}

// Returns whether this option has a letter replaced or dropped, and is then the same as another.
pub fn Options.is_respelled_as_another(self, plain: [Char]) -> Bool { @respelled_alike.has(plain) }

// Returns whether any of these options has been abbreviated into what another could read as, in
// full or with any of its phrases abbreviated. A reader may know the form's abbreviations, but not
// which of them would have been picked.
pub fn Options.are_mistakable(
  self,
  wordings: [Wording],
  fitted: [Fitted],
  alphabet: Alphabet,
  book: Phrasebook,
) -> Bool {
  if @printable.is_empty() { return false }
  var shortened = List<(Size, Printout)>()
  for index, each in fitted {
    if not each.abbreviations.is_empty() { shortened.push((index, Printout(each.text, book))) }
  }

  if shortened.is_empty() { return false }
  for other in @printable {
    phrases = book.find_in(other)
    for edit (index, text) in shortened {
      if wordings[index].plain == other { continue }
      if text.could_be(other, phrases, alphabet, book) { return true }
    }
  }

  false
}
