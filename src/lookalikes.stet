// Keeps an option of a choice from being printed as what another of its field's would read as.
import ./fitting { Fitted, Slot, Wording }
import ./phrasebook { Phrasebook }
import ./reader { Reader }
import ./spelling

// The plain wordings of a field's options, as one box sees them. Any other kind of field has none.
pub data Options {
  printable: List<List<Char>> = [],
  // Those that have a letter replaced or dropped, and are then the same as another.
  respelled_alike: Set<List<Char>> = Set(),
}

pub fn Options.new(take plains: List<List<Char>>, slot: Slot) -> Options {
  var options = Options {}, by_print = Map<List<Char>, List<List<Char>>>()
  for plain in take plains {
    full = slot.print(plain) else continue
    if spelling.is_blank(full) { continue }
    by_print.get_or_insert(full, []).push(plain)
    options.printable.push(plain)
  }

  for full, alike in by_print {
    if alike.size > 1 {
      options.respelled_alike.extend(alike.filter(plain => plain != full))
    }
  }

  options
}

// Returns whether any of these options has been abbreviated into what another could read as, in
// full or with any of its phrases abbreviated. A reader may know the form's abbreviations, but not
// which of them would have been picked.
pub fn are_mistakable(wordings: [Wording], fitted: [Fitted], slot: Slot, book: Phrasebook) -> Bool {
  if slot.options.printable.is_empty() { return false }
  var shortened = List<(Size, Reader)>()
  for index, each in fitted {
    if not each.abbreviations.is_empty() { shortened.push((index, Reader(each.text, book))) }
  }

  if shortened.is_empty() { return false }
  for other in slot.options.printable {
    phrases = book.find_in(other)
    for edit (index, text) in shortened {
      if wordings[index].plain == other { continue }
      if text.could_be(other, phrases, slot.alphabet, book) { return true }
    }
  }

  false
}
