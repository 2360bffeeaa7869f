// Decides whether a box can print an answer, and what it prints for it in full. Whether that fits
// is for fitting.stet.
import ./dates { Pattern }
import ./lookalikes { Options }
import ./spacing
import ./spelling { Alphabet }
import ./wording { Wording }

// Only text, which includes a choice, is abbreviated or respaced.
pub type Style = exact | text | date(Pattern)

// How one box prints any text, whether it's an answer, an option or an abbreviation.
pub data Printer { style: Style, alphabet: Alphabet }

// Why a text can't be printed.
pub type Fault =
  | lacking  // The box lacks a letter, or the space that has to keep two digits apart.
  | erased   // Its replacements would leave nothing of the text.

// `printed` is `text` as it's spelled, and then spaced if the box is for text.
pub spec fn Printer.prints(self, text: [Char], printed: [Char]) -> Bool {
  if @style is :text {
    spacing.is_spacing_of(printed, text, @alphabet)
  } else {
    @alphabet.spells(text, printed)
  }
}

// Fails with a `Fault`. Finding its letters takes longer, and is only done for an answer.
pub fn Printer.print(self, text: [Char]) -> List<Char> {
  claim if succeeds { @prints(text, result) }
  claim if succeeds {
    text.size == 0 or any letter in result { letter != ' ' }
  }

  printed = if @style is :text {
    spacing.spaced(spacing.marks_of(text, @alphabet) else fail Fault.lacking)
  } else {
    @alphabet.spell(text) else fail Fault.lacking
  }

  if not @alphabet.allows_space() and printed.has(' ') { fail Fault.lacking }
  if not text.is_empty() and printed.all(letter => letter == ' ') { fail Fault.erased }
  printed
}

fn Printer.letters_at_fault(self, text: [Char], fault: Fault) -> List<Char> {
  match fault {
    :erased => text.filter(letter => letter != ' ')
    :lacking => text.filter(letter => not @alphabet.can_spell(letter)) + @needing_spaces(text)
  }
}

// Returns the dropped characters that leave a need for a space, which this box doesn't allow.
fn Printer.needing_spaces(self, text: [Char]) -> List<Char> {
  if @style is not :text or @alphabet.allows_space() { return [] }
  text.split_where(letter => not @alphabet.can_spell(letter)).flat_map(piece => {
    marks = spacing.marks_of(piece, @alphabet) else panic("each of its letters can be spelled")
    spacing.dropped_for_spaces(marks)
  })
}

// What one box takes.
pub data Slot { printer: Printer, capacity: Size, options: Options }

// `options` has the plain wording of each, if the box is for a choice.
pub fn Slot.new(
  take printer: Printer,
  capacity: Size,
  take options: List<List<Char>> = [],
) -> Slot {
  var printable = List<Wording>()
  for plain in take options {
    full = printer.print(plain) catch _ { continue }
    printable.push(Wording { plain, full })
  }

  Slot { printer, capacity, options: Options(printable) }
}

// The letters that stop an answer from being printed, each once, in the order that it has them.
pub data Obstacles { letters: List<Char> }

fn Obstacles.new(answer: [Char], at_fault: [Char]) -> Obstacles {
  faulty = Set.of(at_fault)
  Obstacles { letters: Set.of(answer).keys().filter(letter => faulty.has(letter)) }
}

// Fails with `Obstacles` if the answer can't be printed, or would be taken for another option.
pub fn Slot.wording_for(self, take plain: List<Char>) -> Wording {
  claim if succeeds {
    result.plain == old plain and @printer.prints(result.plain, result.full)
  }

  claim if succeeds {
    result.plain.size == 0 or any letter in result.full { letter != ' ' }
  }

  full = @printer.print(plain) catch fault {
    fail Obstacles(plain, @printer.letters_at_fault(plain, fault))
  }

  if @options.is_respelled_as_another(plain) {
    fail Obstacles(plain, plain.filter(letter => not @printer.alphabet.letters.has(letter)))
  }

  Wording { plain, full }
}
