// Accounts for every difference between what the clerk typed and what's printed.
import format
import json { Json }
import ./dates { Date, Pattern, Unit }
import ./paper
import ./phrasebook
import ./placing { Fate }
import ./question { Origin, Question }
import ./spelling { Alphabet }
import ./wording { Fitted }

pub data Rewrite { from: Text, to: Text }
pub data Shortening { at: Int, from: Text, to: Text }
pub data Formatting { from: Text, to: Text, left_out: List<Unit> }
pub data Move { sheet: Int }

// Making an answer's changes in the order that they're listed gives what was printed.
pub type Change =
  | tidied(Rewrite)          // The whole answer, before and after.
  | capitalized(Rewrite)     // The whole answer, before and after.
  | abbreviated(Shortening)  // `at` counts characters from 0, in the answer before any of these.
  | replaced(Rewrite)        // One letter, everywhere that it occurs.
  | respaced(Rewrite)        // The whole text, before and after.
  | formatted(Formatting)    // A date, which has no other change to its wording.
  | ticked(Rewrite)          // From an option to its tick, with no other change.
  | moved(Move)              // The sheet on which the entry begins.

pub Change is Json { tag = :member("change") }

pub data Alteration { origin: format.Flat<Origin>, change: format.Flat<Change> }
pub Alteration is Json

fn Alteration.new(take origin: Origin, take change: Change) -> Alteration {
  Alteration { origin: format.Flat(origin), change: format.Flat(change) }
}

// Returns each answer's changes, in the form's order. `starts` has a sheet's number for each entry
// that moved, in order.
pub fn list(questions: [Question], fates: [List<Fate>], starts: [Int]) -> List<Alteration> {
  var listed = List<Alteration>(), moved = 0
  for index, asked in questions {
    for entry, fate in fates[index] {
      for column, wording in asked.wordings[entry] {
        typed = asked.typed[entry][column] else continue
        fitted = if fate is :on_form(row) { row[column] } else { wording.in_full() }
        slot = asked.slots[column]
        made: List<Change> = match slot.printer.style {
          _ if fate is :ticked => [ticking(typed)]
          :date(pattern) => [formatting(typed, pattern, fitted.text)]
          :exact | :text => changes(typed, wording.plain, fitted, slot.printer.alphabet)
        }

        for change in made { listed.push(Alteration(asked.origin(entry, column), change)) }
      }

      if fate is :moved {
        listed.push(Alteration(asked.origin(entry), :moved(Move { sheet: starts[moved] })))
        moved += 1
      }
    }
  }

  listed
}

// Returns the changes that turned `typed` into `plain`, and that into `fitted`.
fn changes(typed: Str, plain: [Char], fitted: Fitted, alphabet: Alphabet) -> List<Change> {
  var made = List<Change>()
  (tidied, cased) = (spelling.tidied(typed), Text.from_chars(plain))
  if tidied != typed { made.push(:tidied(Rewrite { from: typed, to: tidied })) }
  if cased != tidied { made.push(:capitalized(Rewrite { from: tidied, to: cased })) }

  for abbreviation in fitted.abbreviations {
    from = Text.from_chars(plain[abbreviation.start..abbreviation.end])
    made.push(:abbreviated(Shortening {
      at: abbreviation.start,
      from,
      to: Text.from_chars(abbreviation.short),
    }))
  }

  shortened = phrasebook.abbreviated(plain, fitted.abbreviations)
  for letter in Set.of(shortened) {
    printed = alphabet.spell_letter(letter) else panic("every letter was printed")
    if printed != [letter] {
      made.push(:replaced(Rewrite {
        from: Text.from_chars([letter]),
        to: Text.from_chars(printed),
      }))
    }
  }

  spelled = alphabet.spell(shortened) else panic("every letter was printed")
  if spelled != fitted.text {
    made.push(:respaced(Rewrite {
      from: Text.from_chars(spelled),
      to: Text.from_chars(fitted.text),
    }))
  }

  made
}

fn formatting(typed: Text, pattern: Pattern, printed: [Char]) -> Change {
  left_out = dates.left_out(Date.of(typed) else panic("the date was checked"), pattern)
  :formatted(Formatting { from: typed, to: Text.from_chars(printed), left_out })
}

fn ticking(option: Text) -> Change { :ticked(Rewrite { from: option, to: paper.tick_mark }) }
