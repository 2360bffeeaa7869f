// An answer's wording, at each step from what was typed to what's printed.
import ./phrasebook { Abbreviation }

// An answer in full, before and after it was spelled and spaced for its box.
pub data Wording { plain: List<Char>, full: List<Char> }

// What's printed for an answer, and the abbreviations that were made in its plain wording.
pub data Fitted { text: List<Char>, abbreviations: List<Abbreviation> }

pub fn Wording.in_full(self) -> Fitted { Fitted { text: @full, abbreviations: [] } }

pub spec fn is_in_full(fitted: Fitted, wording: Wording) -> Bool {
  fitted.text == wording.full and fitted.abbreviations.size == 0
}
