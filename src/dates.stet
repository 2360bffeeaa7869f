// Dates, as a clerk enters them.
import time

pub type Date = Text where is_date(it)

// A date is 1990-03-07, or 1990-03 or 1990 if the rest isn't known.
pub fn is_date(typed: Str) -> Bool {
  claim if result { typed.char_list().size is 4 | 7 | 10 }

  letters = typed.char_list()
  if letters.size is not (4 | 7 | 10) { return false }

  // A year or a month is real if its first day is.
  whole = (letters + "-01-01".char_list())[..10]
  time.Date.parse(Text.from_chars(whole)) is some(day) and 1800 <= day.year <= 2199
}
