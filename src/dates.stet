// Dates, as a clerk enters them and as a form's patterns have them.
import time
import unicode

pub type Date = Text where is_date(it)

spec fn has_its_digits(date: [Char]) -> Bool {
  date.size is 4 | 7 | 10 and every at, letter in date { at is 4 | 7 or letter is '0'..='9' }
}

// A date is 1990-03-07, or 1990-03 or 1990 if the rest isn't known.
pub fn is_date(typed: Str) -> Bool {
  claim if result { has_its_digits(typed.char_list()) }

  letters = typed.char_list()
  if letters.size is not (4 | 7 | 10) { return false }

  // A year or a month is real if its first day is.
  whole = (letters + "-01-01".char_list())[..10]
  time.Date.parse(Text.from_chars(whole)) is some(day) and 1800 <= day.year <= 2199
}

pub type Pattern = List<Char> where is_pattern(it)

// Returns whether this character of a pattern stands for a digit. The rest print as they are.
pub fn is_placeholder(sign: Char) -> Bool { sign is 'D' | 'M' | 'Y' }

// A pattern has one or more of DD, MM and YYYY or YY, each at most once, and no other letters or
// digits.
pub fn is_pattern(signs: [Char]) -> Bool {
  signs.any(sign => is_placeholder(sign))
    and signs.all(
      sign => is_placeholder(sign) or not (unicode.is_letter(sign) or unicode.is_digit(sign))
    )
    and run_of('D', signs) is some(0 | 2)
    and run_of('M', signs) is some(0 | 2)
    and run_of('Y', signs) is some(0 | 2 | 4)
}

// Returns how many of `letter` there are, or none if they aren't all side by side.
fn run_of(letter: Char, signs: [Char]) -> Int? {
  first = signs.find(letter) else return 0
  last = signs.find_last_where(sign => sign == letter) else panic("there's a first")
  if signs[first..=last].all(sign => sign == letter) { last + 1 - first } else { none }
}

spec fn has_at(text: [Char], at: Int, wanted: [Char]) -> Bool {
  0 <= at <= text.size - wanted.size and every i, letter in wanted { text[at + i] == letter }
}

spec fn has_code(pattern: [Char], code: [Char]) -> Bool {
  any at in 0..pattern.size { has_at(pattern, at, code) }
}

// Wherever the pattern has `code`, the same cells of `printed` have `digits`.
spec fn shows(printed: [Char], pattern: [Char], code: [Char], digits: [Char]) -> Bool {
  every at in 0..pattern.size {
    if has_at(pattern, at, code) { has_at(printed, at, digits) }
  }
}

// Read by its pattern, `printed` has the date's day, month and year, with 00 for what isn't known.
pub spec fn reads_as(printed: [Char], pattern: [Char], date: [Char]) -> Bool {
  opaque
  printed.size == pattern.size
    and date.size >= 4
    and shows(printed, pattern, ['D', 'D'], if date.size >= 10 { date[8..10] } else { ['0', '0'] })
    and shows(printed, pattern, ['M', 'M'], if date.size >= 7 { date[5..7] } else { ['0', '0'] })
    and shows(printed, pattern, ['Y', 'Y', 'Y', 'Y'], date[..4])
    and (has_code(pattern, ['Y', 'Y', 'Y', 'Y']) or shows(printed, pattern, ['Y', 'Y'], date[2..4]))
    and every at, sign in pattern {
      if sign is 'D' | 'M' | 'Y' { printed[at] is '0'..='9' } else { printed[at] == sign }
    }
}

pub fn formatted(date: Date, pattern: Pattern) -> List<Char> {
  claim reads_as(result, pattern, date.char_list())

  digits = date.char_list() + "-00-00".char_list()
  List.filled_by(pattern.size, at => match pattern[at] {
    'Y' => digits[4 - left_in_run(pattern, at)]
    'M' => digits[7 - left_in_run(pattern, at)]
    'D' => digits[10 - left_in_run(pattern, at)]
    else => pattern[at]
  })
}

// Counts the placeholders from this one to the last of its kind. YY then has a year's last digits.
fn left_in_run(pattern: [Char], at: Size) -> Int {
  last = pattern.find_last_where(sign => sign == pattern[at]) else panic("there's one at `at`")
  last + 1 - at
}

pub type Unit = year | century | month | day

// Returns what the date gives and the pattern omits.
pub fn left_out(date: Date, pattern: Pattern) -> List<Unit> {
  claim result.has(:year) == not has_code(pattern, ['Y', 'Y'])
  claim result.has(:century)
    == (has_code(pattern, ['Y', 'Y']) and not has_code(pattern, ['Y', 'Y', 'Y', 'Y']))
  claim result.has(:month) == (date.char_list().size > 4 and not has_code(pattern, ['M', 'M']))
  claim result.has(:day) == (date.char_list().size > 7 and not has_code(pattern, ['D', 'D']))

  given = date.char_list().size
  Unit.all.filter(unit => match unit {
    :year => not pattern.has('Y')
    :century => run_of('Y', pattern) == 2
    :month => given >= 7 and not pattern.has('M')
    :day => given == 10 and not pattern.has('D')
  })
}
