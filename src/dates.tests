fn days_in(year: Int, month: Int) -> Int {
  is_leap = year % 4 == 0 and year is not (1800 | 1900 | 2100)
  [0, 31, if is_leap { 29 } else { 28 }, 31, 30, 31, 30, 31, 31, 30, 31, 30, 31, 0][month]
}

test "every real date from 1800 to 2199 is accepted, and none beside them" {
  for year in 1799..=2200 {
    is_in_range = year is not (1799 | 2200)
    expect is_date("{year}") == is_in_range
    for month in 0..=13 {
      (typed, days) = ("{year}-{month.zero_pad(2)}", days_in(year, month))
      expect is_date(typed) == (is_in_range and days > 0)
      for day in 0..=32 {
        expect is_date("{typed}-{day.zero_pad(2)}") == (is_in_range and 1 <= day <= days)
      }
    }
  }
}

test "a date has just one spelling" {
  expect not is_date(each("", "90", "1990-3", "1990-3-7", "1990-03-", "19900307", "01990"))
  expect not is_date(each("07/03/1990", "1990/03/07", " 1990", "1990-03 ", "1990-03-07T00"))

  (letters, at) = ("1990-03-07".char_list(), each(0..10))
  for wrong in [
    ' ',
    '+',
    '/',
    '_',
    'O',
    '１',
    '٣',
    '‐',
    if letters[at] == '-' { '0' } else { '-' },
  ] {
    typed = letters[..at] + [wrong] + letters[at + 1..]
    for size in at + 1..=10 { expect not is_date(Text.from_chars(typed[..size])) }
  }
}

// Takes out each code once, and sees what's left.
fn is_pattern_by_hand(text: Str) -> Bool {
  var rest = copy text
  for code in ["DD", "MM", if text.contains("YYYY") { "YYYY" } else { "YY" }] {
    if rest.cut_text(code) is (before, some(after)) { rest = "{before}/{after}" }
  }

  rest != text and rest.replace("/", "") == ""
}

// Returns every text of up to 9 of D, M, Y and /.
fn short_texts() -> List<Text> {
  var all: List<Text> = [""], longest: List<Text> = [""]
  for _ in 0..9 {
    longest = longest.flat_map(text => ["D", "M", "Y", "/"].map(sign => text + sign))
    all += longest
  }

  all
}

test "a pattern has a day, a month or a year, each at most once" {
  expect short_texts().filter(text => is_pattern(text.char_list()) != is_pattern_by_hand(text))
    == []
}

test "a pattern has no other letters or digits, of any script" {
  expect not is_pattern(
    each("DD/MM/AAAA", "dd/MM", "DD de MM", "20YY", "YYYY年", "٢٠YY").char_list()
  )
  expect is_pattern(each("DD.MM.YYYY", " (YY) ", "MM·YY", "DD°").char_list())
}
