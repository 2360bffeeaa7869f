import ./by_hand
import ./form { Form }
import ./grid { Position }
import ./samples { box_item, changes, laid_out, one_page, printed }

fn days_in(year: Int, month: Int) -> Int {
  is_leap = year % 4 == 0 and year is not (1800 | 1900 | 2100)
  [0, 31, if is_leap { 29 } else { 28 }, 31, 30, 31, 30, 31, 31, 30, 31, 30, 31, 0][month]
}

test "every real date from 1800 to 2199 is accepted, and none beside them" {
  for year in 1799..=2200 {
    is_in_range = year is not (1799 | 2200)
    expect is_date("{year}") == is_in_range
    for month in 0..=13 {
      (typed, days) = ("{year}-{month.zero_pad(2)}", days_in(year, month))
      expect is_date(typed) == (is_in_range and days > 0)
      for day in 0..=32 {
        expect is_date("{typed}-{day.zero_pad(2)}") == (is_in_range and 1 <= day <= days)
      }
    }
  }
}

test "a date has just one spelling" {
  expect not is_date(each("", "90", "1990-3", "1990-3-7", "1990-03-", "19900307", "01990"))
  expect not is_date(each("07/03/1990", "1990/03/07", " 1990", "1990-03 ", "1990-03-07T00"))

  (letters, at) = ("1990-03-07".char_list(), each(0..10))
  for wrong in [
    ' ',
    '+',
    '/',
    '_',
    'O',
    '１',
    '٣',
    '‐',
    if letters[at] == '-' { '0' } else { '-' },
  ] {
    typed = letters[..at] + [wrong] + letters[at + 1..]
    for size in at + 1..=10 { expect not is_date(Text.from_chars(typed[..size])) }
  }
}

// Takes out each code once, and sees what's left.
fn is_pattern_by_hand(text: Str) -> Bool {
  var rest = copy text
  for code in ["DD", "MM", if text.contains("YYYY") { "YYYY" } else { "YY" }] {
    if rest.cut_text(code) is (before, some(after)) { rest = "{before}/{after}" }
  }

  rest != text and rest.replace("/", "") == ""
}

// Returns every text of up to 9 of D, M, Y and /.
fn short_texts() -> List<Text> {
  var all: List<Text> = [""], longest: List<Text> = [""]
  for _ in 0..9 {
    longest = longest.flat_map(text => ["D", "M", "Y", "/"].map(sign => text + sign))
    all += longest
  }

  all
}

test "a pattern has a day, a month or a year, each at most once" {
  expect short_texts().filter(text => is_pattern(text.char_list()) != is_pattern_by_hand(text))
    == []
}

test "a pattern has no other letters or digits, of any script" {
  expect not is_pattern(
    each("DD/MM/AAAA", "dd/MM", "DD de MM", "20YY", "YYYY年", "٢٠YY").char_list()
  )
  expect is_pattern(each("DD.MM.YYYY", " (YY) ", "MM·YY", "DD°").char_list())
}

test "every short pattern prints a date as it would be by hand" {
  for text in short_texts() {
    pattern = Pattern.of(text.char_list()) else continue
    for date in [Date("1987-03-25"), Date("2104-12"), Date("1876")] {
      expect Text.from_chars(formatted(date, pattern)) == by_hand.dated(date, text)
      expect left_out(date, pattern).map(unit => unit.name).join(",")
        == by_hand.left_out(date, text).join(",")
    }
  }
}

fn on_births(patterns: [Str]) -> Form {
  one_page(List.filled_by(patterns.size, index => {
    box_item(index + 1, "birth_date", "\"width\": 12, \"pattern\": \"{patterns[index]}\"")
  }))
}

test "each box prints the same date by its own pattern" {
  result =
    laid_out(on_births(["DD/MM/YYYY", "YYYY  MM  DD", "MMYY"]), `{"birth_date":"1990-03-07"}`)
  expect printed(result.pages[0]) == "07/03/1990\n1990  03  07\n0390"
  expect changes(result) == [
    `{"change":"formatted","from":"1990-03-07","to":"07/03/1990","left_out":[]}`,
    `{"change":"formatted","from":"1990-03-07","to":"1990  03  07","left_out":[]}`,
    `{"change":"formatted","from":"1990-03-07","to":"0390","left_out":["century","day"]}`,
  ]
}

test "what isn't known prints as 00, and isn't left out" {
  expect changes(laid_out(on_births(["DD/MM/YYYY", "YYYY"]), `{"birth_date":"1990"}`)) == [
    `{"change":"formatted","from":"1990","to":"00/00/1990","left_out":[]}`,
    `{"change":"formatted","from":"1990","to":"1990","left_out":[]}`,
  ]
  expect changes(laid_out(on_births(["MM/YYYY", "DD"]), `{"birth_date":"1990-03"}`)) == [
    `{"change":"formatted","from":"1990-03","to":"03/1990","left_out":[]}`,
    `{"change":"formatted","from":"1990-03","to":"00","left_out":["year","month"]}`,
  ]
}

test "a single date is printed in a box that's too small for its reference" {
  var paper_form = one_page([box_item(1, "birth_date", `"width": 2, "pattern": "DD"`)])
  paper_form.pages[0].items[0].label = "12A"
  result = laid_out(paper_form, `{"birth_date":"1990-03-07"}`)
  expect printed(result.pages[0]) == "07" and result.sheets.is_empty()
  expect laid_out(paper_form, `{}`).pages[0].runs == []
}

test "a shared box may break a date at the end of a line, but repeating rows keep it whole" {
  (column, trips) =
    (`"width": 12, "lines": 2, "pattern": "DD/MM/YYYY"`, `{"trips":["2020","2021"]}`)
  shared_box = box_item(1, "trips", column + `, "separator": "*"`)
  expect printed(laid_out(one_page([shared_box]), trips).pages[0]) == "00/00/2020*\n00/00/2021"
  (crowded, more) = (shared_box.replace("12", "16"), trips.replace(`"2021"`, `"2021","2022"`))
  expect printed(laid_out(one_page([crowded]), more).pages[0])
    == "00/00/2020*00/00\n/2021*00/00/2022"

  rows = `{"label": "1", "source": "trips", "place": {"rows": {`
    + `"at": [{"row": 1, "column": 1}, {"row": 3, "column": 1}], "columns": [{`
    + column
    + `}]}}}`
  expect printed(laid_out(one_page([rows]), trips).pages[0]) == "00/00/2020\n\n00/00/2021"
}

test "a record's date moves with it, and keeps its pattern" {
  item = samples.homes_item(reference_at: Position { row: 3, column: 1 })
  result = laid_out(one_page([item]), `
    {"homes": [{"street": "Calle 1", "since": "2015-06"},
      {"street": "Avenida Circunvalar", "since": "2018-01-31"}, {"street": "Calle 3", "since": "2021"}]}
    `)
  expect printed(result.pages[0]) == "CALLE 1    06/2015\n\n*2"
  expect printed(result.sheets[0]).lines()[4..] == [
    "*2 (PÁG. 1) #2",
    "  street: AVENIDA CIRCUNVALAR",
    "  since:  01/2018",
    "*2 (PÁG. 1) #3",
    "  street: CALLE 3",
    "  since:  00/2021",
  ]
  expect changes(result)
    .has(`{"change":"formatted","from":"2018-01-31","to":"01/2018","left_out":["day"]}`)
}

test "dates that share a box move before they'd be abbreviated" {
  var paper_form = one_page([box_item(1, "trips", `"width": 14, "pattern": "MM/YYYY"`)])
  paper_form.abbreviations["2020"] = "20"
  result = laid_out(paper_form, `{"trips":["2020-01","2020-02"]}`)
  expect printed(result.pages[0]) == "01/2020 *1"
  expect printed(result.sheets[0]).ends_with("#2\n  02/2020")
}

test "a pattern's other characters aren't put in capitals or tidied" {
  var paper_form = on_births([" ⓐYY "])
  paper_form.letters = paper_form.letters + "ⓐ"
  expect laid_out(paper_form, `{"birth_date":"1990"}`).pages[0].runs[0].text == " ⓐ90 "
}
