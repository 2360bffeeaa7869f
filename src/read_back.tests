// Lays out generated applications on generated forms, and reads the paper back as an officer would.
// The expected spellings are written out here, and nothing of the code's is used to work them out.
import json
import ./application { Application }
import ./form { Box, Column, Form, Item, Page, Place, Rows }
import ./grid { Position }
import ./layout { Layout }
import ./paper { Run }
import ./question { Origin }
import ./replay { changes_of, replayed }
import ./samples

table Word   | typed: Str               | full: Str {
  letter     | "A"                      | "A"
  accented   | "Mun\u{303}oz"           | "MUNOZ"
  widening   | "Weiß"                   | "WEISS"
  narrowing  | " 1.234 "                | "1234"
  given_name | "María"                  | "MARIA"
  avenue     | "avenida"                | "AVENIDA"
  phrase     | "Estados  Unidos"        | "ESTADOS UNIDOS"
  long       | "Avenidaparangaricutirí" | "AVENIDAPARANGARICUTIRI"
}

const approved: List<(Text, Text)> = [
  ("AVENIDA", "AV."),
  ("ESTADOS UNIDOS", "EEUU"),
  ("MARÍA", "MA."),
]

type Words = List<Word> where 1 <= it.size <= 40
type Entries = List<Words> where it.size <= 8
type Width = Int where 2 <= it <= 30
type Few = Int where 1 <= it <= 3

table Source  | is_text: Bool | is_list: Bool {
  given_names | false         | false
  passport    | false         | false
  job         | true          | false
  surnames    | false         | true
  countries   | true          | true
  addresses   | true          | true
}

// A form of one item, and its answers.
data Case {
  source: Source,
  width: Width,
  lines: Few,
  rows: Few?,  // A plain list shares one box if this is none.
  has_margin: Bool,
  first: Words,
  others: Entries,
}

fn Case.entries(self) -> List<Words> {
  if @source.is_list { [@first] + @others } else { [@first] }
}

fn Case.row_count(self) -> Few? {
  if @source is :addresses { @rows else 1 } else if @source.is_list { @rows } else { none }
}

// An address has the same words for its street, which is text, and for its host, which is a name.
fn Case.parts(self) -> List<Text?> {
  if @source is :addresses { ["street", "host"] } else { [none] }
}

// The host's box is twice as wide, so that it doesn't move every street that could be abbreviated.
fn Case.width_of(self, part: Text?) -> Int {
  if part == "host" { 2 * @width } else { @width }
}

fn Case.offset_of(self, part: Text?) -> Int {
  if part == "host" { @width } else { 0 }
}

fn Case.form(self) -> Form {
  place: Place = if @row_count() is some(count) {
    :rows(Rows {
      at: List.filled_by(count, row => Position { row: 1 + row * @lines, column: 1 }),
      columns: @parts().map(part => Column {
        part: if part is some(name) { name } else { none },
        across: @offset_of(part),
        width: @width_of(part),
        lines: @lines,
      }),
    })
  } else {
    :box(Box { row: 1, column: 1, width: @width, lines: @lines, separator: "-" })
  }

  reference_at = if @has_margin { some(Position { row: 10, column: 1 }) } else { none }
  item = Item { label: "7", source: @source.name, place, reference_at }
  Form { ..samples.form(), pages: [Page { rows: 10, columns: 90, items: [item] }] }
}

fn typed(words: Words) -> Text { words.map(word => word.typed).join(" ") }

// Only a text keeps the digits apart.
fn full(words: Words, is_text: Bool) -> Text {
  words.map(word => if word is :narrowing and is_text { "1 234" } else { word.full }).join(" ")
}

fn Case.application(self) -> Application {
  entries = @entries().map(words => {
    text = typed(words)
    if @source is :addresses {
      json.object().put("street", text).put("host", text).finish()
    } else {
      json.quote(text)
    }
  })

  answer = if @source.is_list { "[{entries.join(",")}]" } else { entries[0] }
  samples.application("\{\"{@source.name}\":{answer}}")
}

fn text_of(runs: [Run], origin: Origin) -> Text {
  runs.filter(run => run.purpose is :answer and run.of == origin).map(run => run.text).join("")
}

fn check_entry(case: Case, index: Int, result: Layout) {
  (words, is_shared) = (case.entries()[index], case.row_count() is none)
  (on_page, on_sheets) = (result.pages[0].runs, result.sheets.flat_map(sheet => sheet.runs))
  entry = Origin {
    item: "7",
    source: case.source.name,
    entry: if case.source.is_list { index + 1 } else { none },
  }

  sheet = result.sheets.first_where(each => each.runs.any(run => run.of == entry))?.number
  moves = changes_of(result, entry)
    .filter_map(change => if change is :moved(to) { some(to.sheet) } else { none })
  expect moves.size <= 1 and moves.first() == sheet

  for part in case.parts() {
    (origin, is_text) = (Origin { ..entry, part }, case.source.is_text and part != "host")
    (here, there) = (text_of(on_page, origin), text_of(on_sheets, origin))
    if sheet is none {
      expect there == ""
    } else {
      expect here == "" and there == full(words, is_text)
    }

    expect replayed(
      typed(words),
      changes_of(result, origin),
      (from, to) => approved.has((from, to)),
    ) == here + there

    needed = if is_shared {
      case.entries().map(each => full(each, is_text)).join("-").size
    } else {
      full(words, is_text).size
    }

    if needed <= case.width_of(part) * case.lines or not is_text {
      expect here + there == full(words, is_text)
    }

    // What's on the page is inside its own box.
    (top, left) = (1 + if is_shared { 0 } else { index * case.lines }, 1 + case.offset_of(part))
    for run in on_page.filter(each => each.purpose is :answer and each.of == origin) {
      expect case.row_count() is not some(count) or index < count
      expect top <= run.row < top + case.lines
      expect left <= run.column and run.column + run.text.size <= left + case.width_of(part)
    }
  }
}

test "the paper and the list of alterations account for every answer" (case: Case) {
  paper_form = case.form()
  result = samples.checked_layout(paper_form, case.application())
  for paper in result.pages + result.sheets { _ = samples.printed(paper) }
  for index in 0..case.entries().size { check_entry(case, index, result) }

  on_page = result.pages[0].runs
  expect on_page.all(
    run => run.text.chars.all(letter => paper_form.letters.char_list().has(letter))
  )
  references = on_page.filter(run => run.purpose is :reference).map(run => run.text).join("")
  expect references.starts_with("*7") == (result.sheets.size > 0)
  expect result.sheets.all(sheet => samples.printed(sheet).lines()[4].starts_with("*7 (PÁG. 1)"))
}
