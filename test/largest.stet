// Runs the built server on the largest and costliest forms that its limits allow, and kills it to
// see that they're really on the disk.
import exec
import json
import ./support/office { Office, sign_in, start_server, stop_server }
import ./support/requests { list_of, story, story_item }

// Each of these takes four bytes.
fn han(index: Int) -> Char { Char.of(u32(0x20000 + index)) else panic("it's a character") }

// A form with the most replacements and abbreviations, and the smallest continuation sheets. Every
// run of up to 30 of the word "A" has an abbreviation.
fn form_with(items: Str) -> Text {
  replacements = List.filled_by(1_000, i => "\"{han(i)}\":\"ABAB\"").join(",")
  abbreviations = List
    .filled_by(1_000, i => {
      if i < 29 {
        "\"A{" A".repeat(i + 1)}\":\"B\""
      } else {
        "\"{"B".repeat(56)}{i.zero_pad(4)}\":\"B\""
      }
    })
    .join(",")

  `{"code":"L","title":"L","letters":"AB *0123456789","continuation":{"rows":10,"columns":50},`
    + "\"replacements\":\{{replacements}},\"abbreviations\":\{{abbreviations}},"
    + "\"pages\":[\{\"rows\":300,\"columns\":300,\"items\":{items}}]}"
}

// 500 small boxes, which all ask for the same answer.
fn most_items() -> Text { list_of(500, story_item) }

// 25 lists of 200 rows each.
fn most_boxes() -> Text {
  list_of(25, i => {
    at = list_of(200, row => json.object().put("row", row + 1).put("column", 1 + i * 12).finish())
    "\{\"label\":\"{i}\",\"source\":\"list_{i}\",\"place\":\{\"rows\":\{\"at\":{at},\"columns\":[\{\"width\":12}]}}}"
  })
}

// It's tidied and has every replaced letter, and a line of a sheet takes only one of its words.
fn ragged_story() -> Text {
  List
    .filled_by(
      285,
      word => " " + Text.from_chars(List.filled_by(6, i => han((word * 6 + i) % 1_000))),
    )
    .join("")
}

const ragged_cells = 285 * 25 - 1

// A layout grows with its texts' bytes, and with how many runs, alterations and omissions it lists.
// An entry that leaves out 19 parts gives the most for its size, so those fill the application, and
// the rest of the form's items have the story.
const sparse_lists = 120

fn sparse_list(index: Int) -> Text { "sparse_{index.zero_pad(25)}" }

fn part(index: Int) -> Text {
  if index == 0 { "a" } else { index.zero_pad(32) }
}

fn widest(index: Int, letters: Size) -> Text { "{han(1_000 + index)}".repeat(letters) }

fn heaviest_item(index: Int) -> Text {
  (row, column) = (1 + index / 2, 1 + index % 2 * 40)
  at = "\"row\":{row},\"column\":{column}"
  (source, place) = if index < sparse_lists {
    columns =
      list_of(20, i => json.object().put("part", part(i)).put("across", i).put("width", 1).finish())
    (sparse_list(index), "\"rows\":\{\"at\":[\{{at}}],\"columns\":{columns}}")
  } else {
    ("{story}", "\"box\":\{{at},\"width\":20}")
  }

  "\{\"label\":\"{widest(index, 10)}\",\"source\":\"{source}\",\"place\":\{{place}},"
    + "\"reference_at\":\{\"row\":{row},\"column\":{column + 20}}}"
}

// The story then starts with a space, so it's respaced, which lists all of it twice more.
fn heaviest_replacement(index: Int) -> Text {
  if index == 0 { " {widest(0, 3)}" } else { widest(0, 4) }
}

// It has the sign that `ragged_pattern` needs, and the digits.
fn heaviest_form(items: Str) -> Text {
  replacements = List.filled_by(1_000, i => "\"{han(i)}\":\"{heaviest_replacement(i)}\"").join(",")
  continuation = json.object()
    .put("rows", 10)
    .put("columns", 50)
    .put("title", widest(0, 30))
    .put("marker", widest(0, 10))
    .put("page_word", widest(0, 10))

  "\{\"code\":\"{widest(0, 30)}\",\"title\":\"L\",\"letters\":\"B 0123456789{sign}{widest(0, 1)}\",\"capitals\":true,"
    + "\"continuation\":{continuation.finish()},\"replacements\":\{{replacements}},"
    + "\"pages\":[\{\"rows\":300,\"columns\":300,\"items\":{items}}]}"
}

fn try_heaviest(office: Office) {
  parts = List.filled_by(20, i => "\"{part(i)}\":\"text\"").join(",")
  entries = list_of(200, _ => `{"a":"b"}`)
  var answers = "\"{story}\":\"{ragged_story()}\""
  for i in 0..sparse_lists {
    office.define("{sparse_list(i)}", "\{\"records\":\{{parts}}}")
    answers.add(",\"{sparse_list(i)}\":{entries}")
  }

  (application, form) =
    (enter(office, "5", answers), office.add_form(heaviest_form(list_of(500, heaviest_item))))
  office.expect_printed(
    application,
    form,
    "sheets",
    (500 - sparse_lists) * (ragged_cells - 1) + sparse_lists * 199,
  )
}

// A date of 4 characters can print as 300, which makes the largest layout of all. One part of each
// record has a long name, so that its caption leaves little of a sheet's width.
const dated_lists = 5
const sign = "\u{1d100}"

fn dated_part(index: Int) -> Text {
  if index == 0 { story } else { "abcdefghijklmnopqrst"[index..index + 1] }
}

// It takes 38 lines of a sheet, and each sign takes four bytes.
fn ragged_pattern() -> Text { "{sign.repeat(7)} ".repeat(37) + "YY" }

fn dated_item(index: Int) -> Text {
  row = 1 + index * 21
  columns = list_of(20, i => {
    json.object()
      .put("part", dated_part(i))
      .put("down", i)
      .put("width", 300)
      .put("pattern", ragged_pattern())
      .finish()
  })

  "\{\"label\":\"{widest(index, 10)}\",\"source\":\"dated_{index.zero_pad(26)}\","
    + "\"place\":\{\"rows\":\{\"at\":[\{\"row\":{row},\"column\":1}],\"columns\":{columns}}},"
    + "\"reference_at\":\{\"row\":{row + 20},\"column\":1}}"
}

fn story_below_dates(index: Int) -> Text {
  (row, column) = (110 + index / 5, 1 + index % 5 * 40)
  box = json.object().put("row", row).put("column", column).put("width", 20)
  json.object()
    .put("label", widest(index, 10))
    .put("source", story)
    .object("place", json.object().object("box", box))
    .object("reference_at", json.object().put("row", row).put("column", column + 20))
    .finish()
}

fn try_dates(office: Office) {
  parts = List.filled_by(20, i => "\"{dated_part(i)}\":\"date\"").join(",")
  entries = list_of(200, _ => "\{{parts.replace(`"date"`, `"1990"`)}}")
  var answers = "\"{story}\":\"{ragged_story()}\""
  for i in 0..dated_lists {
    name = "dated_{i.zero_pad(26)}"
    office.define("{name}", "\{\"records\":\{{parts}}}")
    answers.add(",\"{name}\":{entries}")
  }

  items = list_of(500, i => if i < dated_lists { dated_item(i) } else { story_below_dates(i) })
  (application, form) = (enter(office, "7", answers), office.add_form(heaviest_form(items)))
  dates = dated_lists * 199 * 20 * ragged_pattern().char_count()
  office.expect_printed(
    application,
    form,
    "sheets",
    (500 - dated_lists) * (ragged_cells - 1) + dates,
  )
  try_filler(office, application)
}

// A filler has a run for each line of each box, so it adds most if the boxes are tall and thin. An
// item is on one page, so it takes 15 unanswered lists to come near the 5,000 boxes.
const tall_lists = 15
const tall_stories = 480

fn tall_list(index: Int) -> Text {
  at = list_of(
    if index == 0 { 11 } else { 15 },
    i => json.object().put("row", 1).put("column", 1 + i * 20).finish(),
  )
  columns = list_of(
    20,
    i => json.object()
      .put("part", part(i))
      .put("across", i)
      .put("width", 1)
      .put("lines", 299)
      .finish(),
  )
  "\{\"label\":\"{widest(500 + index, 10)}\",\"source\":\"{sparse_list(index)}\","
    + "\"place\":\{\"rows\":\{\"at\":{at},\"columns\":{columns}}},"
    + `"reference_at":{"row":300,"column":1}}`
}

fn tall_story(index: Int) -> Text {
  on_page = 1 + index % 240
  box = json.object().put("row", 1).put("column", on_page).put("width", 1).put("lines", 300)
  json.object()
    .put("label", widest(dated_lists + index, 10))
    .put("source", story)
    .object("place", json.object().object("box", box))
    .object("reference_at", json.object().put("row", on_page).put("column", 250))
    .finish()
}

// Has nearly all of the largest layout of dates, and nearly the most runs of filler too.
fn try_filler(office: Office, application: Str) {
  stories = List.filled_by(2, page => list_of(tall_stories / 2, i => tall_story(page * 240 + i)))
  pages = [list_of(dated_lists, dated_item)]
    + stories
    + List.filled_by(tall_lists, i => "[{tall_list(i)}]")
  items = pages.join(`},{"rows":300,"columns":300,"items":`)
  form = office.add_form(heaviest_form(items).replace(`"pages"`, "\"filler\":\"{sign}\",\"pages\""))

  cells = dated_lists * 20 * (300 - ragged_pattern().char_count())
    + tall_stories * 300
    + (tall_lists * 15 - 4) * 20 * 299
  office.expect_printed(application, form, "pages", cells, purpose: "filler")
}

// Each letter is sent as two escapes, which is the most bytes that it can take.
fn option(index: Int) -> Text { "\"{`\ud840\udc00`.repeat(59)}\\ud840\\udc{index.hex(2)}\"" }

// Defines the largest field, and then fills a form of 5,000 tick boxes. Each of its items has 9
// options and `other`.
fn try_choices(office: Office) {
  choice = "\{\"choice\":{list_of(100, option)}}"
  parts = List.filled_by(20, i => "\"{part(i)}\":{choice}").join(",")
  office.define("most_options", "\{\"records\":\{{parts}}}")

  options = list_of(100, i => "\"{i}\"")
  var answers = List<Text>()
  for i in 0..500 {
    office.define("c{i}", "\{\"list\":\{\"choice\":{options}}}")
    answers.push("\"c{i}\":{options}")
  }

  items = list_of(500, i => {
    cells = List.filled_by(
      11,
      at => json.object().put("row", 1 + i / 2).put("column", 1 + i % 2 * 20 + at).finish(),
    )
    at = List.filled_by(9, index => "\"{index}\":{cells[index]}").join(",")
    "\{\"label\":\"{i}\",\"source\":\"c{i}\",\"reference_at\":{cells[10]},"
      + "\"place\":\{\"ticks\":\{\"at\":\{{at}},\"other\":{cells[9]}}}}"
  })

  // Option 9 and the 90 of two digits move.
  (application, form) = (enter(office, "8", answers.join(",")), office.add_form(form_with(items)))
  office.expect_printed(application, form, "sheets", 500 * (1 + 90 * 2))
}

fn enter(office: Office, file_number: Str, members: Str) -> Text {
  office.enter(file_number, "\{{members}}")
}

fn main() {
  var server = start_server()
  office = sign_in()
  office.define(story, `{"one":"text"}`)
  for i in 0..25 { office.define("list_{i}", `{"list":"text"}`) }

  items = office.add_form(form_with(most_items()))
  boxes = office.add_form(form_with(most_boxes()))
  replaced = enter(
    office,
    "1",
    "\"{story}\":\"{Text.from_chars(List.filled_by(2_000, i => han(i % 1_000)))}\"",
  )
  ragged = enter(office, "4", "\"{story}\":\"{ragged_story()}\"")
  wordy = enter(office, "2", "\"{story}\":\"{"A ".repeat(999)}AB\"")
  entries = list_of(200, _ => "\"{"A ".repeat(23)}A\"")
  lists = enter(office, "3", List.filled_by(25, i => "\"list_{i}\":{entries}").join(","))

  _ = exec.stop(server, :kill, 0s)
  server = start_server()
  office.expect_printed(lists, boxes, "pages", 5_000)
  office.expect_printed(replaced, items, "sheets", 500 * 8_000)
  office.expect_printed(ragged, items, "sheets", 500 * ragged_cells)
  office.expect_printed(wordy, items, "sheets", 500 * 2_000)
  try_heaviest(office)
  try_dates(office)
  try_choices(office)

  stop_server(server)
}
