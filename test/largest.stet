// Runs the built server on the largest and costliest forms that its limits allow, and kills it to
// see that they're really on the disk.
import exec
import json
import settings
import web

const password = "a long password"
pub const story = "a_story_whose_name_is_32_letters"

// Starts the server, and waits until it says that it's ready.
pub fn start() -> exec.Child {
  program = settings.program("PROGRAM") else panic("PROGRAM isn't set")
  options = exec.Start {
    output: :pipe,
    error: :inherit,
    env: [
      exec.Variable { name: "ADMIN_NAME", value: "head" },
      exec.Variable { name: "ADMIN_PASSWORD", value: password },
    ],
    overrides: exec.any_environment(),
  }

  :started(server) = exec.start(program, options) else panic("the server didn't start")
  if Exec.stream(server, :output)?.next() is none { panic("the server didn't start") }
  server
}

fn call(api: web.Client, method: Str, path: Url, body: Str = "") -> json.Doc {
  began = Clock.monotonic()
  sent: web.Body = if body.is_empty() { :empty } else { :bytes("application/json", body) }
  reply = api.request(path, web.Request { method, body: sent, max_body: 1 << 30, timeout: 60s })
  took = Clock.monotonic() - began
  if took > 50ms {
    Console.print("{method}: sent {body.size} bytes, got {reply.body.size}, in {took}")
  }

  json.parse(reply.body)
}

pub fn list_of(count: Size, item: fn(Int) -> Text) -> Text {
  "[{List.filled_by(count, item).join(",")}]"
}

// Each of these takes four bytes.
fn han(index: Int) -> Char { Char.of(u32(0x20000 + index)) else panic("it's a character") }

// A form with the most replacements and abbreviations, and the smallest continuation sheets. Every
// run of up to 30 of the word "A" has an abbreviation.
fn form_with(items: Str) -> Text {
  replacements = List.filled_by(1_000, i => "\"{han(i)}\":\"ABAB\"").join(",")
  abbreviations = List
    .filled_by(1_000, i => {
      if i < 29 {
        "\"A{" A".repeat(i + 1)}\":\"B\""
      } else {
        "\"{"B".repeat(56)}{i.zero_pad(4)}\":\"B\""
      }
    })
    .join(",")

  `{"code":"L","title":"L","letters":"AB *0123456789","continuation":{"rows":10,"columns":50},`
    + "\"replacements\":\{{replacements}},\"abbreviations\":\{{abbreviations}},"
    + "\"pages\":[\{\"rows\":300,\"columns\":300,\"items\":{items}}]}"
}

pub fn story_item(index: Int) -> Text {
  box = json.object().put("row", 1 + index / 2).put("column", 1 + index % 2 * 10).put("width", 10)
  json.object()
    .put("label", "{index + 1}")
    .put("source", story)
    .object("place", json.object().object("box", box))
    .finish()
}

// 500 small boxes, which all ask for the same answer.
fn most_items() -> Text { list_of(500, story_item) }

// 25 lists of 200 rows each.
fn most_boxes() -> Text {
  list_of(25, i => {
    at = list_of(200, row => json.object().put("row", row + 1).put("column", 1 + i * 12).finish())
    "\{\"label\":\"{i}\",\"source\":\"list_{i}\",\"place\":\{\"rows\":\{\"at\":{at},\"columns\":[\{\"width\":12}]}}}"
  })
}

// It's tidied and has every replaced letter, and a line of a sheet takes only one of its words.
fn ragged_story() -> Text {
  List
    .filled_by(
      285,
      word => " " + Text.from_chars(List.filled_by(6, i => han((word * 6 + i) % 1_000))),
    )
    .join("")
}

const ragged_cells = 285 * 25 - 1

// A layout grows with its texts' bytes, and with how many runs, alterations and omissions it lists.
// An entry that leaves out 19 parts gives the most for its size, so those fill the application, and
// the rest of the form's items have the story.
const sparse_lists = 120

fn sparse_list(index: Int) -> Text { "sparse_{index.zero_pad(25)}" }

fn part(index: Int) -> Text {
  if index == 0 { "a" } else { index.zero_pad(32) }
}

fn widest(index: Int, letters: Size) -> Text { "{han(1_000 + index)}".repeat(letters) }

fn heaviest_item(index: Int) -> Text {
  (row, column) = (1 + index / 2, 1 + index % 2 * 40)
  at = "\"row\":{row},\"column\":{column}"
  (source, place) = if index < sparse_lists {
    columns =
      list_of(20, i => json.object().put("part", part(i)).put("across", i).put("width", 1).finish())
    (sparse_list(index), "\"rows\":\{\"at\":[\{{at}}],\"columns\":{columns}}")
  } else {
    ("{story}", "\"box\":\{{at},\"width\":20}")
  }

  "\{\"label\":\"{widest(index, 10)}\",\"source\":\"{source}\",\"place\":\{{place}},"
    + "\"reference_at\":\{\"row\":{row},\"column\":{column + 20}}}"
}

// The story then starts with a space, so it's respaced, which lists all of it twice more.
fn heaviest_replacement(index: Int) -> Text {
  if index == 0 { " {widest(0, 3)}" } else { widest(0, 4) }
}

// It has the sign that `ragged_pattern` needs, and the digits.
fn heaviest_form(items: Str) -> Text {
  replacements = List.filled_by(1_000, i => "\"{han(i)}\":\"{heaviest_replacement(i)}\"").join(",")
  continuation = json.object()
    .put("rows", 10)
    .put("columns", 50)
    .put("title", widest(0, 30))
    .put("marker", widest(0, 10))
    .put("page_word", widest(0, 10))

  "\{\"code\":\"{widest(0, 30)}\",\"title\":\"L\",\"letters\":\"B 0123456789{sign}{widest(0, 1)}\",\"capitals\":true,"
    + "\"continuation\":{continuation.finish()},\"replacements\":\{{replacements}},"
    + "\"pages\":[\{\"rows\":300,\"columns\":300,\"items\":{items}}]}"
}

fn try_heaviest(api: web.Client) {
  parts = List.filled_by(20, i => "\"{part(i)}\":\"text\"").join(",")
  entries = list_of(200, _ => `{"a":"b"}`)
  var answers = "\"{story}\":\"{ragged_story()}\""
  for i in 0..sparse_lists {
    _ = call(
      api,
      "PUT",
      "/fields/{sparse_list(i)}",
      "\{\"title\":\"A\",\"holds\":\{\"records\":\{{parts}}}}",
    )
    answers.add(",\"{sparse_list(i)}\":{entries}")
  }

  (application, form) =
    (enter(api, "5", answers), create(api, "/forms", heaviest_form(list_of(500, heaviest_item))))
  expect_printed(
    api,
    application,
    form,
    "sheets",
    (500 - sparse_lists) * (ragged_cells - 1) + sparse_lists * 199,
  )
}

// A date of 4 characters can print as 300, which makes the largest layout of all. One part of each
// record has a long name, so that its caption leaves little of a sheet's width.
const dated_lists = 5
const sign = "\u{1d100}"

fn dated_part(index: Int) -> Text {
  if index == 0 { story } else { "abcdefghijklmnopqrst"[index..index + 1] }
}

// It takes 38 lines of a sheet, and each sign takes four bytes.
fn ragged_pattern() -> Text { "{sign.repeat(7)} ".repeat(37) + "YY" }

fn dated_item(index: Int) -> Text {
  row = 1 + index * 21
  columns = list_of(20, i => {
    json.object()
      .put("part", dated_part(i))
      .put("down", i)
      .put("width", 300)
      .put("pattern", ragged_pattern())
      .finish()
  })

  "\{\"label\":\"{widest(index, 10)}\",\"source\":\"dated_{index.zero_pad(26)}\","
    + "\"place\":\{\"rows\":\{\"at\":[\{\"row\":{row},\"column\":1}],\"columns\":{columns}}},"
    + "\"reference_at\":\{\"row\":{row + 20},\"column\":1}}"
}

fn story_below_dates(index: Int) -> Text {
  (row, column) = (110 + index / 5, 1 + index % 5 * 40)
  box = json.object().put("row", row).put("column", column).put("width", 20)
  json.object()
    .put("label", widest(index, 10))
    .put("source", story)
    .object("place", json.object().object("box", box))
    .object("reference_at", json.object().put("row", row).put("column", column + 20))
    .finish()
}

fn try_dates(api: web.Client) {
  parts = List.filled_by(20, i => "\"{dated_part(i)}\":\"date\"").join(",")
  entries = list_of(200, _ => "\{{parts.replace(`"date"`, `"1990"`)}}")
  var answers = "\"{story}\":\"{ragged_story()}\""
  for i in 0..dated_lists {
    name = "dated_{i.zero_pad(26)}"
    _ = call(api, "PUT", "/fields/{name}", "\{\"title\":\"A\",\"holds\":\{\"records\":\{{parts}}}}")
    answers.add(",\"{name}\":{entries}")
  }

  items = list_of(500, i => if i < dated_lists { dated_item(i) } else { story_below_dates(i) })
  (application, form) = (enter(api, "7", answers), create(api, "/forms", heaviest_form(items)))
  dates = dated_lists * 199 * 20 * ragged_pattern().char_count()
  expect_printed(api, application, form, "sheets", (500 - dated_lists) * (ragged_cells - 1) + dates)
  try_filler(api, application)
}

// A filler has a run for each line of each box, so it adds most if the boxes are tall and thin. An
// item is on one page, so it takes 15 unanswered lists to come near the 5,000 boxes.
const tall_lists = 15
const tall_stories = 480

fn tall_list(index: Int) -> Text {
  at = list_of(
    if index == 0 { 11 } else { 15 },
    i => json.object().put("row", 1).put("column", 1 + i * 20).finish(),
  )
  columns = list_of(
    20,
    i => json.object()
      .put("part", part(i))
      .put("across", i)
      .put("width", 1)
      .put("lines", 299)
      .finish(),
  )
  "\{\"label\":\"{widest(500 + index, 10)}\",\"source\":\"{sparse_list(index)}\","
    + "\"place\":\{\"rows\":\{\"at\":{at},\"columns\":{columns}}},"
    + `"reference_at":{"row":300,"column":1}}`
}

fn tall_story(index: Int) -> Text {
  on_page = 1 + index % 240
  box = json.object().put("row", 1).put("column", on_page).put("width", 1).put("lines", 300)
  json.object()
    .put("label", widest(dated_lists + index, 10))
    .put("source", story)
    .object("place", json.object().object("box", box))
    .object("reference_at", json.object().put("row", on_page).put("column", 250))
    .finish()
}

// Has nearly all of the largest layout of dates, and nearly the most runs of filler too.
fn try_filler(api: web.Client, application: Str) {
  stories = List.filled_by(2, page => list_of(tall_stories / 2, i => tall_story(page * 240 + i)))
  pages = [list_of(dated_lists, dated_item)]
    + stories
    + List.filled_by(tall_lists, i => "[{tall_list(i)}]")
  items = pages.join(`},{"rows":300,"columns":300,"items":`)
  form = create(
    api,
    "/forms",
    heaviest_form(items).replace(`"pages"`, "\"filler\":\"{sign}\",\"pages\""),
  )

  cells = dated_lists * 20 * (300 - ragged_pattern().char_count())
    + tall_stories * 300
    + (tall_lists * 15 - 4) * 20 * 299
  expect_printed(api, application, form, "pages", cells, purpose: "filler")
}

// Each letter is sent as two escapes, which is the most bytes that it can take.
fn option(index: Int) -> Text { "\"{`\ud840\udc00`.repeat(59)}\\ud840\\udc{index.hex(2)}\"" }

// Defines the largest field, and then fills a form of 5,000 tick boxes. Each of its items has 9
// options and `other`.
fn try_choices(api: web.Client) {
  choice = "\{\"choice\":{list_of(100, option)}}"
  parts = List.filled_by(20, i => "\"{part(i)}\":{choice}").join(",")
  _ = call(
    api,
    "PUT",
    "/fields/most_options",
    "\{\"title\":\"A\",\"holds\":\{\"records\":\{{parts}}}}",
  )

  options = list_of(100, i => "\"{i}\"")
  var answers = List<Text>()
  for i in 0..500 {
    _ = call(
      api,
      "PUT",
      "/fields/c{i}",
      "\{\"title\":\"A\",\"holds\":\{\"list\":\{\"choice\":{options}}}}",
    )
    answers.push("\"c{i}\":{options}")
  }

  items = list_of(500, i => {
    cells = List.filled_by(
      11,
      at => json.object().put("row", 1 + i / 2).put("column", 1 + i % 2 * 20 + at).finish(),
    )
    at = List.filled_by(9, index => "\"{index}\":{cells[index]}").join(",")
    "\{\"label\":\"{i}\",\"source\":\"c{i}\",\"reference_at\":{cells[10]},"
      + "\"place\":\{\"ticks\":\{\"at\":\{{at}},\"other\":{cells[9]}}}}"
  })

  // Option 9 and the 90 of two digits move.
  (application, form) =
    (enter(api, "8", answers.join(",")), create(api, "/forms", form_with(items)))
  expect_printed(api, application, form, "sheets", 500 * (1 + 90 * 2))
}

pub fn define(api: web.Client, name: Str, holds: Str) {
  _ = call(api, "PUT", "/fields/{name}", "\{\"title\":\"A\",\"holds\":{holds}}")
}

pub fn create(api: web.Client, path: Url, body: Str) -> Text {
  call(api, "POST", path, body).at("id").text()
}

pub fn enter(api: web.Client, file_number: Str, answers: Str) -> Text {
  create(api, "/applications", "\{\"file_number\":\"{file_number}\",\"answers\":\{{answers}}}")
}

pub fn expect_printed(
  api: web.Client,
  application: Str,
  form: Str,
  papers: Str,
  characters: Int,
  purpose: Str = "answer",
) {
  layout = call(api, "GET", "/applications/{application}/forms/{form}")
  var printed = 0
  for paper in layout.at(papers).items() {
    for run in paper.at("runs").items() {
      if run.at("purpose").text() == purpose { printed += run.at("text").text().char_count() }
    }
  }

  if printed != characters {
    panic("{printed} characters were printed, and not {characters}")
  }
}

// Signs in to a server that has started, and defines the story's field.
pub fn open_office() -> web.Client {
  url = settings.url("URL") else panic("URL isn't set")
  var api = web.Client { site: web.site(url) }
  login = json.object().put("name", "head").put("password", password).finish()
  api.auth = web.bearer_from_secret(call(api, "POST", "/login", login).at("token").text(), url)
  _ = call(api, "PUT", "/fields/{story}", `{"title":"A","holds":{"one":"text"}}`)
  api
}

fn main() {
  var server = start()
  api = open_office()
  for i in 0..25 {
    _ = call(api, "PUT", "/fields/list_{i}", `{"title":"A","holds":{"list":"text"}}`)
  }

  items = create(api, "/forms", form_with(most_items()))
  boxes = create(api, "/forms", form_with(most_boxes()))
  replaced =
    enter(api, "1", "\"{story}\":\"{Text.from_chars(List.filled_by(2_000, i => han(i % 1_000)))}\"")
  ragged = enter(api, "4", "\"{story}\":\"{ragged_story()}\"")
  wordy = enter(api, "2", "\"{story}\":\"{"A ".repeat(999)}AB\"")
  entries = list_of(200, _ => "\"{"A ".repeat(23)}A\"")
  lists = enter(api, "3", List.filled_by(25, i => "\"list_{i}\":{entries}").join(","))

  _ = exec.stop(server, :kill, 0s)
  server = start()
  expect_printed(api, lists, boxes, "pages", 5_000)
  expect_printed(api, replaced, items, "sheets", 500 * 8_000)
  expect_printed(api, ragged, items, "sheets", 500 * ragged_cells)
  expect_printed(api, wordy, items, "sheets", 500 * 2_000)
  try_heaviest(api)
  try_dates(api)
  try_choices(api)

  if exec.stop(server, :term, 10s) is not :exited(0) { panic("the server didn't stop cleanly") }
}
