// Runs the built server on the largest forms and layouts that its limits allow, and kills it to see
// that they're really on the disk.
import exec
import json
import ./support/office { Office, sign_in, start_server, stop_server }
import ./support/requests {
  box, item, list_of, max_answer_size, max_boxes, max_cells, max_entries, max_items, max_options,
  max_parts, most_rows, object_of, object_with, page, Position, rows, story, story_item,
}

const max_replacements = 1_000
const max_abbreviations = 1_000
const replacement_size = 4

// Each of these takes four bytes. The forms replace the first `max_replacements` of them.
fn han(index: Int) -> Char { Char.of(u32(0x20000 + index)) else panic("it's a character") }

// Returns a text of four-byte letters that aren't replaced.
fn widest(index: Int, letters: Size) -> Text { "{han(max_replacements + index)}".repeat(letters) }

fn replaced_letters(first: Int, count: Size) -> Text {
  Text.from_chars(List.filled_by(count, i => han((first + i) % max_replacements)))
}

fn replacements(replacement_for: fn(Int) -> Text) -> Text {
  object_of(List.filled_by(max_replacements, i => ("{han(i)}", json.quote(replacement_for(i)))))
}

// Every part but the first has the longest name.
fn part(index: Int) -> Text {
  if index == 0 { "a" } else { index.zero_pad(32) }
}

// Returns an object with the most parts, which each have this value.
fn each_part(name_for: fn(Int) -> Text, value: Str) -> Text {
  object_of(List.filled_by(max_parts, i => (name_for(i), copy value)))
}

// The ragged story is tidied and has every replaced letter. Once they're replaced, a word takes 24
// cells, so a line of the narrowest sheet has only one. A space comes before each.
const ragged_word_size = 6
const ragged_words = max_answer_size / (1 + ragged_word_size)

// Tidying takes away the first space.
const ragged_cells = ragged_words * (1 + ragged_word_size * replacement_size) - 1

fn ragged_story() -> Text {
  words = List.filled_by(
    ragged_words,
    i => " " + replaced_letters(i * ragged_word_size, ragged_word_size),
  )
  json.quote(words.join(""))
}

// A form with the most replacements and abbreviations, and the smallest continuation sheets. Each
// run of 2 to 30 of the word "A" has an abbreviation, and the longest phrases make up the rest.
fn fullest_form(items: Str) -> Text {
  runs = List.filled_by(29, i => "A{" A".repeat(i + 1)}")
  phrases =
    List.filled_by(max_abbreviations, i => runs.get(i) else i.zero_pad(4).pad_start(60, 'B'))
  json.object()
    .put("code", "L")
    .put("title", "L")
    .put("letters", "AB *0123456789")
    .raw("continuation", `{"rows":10,"columns":50}`)
    .raw("replacements", replacements(_ => "ABAB"))
    .put("abbreviations", Map.of(phrases, phrase => (phrase, "B")))
    .raw_list("pages", [page(items)])
    .finish()
}

// An application, a form, and how many characters of answers its "pages" or its "sheets" have.
data Stored { application: Text, form: Text, papers: Text, characters: Int }

// Every item asks for the same story, which is too long for its box.
fn store_most_items(office: Office) -> List<Stored> {
  office.define(story, `{"one":"text"}`)
  form = office.add_form(fullest_form(list_of(max_items, story_item)))
  stories: List<(Text, Int)> = [
    (json.quote(replaced_letters(0, max_answer_size)), max_answer_size * replacement_size),
    (ragged_story(), ragged_cells),
    (json.quote("A ".repeat(max_answer_size / 2 - 1) + "AB"), max_answer_size),
  ]

  List.filled_by(stories.size, i => Stored {
    application: office.enter("story-{i}", object_with(story, stories[i].0)),
    form,
    papers: "sheets",
    characters: max_items * stories[i].1,
  })
}

// Each box has an entry of 24 words, which is abbreviated to one letter. Together they nearly fill
// an application.
fn store_most_boxes(office: Office) -> Stored {
  lists = max_boxes / max_entries
  for i in 0..lists { office.define("list_{i}", `{"list":"text"}`) }

  items = list_of(lists, i => item("{i}", "list_{i}", most_rows(1 + i * 12, `[{"width":12}]`)))
  entries = list_of(max_entries, _ => json.quote(List.filled(24, "A").join(" ")))
  Stored {
    application: office.enter(
      "lists",
      object_of(List.filled_by(lists, i => ("list_{i}", entries))),
    ),
    form: office.add_form(fullest_form(items)),
    papers: "pages",
    characters: max_boxes,
  }
}

// A symbol of four bytes, for dates' patterns and for the filler.
const sign = "\u{1d100}"

// A form that prints everything in four-byte letters, on the smallest continuation sheets. The
// story's first letter is replaced by a space and three letters. So the story is respaced, which
// lists all of it twice more.
fn widest_form(pages: [Text], filler: Text? = none) -> Text {
  continuation = json.object()
    .put("rows", 10)
    .put("columns", 50)
    .put("title", widest(0, 30))
    .put("marker", widest(0, 10))
    .put("page_word", widest(0, 10))

  json.object()
    .put("code", widest(0, 30))
    .put("title", "L")
    .put("letters", "B 0123456789{sign}{widest(0, 1)}")
    .put("capitals", true)
    .object("continuation", continuation)
    .raw("replacements", replacements(i => if i == 0 { " {widest(0, 3)}" } else { widest(0, 4) }))
    .put("filler", filler)
    .raw_list("pages", pages)
    .finish()
}

// Respacing takes away that first space.
const respaced_cells = ragged_cells - 1

fn widest_label(index: Int) -> Text { widest(index, 10) }

// An item on the widest form takes 40 cells of a row: 20 for its place, and 20 for its reference.
fn slim_item(index: Int, source: Str, place: Str, at: Position) -> Text {
  item(widest_label(index), source, place, reference_at: Position { ..at, column: at.column + 20 })
}

// A column of one cell's width for each part.
fn thin_columns(lines: Int) -> Text {
  list_of(max_parts, i => {
    json.object().put("part", part(i)).put("across", i).put("width", 1).put("lines", lines).finish()
  })
}

// The lists below have one row each, so all their entries move but the first.
const moving_entries = max_entries - 1

// A layout grows with its texts' bytes, and with how many runs, alterations and omissions it lists.
// A record with one letter in one part gives the most omissions for its size, and this many
// lists of them nearly fill an application.
const sparse_lists = 120

fn sparse_list(index: Int) -> Text { "sparse_{index.zero_pad(25)}" }

// The largest layout that has no dates. The items that aren't for lists ask for the story.
fn try_sparse_records(office: Office) {
  office.define(story, `{"one":"text"}`)
  var answers: List<(Text, Text)> = [(story, ragged_story())]
  for i in 0..sparse_lists {
    office.define(sparse_list(i), object_with("records", each_part(part, `"text"`)))
    answers.push((sparse_list(i), list_of(max_entries, _ => `{"a":"b"}`)))
  }

  items = list_of(max_items, i => {
    at = Position { row: 1 + i / 2, column: 1 + i % 2 * 40 }
    if i < sparse_lists {
      slim_item(i, sparse_list(i), rows([at], thin_columns(lines: 1)), at)
    } else {
      slim_item(i, story, box(at, 20), at)
    }
  })

  application = office.enter("sparse", object_of(answers))
  characters = (max_items - sparse_lists) * respaced_cells + sparse_lists * moving_entries
  office.expect_printed(
    application,
    office.add_form(widest_form([page(items)])),
    "sheets",
    characters,
  )
}

// A date of 4 characters can print as nearly 300, which makes the largest layout of all. An
// application has room for this many lists of records that are all dates.
const dated_lists = 5

fn dated_list(index: Int) -> Text { "dated_{index.zero_pad(26)}" }

// One part has a long name, so that its caption leaves little of a sheet's width.
fn dated_part(index: Int) -> Text {
  if index == 0 { story } else { "abcdefghijklmnopqrst"[index..index + 1] }
}

// It nearly fills a row of the page. Beside that caption, each of its 38 words takes a line.
fn ragged_pattern() -> Text { "{sign.repeat(7)} ".repeat(37) + "YY" }

// A list's one record takes a row for each part, and its reference takes another.
const dated_item_height = max_parts + 1

fn dated_item(index: Int) -> Text {
  at = Position { row: 1 + index * dated_item_height, column: 1 }
  columns = list_of(max_parts, i => {
    json.object()
      .put("part", dated_part(i))
      .put("down", i)
      .put("width", max_cells)
      .put("pattern", ragged_pattern())
      .finish()
  })

  reference_at = Position { ..at, row: at.row + max_parts }
  item(widest_label(index), dated_list(index), rows([at], columns), reference_at)
}

// Defines the story and the lists of dates, and returns an application that answers them.
fn enter_dates(office: Office) -> Text {
  office.define(story, `{"one":"text"}`)
  var answers: List<(Text, Text)> = [(story, ragged_story())]
  for i in 0..dated_lists {
    office.define(dated_list(i), object_with("records", each_part(dated_part, `"date"`)))
    answers.push((dated_list(i), list_of(max_entries, _ => each_part(dated_part, `"1990"`))))
  }

  office.enter("dates", object_of(answers))
}

// Below the dates, the rest of the items ask for the story.
fn try_dates(office: Office, dates: Str) {
  items = list_of(max_items, i => {
    if i < dated_lists { return dated_item(i) }
    at = Position { row: dated_lists * dated_item_height + i / 5, column: 1 + i % 5 * 40 }
    slim_item(i, story, box(at, 20), at)
  })

  characters = (max_items - dated_lists) * respaced_cells
    + dated_lists * moving_entries * max_parts * ragged_pattern().char_count()
  office.expect_printed(dates, office.add_form(widest_form([page(items)])), "sheets", characters)
}

// A filler has a run for each line of each box, so it adds most if the boxes are tall and thin. An
// item is on one page, so it takes 15 unanswered lists to reach the most boxes. The items that are
// left ask for the story, and the lists' rows have the boxes that are left.
const tall_lists = 15
const tall_stories = max_items - dated_lists - tall_lists
const tall_rows = (max_boxes - dated_lists * max_parts - tall_stories) / max_parts
const tall_rows_per_page = max_cells / max_parts
const tall_stories_per_page = tall_stories / 2

// A list's boxes leave the page's last row for its reference.
const tall_row_lines = max_cells - 1

fn tall_list(index: Int) -> Text { "tall_{index.zero_pad(27)}" }

// Each list's rows fill its page, but the last list has only those that are left.
fn tall_list_item(index: Int) -> Text {
  count = min(tall_rows - index * tall_rows_per_page, tall_rows_per_page)
  at = List.filled_by(count, i => Position { row: 1, column: 1 + i * max_parts })
  label = widest_label(dated_lists + tall_stories + index)
  place = rows(at, thin_columns(tall_row_lines))
  item(label, tall_list(index), place, reference_at: Position { row: max_cells, column: 1 })
}

// The boxes are side by side, with their references to the right of them all.
fn tall_story_item(index: Int) -> Text {
  on_page = 1 + index % tall_stories_per_page
  place = box(Position { row: 1, column: on_page }, width: 1, lines: max_cells)
  reference_at = Position { row: on_page, column: tall_stories_per_page + 1 }
  item(widest_label(dated_lists + index), story, place, reference_at)
}

// Has nearly all of the largest layout of dates, and nearly the most runs of filler too.
fn try_filler(office: Office, dates: Str) {
  var pages: List<Text> = [page(list_of(dated_lists, dated_item))]
  for first in 0..tall_stories by tall_stories_per_page {
    pages.push(page(list_of(tall_stories_per_page, i => tall_story_item(first + i))))
  }

  for i in 0..tall_lists {
    office.define(tall_list(i), object_with("records", each_part(part, `"text"`)))
    pages.push(page("[{tall_list_item(i)}]"))
  }

  cells = dated_lists * max_parts * (max_cells - ragged_pattern().char_count())
    + tall_stories * max_cells
    + tall_rows * max_parts * tall_row_lines
  form = office.add_form(widest_form(pages, filler: sign))
  office.expect_printed(dates, form, "pages", cells, purpose: "filler")
}

// Each of its 60 letters is sent as two escapes, which is the most bytes that one can take.
fn longest_option(index: Int) -> Text {
  "\"{`\ud840\udc00`.repeat(59)}\\ud840\\udc{index.hex(2)}\""
}

fn try_largest_field(office: Office) {
  choice = object_with("choice", list_of(max_options, longest_option))
  office.define("most_options", object_with("records", each_part(part, choice)))
}

// The most items have the most boxes if each has this many tick boxes, and one for `other`.
const ticked_options = max_boxes / max_items - 1

// Two items share a row. After an item's own tick boxes come `other` and its reference.
fn ticked_item(index: Int) -> Text {
  cells = List.filled_by(ticked_options + 2, at => {
    Position { row: 1 + index / 2, column: 1 + index % 2 * 20 + at }
  })

  at = object_of(List.filled_by(ticked_options, option => ("{option}", json.encode(cells[option]))))
  ticks = json.object().raw("at", at).put("other", cells[ticked_options]).finish()
  item("{index}", "c{index}", object_with("ticks", ticks), reference_at: cells[ticked_options + 1])
}

// Every option of every item is chosen, and those with no tick box move.
fn try_ticks(office: Office) {
  options = List.filled_by(max_options, i => "{i}")
  holds = object_with("list", object_with("choice", json.encode(options)))
  for i in 0..max_items { office.define("c{i}", holds) }

  answers = object_of(List.filled_by(max_items, i => ("c{i}", json.encode(options))))
  form = office.add_form(fullest_form(list_of(max_items, ticked_item)))
  characters = max_items * options[ticked_options..].sum(option => option.size)
  office.expect_printed(office.enter("ticks", answers), form, "sheets", characters)
}

fn main() {
  var server = start_server()
  office = sign_in()
  stored = store_most_items(office) + [store_most_boxes(office)]

  _ = exec.stop(server, :kill, 0s)
  server = start_server()
  for each in stored {
    office.expect_printed(each.application, each.form, each.papers, each.characters)
  }

  try_sparse_records(office)
  dates = enter_dates(office)
  try_dates(office, dates)
  try_filler(office, dates)
  try_largest_field(office)
  try_ticks(office)
  stop_server(server)
}
