// The forms that take the most work to abbreviate. Each star is a word, and every run of them has
// an abbreviation. So there's a phrase of every length at every position, which no form and answer
// can exceed.
import json
import ./office { Office }
import ./requests {
  item, list_of, max_answer_size, max_entries, max_items, max_options, most_rows, object_of,
  object_with, Position, story,
}

const max_phrase_size = 60

// An application of 256 KiB has room for this many of the longest answers, beside the story.
const most_stories = 129

// `size_for` gives the size of the abbreviation for a run of stars.
fn starry_form(items: Str, size_for: fn(Int) -> Int) -> Text {
  var abbreviations = Map<Text, Text>()
  for run in 2..=max_phrase_size { abbreviations["*".repeat(run)] = "B".repeat(size_for(run)) }

  json.object()
    .put("code", "L")
    .put("title", "L")
    .put("capitals", true)
    .put("letters", "ABCDEFGHIJKLMNOPQRSTUVWXYZ0123456789 */-")
    .put("abbreviations", abbreviations)
    .raw_list("pages", [requests.page(items)])
    .finish()
}

fn longest_answer() -> Text { json.quote("*".repeat(max_answer_size)) }

// Defines the story and a list of stories, and returns an application with this many in the list.
fn enter_stories(office: Office, file_number: Str, count: Size) -> Text {
  office.define(story, `{"one":"text"}`)
  office.define("stories", `{"list":"text"}`)
  stories = list_of(count, _ => longest_answer())
  office.enter(file_number, object_of([(story, longest_answer()), ("stories", stories)]))
}

// The entries of one box are abbreviated together. This many once took over 2 GiB.
pub fn try_shared_box(office: Office) {
  entries = 90
  application = enter_stories(office, "1", entries)
  only_item = item("1", "stories", requests.box(Position { row: 1, column: 1 }, 20))
  form = office.add_form(starry_form("[{only_item}]", run => run - 1))
  office.expect_printed(application, form, "sheets", entries * max_answer_size)
  office.expect_printed(application, form, "pages", "*1".size, purpose: "reference")
}

// Returns an application with the most text that one can hold.
pub fn enter_most_text(office: Office) -> Text { enter_stories(office, "2", most_stories) }

// Lays that out on a form whose last item has the list at `place`, and whose others ask for the
// story. Nothing fits, so all of it moves.
pub fn try_most_text(office: Office, application: Str, place: Str, size_for: fn(Int) -> Int) {
  boxes = max_items - 1
  list = item("{max_items}", "stories", place)
  items = list_of(max_items, i => if i < boxes { requests.story_item(i) } else { list })
  form = office.add_form(starry_form(items, size_for))
  office.expect_printed(application, form, "sheets", (boxes + most_stories) * max_answer_size)
}

// These two places for the list are clear of the story's boxes.
pub fn list_in_rows() -> Text { most_rows(100, `[{"width":10}]`) }

pub fn list_in_one_box() -> Text { requests.box(Position { row: 1, column: 100 }, 20) }

// An application has room for 5,000 records with an option of this size, one for each box.
const chosen_size = 43

fn quartered(run: Int) -> Int { max(1, run / 4) }

// Fills `lists` lists of the most rows with an option that has to be abbreviated, and so is
// compared with all the others, which only differ from it at their ends.
pub fn try_options(office: Office, lists: Size) {
  chosen = json.quote("*".repeat(chosen_size))
  options =
    list_of(max_options, i => if i == 0 { chosen } else { json.quote("{"*".repeat(57)}/{i}") })
  holds = object_with("records", object_with("a", object_with("choice", options)))
  for i in 0..lists { office.define("c{i}", holds) }

  items =
    list_of(lists, i => item("{i}", "c{i}", most_rows(1 + i * 12, `[{"part":"a","width":12}]`)))
  entries = list_of(max_entries, _ => object_with("a", chosen))
  application = office.enter("3", object_of(List.filled_by(lists, i => ("c{i}", entries))))
  form = office.add_form(starry_form(items, quartered))
  office.expect_printed(application, form, "pages", lists * max_entries * quartered(chosen_size))
}
