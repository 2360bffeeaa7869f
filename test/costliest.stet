// Runs the built server on forms that take the most work to abbreviate. Each star is a word, and
// every run of them has an abbreviation. So there's a phrase of every length at every position,
// which no form and answer can exceed.
import exec
import json
import web
import ./largest { create, enter, expect_printed, list_of, story }

// `size_for` gives the size of the abbreviation for a run of stars.
fn starry_form(items: Str, size_for: fn(Int) -> Int) -> Text {
  abbreviations =
    List.filled_by(59, i => "\"{"*".repeat(i + 2)}\":\"{"B".repeat(size_for(i + 2))}\"")
  `{"code":"L","title":"L","capitals":true,"letters":"ABCDEFGHIJKLMNOPQRSTUVWXYZ0123456789 */-",`
    + "\"abbreviations\":\{{abbreviations.join(",")}},"
    + "\"pages\":[\{\"rows\":300,\"columns\":300,\"items\":{items}}]}"
}

fn stars() -> Text { json.quote("*".repeat(2_000)) }

fn try_shared_box(api: web.Client) {
  items = `[{"label":"1","source":"stories","place":{"box":{"row":1,"column":1,"width":20}}}]`
  form = create(api, "/forms", starry_form(items, run => run - 1))
  application = enter(api, "1", "\"stories\":{list_of(90, _ => stars())}")
  expect_printed(api, application, form, "sheets", 90 * 2_000)
  expect_printed(api, application, form, "pages", "*1".size, purpose: "reference")
}

// Returns an application with the most text that one can hold.
pub fn enter_most_text(api: web.Client) -> Text {
  enter(api, "2", "\"{story}\":{stars()},\"stories\":{list_of(129, _ => stars())}")
}

// Lays that out on a form that asks for its single answer 499 times, and has its list at `place`.
pub fn try_most_text(api: web.Client, application: Str, place: Str, size_for: fn(Int) -> Int) {
  list = "\{\"label\":\"500\",\"source\":\"stories\",\"place\":{place}}"
  items = list_of(500, i => if i < 499 { largest.story_item(i) } else { list })
  form = create(api, "/forms", starry_form(items, size_for))
  expect_printed(api, application, form, "sheets", (499 + 129) * 2_000)
}

pub fn most_rows() -> Text {
  at = list_of(200, row => json.object().put("row", row + 1).put("column", 100).finish())
  "\{\"rows\":\{\"at\":{at},\"columns\":[\{\"width\":10}]}}"
}

// Fills `lists` lists of 200 rows with an option that has to be abbreviated, and so is compared
// with 99 others that only differ from it at their ends. An application has room for 25.
pub fn try_options(api: web.Client, lists: Size) {
  chosen = json.quote("*".repeat(43))
  options = list_of(100, i => if i == 0 { chosen } else { json.quote("{"*".repeat(57)}/{i}") })
  for i in 0..lists {
    largest.define(api, "c{i}", "\{\"records\":\{\"a\":\{\"choice\":{options}}}}")
  }

  items = list_of(lists, i => {
    at = list_of(200, row => json.object().put("row", row + 1).put("column", 1 + i * 12).finish())
    "\{\"label\":\"{i}\",\"source\":\"c{i}\",\"place\":\{\"rows\":\{\"at\":{at},"
      + `"columns":[{"part":"a","width":12}]}}}`
  })

  answers = List.filled_by(lists, i => "\"c{i}\":{list_of(200, _ => "\{\"a\":{chosen}}")}")
  form = create(api, "/forms", starry_form(items, run => max(1, run / 4)))
  expect_printed(api, enter(api, "3", answers.join(",")), form, "pages", lists * 200 * 10)
}

fn main() {
  server = largest.start()
  api = largest.open_office()
  largest.define(api, "stories", `{"list":"text"}`)
  try_shared_box(api)
  try_most_text(api, enter_most_text(api), most_rows(), run => max(1, run - 1 - run % 7))
  try_options(api, 2)

  if exec.stop(server, :term, 10s) is not :exited(0) { panic("the server didn't stop cleanly") }
}
