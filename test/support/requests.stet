// The service's limits, and the pieces of JSON that the scripts' requests are made of.
import json { Json }

pub const max_items = 500
pub const max_boxes = 5_000
pub const max_cells = 300    // across a page, or down it
pub const max_entries = 200  // in a list, and also the most repeating rows
pub const max_parts = 20
pub const max_options = 100
pub const max_answer_size = 2_000

pub fn list_of(count: Size, item: fn(Int) -> Text) -> Text {
  "[{List.filled_by(count, item).join(",")}]"
}

// Each member is a name, and the JSON of its value.
pub fn object_of(members: [(Text, Text)]) -> Text {
  "\{{members.map(((name, value)) => "{json.quote(name)}:{value}").join(",")}}"
}

pub fn object_with(name: Str, value: Str) -> Text { json.object().raw(name, value).finish() }

pub data Position { row: Int, column: Int }
pub Position is Json

pub fn box(at: Position, width: Int, lines: Int = 1) -> Text {
  members = json.object().put("row", at.row).put("column", at.column).put("width", width)
  object_with("box", members.put("lines", lines).finish())
}

pub fn rows(at: List<Position>, columns: Str) -> Text {
  object_with("rows", json.object().put("at", at).raw("columns", columns).finish())
}

// Returns the most repeating rows, one under another from the top of the page.
pub fn most_rows(column: Int, columns: Str) -> Text {
  rows(List.filled_by(max_entries, row => Position { row: row + 1, column }), columns)
}

pub fn item(label: Str, source: Str, place: Str, reference_at: Position? = none) -> Text {
  members = json.object().put("label", label).put("source", source).raw("place", place)
  if reference_at is some(at) { members.put("reference_at", at).finish() } else { members.finish() }
}

// Returns a page of the largest size.
pub fn page(items: Str) -> Text {
  json.object().put("rows", max_cells).put("columns", max_cells).raw("items", items).finish()
}

// A field for one text, which many items can ask for. Its name is as long as a name can be.
pub const story = "a_story_whose_name_is_32_letters"

// Returns a box of 10 cells for the story. There are two on each row.
pub fn story_item(index: Int) -> Text {
  item("{index + 1}", story, box(Position { row: 1 + index / 2, column: 1 + index % 2 * 10 }, 10))
}
