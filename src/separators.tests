// Lays out lists that share a box of several lines.
import json
import ./form { Form }
import ./samples { laid_out, only_answer, printed }
import ./shapes

// Returns a form whose only box has these lines, for the entries of `source`.
fn shared_box(
  source: Str,
  width: Int,
  lines: Int,
  separator: Str = "/",
  filler: Text? = none,
) -> Form {
  var members = "\"width\": {width}, \"lines\": {lines}, \"separator\": \"{separator}\""
  if source == "trips" { members.add(`, "pattern": "MM/YYYY"`) }
  plain = samples.one_page([samples.box_item(1, source, members)])
  Form { ..plain, letters: plain.letters + "-", filler }
}

// Returns the box's lines, with a bar between them.
fn lines_of(paper_form: Form, entries: List<Text>) -> Text {
  result = laid_out(paper_form, only_answer(paper_form, json.encode(entries)), shapes.catalog())
  printed(result.pages[0]).replace("\n", "|")
}

test "a line ends after a separator, if the rest still fits below" {
  expect lines_of(shared_box("surnames", 10, 3, filler: "-"), ["Garcia", "Marquez"])
    == "GARCIA/---|MARQUEZ---|----------"
  expect lines_of(shared_box("old_passports", 12, 2), ["AB1234567", "CD7654321"])
    == "AB1234567/|CD7654321"
  expect lines_of(shared_box("trips", 12, 2), ["2001-02", "2003-04"]) == "02/2001/|04/2003"
  expect lines_of(shared_box("surnames", 10, 2, "--"), ["Garcia", "Marquez"]) == "GARCIA--|MARQUEZ"

  overflowing =
    laid_out(shared_box("surnames", 8, 2), `{"surnames":["Ruiz","Lopez","Santodomingo"]}`)
  expect printed(overflowing.pages[0]) == "RUIZ/\nLOPEZ/*1"
  expect printed(overflowing.sheets[0]).ends_with("\n  SANTODOMINGO")
}

test "a line runs on if the rest wouldn't fit, or if an entry ends with it" {
  expect lines_of(shared_box("surnames", 7, 2), ["Ruiz", "Marquinez"]) == "RUIZ/MA|RQUINEZ"
  expect lines_of(shared_box("surnames", 10, 2), ["Ruiz", "Lopez", "Diaz"]) == "RUIZ/LOPEZ|/DIAZ"
}

test "a separator of several characters may be split at the box's edge" {
  expect lines_of(shared_box("surnames", 7, 2, "--"), ["Garcia", "Ruiz"]) == "GARCIA-|-RUIZ"
}

test "the same sign inside an answer doesn't count, nor in a separator that has a space" {
  expect lines_of(shared_box("old_passports", 8, 2), ["123/202045", "6"]) == "123/2020|45/6"
  expect lines_of(shared_box("surnames", 10, 2, " /"), ["Garcia", "Marquez"]) == "GARCIA|/MARQUEZ"
}
