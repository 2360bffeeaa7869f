// Lays out lists that share a box of several lines.
import json
import ./layout { Layout }
import ./samples { printed }
import ./shapes

fn in_lines(
  source: Str,
  entries: [Str],
  width: Int,
  lines: Int,
  separator: Str = "/",
  filler: Text? = none,
) -> Layout {
  var members = "\"width\": {width}, \"lines\": {lines}, \"separator\": \"{separator}\""
  if source == "trips" { members.add(`, "pattern": "MM/YYYY"`) }
  var paper_form = samples.one_page([samples.box_item(1, source, members)])
  paper_form.letters = paper_form.letters + "-"
  paper_form.filler = filler
  answer = entries.map(entry => json.quote(entry)).join(",")
  application = samples.application("\{\"{source}\": [{answer}]}")
  layout.lay_out(paper_form, application, shapes.catalog())
}

fn page(result: Layout) -> Text { printed(result.pages[0]).replace("\n", "|") }

test "a line ends after a separator, if the rest still fits below" {
  expect page(in_lines("surnames", ["Garcia", "Marquez"], 10, 3, filler: "-"))
    == "GARCIA/---|MARQUEZ---|----------"
  expect page(in_lines("old_passports", ["AB1234567", "CD7654321"], 12, 2))
    == "AB1234567/|CD7654321"
  expect page(in_lines("trips", ["2001-02", "2003-04"], 12, 2)) == "02/2001/|04/2003"
  expect page(in_lines("surnames", ["Garcia", "Marquez"], 10, 2, "--")) == "GARCIA--|MARQUEZ"

  overflowing = in_lines("surnames", ["Ruiz", "Lopez", "Santodomingo"], 8, 2)
  expect page(overflowing) == "RUIZ/|LOPEZ/*1"
  expect printed(overflowing.sheets[0]).ends_with("\n  SANTODOMINGO")
}

test "a line runs on if the rest wouldn't fit, or if an entry ends with it" {
  expect page(in_lines("surnames", ["Ruiz", "Marquinez"], 7, 2)) == "RUIZ/MA|RQUINEZ"
  expect page(in_lines("surnames", ["Ruiz", "Lopez", "Diaz"], 10, 2)) == "RUIZ/LOPEZ|/DIAZ"
}

test "the same sign inside an answer doesn't count, nor in a separator that has a space" {
  expect page(in_lines("old_passports", ["123/202045", "6"], 8, 2)) == "123/2020|45/6"
  expect page(in_lines("surnames", ["Garcia", "Marquez"], 10, 2, " /")) == "GARCIA|/MARQUEZ"
}
