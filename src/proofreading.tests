// Lays out drawn applications on drawn forms, and compares every cell with the same form filled in
// by hand.
import json
import random
import ./alterations { Change }
import ./application { Application }
import ./by_hand { Given }
import ./field { Catalog }
import ./form { Continuation, Form, Item }
import ./grid { Position }
import ./layout { Layout }
import ./paper { Paper, Purpose, Run }
import ./question { CannotPrint, Origin, Unprintable }
import ./replay
import ./samples { checked_layout }
import ./shapes { PlainBox }

// An item, and what should become of each of its entries.
data Expected { item: Item, page: Int, entries: List<List<Given>>, staying: List<List<Text>?> }

fn expectations(
  form: Form,
  application: Application,
  catalog: Catalog = shapes.catalog(),
) -> List<Expected> {
  var all = List<Expected>()
  for index, page in form.pages {
    for item in page.items {
      entries = by_hand.answers_to(form, item, application, catalog)
      all.push(Expected {
        item,
        page: index + 1,
        entries,
        staying: by_hand.staying(form, item, entries),
      })
    }
  }

  all
}

data Cell { letter: Char, purpose: Purpose, of: Origin? }
type Cells = Map<(Int, Int), Cell>

fn written(text: Str, purpose: Purpose, of: Origin?) -> List<Cell> {
  text.char_list().map(letter => Cell { letter, purpose, of })
}

fn cells_on(paper: Paper) -> Cells {
  _ = samples.printed(paper)
  var cells = Cells()
  for run in paper.runs {
    for offset, cell in written(run.text, run.purpose, run.of) {
      cells[(run.row, run.column + offset)] = cell
    }
  }

  cells
}

// Reads a box, and rubs it out. Each line is read from its first cell up to the first that's empty.
fn read_out(edit cells: Cells, box: PlainBox, separator: Str = " ") -> List<Cell> {
  var lines = List<List<Cell>>()
  for row in box.top..box.top + box.lines {
    if not cells.has((row, box.left)) { break }
    var line = List<Cell>()
    for column in box.left..box.left + box.width {
      line.push(cells.swap_remove((row, column)) else break)
    }

    lines.push(line)
  }

  check_line_ends(lines, box, separator)
  found = lines.flat_map(line => line)
  expect shapes.is_made_of(Text.from_chars(found.map(cell => cell.letter)), box.letters)
  found
}

// No word is broken that could have begun the next line, and none goes down that would have fitted.
fn check_line_ends(lines: [List<Cell>], box: PlainBox, separator: Str) {
  for index in 0..lines.size - 1 {
    (size, rest) = (lines[index].size, lines[index..].flat_map(line => line))
    expect rest.size > box.width
    if rest[size].purpose is :reference { continue }

    parts_words =
      rest.map(cell => cell.letter == ' ' or cell.purpose is :separator and not separator.has(' '))
    if size < box.width {
      expect parts_words[size - 1] and not parts_words[size..box.width + 1].has(true)
    } else if not parts_words[size - 1..size + 1].has(true) {
      cells_below = (box.lines - index - 1) * box.width
      for at in 1..size {
        expect not parts_words[at] or rest[at + 1..].size > cells_below
      }
    }
  }
}

// Rubs out the filler at the end of each line of an item's boxes, which can have no open cell.
// Returns how many lines had any.
fn rub_out_filler(edit cells: Cells, form: Form, item: Item) -> Int {
  if item.place is :ticks(_) { return 0 }
  whole = Origin { item: item.label, source: item.source }
  struck = written(form.filler else return 0, :filler, whole)[0]
  var lines = 0
  for box in shapes.boxes(form, item).flat_map(row => row) {
    expect box.cells().all(at => cells.has(at)) and box.letters.contains("{struck.letter}")
    for line in box.cells().chunks(box.width) {
      if cells.get(line[box.width - 1]) == struck { lines += 1 }
      for at in reverse line {
        if cells.get(at) != struck { break }
        _ = cells.swap_remove(at)
      }
    }
  }

  lines
}

fn check_item(edit cells: Cells, form: Form, expected: Expected) {
  Expected { item, entries, staying, .. } = expected
  whole = Origin { item: item.label, source: item.source }
  reference = written(form.continuation.marker + item.label, :reference, whole)
  has_moved = expected.has_moved()
  if shapes.margin(form, item) is some(margin) and has_moved {
    expect read_out(edit cells, margin) == reference
  }

  (boxes, refers_in_box) = (shapes.boxes(form, item), item.reference_at is none)
  match item.place {
    :box(box) => {
      var pieces = List<List<Cell>>()
      for index, texts in staying {
        if texts is some([text]) {
          pieces.push(written(text, :answer, entries[index][0].origin))
        }
      }

      if has_moved and refers_in_box { pieces.push(reference) }
      expect read_out(edit cells, boxes[0][0], box.separator)
        == pieces.join(written(box.separator, :separator, whole))
    }
    :rows(_) => for index, row in boxes.first_items(entries.size) {
      if staying[index] is some(texts) {
        for column, box in row {
          expect read_out(edit cells, box)
            == written(texts[column], :answer, entries[index][column].origin)
        }
      } else if refers_in_box {
        expect read_out(edit cells, row[0]) == reference
      }
    }
    :ticks(ticks) => {
      for given in entries.map(entry => entry[0]) {
        if ticks.at.get(given.typed) is some(at) { check_tick(edit cells, at, given.origin) }
      }

      if has_moved and ticks.other is some(at) { check_tick(edit cells, at, whole) }
    }
  }
}

fn check_tick(edit cells: Cells, at: Position, of: Origin) {
  expect cells.swap_remove((at.row, at.column)) == Cell { letter: 'X', purpose: :tick, of }
}

fn check_pages(result: Layout, form: Form, all: [Expected]) {
  expect result.pages.size == form.pages.size
  for index, paper in result.pages {
    page = form.pages[index]
    expect (paper.number, paper.rows, paper.columns) == (index + 1, page.rows, page.columns)

    // A run is on one line, and part of a reference may be the whole of another.
    for run in paper.runs.filter(each => each.purpose is :reference) {
      expect run.of is some(of) and run.text == form.continuation.marker + of.item
    }

    var cells = cells_on(paper), struck_lines = 0
    for expected in all.filter(each => each.page == paper.number) {
      struck_lines += rub_out_filler(edit cells, form, expected.item)
      check_item(edit cells, form, expected)
    }

    expect cells.keys() == []
    expect paper.runs.count(run => run.purpose is :filler) == struck_lines
  }
}

// What's under one heading on a sheet.
data Section { sheet: Int, heading: Run, runs: List<Run> = [] }

fn sections_of(result: Layout, form: Form, file_number: Str) -> List<Section> {
  (style, count) = (form.continuation, result.sheets.size)
  var sections = List<Section>()
  for index, sheet in result.sheets {
    expect (sheet.number, sheet.rows, sheet.columns) == (index + 1, style.rows, style.columns)
    top = "{style.title} {sheet.number}/{count}\n{form.code}\n{file_number}\n\n{style.marker}"
    expect samples.printed(sheet).starts_with(top)
    for run in sheet.runs.sorted_by(each => (each.row, each.column))[3..] {
      if run.purpose is :heading {
        sections.push(Section { sheet: sheet.number, heading: run })
      } else {
        sections[sections.size - 1].runs.push(run)
      }
    }
  }

  sections
}

// The sheets have the entries that moved and no others, in order, in full and under their headings.
fn check_sheets(sections: [Section], form: Form, all: [Expected]) {
  var unread = sections.chunks_by(section => section.heading.text[..])
  for expected in all {
    for index, entry in expected.entries {
      if expected.staying[index] is not none { continue }
      (own, origin) = (unread.remove(0), Origin { ..entry[0].origin, part: none })
      Continuation { marker, page_word, rows, .. } = form.continuation
      number = if origin.entry is none { "" } else { " #{index + 1}" }
      expect own[0].heading.text == "{marker}{origin.item} ({page_word} {expected.page}){number}"
      expect own.all(section => section.heading.of == origin)

      // An entry goes on to another sheet only after it has filled one.
      for section in own[..own.size - 1] {
        expect section.heading.row == 5 and section.runs.last()?.row == rows
      }

      for section in own { check_captions(section) }
      answers = own.flat_map(section => section.runs.filter(run => run.purpose is not :caption))
      expect answers.flat_map(run => written(run.text, run.purpose, run.of))
        == entry.flat_map(given => written(given.full(form), :answer, given.origin))
    }
  }
}

fn check_captions(section: Section) {
  for runs in section.runs.chunks_by(run => run.of) {
    part = runs[0].of?.part
    expect runs.count(run => run.purpose is :caption) == if part is none { 0 } else { 1 }
    if part is some(name) {
      expect runs[0].text == "{name}: " and runs[0].row == runs[1].row
    }
  }
}

// Each answer's listed changes turn what was typed into what was printed, and no others are listed.
fn check_alterations(result: Layout, sections: [Section], form: Form, all: [Expected]) {
  approved: List<(Text, Text)> = form.abbreviations.map(
    (phrase, short) => (by_hand.in_capitals(phrase), by_hand.plain(form, short))
  )
  var explained = 0
  for expected in all {
    for index, entry in expected.entries {
      for column, given in entry {
        changes = replay.changes_of(result, given.origin).filter(change => change is not :moved(_))
        printed = if expected.staying[index] is some(texts) {
          texts[column]
        } else {
          given.full(form)
        }

        expect replay.replayed(given.typed, changes, (from, to) => {
          given.is_text and approved.has((by_hand.in_capitals(from), to))
        }) == printed

        check_sole_change(given, changes)
        explained += changes.size
      }
    }
  }

  starts =
    sections.chunks_by(section => section.heading.of).map(own => (own[0].heading.of, own[0].sheet))
  moves = result.alterations.filter_map(each => {
    if each.change.value is :moved(to) { some((some(each.origin.value), to.sheet)) } else { none }
  })

  expect moves == starts
  expect result.alterations.size == explained + moves.size
}

// A tick and a date each have just one change, which nothing else has. A date's says what's left
// out.
fn check_sole_change(given: Given, changes: [Change]) {
  if given.is_ticked {
    expect changes is [:ticked(_)]
  } else if given.typed != "" and given.box.pattern is some(pattern) {
    expect changes is [:formatted(date)]
      and date.left_out.map(unit => unit.name).join(",")
        == by_hand.left_out(given.typed, pattern).join(",")
  } else {
    expect changes.all(change => change is not (:formatted(_) | :ticked(_)))
  }
}

fn check_omissions(result: Layout, application: Application, all: [Expected]) {
  var unanswered = List<Origin>(), not_asked = Set<Text>()
  for expected in all {
    whole = Origin { item: expected.item.label, source: expected.item.source }
    if not application.answers.has(whole.source) { unanswered.push(whole) }
    for entry in expected.entries {
      for given in entry {
        if given.typed == "" { unanswered.push(given.origin) }
      }
    }
  }

  for source, answer in application.answers {
    asked = all.first_where(expected => expected.item.source == source) else {
      not_asked.add(source)
      continue
    }

    :list(entries) = answer else continue
    for index, entry in entries {
      :record(values) = entry else continue
      for part, _ in values {
        if asked.entries[index].all(given => given.origin.part != part) {
          not_asked.add("{source}.{part}")
        }
      }
    }
  }

  expect result.unanswered == unanswered and result.not_asked == not_asked.keys()
}

fn unprintable(
  form: Form,
  application: Application,
  catalog: Catalog = shapes.catalog(),
) -> List<Unprintable> {
  form.pages
    .flat_map(page => page.items)
    .flat_map(item => by_hand.answers_to(form, item, application, catalog))
    .flat_map(entry => entry.map(given => Unprintable {
      of: given.origin,
      letters: given.obstacles(form),
    }))
    .filter(answer => answer.letters != "")
}

fn proofread(form: Form, application: Application, catalog: Catalog = shapes.catalog()) {
  at_fault = unprintable(form, application, catalog)
  result = checked_layout(form, application, catalog) catch CannotPrint(refused) {
    expect refused.answers == at_fault and at_fault != []
    return
  }

  expect at_fault == []
  all = expectations(form, application, catalog)
  sections = sections_of(result, form, application.file_number)
  check_pages(result, form, all)
  check_sheets(sections, form, all)
  check_alterations(result, sections, form, all)
  check_omissions(result, application, all)
}

test "a layout is what a clerk would have written by hand" (seed: u64) {
  var rng = random.new(seed)
  proofread(shapes.draw_form(edit rng), shapes.draw_application(edit rng))
}

test "without the filler's runs, a layout is what it would be with no filler" (seed: u64) {
  var rng = random.new(seed)
  (form, application) = (shapes.draw_form(edit rng), shapes.draw_application(edit rng))
  (struck, plain) = (Form { ..form, filler: each("-", "*") }, Form { ..form, filler: none })
  var result = checked_layout(struck, application, shapes.catalog()) catch CannotPrint(refused) {
    expect refused.answers == unprintable(plain, application)
    return
  }

  for edit page in result.pages { page.runs.retain(run => run.purpose is not :filler) }
  expect json.encode(result) == json.encode(checked_layout(plain, application, shapes.catalog()))
}

test "a tight box is spaced and abbreviated as it would be by hand" (seed: u64) {
  var rng = random.new(seed)
  for _ in 0..20 {
    (form, application) = shapes.draw_tight_fit(edit rng)
    proofread(form, application)
  }
}

test "options that are close are abbreviated, moved or refused as they would be by hand" (
  seed: u64,
) {
  var rng = random.new(seed)
  for _ in 0..20 {
    close = shapes.draw_close_options(edit rng)
    chosen = rng.sample(close.options, min(rng.between(1, 3), close.options.size))
    proofread(close.form, shapes.choosing(chosen), close.catalog)
  }
}

fn Expected.has_moved(self) -> Bool { @staying.any(texts => texts is none) }

// Returns whether `holds` is true of any answer that stays on the form, and the text that it has.
fn Expected.keeps(self, holds: fn(Given, Str) -> Bool) -> Bool {
  for index, texts in @staying {
    for column, text in texts else [] {
      if holds(@entries[index][column], text) { return true }
    }
  }

  false
}

// What's hard to get right in laying out one item.
type HardCase =
  | reference_in_margin
  | abbreviated_in_small_letters
  | letters_of_its_own
  | date_that_stays
  | date_that_moves
  | date_with_nowhere_for_a_reference
  | ticks_beside_other
  | move_with_no_other
  | filler_after_reference
  | filler_in_unused_row
  | part_left_out
  | column_below_its_row
  | line_end_with_no_space
  | long_separator

fn Expected.reaches(self, hard: HardCase, form: Form) -> Bool {
  (place, has_margin) = (@item.place, @item.reference_at is not none)
  match hard {
    :reference_in_margin => @has_moved() and has_margin
    :abbreviated_in_small_letters => not form.capitals
      and @keeps((given, text) => not given.is_ticked and text != given.full(form))
    :letters_of_its_own => @keeps((given, _) => given.box.letters != form.letters)
    :date_that_stays => @keeps((given, _) => given.box.pattern is not none)
    :date_that_moves => @has_moved() and @entries[0][0].box.pattern is not none
    :date_with_nowhere_for_a_reference =>
      @entries.size > 0 and not has_margin and not @has_a_line_for_reference(form)
    :ticks_beside_other =>
      @has_moved() and place is :ticks(ticks) and ticks.other is not none and @keeps((_, _) => true)
    :move_with_no_other => @has_moved() and place is :ticks(ticks) and ticks.other is none
    :filler_after_reference => form.filler is not none and @has_moved() and not has_margin
    :filler_in_unused_row =>
      form.filler is not none and place is :rows(rows) and @entries.size < rows.at.size
    :part_left_out => @keeps((given, _) => given.typed == "")
    :column_below_its_row =>
      place is :rows(rows) and @keeps((given, _) => given.box.top > rows.at[0].row)
    :line_end_with_no_space =>
      place is :box(box) and not box.separator.has(' ') and @keeps_entries_wider_than(box.width)
    :long_separator =>
      @has_moved() and place is :box(box) and box.separator.size > 1 and @staying[0] is not none
  }
}

fn Expected.has_a_line_for_reference(self, form: Form) -> Bool {
  @entries[0][0].box.has_a_line_for(form.continuation.marker + @item.label)
}

// Returns whether several entries stay on the form, and together take more than `width` cells.
fn Expected.keeps_entries_wider_than(self, width: Int) -> Bool {
  kept = @staying.filter_map(texts => texts.map(row => row[0].size))
  kept.size > 1 and kept.sum() > width
}

// Comparing layouts with those written by hand would show little if shapes.tests only drew easy
// forms, or unprintable answers.
test "drawn layouts often reach each of the hard cases" {
  set_time_limit(120s)
  var reached = Map.of(HardCase.all, hard => (hard, 0)), refused = 0, on_several_pages = 0
  for seed in 0..600 {
    var rng = random.new(u64(seed))
    (form, application) = (shapes.draw_form(edit rng), shapes.draw_application(edit rng))
    proofread(form, application)
    if unprintable(form, application) != [] {
      refused += 1
      continue
    }

    all = expectations(form, application)
    moving = all.filter(each => each.has_moved())
    if moving.any(each => each.page != moving[0].page) { on_several_pages += 1 }
    for hard in HardCase.all {
      if all.any(each => each.reaches(hard, form)) { reached.increment(hard) }
    }
  }

  often = 25
  expect refused >= often and on_several_pages >= often
  expect reached.filter((_, count) => count < often).keys() == []
}
