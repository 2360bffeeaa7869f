// Tries the promise of the checks on a form: any application can be laid out on one that they
// accept. Each form is drawn sound and then given a few slips, which may or may not be faults.
import random { Rng }
import ./field { Field, Holds, Kind }
import ./form { Box, Form, Item, Ticks }
import ./form_checks
import ./grid { Position }
import ./layout
import ./question { CannotPrint }
import ./samples
import ./shapes { pick, PlainBox }

fn nudged(edit rng: Rng, value: Int, least: Int = 1) -> Int {
  max(value + pick(edit rng, [-9, -2, -1, 1, 2]), least)
}

fn slip_in_place(edit rng: Rng, edit item: Item) {
  letters = pick<Text>(edit rng, ["A", "*1234567890", "- ABCDEFGHIJKLMNOPQRSTUVWXYZ"])
  pattern = pick<Text?>(edit rng, [none, "YY-YY", pick(edit rng, shapes.patterns)])
  match edit item.place {
    :box(box) => match rng.below(7) {
      0 => box.row = nudged(edit rng, box.row)
      1 => box.column = nudged(edit rng, box.column)
      2 => box.width = nudged(edit rng, box.width)
      3 => box.lines = nudged(edit rng, box.lines)
      4 => box.letters = letters
      5 => box.pattern = pattern
      else => box.separator = pick<Text>(edit rng, ["", ";", " ", "----"])
    }
    :rows(rows) => {
      edit column = rows.columns[rng.below(rows.columns.size)]
      match rng.below(8) {
        0 => column.down = nudged(edit rng, column.down, least: 0)
        1 => column.across = nudged(edit rng, column.across, least: 0)
        2 => column.width = nudged(edit rng, column.width)
        3 => column.lines = nudged(edit rng, column.lines)
        4 => column.letters = letters
        5 => column.part = pick<Text>(edit rng, ["street", "host", "number"])
        6 => column.pattern = pattern
        else => column.part = none
      }
    }
    :ticks(ticks) => {
      option = pick<Text>(edit rng, ["Viudo", "Salud", "A", "a"])
      near = ticks.at.values().first() else return
      cell = Position { row: nudged(edit rng, near.row), column: nudged(edit rng, near.column) }
      match rng.below(4) {
        0 => ticks.at[option] = cell
        1 => ticks.at.retain((_, at) => at != near)
        2 => ticks.other = near
        else => ticks.other = cell
      }
    }
  }
}

fn slip(edit rng: Rng, edit form: Form) {
  edit page = form.pages[rng.below(form.pages.size)]
  if page.items.is_empty() { return }
  index = rng.below(page.items.size)
  cell = Position { row: rng.between(1, page.rows), column: rng.between(1, page.columns) }
  match rng.below(13) {
    0 => page.rows = nudged(edit rng, page.rows)
    1 => page.columns = nudged(edit rng, page.columns)
    2 => page.items[index].label =
      pick<Text>(edit rng, ["1", "2 ", " 3", "1 2", "1A", "9º", "1-", "2**", "*"])
    3 | 4 => page.items[index].source = pick<Text>(edit rng, [
      "job", "surnames", "visas", "trips", "marital_status", "children", "pets",
    ])
    5 => page.items[index].reference_at = none
    6 => page.items[index].reference_at = cell
    7 => form.filler = pick<Text>(edit rng, ["-", "*", ".", "A", " ", "--"])
    else => slip_in_place(edit rng, edit page.items[index])
  }
}

fn are_distinct<T: Key + Copy>(values: [T]) -> Bool { Set.of(values).size == values.size }

fn suits_its_source(form: Form, item: Item) -> Bool {
  row = shapes.boxes(form, item).first() else return false
  source = shapes.holds(item.source) else return false
  has_its_shape = match (source, item.place) {
    (:one(_), :box(_)) => true
    (:list(_), :box(box)) =>
      box.separator != "" and shapes.is_made_of(box.separator, row[0].letters)
    (:list(_), :rows(_)) => row.size == 1 and row[0].part is none
    (:records(parts), :rows(_)) => are_distinct(row.map(box => box.part))
      and row.all(box => box.part is some(part) and parts.has(part))
    (:one(:choice(options)) | :list(:choice(options)), :ticks(ticks)) => item.reference_at
        is not none
      and ticks.at.size > 0
      and Set.of(options).has_all(Set.of(ticks.at.keys()))
    else => false
  }

  has_its_shape and row.all(box => has_its_pattern(box, source))
}

fn has_its_pattern(box: PlainBox, source: Holds) -> Bool {
  is_date = shapes.kind_of(source, box.part) is :date
  pattern = box.pattern else return not is_date
  is_date
    and shapes.patterns.has(pattern)
    and pattern.size <= box.width
    and shapes.is_made_of("0123456789" + pattern, box.letters + "DMY")
}

fn suits_the_filler(form: Form, items: [Item]) -> Bool {
  filler = form.filler else return true
  filler is "-" | "*" | "."
    and items.all(item => {
      item.place is :ticks(_)
        or shapes.boxes(form, item)[0].all(box => box.letters.contains(filler))
    })
    and are_told_apart(form, items, filler)
}

// Any reference may have struck-out cells on both sides, whichever box they're in. Among those,
// each has to be found only where it's printed, and not in another's place or in an empty box.
fn are_told_apart(form: Form, items: [Item], filler: Str) -> Bool {
  references: List<Text> = items
    .filter(item => shapes.holds(item.source) is not some(:one(:date)))
    .map(item => (form.continuation.marker + item.label).replace(" ", ""))
  (near, far) = (filler.repeat(20), filler.repeat(40))
  references.all(sought => {
    (references + [""]).count(printed => (far + printed + far).contains(near + sought + near)) == 1
  })
}

// The rules on a form's shape, from README.md and NOTES.md, tested one cell at a time.
fn is_sound(form: Form) -> Bool {
  items = form.pages.flat_map(page => page.items)
  lists = items.filter(item => shapes.holds(item.source) is not some(:one(_)))
  are_distinct(items.map(item => item.label.replace(" ", "")))
    and are_distinct(lists.map(item => item.source))
    and items.all(item => suits_its_source(form, item))
    and items.all(item => item.reference_at is not none or not shapes.needs_margin(form, item))
    and suits_the_filler(form, items)
    and form.pages.all(page => {
      cells = page.items.flat_map(item => shapes.cells_of(form, item))
      are_distinct(cells)
        and cells.all(((row, column)) => row <= page.rows and column <= page.columns)
    })
}

fn is_accepted(form: Form) -> Bool {
  catalog = shapes.catalog()
  form_checks.validate(form, catalog) catch _ { return false }
  true
}

test "a form is accepted just if it's sound, and then takes any application" (seed: u64) {
  var rng = random.new(seed)
  sound = shapes.draw_form(edit rng)
  expect is_sound(sound) and is_accepted(sound)

  for _ in 0..8 {
    var form = copy sound
    for _ in 0..rng.between(1, 2) { slip(edit rng, edit form) }
    expect is_accepted(form) == is_sound(form)
    if not is_sound(form) { continue }

    (application, catalog) = (shapes.draw_application(edit rng), shapes.catalog())
    application.validate(catalog)
    result = layout.lay_out(form, application, catalog) catch CannotPrint(_) { continue }
    for paper in result.pages + result.sheets { _ = samples.printed(paper) }
  }
}

// Returns an item on its own row. Its reference may be anywhere that one can be, or nowhere.
fn draw_labeled(edit rng: Rng, marker: Str, row: Int) -> Item {
  label = List.filled_by(rng.between(1, 3), _ => pick<Text>(edit rng, ["1", "-", "*"])).join("")
  (corner, margin) = (Position { row, column: 1 }, Position { row, column: 20 })
  box = Box { row, column: 1, width: marker.size + label.size + rng.below(2) }
  match rng.below(4) {
    0 => Item { label, source: "job", place: :box(box) }
    1 => Item { label, source: "job", place: :box(box), reference_at: margin }
    2 => Item { label, source: "birth_date", place: :box(Box { ..box, width: 4, pattern: "MMYY" }) }
    else => {
      ticks = Ticks { at: Map.of_pairs([("Viudo", corner)]) }
      Item { label, source: "marital_status", place: :ticks(ticks), reference_at: margin }
    }
  }
}

test "a form is accepted just if its filler makes no two references read alike" (seed: u64) {
  var rng = random.new(seed), form = samples.form()
  for _ in 0..20 {
    marker = pick<Text>(edit rng, ["*", "-", "-*", "- 1"])
    form.continuation.marker = marker
    form.filler = pick<Text?>(edit rng, [none, "-", "-", "*"])
    for edit page in form.pages {
      page.items = List.filled_by(rng.between(1, 2), row => draw_labeled(edit rng, marker, row + 1))
    }

    expect is_accepted(form) == is_sound(form)
  }
}

fn changed_kind(edit rng: Rng, kind: Kind) -> Kind {
  if kind is :choice(options) and rng.chance(0.8) {
    wider = options + ["Otro"]
    return :choice(rng.sample(wider, rng.between(options.size, wider.size)))
  }

  pick(edit rng, [kind, Kind.name, Kind.document_number, Kind.text, Kind.date, Kind.choice(["A"])])
}

// It's often not allowed.
fn changed(edit rng: Rng, source: Holds) -> Holds {
  match source {
    :one(kind) | :list(kind) => {
      now = changed_kind(edit rng, kind)
      if (source is :one(_)) == rng.chance(0.9) { :one(now) } else { :list(now) }
    }
    :records(parts) => {
      var now = copy parts
      part = pick(edit rng, parts.keys() + ["added"])
      now[part] = changed_kind(edit rng, parts.get(part) else :date)
      :records(now)
    }
  }
}

test "no amendment that's allowed makes a form or an application invalid" (seed: u64) {
  var rng = random.new(seed), catalog = shapes.catalog()
  (form, application) = (shapes.draw_form(edit rng), shapes.draw_application(edit rng))
  for _ in 0..3 {
    for (name, was) in catalog.all().to_list() {
      holds = changed(edit rng, was.holds)
      if field.may_amend(was.holds, holds) { catalog.put(name, Field { ..was, holds }) }
    }

    form_checks.validate(form, catalog)
    application.validate(catalog)
    _ = layout.lay_out(form, application, catalog) catch CannotPrint(_) { continue }
  }
}

// Puts `blank` in some of the texts that a form prints, or lets some boxes print it for a letter.
fn slip_in_blank(edit rng: Rng, edit form: Form, blank: Str) {
  form.replacements["ñ"] = blank
  form.abbreviations["avenida"] = blank
  match rng.below(7) {
    0 => form.letters = form.letters + blank
    1 => form.code = blank
    2 => form.continuation.title = blank
    3 => form.continuation.page_word = blank
    4 => {
      form.continuation.marker = blank
      for edit page in form.pages { page.items.retain(item => item.reference_at is not none) }
    }
    else => for edit item in form.pages[0].items {
      if rng.chance(0.2) {
        item.label = blank
        return
      }

      match edit item.place {
        :box(box) => box.letters = form.letters + blank
        :rows(rows) => rows.columns[rng.below(rows.columns.size)].letters = form.letters + blank
        :ticks(_) => {}
      }
    }
  }
}

test "an accepted form prints no blank but the space" {
  blank = each("\u{2800}", "\u{1d159}", "\u{13441}", "\u{13442}")
  for seed in 0..100 {
    var rng = random.new(u64(seed))
    var form = shapes.draw_form(edit rng)
    slip_in_blank(edit rng, edit form, blank)
    if not is_accepted(form) { continue }

    (application, catalog) = (shapes.draw_application(edit rng), shapes.catalog())
    result = layout.lay_out(form, application, catalog) catch CannotPrint(_) { continue }
    for paper in result.pages + result.sheets {
      expect paper.runs.all(run => not run.text.contains(blank))
    }
  }
}
