// A supervisor's description of a paper form. form_checks.stet says which descriptions are
// accepted.
import json { Json }
import unicode
import ./field { Name, Title }
import ./grid { Area, Cells, Offset, Position }
import ./spelling

// Returns whether each character of `text` can be printed in a cell of its own.
fn fills_cells(text: Str) -> Bool {
  text.chars.all(letter => {
    unicode.is_printable(letter)
      and not unicode.is_default_ignorable(letter)
      and unicode.category(letter) is not (:nonspacing_mark | :enclosing_mark)
  })
}

pub type Printable = Text where fills_cells(it), "must be characters that each fill one cell"
pub type Letters = Printable where 1 <= it.char_count() <= 500
pub type Word = Printable where 1 <= it.char_count() <= 10 and not it.is_blank()
pub type Heading = Printable where 1 <= it.char_count() <= 30 and not it.is_blank()
pub type Snippet = Printable where it.char_count() <= 4
pub type Letter = Text where it.char_count() == 1
pub type Phrase = Text where it.char_count() <= 60 and not unicode.trim(it).is_empty()

// One box. If its source is a list, the entries follow each other, with `separator` between them.
pub data Box {
  row: Cells,
  column: Cells,
  width: Cells,
  lines: Cells = 1,
  letters: Letters? = none,  // In place of the form's.
  separator: Snippet = " ",
  pattern: Text? = none,  // How a date is printed, such as "DD/MM/YYYY".
}

// A box that every repeating row has, placed from the row's own position.
pub data Column {
  part: Name? = none,  // The part that it shows, if the entries are records.
  down: Offset = 0,
  across: Offset = 0,
  width: Cells,
  lines: Cells = 1,
  letters: Letters? = none,
  pattern: Text? = none,
}

// Repeating rows, each of which takes one entry of a list.
pub data Rows { at: Positions, columns: Columns }
pub type Positions = List<Position> where 1 <= it.size <= 200
pub type Columns = List<Column> where 1 <= it.size <= 20

// Tick boxes of one cell, for some of a choice's options. `other` is ticked if any option moves.
pub data Ticks { at: Map<Text, Position>, other: Position? = none }

pub type Place = box(Box) | rows(Rows) | ticks(Ticks)

// One question on the form.
pub data Item {
  label: Word,  // Its number on the paper, such as "4B".
  source: Name,
  place: Place,
  // Where the reference to a continuation sheet goes. Without this, it goes in the item's own box.
  reference_at: Position? = none,
}

pub data Page { rows: Cells, columns: Cells, items: List<Item> }

// The least that has room for the headings and some text beneath them.
pub type SheetRows = Cells where it >= 10
pub type SheetColumns = Cells where it >= 50

pub data Continuation {
  rows: SheetRows = 60,
  columns: SheetColumns = 80,
  title: Heading = "HOJA DE CONTINUACIÓN",
  marker: Word = "*",
  page_word: Word = "PÁG.",
}

pub type Pages = List<Page> where 1 <= it.size <= 50
pub type Replacements = Map<Letter, Snippet> where it.size <= 1_000
pub type Abbreviations = Map<Phrase, Phrase> where it.size <= 1_000

pub data Form {
  code: Heading,
  title: Title,
  letters: Letters,
  capitals: Bool = false,
  replacements: Replacements = Map(),
  abbreviations: Abbreviations = Map(),
  continuation: Continuation = Continuation {},
  pages: Pages,
  filler: Text? = none,  // What the unused cells of boxes are struck out with, such as "-".
}

pub Form is Json

pub spec fn Form.items(self) -> [Item] { @pages.flat_map(page => page.items) }

// What's printed on the form when an item's answer moves, and again over the answer on the sheet.
pub fn Form.reference(self, item: Item) -> Text { @continuation.marker + item.label }

// Returns `text` in the case that the form is filled in.
pub fn Form.cased(self, text: Str) -> Text {
  if @capitals { spelling.in_capitals(text) } else { text }
}

// Returns what was typed, tidied and in the form's case. Answers and phrases are compared like
// this.
pub fn Form.plain(self, typed: Str) -> List<Char> { @cased(spelling.tidied(typed)).char_list() }

// Returns the boxes that one entry is written in. A lone box is like a row with one column. Nothing
// is written in a tick box, so an item of those has none.
pub fn Item.columns(self) -> List<Column> {
  match @place {
    :box(box) => [
      Column { width: box.width, lines: box.lines, letters: box.letters, pattern: box.pattern },
    ]
    :rows(rows) => rows.columns
    :ticks(_) => []
  }
}

// Returns each box that's written in, in each of the item's rows.
pub fn Item.areas(self) -> List<Area> {
  match @place {
    :box(box) => [box.area()]
    :rows(rows) => rows.at.flat_map(origin => rows.columns.map(column => column.area(origin)))
    :ticks(_) => []
  }
}

// Returns the cell of each tick box, with that of `other` last.
pub fn Ticks.areas(self) -> List<Area> {
  cells = @at.values() + if @other is some(other) { [other] } else { [] }
  cells.map(cell => Area { row: cell.row, column: cell.column, width: 1, lines: 1 })
}

// Returns where this answer is ticked, or none if it has to be written out.
pub fn Item.tick_box(self, answer: Text?) -> Position? {
  :ticks(ticks) = @place else return none
  try ticks.at.get(try answer)
}

pub fn Form.letters_in(self, column: Column) -> Letters { column.letters else @letters }

pub fn Column.capacity(self) -> Size { @width * @lines }

pub fn Box.area(self) -> Area {
  Area { row: @row, column: @column, width: @width, lines: @lines }
}

pub fn Column.area(self, origin: Position) -> Area {
  Area { row: origin.row + @down, column: origin.column + @across, width: @width, lines: @lines }
}

// Returns the cells that are set aside for an item's reference, if it has any outside its boxes.
pub fn Form.margin(self, item: Item) -> Area? {
  at = try item.reference_at
  Area { row: at.row, column: at.column, width: @reference(item).char_count(), lines: 1 }
}
