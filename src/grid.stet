// Places on a page of character cells. Rows and columns count from 1, at the top left.
import json { Json }

pub type Cells = Int where 1 <= it <= 300
pub type Offset = Int where 0 <= it < 300

pub data Position { row: Cells, column: Cells }
pub Position is Json

// A rectangle of cells. An offset may have put it past the edge of any page.
pub type Coordinate = Int where 1 <= it < 600
pub data Area { row: Coordinate, column: Coordinate, width: Cells, lines: Cells }

pub spec fn Area.covers(self, row: Int, column: Int) -> Bool {
  @row <= row < @row + @lines and @column <= column < @column + @width
}

pub fn Area.is_within(self, rows: Int, columns: Int) -> Bool {
  @row + @lines - 1 <= rows and @column + @width - 1 <= columns
}

fn Area.overlaps(self, other: Area) -> Bool {
  @row < other.row + other.lines
    and other.row < @row + @lines
    and @column < other.column + other.width
    and other.column < @column + @width
}

// Returns the indexes of two areas that share a cell, if any do.
pub fn find_overlap(areas: [Area]) -> (Size, Size)? {
  claim if result is none {
    every j in 0..areas.size {
      every i in 0..j {
        every row: Int, column: Int {
          not (areas[i].covers(row, column) and areas[j].covers(row, column))
        }
      }
    }
  }

  for later, area in areas {
    if areas[..later].find_where(other => other.overlaps(area)) is some(earlier) {
      return (earlier, later)
    }
  }

  none
}

test "areas may touch, but not share a cell" {
  box = Area { row: 2, column: 2, width: 2, lines: 2 }
  (row, column) = (each(1..=4), each(1..=4))
  is_shared = 2 <= row <= 3 and 2 <= column <= 3
  expect (find_overlap([box, Area { row, column, width: 1, lines: 1 }]) is not none) == is_shared
}
