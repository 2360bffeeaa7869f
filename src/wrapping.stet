// Breaks text into lines of cells.

// Breaks after a gap where the rest still fits in the lines that are left, and otherwise runs on
// from the last cell of one line to the first of the next. So a text fits whenever there are enough
// cells for it. A gap keeps its cell even at a break, or DE LA couldn't be told from DELA.
// `is_gap` says which letters stand between words. The last `unbroken` letters stay on one line.
pub fn wrap(
  text: [Char],
  is_gap: [Bool],
  width: Size,
  max_lines: Size,
  unbroken: Size = 0,
) -> List<List<Char>> {
  require is_gap.size == text.size, width >= 1, text.size <= width * max_lines, unbroken <= width
  claim result.flat_map(line => line) == text
  claim result.size <= max_lines
  claim every line in result { 1 <= line.size <= width }

  var lines = List<List<Char>>(), done: Size = 0
  while done < text.size {
    invariant lines.size <= max_lines and text.size - done <= width * (max_lines - lines.size)

    rest = is_gap[done..]
    var size = first_line_size(rest, width, width * (max_lines - lines.size - 1))
    if rest.size > width { size = min(size, rest.size - unbroken) }
    lines.push(text[done..done + size])
    done += size
  }

  lines
}

fn first_line_size(is_gap: [Bool], width: Size, cells_below: Int) -> Size {
  if is_gap.size <= width { return is_gap.size }
  if is_gap[width] { return width }
  gap = is_gap[..width].find_last_where(each => each) else return width
  if gap > 0 and is_gap.size - (gap + 1) <= cells_below { gap + 1 } else { width }
}

pub fn spaces_in(text: [Char]) -> List<Bool> { text.map(letter => letter == ' ') }
