// Breaks text into lines of cells.

// Breaks after a space where the rest still fits in the lines that are left, and otherwise runs on
// from the last cell of one line to the first of the next. So a text fits whenever there are enough
// cells for it. A space keeps its cell even at a break, or DE LA couldn't be told from DELA.
// The last `unbroken` letters stay on one line.
pub fn wrap(text: [Char], width: Size, max_lines: Size, unbroken: Size = 0) -> List<List<Char>> {
  require width >= 1, text.size <= width * max_lines, unbroken <= width
  claim result.flat_map(line => line) == text
  claim result.size <= max_lines
  claim every line in result { 1 <= line.size <= width }

  var lines = List<List<Char>>(), done: Size = 0
  while done < text.size {
    invariant lines.size <= max_lines and text.size - done <= width * (max_lines - lines.size)

    rest = text[done..]
    var size = first_line_size(rest, width, width * (max_lines - lines.size - 1))
    if rest.size > width { size = min(size, rest.size - unbroken) }
    lines.push(text[done..done + size])
    done += size
  }

  lines
}

fn first_line_size(text: [Char], width: Size, cells_below: Int) -> Size {
  if text.size <= width { return text.size }
  if text[width] == ' ' { return width }
  space = text[..width].find_last_where(letter => letter == ' ') else return width
  if space > 0 and text.size - (space + 1) <= cells_below { space + 1 } else { width }
}
