// Measures what an abbreviation saves, counting the spaces that it adds or removes on either side.
// A text may have 100,000 to choose from, which is too many to space it afresh for each.
import ./spacing { Edge, Mark }

// Part of a text. `cells` counts from its first ink to its last, and the edges look in from its
// ends.
pub type Span { cells: Int = 0, opening: Edge = Edge {}, closing: Edge = Edge {} }

pub fn Span.of(marks: [Mark]) -> Span {
  var span = Span {}
  for mark in marks {
    edge = Edge.of(mark)
    span =
      span.then(Span { cells: if mark is :ink(_) { 1 } else { 0 }, opening: edge, closing: edge })
  }

  span
}

fn Span.then(self, next: Span) -> Span {
  Span {
    cells: @cells + spaces_between(@closing, next.opening) + next.cells,
    opening: @opening.then(next.opening),
    closing: next.closing.then(@closing),
  }
}

fn spaces_between(left: Edge, right: Edge) -> Int {
  if spacing.are_parted(left, right) { 1 } else { 0 }
}

// A place before or after a letter. The edges follow the abbreviations that are made. The counts
// stay those of the full wording: the cells to the end of the last ink, and to the start of the
// next.
data Point { behind: Edge, ahead: Edge, to_last: Int, to_next: Int }

fn Point.spaces(self) -> Int { spaces_between(@behind, @ahead) }

pub type Ruler { letters: List<Span>, points: List<Point>, allows_space: Bool }

pub fn Ruler.new(take letters: List<Span>, allows_space: Bool) -> Ruler {
  var edges = List.filled(letters.size + 1, Edge {})
  for at, letter in reverse letters { edges[at] = letter.opening.then(edges[at + 1]) }

  var points = List<Point>(), done = Span {}
  for at, ahead in edges {
    if at > 0 { done = done.then(letters[at - 1]) }
    to_next = done.cells + spaces_between(done.closing, ahead)
    points.push(Point { behind: done.closing, ahead, to_last: done.cells, to_next })
  }

  Ruler { letters, points, allows_space }
}

// Returns the cells that are saved by printing `short`, which has some ink, for the letters from
// `start` up to `end`, if they're still in full. It's none if that saves nothing, or needs a space
// that isn't allowed.
pub fn Ruler.saving(self, start: Size, end: Size, short: Span) -> Int? {
  (first, last) = (@points[start], @points[end])
  cells = last.to_last - first.to_next
  if cells <= 0 { return none }  // The phrase has no ink, so it takes a space at most.

  spaces = spaces_between(first.behind, short.opening) + spaces_between(short.closing, last.ahead)
  if spaces > 0 and not @allows_space { return none }

  in_full = first.spaces() + cells + last.spaces()
  saving = in_full - (short.cells + spaces)
  if saving > 0 { saving } else { none }
}

// Takes note of an abbreviation that has a saving. Both it and its phrase have some ink, so it's
// only seen from as far as the next ink on each side.
pub fn Ruler.shorten(edit self, start: Size, end: Size, short: Span) {
  @points[start].ahead = short.opening
  for at in reverse 0..start {
    if @letters[at].cells > 0 { break }
    @points[at].ahead = @letters[at].opening.then(@points[at + 1].ahead)
  }

  @points[end].behind = short.closing
  for at in end..@letters.size {
    if @letters[at].cells > 0 { break }
    @points[at + 1].behind = @letters[at].closing.then(@points[at].behind)
  }
}
