import random { Rng }
import ./shapes { pick }

fn draw_marks(edit rng: Rng, most: Size) -> List<Mark> {
  marks: List<Mark> = [:ink('1'), :ink('A'), :space, :dropped('-'), :dropped('.')]
  List.filled_by(rng.between(0, most), _ => pick(edit rng, marks))
}

fn cells_of(letters: [List<Mark>]) -> Int { spacing.spaced(letters.flat_map(marks => marks)).size }

test "each saving is what spacing the whole text afresh would find" {
  for seed in 0..2_000 {
    var rng = random.new(u64(seed))
    var letters = List.filled_by(8, _ => draw_marks(edit rng, 2)), is_taken = List.filled(8, false)
    var measured = Ruler(letters.map(marks => Span.of(marks)), true)
    for _ in 0..20 {
      start = rng.below(letters.size)
      end = min(start + rng.between(1, 3), letters.size)
      if is_taken[start..end].has(true) { continue }

      short =
        draw_marks(edit rng, 1) + [Mark.ink(pick(edit rng, ['2', 'B']))] + draw_marks(edit rng, 1)
      var shortened = copy letters
      for at in start..end {
        shortened[at] = if at == start { short } else { [] }
      }

      saving = cells_of(letters) - cells_of(shortened)
      expect measured.saving(start, end, Span.of(short))
        == if saving > 0 { some(saving) } else { none }
      if saving <= 0 { continue }

      measured.shorten(start, end, Span.of(short))
      letters = shortened
      for at in start..end { is_taken[at] = true }
    }
  }
}
