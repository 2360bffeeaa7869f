import random { Rng }
import ./shapes { pick }

const cells = 200

// Returns the start and end of some stretches. Many have one size, or sizes that differ by 64.
fn draw_pairs(edit rng: Rng) -> List<(Size, Size)> {
  List.filled_by(rng.between(0, 150), _ => {
    size = pick(edit rng, [0, 1, 5, 63, 64, 65, 69, 133])
    start = rng.between(0, cells - size)
    (Size(start), Size(start + size))
  })
}

fn stretches_of(pairs: [(Size, Size)]) -> Stretches {
  var all = Stretches()
  for (start, end) in pairs { all.add(start, end) }
  all
}

fn ends_from(stretches: Stretches, start: Size) -> Set<Size> {
  var starts = Boundaries(cells), ends = Boundaries(cells)
  starts.add(start)
  stretches.follow(starts, edit ends)
  Set.of(List.filled_by(cells + 1, end => Size(end)).filter(end => ends.has(end)))
}

fn plain_ends_from(pairs: [(Size, Size)], start: Size) -> List<Size> {
  pairs.filter(pair => pair.0 == start).map(pair => pair.1)
}

test "stretches are followed and joined as a plain list of their starts and ends would be" (
  seed: u64,
) {
  var rng = random.new(seed), joined = stretches_of(draw_pairs(edit rng))
  (first_pairs, second_pairs) = (draw_pairs(edit rng), draw_pairs(edit rng))
  first = stretches_of(first_pairs)
  joined.set_to_joined(first, stretches_of(second_pairs))

  for start in 0..=cells {
    middles = plain_ends_from(first_pairs, start)
    expect ends_from(first, start) == Set.of(middles)
    expect ends_from(joined, start)
      == Set.of(middles.flat_map(middle => plain_ends_from(second_pairs, middle)))
  }
}
