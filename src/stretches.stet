// Sets of boundaries between a text's cells, and of stretches from one boundary to another. They're
// kept as bits, so that one step deals with up to 64.
//
// Boundary n comes after the first n cells. It's bit n % 64 of chunk n / 64.

const chunk_size = 64

fn chunk_for(boundary: Size) -> Size { boundary / chunk_size }

fn bit_for(boundary: Size) -> u64 { u64(1) << (boundary % chunk_size) }

pub type Boundaries { chunks: List<u64> = [] }

// Returns an empty set, with room for the boundaries of a text of this many cells.
pub fn Boundaries.new(cells: Size) -> Boundaries {
  Boundaries { chunks: List.filled(chunk_for(cells) + 1, 0) }
}

pub fn Boundaries.add(edit self, boundary: Size) {
  @chunks[chunk_for(boundary)] |= bit_for(boundary)
}

pub fn Boundaries.has(self, boundary: Size) -> Bool {
  @chunks[chunk_for(boundary)] & bit_for(boundary) != 0
}

pub fn Boundaries.is_empty(self) -> Bool { @chunks.all(chunk => chunk == 0) }

// Moves the set out without copying it. What's left behind has no room for any boundary.
pub fn Boundaries.take_all(edit self) -> Boundaries { replace(edit self, Boundaries {}) }

// Stretches that all start in one chunk, all end in one chunk, and have the same size modulo 64,
// which is `rotation`. `starts` has the bit of each one's start.
//
// Rotating `starts` left gives the bits of their ends, even if those are in a later chunk. A bit
// only tells a boundary's place within its chunk, which is modulo 64, just as rotating is. The
// chunk comes from `end_chunk`. So the stretch from 62 to 67 starts at bit 62 of chunk 0, and
// rotating that by 5 gives bit 3, which in chunk 1 is boundary 67.
data Bundle { start_chunk: Size, end_chunk: Size, rotation: Size, starts: u64 }

fn rotation_for(size: Size) -> Size { size % chunk_size }

// This is why a bundle can keep just the starts, whichever chunks its stretches span.
pub proof fn rotating_a_start_gives_its_end(start: Size, size: Size, end: Size) {
  require end == start + size
  claim bit_for(start).rotate_left(rotation_for(size)) == bit_for(end)
}

pub type Stretches { bundles: List<Bundle> = [] }

pub fn Stretches.new() -> Stretches { Stretches {} }

pub fn Stretches.add(edit self, start: Size, end: Size) {
  @add_bundle(Bundle {
    start_chunk: chunk_for(start),
    end_chunk: chunk_for(end),
    rotation: rotation_for(end - start),
    starts: bit_for(start),
  })
}

// Bundles that differ only in their starts are kept as one.
fn Stretches.add_bundle(edit self, new: Bundle) {
  edit alike = @bundles.first_where(each => Bundle { ..each, starts: new.starts } == new)
    else return @bundles.push(new)
  alike.starts |= new.starts
}

// Adds to `ends` the end of each stretch that starts at one of `starts`.
pub inline fn Stretches.follow(self, starts: Boundaries, edit ends: Boundaries) {
  for each in @bundles {
    taken = starts.chunks[each.start_chunk] & each.starts
    ends.chunks[each.end_chunk] |= taken.rotate_left(each.rotation)
  }
}

// Makes this the stretches that are one of `first` with one of `second` right after it. So it has
// a to c just if, for some b, `first` has a to b and `second` has b to c. It reuses its own memory.
pub fn Stretches.set_to_joined(edit self, first: Stretches, second: Stretches) {
  @bundles.clear()
  for one in first.bundles {
    for next in second.bundles {
      // Rotating back takes each start in `next` to where a stretch of `one` that ends there
      // starts.
      starts = one.starts & next.starts.rotate_right(one.rotation)
      if one.end_chunk != next.start_chunk or starts == 0 { continue }
      rotation = rotation_for(one.rotation + next.rotation)
      @add_bundle(Bundle { ..one, end_chunk: next.end_chunk, rotation, starts })
    }
  }
}
