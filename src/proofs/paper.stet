// Why cutting pieces into lines, and lines into runs, leaves each letter with its own piece.
part of paper

// The index of the piece that each letter is from.
spec fn owners_of(pieces: [Piece]) -> [Int] {
  claim result.size == pieces.flat_map(piece => piece.text).size

  last = pieces.last() else return []
  owners_of(pieces[..pieces.size - 1]) + last.text.map(_ => pieces.size - 1)
}

// The letters whose pieces have this purpose and origin.
spec fn picked(
  text: [Char],
  owners: [Int],
  pieces: [Piece],
  purpose: Purpose,
  of: Origin,
) -> [Char] {
  require owners.size == text.size

  if text.size == 0 { return [] }
  last = text.size - 1
  is_wanted =
    pieces.get(owners[last]) is some(piece) and piece.purpose == purpose and piece.of == of
  picked(text[..last], owners[..last], pieces, purpose, of)
    + if is_wanted { [text[last]] } else { [] }
}

proof fn picked_in_parts(
  text: [Char],
  owners: [Int],
  middle: Int,
  end: Int,
  pieces: [Piece],
  purpose: Purpose,
  of: Origin,
) {
  require owners.size == text.size, 0 <= middle <= end <= text.size
  decreases end
  claim picked(text[..end], owners[..end], pieces, purpose, of)
    == picked(text[..middle], owners[..middle], pieces, purpose, of)
      + picked(text[middle..end], owners[middle..end], pieces, purpose, of)

  if middle < end {
    picked_in_parts(text, owners, middle, end - 1, pieces, purpose, of)
  }
}

proof fn picked_from_one(
  text: [Char],
  owners: [Int],
  owner: Int,
  pieces: [Piece],
  purpose: Purpose,
  of: Origin,
) {
  require owners.size == text.size, 0 <= owner < pieces.size, every each in owners { each == owner }
  claim picked(text, owners, pieces, purpose, of)
    == if pieces[owner].purpose == purpose and pieces[owner].of == of { text } else { [] }

  last = text.size - 1
  if last >= 0 {
    picked_from_one(text[..last], owners[..last], owner, pieces, purpose, of)
  }
}

proof fn picked_from_pieces(pieces: [Piece], count: Int, purpose: Purpose, of: Origin) {
  require 0 <= count <= pieces.size
  decreases count

  spec text = pieces[..count].flat_map(piece => piece.text)
  spec owners = owners_of(pieces[..count])
  claim picked(text, owners, pieces, purpose, of) == text_in(pieces[..count], purpose, of)

  if count > 0 {
    middle = owners_of(pieces[..count - 1]).size
    picked_from_pieces(pieces, count - 1, purpose, of)
    picked_in_parts(text, owners, middle, text.size, pieces, purpose, of)
    picked_from_one(text[middle..], owners[middle..], count - 1, pieces, purpose, of)
  }
}
