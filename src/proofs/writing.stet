// What holds while a form is only partly filled in.
part of writing

// The page has gained the answers that stay, of the first `count` entries, and no other answer.
spec fn gains(before: [Run], after: [Run], asked: Question, fates: [Fate], count: Int) -> Bool {
  every of: Origin {
    reading(after, :answer, of)
      == reading(before, :answer, of)
        + if entry_of(of) < count { kept_text(of, asked, fates) } else { [] }
  }
}

spec fn gains_ticks(before: [Run], after: [Run], asked: Question, fates: [Fate]) -> Bool {
  every of: Origin {
    ticks_for(after, of) == ticks_for(before, of) + due_ticks(of, asked, fates)
  }
}

spec fn are_ticked_or_moved(fates: [Fate], asked: Question) -> Bool {
  every entry, fate in fates {
    if tick_box_of(entry, asked) is none { fate is :moved } else { fate is :ticked }
  }
}

spec fn keeps_text(before: [Run], after: [Run]) -> Bool {
  every of: Origin {
    reading(after, :answer, of) == reading(before, :answer, of)
      and reading(after, :reference, of) == reading(before, :reference, of)
  }
}

spec fn keeps_other_references(before: [Run], after: [Run], asked: Question) -> Bool {
  every of: Origin {
    of.item == asked.item.label or reading(after, :reference, of) == reading(before, :reference, of)
  }
}

spec fn is_reference_for(piece: Piece?, asked: Question) -> Bool {
  if piece is some(mark) { mark.purpose is :reference and mark.of == asked.whole() } else { true }
}

// The page has gained these columns of one entry, and no other answer or reference.
spec fn gains_row(before: [Run], after: [Run], asked: Question, entry: Int, row: [Fitted]) -> Bool {
  every of: Origin {
    reading(after, :reference, of) == reading(before, :reference, of)
      and reading(after, :answer, of)
        == reading(before, :answer, of)
          + if entry_of(of) == entry
              and column_of(of, asked) is some(column)
              and row.get(column) is some(fitted) {
                fitted.text
              } else {
                []
              }
  }
}

spec fn are_blank_for(pages: [Paper], asked: Question) -> Bool {
  opaque
  every page in pages {
    every of: Origin {
      if of.item == asked.item.label {
        reading(page.runs, :answer, of).size == 0 and ticks_for(page.runs, of).size == 0
      }
    }
  }
}

// One question was filled in on its own page, and the other pages were left alone.
spec fn is_filling(before: [Paper], after: [Paper], asked: Question, fates: [Fate]) -> Bool {
  own = asked.page - 1
  0 <= own < before.size
    and after.size == before.size
    and gains(before[own].runs, after[own].runs, asked, fates, fates.size)
    and gains_ticks(before[own].runs, after[own].runs, asked, fates)
    and keeps_other_references(before[own].runs, after[own].runs, asked)
    and every i in 0..before.size { i == own or after[i].runs == before[i].runs }
}

proof fn filling_shows(
  before: [Paper],
  after: [Paper],
  asked: Question,
  fates: [Fate],
  form: Form,
) {
  require is_filling(before, after, asked, fates), are_blank_for(before, asked)
  require if fates.any(fate => fate is :moved) {
    has_reference(after[asked.page - 1].runs, form.reference(asked.item).char_list(), asked)
  }

  claim pages_show(after, asked, fates, form)
  claim pages_tick(after, asked, fates)
}

proof fn filling_leaves_others(
  before: [Paper],
  after: [Paper],
  asked: Question,
  fates: [Fate],
  other: Question,
  other_fates: [Fate],
  form: Form,
) {
  require is_filling(before, after, asked, fates), other.item.label != asked.item.label
  claim if pages_show(before, other, other_fates, form) {
    pages_show(after, other, other_fates, form)
  }

  claim if pages_tick(before, other, other_fates) { pages_tick(after, other, other_fates) }
  claim if are_blank_for(before, other) { are_blank_for(after, other) }
}
