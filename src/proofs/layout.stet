// Why the claims on each step add up to those on a whole layout.
part of layout

proof fn striking_keeps_answers(
  before: [Paper],
  after: [Paper],
  asked: Question,
  fates: [Fate],
  form: Form,
) {
  require after.size == before.size
  require every index, page in before { filler.reads_the_same(page.runs, after[index].runs) }
  claim if pages_show(before, asked, fates, form) { pages_show(after, asked, fates, form) }
  claim if pages_tick(before, asked, fates) { pages_tick(after, asked, fates) }
}

proof fn reading_one_page(pages: [Paper], own: Int, of: Origin, text: [Char]) {
  require every index, page in pages {
    reading(page.runs, :answer, of) == if index == own { text } else { [] }
  }

  claim reading(runs_on(pages), :answer, of) == if 0 <= own < pages.size { text } else { [] }

  if pages.size > 0 { reading_one_page(pages[..pages.size - 1], own, of, text) }
}

proof fn allowed_letters_are_kept(text: [Char], alphabet: Alphabet) {
  claim if every letter in text { alphabet.letters.has(letter) } {
    text.flat_map(letter => alphabet.spelling_of(letter)) == text
  }

  if text.size > 0 { allowed_letters_are_kept(text[..text.size - 1], alphabet) }
}

// The pages and the sheets together have the full wording of each answer that isn't text.
spec fn are_unshortened(pages: [Paper], continued: [Paper], asked: Question) -> Bool {
  every of: Origin {
    if column_of(of, asked) is some(column)
        and asked.slots.get(column)?.printer.style is not some(:text) {
      reading(runs_on(pages), :answer, of) + reading(runs_on(continued), :answer, of)
        == full_text(of, asked)
    }
  }
}

proof fn only_text_is_shortened(
  pages: [Paper],
  continued: [Paper],
  asked: Question,
  fates: [Fate],
  book: Phrasebook,
  form: Form,
) {
  require is_regular(asked), asked.item.place is not :ticks(_), 1 <= asked.page <= pages.size
  require are_fair(fates, asked, book)
  require pages_show(pages, asked, fates, form), sheets_show(continued, asked, fates, form)
  claim are_unshortened(pages, continued, asked)

  prove every of: Origin {
    if of.item == asked.item.label {
      reading(runs_on(pages), :answer, of) == kept_text(of, asked, fates)
    }
  } by {
    reading_one_page(pages, asked.page - 1, of, kept_text(of, asked, fates))
  }
}

proof fn names_are_exact(
  pages: [Paper],
  continued: [Paper],
  asked: Question,
  form: Form,
  application: Application,
  catalog: Catalog,
) {
  require asked.is_from(form, application, catalog), application.suits(catalog), is_regular(asked)
  require asked.item.place is not :ticks(_), are_unshortened(pages, continued, asked)
  claim has_exact_names(pages, continued, asked.item, form, application, catalog)

  prove every row in asked.wordings {
    every column, wording in row {
      if asked.slots[column].printer.style is :exact and every letter in wording.plain {
        asked.slots[column].printer.alphabet.letters.has(letter)
      } {
        wording.full == wording.plain
      }
    }
  } by {
    allowed_letters_are_kept(wording.plain, asked.slots[column].printer.alphabet)
  }
}

// A date's box allows all that its pattern prints.
spec fn takes_its_dates(slot: Slot) -> Bool {
  :date(pattern) = slot.printer.style else return true
  (every sign in pattern {
    sign is 'D' | 'M' | 'Y' or slot.printer.alphabet.letters.has(sign)
  })
    and every digit: Char {
      if digit is '0'..='9' { slot.printer.alphabet.letters.has(digit) }
    }
}

proof fn boxes_take_their_dates(asked: Question, form: Form, catalog: Catalog) {
  require asked.has_boxes_of(form, catalog), form_checks.suits_its_field(asked.item, form, catalog)
  claim every slot in asked.slots { takes_its_dates(slot) }
}

proof fn no_digit_is_replaced(wording: Wording, typed: Text?, slot: Slot, form: Form) {
  require takes_its_dates(slot), question.is_wording_of(wording, typed, slot, form)
  claim if slot.printer.style is :date(pattern) and typed is some(date) {
    dates.reads_as(wording.full, pattern, date.char_list())
  }

  allowed_letters_are_kept(wording.plain, slot.printer.alphabet)
}

proof fn dates_are_true(
  pages: [Paper],
  continued: [Paper],
  asked: Question,
  form: Form,
  application: Application,
  catalog: Catalog,
) {
  require asked.is_from(form, application, catalog), application.suits(catalog), is_regular(asked)
  require asked.item.place is not :ticks(_), are_unshortened(pages, continued, asked)
  require form_checks.suits_its_field(asked.item, form, catalog)
  claim has_true_dates(pages, continued, asked.item, application, catalog)

  boxes_take_their_dates(asked, form, catalog)
  prove every entry, row in asked.wordings {
    every column, wording in row {
      if asked.slots[column].printer.style is :date(pattern)
          and asked.typed[entry][column] is some(date) {
        dates.reads_as(wording.full, pattern, date.char_list())
      }
    }
  } by {
    no_digit_is_replaced(wording, asked.typed[entry][column], asked.slots[column], form)
  }
}

proof fn names_and_dates_are_exact(
  pages: [Paper],
  continued: [Paper],
  asked: Question,
  fates: [Fate],
  book: Phrasebook,
  form: Form,
  application: Application,
  catalog: Catalog,
) {
  require asked.is_from(form, application, catalog), application.suits(catalog), is_regular(asked)
  require are_fair(fates, asked, book), pages.size == form.pages.size
  require pages_show(pages, asked, fates, form), sheets_show(continued, asked, fates, form)
  require form_checks.suits_its_field(asked.item, form, catalog)
  claim has_exact_names(pages, continued, asked.item, form, application, catalog)
  claim has_true_dates(pages, continued, asked.item, application, catalog)

  // Only a choice has tick boxes.
  if asked.item.place is :ticks(_) { return }
  only_text_is_shortened(pages, continued, asked, fates, book, form)
  names_are_exact(pages, continued, asked, form, application, catalog)
  dates_are_true(pages, continued, asked, form, application, catalog)
}
