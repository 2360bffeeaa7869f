// Fits one application onto one form.
part proofs/layout

import json { Json }
import ./alterations { Alteration }
import ./application { Application }
import ./dates
import ./field { Catalog }
import ./filler
import ./form { Form }
import ./form_checks
import ./omissions
import ./paper { Paper, reading, runs_on }
import ./phrasebook { Phrasebook }
import ./placing { Fate }
import ./printing { Slot }
import ./promise {
  are_fair, column_of, entry_of, full_text, has_exact_names, has_no_open_cell, has_true_dates,
  is_approved_by, kept_text, pages_show, pages_tick, sheets_show,
}
import ./question { is_regular, Origin, Question }
import ./sheet_notes
import ./sheets
import ./spelling { Alphabet }
import ./wording { Wording }
import ./writing

pub data Layout {
  pages: List<Paper>,
  sheets: List<Paper>,
  alterations: List<Alteration>,
  unanswered: List<Origin>,
  not_asked: List<Text>,
}

pub Layout is Json

// Fails with `question.CannotPrint` if an answer has a letter that its box can't take.
pub fn lay_out(form: Form, application: Application, catalog: Catalog) -> Layout {
  proved require form_checks.has_distinct_boxes(form.items()) and application.suits(catalog)
  proved require every item in form.items() {
    form_checks.suits_its_field(item, form, catalog) and form_checks.has_margin_for_ticks(item)
  }

  claim if succeeds { result.pages.size == form.pages.size }

  // Every entry that an item asks for is ticked or printed exactly once, on its page or on the
  // sheets.
  claim if succeeds {
    every item in form.items() {
      any asked: Question, fates: List<Fate> {
        identical(asked.item, item)
          and asked.is_from(form, application, catalog)
          and are_fair(fates, asked, phrasebook_of(form))
          and pages_show(result.pages, asked, fates, form)
          and pages_tick(result.pages, asked, fates)
          and sheets_show(result.sheets, asked, fates, form)
      }
    }
  }

  // A name or a number is only tidied and put in capitals, if its box has the letters.
  claim if succeeds {
    every item in form.items() {
      has_exact_names(result.pages, result.sheets, item, form, application, catalog)
    }
  }

  claim if succeeds {
    every item in form.items() {
      has_true_dates(result.pages, result.sheets, item, application, catalog)
    }
  }

  claim if succeeds and form.filler is not none {
    every index, page in form.pages { has_no_open_cell(result.pages[index].runs, page.items) }
  }

  questions = question.gather(form, application, catalog)
  prove every asked in questions { is_regular(asked) }

  (written, fates) = writing.fill_in_pages(form, questions, phrasebook_of(form))
  spec before = written
  pages = filler.strike_out(written, form)
  prove every i, asked in questions {
    pages_show(pages, asked, fates[i], form) and pages_tick(pages, asked, fates[i])
  } by {
    striking_keeps_answers(before, pages, asked, fates[i], form)
  }

  notes = sheet_notes.all_notes(form, questions, fates)
  continued = sheets.lay_out(notes, form, application.file_number)
  prove every i, asked in questions { sheets_show(continued.papers, asked, fates[i], form) }

  prove every i, item in form.items() {
    has_exact_names(pages, continued.papers, item, form, application, catalog)
      and has_true_dates(pages, continued.papers, item, application, catalog)
  } by {
    names_and_dates_are_exact(
      pages,
      continued.papers,
      questions[i],
      fates[i],
      phrasebook_of(form),
      form,
      application,
      catalog,
    )
  }

  Layout {
    pages,
    sheets: continued.papers,
    alterations: alterations.list(questions, fates, continued.starts),
    unanswered: omissions.unanswered(questions, application),
    not_asked: omissions.not_asked(questions, application),
  }
}

fn phrasebook_of(form: Form) -> Phrasebook {
  claim every key, shortened in result.shorts { is_approved_by(form, key, shortened) }

  var book = Phrasebook()
  for phrase, short in form.abbreviations { book.add(form.plain(phrase), form.plain(short)) }
  book
}
