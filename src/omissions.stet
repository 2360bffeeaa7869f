// What a form and an application don't have in common, so that neither gap goes unnoticed.
import ./application { Answer, Application }
import ./question { Origin, Question }

// Returns the items, and the parts of entries, that the clerk gave no answer for. An empty list is
// an answer.
pub fn unanswered(questions: [Question], application: Application) -> List<Origin> {
  var missing = List<Origin>()
  for asked in questions {
    if not application.answers.has(asked.item.source) { missing.push(asked.whole()) }
    for entry, values in asked.typed {
      for column, value in values {
        if value is none { missing.push(asked.origin(entry, column)) }
      }
    }
  }

  missing
}

// Returns the answers that the form has no box for, as "job" or "addresses.host".
pub fn not_asked(questions: [Question], application: Application) -> List<Text> {
  var left_out = List<Text>()
  for source, answer in application.answers {
    if questions.first_where(each => each.item.source == source) is some(asked) {
      for part in parts_in(answer) {
        if not asked.parts.has(some(part)) { left_out.push("{source}.{part}") }
      }
    } else {
      left_out.push(source)
    }
  }

  left_out
}

fn parts_in(answer: Answer) -> Set<Text> {
  var parts = Set<Text>()
  if answer is :list(entries) {
    for entry in entries {
      if entry is :record(values) {
        for part, _ in values { parts.add(part) }
      }
    }
  }

  parts
}
