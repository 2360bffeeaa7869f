// Makes the changes that a layout lists, so that a test can compare the result with the paper. It
// uses none of the code that made them.
import ./alterations { Change }
import ./layout { Layout }
import ./question { Origin }

pub fn changes_of(layout: Layout, origin: Origin) -> List<Change> {
  layout.alterations.filter(each => each.origin.value == origin).map(each => each.change.value)
}

// Makes the listed changes to what was typed.
pub fn replayed(answer: Str, changes: [Change], is_approved: fn(Text, Text) -> Bool) -> Text {
  var text = copy answer, removed = 0
  for change in changes {
    match change {
      :tidied(rewrite) | :capitalized(rewrite) | :respaced(rewrite) | :ticked(rewrite) => {
        expect rewrite.from == text and rewrite.to != text
        text = rewrite.to
      }
      :formatted(date) => {
        expect date.from == text
        text = date.to
      }
      :abbreviated(short) => {
        expect is_approved(short.from, short.to)
        (letters, start) = (text.char_list(), short.at - removed)
        end = start + short.from.char_count()
        expect Text.from_chars(letters[start..end]) == short.from
        text = Text.from_chars(letters[..start]) + short.to + Text.from_chars(letters[end..])
        removed += short.from.char_count() - short.to.char_count()
      }
      :replaced(rewrite) => {
        expect text.contains(rewrite.from)
        text = text.replace(rewrite.from, rewrite.to)
      }
      :moved(_) => {}
    }
  }

  text
}
