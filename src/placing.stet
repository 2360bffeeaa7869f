// Decides which of an item's entries stay on the form, and which move to a continuation sheet.
// A single answer is treated as a list of one. An entry is never split between the two.
import ./fitting { is_whole }
import ./phrasebook { Phrasebook }
import ./printing { Slot }
import ./wording { Fitted, is_in_full, Wording }

// What becomes of one entry. On the form, it has a text for each of its item's columns. A moved
// entry holds nothing, since the sheet always has its full wording.
pub type Fate = on_form(List<Fitted>) | ticked | moved

// Returns what to print for the entries that stay in a shared box, which are the first few. The
// rest move. `separator` and `reference` are sizes, and `reference` is none if it's printed
// elsewhere.
pub fn fill_box(
  entries: [Wording],
  slot: Slot,
  separator: Size,
  reference: Size?,
  book: Phrasebook,
) -> List<Fitted> {
  // A box needs no room for the reference if its only entry fits, as a single date does.
  require (reference else 0) <= slot.capacity
    or entries.size <= 1 and entries.all(entry => entry.full.size <= slot.capacity)
  spec fits_in_full =
    entries.sum(entry => entry.full.size) + separator * (entries.size - 1) <= slot.capacity
  claim result.size <= entries.size
  claim if fits_in_full { result.size == entries.size }
  claim every i in 0..result.size { is_whole(result[i], entries[i], slot, book) }

  // Nothing is abbreviated unless it's text, it has to be, and that keeps everything in the box.
  claim if fits_in_full or slot.printer.style is not :text or result.size < entries.size {
    every i in 0..result.size { is_in_full(result[i], entries[i]) }
  }

  // The box has room for what stays, and for the reference if anything moves.
  claim if result.size > 0 {
    result.sum(each => each.text.size)
        + separator * (result.size - 1)
        + (if result.size < entries.size and reference is some(size) {
          separator + size
        } else {
          0
        })
      <= slot.capacity
  }

  room = slot.capacity - separator * (entries.size - 1)
  if fitting.fit(entries, room, slot, book) is some(fitted) { return fitted }

  // The last entry is followed by the reference, or else needs no separator.
  ending = if reference is some(size) { size } else { -separator }
  var kept = List<Fitted>(), used = 0
  for index, entry in entries {
    invariant kept.size == index and (index == 0 or used + ending <= slot.capacity)
    invariant used == kept.sum(each => each.text.size) + separator * index

    used += entry.full.size + separator
    if used + ending > slot.capacity { break }
    kept.push(entry.in_full())
  }

  kept
}

// Returns what to print in each column of an entry's row, or none if any column is too small.
fn fill_row(entry: [Wording], slots: [Slot], book: Phrasebook) -> List<Fitted>? {
  require entry.size == slots.size
  claim if result is some(row) { is_faithful(row, entry, slots, book) }
  claim if fits_as_it_is(entry, slots) { result is not none }

  var row = List<Fitted>()
  for column, slot in slots {
    fitted = try fitting.fit([entry[column]], slot.capacity, slot, book)
    row.push(fitted[0])
  }

  row
}

spec fn fits_as_it_is(entry: [Wording], slots: [Slot]) -> Bool {
  entry.size == slots.size and every i in 0..slots.size { entry[i].full.size <= slots[i].capacity }
}

// Each column's text fits whole, and is in full unless it's text whose full wording doesn't fit.
spec fn is_faithful(row: [Fitted], entry: [Wording], slots: [Slot], book: Phrasebook) -> Bool {
  row.size == slots.size and entry.size == slots.size and every i in 0..slots.size {
    row[i].text.size <= slots[i].capacity
      and is_whole(row[i], entry[i], slots[i], book)
      and (is_in_full(row[i], entry[i])
        or slots[i].printer.style is :text and entry[i].full.size > slots[i].capacity)
  }
}

// Returns the fate of each entry. The nth entry takes the nth row, so a second surname never slides
// into the box for the first. Without a margin, the row of an entry that moves holds the reference,
// so if there are more entries than rows, the last row is given up for that.
pub fn fill_rows(
  entries: [List<Wording>],
  slots: [Slot],
  rows: Size,
  has_margin: Bool,
  book: Phrasebook,
) -> List<Fate> {
  require rows >= 1, every entry in entries { entry.size == slots.size }
  claim result.size == entries.size
  claim every i in 0..entries.size {
    if result[i] is :on_form(row) { i < rows and is_faithful(row, entries[i], slots, book) }
  }

  // An entry that fits stays, if it has a row.
  claim every i in 0..min(entries.size, rows) {
    if fits_as_it_is(entries[i], slots) and (has_margin or entries.size <= rows or i < rows - 1) {
      result[i] is :on_form(_)
    }
  }

  // If anything moves, there's somewhere to say so.
  claim if not has_margin and entries.size > rows { result[rows - 1] is :moved }

  usable_rows = if entries.size > rows and not has_margin { rows - 1 } else { rows }
  var fates = List<Fate>()
  for index, entry in entries {
    row = if index < usable_rows { fill_row(entry, slots, book) } else { none }
    fates.push(if row is some(fitted) { :on_form(fitted) } else { :moved })
  }

  fates
}
