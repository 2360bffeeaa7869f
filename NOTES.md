# Notes

## Rules that must always hold
1. Nothing is silently cut off, and nothing is repeated. Each answer, list entry and chosen option that an item asks for is ticked or printed whole exactly once, on the form or on a continuation sheet, or else the clerk is told why not. No box is ticked for an option that wasn't chosen, and `other` only if something moved.
2. Names and document numbers are never abbreviated. Other text is shortened only when its full wording, spaced as it would be printed, doesn't fit its box, and only by approved abbreviations.
3. Every difference between what the clerk typed and what is printed is listed, including whatever a date's pattern leaves out. Making an answer's listed changes in order gives exactly what was printed.
4. A box holds only its allowed letters, and no cell is printed twice.
5. Whatever moves to a sheet leaves a reference on the form, and the sheet refers back to it. Two items' references can be told apart on paper, even among the filler.
6. Dropping a character never joins two numbers that the clerk could see were apart in a text answer, on a page or on a sheet.
7. Read by its pattern, a printed date has the day, month and year that were entered.
8. An option is never abbreviated or respelled into what another option of its field could read as. Any approved abbreviation counts in that, and not just those that the service would pick.
9. A filler closes every cell of a box or a column, apart from the spaces in what's printed there, and changes nothing else. Take away its runs, and the layout is just what it would be with no filler.
10. No amendment of a field makes a stored application or form invalid.
11. Correcting or deleting a form or an application changes nothing if the revision that's named isn't the current one.

## Other rules
- Every character takes a cell, even a space at the end or the start of a line. Lines break between words if there's room for that, and otherwise in the middle of one. A word as wide as its box is broken too, if a space begins its line. A reference is never broken.
- For breaking lines, each character of a separator that has no space counts as a space does. So one may begin a line, or be split over two, if the entry before it ends at or near the box's edge.
- Abbreviations match whole words in any case, though Turkish `İ` isn't taken for `i`. A hyphen or an apostrophe ends a word, and an invisible character doesn't. The one that saves the most cells goes first, the leftmost on a tie, and they stop as soon as the text fits.
- An abbreviation is ranked by what it alone would save, as the text would be spaced. It isn't used if, alone or beside those already made, it saves nothing or needs a letter or a space that the box doesn't allow.
- If abbreviations aren't enough, none is kept, and the answer moves whole. A sheet always has the full wording, spelled with its box's letters. A sheet's headings aren't limited to those letters.
- Entries that share a box are abbreviated only if that keeps them all in it. Otherwise the first few stay in full, and the rest move. Each is respaced by itself, and the separator is printed as the form gives it.
- An entry of repeating rows moves whole if any part doesn't fit, and later entries keep their own rows. Without `reference_at`, its row shows the reference, and if there are more entries than rows, the last row is given up for that.
- A record takes its row even if the form asks for none of its parts.
- An entry runs over two sheets only if it's longer than one, and then has its heading on each.
- A letter is replaced only where it isn't allowed, and after it's been tidied and put in capitals. So a form's letters and replacements need Unicode's usual (NFC) codes. A replacement isn't replaced again. It may drop punctuation, spaces, accents, invisible characters, `°` and the Cyrillic soft and hard signs, but nothing else, such as `№`, `º`, `½`, `Ⅲ`, `€` or an Indic vowel sign, and never a whole answer.
- A letter or a space that the full wording needs, and the box can't print, stops the layout even if the text would be abbreviated or moved.
- An invisible character is one that Unicode calls default ignorable, such as a soft hyphen or a zero-width space.
- Capitals apply to the whole form, even in a box that allows only small letters.
- A space is a letter like any other, so a box takes one only if its `letters` have it. No other blank character, such as the braille blank, may be in a form's letters, labels, marker, headings or filler.
- A form is refused if its boxes overlap or run off a page, two items have one label, or an abbreviation isn't shorter than its phrase. Labels count as one if they differ only in their spaces, or in Unicode's variants of a character, as `1` and `１` do.
- It's for the supervisor to choose a marker that answers don't have, and labels that don't resemble each other, as `O` and `0` do. So is choosing a filler that won't be taken for a separator, the marker or the end of an answer.
- Unicode's categories decide whether a filler is punctuation or a symbol. It isn't tidied, put in capitals or replaced.
- A form asks for a list once. It may ask for a single answer any number of times.
- A field is never deleted. It can get a new title and new parts, and text can become a name or a document number, but it can't change its shape.
- A date and a choice are taken exactly as they're typed, so one with a space around it is refused. Two records of a list may have the same choice.
- A pattern's `DD`, `MM` and year are in capitals, and the letters and digits that it can't have are those of any script. Its other characters aren't tidied or put in capitals.
- A date is listed as `formatted` even if it prints just as it was typed. A pattern with no year leaves out `year`, and not `century` too.
- Options are compared one letter at a time, once tidied and ignoring case, so `ß` isn't taken for `ss`. A bad list of them gets 422 `invalid`, even if it also loses an option.
- A form is accepted even if it lacks the letters for some of a choice's options. A layout is refused only if one of those is chosen, and has no tick box.
- What an option prints is compared with the others cell by cell, so case and spaces count. An option that has a tick box is among those others, and one whose full wording the box can't print isn't. If an option is refused for being respelled as another, the `letters` are all that it has replaced or dropped.
- An application is refused if an answer has no field or has the wrong shape. No answer is required. File numbers are unique, ignoring case.
- All staff see all applications. Only the latest revision of a form or an application is kept, and a layout is always of those.
- Nobody can disable a head of section. A successor takes over the account and changes its password.
- There's no limit on storage but memory. When that's full, writes get 507 until a supervisor deletes something.
- Limits: 2,000 fields, of 20 parts and 2 MiB. An application has 256 KiB, with 2,000 characters to an answer and 200 entries to a list. A form has 2 MiB, 50 pages of 300 by 300 cells, 500 items, 5,000 boxes (counting tick boxes and each `other`) and 500 letters, with 1,000 replacements of up to 4 characters and 1,000 abbreviations of up to 60.
