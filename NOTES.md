# Notes

## Open questions
- Which abbreviations count in what another option "could read as"? For now, any of the approved ones do, and not just those that the service would pick for it, since a reader can't know which those are. So "Trabajador independiente" moves instead of printing `TRABAJADOR IND`, if "industrial" is `IND` too, even though "Trabajador industrial" would always have its first word abbreviated first.

## Rules that must always hold
1. Nothing is silently cut off. An answer is printed whole in its box or on a continuation sheet, or the clerk is told why not.
2. Every list entry appears exactly once, on the form or on a continuation sheet.
3. Names and document numbers are never abbreviated.
4. Other text is shortened only when its full wording, spaced as it would be printed, doesn't fit its box, and only by approved abbreviations.
5. Every difference between what the clerk typed and what is printed is listed. Making an answer's listed changes in order gives exactly what was printed.
6. A box holds only its allowed letters, and no cell is printed twice.
7. Whatever moves to a sheet leaves a reference on the form, and the sheet refers back to it. Two items' references can be told apart on paper.
8. Dropping a character never joins two numbers that the clerk could see were apart in a text answer, on a page or on a sheet.
9. Every chosen option that an item asks for is ticked, printed or on a sheet, exactly once. No box is ticked for an option that wasn't chosen, and `other` only if something moved.
10. Read by its pattern, a printed date has the day, month and year that were entered. Whatever it leaves out is listed.
11. No amendment of a field makes a stored application or form invalid.
12. With a filler, no cell of a box or a column is left open, apart from the spaces in what's printed there.
13. Take away the filler's runs, and the layout is just what it would be with no filler.
14. Correcting or deleting a form or an application changes nothing if the revision that's named isn't the current one.
15. The filler never makes two items' references read alike.
16. An option is never abbreviated or respelled into what another option of its field would read as.

## Other rules
- Every character takes a cell, even a space at the end or the start of a line. Lines break between words if there's room for that, and otherwise in the middle of one. A word as wide as its box is broken too, if a space begins its line. A reference is never broken.
- For breaking lines, each character of a separator that has no space counts as a space does. So one may begin a line, or be split over two, if the entry before it ends at or near the box's edge.
- Abbreviations match whole words in any case, though Turkish `İ` isn't taken for `i`. A hyphen or an apostrophe ends a word, and an invisible character doesn't. The one that saves the most cells goes first, the leftmost on a tie, and they stop as soon as the text fits.
- An abbreviation is ranked by what it alone would save, as the text would be spaced. It isn't used if, alone or beside those already made, it saves nothing or needs a letter or a space that the box doesn't allow.
- If abbreviations aren't enough, none is kept, and the answer moves whole. A sheet always has the full wording, spelled with its box's letters. A sheet's headings aren't limited to those letters.
- Entries that share a box are abbreviated only if that keeps them all in it. Otherwise the first few stay in full, and the rest move. Each is respaced by itself, and the separator is printed as the form gives it.
- An entry of repeating rows moves whole if any part doesn't fit, and later entries keep their own rows. Without `reference_at`, its row shows the reference, and if there are more entries than rows, the last row is given up for that.
- A record takes its row even if the form asks for none of its parts.
- An entry runs over two sheets only if it's longer than one, and then has its heading on each.
- A letter is replaced only where it isn't allowed, and after it's been tidied and put in capitals. So a form's letters and replacements need Unicode's usual (NFC) codes. A replacement isn't replaced again. It may drop punctuation, spaces, accents, invisible characters, `°` and the Cyrillic soft and hard signs, but nothing else, such as `№`, `º`, `½`, `Ⅲ`, `€` or an Indic vowel sign, and never a whole answer. Which of those to drop is the supervisor's choice.
- A letter with no approved replacement stops the layout. So does a space that the full wording needs and the box doesn't allow, even if the text would be abbreviated or moved.
- An invisible character is one that Unicode calls default ignorable, such as a soft hyphen or a zero-width space.
- Capitals apply to the whole form, even in a box that allows only small letters.
- A space is a letter like any other, so a box takes one only if its `letters` have it. No other blank character, such as the braille blank, may be in a form's letters, labels, marker, headings or filler.
- A form is refused if its boxes overlap or run off a page, two items have one label, or an abbreviation isn't shorter than its phrase. Labels count as one if they differ only in their spaces, or in Unicode's variants of a character, as `1` and `１` do.
- It's for the supervisor to choose a marker that answers don't have, and labels that don't resemble each other, as `O` and `0` do. So is choosing a filler that won't be taken for a separator, the marker or the end of an answer.
- A filler is one character that Unicode calls punctuation or a symbol, and isn't tidied, put in capitals or replaced. Whatever is wrong with a filler, the `field` at fault is `filler`.
- A form asks for a list once. It may ask for a single answer any number of times.
- A field is never deleted. It can get a new title and new parts, text can become a name or a document number, and a choice can gain options or reorder them. It can't change its shape or lose an option, and no kind changes to or from a date or a choice.
- A date and a choice are taken exactly as they're typed, so one with a space around it is refused. Two records of a list may have the same choice.
- A pattern's `DD`, `MM` and year are in capitals, and the letters and digits that it can't have are those of any script. Its other characters aren't tidied or put in capitals.
- A single date never moves, so its item needs no `reference_at`. A date in a shared box may be broken at the end of a line, and repeating rows keep each date whole.
- A date is listed as `formatted` even if it prints just as it was typed. A pattern with no year leaves out `year`, and not `century` too.
- Options are compared one letter at a time, once tidied and ignoring case, so `ß` isn't taken for `ss`. A bad list of them gets 422 `invalid`, even if it also loses an option.
- A form is accepted even if it can't print some of a choice's options. A layout is refused only if one of those is chosen, and has no tick box.
- What an option prints is compared with the others cell by cell, so case and spaces count. An option that has a tick box is among those others, and one whose full wording the box can't print isn't. If an option is refused for being respelled as another, the `letters` are all that it has replaced or dropped.
- An application is refused if an answer is blank, has no field or has the wrong shape. No answer is required. File numbers are unique, ignoring case.
- All staff see all applications. Only the latest revision of a form or an application is kept, and a layout is always of those.
- Nobody can disable a head of section. A successor takes over the account and changes its password.
- There's no limit on storage but memory. When that's full, writes get 507 until a supervisor deletes something.
- Limits: 2,000 fields, of 20 parts and 2 MiB. An application has 256 KiB, with 2,000 characters to an answer and 200 entries to a list. A form has 2 MiB, 50 pages of 300 by 300 cells, 500 items, 5,000 boxes (counting tick boxes and each `other`) and 500 letters, with 1,000 replacements of up to 4 characters and 1,000 abbreviations of up to 60.
