# Notes

## Rules that must always hold
1. Nothing is silently cut off, and nothing is repeated. Each answer, list entry and chosen option that an item asks for is ticked or printed whole exactly once, on the form or on a continuation sheet, or else the clerk is told why not. No box is ticked for an option that wasn't chosen, and `other` only if something moved.
2. Names and document numbers are never abbreviated. Other text is shortened only when its full wording, spaced as it would be printed, doesn't fit its box, and only by approved abbreviations.
3. Every difference between what the clerk typed and what is printed is listed, including whatever a date's pattern leaves out. Making an answer's listed changes in order gives exactly what was printed.
4. A box holds only its allowed letters, and no cell is printed twice.
5. Whatever moves to a sheet leaves a reference on the form, and the sheet refers back to it. Two items' references can be told apart on paper, even among the filler.
6. Dropping a character never joins two numbers that the clerk could see were apart in a text answer, on a page or on a sheet.
7. Read by its pattern, a printed date has the day, month and year that were entered.
8. An option is never abbreviated or respelled into what another option of its field could read as. Any approved abbreviation counts in that, and not just those that the service would pick.
9. A filler closes every cell of a box or a column, apart from the spaces in what's printed there, and changes nothing else. Take away its runs, and the layout is just what it would be with no filler.
10. No amendment of a field makes a stored application or form invalid.
11. Correcting or deleting a form or an application changes nothing if the revision that's named isn't the current one.

## Other rules

### Fields and applications
- A field is never deleted. It can get a new title and new parts, text can become a name or a document number, and a choice can gain options or reorder them. Changing its shape, losing an option, or changing a kind to or from a date or a choice gets 409.
- No option is blank, and no two differ only by case or tidying. They're compared one letter at a time, so `ß` isn't taken for `ss`. A bad list of them gets 422 `invalid`, even if it also loses an option.
- An application is refused if an answer has no field or has the wrong shape. No answer is required. File numbers are unique, ignoring case.
- A date and a choice are taken exactly as they're typed, so one with a space around it is refused. A list of choices can't repeat one, but two records of a list may have the same choice.

### Forms
- A form is refused if its boxes overlap or run off a page, two items have one label, or an abbreviation isn't shorter than its phrase. Labels count as one if they differ only in their spaces, or in Unicode's variants of a character, as `1` and `１` do.
- A stored form that today's checks would refuse gets 422 `invalid` on a layout, with its `field`, until a supervisor revises it.
- A form asks for a list once. It may ask for a single answer any number of times.
- A space is a letter like any other, so a box takes one only if its `letters` have it. No other blank character, such as the braille blank, may be in a form's letters, labels, marker, headings or filler.
- A pattern has one or more of `DD`, `MM` and `YYYY` or `YY`, in capitals and each at most once, and no other letters or digits of any script. It has to fit its box's width. The box has to allow all ten digits and the pattern's other characters, which aren't tidied or put in capitals.
- An item of tick boxes has one for at least one option. Each is one cell, and takes `X` whatever the form's letters.
- Unicode's categories decide whether a filler is punctuation or a symbol. Wherever they're printed, no two references may differ only by the filler at either end, as `*1` and `*1-` do by `-`, and none may be nothing but the filler. A single date has no reference. Whatever is wrong with a filler, the `field` at fault is `filler`.

### Letters and spaces
- Tidying puts single spaces between words, joins loose accents to their letters, and uses Unicode's usual (NFC) codes. Capitals apply to the whole form, even in a box that allows only small letters.
- A letter is replaced only where it isn't allowed, and after it's been tidied and put in capitals. So a form's letters and replacements need the usual codes. A replacement isn't replaced again.
- A replacement may drop punctuation, spaces, accents, invisible characters, `°` and the Cyrillic soft and hard signs, but never a whole answer. It can't drop anything else, such as `№`, `º`, `½`, `Ⅲ`, `€` or an Indic vowel sign.
- An invisible character is one that Unicode calls default ignorable, such as a soft hyphen or a zero-width space. Dropping only those from between two digits leaves no space.
- A text is respaced after its abbreviations and replacements, on a page or on a sheet. Spaces that end up side by side print as one, even those that replacements make.
- A layout is `unprintable` if a letter is neither allowed nor replaced, or if two digits need a space that their box doesn't allow. For that space, the `letters` are the visible characters and spaces that were dropped. It's the full wording that counts, even if the text would be abbreviated or moved.

### Abbreviations and options
- Abbreviations match whole words in any case, though Turkish `İ` isn't taken for `i`. A hyphen or an apostrophe ends a word, and an invisible character doesn't. The one that saves the most cells goes first, the leftmost on a tie, and they stop as soon as the text fits.
- An abbreviation is ranked by what it alone would save, as the text would be spaced. It isn't used if, alone or beside those already made, it saves nothing or needs a letter or a space that the box doesn't allow.
- If abbreviations aren't enough, none is kept, and the answer moves whole. They also aren't enough if they give what another option could read as. So if "Soltero" and "Separado" are both abbreviated to `S`, neither prints as that.
- If replaced or dropped letters make an option the same as another, as with "M-1" and "M1", the layout is `unprintable`, and the `letters` are all that it has replaced or dropped. An option that needs no replacement still prints.
- An option is compared with those that its field has now, cell by cell in its box's letters, whatever the box's size. So case and spaces count. An option that has a tick box is among those others, and one whose full wording the box can't print isn't.
- A form is accepted even if it can't print some of a choice's options. A layout is refused only if one of those is chosen, and has no tick box.

### Boxes, rows and sheets
- Every character takes a cell, even a space at the end or the start of a line. A line ends after a space if the rest still fits below, and otherwise in the middle of a word. A word as wide as its box is broken too, if a space begins its line. A reference is never broken.
- For breaking lines, each character of a separator that has no space counts as a space does, though not inside an answer. So a separator may begin a line, or be split over two, if the entry before it ends at or near the box's edge.
- Entries that share a box are abbreviated only if that keeps them all in it. Otherwise the first few stay in full, and the rest move. Each is respaced by itself, and the separator is printed as the form gives it.
- An entry of repeating rows moves whole if any part doesn't fit, and later entries keep their own rows. Without `reference_at`, its row shows the reference, and if there are more entries than rows, the last row is given up for that.
- A record takes its row even if the form asks for none of its parts.
- A sheet spells an answer with its box's letters, or with the form's for an option that has no tick box, and a date keeps its pattern. A sheet's headings aren't limited to those letters.
- An entry runs over two sheets only if it's longer than one, and then has its heading on each.
- The filler isn't tidied, put in capitals or replaced. It's in unused rows and unanswered boxes too, but not in tick boxes, at `reference_at`, between boxes or on sheets.

### A layout's reply
- A tick's `purpose` is `tick`, and the filler's is `filler`. The `of` of the filler, and of the tick for `other`, names the whole item. Each line of a box has at most one run of filler, and it isn't an alteration.
- A `replaced` change is of one letter, and a `respaced` one is of the whole text. An abbreviation's `at` counts characters from 0, in the answer as it was before any abbreviation.
- A date is listed as `formatted` even if it prints just as it was typed. Its `left_out` has any of `year`, `century`, `month` and `day`. A pattern with no year leaves out `year`, and not `century` too.

### Staff, storage and limits
- Only the latest revision of a form or an application is kept, and a layout is always of those.
- Nobody can disable a head of section. A successor takes over the account and changes its password.
- There's no limit on storage but memory. When that's full, writes get 507 until a supervisor deletes something.
- Limits: 2,000 fields, of 20 parts and 2 MiB. An application has 256 KiB, with 2,000 characters to an answer and 200 entries to a list. A form has 2 MiB, 50 pages of 300 by 300 cells, 500 items, 5,000 boxes (counting tick boxes and each `other`) and 500 letters, with 1,000 replacements of up to 4 characters and 1,000 abbreviations of up to 60.
