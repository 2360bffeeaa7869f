# Notes

## Open questions
- **May one form ask for the same list twice,** as with surnames at the top of every page? SPEC.md says that each entry appears exactly once, so such a form is refused. A single answer may be asked for any number of times.
- **Should the start of a long answer stay in its box?** Here the whole answer moves to the continuation sheet, so that half a name or address can never be taken for all of it.
- **Should a letter with no approved replacement stop the form?** Here it does, and the clerk is told which letters are at fault. The service never guesses a spelling.

## Rules that must always hold
1. Nothing is silently cut off. An answer is printed whole in its box or on a continuation sheet, or the clerk is told why not.
2. Every list entry appears exactly once, on the form or on a continuation sheet.
3. Names and document numbers are never abbreviated.
4. Other text is shortened only when its full wording doesn't fit its box, and only by approved abbreviations.
5. Every difference between what the clerk typed and what is printed is listed.
6. A box holds only its allowed letters, and no cell is printed twice.
7. Whatever moves to a sheet leaves a reference on the form, and the sheet refers back to it.
