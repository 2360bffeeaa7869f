# Reviews

## 2027-01-08, at f7af0ca

Three small bugs were found. None loses data, and nothing panicked.

### What was tried
All of it was on the built server.
- About 65,000 random layouts, of every kind of field and place, each with and without a filler. In all of them the listed changes gave what was printed, no cell was printed twice or off the paper, each box was closed with only its own letters, and the filler changed nothing else.
- Odd fillers, dates at the ends of their range, repeated and misspelled JSON keys, broken UTF-8, and paging through odd file numbers.
- A stranger, a clerk doing a supervisor's work, a disabled clerk, and a supervisor acting on a peer and on the head.
- Sixteen callers entering one file number at once, and then correcting one revision. One won each time.
- A kill while six callers were writing. All 3,252 acknowledged applications were there after the restart.
- 200 forms of nearly 2 MiB, 200 applications of nearly 256 KiB, and a layout of 790 MB, made with letters that tidying turns into three. That took 3 s and 2.2 GB.

### Bugs, worst first
Unless it says otherwise, each form below is in capitals, and allows A to Z, 0 to 9, the space, `*`, `/` and `-`.

**1. If a list's separator has no space, a surname or a document number is broken in the middle, with room to spare.**
- Input: the list of names "Garcia" and "Marquez", in `{"box": {"row": 1, "column": 1, "width": 10, "lines": 3, "separator": "/"}}`, with the filler `-`.
- Right: `GARCIA/---` and then `MARQUEZ---`. NOTES.md says "Lines break between words if there's room for that", and two surnames are two words. With a space as the separator, each does get its own line.
- Seen: `GARCIA/MAR` and then `QUEZ------`, with the third line unused. Likewise, with no filler, the document numbers "AB1234567" and "CD7654321" in two lines of 12 print as `AB1234567/CD` and `7654321`.

**2. A form is accepted whose filler makes two items' references look alike.**
- Input: the filler is `-`. Items `1` and `1-` each have one repeating row, for their own records with the text parts `x` and `y`, and no `reference_at`. Item `1` has the columns `[{"part": "x", "width": 2}, {"part": "y", "across": 2, "width": 8}]`, and item `1-` has `[{"part": "x", "width": 3}, {"part": "y", "across": 3, "width": 7}]`. The answers are `[{"x": "Bogota"}]` and `[{"x": "Cali"}]`, so both move.
- Right: 422 `invalid`, with the field `filler`. README.md says that a filler "can't make two references look alike, as `-` would in the boxes of items `1` and `1-`", and NOTES.md lets them pass only if "the filler can follow neither". The form is refused if item `1`'s first column is 3 wide.
- Seen: 201, and both rows print `*1--------`.

**3. A blank date or choice gets the wrong refusal.**
- Input: `POST /applications` with `"answers": {"d": ""}`, where `d` is one date, or one choice.
- Right: 422 `invalid`. It isn't a real date or one of the options, and README.md says that an answer "that breaks those rules gets 422 `invalid`".
- Seen: 400 `bad_request`, with "must be 1 to 2,000 characters, and not blank". The `field` is right.

### For the owner to decide
Each of these was seen, and may be deliberate.
1. **Turning on a filler can change how a document number prints.** On a form that drops `.` and `-`, "1.234.567-8" prints as `12345678` in a box of 8 cells for digits alone. With the filler `-`, that box has to allow `-`, so the hyphen is no longer dropped. The box is then struck out, and `1234567-8` moves to a sheet. This is the first open question in NOTES.md.
2. **Two addresses can still print alike.** With `#` and `-` dropped, "Calle 10 # 2A-34" and "Calle 10 # 2-A34" both print `CALLE 10 2A34`. A space is kept only between the digits 0 to 9, as the ticket asked, but a street number such as 2A is an everyday one, and rule 8 speaks of numbers. "٢-٣" prints as `٢٣` too, in a box that allows those digits.
3. **A replacement can join two numbers.** If `½` is replaced by `1/2`, "Km 2½" prints as `KM 21/2`. The replacement is listed.
4. **A clerk can erase an application without deleting it.** `DELETE` gets 403, but a `PUT` with no answers and another file number gets 200, and no earlier revision is kept.
5. **A reference can run into the next box.** Item 1's `*1` at `reference_at`, just before a box that has "2", reads `*12`, which is item 12's reference.
6. **The filler can hide the end of an answer.** With `-`, the blood groups "O-" and "O" both print `O---`, with no warning. A filler that's the marker is accepted too, and gives `RUIZ *1***`.
7. **A record can look as if it weren't there.** If the form asks for none of the parts that it has, its row is now struck out just like an unused one. If it moves, the sheet has a heading with nothing under it. The reply's `unanswered` and `not_asked` do show it.
8. **An answer can move though approved abbreviations would make it fit.** "Avenida Carrera Septima" prints as `AV CRA 7` in 9 cells, with "avenida" as "Av" and "carrera septima" as "Cra 7". Approve "avenida carrera" as "AK" as well, and it moves to a sheet, since the largest saving goes first.
9. **A date from repeating rows can be broken on a sheet.** README.md says that "Repeating rows keep each date whole". On a sheet of 50 columns, beside a part whose name has 32 letters, the pattern `DD  /  MM  /  YYYY` has its year on the next line.
