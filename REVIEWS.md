# Reviews

## 2027-01-08, at f7af0ca

Three small bugs were found. None loses data, and nothing panicked.

### What was tried
All of it was on the built server.
- About 65,000 random layouts, of every kind of field and place, each with and without a filler. In all of them the listed changes gave what was printed, no cell was printed twice or off the paper, each box was closed with only its own letters, and the filler changed nothing else.
- Odd fillers, dates at the ends of their range, repeated and misspelled JSON keys, broken UTF-8, and paging through odd file numbers.
- A stranger, a clerk doing a supervisor's work, a disabled clerk, and a supervisor acting on a peer and on the head.
- Sixteen callers entering one file number at once, and then correcting one revision. One won each time.
- A kill while six callers were writing. All 3,252 acknowledged applications were there after the restart.
- 200 forms of nearly 2 MiB, 200 applications of nearly 256 KiB, and a layout of 790 MB, made with letters that tidying turns into three. That took 3 s and 2.2 GB.

### Bugs, worst first
Unless it says otherwise, each form below is in capitals, and allows A to Z, 0 to 9, the space, `*`, `/` and `-`.

**1. If a list's separator has no space, a surname or a document number is broken in the middle, with room to spare.**
- Input: the list of names "Garcia" and "Marquez", in `{"box": {"row": 1, "column": 1, "width": 10, "lines": 3, "separator": "/"}}`, with the filler `-`.
- Right: `GARCIA/---` and then `MARQUEZ---`. NOTES.md says "Lines break between words if there's room for that", and two surnames are two words. With a space as the separator, each does get its own line.
- Seen: `GARCIA/MAR` and then `QUEZ------`, with the third line unused. Likewise, with no filler, the document numbers "AB1234567" and "CD7654321" in two lines of 12 print as `AB1234567/CD` and `7654321`.

**2. A form is accepted whose filler makes two items' references look alike.**
- Input: the filler is `-`. Items `1` and `1-` each have one repeating row, for their own records with the text parts `x` and `y`, and no `reference_at`. Item `1` has the columns `[{"part": "x", "width": 2}, {"part": "y", "across": 2, "width": 8}]`, and item `1-` has `[{"part": "x", "width": 3}, {"part": "y", "across": 3, "width": 7}]`. The answers are `[{"x": "Bogota"}]` and `[{"x": "Cali"}]`, so both move.
- Right: 422 `invalid`, with the field `filler`. README.md says that a filler "can't make two references look alike, as `-` would in the boxes of items `1` and `1-`", and NOTES.md lets them pass only if "the filler can follow neither". The form is refused if item `1`'s first column is 3 wide.
- Seen: 201, and both rows print `*1--------`.

**3. A blank date or choice gets the wrong refusal.**
- Input: `POST /applications` with `"answers": {"d": ""}`, where `d` is one date, or one choice.
- Right: 422 `invalid`. It isn't a real date or one of the options, and README.md says that an answer "that breaks those rules gets 422 `invalid`".
- Seen: 400 `bad_request`, with "must be 1 to 2,000 characters, and not blank". The `field` is right.

### For the owner to decide
Each of these was seen, and may be deliberate.
1. **Turning on a filler can change how a document number prints.** On a form that drops `.` and `-`, "1.234.567-8" prints as `12345678` in a box of 8 cells for digits alone. With the filler `-`, that box has to allow `-`, so the hyphen is no longer dropped. The box is then struck out, and `1234567-8` moves to a sheet. This is the first open question in NOTES.md.
2. **Two addresses can still print alike.** With `#` and `-` dropped, "Calle 10 # 2A-34" and "Calle 10 # 2-A34" both print `CALLE 10 2A34`. A space is kept only between the digits 0 to 9, as the ticket asked, but a street number such as 2A is an everyday one, and rule 8 speaks of numbers. "٢-٣" prints as `٢٣` too, in a box that allows those digits.
3. **A replacement can join two numbers.** If `½` is replaced by `1/2`, "Km 2½" prints as `KM 21/2`. The replacement is listed.
4. **A clerk can erase an application without deleting it.** `DELETE` gets 403, but a `PUT` with no answers and another file number gets 200, and no earlier revision is kept.
5. **A reference can run into the next box.** Item 1's `*1` at `reference_at`, just before a box that has "2", reads `*12`, which is item 12's reference.
6. **The filler can hide the end of an answer.** With `-`, the blood groups "O-" and "O" both print `O---`, with no warning. A filler that's the marker is accepted too, and gives `RUIZ *1***`.
7. **A record can look as if it weren't there.** If the form asks for none of the parts that it has, its row is now struck out just like an unused one. If it moves, the sheet has a heading with nothing under it. The reply's `unanswered` and `not_asked` do show it.
8. **An answer can move though approved abbreviations would make it fit.** "Avenida Carrera Septima" prints as `AV CRA 7` in 9 cells, with "avenida" as "Av" and "carrera septima" as "Cra 7". Approve "avenida carrera" as "AK" as well, and it moves to a sheet, since the largest saving goes first.
9. **A date from repeating rows can be broken on a sheet.** README.md says that "Repeating rows keep each date whole". On a sheet of 50 columns, beside a part whose name has 32 letters, the pattern `DD  /  MM  /  YYYY` has its year on the next line.

## 2027-01-08, a second look, at 172f68b

Two small bugs were found, both in the limits, and both need a form that no office is likely to write. Neither loses data, and nothing panicked. The code hasn't changed since the review above, so its bugs and questions stand.

### What was tried
All of it was on the built server, and where the first review didn't look.
- Data from the builds at 8aa5398 and 1f26f32, opened by this one. Staff, sessions, fields, forms, applications and layouts were the same, and forms that today's checks refuse got 422. The old builds then refused to start on that data, as did a second server while it was in use.
- Odd names and passwords, changing and restoring a password, signing out, a restart after the head's password had changed, and writes repeated under an idempotency key.
- Memory filled up, with a limit of 256 MB, and then a kill and a restart. Signing in, layouts, disabling and deleting all still worked.
- Each data file cut short, emptied, removed or with a bit changed, and the data reached through a link.
- Paging while rows were deleted, and 2,700 layouts while their form and application were being revised. Each matched the revisions that it named.
- About 40 layouts read by eye, with names in several scripts, odd separators, and answers that resemble a separator or a reference.
- 5,000 date boxes with the longest patterns, a catalog of 1.4 GB, the largest dates beside texts that tidying triples, and the costliest abbreviations in lists. A list of 250 KB of ordinary addresses took 0.1 s.

### Bugs, worst first
Each form below is in capitals, and allows A to Z, 0 to 9, the space, `*`, `/` and `-`. Each has 59 abbreviations, one for every run of n stars, with n from 2 to 60, as in slow/slowest.stet. "A long text" is 2,000 stars.

**1. An accepted form and application can't be laid out, for lack of memory.**
- Input: n stars are abbreviated to n − 1 `B`s. The form's one item is `{"box": {"row": 1, "column": 1, "width": 20}}`, for a list of text. The answer is 90 long texts, which is 180 KB.
- Right: 200, with `*1` in the box and all 90 entries on sheets. Both are within the limits and got 201, and README.md says that "any application can be laid out on an accepted" form.
- Seen: 507 `over_memory` after about 3 s, every time. With 80 entries it succeeds, but takes 2 GB for a reply of 379 KB. With no abbreviations, 100 entries take 0.1 s, and in repeating rows they succeed too.

**2. A layout can take twice as long as the documented slowest, and run out of time.**
- Input: n stars are abbreviated to max(1, n − 1 − n mod 7) `B`s. 499 boxes of 10 cells ask for one text, and one more item has 200 repeating rows of 10 cells, for a list of text. The answers are a long text, and 129 long texts.
- Right: 200. README.md says that "the slowest takes about 13 s", and slow/slowest.stet that it "has to be done within a request's 30 s".
- Seen: 504 `unavailable` at 30 s in two runs of three, with no other caller, and 200 after 27 s in the third. Times varied here: the case in slow/slowest.stet took 11 to 20 s. Changing only its abbreviations, to n / 2 `B`s rounded down, took it from 12 to 15 s up to 21 to 25 s, in alternate runs.

### For the owner to decide
Each of these was seen, and may be deliberate.
1. **Entries that share a box can't always be told apart.** The surnames "Garcia Lopez" and "Ruiz" print just as "Garcia" and "Lopez Ruiz" do. With the separator `/`, the two document numbers "123/2020" and "456" print as `123/2020/456`, and two dates by `MM/YY` as `02/01/04/03`. Nothing warns the clerk or the supervisor.
2. **Two options of a choice can print alike.** A form may abbreviate both "soltero" and "separado" to "S", and "Separado" then prints `S` in a box of 2 cells. With `-` dropped, the option "M-1" prints as `M1`, which is another of its options. The change is listed, but the paper doesn't say which was chosen.
3. **Dropping a sign can change an amount.** With `.`, `,` and `-` dropped, the text "1,5 m y .5 y -3" prints as `1 5 M Y 5 Y 3`.
4. **A dropped sign leaves its spaces in a name or a document number.** With `-` dropped, "Ruiz - Peña" prints as `RUIZ  PENA`, with two cells that the filler leaves open. "AB - 123456" moves from a box of 9 cells, which `AB 123456` would fit.
5. **An answer can pass for a reference, and two references can look the same.** NOTES.md leaves both to the supervisor. But a text's box with no `reference_at` has to allow the marker, so a clerk's "Ext *2" prints as `EXT *2` on a page where item 2 has moved. The labels `A` and Cyrillic `А` are accepted together.
6. **A loose sheet doesn't always identify its form.** Two forms may have the same `code`, and a sheet shows no revision, so sheets for two forms, or from before and after a correction, have the same header.
7. **A deletion ignores revisions.** `DELETE /applications/:id?revision=1` got 204 for an application at revision 400. So a supervisor can delete a correction that they haven't seen.
8. **A supervisor can leave a peer behind.** They can add another supervisor, with a password that they choose, and it still works once they've been disabled. `GET /staff` doesn't say who added whom.
9. **A data file that's cut short after a crash is taken as it is.** After a kill, with the store's journal cut in half, the server started with 65 of 150 acknowledged applications, and logged only that it had removed an incomplete line. After a clean stop it refuses to start. That's how Stet's store works, but README.md says nothing about backups.
