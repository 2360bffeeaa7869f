# Paper Form Box Maps

An HTTP service for a consulate's visa section. Supervisors describe the boxes on each paper form, and clerks enter an application once. For any form, the service returns the characters to print in each cell, moves what doesn't fit to cross-referenced continuation sheets, and lists every alteration that it made.

## Running it

    stet build
    ADMIN_NAME=head ADMIN_PASSWORD='a long password' tmp/main

It listens on 127.0.0.1:8080 (`HOST`, `PORT`), and keeps its data in ./data (`DATA`). The two settings make the first account, the head of section.

```sh
TOKEN=$(curl -s 127.0.0.1:8080/login --json '{"name": "head", "password": "a long password"}' |
  sed 's/.*"token":"\([^"]*\)".*/\1/')
api() { route=$1; shift; curl -s -H "Authorization: Bearer $TOKEN" "127.0.0.1:8080$route" "$@"; }
id_of() { sed 's/.*"id":"\([^"]*\)".*/\1/'; }

api /fields/apellidos -X PUT --json '{"title": "Apellidos", "holds": {"list": "name"}}'
api /fields/direcciones -X PUT --json '{"title": "Direcciones anteriores",
  "holds": {"records": {"calle": "text", "ciudad": "name"}}}'

FORM=$(api /forms --json '{
  "code": "DP-1", "title": "Solicitud de visa",
  "letters": "ABCDEFGHIJKLMNOPQRSTUVWXYZ0123456789 *#-", "capitals": true,
  "replacements": {"Á": "A", "Í": "I", "Ñ": "N", ".": ""},
  "abbreviations": {"avenida": "Av.", "apartamento": "Apto."},
  "pages": [{"rows": 4, "columns": 32, "items": [
    {"label": "1", "source": "apellidos", "place": {"box": {"row": 1, "column": 1, "width": 16}}},
    {"label": "2", "source": "direcciones", "reference_at": {"row": 4, "column": 31},
     "place": {"rows": {"at": [{"row": 3, "column": 1}, {"row": 4, "column": 1}],
       "columns": [{"part": "calle", "width": 18}, {"part": "ciudad", "across": 20, "width": 8}]}}}
  ]}]}' | id_of)

APPLICATION=$(api /applications --json '{"file_number": "V-2027-1", "answers": {
  "apellidos": ["Muñoz", "García", "de la Peña"],
  "direcciones": [{"calle": "Avenida 7 apartamento 4", "ciudad": "Bogotá"},
    {"calle": "Calle 10", "ciudad": "Cali"}, {"calle": "Avenida 3", "ciudad": "Medellín"}]}}' | id_of)

api /applications/$APPLICATION/forms/$FORM
```

Printed, the reply's page and sheet are:

    MUNOZ GARCIA *1                         HOJA DE CONTINUACIÓN 1/1
                                            DP-1
    AVENIDA 7 APTO 4    BOGOTA              V-2027-1
    CALLE 10            CALI      *2
                                            *1 (PÁG. 1) #3
                                              DE LA PENA
                                            *2 (PÁG. 1) #3
                                              calle:  AVENIDA 3
                                              ciudad: MEDELLIN

## Time and memory

These are the worst cases that are known, as measured with one caller on a machine of four cores. They aren't bounds, and times varied by half from run to run.

| Request | Time | The server's memory |
|-|-|-|
| The largest layouts, whose replies are 710 to 790 MB | 3 to 4 s | 1.9 to 2.2 GB |
| The most text that a form can ask for, with a phrase of every length at every position | 2 to 6 s | under 200 MB |
| 5,000 boxes with options like that text, each abbreviated and compared with 99 others | 9 to 14 s | under 300 MB |
| 5,000 such boxes, with 870 long phrases among 59 options, and letters that are each replaced by four | 15 to 17 s | under 200 MB |
| Listing the largest catalog of fields, with every option that the limits allow | | about 4 GB |

A layout may take 30 s and 2 GiB, or less memory if the server is near its own limit. If it runs out of time, the caller gets 504 `unavailable`, and if it runs out of memory, 507 `over_memory`. No part of it is returned, nothing stored is changed, and the server carries on. If many long layouts are already running, another may get 429.

## Routes

| Route | Who | What |
|-|-|-|
| `POST /login`, `/logout`, `/password` | anyone with an account | `{name, password}` gives a bearer `token`. To change a password, send `{old_password, password}` |
| `GET`, `POST /staff` | supervisors | List staff, or add `{name, password, role}`, as a `clerk` or a `supervisor` |
| `POST /staff/:id/disable`, `/restore` | a higher role | Shut someone out, or let them back in with a new `{password}` |
| `GET /fields`, `/forms`, `/forms/:id` | all staff | |
| `PUT /fields/:name` | supervisors | Define or amend a source field |
| `POST /forms`, `PUT /forms/:id?revision=N`, `DELETE /forms/:id?revision=N` | supervisors | |
| `GET /applications?file_number=PREFIX`, `/applications/:id` | all staff | |
| `POST /applications`, `PUT /applications/:id?revision=N` | all staff | |
| `DELETE /applications/:id?revision=N` | supervisors | |
| `GET /applications/:id/forms/:form_id` | all staff | The layout |
| `GET /healthz` | anyone | |

A `PUT` replaces the whole, and gets 409 unless `N` is the current revision. A `DELETE` is checked in the same way if it gives a `revision`, and otherwise deletes whichever is current. Lists of forms and applications take `limit`, and `from` with the last reply's `next`. An error is `{error, message}`, with the path of the `field` at fault if there is one.

**A field** `holds` `{"one": KIND}`, `{"list": KIND}` or `{"records": {PART: KIND}}`. A kind is `name`, `document_number`, `text`, `date` or `{"choice": [OPTIONS]}`. Only text and choices are ever abbreviated or respaced.

**A date** is entered as `1990-03-07`, or as `1990-03` or `1990` if the rest isn't known. It has to be a real date from 1800 to 2199. Its box or column needs a `pattern`, such as `DD/MM/YYYY`, and no other may have one. A pattern has one or more of `DD`, `MM` and `YYYY` or `YY`, each at most once, and no other letters or digits. It has to fit the box's width, and the box has to allow all ten digits and the pattern's other characters, which print as they are. An unknown day or month prints as `00`. A date shares a box and moves as a document number does, and keeps its pattern on a sheet. So in a shared box it may be broken at the end of a line. Repeating rows keep each date whole.

**A choice** has 1 to 100 options of up to 60 characters. None is blank, and no two differ only by case or tidying. An answer is exactly one of them, and a list of choices can't repeat one. A field may gain options or reorder them, but losing one gets 409, as does changing a kind to or from a date or a choice.

In a box, a column or a sheet, an option prints as text does, unless it could be taken for another. It's compared with the others that its field has now, in its box's letters, whatever the box's size:
- If abbreviating it gives what another could read as, in full or abbreviated, then abbreviations aren't enough, and the usual rules for moving apply. So if "Soltero" and "Separado" are both abbreviated to `S`, neither prints as that.
- If replaced or dropped letters make its full wording the same as another's, as with "M-1" and "M1", the layout gets 422 `unprintable`, with those `letters`. An option that needs no replacement still prints, and a tick box is still ticked. The form is accepted either way.

An answer, a form or a list of options that breaks those rules gets 422 `invalid`. But a blank answer of any kind, even a date or a choice, gets 400 `bad_request`.

**Text is respaced** after its abbreviations and replacements, in a box or on a sheet, and whether it fits is judged on that spacing. Where dropped characters would leave two digits (0 to 9) side by side, one space is printed between them, so `2-34` becomes `2 34`. The exception is where all that was dropped is invisible, such as a zero-width space. Spaces that end up side by side print as one, even those that replacements make, and none is printed at either end.

Names and document numbers aren't respaced, so `1.234.567-8` becomes `12345678`. To have digits joined, as in a telephone number, make the field a `document_number`.

**A form's** rows and columns count from 1. Each item has a `label`, a `source` field and a `place`:
- A `box` has `row`, `column` and `width`. It may have several `lines`, its own `letters`, a `separator` (a space) for the entries of a list, and a date's `pattern`. A line ends after a space, or after a separator that has none, if the rest still fits below. The same characters inside an answer don't count.
- `rows` has the position that each repeating row is `at`, and the `columns` that each has. A column has a `width`, and may have a `part`, `across`, `down`, `lines`, `letters` and `pattern`. Use rows for separate first and second surname boxes too.
- `ticks`, for a choice or a list of choices, has the position that each of one or more options is ticked `at`, and may have one for `other`: `{"at": {"Soltero": {"row": 1, "column": 1}}, "other": {"row": 1, "column": 20}}`. A tick box is one cell, and takes `X` whatever the form's letters. A chosen option that has none moves to a sheet, as text in the form's letters, and `other` is then ticked once. So the item needs `reference_at`.

An item's reference is the form's marker and the item's label, as in `*1`. It's printed at `reference_at`, or else in the item's own box, which then has to have the letters for it, and room for it on one line. A single date can never move, so its item needs no `reference_at`, whatever its box. A list of dates is like any other list. The form's `continuation` may set the sheets' `rows` (60), `columns` (80), `title`, `marker` and `page_word`.

**A form's `filler`,** such as `"filler": "-"`, strikes out what's unused, so that nothing can be written in afterwards. It's printed in every cell of a box or a column that has no answer, separator or reference in it: the rest of each line, unused lines and rows, and the boxes of what's unanswered. A space in an answer or a separator stays blank, so "Ana Luz" prints as `ANA LUZ---`. Tick boxes, the cells at `reference_at`, the cells between boxes and continuation sheets get none, and nor does a form with no `filler`.

It has to be one punctuation mark or symbol, which the letters of every box and column allow. Wherever they're printed, no two references may differ only by the filler at either end, as `*1` and `*1-` do by `-`, and none may be nothing but the filler. A single date has no reference. Otherwise the form gets 422 `invalid`, with the field `filler`.

Allowing the filler has a cost, since a letter that a box allows is never replaced or dropped. A box of digits that lists `-` keeps it in answers, so `1.234.567-8` prints as `1234567-8` and needs another cell. A filler that no answer has is the better choice.

**A layout** has:
- `pages` and `sheets`, each with `runs` of `{row, column, text, purpose, of}`. Print the text one character to a cell, rightward from that position. `of` names the item, entry and part that it belongs to. A tick's `purpose` is `tick`, and the `of` for `other` names the whole item. So does the `of` of a run whose `purpose` is `filler`. Each line of a box has at most one of those, and it isn't an alteration.
- `alterations`, each with its `change`: `tidied` (spacing, loose accents and Unicode's duplicate codes for a character), `capitalized`, `abbreviated`, `replaced` (one letter), `respaced` (the whole text, `from` and `to`), `formatted` (a date, with any of its `year`, `century`, `month` and `day` that the pattern has `left_out`), `ticked` (from an option to `X`) or `moved` (with its `sheet`). Making an answer's changes in order gives what was printed. An abbreviation's `at` counts characters from 0, in the answer as it was before any abbreviation.
- `unanswered`, the items and parts that were left blank, and `not_asked`, the answers that this form has no box for.

If a letter is neither allowed nor has an approved replacement, the reply is 422 `unprintable`, with all the `answers` and `letters` at fault. The same goes if two digits need a space and their box allows none, and then the `letters` are the visible characters and spaces that were dropped between them. A stored form that today's checks would refuse gets 422 `invalid`, with its `field`, until a supervisor revises it. NOTES.md has the finer rules and the limits.

## What's proved, and what's tested

**Proved of every layout that's returned.** These rules are about the wording that's printed for each answer, read from its runs in the order that they're listed. Which cells that wording is in is only tested. The claims are on `layout.lay_out`, and src/promise.stet has their terms.
- Each answer or list entry that an item asks for is ticked or printed exactly once: on the item's own page, or in full on the sheets. A record's parts stay or move together. A part that has no column isn't printed, even on a sheet.
- A name or a document number is never abbreviated. It's the field's kind that makes an answer one of those. If its box allows its letters, it comes out letter for letter, apart from tidying and capitals.
- A date has the day, month and year that were entered, as far as its pattern shows them. An unknown day or month is `00`, and the pattern's other characters are unchanged.
- An item has one `X` in the tick box of each chosen option, one in its `other` box if something moved, and no other ticks. A chosen option that has no tick box is on the sheets in full.
- A text or a choice is shortened only if its full wording, spaced as it would be printed, doesn't fit, counting any entries that share its box. It's then shortened only by abbreviations that the form approves, so it's never cut off.
- An answer that's written out has only its box's letters. Apart from abbreviations and a text's spacing, each allowed letter is kept, and any other is replaced or dropped only as the form approves.
- A text is spaced as "Text is respaced" says above. So dropping something visible from it never joins two of the digits 0 to 9, and it has no two spaces together and none at either end (src/proofs/spacing.stet). A letter can still be joined to a digit, so `2A-34` may print as `2A34`.
- An entry moves only if its full wording doesn't fit, counting any entries that share its box, or it has no row or tick box, or its row is the last and is given up for the reference. Its page then has the item's reference, and a sheet has a heading for it that begins with that reference.
- With a filler, no cell of a box or a column is left open. What's proved is that each cell is given a character, which may be a space. That the only spaces are those of answers, separators and references is only tested.

**Proved of single steps.** How the service uses each step is only tested.
- Striking out only adds filler, inside the boxes and columns of the item that each run names, and never over anything that's printed. With no filler, it changes nothing.
- A form that passes the checks has no label or list twice, and no part twice in one item.
- The step that writes in a box stays inside the cells that it's given.
- The step that shares out lines among sheets gives none more lines than it's told there's room for.
- The search for overlaps misses none among the boxes that it's given.
- The check on amending a field never lets a name or a document number become text.
- An application passes the check against its fields if, and only if, each answer has its field's shape, each date is real, and each choice is one of the options and isn't repeated in a list of choices. An item passes the check against its field if, and only if, its place and patterns suit that field. Both still pass after any amendment that's allowed.
- A date's `left_out` is just what the date gives and its pattern omits.

**Proved of the routes.** No route lets a clerk define a field or a form, or delete an application. That's also checked on every change. A clerk can still replace an application with an empty one. Signing in, and who may give someone a role, are only tested.

The proofs say nothing about a layout that's refused, panics or runs out of memory. They trust Stet's store, and stop before the reply is written as JSON. They also share some helpers with the code, which are only tested: tidying, capitals, what counts as a whole word or as the same phrase, which dates are real, which patterns are well formed, an item's lists of columns and boxes, and a reference's wording and `of`.

**Only tested:**
- That each answer, separator and reference is in the right cells, where a box's lines end, that nothing runs off a page or a sheet, that no cell is printed twice, and that what's on a sheet is under the right heading.
- That nothing stray is printed, such as a tick or an answer that belongs to no item.
- That a reference is on one line and is only printed if something moved, and that a heading has the right page and entry numbers.
- That no option is abbreviated or respelled into what another would read as, and that none is moved or refused for that needlessly.
- That abbreviations are tried before an answer moves, which ones are chosen, and how many entries stay in a shared box.
- That every alteration and omission is listed, including each date's `left_out`, and that an answer's changes give what was printed.
- That a layout is refused as `unprintable` only for letters or a space that can't be printed, or an option that would read as another, and which letters it names.
- That a layout without its filler's runs is just what it would be with no filler, and that a line has at most one such run.
- The checks on a filler, including that it isn't a space and makes no two references read alike.
- That a single date never moves.
- That amending a field can't make a form fail its other checks, such as the one for a place for each reference.
- That a sound form is accepted, and that any application can be laid out on an accepted one.

For those, the tests draw forms of many shapes, and compare each layout, cell by cell, with the same form filled in by a slow model. Some are tight boxes, where each space decides what fits, and some have options that nearly print alike. The tests also put slips in the forms, and compare the checks with a plain statement of the rules.

Examples test that labels can be told apart on paper, what a replacement may drop, and the other checks on fields, forms and applications. Every date in range, and every short pattern, is tried. Every route is tried as a stranger, a clerk and someone who has left. Sign-in, drawn series of writes that name revisions, corrections and deletions that race, and recovery from crashes and disk faults are tested too, and scripts run the largest and the costliest forms through the built server. Drawn tables of abbreviations are laid out under a limit on memory. The slowest forms are timed by a script of their own, which the gate doesn't run:

    stet build
    PROGRAM=$PWD/tmp/main DATA=$(mktemp -d) PORT=8099 URL=http://127.0.0.1:8099 stet run slow/slowest.stet

**Checked at run time:** on every change, that a field keeps its shape and its options, that a name or a document number never becomes text, that no kind changes to or from a date or a choice, and that there are at most 2,000 fields. Before every layout, the form and the application are checked again.
