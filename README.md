# Paper Form Box Maps

A consulate's visa section copies the same answers onto several paper forms with cramped boxes. This HTTP service works out what to print in each cell.

Supervisors define the *fields* that an applicant answers, and describe the boxes on each *form*. A clerk enters an *application* once, and can then ask for its *layout* on any form. The layout moves what doesn't fit to continuation sheets, and lists every change that was made to an answer.

## Filling in a form

Build the server and start it. The two settings make the first account, for the head of section.

    stet build
    ADMIN_NAME=head ADMIN_PASSWORD='a long password' tmp/main

It listens on 127.0.0.1:8080 and keeps its data in ./data, unless you set `HOST`, `PORT` or `DATA`. In another shell, sign in, define two fields and a form, enter an application, and save its layout.

```sh
TOKEN=$(curl -s 127.0.0.1:8080/login --json '{"name": "head", "password": "a long password"}' |
  sed 's/.*"token":"\([^"]*\)".*/\1/')
api() { route=$1; shift; curl -s -w '\n' -H "Authorization: Bearer $TOKEN" "127.0.0.1:8080$route" "$@"; }
id_of() { sed 's/.*"id":"\([^"]*\)".*/\1/'; }

api /fields/apellidos -X PUT --json '{"title": "Apellidos", "holds": {"list": "name"}}'
api /fields/direcciones -X PUT --json '{"title": "Direcciones anteriores",
  "holds": {"records": {"calle": "text", "ciudad": "name"}}}'

FORM=$(api /forms --json '{
  "code": "DP-1", "title": "Solicitud de visa",
  "letters": "ABCDEFGHIJKLMNOPQRSTUVWXYZ0123456789 *#-", "capitals": true,
  "replacements": {"Á": "A", "Í": "I", "Ñ": "N", ".": ""},
  "abbreviations": {"avenida": "Av.", "apartamento": "Apto."},
  "pages": [{"rows": 4, "columns": 32, "items": [
    {"label": "1", "source": "apellidos", "place": {"box": {"row": 1, "column": 1, "width": 16}}},
    {"label": "2", "source": "direcciones", "reference_at": {"row": 4, "column": 31},
     "place": {"rows": {"at": [{"row": 3, "column": 1}, {"row": 4, "column": 1}],
       "columns": [{"part": "calle", "width": 18}, {"part": "ciudad", "across": 20, "width": 8}]}}}
  ]}]}' | id_of)

APPLICATION=$(api /applications --json '{"file_number": "V-2027-1", "answers": {
  "apellidos": ["Muñoz", "García", "de la Peña"],
  "direcciones": [{"calle": "Avenida 7 apartamento 4", "ciudad": "Bogotá"},
    {"calle": "Calle 10", "ciudad": "Cali"}, {"calle": "Avenida 3", "ciudad": "Medellín"}]}}' | id_of)

api /applications/$APPLICATION/forms/$FORM > layout.json
```

The layout is JSON. Each of its `pages` and `sheets` has `runs` of text, such as `{"row": 1, "column": 1, "text": "MUNOZ", …}`. To print a run, put one character in each cell, rightward from its position. This draws them all:

```sh
python3 - <<'END'
import json
layout = json.load(open("layout.json", encoding="utf-8"))
for paper in layout["pages"] + layout["sheets"]:
    cells = [[" "] * paper["columns"] for _ in range(paper["rows"])]
    for run in paper["runs"]:
        for offset, letter in enumerate(run["text"]):
            cells[run["row"] - 1][run["column"] - 1 + offset] = letter
    print("\n".join("".join(row).rstrip() for row in cells).rstrip())
    print("=" * 32)
END
```

The third surname and the third address didn't fit, so the references `*1` and `*2` lead to them on a sheet.

```text
MUNOZ GARCIA *1

AVENIDA 7 APTO 4    BOGOTA
CALLE 10            CALI      *2
================================
HOJA DE CONTINUACIÓN 1/1
DP-1
V-2027-1

*1 (PÁG. 1) #3
  DE LA PENA
*2 (PÁG. 1) #3
  calle:  AVENIDA 3
  ciudad: MEDELLIN
================================
```

## What's proved, and what's only tested

`stet prove` checks the proofs, and `stet test --scripts` runs the tests.

### Proved of every layout that's returned

These rules are about the wording that's printed for each answer. Which cells it's in is only tested. The claims are on `layout.lay_out`.

- Each answer or list entry that a form asks for is ticked or printed exactly once, either on its own page or in full on the sheets. The parts of a record that have columns stay or move together, and no other part is printed.
- A name or a document number is never abbreviated. If its box allows its letters, it comes out letter for letter, apart from tidying and capitals.
- A text or a choice is shortened only if its full wording doesn't fit, and only by abbreviations that the form approves. Entries that share a box are measured together.
- An answer has only its box's letters. Apart from abbreviations and spacing, each allowed letter is kept, and any other is replaced or dropped only as the form approves.
- Dropping something visible from a text never joins two of the digits 0 to 9. A text has no two spaces together, and none at either end.
- A date has the day, month and year that were entered, as far as its pattern shows them. An unknown day or month is `00`, and the pattern's other characters are unchanged.
- An item has one `X` in the tick box of each chosen option, one in its `other` box if something moved, and no other ticks.
- An entry moves only if its full wording doesn't fit, it has no row or tick box, or its row is given up for the reference. Its page then has the reference, and so does the start of a heading on a sheet.
- If the form has a filler, every cell of a box or a column is given a character, which may be a space.

### Proved of the routes, and of single steps

No route lets a clerk define a field or a form, or delete an application. A clerk can still replace an application with an empty one.

These steps are proved too, but how the service uses them is only tested.

- An application passes the check against its fields just if each answer suits its field. An item passes just if its place and its patterns do. Both still pass after any amendment that's allowed, and none of those turns a name or a document number into text.
- A form that passes its checks has no label or list twice, and no part twice in one item. The search for overlaps misses none among the boxes that it's given.
- Writing in a box stays inside its cells, and no sheet is given more lines than it's said to have room for.
- Striking out only adds filler inside boxes and columns, and never over anything that's printed.
- A date's `left_out` is just what the date gives and its pattern omits.

The proofs say nothing about a layout that's refused, panics or runs out of memory. They trust Stet's store, and stop before the reply is written as JSON. They also share some helpers with the code, which are only tested. Those tidy text, put it in capitals, recognize whole words, phrases, real dates and patterns, list an item's boxes, and make its reference.

### Only tested

- Everything is in the right cell and under the right heading, and lines end where they should. Nothing runs off the paper, nothing stray is printed, and no cell is printed twice.
- A reference is on one line, and is printed only if something moved. A heading has the right page and entry numbers.
- The right abbreviations are tried before an answer moves, the right number of entries stay in a shared box, and a single date never moves.
- No option is printed as what another could read as, and none is moved or refused for that needlessly.
- Every alteration and omission is listed, and an answer's changes give what was printed.
- A layout is refused as `unprintable` only when it has to be, and names the right letters.
- A filler leaves no stray space, and changes nothing else in a layout.
- A form is accepted just if it's sound, and any application can then be laid out on it, even after its fields are amended.
- Signing in, giving roles and checking revisions work, and so does recovery from crashes and disk faults.

The tests draw forms of many shapes, and compare each layout, cell by cell, with one that a slow model fills in. Scripts run the largest and the costliest forms through the built server.

The server also checks the rules on roles and on amending fields at every change, and checks the form and the application again before every layout.

## Reference

NOTES.md has the finer rules, and the limits on sizes.

### Routes

| Route | Who | What |
|-|-|-|
| `POST /login`, `/logout`, `/password` | anyone with an account | `{name, password}` gives a bearer `token`. To change a password, send `{old_password, password}` |
| `GET`, `POST /staff` | supervisors | List staff, or add `{name, password, role}`, as a `clerk` or a `supervisor` |
| `POST /staff/:id/disable`, `/restore` | a higher role | Shut someone out, or let them back in with a new `{password}` |
| `GET /fields`, `/forms`, `/forms/:id` | all staff | |
| `PUT /fields/:name` | supervisors | Define or amend a source field |
| `POST /forms`, `PUT /forms/:id?revision=N`, `DELETE /forms/:id?revision=N` | supervisors | |
| `GET /applications?file_number=PREFIX`, `/applications/:id` | all staff | |
| `POST /applications`, `PUT /applications/:id?revision=N` | all staff | |
| `DELETE /applications/:id?revision=N` | supervisors | |
| `GET /applications/:id/forms/:form_id` | all staff | The layout |
| `GET /healthz` | anyone | |

A `PUT` replaces the whole, and gets 409 unless `N` is the current revision. A `DELETE` is checked in the same way, but may leave `revision` out. Lists of forms and applications take a `limit` of 1 to 200, and `from` with the last reply's `next`.

An error is `{error, message}`, with the path of the `field` at fault if there is one. A body that can't be read gets 400 `bad_request`, and so does a blank answer. A list of options, a form or an answer that breaks one of the rules below gets 422 `invalid`.

### Fields

A field `holds` `{"one": KIND}`, `{"list": KIND}` or `{"records": {PART: KIND}}`. There are five kinds.

- A `name` or a `document_number` is never abbreviated or respaced, so `1.234.567-8` may become `12345678`. Use a `document_number` for a telephone number too.
- A `text` may be abbreviated, and is respaced after its letters are replaced. Where a dropped character would join two digits, a space is printed, so `2-34` becomes `2 34`.
- A `date` is entered as `1990-03-07`, or as `1990-03` or `1990` if the rest isn't known. It has to be a real date from 1800 to 2199.
- A `{"choice": [OPTIONS]}` has 1 to 100 options of up to 60 characters, and an answer is exactly one of them. An option that's written out prints as a text does, unless it could then be taken for another.

### Forms

A form has its allowed `letters`, its approved `replacements` and `abbreviations`, and its `pages` of `items`, as in the example. Rows and columns count from 1. Each item has a `label`, a `source` field and one of three kinds of `place`.

- A `box` has a `row`, a `column` and a `width`. It may have several `lines`, its own `letters`, and a `separator` for the entries of a list, which is otherwise a space.
- Repeating `rows` have the position that each is `at`, and the `columns` that each has. A column has a `width`, and may have a `part`, `across`, `down`, `lines` and `letters`. Use rows for separate first and second surname boxes too.
- `ticks` are for a choice or a list of choices, as in `{"at": {"Soltero": {"row": 1, "column": 1}}, "other": {"row": 1, "column": 20}}`. A chosen option that has no tick box moves to a sheet, and `other` is then ticked, if it's given.

A date's box or column needs a `pattern`, such as `DD/MM/YYYY`, and no other may have one.

An item's reference is the form's marker and the item's label, as in `*1`. It's printed at the item's `reference_at`, or else in its own box, which then needs the letters and the width for it. Tick boxes always need `reference_at`, and a single date never does.

The form's `continuation` may set the sheets' `rows` (60), `columns` (80), `title`, `marker` and `page_word`.

The form's `filler`, such as `"-"`, strikes out the unused cells of boxes and columns, so that nothing can be written in afterwards. "Ana Luz" then prints as `ANA LUZ---`. It's one punctuation mark or symbol, which every box and column has to allow.

### Layouts

- `pages` and `sheets` have `runs` of `{row, column, text, purpose, of}`, where `of` names the item, entry and part.
- `alterations` lists each answer's changes in order. A `change` is `tidied`, `capitalized`, `abbreviated`, `replaced`, `respaced`, `formatted`, `ticked` or `moved`. Each has its `from` and `to`, except that a move has its `sheet`.
- `unanswered` has the items and parts that were left blank, and `not_asked` has the answers that the form has no box for.

If an answer can't be printed, the reply is 422 `unprintable`, with all the `answers` and `letters` at fault.

## What to watch for

- Dropping `,` or `.` can change an amount. Replacing `½` by "1/2" prints "2½" as `21/2`, so " 1/2" is the better choice. A letter can be joined to a digit, so `2A-34` may print as `2A34`.
- A reference can touch the next box's answer, and entries that share a box can't always be told apart.
- It's for the supervisor to choose a marker that answers don't have, labels that don't look alike, and a filler that won't be taken for a separator or the marker. A box keeps any letter that it allows, so with the filler `-`, `1.234.567-8` prints as `1234567-8`. A filler that no answer has is the better choice.
- A shared box can break a date at the end of a line. Repeating rows keep a date whole on a page, but a narrow sheet can break a long pattern.
- An answer or an option that's only an invisible character isn't refused as blank.
- `unprintable` has one message for all its causes, even where the form does approve a replacement.

## Backing up

If the saved journal is cut short after a crash, the server starts without what was lost. To back the data up, stop the server with Ctrl-C or SIGTERM, copy the whole data folder to another disk, and start it again. To restore it, stop the server and put that copy in place of the folder.

## Time and memory

These are the worst cases that are known, measured with one caller on four cores. They aren't bounds, and times varied by half from run to run.

| Request | Time | The server's memory |
|-|-|-|
| The largest layouts, whose replies are 710 to 790 MB | 3 to 4 s | 1.9 to 2.2 GB |
| The most text that a form can ask for, with a phrase of every length at every position | 2 to 6 s | under 200 MB |
| 5,000 boxes with options like that text, each abbreviated and compared with 99 others | 9 to 14 s | under 300 MB |
| 5,000 such boxes, with 870 long phrases among 59 options, and letters that are each replaced by four | 15 to 17 s | under 200 MB |
| Listing the largest catalog of fields, with every option that the limits allow | | about 4 GB |

A layout may take 30 s and 2 GiB, or less memory if the server is near its own limit. Past that, the caller gets 504 `unavailable` or 507 `over_memory` and no part of the layout, and the server carries on. If many long layouts are already running, another may get 429.

The gate doesn't time the slowest forms. To do that, run:

    stet build
    PROGRAM=$PWD/tmp/main DATA=$(mktemp -d) PORT=8099 URL=http://127.0.0.1:8099 stet run slow/slowest.stet
