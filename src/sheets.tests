import ./samples { printed }

fn note(heading: Str, values: [(Text?, Text)]) -> Note {
  Note {
    origin: Origin { item: "1", source: "addresses" },
    heading,
    values: values.map(((part, text)) => NoteValue { part, text: text.char_list() }),
  }
}

test "there's no sheet if nothing moved" {
  expect lay_out([], samples.form(), "V-1").papers.is_empty()
}

test "a sheet says whose it is, and lines up a record's parts" {
  street = "CARRERA SEPTIMA NUMERO 32-16 TORRE NORTE OFICINA 1204"
  notes = [
    note("*1", [(none, "PAZ")]),
    note("*5", [("street", street), ("host", "ANA")]),
    note("*6", []),
  ]
  expect lay_out(notes, samples.form(), "V-1").papers.map(paper => printed(paper)) == [
    """
      HOJA DE CONTINUACIÓN 1/1
      DP-1
      V-1

      *1
        PAZ
      *5
        street: CARRERA SEPTIMA NUMERO 32-16 TORRE NORTE
                 OFICINA 1204
        host:   ANA
      *6
      """,
  ]
}

test "an entry is split between sheets only if it's longer than one, and is headed on each" {
  notes = [
    note("*1", [(none, "PAZ")]),
    note("*5", [("host", "A".repeat(42 * 7) + "B")]),
    note("*6", [(none, "C")]),
  ]
  sheets = lay_out(notes, samples.form(), "V-1")
  expect sheets.starts == [1, 2, 3]
  expect printed(sheets.papers[1]).lines().size == 12
  expect printed(sheets.papers[2])
    == "HOJA DE CONTINUACIÓN 3/3\nDP-1\nV-1\n\n*5\n  host: B\n*6\n  C"
}
