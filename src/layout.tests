import random
import tasks
import unicode
import ./form { Box, Rows }
import ./grid
import ./samples { laid_out, printed }
import ./shapes

test "answers that fit are printed in full, with no sheet" {
  layout = laid_out(samples.form(), `
    {"surnames": ["Muñoz", "de la Peña"], "given_names": "María José", "passport": "AB1.234",
     "countries": ["Estados Unidos"],
     "addresses": [{"street": "Avenida 7", "host": "Ana"}, {"host": "Luz"}]}
    `)
  expect layout.sheets.is_empty()
  expect printed(layout.pages[0]) == "MUNOZ DE LA PENA  MARIA JOSE\nAB1234\n\nESTADOS\nUNIDOS"
  expect printed(layout.pages[1]) == "AVENIDA 7             ANA\n                      LUZ"
}

test "what doesn't fit is abbreviated if it's text, and otherwise moves" {
  layout = laid_out(samples.form(), `
    {"surnames": ["García", "Márquez", "Paz"], "given_names": "María Luisa",
     "passport": "AB1234567", "countries": ["Estados Unidos", "Panamá"],
     "addresses": [{"street": "Avenida 7 apartamento 4"}, {"street": "Calle 1"},
                   {"street": "Avenida 9 apartamento 5"}]}
    `)
  expect printed(layout.pages[0]) == "GARCIA *1         *2\n         *3\n\nEEUU-\nPANAMA"
  expect printed(layout.pages[1]) == "AVENIDA 7 APTO 4\n*5"
  expect layout.sheets.map(sheet => printed(sheet).lines()[4..].join("|")) == [
    "*1 (PÁG. 1) #2|  MARQUEZ|*1 (PÁG. 1) #3|  PAZ|*2 (PÁG. 1)|  MARIA LUISA|*3 (PÁG. 1)|  AB1234567",
    "*5 (PÁG. 2) #2|  street: CALLE 1|*5 (PÁG. 2) #3|  street: AVENIDA 9 APARTAMENTO 5",
  ]
}

test "an entry that moves for one part's sake isn't abbreviated in another" {
  layout = laid_out(
    samples.form(),
    `{"addresses":[{"street":"AVENIDA 7 APARTAMENTO 4","host":"MARÍA LUZ"}]}`,
  )
  expect printed(layout.sheets[0]).ends_with("street: AVENIDA 7 APARTAMENTO 4\n  host:   MARIA LUZ")
  expect layout.alterations.map(each => json.encode(each)) == [
    `{"change":"replaced","item":"5","source":"addresses","entry":1,"part":"host","from":"Í","to":"I"}`,
    `{"change":"moved","item":"5","source":"addresses","entry":1,"sheet":1}`,
  ]
}

test "what's unanswered and what isn't asked for are both listed" {
  no_host = samples.form_with(`, {"part": "host", "across": 22, "width": 8}`, "")
  answers = `{"surnames":["A"],"passport":"1","job":"a","countries":[],"addresses":[{"host":"b"}]}`
  layout = laid_out(no_host, answers)
  expect layout.not_asked == ["job", "addresses.host"]
  expect layout.unanswered == [
    Origin { item: "2", source: "given_names" },
    Origin { item: "5", source: "addresses", entry: 1, part: "street" },
  ]
}

test "a reference isn't broken over two lines, where its start would read as another item's" {
  relabeled = samples.form_with(`"label": "4"`, `"label": "12"`)
  answers = `{"countries":["Ecuador","Nueva Zelanda"]}`
  layout = laid_out(relabeled, answers)
  expect printed(layout.pages[0]).trim() == "ECUADOR-\n*12"
}

test "a phrase with a dotless i is abbreviated on a form in capitals" {
  turkish = samples.form_with(`"apartamento": "Apto."`, `"Apartmanı": "Apt"`)
  answers = `{"addresses":[{"street":"Papatya Apartmanı No 12"}]}`
  expect printed(laid_out(turkish, answers).pages[1]) == "PAPATYA APT NO 12"
}

test "a phrase is found in an answer that's typed just like it, whatever its letters" {
  var paper_form = Form { ..samples.form(), capitals: each(false, true) }
  accent = each("", "\u{307}", "\u{30c}")
  ranges = unicode.property_ranges("Cased") else panic("Unicode has this property")
  for range in ranges.chunks(2) {
    for code in range[0]..=range[1] {
      phrase = "a{Char.of(u32(code)) else panic("it's a character")}{accent}"
      paper_form.abbreviations = Map.of_pairs([(form.Phrase(phrase), form.Phrase("b"))])
      typed = question.plain_of(phrase, paper_form)
      expect (phrase, phrasebook_of(paper_form).find_in(typed).size) == (phrase, 1)
    }
  }
}

test "the spacing of a phrase and its abbreviation doesn't matter" {
  spaced = samples.form_with(`"Estados Unidos": "EEUU"`, `" Estados  Unidos": "ee  uu "`)
  answers = `{"addresses":[{"street":"Ohio Estados Unidos 12"}]}`
  expect printed(laid_out(spaced, answers).pages[1]) == "OHIO EE UU 12"
}

test "a soft hyphen doesn't let half a word be abbreviated" {
  hyphenating = samples.form_with(`"ß": "SS"`, `"\u00ad": "-"`)
  answers = `{"addresses":[{"street":"Contra\u00adavenida Sur 120"}]}`
  layout = laid_out(hyphenating, answers)
  expect printed(layout.pages[1]) == "*5"
  expect printed(layout.sheets[0]).ends_with("street: CONTRA-AVENIDA SUR 120")
}

test "a choice in an ordinary box prints as text does" {
  for (width, expected) in [(11, "UNION LIBRE"), (5, "UL")] {
    var paper_form = samples.one_page([samples.box_item(1, "marital_status", "\"width\": {width}")])
    paper_form.abbreviations["Unión libre"] = "UL"
    expect printed(laid_out(paper_form, `{"marital_status":"Unión libre"}`).pages[0]) == expected
  }
}

test "the largest saving goes first, even if two smaller ones would have been enough" {
  var paper_form = samples.one_page([samples.box_item(1, "job", `"width": 9`)])
  paper_form.abbreviations["avenida"] = "Av"
  paper_form.abbreviations["carrera septima"] = "Cra 7"
  expect samples.in_box(paper_form, "Avenida Carrera Septima") == "AV CRA 7"

  paper_form.abbreviations["avenida carrera"] = "AK"
  expect samples.in_box(paper_form, "Avenida Carrera Septima") == "*1"
}

type FewSeeds = u8 where it < 8

// Each star is a word, and each run of them is a phrase, so these 80 KB of answers could be
// abbreviated in four million places.
test "a layout's memory doesn't grow with the places where its answers could be abbreviated" (
  seed: FewSeeds,
) {
  set_time_limit(120s)
  var rng = random.new(u64(seed)), paper_form = samples.form()
  for run in 2..=60 {
    paper_form.abbreviations["*".repeat(run)] = "B".repeat(rng.between(1, run - 1))
  }

  (width, lines) = (rng.between(2, 300), shapes.pick(edit rng, [1, 7]))
  at = List.filled_by(40, row => grid.Position { row: 1 + row * lines, column: 1 })
  place: form.Place = if rng.chance(0.5) {
    :box(Box { row: 1, column: 1, width, lines: lines * 40 })
  } else {
    :rows(Rows { at, columns: [form.Column { width, lines }] })
  }

  item = form.Item { label: "1", source: "countries", place }
  paper_form.pages = [form.Page { rows: 300, columns: 300, items: [item] }]
  entries = List.filled(40, json.quote("*".repeat(2_000))).join(",")
  answers = "\{\"countries\": [{entries}]}"
  result = tasks.isolated(limits: tasks.Limits { memory: 64 << 20 }, () => {
    laid_out(paper_form, answers)
  })

  expect result.pages[0].runs != []
}
