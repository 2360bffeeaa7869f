import ./samples

fn questions(answers: Str) -> List<Question> {
  gather(samples.form(), samples.application(answers), samples.catalog())
}

test "each column gets its own part, kind and spelling" {
  addresses = questions(`{"addresses":[{"host":"Weiß"},{"street":" Av.  Ñ"}]}`)[4]
  expect addresses.page == 2 and addresses.slots.map(slot => slot.printer.style) == [:text, :exact]
  expect addresses.wordings.map(row => row.map(each => Text.from_chars(each.full)).join("|"))
    == ["|WEISS", "AV N|"]
}

test "every answer that can't be printed is reported, with its letters" {
  answers = `{"given_names":"...","passport":"AB-1X","addresses":[{"host":"a"},{"host":"Łukasz"}]}`
  _ = questions(answers) catch CannotPrint(refused) {
    expect refused.answers.map(each => each.letters) == [".", "-X", "Ł"]
    expect refused.answers[2].of
      == Origin { item: "5", source: "addresses", entry: 2, part: "host" }
    return
  }

  expect false
}
