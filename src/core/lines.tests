import ./samples { answers_of, edited, sample }

// Returns the CSV for a line with these cells, without the header.
fn written(prompt: Str, choice: Str = "", label: Str = "", text: Str = "") -> Text {
  var writer = LineWriter()
  _ = writer.take_text()
  writer.add(Line {
    response: 1,
    question: cell("q"),
    same_since: 2,
    status: :answered,
    prompt: cell(prompt),
    choice: cell(choice),
    label: cell(label),
    text: cell(text),
  })

  writer.take_text()
}

expect written("a,b", `"c"`, "d\r\ne", "é")
  == "1,q,2,answered,,\"a,b\",\"\"\"c\"\"\",\"d\r\ne\",,é\r\n"

test "a cell that could run as a formula gets a mark in front" {
  words = each("=1+1", "+1", "-1", "@SUM(A1)", "\t=1", "\r=1", "\n=1", "＝1", "-an-id")
  expect csv.rows(written(words), ',')[0][5] == "'{words}"
}

test "any other cell reads back exactly" (rest: Text) {
  for words in ["a{rest}", "a,={rest}", "Pros:\n- {rest}", "'{rest}", "ann@{rest}"] {
    expect csv.rows(written(words), ',') == [["1", "q", "2", "answered", "", words, "", "", "", ""]]
  }
}

test "picks are in their wording's order, each with the choice that it counts as" {
  live = edited(`
    {"op":"merge_choices","question":"meals","choices":["lunch","dinner"],
     "into":{"id":"hot","label":"Hot"}}
    `)
  answer = answers_of("meals=dinner,breakfast")["meals"]
  expect picks(answer, sample().content.questions[3].wording, live.content.questions[3]) == [
    Pick { choice: "breakfast", label: "Breakfast", counted_as: "breakfast" },
    Pick { choice: "dinner", label: "Dinner", counted_as: "hot" },
  ]
}
