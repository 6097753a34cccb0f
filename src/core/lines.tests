import ./samples { answers_of, edited, sample }

fn line(cells: [Str]) -> Text {
  var sheet = Sheet()
  sheet.add_line(cells)
  sheet.take_text()
}

expect line(["1", "a,b", `"c"`, "d\r\ne", "é"]) == "1,\"a,b\",\"\"\"c\"\"\",\"d\r\ne\",é,,,,,\r\n"

test "a cell that could run as a formula gets a mark in front" {
  cell = each("=1+1", "+1", "-1", "@SUM(A1)", "\t=1", "\r=1", "\n=1", "＝1", "-an-id")
  expect csv.rows(line([cell]), ',')[0][0] == "'{cell}"
}

test "any other cell reads back exactly" (rest: Text) {
  for cell in ["a{rest}", "a,={rest}", "Pros:\n- {rest}", "'{rest}", "ann@{rest}"] {
    expect csv.rows(line(["1", cell]), ',') == [["1", cell, "", "", "", "", "", "", "", ""]]
  }
}

test "picks are in their wording's order, each with the choice that it counts as" {
  live = edited(`
    {"op":"merge_choices","question":"meals","choices":["lunch","dinner"],
     "into":{"id":"hot","label":"Hot"}}
    `)
  answer = answers_of("meals=dinner,breakfast")["meals"]
  expect picks(answer, sample().content.questions[3].wording, live.content.questions[3]) == [
    Pick { choice: "breakfast", label: "Breakfast", counted_as: "breakfast" },
    Pick { choice: "dinner", label: "Dinner", counted_as: "hot" },
  ]
}
