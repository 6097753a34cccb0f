import ./samples { order_of, sample }

// Makes some edits to the sample, and returns it with each one's class or flaw.
fn edited(edits: Str) -> (Survey, Text) {
  var survey = sample(), classes = List<Text>()
  for change in json.decode<List<Edit>>("[{edits}]") {
    classes.push(match apply(edit survey, change) {
      :harmless => "harmless"
      :new_version(new) => "new:{new.questions.join(",")}"
      :impossible(flaw) => "{flaw.code}"
    })
  }

  (survey, classes.join(" "))
}

fn classes(edits: Str) -> Text { edited(edits).1 }

fn order_after_harmless(change: Str) -> Text {
  (survey, class) = edited(change)
  expect class == "harmless"
  order_of(survey)
}

test "moving things is harmless if conditions still look back" {
  expect order_after_harmless(`{"op":"move_question","question":"wishes","before":"meals"}`)
    == "commute parking instead wishes meals"
  expect order_after_harmless(`{"op":"move_question","question":"instead","section":"food"}`)
    == "commute parking meals wishes instead"
  expect order_after_harmless(`{"op":"move_question","question":"wishes","section":"travel"}`)
    == "commute parking instead wishes meals"
  expect order_after_harmless(`{"op":"move_section","section":"food","before":"travel"}`)
    == "meals wishes commute parking instead"
}

test "a question can't be parted from the one that it depends on" {
  expect classes(
    each(
      `{"op":"move_question","question":"parking","before":"commute"}`,
      `{"op":"move_question","question":"commute","section":"food"}`,
      `{"op":"remove_question","question":"parking"}`,
    )
  ) == "broken_condition"
}

test "a section goes with its own conditions, but not if another section depends on it" {
  expect order_after_harmless(`{"op":"remove_section","section":"travel"}`) == "meals wishes"
  expect classes(`
    {"op":"move_question","question":"instead","section":"food"},
    {"op":"remove_section","section":"travel"},
    {"op":"move_section","section":"travel"}
    `)
    == "harmless broken_condition broken_condition"
}

test "sections and questions can be added anywhere" {
  (survey, verdicts) = edited(`
    {"op":"add_section","section":{"id":"you","title":"Yuo"},"before":"travel"},
    {"op":"rename_section","section":"you","title":"You"},
    {"op":"add_question","question":{"id":"team","section":"you","prompt":"Team?","kind":"text"}},
    {"op":"add_question","question":{"id":"job","section":"you","prompt":"Job?","kind":"text"},
     "before":"team"}
    `)
  expect verdicts == "harmless harmless harmless harmless"
  expect order_of(survey) == "job team commute parking instead meals wishes"
  expect survey.content.sections[0].title == "You"
}

test "a question's id is never used again" {
  expect classes(`
    {"op":"add_question","question":{"id":"wishes","section":"food","prompt":"?","kind":"text"}},
    {"op":"remove_section","section":"food"},
    {"op":"add_question","question":{"id":"wishes","section":"travel","prompt":"?","kind":"text"}}
    `)
    == "id_taken harmless id_taken"
}

test "an edit of something that isn't there is impossible" {
  expect classes(
    each(
      `{"op":"remove_section","section":"pay"}`,
      `{"op":"move_section","section":"food","before":"pay"}`,
      `{"op":"remove_question","question":"pay"}`,
      `{"op":"move_question","question":"wishes","section":"pay"}`,
      `{"op":"move_question","question":"wishes","before":"commute"}`,
    )
  ) == "not_found"
}
