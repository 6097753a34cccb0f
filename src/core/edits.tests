import ./samples { order_of, sample }

// Makes some edits to the sample, and returns it with each one's class or flaw.
fn edited(edits: Str) -> (Survey, Text) {
  var survey = sample(), classes = List<Text>()
  for change in json.decode<List<Edit>>("[{edits}]") {
    classes.push(match apply(edit survey, change) {
      :harmless => "harmless"
      :new_version(new) => "new:{new.questions.join(",")}"
      :impossible(flaw) => "{flaw.code}"
    })
  }

  (survey, classes.join(" "))
}

fn classes(edits: Str) -> Text { edited(edits).1 }

fn order_after_harmless(change: Str) -> Text {
  (survey, class) = edited(change)
  expect class == "harmless"
  order_of(survey)
}

test "moving things is harmless if conditions still look back" {
  expect order_after_harmless(`{"op":"move_question","question":"wishes","before":"meals"}`)
    == "commute parking instead wishes meals"
  expect order_after_harmless(`{"op":"move_question","question":"instead","section":"food"}`)
    == "commute parking meals wishes instead"
  expect order_after_harmless(`{"op":"move_question","question":"wishes","section":"travel"}`)
    == "commute parking instead wishes meals"
  expect order_after_harmless(`{"op":"move_section","section":"food","before":"travel"}`)
    == "meals wishes commute parking instead"
}

test "a question can't be parted from the one that it depends on" {
  expect classes(
    each(
      `{"op":"move_question","question":"parking","before":"commute"}`,
      `{"op":"move_question","question":"commute","section":"food"}`,
      `{"op":"remove_question","question":"parking"}`,
    )
  ) == "broken_condition"
}

test "a section goes with its own conditions, but not if another section depends on it" {
  expect order_after_harmless(`{"op":"remove_section","section":"travel"}`) == "meals wishes"
  expect classes(`
    {"op":"move_question","question":"instead","section":"food"},
    {"op":"remove_section","section":"travel"},
    {"op":"move_section","section":"travel"}
    `)
    == "harmless broken_condition broken_condition"
}

test "sections and questions can be added anywhere" {
  (survey, verdicts) = edited(`
    {"op":"add_section","section":{"id":"you","title":"Yuo"},"before":"travel"},
    {"op":"rename_section","section":"you","title":"You"},
    {"op":"add_question","question":{"id":"team","section":"you","prompt":"Team?","kind":"text"}},
    {"op":"add_question","question":{"id":"job","section":"you","prompt":"Job?","kind":"text"},
     "before":"team"}
    `)
  expect verdicts == "harmless harmless harmless harmless"
  expect order_of(survey) == "job team commute parking instead meals wishes"
  expect survey.content.sections[0].title == "You"
}

test "a question's id is never used again" {
  expect classes(`
    {"op":"add_question","question":{"id":"wishes","section":"food","prompt":"?","kind":"text"}},
    {"op":"remove_section","section":"food"},
    {"op":"add_question","question":{"id":"wishes","section":"travel","prompt":"?","kind":"text"}}
    `)
    == "id_taken harmless id_taken"
}

test "an edit of something that isn't there is impossible" {
  expect classes(
    each(
      `{"op":"remove_section","section":"pay"}`,
      `{"op":"move_section","section":"food","before":"pay"}`,
      `{"op":"remove_question","question":"pay"}`,
      `{"op":"move_question","question":"wishes","section":"pay"}`,
      `{"op":"move_question","question":"wishes","before":"commute"}`,
    )
  ) == "not_found"
}

test "a change to what a question asks, or of whom, needs a new version" {
  (survey, class) = edited(
    each(
      `{"op":"reword_question","question":"meals","prompt":"Which meals?"}`,
      `{"op":"replace_question","question":"meals","prompt":"Any allergies?","kind":"text"}`,
      `{"op":"set_conditions","question":"meals","show_if":[{"question":"commute","any_of":["bus"]}]}`,
      `{"op":"add_choice","question":"meals","choice":{"id":"tea","label":"Tea"},"before":"dinner"}`,
      `{"op":"relabel_choice","question":"meals","choice":"dinner","label":"Supper"}`,
      `{"op":"remove_choice","question":"meals","choice":"dinner"}`,
    )
  )
  expect class == "new:meals"
  expect survey.content.questions.map(asked => asked.version) == [1, 1, 1, 2, 1]
}

expect classes(`{"op":"reword_question","question":"parking","prompt":"Can you park?"}`)
  == "harmless"

expect classes(
  `{"op":"replace_question","question":"wishes","prompt":"What's missing?","kind":"text"}`
) == "new:wishes"

test "requiring an answer is harmless" {
  (survey, class) = edited(`{"op":"set_required","question":"wishes","required":true}`)
  expect class == "harmless" and survey.content.questions[4].required
}

test "a choice that a condition names can't go, even if its id would stay" {
  expect classes(`
    {"op":"remove_choice","question":"commute","choice":"car"},
    {"op":"replace_question","question":"parking","prompt":"Were you fined?","kind":"single",
     "choices":[{"id":"yes","label":"Yes"},{"id":"no","label":"No"}]},
    {"op":"merge_choices","question":"commute","choices":["car","bike"],
     "into":{"id":"own","label":"My own vehicle"}}
    `)
    == "broken_condition broken_condition broken_condition"
}

test "conditions follow a merge of choices that they treat alike" {
  (survey, verdicts) = edited(`
    {"op":"set_conditions","question":"parking",
     "show_if":[{"question":"commute","any_of":["car","train","bike"]}]},
    {"op":"merge_choices","question":"commute","choices":["car","bike"],
     "into":{"id":"own","label":"My own vehicle"}}
    `)
  expect verdicts == "new:parking new:commute,parking"
  expect survey.content.questions[0].wording.choices.map(choice => choice.id).join(" ")
    == "own bus train"
  expect survey.content.questions[1].show_if[0].any_of.join(" ") == "train own"
}

test "a choice's id isn't used again" {
  expect classes(`
    {"op":"merge_choices","question":"commute","choices":["bus","train"],"into":{"id":"bus","label":"B"}},
    {"op":"merge_choices","question":"commute","choices":["bus","train"],"into":{"id":"t","label":"T"}},
    {"op":"add_choice","question":"commute","choice":{"id":"bus","label":"Shuttle"}},
    {"op":"remove_choice","question":"commute","choice":"bike"},
    {"op":"add_choice","question":"commute","choice":{"id":"bike","label":"Motorbike"}}
    `)
    == "id_taken new:commute id_taken new:commute id_taken"
}

test "a merge takes several choices that exist, and a question keeps one" {
  expect classes(`
    {"op":"merge_choices","question":"commute","choices":["bus"],"into":{"id":"t","label":"T"}},
    {"op":"merge_choices","question":"commute","choices":["bus","bus"],"into":{"id":"t","label":"T"}},
    {"op":"merge_choices","question":"commute","choices":["bus","boat"],"into":{"id":"t","label":"T"}},
    {"op":"remove_choice","question":"parking","choice":"yes"},
    {"op":"remove_choice","question":"parking","choice":"no"}
    `)
    == "bad_choices bad_choices not_found new:parking bad_choices"
}
