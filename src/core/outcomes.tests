import ./samples { answers_of, edited, sample }

fn statuses(survey: Survey, answers: Str) -> Text {
  outcomes(survey, answers_of(answers))
    .map(outcome => match outcome {
      :answered(_) => "answered"
      :passed => "passed"
      :skipped => "skipped"
    })
    .join(" ")
}

expect statuses(sample(), "") == "passed skipped skipped passed passed"
expect statuses(sample(), "commute=car wishes") == "answered passed skipped passed answered"
expect statuses(sample(), "commute=car parking=no") == "answered answered passed passed passed"

test "a pick meets a condition through a merge, and not once it's removed" {
  survey = edited(`
    {"op":"merge_choices","question":"meals","choices":["lunch","dinner"],
     "into":{"id":"hot","label":"Hot"}},
    {"op":"remove_choice","question":"meals","choice":"breakfast"},
    {"op":"add_choice","question":"meals","choice":{"id":"tea","label":"Tea"}},
    {"op":"set_conditions","question":"wishes","show_if":[{"question":"meals","any_of":["hot"]}]}
    `)
  expect statuses(survey, "meals=lunch").ends_with("answered passed")
  expect statuses(survey, "meals=breakfast,tea").ends_with("answered skipped")
}

test "a none_of needs an answer, and reads its picks through a merge" {
  survey = edited(`
    {"op":"merge_choices","question":"meals","choices":["lunch","dinner"],
     "into":{"id":"hot","label":"Hot"}},
    {"op":"set_conditions","question":"wishes","show_if":[{"question":"meals","none_of":["hot"]}]}
    `)
  expect statuses(survey, "").ends_with("passed skipped")
  expect statuses(survey, "meals=breakfast").ends_with("answered passed")
  expect statuses(survey, "meals=breakfast,lunch").ends_with("answered skipped")
}
