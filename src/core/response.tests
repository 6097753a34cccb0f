import ./samples { answers_of, sample }

fn kept(answers: Str) -> Text { standing(sample(), answers_of(answers)).keys().join(" ") }

expect kept("") == ""
expect kept("instead parking=no commute=car") == "commute parking instead"
expect kept("commute=car parking=yes instead") == "commute parking"
expect kept("unknown wishes") == "wishes"

// A skipped question's answer doesn't open the question behind it.
expect kept("commute=bus parking=no instead wishes") == "commute wishes"
expect kept("parking=no instead") == ""

fn still_needed(answers: Str) -> Text {
  missing(sample(), standing(sample(), answers_of(answers))).join(" ")
}

expect still_needed("") == "commute"
expect still_needed("commute=car") == "parking"
expect still_needed("commute=bus") == ""

test "an answer has to suit its question" {
  [single, _, text, multiple, _] = sample().content.questions else panic("the sample has five")
  expect is_valid_answer(single.wording, ["car"], false)
  expect not is_valid_answer(single.wording, ["car"], true)
  expect not is_valid_answer(single.wording, ["car", "bus"], false)
  expect not is_valid_answer(single.wording, ["boat"], false)
  expect is_valid_answer(multiple.wording, ["lunch", "dinner"], false)
  expect not is_valid_answer(multiple.wording, ["lunch", "lunch"], false)
  expect not is_valid_answer(multiple.wording, ["lunch"], true)
  expect not is_valid_answer(multiple.wording, [], false)
  expect is_valid_answer(text.wording, [], true)
  expect not is_valid_answer(text.wording, [], false)
}
