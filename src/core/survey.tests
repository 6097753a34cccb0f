import ./samples { new_survey, order_of, sample }

test "questions are asked section by section" {
  expect order_of(sample()) == "commute parking instead meals wishes"

  var new = new_survey()
  new.sections.reverse()
  expect order_of(new.checked()) == "meals wishes commute parking instead"
}

test "a condition has to name existing choices of an earlier question" {
  var new = new_survey()
  new.questions[1].show_if = [
    each(
      Condition { question: "parking", any_of: ["yes"] },
      Condition { question: "meals", any_of: ["lunch"] },
      Condition { question: "unknown", any_of: ["car"] },
      Condition { question: "commute", any_of: ["car", "boat"] },
      Condition { question: "commute", any_of: [] },
      Condition { question: "parking", none_of: ["yes"] },
      Condition { question: "meals", none_of: ["lunch"] },
      Condition { question: "unknown", none_of: ["car"] },
      Condition { question: "commute", none_of: ["car", "boat"] },
      Condition { question: "commute", none_of: [] },
    ),
  ]
  expect new.checked() fails Flaw { code: :broken_condition, .. }
}

test "earlier goes by the sections' order, and not by the list's" {
  var new = new_survey()
  new.questions[0].section = "food"
  expect new.checked() fails Flaw { code: :broken_condition, .. }
}

test "ids are unique" {
  var new = new_survey()
  match each(0..3) {
    0 => new.sections[1].id = "travel"
    1 => new.questions[4].id = "commute"
    else => new.questions[3].choices[0].id = "lunch"
  }

  expect new.checked() fails Flaw { code: :id_taken, .. }
}

test "a question has choices unless it takes text" {
  var new = new_survey()
  if each(true, false) { new.questions[3].kind = :text } else { new.questions[4].kind = :single }
  expect new.checked() fails Flaw { code: :bad_choices, .. }
}

test "a question's section has to exist" {
  var new = new_survey()
  new.questions[4].section = "unknown"
  expect new.checked() fails Flaw { code: :not_found, .. }
}

test "a stored survey with a broken condition can't be read" {
  stored = json.encode(sample()).replace("any_of", each("any_of", "none_of"))
  expect json.try_decode<Survey>(json.encode(sample())) == sample()
  expect json.try_decode<Survey>(stored).map(survey => json.encode(survey)) == stored
  expect json.try_decode<Survey>(stored.replace(`["car"]`, `["boat"]`)) is none
}
