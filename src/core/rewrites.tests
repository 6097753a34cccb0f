import ./response
import ./samples { answers_of, edited }

// Returns what these answers lose when the sample is edited.
fn lost(answers: Str, changes: Str) -> Text {
  response.losses(edited(changes), answers_of(answers))
    .map(loss => "{loss.question}:{loss.reason}")
    .join(" ")
}

const driver: Str = "commute=car parking=no instead meals=breakfast,lunch wishes"

test "answers outlast new words, new choices and merges" {
  expect lost(driver, `
    {"op":"reword_question","question":"commute","prompt":"How do you come here?"},
    {"op":"relabel_choice","question":"commute","choice":"car","label":"Car or van"},
    {"op":"add_choice","question":"parking","choice":{"id":"often","label":"Often"}},
    {"op":"merge_choices","question":"meals","choices":["breakfast","lunch"],
     "into":{"id":"day","label":"Daytime"}},
    {"op":"merge_choices","question":"meals","choices":["dinner","day"],
     "into":{"id":"all","label":"Anything"}}
    `)
    == ""
}

test "removing a choice costs only the answers that picked nothing else" {
  change = `{"op":"remove_choice","question":"meals","choice":"lunch"}`
  expect lost("meals=lunch wishes", change) == "meals:replaced"
  expect lost(driver, change) == ""
  expect lost("meals=breakfast,dinner", change) == ""
}

test "a replaced question loses its answer, even if the choices look the same" {
  expect lost(
    "meals=lunch wishes",
    `
      {"op":"replace_question","question":"meals","prompt":"Which do you skip?","kind":"multiple",
       "choices":[{"id":"lunch","label":"Lunch"}]}
      `,
  ) == "meals:replaced"
}

test "a question that's made unreachable takes those behind it" {
  expect lost(driver, `
    {"op":"set_conditions","question":"parking","show_if":[{"question":"commute","any_of":["bike"]}]},
    {"op":"remove_question","question":"wishes"}
    `)
    == "parking:unreachable instead:unreachable wishes:removed"
}

test "a question with several conditions needs them all" {
  change = `
    {"op":"set_conditions","question":"wishes","show_if":[
      {"question":"commute","any_of":["car"]},{"question":"meals","any_of":["lunch","dinner"]}]}
    `
  expect lost(driver, change) == ""
  expect lost("commute=car meals=breakfast wishes", change) == "wishes:unreachable"
  expect lost("commute=bus meals=lunch wishes", change) == "wishes:unreachable"
}
