import json
import ./samples { sample }

// Returns the questions that a request puts at risk, once the sample has had the `earlier` edits.
fn warning(request: Str, earlier: Str = "") -> Text {
  var before = sample()
  _ = edits.apply_all(edit before, json.decode<List<Edit>>("[{earlier}]"))

  var after = copy before
  changes = json.decode<List<Edit>>("[{request}]")
  verdicts = edits.apply_all(edit after, changes)
  expect verdicts.all(verdict => verdict is not :impossible(_))
  at_risk(changes, verdicts, before, after).join(" ")
}

fn ask_if(question: Str, source: Str, choice: Str) -> Text {
  `{"op":"set_conditions","question":"QUESTION","show_if":[{"question":"SOURCE","any_of":["CHOICE"]}]}`
    .replace("QUESTION", question)
    .replace("SOURCE", source)
    .replace("CHOICE", choice)
}

test "removing a choice doesn't put the questions behind its own at risk" {
  expect warning(`{"op":"remove_choice","question":"commute","choice":"bus"}`) == "commute"
}

test "a removed section takes the questions that it has by then" {
  expect warning(`
    {"op":"move_question","question":"instead","section":"food"},
    {"op":"move_question","question":"meals","section":"travel"},
    {"op":"remove_section","section":"food"}
    `)
    == "instead wishes"
}

test "conditions put a question at risk if they change, even if they're then changed back" {
  same = ask_if("parking", "commute", "car")
  expect warning(same) == ""
  expect warning("{ask_if("parking", "commute", "bus")},{same}") == "parking instead"
}

test "a merge that rewrites a condition puts nothing at risk" {
  add_fare = `
    {"op":"add_question","question":{"id":"fare","section":"travel","prompt":"Fare?","kind":"text",
     "show_if":[{"question":"commute","any_of":["bus","train"]}]}}
    `
  merge = `
    {"op":"merge_choices","question":"commute","choices":["bus","train"],"into":{"id":"t","label":"T"}}
    `
  expect warning(merge, earlier: add_fare) == ""
  expect warning(ask_if("fare", "commute", "bus"), earlier: add_fare) == "fare"
}

test "a question that the request adds is never listed" {
  added = `
    {"op":"add_question","question":{"id":"fine","section":"travel","prompt":"Fined?",
     "kind":"single","choices":[{"id":"yes","label":"Yes"}]}}
    `
  changes = [copy added, ask_if("fine", "commute", "car"), ask_if("wishes", "fine", "yes")]
  expect warning(changes.join(",")) == "wishes"
}
