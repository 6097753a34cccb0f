import ./samples { any_of, edited, edits_of, make_all, new_conditions }

// Returns the questions that a request puts at risk, once the sample has had the `earlier` edits.
fn warning(request: Str, earlier: Str = "") -> Text {
  before = edited(earlier)
  var after = copy before
  verdicts = make_all(edit after, request)
  at_risk(edits_of(request), verdicts, before, after).join(" ")
}

test "removing a choice doesn't put the questions behind its own at risk" {
  expect warning(`{"op":"remove_choice","question":"commute","choice":"bus"}`) == "commute"
}

test "a removed section takes the questions that it has by then" {
  expect warning(`
    {"op":"move_question","question":"instead","section":"food"},
    {"op":"move_question","question":"meals","section":"travel"},
    {"op":"remove_section","section":"food"}
    `)
    == "instead wishes"
}

test "conditions put a question at risk if they change, even if they're then changed back" {
  same = new_conditions("parking", any_of("commute", "car"))
  expect warning(same) == ""
  other = new_conditions("parking", any_of("commute", "bus"))
  expect warning("{other},{same}") == "parking instead"
}

test "a merge that rewrites a condition puts nothing at risk" {
  add_fare = `
    {"op":"add_question","question":{"id":"fare","section":"travel","prompt":"Fare?","kind":"text",
     "show_if":[{"question":"commute","any_of":["bus","train"]}]}}
    `
  merge = `
    {"op":"merge_choices","question":"commute","choices":["bus","train"],"into":{"id":"t","label":"T"}}
    `
  expect warning(merge, earlier: add_fare) == ""
  expect warning(new_conditions("fare", any_of("commute", "bus")), earlier: add_fare) == "fare"
}

test "a question that the request adds is never listed" {
  added = `
    {"op":"add_question","question":{"id":"fine","section":"travel","prompt":"Fined?",
     "kind":"single","choices":[{"id":"yes","label":"Yes"}]}}
    `
  changes = [
    copy added,
    new_conditions("fine", any_of("commute", "car")),
    new_conditions("wishes", any_of("fine", "yes")),
  ]
  expect warning(changes.join(",")) == "wishes"
}
