import ./samples { answers_of, choice_removal, edited, sample }

// Returns the entries for responses that were submitted to the sample before it became `live`.
fn entries(live: Survey, responses: [Str]) -> List<Entry> {
  first = sample()
  latest = Map.of(first.content.questions, was => match live.question(was.id) {
    some(now) if now.same_since == 1 => (copy was.id, copy now)
    else => (copy was.id, copy was)
  })

  var tallies = Tallies(live)
  for answers in responses { tallies.add(first, latest, answers_of(answers)) }
  tallies.in_order().map(tally => {
    wordings = first.question(tally.latest.id).map(was => Map.of_pairs([(1, copy was.wording)]))
    tally.entry(tallies.responses, wordings else Map(), Map.of_pairs([("dinner", "Supper")]))
  })
}

fn Entry.counts(self) -> Text {
  "{@question}@{@same_since} {@answered},{@passed},{@skipped},{@absent}"
}

fn Entry.shares(self) -> Text {
  @choices.map(each => "{each.label} {each.picked}/{each.offered}").join(", ")
}

test "entries that are gone come last, by id, and only if somebody submitted to them" {
  live = edited(`
    {"op":"remove_question","question":"wishes"},
    {"op":"replace_question","question":"meals","prompt":"Hungry?","kind":"text"},
    {"op":"remove_question","question":"instead"}
    `)
  expect entries(live, []).map(entry => entry.counts())
    == ["commute@1 0,0,0,0", "parking@1 0,0,0,0", "meals@2 0,0,0,0"]
  expect entries(live, ["commute=car meals=lunch", "commute=bus"]).map(entry => entry.counts()) == [
    "commute@1 2,0,0,0",
    "parking@1 0,1,1,0",
    "meals@2 0,0,0,2",
    "instead@1 0,0,2,0",
    "meals@1 1,1,0,0",
    "wishes@1 0,2,0,0",
  ]
}

const merge_early: Str = `
  {"op":"merge_choices","question":"meals","choices":["breakfast","lunch"],
   "into":{"id":"early","label":"Early"}},
  {"op":"add_choice","question":"meals","choice":{"id":"tea","label":"Tea"}}
  `

test "an answer counts once for a merged choice, and its version keeps the picks as given" {
  meals = entries(edited(merge_early), ["meals=breakfast,lunch", "meals=lunch", ""])[3]
  expect meals.shares() == "Early 2/2, Dinner 0/2, Tea 0/0"
  expect json.encode(meals.versions[0].picked) == `{"breakfast":1,"lunch":2,"dinner":0}`
}

test "removed choices follow by id, if they were offered" {
  removals = ["early", "dinner", "tea"].map(id => choice_removal("meals", id))
  cake = `{"op":"add_choice","question":"meals","choice":{"id":"cake","label":"Cake"}}`
  meals = entries(edited("{merge_early},{cake},{removals.join(",")}"), ["meals=lunch"])[3]
  expect meals.shares() == "Cake 0/0, Supper 0/1, early 1/1"
  expect meals.choices.map(each => each.removed) == [false, true, true]
}
