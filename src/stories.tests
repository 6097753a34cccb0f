// The edits and the surveys that several files of the server's tests start from.

import server/db
import server/test_db
import ./visits { Visit, create_survey }

// ## Edits to the staff survey of core/samples.tests

pub const merge_transit: Str = `
  {"op":"merge_choices","question":"commute","choices":["bus","train"],
   "into":{"id":"transit","label":"Public transport"}}
  `

pub const drop_food: Str = `{"op":"remove_section","section":"food"}`
pub const drop_commute: Str = `{"op":"remove_question","question":"commute"}`
pub const drop_parking: Str = `{"op":"remove_question","question":"parking"}`
pub const drop_lunch: Str = `{"op":"remove_choice","question":"meals","choice":"lunch"}`

pub const parking_for_bikes: Str = `
  {"op":"set_conditions","question":"parking","show_if":[{"question":"commute","any_of":["bike"]}]}
  `

// Every field of an edit that takes an author's own words, which go in place of WORDS.
pub const edits_with_words: List<Text> = [
  `{"op":"add_section","section":{"id":"you","title":WORDS}}`,
  `{"op":"rename_section","section":"food","title":WORDS}`,
  `{"op":"add_question","question":{"id":"job","section":"food","prompt":WORDS,"kind":"text"}}`,
  `{"op":"reword_question","question":"meals","prompt":WORDS}`,
  `{"op":"replace_question","question":"wishes","prompt":WORDS,"kind":"text"}`,
  `{"op":"add_choice","question":"meals","choice":{"id":"tea","label":WORDS}}`,
  `{"op":"relabel_choice","question":"meals","choice":"lunch","label":WORDS}`,
  merge_transit.replace(`"Public transport"`, "WORDS"),
]

// ## A survey of two questions

pub const yes_or_no_survey: Str = `
  {
    "title": "Yes or no",
    "sections": [{"id": "s", "title": "S"}],
    "questions": [
      {"id": "a", "section": "s", "prompt": "A?", "kind": "single",
       "choices": [{"id": "yes", "label": "Yes"}, {"id": "no", "label": "No"}]},
      {"id": "b", "section": "s", "prompt": "B?", "kind": "single",
       "choices": [{"id": "yes", "label": "Yes"}, {"id": "no", "label": "No"}]}
    ]
  }
  `

// ## A survey about perks

pub const perks_survey: Str = `
  {
    "title": "Perks",
    "sections": [{"id": "work", "title": "At work"}],
    "questions": [
      {"id": "perks", "section": "work", "prompt": "Which do you use?", "kind": "multiple",
       "required": true,
       "choices": [{"id": "gym", "label": "Gym"}, {"id": "bike", "label": "Bike"},
                   {"id": "lunch", "label": "Lunch"}]},
      {"id": "often", "section": "work", "prompt": "How often?", "kind": "single",
       "choices": [{"id": "daily", "label": "Daily"}, {"id": "rarely", "label": "Rarely"}],
       "show_if": [{"question": "perks", "any_of": ["gym"]}]},
      {"id": "why", "section": "work", "prompt": "Why?", "kind": "text",
       "show_if": [{"question": "often", "any_of": ["rarely"]}]},
      {"id": "boss", "section": "work", "prompt": "How is your boss?", "kind": "single",
       "choices": [{"id": "good", "label": "Good"}, {"id": "fair", "label": "Fair"},
                   {"id": "poor", "label": "Poor"}]}
    ]
  }
  `

// Returns the author of a new survey about perks, and its one respondent.
pub fn perks_with(answers: Str) -> (Visit, Visit) {
  author = create_survey(body: perks_survey)
  ann = author.invite("ann")
  ann.fill_in(answers)
  (author, ann)
}

// ## A survey about teams

pub const teams_survey: Str = `
  {
    "title": "Teams",
    "sections": [{"id": "work", "title": "At work"}],
    "questions": [
      {"id": "team", "section": "work", "prompt": "Team?", "kind": "single",
       "choices": [{"id": "ops", "label": "Ops"}, {"id": "sales", "label": "Sales"}]},
      {"id": "commute", "section": "work", "prompt": "Commute?", "kind": "multiple",
       "choices": [{"id": "car", "label": "Car"}, {"id": "bus", "label": "Bus"},
                   {"id": "train", "label": "Train"}]},
      {"id": "parking", "section": "work", "prompt": "Parking?", "kind": "text",
       "show_if": [{"question": "commute", "any_of": ["car"]}]},
      {"id": "boss", "section": "work", "prompt": "Boss?", "kind": "single",
       "choices": [{"id": "good", "label": "Good"}, {"id": "poor", "label": "Poor"}]}
    ]
  }
  `

// Plays a story in up to three parts, each of which ends with a submission. Returns the author.
pub fn teams_story(parts: Int) -> Visit {
  author = create_survey(body: teams_survey)
  author.add_response("team=ops commute=bus,train boss=good")
  author.add_response("team=sales commute=car")
  third = author.invite("third")
  third.fill_in("team=ops commute=bus,car")
  expect third.say("parking", `=Roof, "top"`).status() == 204
  if parts == 1 { return author }

  expect author.change(`
    {"op":"merge_choices","question":"commute","choices":["bus","train"],
     "into":{"id":"transit","label":"Transit"}},
    {"op":"add_choice","question":"commute","choice":{"id":"bike","label":"Bike"}},
    {"op":"replace_question","question":"boss","prompt":"Stay?","kind":"single",
     "choices":[{"id":"good","label":"Good"},{"id":"no","label":"No"}]}
    `)
      .status()
    == 200
  expect third.submit(2).status() == 200
  if parts == 2 { return author }

  fourth = author.invite("fourth")
  for (question, choices) in [("team", "sales"), ("commute", "transit,bike"), ("boss", "good")] {
    expect fourth.pick(question, choices, 2).status() == 204
  }

  changes = `
    {"op":"remove_choice","question":"commute","choice":"bike"},
    {"op":"set_conditions","question":"parking","show_if":[]},
    {"op":"add_question","question":{"id":"note","section":"work","prompt":"Note?","kind":"text"}}
    `
  expect author.change(changes, 2).status() == 200 and fourth.submit(3).status() == 200
  author
}

// ## A survey with many responses

// Returns the author of a survey whose results take longer to read than a few other calls do.
pub fn survey_of_many_batches() -> Visit {
  author = create_survey()
  author.add_response("commute=bus")
  with db.Pool = db.new_pool(), db.Db = test_db.of_scene() {
    _ = db.execute("""
      insert into response select survey_id, n from response, generate_series(1002, 1400) n
      """)
    _ = db.execute("""
      insert into submission select survey_id, account_id, account_id - 1000, 1
      from response where account_id > 1000
      """)
  }

  author
}
