// The survey that the tests share, and ways to write edits and answers to it.

import json
import ./edits { Edit, Verdict }
import ./question { Slug }
import ./response { Answer, Answers }
import ./survey { NewSurvey, Survey }

pub const staff_survey: Str = `
  {
    "title": "Staff survey",
    "sections": [{"id": "travel", "title": "Getting here"}, {"id": "food", "title": "The canteen"}],
    "questions": [
      {"id": "commute", "section": "travel", "prompt": "How do you get to work?", "kind": "single",
       "required": true,
       "choices": [{"id": "car", "label": "Car"}, {"id": "bus", "label": "Bus"},
                   {"id": "train", "label": "Train"}, {"id": "bike", "label": "Bike"}]},
      {"id": "parking", "section": "travel", "prompt": "Can you park?", "kind": "single",
       "required": true,
       "choices": [{"id": "yes", "label": "Yes"}, {"id": "no", "label": "No"}],
       "show_if": [{"question": "commute", "any_of": ["car"]}]},
      {"id": "instead", "section": "travel", "prompt": "Where do you leave it?", "kind": "text",
       "show_if": [{"question": "parking", "any_of": ["no"]}]},
      {"id": "meals", "section": "food", "prompt": "What do you eat here?", "kind": "multiple",
       "choices": [{"id": "breakfast", "label": "Breakfast"}, {"id": "lunch", "label": "Lunch"},
                   {"id": "dinner", "label": "Dinner"}]},
      {"id": "wishes", "section": "food", "prompt": "What's missing?", "kind": "text"}
    ]
  }
  `

pub fn new_survey() -> NewSurvey { json.decode<NewSurvey>(staff_survey) }

pub fn sample() -> Survey { new_survey().checked() }

// Reads edits that are JSON, with commas between them.
pub fn edits_of(changes: Str) -> List<Edit> { json.decode<List<Edit>>("[{changes}]") }

// Makes edits that have to be possible.
pub fn make_all(edit survey: Survey, changes: Str) -> List<Verdict> {
  verdicts = edits.apply_all(edit survey, edits_of(changes))
  expect verdicts.all(verdict => verdict is not :impossible(_))
  verdicts
}

// Returns the sample after these edits.
pub fn edited(changes: Str) -> Survey {
  var survey = sample()
  _ = make_all(edit survey, changes)
  survey
}

// The conditions are JSON too, with commas between them.
pub fn new_conditions(question: Str, conditions: Str) -> Text {
  `{"op":"set_conditions","question":"QUESTION","show_if":[CONDITIONS]}`
    .replace("QUESTION", question)
    .replace("CONDITIONS", conditions)
}

pub fn any_of(question: Str, choice: Str) -> Text { condition(question, "any_of", choice) }
pub fn none_of(question: Str, choice: Str) -> Text { condition(question, "none_of", choice) }

fn condition(question: Str, sort: Str, choice: Str) -> Text {
  choices: List<Text> = [choice]
  json.object().put("question", question).put(sort, choices).finish()
}

pub fn choice_removal(question: Str, choice: Str) -> Text {
  json.object().put("op", "remove_choice").put("question", question).put("choice", choice).finish()
}

pub fn order_of(survey: Survey) -> Text {
  survey.content.questions.map(asked => asked.id).join(" ")
}

pub fn slug(text: Str) -> Slug { Slug.of(text) else panic("a test's ids are valid") }

// Reads answers to first versions, as in "commute=car meals=lunch,dinner wishes".
pub fn answers_of(text: Str) -> Answers {
  var answers = Answers()
  for word in text.words() {
    (id, picked) = word.cut('=')
    choices: List<Slug> = picked.map(ids => ids.split(',').map(slug)) else []
    answers[slug(id)] = Answer { version: 1, choices }
  }

  answers
}
