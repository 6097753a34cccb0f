// The survey that the tests share.

import json
import ./edits { Edit }
import ./question { Slug }
import ./response { Answer, Answers }
import ./survey { NewSurvey, Survey }

pub const staff_survey: Str = `
  {
    "title": "Staff survey",
    "sections": [{"id": "travel", "title": "Getting here"}, {"id": "food", "title": "The canteen"}],
    "questions": [
      {"id": "commute", "section": "travel", "prompt": "How do you get to work?", "kind": "single",
       "required": true,
       "choices": [{"id": "car", "label": "Car"}, {"id": "bus", "label": "Bus"},
                   {"id": "train", "label": "Train"}, {"id": "bike", "label": "Bike"}]},
      {"id": "parking", "section": "travel", "prompt": "Can you park?", "kind": "single",
       "required": true,
       "choices": [{"id": "yes", "label": "Yes"}, {"id": "no", "label": "No"}],
       "show_if": [{"question": "commute", "any_of": ["car"]}]},
      {"id": "instead", "section": "travel", "prompt": "Where do you leave it?", "kind": "text",
       "show_if": [{"question": "parking", "any_of": ["no"]}]},
      {"id": "meals", "section": "food", "prompt": "What do you eat here?", "kind": "multiple",
       "choices": [{"id": "breakfast", "label": "Breakfast"}, {"id": "lunch", "label": "Lunch"},
                   {"id": "dinner", "label": "Dinner"}]},
      {"id": "wishes", "section": "food", "prompt": "What's missing?", "kind": "text"}
    ]
  }
  `

pub fn new_survey() -> NewSurvey { json.decode<NewSurvey>(staff_survey) }

pub fn sample() -> Survey { new_survey().checked() }

// Returns the sample after these edits, which are JSON with commas between them.
pub fn edited(changes: Str) -> Survey {
  var survey = sample()
  verdicts = edits.apply_all(edit survey, json.decode<List<Edit>>("[{changes}]"))
  expect verdicts.all(verdict => verdict is not :impossible(_))
  survey
}

pub fn order_of(survey: Survey) -> Text {
  survey.content.questions.map(asked => asked.id).join(" ")
}

pub fn slug(text: Str) -> Slug { Slug.of(text) else panic("a test's ids are valid") }

// Reads answers to first versions, as in "commute=car meals=lunch,dinner wishes".
pub fn answers_of(text: Str) -> Answers {
  var answers = Answers()
  for word in text.words() {
    (id, picked) = word.cut('=')
    choices: List<Slug> = picked.map(ids => ids.split(',').map(slug)) else []
    answers[slug(id)] = Answer { version: 1, choices }
  }

  answers
}
