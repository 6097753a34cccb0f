// Which questions a respondent is asked, and which of their answers stand.

import ./question { ChoiceIds, Condition, Question, Slug, Wording, repeated }
import ./survey { Survey }

// The part of an answer that skip rules can depend on. An answer in text has no choices.
pub data Answer { version: Int, choices: ChoiceIds }

// Both are by question. Picks has the choices of each answer that stands.
pub type Answers = Map<Slug, Answer>
pub type Picks = Map<Slug, List<Slug>>

fn is_met(condition: Condition, picks: Picks) -> Bool {
  picks.get(condition.question) is some(picked) and picked.any(id => condition.any_of.has(id))
}

pub fn is_reachable(asked: Question, picks: Picks) -> Bool {
  asked.show_if.all(condition => is_met(condition, picks))
}

// An answer that doesn't stand meets no condition, so skipping a question skips those behind it.
pub fn standing(survey: Survey, answers: Answers) -> Picks {
  claim every id, _ in result {
    any asked in survey.content.questions { asked.id == id }
  }

  claim every asked in survey.content.questions {
    result.has(asked.id) == (answers.has(asked.id) and is_reachable(asked, result))
  }

  var picks = Picks()
  questions = survey.content.questions
  for at, asked in questions {
    invariant every id, _ in picks {
      any done in questions[..at] { done.id == id }
    }

    invariant every done in questions[..at] {
      picks.has(done.id) == (answers.has(done.id) and is_reachable(done, picks))
    }

    prove not picks.has(asked.id)
    answer = answers.get(asked.id) else continue
    if not is_reachable(asked, picks) { continue }

    spec before = picks
    picks[asked.id] = answer.choices
    prove every i in 0..=at {
      is_reachable(questions[i], picks) == is_reachable(questions[i], before)
    } by {
      later_answer_is_ignored(survey, i, at, before, picks)
    }
  }

  picks
}

proof fn later_answer_is_ignored(survey: Survey, at: Int, later: Int, a: Picks, b: Picks) {
  require 0 <= at <= later < survey.content.questions.size
  require every id: Slug {
    id == survey.content.questions[later].id or a.get(id) == b.get(id)
  }

  claim is_reachable(survey.content.questions[at], a)
    == is_reachable(survey.content.questions[at], b)

  prove every condition in survey.content.questions[at].show_if {
    condition.question != survey.content.questions[later].id
  }
}

// Returns the questions that have to be answered before the response can be submitted.
pub fn missing(survey: Survey, picks: Picks) -> List<Slug> {
  survey.content.questions.filter_map(asked => {
    is_missing = asked.required and is_reachable(asked, picks) and not picks.has(asked.id)
    if is_missing { some(copy asked.id) } else { none }
  })
}

pub fn is_valid_answer(wording: Wording, choices: [Slug], has_text: Bool) -> Bool {
  has_right_shape = match wording.kind {
    :single => choices.size == 1 and not has_text
    :multiple => choices.size >= 1 and not has_text
    :text => choices.is_empty() and has_text
  }

  has_right_shape and choices.all(id => wording.offers(id)) and repeated(choices) is none
}
