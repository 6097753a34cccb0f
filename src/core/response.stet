// Which questions a respondent is asked, and which of their answers stand.

part proofs/fitting

import json { Json }
import sql { Row }
import ./question { ChoiceIds, Condition, Question, Slug, Wording, repeated }
import ./survey { Survey }

// The part of an answer that skip rules can depend on. An answer in text has no choices.
pub data Answer { version: Int, choices: ChoiceIds }

// Both are by question. Picks has the picks that are left of each answer that stands.
pub type Answers = Map<Slug, Answer>
pub type Picks = Map<Slug, List<Slug>>

// ## The rules, in the claims' terms

spec fn is_met_by(picks: Picks, condition: Condition) -> Bool {
  picks.get(condition.question) is some(picked)
    and (condition.none_of is none) == any id in condition.named() { picked.has(id) }
}

spec fn leads_to(picks: Picks, asked: Question) -> Bool {
  every condition in asked.show_if { is_met_by(picks, condition) }
}

pub spec fn still_answers(answer: Answer, asked: Question) -> Bool {
  has_pick_left = any id in answer.choices { asked.has_choice(asked.means(id)) }
  answer.version >= asked.same_since and (answer.choices.is_empty() or has_pick_left)
}

spec fn are_left_of(picked: [Slug], answer: Answer, asked: Question) -> Bool {
  every choice: Slug {
    picked.has(choice)
      == (asked.has_choice(choice) and any id in answer.choices { asked.means(id) == choice })
  }
}

spec fn stands(asked: Question, answers: Answers, picks: Picks) -> Bool {
  answers.get(asked.id) is some(answer) and still_answers(answer, asked) and leads_to(picks, asked)
}

pub spec fn meets(survey: Survey, answers: Answers, condition: Condition) -> Bool {
  answers.get(condition.question) is some(answer) and any source in survey.content.questions {
    source.id == condition.question
      and (condition.none_of is none)
        == any id in answer.choices { condition.named().has(source.means(id)) }
  }
}

pub spec fn is_on_path(survey: Survey, answers: Answers, asked: Question) -> Bool {
  every condition in asked.show_if { meets(survey, answers, condition) }
}

// Each answer is to a question that's still there, and that the other answers don't skip.
pub spec fn fits(survey: Survey, answers: Answers) -> Bool {
  every id, answer in answers {
    any asked in survey.content.questions {
      asked.id == id and still_answers(answer, asked) and is_on_path(survey, answers, asked)
    }
  }
}

// ## Fitting answers to a survey

fn is_met(condition: Condition, picks: Picks) -> Bool {
  picked = picks.get(condition.question) else return false
  has_one = picked.any(id => condition.choices().has(id))
  match condition.sort() {
    :any_of => has_one
    :none_of => not has_one
  }
}

pub fn is_reachable(asked: Question, picks: Picks) -> Bool {
  claim result == leads_to(picks, asked)

  asked.show_if.all(condition => is_met(condition, picks))
}

// Returns the answer's picks that are still offered, as read through any merges.
fn picks_left(asked: Question, answer: Answer) -> List<Slug> {
  claim are_left_of(result, answer, asked)

  answer.choices.map(id => asked.successor_of(id)).filter(id => asked.wording.offers(id))
}

// Its question has been replaced, or its last pick has been removed.
fn is_spoiled(asked: Question, answer: Answer) -> Bool {
  claim result == not still_answers(answer, asked)

  has_pick_left = answer.choices.any(id => asked.wording.offers(asked.successor_of(id)))
  answer.version < asked.same_since or not (answer.choices.is_empty() or has_pick_left)
}

// An answer that doesn't stand meets no condition, so skipping a question skips those behind it.
pub fn standing(survey: Survey, answers: Answers) -> Picks {
  claim every id, _ in result {
    any asked in survey.content.questions { asked.id == id }
  }

  claim every asked in survey.content.questions {
    result.has(asked.id) == stands(asked, answers, result)
  }

  // Everyone is taken to have picked just those of their picks that are still offered.
  claim every asked in survey.content.questions {
    if result.get(asked.id) is some(picked) and answers.get(asked.id) is some(answer) {
      are_left_of(picked, answer, asked)
    }
  }

  // A response that fits is asked just the questions on its path.
  claim if fits(survey, answers) {
    every asked in survey.content.questions {
      leads_to(result, asked) == is_on_path(survey, answers, asked)
    }
  } by {
    what_fits_stands(survey, answers, result, survey.content.questions.size)
  }

  var picks = Picks()
  questions = survey.content.questions
  for at, asked in questions {
    invariant every id, _ in picks {
      any done in questions[..at] { done.id == id }
    }

    // What's settled for the questions so far stays so, since conditions only look back.
    invariant every done in questions[..at] { picks.has(done.id) == stands(done, answers, picks) }

    answer = answers.get(asked.id) else continue
    if is_spoiled(asked, answer) or not is_reachable(asked, picks) { continue }

    spec before = picks
    picks[asked.id] = picks_left(asked, answer)

    // This answer makes no difference to which of the questions so far are reached.
    prove every i in 0..=at {
      leads_to(picks, questions[i]) == leads_to(before, questions[i])
    } by {
      later_answer_is_ignored(survey, i, at, before, picks)
    }
  }

  picks
}

proof fn later_answer_is_ignored(survey: Survey, at: Int, later: Int, a: Picks, b: Picks) {
  require 0 <= at <= later < survey.content.questions.size
  require every id: Slug {
    id == survey.content.questions[later].id or a.get(id) == b.get(id)
  }

  claim leads_to(a, survey.content.questions[at]) == leads_to(b, survey.content.questions[at])

  // Conditions only look back, and no two questions share an id.
  prove every condition in survey.content.questions[at].show_if {
    condition.question != survey.content.questions[later].id
  }
}

// What rule 4 says of a `none_of`, for any answers, even those that don't fit the survey.
pub proof fn none_of_needs_an_answer(
  survey: Survey,
  answers: Answers,
  asked: Question,
  picks: Picks,
) {
  require standing(survey, answers) == picks, is_reachable(asked, picks)

  claim every condition in asked.show_if {
    if condition.none_of is some(barred) {
      answers.get(condition.question) is some(answer) and any source in survey.content.questions {
        source.id == condition.question
          and still_answers(answer, source)
          and every id in answer.choices {
            not (source.has_choice(source.means(id)) and barred.has(source.means(id)))
          }
      }
    }
  }
}

pub type Reason = removed | replaced | unreachable
pub Reason is Json
pub Reason is Row

pub data Loss { question: Slug, reason: Reason }

pub spec fn depends_on_any(asked: Question, lost: [Loss]) -> Bool {
  any condition in asked.show_if {
    any loss in lost { loss.question == condition.question }
  }
}

spec fn is_left_after(lost: [Loss], answers: Answers, left: Answers) -> Bool {
  every id: Slug {
    left.get(id) == if any loss in lost { loss.question == id } { none } else { answers.get(id) }
  }
}

// Returns the answers that an unfinished response has to lose to fit the survey.
pub fn losses(survey: Survey, answers: Answers) -> List<Loss> {
  // An answer is only lost for one of the three reasons, and the reason that's given is true.
  claim every loss in result {
    answers.get(loss.question) is some(answer) and every asked in survey.content.questions {
      if asked.id == loss.question {
        match loss.reason {
          :removed => false
          :replaced => not still_answers(answer, asked)
          :unreachable => not leads_to(standing(survey, answers), asked)
        }
      }
    }
  }

  claim every loss in result {
    loss.reason == :removed or any asked in survey.content.questions { asked.id == loss.question }
  }

  // Every answer that's left stands.
  claim every id, _ in answers {
    standing(survey, answers).has(id) or any loss in result { loss.question == id }
  }

  // An answer is only unreachable if the others skip it, or if one that led to it is lost too.
  claim every loss in result {
    every asked in survey.content.questions {
      if asked.id == loss.question and loss.reason == :unreachable {
        not is_on_path(survey, answers, asked) or depends_on_any(asked, result)
      }
    }
  } by {
    why_unreached(survey, answers, standing(survey, answers), result, asked)
  }

  // A response that fits loses nothing.
  claim if fits(survey, answers) { result.is_empty() } by {
    what_fits_stands(survey, answers, standing(survey, answers), survey.content.questions.size)
  }

  // What's left of any response fits, so it has no answer that the others skip.
  claim every left: Answers {
    if is_left_after(result, answers, left) { fits(survey, left) }
  } by {
    what_stands_fits(survey, answers, standing(survey, answers), left)
  }

  picks = standing(survey, answers)
  var lost = List<Loss>()
  for id, answer in answers {
    if not picks.has(id) {
      lost.push(Loss { question: id, reason: why_lost(survey, id, answer) })
    }
  }

  lost
}

fn why_lost(survey: Survey, id: Str, answer: Answer) -> Reason {
  asked = survey.question(id) else return :removed
  if is_spoiled(asked, answer) { :replaced } else { :unreachable }
}

// ## Answering and submitting

// Returns the questions that have to be answered before the response can be submitted.
pub fn missing(survey: Survey, picks: Picks) -> List<Slug> {
  survey.content.questions.filter_map(asked => {
    is_missing = asked.required and is_reachable(asked, picks) and not picks.has(asked.id)
    if is_missing { some(copy asked.id) } else { none }
  })
}

pub fn is_valid_answer(wording: Wording, choices: [Slug], has_text: Bool) -> Bool {
  has_right_shape = match wording.kind {
    :single => choices.size == 1 and not has_text
    :multiple => choices.size >= 1 and not has_text
    :text => choices.is_empty() and has_text
  }

  has_right_shape and choices.all(id => wording.offers(id)) and repeated(choices) is none
}
