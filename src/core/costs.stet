// What edits may cost an unfinished response, in the claims' terms. None of this runs.

part proofs/costs

import ./edits { Edit, Verdict }
import ./effects
import ./lineage
import ./question { Condition, Question, Slug }
import ./response { Answer, Answers, Loss, fits, is_on_path, meets, still_answers }
import ./survey { Survey }

// ## The answers that can exist

// It answers a version so far. Unless that was replaced, each pick is offered or known to be gone.
pub spec fn was_given_to(answer: Answer, asked: Question) -> Bool {
  are_known = every id in answer.choices {
    asked.has_choice(asked.means(id)) or asked.has_retired(asked.means(id))
  }

  answer.version <= asked.version and (are_known or answer.version < asked.same_since)
}

// It's a response that could be stored for this survey.
pub spec fn belong_to(survey: Survey, answers: Answers) -> Bool {
  fits(survey, answers) and every asked in survey.content.questions {
    if answers.get(asked.id) is some(answer) { was_given_to(answer, asked) }
  }
}

// ## One edit

pub spec fn spoils(change: Edit, asked: Question, answer: Answer) -> Bool {
  leaves_a_pick = any id in answer.choices {
    asked.has_choice(asked.means(id)) and not effects.removes_choice(change, asked, asked.means(id))
  }

  effects.replaces(change, asked) or not (answer.choices.is_empty() or leaves_a_pick)
}

// An answer goes on answering its question unless the edit replaces that, or removes the last
// pick that it has left.
pub spec fn spoils_no_other(change: Edit, before: Survey, after: Survey, answer: Answer) -> Bool {
  every was in before.content.questions {
    every now in after.content.questions {
      if now.id == was.id and was_given_to(answer, was) and still_answers(answer, was) {
        still_answers(answer, now) == not spoils(change, was, answer)
      }
    }
  }
}

// ## A series of edits

spec fn may_move(changes: [Edit], id: Slug) -> Bool {
  any change in changes { effects.moves(change, id) }
}

// A question that the edits move may be in any section by the time that one is removed.
spec fn may_remove(changes: [Edit], asked: Question) -> Bool {
  any change in changes {
    effects.removes(change, asked) or (change is :remove_section(_) and may_move(changes, asked.id))
  }
}

pub spec fn may_spoil(changes: [Edit], id: Slug) -> Bool {
  any change in changes {
    (change is :replace_question(it) and it.question == id)
      or (change is :remove_choice(gone) and gone.question == id)
  }
}

// Setting the conditions that a question already has is harmless, and doesn't count.
pub spec fn may_reroute(changes: [Edit], verdicts: [Verdict], id: Slug) -> Bool {
  any at, change in changes {
    change is :set_conditions(it)
      and it.question == id
      and verdicts.get(at) is some(:new_version(_))
  }
}

spec fn is_unreplaced(survey: Survey, answers: Answers, id: Slug) -> Bool {
  every asked in survey.content.questions {
    if asked.id == id and answers.get(id) is some(answer) { answer.version >= asked.same_since }
  }
}

spec fn is_unspoiled(survey: Survey, answers: Answers, id: Slug) -> Bool {
  every asked in survey.content.questions {
    if asked.id == id and answers.get(id) is some(answer) { still_answers(answer, asked) }
  }
}

// An answer that meets an `any_of` has a pick left, but one that meets a `none_of` needn't.
spec fn has_sources_left(survey: Survey, answers: Answers, asked: Question) -> Bool {
  every condition in asked.show_if {
    effects.has_any_of_on(asked, condition.question)
      or is_unspoiled(survey, answers, condition.question)
  }
}

// It has conditions on the same questions as before, and the answers meet the same ones.
spec fn is_reached_alike(
  before: Survey,
  after: Survey,
  answers: Answers,
  was: Question,
  now: Question,
) -> Bool {
  now.show_if.size == was.show_if.size and every at, condition in was.show_if {
    now.show_if[at].question == condition.question
      and is_unreplaced(after, answers, condition.question)
      and meets(after, answers, now.show_if[at]) == meets(before, answers, condition)
  }
}

pub spec fn keeps_conditions(before: Survey, after: Survey) -> Bool {
  every was in before.content.questions {
    every now in after.content.questions {
      if now.id == was.id { now.show_if == was.show_if }
    }
  }
}

// The edits do nothing to a response, except through the questions that they name.
pub spec fn carries_over(
  changes: [Edit],
  verdicts: [Verdict],
  before: Survey,
  after: Survey,
  answers: Answers,
) -> Bool {
  every was in before.content.questions {
    (may_remove(changes, was) and after.content.removed_questions.has(was.id))
      or any now in after.content.questions {
        now.id == was.id and is_carried(changes, verdicts, before, after, answers, was, now)
      }
  }
}

spec fn is_carried(
  changes: [Edit],
  verdicts: [Verdict],
  before: Survey,
  after: Survey,
  answers: Answers,
  was: Question,
  now: Question,
) -> Bool {
  is_answered_alike = if answers.get(was.id) is some(answer) {
    was_given_to(answer, now) and (may_spoil(changes, was.id) or still_answers(answer, now))
  }

  is_answered_alike
    and (may_move(changes, was.id) or now.section == was.section)
    and (may_reroute(changes, verdicts, was.id)
      or (is_reached_alike(before, after, answers, was, now)
        and has_sources_left(after, answers, now)))
}

// Any other edit is free: a move, a merge, new words, or something added.
pub spec fn are_free(changes: [Edit]) -> Bool {
  every change in changes {
    change is not (:remove_section(_)
      | :remove_question(_)
      | :replace_question(_)
      | :remove_choice(_)
      | :set_conditions(_))
  }
}

pub spec fn keeps_path(before: Survey, after: Survey, answers: Answers) -> Bool {
  every was in before.content.questions {
    any now in after.content.questions {
      now.id == was.id and is_on_path(after, answers, now) == is_on_path(before, answers, was)
    }
  }
}

// It was given new conditions, or an answer that they name has become unreachable too.
pub spec fn is_cut_off(
  changes: [Edit],
  verdicts: [Verdict],
  asked: Question,
  lost: [Loss],
) -> Bool {
  may_reroute(changes, verdicts, asked.id) or any condition in asked.show_if {
    lost.has(Loss { question: condition.question, reason: :unreachable })
  }
}

// Rule 3, from the edits that `apply_all` is given to the answers that `losses` takes.
pub proof fn each_loss_is_asked_for(
  changes: [Edit],
  verdicts: [Verdict],
  before: Survey,
  after: Survey,
  answers: Answers,
  lost: [Loss],
) {
  require fits(before, answers),
    carries_over(changes, verdicts, before, after, answers),
    after.reuses_no_id()
  require response.losses(after, answers) == lost

  claim every loss in lost {
    every was in before.content.questions {
      if was.id == loss.question {
        match loss.reason {
          :removed => may_remove(changes, was)
          :replaced => may_spoil(changes, was.id)
          :unreachable => any now in after.content.questions {
            now.id == was.id and is_cut_off(changes, verdicts, now, lost)
          }
        }
      }
    }
  }

  prove every was in before.content.questions {
    every now in after.content.questions {
      if now.id == was.id and answers.has(was.id) and not may_reroute(changes, verdicts, was.id) {
        is_on_path(after, answers, now)
          and every condition in now.show_if { is_unspoiled(after, answers, condition.question) }
      }
    }
  } by {
    path_is_whole(before, after, answers, was, now)
  }
}
