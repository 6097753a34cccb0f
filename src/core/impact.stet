// What an author is warned of before an edit. It's worked out from the survey and the request, and
// no code here is given a response.

part proofs/impact

import ./costs
import ./edits { Edit, Verdict }
import ./question { Question, Slug }
import ./response { Answers, Loss }
import ./survey { Survey }

// Returns the questions of `before` whose answers the edits could take away, in its order.
pub fn at_risk(changes: [Edit], verdicts: [Verdict], before: Survey, after: Survey) -> List<Slug> {
  require verdicts.size == changes.size

  claim every id in result {
    any was in before.content.questions { was.id == id }
  }

  claim every was in before.content.questions {
    result.has(was.id)
      == (costs.may_spoil(changes, was.id)
        or rerouted(changes, verdicts, after).has(was.id)
        or every now in after.content.questions { now.id != was.id })
  }

  on_new_path = rerouted(changes, verdicts, after)
  before.content.questions.map(was => was.id).filter(id => {
    after.question(id) is none
      or changes.any(change => replaces_or_removes_choice(change, id))
      or on_new_path.has(id)
  })
}

fn replaces_or_removes_choice(change: Edit, id: Slug) -> Bool {
  match change {
    :replace_question(it) => it.question == id
    :remove_choice(it) => it.question == id
    else => false
  }
}

spec fn are_rerouted(
  ids: Set<Slug>,
  changes: [Edit],
  verdicts: [Verdict],
  questions: [Question],
) -> Bool {
  are_all_asked = every id in ids {
    any asked in questions { asked.id == id }
  }

  are_all_asked and every asked in questions {
    is_behind = any condition in asked.show_if { ids.has(condition.question) }
    ids.has(asked.id) == (is_behind or costs.may_reroute(changes, verdicts, asked.id))
  }
}

// Returns the questions that were given new conditions, and those behind them.
fn rerouted(changes: [Edit], verdicts: [Verdict], survey: Survey) -> Set<Slug> {
  require verdicts.size == changes.size

  claim are_rerouted(result, changes, verdicts, survey.content.questions)

  var changed = Set<Slug>(), found = Set<Slug>()
  for at, change in changes {
    if change is :set_conditions(it) and verdicts[at] is :new_version(_) {
      changed.add(it.question)
    }
  }

  prove every id: Slug { changed.has(id) == costs.may_reroute(changes, verdicts, id) }

  // Conditions only look back, so one pass finds them all.
  for at, asked in survey.content.questions {
    invariant are_rerouted(found, changes, verdicts, survey.content.questions[..at])

    is_behind = asked.show_if.any(condition => found.has(condition.question))
    if changed.has(asked.id) or is_behind { found.add(asked.id) }
  }

  found
}

// Rule 7, from the edits that `apply_all` is given to the answers that `losses` takes.
pub proof fn no_surprise(
  changes: [Edit],
  verdicts: [Verdict],
  before: Survey,
  after: Survey,
  answers: Answers,
  lost: [Loss],
  warned: [Slug],
) {
  require response.fits(before, answers), after.reuses_no_id(), verdicts.size == changes.size
  require costs.carries_over(changes, verdicts, before, after, answers)
  require response.losses(after, answers) == lost
  require at_risk(changes, verdicts, before, after) == warned

  claim every loss in lost { warned.has(loss.question) }

  costs.each_loss_is_asked_for(changes, verdicts, before, after, answers, lost)
  spec ids = rerouted(changes, verdicts, after)
  cut_off_is_rerouted(changes, verdicts, after, lost, ids, after.content.questions.size)
}
