// What an author is warned of before an edit. It's worked out from the survey and the request, and
// nothing here is given a response.

import ./edits { Edit, Verdict }
import ./question { Slug }
import ./survey { Survey }

// Returns the questions of `before` whose answers the edits could take away, in its order.
pub fn at_risk(changes: [Edit], verdicts: [Verdict], before: Survey, after: Survey) -> List<Slug> {
  require verdicts.size == changes.size

  on_new_path = rerouted(changes, verdicts, after)
  before.content.questions.map(was => was.id).filter(id => {
    after.question(id) is none or changes.any(change => spoils(change, id)) or on_new_path.has(id)
  })
}

fn spoils(change: Edit, id: Slug) -> Bool {
  match change {
    :replace_question(it) => it.question == id
    :remove_choice(it) => it.question == id
    else => false
  }
}

// Returns the questions that were given new conditions, and those behind them.
fn rerouted(changes: [Edit], verdicts: [Verdict], survey: Survey) -> Set<Slug> {
  require verdicts.size == changes.size

  var changed = Set<Slug>(), found = Set<Slug>()
  for at, change in changes {
    if change is :set_conditions(it) and verdicts[at] is :new_version(_) {
      changed.add(it.question)
    }
  }

  // Conditions only look back, so one pass finds them all.
  for asked in survey.content.questions {
    is_behind = asked.show_if.any(condition => found.has(condition.question))
    if changed.has(asked.id) or is_behind { found.add(asked.id) }
  }

  found
}
