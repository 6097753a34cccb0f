// How a survey relates to any earlier revision of it, in the claims' terms. None of this runs.

import ./effects
import ./question { Question }
import ./survey { Content }

// Each of the earlier questions is still there, or its id is on the list of those removed.
pub spec fn descends(earlier: Content, later: Content) -> Bool {
  are_still_removed = every id in earlier.removed_questions { later.removed_questions.has(id) }
  are_still_removed and every was in earlier.questions {
    later.removed_questions.has(was.id)
      or any now in later.questions { now.id == was.id and is_later_form(was, now) }
  }
}

// It has been replaced since, or else it remembers each choice that it has had.
pub spec fn is_later_form(was: Question, now: Question) -> Bool {
  is_same_version =
    now.version == was.version and now.wording == was.wording and now.show_if == was.show_if
  (is_same_version or now.version > was.version)
    and (now.same_since > was.version or effects.carries_on(was, now))
}

pub proof fn descent_adds_up(first: Content, second: Content, third: Content) {
  require descends(first, second), descends(second, third)

  claim descends(first, third)
}
