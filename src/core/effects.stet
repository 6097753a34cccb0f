// What each edit means for the questions that were there before it, in the claims' terms. This is
// README.md's table of edits, and none of it runs.

import ./edits { Edit }
import ./question { Condition, Question, Slug }
import ./rewrites { MergeChoices }

pub spec fn removes(change: Edit, asked: Question) -> Bool {
  (change is :remove_question(gone) and gone.question == asked.id)
    or (change is :remove_section(dropped) and dropped.section == asked.section)
}

pub spec fn moves(change: Edit, id: Slug) -> Bool {
  change is :move_question(it) and it.question == id
}

pub spec fn replaces(change: Edit, asked: Question) -> Bool {
  change is :replace_question(it) and it.question == asked.id
}

pub spec fn removes_choice(change: Edit, asked: Question, id: Slug) -> Bool {
  change is :remove_choice(it) and it.question == asked.id and it.choice == id
}

pub spec fn sets_conditions(change: Edit, asked: Question) -> Bool {
  change is :set_conditions(it) and it.question == asked.id
}

pub spec fn has_any_of_on(asked: Question, source: Slug) -> Bool {
  any condition in asked.show_if { condition.question == source and condition.none_of is none }
}

// It leaves standing every answer that leads to another question.
pub spec fn spoils_no_source(change: Edit, before: [Question]) -> Bool {
  every asked in before {
    every condition in asked.show_if {
      not (change is :replace_question(it) and it.question == condition.question)
        and if change is :remove_choice(gone) and gone.question == condition.question {
          has_any_of_on(asked, condition.question)
        }
    }
  }
}

// The questions that an edit doesn't remove are still there, changed as it says.
pub spec fn is_made(change: Edit, before: [Question], after: [Question]) -> Bool {
  every was in before {
    if removes(change, was) {
      every now in after { now.id != was.id }
    } else {
      any now in after { now.id == was.id and turns_into(change, was, now) }
    }
  }
}

pub spec fn turns_into(change: Edit, was: Question, now: Question) -> Bool {
  opaque
  if now.section != was.section and not moves(change, was.id) { return false }
  if replaces(change, was) {
    return now.same_since > was.version and now.show_if == was.show_if
  }

  if change is :merge_choices(merge) { return goes_through(merge, was, now) }
  carries_on(was, now)
    and keeps_choices(change, was, now)
    and (sets_conditions(change, was) or now.show_if == was.show_if)
}

// It's the same question, and each choice that it ever had is still offered or is known to be gone.
pub spec fn carries_on(was: Question, now: Question) -> Bool {
  now.same_since == was.same_since and every id: Slug {
    (if was.has_retired(id) { now.has_retired(id) })
      and if was.has_choice(id) { now.has_choice(id) or now.has_retired(id) }
  }
}

pub spec fn keeps_choices(change: Edit, was: Question, now: Question) -> Bool {
  every id: Slug {
    now.means(id) == was.means(id)
      and if was.has_choice(id) { now.has_choice(id) == not removes_choice(change, was, id) }
  }
}

pub spec fn goes_through(merge: MergeChoices, was: Question, now: Question) -> Bool {
  has_its_choices = if merge.question == was.id {
    has_merged(merge, was, now)
  } else {
    now.wording == was.wording and identical(now.merged_into, was.merged_into)
  }

  has_its_choices and carries_on(was, now) and follow_merge(merge, was.show_if, now.show_if)
}

pub spec fn after_merge(merge: MergeChoices, id: Slug) -> Slug {
  if merge.choices.has(id) { merge.into.id } else { id }
}

pub spec fn has_merged(merge: MergeChoices, was: Question, now: Question) -> Bool {
  were_offered = every id in merge.choices { was.has_choice(id) }
  were_offered and not was.has_choice(merge.into.id) and every id: Slug {
    now.means(id) == after_merge(merge, was.means(id))
      and if was.has_choice(id) { now.has_choice(after_merge(merge, id)) }
  }
}

pub spec fn follow_merge(merge: MergeChoices, before: [Condition], after: [Condition]) -> Bool {
  after.size == before.size and every at, was in before { follows_merge(merge, was, after[at]) }
}

// The same picks meet it, under their new names.
pub spec fn follows_merge(merge: MergeChoices, was: Condition, now: Condition) -> Bool {
  if was.question != merge.question { return now == was }
  now.question == was.question
    and (now.none_of is none) == (was.none_of is none)
    and if not was.named().has(merge.into.id) {
      every id: Slug {
        id == merge.into.id or now.named().has(after_merge(merge, id)) == was.named().has(id)
      }
    }
}
