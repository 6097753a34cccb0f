// Lemmas that lead from what an edit does to each question, to what it does to a response.
part of costs

proof fn answer_after_edit(change: Edit, was: Question, now: Question, answer: Answer) {
  require effects.turns_into(change, was, now), now.offers_nothing_retired()
  require was_given_to(answer, was)

  claim if was.version <= now.version { was_given_to(answer, now) }
  claim if still_answers(answer, was) {
    still_answers(answer, now) == not spoils(change, was, answer)
  }
}

pub proof fn edit_spoils_no_other(change: Edit, before: Survey, after: Survey, answer: Answer) {
  require effects.is_made(change, before.content.questions, after.content.questions)
  require after.reuses_no_id()

  claim spoils_no_other(change, before, after, answer)
}

spec fn is_in(survey: Survey, asked: Question) -> Bool {
  any other in survey.content.questions { identical(other, asked) }
}

spec fn picks_any(source: Question, answer: Answer, condition: Condition) -> Bool {
  any id in answer.choices { condition.named().has(source.means(id)) }
}

spec fn is_followed(change: Edit, was: Condition, now: Condition) -> Bool {
  if change is :merge_choices(merge) { effects.follows_merge(merge, was, now) } else { now == was }
}

proof fn picks_after_edit(
  change: Edit,
  source: Question,
  next: Question,
  answer: Answer,
  was: Condition,
  now: Condition,
) {
  require effects.turns_into(change, source, next), not effects.replaces(change, source)
  require was_given_to(answer, source), answer.version >= source.same_since
  require next.offers_nothing_retired(), is_followed(change, was, now), was.question == source.id
  require every id in was.named() { source.has_choice(id) }
  require every id in now.named() { next.has_choice(id) }

  claim picks_any(next, answer, now) == picks_any(source, answer, was)
  claim next.same_since == source.same_since
  claim (now.none_of is none) == (was.none_of is none)
}

spec fn has_sound_answer(survey: Survey, answers: Answers, id: Slug) -> Bool {
  is_unreplaced(survey, answers, id) and every source in survey.content.questions {
    if source.id == id and answers.get(id) is some(answer) { was_given_to(answer, source) }
  }
}

proof fn condition_after_edit(
  change: Edit,
  before: Survey,
  after: Survey,
  answers: Answers,
  was: Question,
  now: Question,
  at: Int,
) {
  require effects.is_made(change, before.content.questions, after.content.questions)
  require is_in(before, was), is_in(after, now), 0 <= at < was.show_if.size, at < now.show_if.size
  require is_followed(change, was.show_if[at], now.show_if[at])
  require effects.spoils_no_source(change, before.content.questions), after.reuses_no_id()
  require has_sound_answer(before, answers, was.show_if[at].question)

  claim now.show_if[at].question == was.show_if[at].question
  claim is_unreplaced(after, answers, was.show_if[at].question)
  claim meets(after, answers, now.show_if[at]) == meets(before, answers, was.show_if[at])

  spec source = source_of(before, was, at)
  spec next = source_of(after, now, at)
  if answers.get(source.id) is some(answer) {
    picks_after_edit(change, source, next, answer, was.show_if[at], now.show_if[at])
  }
}

spec fn source_of(survey: Survey, asked: Question, at: Int) -> Question {
  require is_in(survey, asked), 0 <= at < asked.show_if.size
  claim is_in(survey, result) and result.id == asked.show_if[at].question
  claim every id in asked.show_if[at].named() { result.has_choice(id) }

  survey.content.questions.first_where(source => source.id == asked.show_if[at].question) else asked
}

proof fn question_after_edit(
  done: [Edit],
  verdicts: [Verdict],
  change: Edit,
  verdict: Verdict,
  first: Survey,
  before: Survey,
  after: Survey,
  answers: Answers,
  start: Question,
  was: Question,
  now: Question,
) {
  require carries_over(done, verdicts, first, before, answers), before.reuses_no_id()
  require effects.is_made(change, before.content.questions, after.content.questions)
  require effects.spoils_no_source(change, before.content.questions)
  require after.reuses_no_id(), was.version <= now.version, verdicts.size == done.size
  require verdict is :new_version(_) or now.show_if == was.show_if
  require is_in(first, start),
    is_in(before, was),
    is_in(after, now),
    start.id == was.id,
    was.id == now.id
  require is_carried(done, verdicts, first, before, answers, start, was)

  claim is_carried(done + [change], verdicts + [verdict], first, after, answers, start, now)

  spec all = done + [change]
  if answers.get(was.id) is some(answer) { answer_after_edit(change, was, now, answer) }

  one_more_verdict(done, verdicts, change, verdict, start.id)
  if may_reroute(all, verdicts + [verdict], start.id) { return }
  conditions_after_edit(change, was, now)
  prove every at in 0..start.show_if.size {
    now.show_if[at].question == was.show_if[at].question
      and is_unreplaced(after, answers, was.show_if[at].question)
      and meets(after, answers, now.show_if[at]) == meets(before, answers, was.show_if[at])
  } by {
    source_is_sound(done, verdicts, first, before, answers, start, at)
    condition_after_edit(change, before, after, answers, was, now, at)
  }

  prove every at in 0..now.show_if.size {
    effects.has_any_of_on(now, now.show_if[at].question)
      or is_unspoiled(after, answers, now.show_if[at].question)
  } by {
    source_is_sound(done, verdicts, first, before, answers, start, at)
    source_after_edit(change, before, after, answers, was, now, at)
  }
}

proof fn source_after_edit(
  change: Edit,
  before: Survey,
  after: Survey,
  answers: Answers,
  was: Question,
  now: Question,
  at: Int,
) {
  require effects.is_made(change, before.content.questions, after.content.questions)
  require effects.spoils_no_source(change, before.content.questions), after.reuses_no_id()
  require is_in(before, was), is_in(after, now), 0 <= at < was.show_if.size
  require now.show_if.size == was.show_if.size
  require every i in 0..was.show_if.size { is_followed(change, was.show_if[i], now.show_if[i]) }
  require has_sound_answer(before, answers, was.show_if[at].question)
  require has_sources_left(before, answers, was)

  claim effects.has_any_of_on(now, now.show_if[at].question)
    or is_unspoiled(after, answers, now.show_if[at].question)

  spec source = source_of(before, was, at)
  spec next = source_of(after, now, at)
  if effects.has_any_of_on(was, source.id) { return }
  if answers.get(source.id) is some(answer) { answer_after_edit(change, source, next, answer) }
}

proof fn one_more_verdict(
  done: [Edit],
  verdicts: [Verdict],
  change: Edit,
  verdict: Verdict,
  id: Slug,
) {
  require verdicts.size == done.size

  claim if may_reroute(done, verdicts, id) {
    may_reroute(done + [change], verdicts + [verdict], id)
  }

  claim if change is :set_conditions(it) and it.question == id and verdict is :new_version(_) {
    may_reroute(done + [change], verdicts + [verdict], id)
  }
}

proof fn conditions_after_edit(change: Edit, was: Question, now: Question) {
  require effects.turns_into(change, was, now)
  require now.show_if == was.show_if or not effects.sets_conditions(change, was)

  claim now.show_if.size == was.show_if.size
  claim every at in 0..was.show_if.size { is_followed(change, was.show_if[at], now.show_if[at]) }
}

proof fn source_is_sound(
  done: [Edit],
  verdicts: [Verdict],
  first: Survey,
  before: Survey,
  answers: Answers,
  start: Question,
  at: Int,
) {
  require carries_over(done, verdicts, first, before, answers), before.reuses_no_id()
  require is_in(first, start), 0 <= at < start.show_if.size
  require is_unreplaced(before, answers, start.show_if[at].question)

  claim has_sound_answer(before, answers, start.show_if[at].question)
}

pub proof fn one_more_edit(
  done: [Edit],
  verdicts: [Verdict],
  change: Edit,
  verdict: Verdict,
  first: Survey,
  before: Survey,
  after: Survey,
  answers: Answers,
) {
  require carries_over(done, verdicts, first, before, answers), before.reuses_no_id()
  require effects.is_made(change, before.content.questions, after.content.questions)
  require effects.spoils_no_source(change, before.content.questions)
  require lineage.descends(before.content, after.content), after.reuses_no_id()
  require verdicts.size == done.size, verdict is :new_version(_) or keeps_conditions(before, after)

  claim carries_over(done + [change], verdicts + [verdict], first, after, answers)

  spec all = done + [change]

  prove every start in first.content.questions {
    every was in before.content.questions {
      every now in after.content.questions {
        if start.id == was.id
            and was.id == now.id
            and is_carried(done, verdicts, first, before, answers, start, was) {
          is_carried(all, verdicts + [verdict], first, after, answers, start, now)
        }
      }
    }
  } by {
    question_after_edit(
      done, verdicts, change, verdict, first, before, after, answers, start, was, now,
    )
  }
}

pub proof fn one_impossible_edit(
  done: [Edit],
  verdicts: [Verdict],
  change: Edit,
  verdict: Verdict,
  first: Survey,
  before: Survey,
  answers: Answers,
) {
  require carries_over(done, verdicts, first, before, answers), verdicts.size == done.size

  claim carries_over(done + [change], verdicts + [verdict], first, before, answers)
}

proof fn path_is_whole(
  before: Survey,
  after: Survey,
  answers: Answers,
  was: Question,
  now: Question,
) {
  require is_in(after, now), is_on_path(before, answers, was)
  require is_reached_alike(before, after, answers, was, now), has_sources_left(after, answers, now)

  claim is_on_path(after, answers, now)
  claim every condition in now.show_if { is_unspoiled(after, answers, condition.question) }
}

pub proof fn free_edits_cost_nothing(
  changes: [Edit],
  verdicts: [Verdict],
  before: Survey,
  after: Survey,
  answers: Answers,
) {
  require fits(before, answers),
    carries_over(changes, verdicts, before, after, answers),
    are_free(changes)

  claim fits(after, answers) and keeps_path(before, after, answers)
}
