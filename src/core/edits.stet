// The edits that an author can ask for, and how each is classed. An edit's class comes from what it
// does to the survey, so a new kind of edit needs no rule of its own.

part proofs/edits

import json { Json }
import ./costs
import ./effects
import ./layout
import ./lineage
import ./question { Question, Slug }
import ./response { Answer, Answers, fits }
import ./rewrites
import ./survey {
  Content, Flaw, Survey, differ_only_in_versions, have_unique_ids, is_renumbered,
  offer_nothing_retired,
}

pub type Edit =
  | add_section(layout.AddSection)
  | rename_section(layout.RenameSection)
  | move_section(layout.MoveSection)
  | remove_section(layout.RemoveSection)
  | add_question(layout.AddQuestion)
  | move_question(layout.MoveQuestion)
  | remove_question(layout.RemoveQuestion)
  | reword_question(rewrites.RewordQuestion)
  | replace_question(rewrites.ReplaceQuestion)
  | set_conditions(rewrites.SetConditions)
  | set_required(rewrites.SetRequired)
  | add_choice(rewrites.AddChoice)
  | relabel_choice(rewrites.RelabelChoice)
  | remove_choice(rewrites.RemoveChoice)
  | merge_choices(rewrites.MergeChoices)

pub Edit is Json { tag = :member("op") }

fn Edit.make(self, edit content: Content) {
  proved require have_unique_ids(content.questions)
  claim identical(content.removed_questions, (old content).removed_questions)
  claim if succeeds and offer_nothing_retired((old content).questions) {
    offer_nothing_retired(content.questions)
  }

  claim if succeeds and offer_nothing_retired((old content).questions) {
    effects.is_made(self, (old content).questions, content.questions)
  }

  claim if succeeds { effects.spoils_no_source(self, (old content).questions) }

  match self {
    :add_section(change) => change.make(edit content)
    :rename_section(change) => change.make(edit content)
    :move_section(change) => change.make(edit content)
    :remove_section(change) => change.make(edit content)
    :add_question(change) => change.make(edit content)
    :move_question(change) => change.make(edit content)
    :remove_question(change) => change.make(edit content)
    :reword_question(change) => change.make(edit content)
    :replace_question(change) => change.make(edit content)
    :set_conditions(change) => change.make(edit content)
    :set_required(change) => change.make(edit content)
    :add_choice(change) => change.make(edit content)
    :relabel_choice(change) => change.make(edit content)
    :remove_choice(change) => change.make(edit content)
    :merge_choices(change) => change.make(edit content)
  }
}

pub data NewVersions { questions: List<Slug> }

pub type Verdict = harmless | new_version(NewVersions) | impossible(Flaw)
pub Verdict is Json { tag = :member("class") }

// Makes the edit, unless it's impossible.
pub fn apply(edit survey: Survey, change: Edit) -> Verdict {
  claim if result is :impossible(_) { identical(survey, old survey) }

  claim if (old survey).reuses_no_id() { survey.reuses_no_id() }
  claim if (old survey).reuses_no_id() and result is not :impossible(_) {
    effects.is_made(change, (old survey).content.questions, survey.content.questions)
  }

  claim if result is not :impossible(_) {
    effects.spoils_no_source(change, (old survey).content.questions)
  }

  claim if (old survey).reuses_no_id() { lineage.descends((old survey).content, survey.content) }

  // Only a replacement, or the removal of the last pick that it has left, spoils an answer.
  claim every answer: Answer {
    if (old survey).reuses_no_id() and result is not :impossible(_) {
      costs.spoils_no_other(change, old survey, survey, answer)
    }
  } by {
    costs.edit_spoils_no_other(change, old survey, survey, answer)
  }

  // A question only asks something else in a later version, and never after a harmless edit.
  claim every now in survey.content.questions {
    every was in (old survey).content.questions {
      if was.id == now.id and (result is :harmless or now.version <= was.version) {
        now.version == was.version and now.wording == was.wording and now.show_if == was.show_if
      }
    }
  }

  var content = copy survey.content
  change.make(edit content) catch flaw { return :impossible(flaw) }
  spec proposed = content.questions
  next = survey.revised(content) catch flaw { return :impossible(flaw) }
  prove if survey.reuses_no_id() {
    effects.is_made(change, survey.content.questions, next.content.questions)
  } by {
    versions_are_ignored(change, survey.content.questions, proposed, next.content.questions)
  }

  changed = next.content.questions.filter(now => {
    survey.question(now.id) is some(was) and was.version != now.version
  })

  survey = next
  if changed.is_empty() { return :harmless }
  :new_version(NewVersions { questions: changed.map(asked => asked.id) })
}

// Makes each edit that's possible, on the survey as those before it leave it. The claims hold for
// any number of edits, so they also compare any two revisions of a survey.
pub fn apply_all(edit survey: Survey, changes: [Edit]) -> List<Verdict> {
  spec first = old survey
  claim result.size == changes.size
  claim if first.reuses_no_id() {
    survey.reuses_no_id() and lineage.descends(first.content, survey.content)
  }

  // An id and a version name one wording for good, and versions never go back.
  claim if first.reuses_no_id() {
    every was in first.content.questions {
      every now in survey.content.questions {
        if now.id == was.id and now.version <= was.version {
          now.version == was.version and now.wording == was.wording and now.show_if == was.show_if
        }
      }
    }
  }

  // A removed question's id stays out of use.
  claim if first.reuses_no_id() {
    every now in survey.content.questions { not first.content.removed_questions.has(now.id) }
  }

  // So does a removed or merged choice's, unless its question has been replaced since.
  claim if first.reuses_no_id() {
    every was in first.content.questions {
      every now in survey.content.questions {
        if now.id == was.id and now.same_since <= was.version {
          every choice in now.wording.choices { not was.has_retired(choice.id) }
        }
      }
    }
  }

  // `costs.each_loss_is_asked_for` goes on from this to rule 3, and `impact.no_surprise` to rule 7.
  claim every answers: Answers {
    if first.reuses_no_id() and costs.belong_to(first, answers) {
      costs.carries_over(changes, result, first, survey, answers)
    }
  }

  // Moves, merges, new words and additions cost nobody an answer, and change nobody's path.
  claim every answers: Answers {
    if first.reuses_no_id() and costs.belong_to(first, answers) and costs.are_free(changes) {
      fits(survey, answers) and costs.keeps_path(first, survey, answers)
    }
  } by {
    costs.free_edits_cost_nothing(changes, result, first, survey, answers)
  }

  var verdicts = List<Verdict>()
  for at, change in changes {
    invariant every answers: Answers {
      if first.reuses_no_id() and costs.belong_to(first, answers) {
        costs.carries_over(changes[..at], verdicts, first, survey, answers)
      }
    }

    invariant if first.reuses_no_id() {
      survey.reuses_no_id() and lineage.descends(first.content, survey.content)
    }

    spec before = survey
    spec so_far = verdicts
    verdicts.push(apply(edit survey, change))

    // What holds from one edit to the next holds from the first to the last.
    prove if first.reuses_no_id() { lineage.descends(first.content, survey.content) } by {
      lineage.descent_adds_up(first.content, before.content, survey.content)
    }

    prove every answers: Answers {
      if first.reuses_no_id() and costs.belong_to(first, answers) {
        costs.carries_over(changes[..at + 1], verdicts, first, survey, answers)
      }
    } by {
      if verdicts[at] is :impossible(_) {
        costs.one_impossible_edit(
          changes[..at],
          so_far,
          change,
          verdicts[at],
          first,
          before,
          answers,
        )
      } else {
        costs.one_more_edit(
          changes[..at],
          so_far,
          change,
          verdicts[at],
          first,
          before,
          survey,
          answers,
        )
      }
    }
  }

  verdicts
}
