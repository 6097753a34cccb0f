// Edits to one question's wording, choices and conditions. Whether the result is sound, and which
// questions get a new version, is left to `Survey.revised`.

import ./effects
import ./question {
  Choice, ChoiceIds, Condition, Conditions, Kind, Label, Prompt, Question, Slug, Wording, repeated,
}
import ./survey { Content, Flaw, have_unique_ids, offer_nothing_retired }

fn change_question(edit content: Content, id: Str, change: fn(edit Question) fails Flaw) {
  at = content.question_at(id)
  change(edit content.questions[at])
}

// The same question in other words, so its answers stand.
pub data RewordQuestion { question: Slug, prompt: Prompt }

pub fn RewordQuestion.make(self, edit content: Content) {
  change_question(edit content, @question, asked => asked.wording.prompt = @prompt)
}

// A different question in the same place, so nothing that was said to the old one carries over.
pub data ReplaceQuestion { question: Slug, prompt: Prompt, kind: Kind, choices: List<Choice> = [] }

pub fn ReplaceQuestion.make(self, edit content: Content) {
  // The new question may have a choice with the same id, but it isn't the choice that was meant.
  for other in content.questions {
    if other.show_if.any(condition => condition.question == @question) {
      fail Flaw(:broken_condition, "{other.id} depends on {@question}, which would be replaced")
    }
  }

  change_question(edit content, @question, asked => {
    asked.wording = Wording { prompt: @prompt, kind: @kind, choices: @choices }
    asked.same_since = asked.version + 1
    asked.merged_into.clear()
    asked.removed_choices.clear()
  })
}

pub data SetConditions { question: Slug, show_if: Conditions }

pub fn SetConditions.make(self, edit content: Content) {
  change_question(edit content, @question, asked => asked.show_if = @show_if)
}

pub data SetRequired { question: Slug, required: Bool }

pub fn SetRequired.make(self, edit content: Content) {
  change_question(edit content, @question, asked => asked.required = @required)
}

pub data AddChoice { question: Slug, choice: Choice, before: Slug? = none }

pub fn AddChoice.make(self, edit content: Content) {
  change_question(edit content, @question, asked => {
    at = if @before is some(id) { choice_at(asked, id) } else { asked.wording.choices.size }
    insert_choice(edit asked, at, @choice)
  })
}

pub data RelabelChoice { question: Slug, choice: Slug, label: Label }

pub fn RelabelChoice.make(self, edit content: Content) {
  change_question(edit content, @question, asked => {
    at = choice_at(asked, @choice)
    asked.wording.choices[at].label = @label
  })
}

pub data RemoveChoice { question: Slug, choice: Slug }

pub fn RemoveChoice.make(self, edit content: Content) {
  at = content.question_at(@question)
  _ = choice_at(content.questions[at], @choice)
  @check_costs_no_other_answer(content.questions)

  edit asked = content.questions[at]
  asked.wording.choices.retain(choice => choice.id != @choice)
  asked.removed_choices.push(@choice)
}

// Whoever picked only this choice loses their answer, which mustn't take others with it. An
// `any_of` is only met by a pick that can't be removed, but a `none_of` is met by this one.
fn RemoveChoice.check_costs_no_other_answer(self, questions: [Question]) {
  dependent = questions.first_where(other => has_only_none_of(other, @question)) else return

  // The way round ends by setting the conditions again, so it's only offered if they'd be sound.
  survey.check_conditions_on(@question, questions, is_offered: id => id != @choice)
  why = "{dependent.id} depends on {@question} through none_of alone, so removing a choice could cost its answers"
  way_round = "clear the condition, remove the choice and set the condition again, in one request"
  fail Flaw(:broken_condition, "{why}. To remove it anyway, {way_round}")
}

fn has_only_none_of(dependent: Question, source: Slug) -> Bool {
  on_source = dependent.show_if.filter(condition => condition.question == source)
  not on_source.is_empty() and on_source.all(condition => condition.sort() == :none_of)
}

// The new choice takes the place of the first that's listed.
pub data MergeChoices { question: Slug, choices: ChoiceIds, into: Choice }

pub fn MergeChoices.make(self, edit content: Content) {
  proved require have_unique_ids(content.questions)
  claim identical(content.removed_questions, (old content).removed_questions)
  claim if succeeds { content.questions.size == (old content).questions.size }
  claim if succeeds and offer_nothing_retired((old content).questions) {
    every at, was in (old content).questions {
      now = content.questions[at]
      now.id == was.id
        and now.section == was.section
        and now.offers_nothing_retired()
        and effects.goes_through(self, was, now)
    }
  }

  if @choices.size < 2 or repeated(@choices) is not none {
    fail Flaw(:bad_choices, "a merge takes two or more different choices")
  }

  change_question(edit content, @question, asked => @merge_in(edit asked))
  for edit other in content.questions { @follow_in_conditions(edit other) }
}

fn MergeChoices.merge_in(self, edit asked: Question) {
  claim identical(asked, Question {
    ..old asked,
    wording: asked.wording,
    merged_into: asked.merged_into,
  })

  claim if succeeds and (old asked).offers_nothing_retired() {
    asked.offers_nothing_retired()
      and effects.carries_on(old asked, asked)
      and effects.has_merged(self, old asked, asked)
  }

  spec was = asked
  places = @choices.map(id => choice_at(asked, id))
  prove every id in @choices { was.has_choice(id) }
  insert_choice(edit asked, places[0], @into)
  asked.wording.choices.retain(choice => not @choices.has(choice.id))
  prove every id: Slug {
    asked.has_choice(id) == (id == @into.id or (was.has_choice(id) and not @choices.has(id)))
  }

  merged_earlier = asked.merged_into.keys().filter(id => @choices.has(asked.successor_of(id)))
  prove every id: Slug {
    merged_earlier.has(id) == (was.merged_into.has(id) and @choices.has(was.means(id)))
  }

  merged = merged_earlier + @choices
  for id in merged { asked.merged_into[id] = @into.id }
  prove every id: Slug {
    asked.merged_into.get(id)
      == if merged.has(id) { some(@into.id) } else { was.merged_into.get(id) }
  }
}

fn MergeChoices.follow_in_conditions(self, edit dependent: Question) {
  claim identical(dependent, Question { ..old dependent, show_if: dependent.show_if })
  claim if succeeds {
    effects.follow_merge(self, (old dependent).show_if, dependent.show_if)
  }

  for edit condition in dependent.show_if { @follow_in(dependent.id, edit condition) }
}

// A condition that names only some of the choices can't go on asking the same people.
fn MergeChoices.follow_in(self, owner: Str, edit condition: Condition) {
  claim if succeeds { effects.follows_merge(self, old condition, condition) }

  named = condition.choices()
  if condition.question != @question or not @choices.any(id => named.has(id)) { return }
  if not @choices.all(id => named.has(id)) {
    fail Flaw(:broken_condition, "{owner} depends on telling those choices apart")
  }

  merged: ChoiceIds = named.filter(id => not @choices.has(id)) + [@into.id]
  condition = condition.with_choices(merged)
}

fn choice_at(asked: Question, id: Str) -> Int {
  asked.wording.choices.find_where(choice => choice.id == id)
    else fail Flaw(:not_found, "{asked.id} has no choice {id}")
}

// If an id were used again, old answers would seem to have picked the new choice.
fn insert_choice(edit asked: Question, at: Int, choice: Choice) {
  id = choice.id
  if asked.wording.offers(id) or asked.merged_into.has(id) or asked.removed_choices.has(id) {
    fail Flaw(:id_taken, "{asked.id} has or had a choice {id}")
  }

  asked.wording.choices.insert(at, choice)
}
