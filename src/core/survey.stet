// A survey that is known to be sound. Creating or editing one proposes its content, and
// `Survey.checked` decides.

import json { Json }
import ./question { Condition, Label, NewQuestion, Question, Slug, max_choices, repeated }
import ./storable { has_nul }

pub const max_questions = 200
const max_sections = 50

pub data Section is Json { id: Slug, title: Label }

pub data Content is Json {
  title: Label,
  sections: List<Section>,
  questions: List<Question>,
  removed_questions: List<Slug> = [],
}

pub fn Content.section_at(self, id: Str) -> Int {
  @sections.find_where(section => section.id == id)
    else fail Flaw(:not_found, "there's no section {id}")
}

pub fn Content.question_at(self, id: Str) -> Int {
  @questions.find_where(asked => asked.id == id)
    else fail Flaw(:not_found, "there's no question {id}")
}

// Its questions are in the order that they're asked.
pub type Survey { pub readonly content: Content }
  // A condition only ever refers to an existing choice on an earlier question.
  // allow(slow-guard): only checked surveys are stored, and those have at most 200 questions
  claim are_grounded(@content.questions)

  // allow(slow-guard): as above
  claim have_unique_ids(@content.questions)

// A new survey meets this, and each edit keeps it. As a claim of the type's it would be tested at
// each load.
pub spec fn Survey.reuses_no_id(self) -> Bool {
  offer_nothing_retired(@content.questions)
    and every asked in @content.questions { not @content.removed_questions.has(asked.id) }
}

pub spec fn offer_nothing_retired(questions: [Question]) -> Bool {
  every asked in questions { asked.offers_nothing_retired() }
}

pub spec fn have_unique_ids(questions: [Question]) -> Bool {
  every at, asked in questions {
    every earlier in questions[..at] { earlier.id != asked.id }
  }
}

pub spec fn are_grounded(questions: [Question]) -> Bool {
  every at, asked in questions {
    every condition in asked.show_if { is_grounded(condition, questions[..at]) }
  }
}

spec fn is_grounded(condition: Condition, earlier: [Question]) -> Bool {
  any source in earlier {
    source.id == condition.question and every id in condition.named() {
      any choice in source.wording.choices { choice.id == id }
    }
  }
}

pub Survey is Json

pub fn Survey.question(self, id: Str) -> read Question? {
  @content.questions.first_where(asked => asked.id == id)
}

// Returns an earlier revision's question as it is here, unless it has been removed or replaced.
pub fn Survey.later_form(self, was: Question) -> read Question? {
  @content.questions.first_where(now => now.id == was.id and now.same_since == was.same_since)
}

pub fn Survey.section_title(self, asked: Question) -> Text {
  section = @content.sections.first_where(section => section.id == asked.section)
    else panic("a checked survey has each of its questions' sections")
  section.title
}

pub type FlawCode = broken_condition | not_found | id_taken | bad_choices | too_large

// Why a survey can't be as its author asked.
pub data Flaw is Json { code: FlawCode, message: Text }

pub fn Flaw.new(code: FlawCode, take message: Text) -> Flaw { Flaw { code, message } }

// Puts the questions in their sections' order, and keeps their order within each section.
pub fn Survey.checked(take content: Content) -> Survey {
  claim if succeeds and offer_nothing_retired((old content).questions) { result.reuses_no_id() }
  claim if succeeds {
    is_permutation(result.content.questions, (old content).questions)
  }

  claim if succeeds {
    result.content.removed_questions == (old content).removed_questions
  }

  check_outline(content)
  for asked in content.questions { check_question(asked) }

  questions = content.questions.sorted_by(asked => {
    content.sections.find_where(section => section.id == asked.section)
      else panic("check_outline found every question's section")
  })

  check_unique_ids(questions)
  check_conditions(questions)
  Survey { content: Content { ..content, questions } }
}

pub spec fn is_renumbered(asked: Question, now: Question) -> Bool {
  identical(now, Question { ..asked, version: now.version })
}

pub spec fn differ_only_in_versions(proposed: [Question], after: [Question]) -> Bool {
  are_all_kept = every asked in proposed {
    any now in after { is_renumbered(asked, now) }
  }

  are_all_kept and every now in after {
    any asked in proposed { asked.id == now.id }
  }
}

// Returns the survey that follows this one, in which each question that differs has a new version.
pub fn Survey.revised(self, take content: Content) -> Survey {
  claim if succeeds and offer_nothing_retired((old content).questions) { result.reuses_no_id() }

  claim if succeeds {
    differ_only_in_versions((old content).questions, result.content.questions)
  }

  claim if succeeds {
    every now in result.content.questions {
      every was in @content.questions {
        if was.id == now.id and now.version != was.version + 1 {
          now.version == was.version and now.wording == was.wording and now.show_if == was.show_if
        }
      }
    }
  }

  claim if succeeds {
    every id in (old content).removed_questions { result.content.removed_questions.has(id) }
  }

  claim if succeeds {
    every was in @content.questions {
      result.content.removed_questions.has(was.id)
        or any asked in (old content).questions { asked.id == was.id }
    }
  }

  for was in @content.questions {
    if not content.questions.any(now => now.id == was.id) { content.removed_questions.push(was.id) }
  }

  for edit now in content.questions {
    was = @question(now.id) else continue
    now.version = if now.asks_the_same_as(was) { was.version } else { was.version + 1 }
  }

  Survey.checked(content)
}

fn check_outline(content: Content) {
  claim if succeeds {
    every asked in content.questions { not content.removed_questions.has(asked.id) }
  }

  if content.sections.size > max_sections or content.questions.size > max_questions {
    fail Flaw(
      :too_large,
      "a survey has up to {max_sections} sections and {max_questions} questions",
    )
  }

  if repeated(content.sections.map(section => section.id)) is some(id) {
    fail Flaw(:id_taken, "there's already a section {id}")
  }

  for asked in content.questions {
    _ = content.section_at(asked.section)

    // An id and a version have to name one wording for good.
    if content.removed_questions.has(asked.id) {
      fail Flaw(:id_taken, "{asked.id} was the id of a question that has been removed")
    }
  }
}

fn check_question(asked: Question) {
  choices = asked.wording.choices
  if asked.wording.kind == :text {
    if not choices.is_empty() {
      fail Flaw(:bad_choices, "{asked.id} takes text, and not choices")
    }
  } else if not (1 <= choices.size <= max_choices) {
    fail Flaw(:bad_choices, "{asked.id} needs 1 to {max_choices} choices")
  }

  if repeated(choices.map(choice => choice.id)) is some(id) {
    fail Flaw(:id_taken, "{asked.id} already has a choice {id}")
  }

  if asked.show_if.any(condition => condition.choices().is_empty()) {
    fail Flaw(:broken_condition, "{asked.id} has a condition that names no choice")
  }
}

fn check_unique_ids(questions: [Question]) {
  claim if succeeds { have_unique_ids(questions) }

  if repeated(questions.map(asked => asked.id)) is some(id) {
    fail Flaw(:id_taken, "there's already a question {id}")
  }
}

fn check_conditions(questions: [Question]) {
  proved require have_unique_ids(questions)
  claim succeeds == are_grounded(questions)

  for at, asked in questions {
    for condition in asked.show_if { check_condition(asked.id, condition, questions[..at]) }
  }
}

fn check_condition(owner: Str, condition: Condition, earlier: [Question]) {
  proved require have_unique_ids(earlier)
  claim succeeds == is_grounded(condition, earlier)

  source = earlier.first_where(asked => asked.id == condition.question) else fail Flaw(
    :broken_condition,
    "{owner} depends on {condition.question}, which has to come before it",
  )

  check_choices(owner, condition, id => source.wording.offers(id))
}

// Checks just the conditions that name `source`, against the choices that it would offer.
pub fn check_conditions_on(source: Str, questions: [Question], is_offered: fn(Slug) -> Bool) {
  for asked in questions {
    for condition in asked.show_if {
      if condition.question == source { check_choices(asked.id, condition, is_offered) }
    }
  }
}

fn check_choices(owner: Str, condition: Condition, is_offered: fn(Slug) -> Bool) {
  if condition.choices().first_where(id => not is_offered(id)) is some(missing) {
    fail Flaw(
      :broken_condition,
      "{owner} depends on {condition.question} having the choice {missing}",
    )
  }
}

pub type StorableTitle = Label where not has_nul(it), "can't have a NUL"
pub type StorableSection = Section where not has_nul(it), "can't have a NUL"
pub type StorableQuestion = NewQuestion where not has_nul(it), "can't have a NUL"

// A survey as its author writes it.
pub data NewSurvey is Json {
  title: StorableTitle,
  sections: List<StorableSection>,
  questions: List<StorableQuestion>,
}

pub fn NewSurvey.checked(self) -> Survey {
  claim if succeeds { result.reuses_no_id() }

  questions = @questions.map(new => new.first_version())
  Survey.checked(Content { title: @title, sections: @sections, questions })
}
