// A question, its wording, and the conditions under which it's asked.

import json { Json }

const id_characters = ascii_set("abcdefghijklmnopqrstuvwxyz0123456789_-")

// The name that an author gives a section, a question or a choice.
pub type Slug = Text
  where 1 <= it.size <= 40 and it.bytes.all(byte => id_characters.has(byte)),
    "must be 1 to 40 of a-z, 0-9, _ and -"

pub type Label = Text
  where not it.is_blank() and it.char_count() <= 200, "must have 1 to 200 characters"

pub type Prompt = Text
  where not it.is_blank() and it.char_count() <= 1000, "must have 1 to 1000 characters"

pub const max_choices = 50

pub type ChoiceIds = List<Slug> where it.size <= max_choices

pub type Kind = single | multiple | text
pub Kind is Json

pub data Choice is Json { id: Slug, label: Label }
pub data Wording is Json { prompt: Prompt, kind: Kind, choices: List<Choice> }

// It's met by an answer to `question` that picks any of its choices, or by one that picks none of
// them. Without an answer, neither sort is met.
pub data Condition { question: Slug, any_of: ChoiceIds? = none, none_of: ChoiceIds? = none }
  where (any_of is none) != (none_of is none), "must have just one of any_of and none_of"

pub Condition is Json { null_is_none = false }
pub type Conditions = List<Condition> where it.size <= 10

pub type Sort = any_of | none_of

pub fn Condition.sort(self) -> Sort {
  if @none_of is not none { :none_of } else { :any_of }
}

// Returns the choices that it names, whichever sort it is.
pub fn Condition.choices(self) -> [Slug] {
  if @any_of is some(ids) { return ids }
  @none_of else panic("a condition has one of its two lists")
}

// Returns a condition of the same sort on the same question.
pub fn Condition.with_choices(self, take ids: ChoiceIds) -> Condition {
  match @sort() {
    :any_of => Condition { question: @question, any_of: ids }
    :none_of => Condition { question: @question, none_of: ids }
  }
}

// The claims' own word for its choices.
pub spec fn Condition.named(self) -> [Slug] { @any_of else @none_of else [] }

pub data Question is Json {
  id: Slug,
  section: Slug,
  version: Int,
  wording: Wording,
  required: Bool,
  show_if: Conditions,                   // The question is asked if all of them are met.
  same_since: Int = 1,                   // The versions before this one asked something else.
  merged_into: Map<Slug, Slug> = Map(),  // After several merges, it has the last one's choice.
  removed_choices: List<Slug> = [],
}

// Returns the choice that now stands for one that was picked earlier. It may have been removed.
pub fn Question.successor_of(self, choice: Slug) -> Slug { @merged_into.get(choice) else choice }

// The claims have their own words for these, so that a slip in the code isn't in both.
pub spec fn Question.means(self, id: Slug) -> Slug { @merged_into.get(id) else id }

pub spec fn Question.has_choice(self, id: Slug) -> Bool {
  any choice in @wording.choices { choice.id == id }
}

pub spec fn Question.has_retired(self, id: Slug) -> Bool {
  @merged_into.has(id) or @removed_choices.has(id)
}

pub spec fn Question.offers_nothing_retired(self) -> Bool {
  every choice in @wording.choices { not @has_retired(choice.id) }
}

// Conditions count, since "Why?" means something else after another answer.
pub fn Question.asks_the_same_as(self, other: Question) -> Bool {
  @wording == other.wording and @show_if == other.show_if and @same_since == other.same_since
}

// A question as its author writes it.
pub data NewQuestion is Json {
  id: Slug,
  section: Slug,
  prompt: Prompt,
  kind: Kind,
  choices: List<Choice> = [],
  required: Bool = false,
  show_if: Conditions = [],
}

pub fn NewQuestion.first_version(self) -> Question {
  Question {
    id: @id,
    section: @section,
    version: 1,
    wording: Wording { prompt: @prompt, kind: @kind, choices: @choices },
    required: @required,
    show_if: @show_if,
  }
}

pub fn Wording.offers(self, id: Str) -> Bool { @choices.any(choice => choice.id == id) }

// Returns the first id that the list has twice.
pub fn repeated(ids: [Slug]) -> Slug? {
  for at, id in ids {
    if ids[..at].has(id) { return id }
  }

  none
}
