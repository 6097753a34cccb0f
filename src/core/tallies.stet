// The counts in a summary. Responses are added one at a time, so they needn't all be in memory.

import json { Json }
import ./outcomes { Meaning, Outcome, meaning_of }
import ./question { Question, Slug, Wording }
import ./response { Answer, Answers }
import ./survey { Survey }

// ## Counting

// The answers to one version, with their picks as they were given.
pub data AsGiven { answered: Int = 0, picked: Map<Slug, Int> = Map() }

// The counts for one meaning. `latest` is its question in the last revision that had it.
pub type Tally {
  pub readonly latest: Question,
  is_live: Bool,
  answered: Int = 0,
  passed: Int = 0,
  skipped: Int = 0,
  picked: Map<Slug, Int> = Map(),
  pub readonly versions: Map<Int, AsGiven> = Map(),
}

fn Tally.add(edit self, outcome: Outcome) {
  match outcome {
    :answered(answer) => @add_answer(answer)
    :passed => @passed += 1
    :skipped => @skipped += 1
  }
}

fn Tally.add_answer(edit self, answer: Answer) {
  @answered += 1

  // It's a set, since several picks may have been merged into one choice.
  for choice in Set.of(answer.choices.map(id => @latest.successor_of(id))) {
    @picked.increment(choice)
  }

  edit version = @versions.get_or_insert(answer.version, AsGiven {})
  version.answered += 1
  for id in answer.choices { version.picked.increment(id) }
}

pub type Tallies { pub readonly responses: Int = 0, by_meaning: Map<Meaning, Tally> }

pub fn Tallies.new(live: Survey) -> Tallies {
  Tallies {
    by_meaning: Map.of(live.content.questions, asked => {
      (meaning_of(asked), Tally { latest: asked, is_live: true })
    }),
  }
}

// Counts a response that was submitted to `survey`. `latest` has each of that one's questions as of
// the last revision that had its meaning.
pub fn Tallies.add(edit self, survey: Survey, latest: Map<Slug, Question>, answers: Answers) {
  @responses += 1
  judged = outcomes.outcomes(survey, answers)
  for at, asked in survey.content.questions {
    meaning = meaning_of(asked)
    if not @by_meaning.has(meaning) {
      @by_meaning[meaning] = Tally { latest: latest[asked.id], is_live: false }
    }

    @by_meaning[meaning].add(judged[at])
  }
}

// The live ones come first, in the survey's order.
pub fn Tallies.in_order(self) -> List<Tally> {
  all = @by_meaning.values()
  gone = all.filter(tally => not tally.is_live)
  all.filter(tally => tally.is_live)
    + gone.sorted_by(tally => (tally.latest.id[..], tally.latest.same_since))
}

// ## What analysts are shown

pub data ChoiceCount is Json { id: Slug, label: Text, removed: Bool, picked: Int, offered: Int }

pub data VersionCount is Json {
  version: Int,
  wording: Wording,
  answered: Int,
  picked: Map<Slug, Int>,
}

pub data Entry is Json {
  question: Slug,
  same_since: Int,
  live: Bool,
  prompt: Text,
  answered: Int,
  passed: Int,
  skipped: Int,
  absent: Int,
  choices: List<ChoiceCount>,
  versions: List<VersionCount>,
}

// `wordings` has each version that was answered, and `labels` the last label of each removed choice
// that a revision showed.
pub fn Tally.entry(
  self,
  responses: Int,
  wordings: Map<Int, Wording>,
  labels: Map<Slug, Text>,
) -> Entry {
  Entry {
    question: @latest.id,
    same_since: @latest.same_since,
    live: @is_live,
    prompt: @latest.wording.prompt,
    answered: @answered,
    passed: @passed,
    skipped: @skipped,
    absent: responses - @answered - @passed - @skipped,
    choices: @choice_counts(wordings, labels),
    versions: @versions.keys().sorted().map(version => @version_count(version, wordings[version])),
  }
}

fn Tally.choice_counts(
  self,
  wordings: Map<Int, Wording>,
  labels: Map<Slug, Text>,
) -> List<ChoiceCount> {
  var offered = Map<Slug, Int>()
  for version, given in @versions {
    for id in Set.of(wordings[version].choices.map(choice => @latest.successor_of(choice.id))) {
      offered.get_or_insert(id, 0) += given.answered
    }
  }

  removed = @latest.removed_choices.filter(id => offered.has(id)).sorted()
  (@latest.wording.choices.map(choice => choice.id) + removed).map(id => {
    current = @latest.wording.choices.first_where(choice => choice.id == id)
    ChoiceCount {
      id,
      label: if current is some(choice) { choice.label } else { labels.get(id) else id },
      removed: current is none,
      picked: @picked.get(id) else 0,
      offered: offered.get(id) else 0,
    }
  })
}

fn Tally.version_count(self, version: Int, wording: Wording) -> VersionCount {
  given = @versions[version]
  picked = Map.of(wording.choices, choice => (copy choice.id, given.picked.get(choice.id) else 0))
  VersionCount { version, wording, answered: given.answered, picked }
}
