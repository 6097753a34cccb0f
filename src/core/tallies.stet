// The counts in a summary. Responses are added one at a time, so they needn't all be in memory.

import json { Json }
import ./outcomes { Meaning, Outcome, counts_for, meaning_of }
import ./question { Question, Slug, Wording }
import ./response { Answer, Answers }
import ./survey { Survey }

// ## Counting

// The answers to one version, with their picks as they were given.
pub data AsGiven { answered: Int = 0, picked: Map<Slug, Int> = Map() }

// The counts for one meaning. `latest` is its question in the last revision that had it.
pub type Tally {
  pub readonly latest: Question,
  is_live: Bool,
  answered: Int = 0,
  passed: Int = 0,
  skipped: Int = 0,
  picked: Map<Slug, Int> = Map(),
  pub readonly versions: Map<Int, AsGiven> = Map(),
}

spec fn one_if(is_true: Bool) -> Int {
  if is_true { 1 } else { 0 }
}

spec fn Tally.picks_of(self, choice: Slug) -> Int { @picked.get(choice) else 0 }

// The response goes in just one count, and at most once in each choice's.
spec fn has_one_more(was: Tally, outcome: Outcome, now: Tally) -> Bool {
  identical(now.latest, was.latest)
    and now.answered == was.answered + one_if(outcome is :answered(_))
    and now.passed == was.passed + one_if(outcome is :passed)
    and now.skipped == was.skipped + one_if(outcome is :skipped)
    and every choice: Slug {
      is_counted = outcome is :answered(answer) and counts_for(answer, was.latest, choice)
      now.picks_of(choice) == was.picks_of(choice) + one_if(is_counted)
    }
}

fn Tally.add(edit self, outcome: Outcome) {
  claim has_one_more(old self, outcome, self)

  match outcome {
    :answered(answer) => @add_answer(answer)
    :passed => @passed += 1
    :skipped => @skipped += 1
  }
}

fn Tally.add_answer(edit self, answer: Answer) {
  claim has_one_more(old self, :answered(answer), self)

  @answered += 1

  // It's a set, since several picks may have been merged into one choice.
  add_one_to_each(edit @picked, Set.of(answer.choices.map(id => @latest.successor_of(id))))

  edit version = @versions.get_or_insert(answer.version, AsGiven {})
  version.answered += 1
  add_one_to_each(edit version.picked, Set.of(answer.choices))
}

fn add_one_to_each(edit counts: Map<Slug, Int>, ids: Set<Slug>) {
  claim every id: Slug {
    (counts.get(id) else 0) == ((old counts).get(id) else 0) + one_if(ids.has(id))
  }

  for id in ids { counts.get_or_insert(id, 0) += 1 }
}

pub type Tallies { pub readonly responses: Int = 0, by_meaning: Map<Meaning, Tally> }
  // So what's left over for `absent` is never negative.
  claim every _, tally in @by_meaning {
    tally.answered + tally.passed + tally.skipped <= @responses
  }

  // No choice has more picks than there are people who answered.
  claim every _, tally in @by_meaning {
    every choice: Slug { tally.picks_of(choice) <= tally.answered }
  }

  claim @responses >= 0

spec fn Tallies.of_question(self, asked: Question, latest: Map<Slug, Question>) -> Tally {
  @by_meaning.get(meaning_of(asked))
    else Tally { latest: latest.get(asked.id) else asked, is_live: false }
}

pub fn Tallies.new(live: Survey) -> Tallies {
  Tallies {
    by_meaning: Map.of(live.content.questions, asked => {
      (meaning_of(asked), Tally { latest: asked, is_live: true })
    }),
  }
}

// Counts a response that was submitted to `survey`. `latest` has each of that one's questions as of
// the last revision that had its meaning.
pub fn Tallies.add(edit self, survey: Survey, latest: Map<Slug, Question>, answers: Answers) {
  claim @responses == old @responses + 1

  // It's counted in the meanings that its revision had, by what became of them there.
  claim every at, asked in survey.content.questions {
    has_one_more(
      (old self).of_question(asked, latest),
      outcomes.outcomes(survey, answers)[at],
      @of_question(asked, latest),
    )
  }

  // It's absent from every other.
  claim every other: Meaning {
    (any asked in survey.content.questions { meaning_of(asked) == other })
      or identical(@by_meaning.get(other), (old self).by_meaning.get(other))
  }

  @responses += 1
  judged = outcomes.outcomes(survey, answers)
  for at, asked in survey.content.questions {
    meaning = meaning_of(asked)
    if not @by_meaning.has(meaning) {
      @by_meaning[meaning] = Tally { latest: latest[asked.id], is_live: false }
    }

    @by_meaning[meaning].add(judged[at])
  }
}

// The live ones come first, in the survey's order.
pub fn Tallies.in_order(self) -> List<Tally> {
  all = @by_meaning.values()
  gone = all.filter(tally => not tally.is_live)
  all.filter(tally => tally.is_live)
    + gone.sorted_by(tally => (tally.latest.id[..], tally.latest.same_since))
}

// ## What analysts are shown

pub data ChoiceCount is Json { id: Slug, label: Text, removed: Bool, picked: Int, offered: Int }

pub data VersionCount is Json {
  version: Int,
  wording: Wording,
  answered: Int,
  picked: Map<Slug, Int>,
}

pub data Entry is Json {
  question: Slug,
  same_since: Int,
  live: Bool,
  prompt: Text,
  answered: Int,
  passed: Int,
  skipped: Int,
  absent: Int,
  choices: List<ChoiceCount>,
  versions: List<VersionCount>,
}

// `wordings` has each version that was answered, and `labels` the last label of each removed choice
// that a revision showed.
pub fn Tally.entry(
  self,
  responses: Int,
  wordings: Map<Int, Wording>,
  labels: Map<Slug, Text>,
) -> Entry {
  claim (result.answered, result.passed, result.skipped) == (@answered, @passed, @skipped)
  claim result.answered + result.passed + result.skipped + result.absent == responses
  claim every choice in result.choices { choice.picked == @picks_of(choice.id) }

  Entry {
    question: @latest.id,
    same_since: @latest.same_since,
    live: @is_live,
    prompt: @latest.wording.prompt,
    answered: @answered,
    passed: @passed,
    skipped: @skipped,
    absent: responses - @answered - @passed - @skipped,
    choices: @choice_counts(wordings, labels),
    versions: @versions.keys().sorted().map(version => @version_count(version, wordings[version])),
  }
}

fn Tally.choice_counts(
  self,
  wordings: Map<Int, Wording>,
  labels: Map<Slug, Text>,
) -> List<ChoiceCount> {
  var offered = Map<Slug, Int>()
  for version, given in @versions {
    for id in Set.of(wordings[version].choices.map(choice => @latest.successor_of(choice.id))) {
      offered.get_or_insert(id, 0) += given.answered
    }
  }

  removed = @latest.removed_choices.filter(id => offered.has(id)).sorted()
  (@latest.wording.choices.map(choice => choice.id) + removed).map(id => {
    current = @latest.wording.choices.first_where(choice => choice.id == id)
    ChoiceCount {
      id,
      label: if current is some(choice) { choice.label } else { labels.get(id) else id },
      removed: current is none,
      picked: @picked.get(id) else 0,
      offered: offered.get(id) else 0,
    }
  })
}

fn Tally.version_count(self, version: Int, wording: Wording) -> VersionCount {
  given = @versions[version]
  picked = Map.of(wording.choices, choice => (copy choice.id, given.picked.get(choice.id) else 0))
  VersionCount { version, wording, answered: given.answered, picked }
}
