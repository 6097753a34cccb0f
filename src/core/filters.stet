// Narrows the results to the responses that are counted for one choice of a live question.

import ./outcomes { counts_for }
import ./question { Question, Slug }
import ./response { Answers }

pub type Filter { asked: Question, choice: Slug }

// `asked` is the live question. Returns none unless the choice is a current or a removed one.
pub fn on_choice(asked: Question, choice: Slug) -> Filter? {
  if not (asked.wording.offers(choice) or asked.removed_choices.has(choice)) { return none }
  Filter { asked, choice }
}

pub fn Filter.keeps(self, answers: Answers) -> Bool {
  claim result
    == (answers.get(@asked.id) is some(given)
      and given.version >= @asked.same_since
      and counts_for(given, @asked, @choice))

  answer = answers.get(@asked.id) else return false
  answer.version >= @asked.same_since
    and answer.choices.any(id => @asked.successor_of(id) == @choice)
}
