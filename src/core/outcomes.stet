// What became of each question in a submitted response. That's judged by the revision at which it
// was submitted, and neither of those ever changes.

import ./question { Question, Slug }
import ./response { Answer, Answers, fits, is_on_path, is_reachable, standing }
import ./survey { Survey }

// One meaning of a question. Only a replacement starts another.
pub data Meaning { question: Slug, same_since: Int }

pub fn meaning_of(asked: Question) -> Meaning {
  Meaning { question: asked.id, same_since: asked.same_since }
}

pub type Outcome = answered(Answer) | passed | skipped

// The answer picked this choice, or one that has been merged into it.
pub spec fn counts_for(answer: Answer, latest: Question, choice: Slug) -> Bool {
  any id in answer.choices { latest.means(id) == choice }
}

// Returns one for each of the survey's questions, in their order.
pub fn outcomes(survey: Survey, answers: Answers) -> List<Outcome> {
  claim result.size == survey.content.questions.size
  claim every at, asked in survey.content.questions {
    if result[at] is :answered(answer) {
      answers.get(asked.id) == some(answer)
    } else {
      not answers.has(asked.id)
    }
  }

  claim if fits(survey, answers) {
    every at, asked in survey.content.questions {
      (result[at] is :skipped) == not is_on_path(survey, answers, asked)
    }
  }

  // Nobody is taken to have answered a meaning that came after their answer.
  claim if fits(survey, answers) {
    every at, asked in survey.content.questions {
      if result[at] is :answered(answer) { answer.version >= asked.same_since }
    }
  }

  picks = standing(survey, answers)
  survey.content.questions.map(asked => match answers.get(asked.id) {
    some(answer) => :answered(answer)
    none => if is_reachable(asked, picks) { :passed } else { :skipped }
  })
}
