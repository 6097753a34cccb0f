// What became of each question in a submitted response. That's judged by the revision at which it
// was submitted, and neither of those ever changes.

import ./question { Question, Slug }
import ./response { Answer, Answers, is_reachable, standing }
import ./survey { Survey }

// One meaning of a question. Only a replacement starts another.
pub data Meaning { question: Slug, same_since: Int }

pub fn meaning_of(asked: Question) -> Meaning {
  Meaning { question: asked.id, same_since: asked.same_since }
}

pub type Outcome = answered(Answer) | passed | skipped

// Returns one for each of the survey's questions, in their order.
pub fn outcomes(survey: Survey, answers: Answers) -> List<Outcome> {
  picks = standing(survey, answers)
  survey.content.questions.map(asked => match answers.get(asked.id) {
    some(answer) => :answered(answer)
    none => if is_reachable(asked, picks) { :passed } else { :skipped }
  })
}
