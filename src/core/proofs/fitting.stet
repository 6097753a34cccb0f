// Lemmas that tie the picks which `standing` works out to `fits` and `is_on_path`.
part of response

// What `standing` claims of its result.
spec fn are_standing(survey: Survey, answers: Answers, picks: Picks) -> Bool {
  are_all_asked = every id, _ in picks {
    any asked in survey.content.questions { asked.id == id }
  }

  are_all_asked and every asked in survey.content.questions {
    picks.has(asked.id) == stands(asked, answers, picks)
      and if picks.get(asked.id) is some(picked) and answers.get(asked.id) is some(answer) {
        are_left_of(picked, answer, asked)
      }
  }
}

// A condition names no removed choice, so it makes no difference that those picks are left out.
proof fn picks_meet(survey: Survey, answers: Answers, picks: Picks, condition: Condition) {
  require are_standing(survey, answers, picks)
  require any source in survey.content.questions {
    source.id == condition.question and every id in condition.named() { source.has_choice(id) }
  }

  claim is_met_by(picks, condition)
    == (picks.has(condition.question) and meets(survey, answers, condition))
}

proof fn what_stands_fits(survey: Survey, answers: Answers, picks: Picks, left: Answers) {
  require are_standing(survey, answers, picks)
  require every id: Slug {
    left.get(id) == if picks.has(id) { answers.get(id) } else { none }
  }

  claim fits(survey, left)

  // The answers that meet a standing answer's conditions stand too, so they're still there.
  prove every asked in survey.content.questions {
    every condition in asked.show_if {
      if picks.has(asked.id) { meets(survey, left, condition) }
    }
  } by {
    picks_meet(survey, answers, picks, condition)
  }
}

// This goes through the questions in order, since conditions only look back.
proof fn what_fits_stands(survey: Survey, answers: Answers, picks: Picks, count: Int) {
  require fits(survey, answers), are_standing(survey, answers, picks)
  require 0 <= count <= survey.content.questions.size

  claim every asked in survey.content.questions[..count] {
    picks.has(asked.id) == answers.has(asked.id)
      and leads_to(picks, asked) == is_on_path(survey, answers, asked)
  }

  if count == 0 { return }
  what_fits_stands(survey, answers, picks, count - 1)
  spec asked = survey.content.questions[count - 1]
  prove every condition in asked.show_if {
    is_met_by(picks, condition) == meets(survey, answers, condition)
  } by {
    picks_meet(survey, answers, picks, condition)
  }
}

proof fn why_unreached(
  survey: Survey,
  answers: Answers,
  picks: Picks,
  lost: [Loss],
  asked: Question,
) {
  require are_standing(survey, answers, picks), not leads_to(picks, asked)
  require any other in survey.content.questions { identical(other, asked) }
  require every id, _ in answers {
    picks.has(id) or any loss in lost { loss.question == id }
  }

  claim not is_on_path(survey, answers, asked) or depends_on_any(asked, lost)
}
