// A lemma that follows unreachable answers back to the conditions that were set.
part of impact

// This goes through the questions in order, since conditions only look back.
proof fn cut_off_is_rerouted(
  changes: [Edit],
  verdicts: [Verdict],
  survey: Survey,
  lost: [Loss],
  ids: Set<Slug>,
  count: Int,
) {
  require are_rerouted(ids, changes, verdicts, survey.content.questions)
  require 0 <= count <= survey.content.questions.size
  require every asked in survey.content.questions {
    if lost.has(Loss { question: asked.id, reason: :unreachable }) {
      costs.is_cut_off(changes, verdicts, asked, lost)
    }
  }

  claim every asked in survey.content.questions[..count] {
    if lost.has(Loss { question: asked.id, reason: :unreachable }) { ids.has(asked.id) }
  }

  if count > 0 {
    cut_off_is_rerouted(changes, verdicts, survey, lost, ids, count - 1)
  }
}
