// The routes by which a member fills in their one response to a survey.

import error
import json { Json }
import server/db { Tx }
import server/http
import server/verbs { Verbs }
import ./access { Member }
import ./answers { AnswerView }
import ./core/question { ChoiceIds, Question, Slug, Wording }
import ./core/response { Answers }
import ./revisions { Revision }

pub fn add_routes(edit router: http.Router<Text>) {
  router.query("GET /surveys/:survey/response", show_response)
  router.change("PUT /surveys/:survey/response/answers/:question", save_answer)
  router.change("DELETE /surveys/:survey/response/answers/:question", withdraw_answer)
}

fn own_answers(edit tx: Tx, member: Member) -> Answers {
  var by_account = answers.load(edit tx, member.own_answers().read_only())
  by_account.swap_remove(member.account) else Answers()
}

// A question that the respondent's answers lead to, as it's worded now.
data Asked is Json {
  id: Slug,
  section_title: Text,
  wording: Wording,
  required: Bool,
  selected: List<Slug>?,  // It's none if there's no answer.
}

data ResponseView is Json { revision: Int, questions: List<Asked>, answers: List<AnswerView> }

fn show_response(member: Member, edit tx: Tx) -> ResponseView {
  var given = answers.as_given(edit tx, member, member.own_answers().read_only())
  live = revisions.current(edit tx, member)
  ResponseView {
    revision: live.number,
    questions: questions_to_ask(live, own_answers(edit tx, member)),
    answers: given.swap_remove(member.account) else [],
  }
}

fn questions_to_ask(live: Revision, given: Answers) -> List<Asked> {
  picks = response.standing(live.survey, given)
  reachable = live.survey.content.questions.filter(asked => response.is_reachable(asked, picks))
  reachable.map(asked => Asked {
    id: asked.id,
    section_title: live.survey.section_title(asked),
    wording: asked.wording,
    required: asked.required,
    selected: picks.get(asked.id),
  })
}

type AnswerText = Text
  where not it.is_blank() and it.char_count() <= 2000, "must have 1 to 2000 characters"

// `revision` is the one that the respondent was shown.
data NewAnswer is Json { revision: Int, choices: ChoiceIds = [], text: AnswerText? = none }

fn save_answer(member: Member, edit tx: Tx, question: Str, new: NewAnswer) {
  live = revisions.current(edit tx, member)
  shown = if new.revision == live.number {
    copy live
  } else {
    error.check_field("revision", revisions.find(edit tx, member, new.revision), "doesn't exist")
  }

  asked: Question = shown.survey.question(question) else fail error.not_found()
  if live.survey.question(question)?.version != asked.version {
    fail error.conflict("this question has changed since it was shown", code: "question_changed")
  }

  if not response.is_valid_answer(asked.wording, new.choices, new.text is not none) {
    fail error.new(
      422,
      "that doesn't answer this {asked.wording.kind} question",
      code: "bad_answer",
    )
  }

  tx.execute(
    "insert into {member.own_response()} (account_id) values ({member.account}) on conflict (survey_id, account_id) do nothing"
  )
  tx.execute("delete from {member.own_answers()} where question = {question}")
  tx.execute("""
    insert into {member.own_answers()}
      (account_id, question, version, revision, section_title, choices, text)
    values ({member.account}, {question}, {asked.version}, {shown.number},
      {shown.survey.section_title(asked)}, {new.choices}::text[], {new.text})
    """)

  // Failing undoes the writes above.
  if drop_skipped(edit tx, member, live).any(id => id == question) {
    fail error.conflict("your other answers skip this question", code: "skipped")
  }
}

fn withdraw_answer(member: Member, edit tx: Tx, question: Str) {
  tx.must_change("delete from {member.own_answers()} where question = {question}")
  live = revisions.current(edit tx, member)
  _ = drop_skipped(edit tx, member, live)
}

// Deletes the answers that the member's others no longer lead to, and returns their questions.
fn drop_skipped(edit tx: Tx, member: Member, live: Revision) -> List<Slug> {
  given = own_answers(edit tx, member)
  picks = response.standing(live.survey, given)
  skipped = given.keys().filter(id => not picks.has(id))
  tx.execute("delete from {member.own_answers()} where question = any({skipped})")
  skipped
}
