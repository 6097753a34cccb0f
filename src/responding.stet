// The routes by which a member fills in their one response to a survey.

import error
import json { Json }
import sql { Row }
import server/db { Tx }
import server/http
import server/row
import server/verbs { Verbs }
import ./access { Login, Member }
import ./answers { AnswerView }
import ./core/question { ChoiceIds, Question, Slug, Wording }
import ./core/response { Answers, Reason }
import ./core/storable { has_nul }
import ./revisions { Revision }

pub fn add_routes(edit router: http.Router<Login>) {
  router.query("GET /surveys/:survey/response", show_response)
  router.change("PUT /surveys/:survey/response/answers/:question", save_answer)
  router.change("DELETE /surveys/:survey/response/answers/:question", withdraw_answer)
  router.change("POST /surveys/:survey/response/submit", submit)
}

fn own_answers(edit tx: Tx, member: Member) -> Answers {
  var by_account = answers.load(edit tx, member.own_stored_answers())
  by_account.swap_remove(member.account) else Answers()
}

fn begin_response(edit tx: Tx, member: Member) {
  tx.execute("""
    insert into {member.own_response()} (account_id) values ({member.account})
    on conflict (survey_id, account_id) do nothing
    """)
}

data Receipt is Json, Row { number: Int, revision: Int, submitted_at: Moment }

fn own_receipt(edit tx: Tx, member: Member) -> Receipt? {
  tx.one<Receipt>("select * from {member.own_submission()}")
}

fn check_is_unfinished(edit tx: Tx, member: Member) {
  if own_receipt(edit tx, member) is not none {
    fail error.conflict("your response has been submitted", code: "submitted")
  }
}

// A question that the respondent's answers lead to, as it's worded now.
data Asked is Json {
  id: Slug,
  section_title: Text,
  wording: Wording,
  required: Bool,
  selected: List<Slug>?,  // It's none if there's no answer.
}

// An answer that an edit took away.
data Notice is Json, Row { question: Text, reason: Reason }

data ResponseView is Json {
  revision: Int,
  submitted: Receipt? = none,
  questions: List<Asked> = [],
  answers: List<AnswerView>,
  lost: List<Notice> = [],
}

fn show_response(member: Member, edit tx: Tx) -> ResponseView {
  var by_account = answers.as_given(edit tx, member, member.own_stored_answers())
  given = by_account.swap_remove(member.account) else []
  if own_receipt(edit tx, member) is some(receipt) {
    return ResponseView { revision: receipt.revision, submitted: receipt, answers: given }
  }

  live = revisions.current(edit tx, member)
  questions = questions_to_ask(live, own_answers(edit tx, member))
  lost = tx.all<Notice>("select question, reason from {member.own_notices()} order by question")
  ResponseView { revision: live.number, questions, answers: given, lost }
}

fn questions_to_ask(live: Revision, given: Answers) -> List<Asked> {
  picks = response.standing(live.survey, given)
  reachable = live.survey.content.questions.filter(asked => response.is_reachable(asked, picks))
  reachable.map(asked => Asked {
    id: asked.id,
    section_title: live.survey.section_title(asked),
    wording: asked.wording,
    required: asked.required,
    selected: picks.get(asked.id).map(ids => Set.of(ids).keys()),  // Two may have been merged.
  })
}

type AnswerText = Text
  where not it.is_blank() and it.char_count() <= 2000, "must have 1 to 2000 characters"

type StorableText = AnswerText where not has_nul(it), "can't have a NUL"

// `revision` is the one that the respondent was shown.
data NewAnswer is Json { revision: Int, choices: ChoiceIds = [], text: StorableText? = none }

fn save_answer(member: Member, edit tx: Tx, question: Str, new: NewAnswer) {
  check_is_unfinished(edit tx, member)
  live = revisions.current(edit tx, member)
  shown = if new.revision == live.number {
    copy live
  } else {
    error.check_field("revision", revisions.find(edit tx, member, new.revision), "doesn't exist")
  }

  asked: Question = shown.survey.question(question) else fail error.not_found()
  if live.survey.question(question)?.version != asked.version {
    fail error.conflict("this question has changed since it was shown", code: "question_changed")
  }

  if not response.is_valid_answer(asked.wording, new.choices, new.text is not none) {
    fail error.new(
      422,
      "that doesn't answer this {asked.wording.kind} question",
      code: "bad_answer",
    )
  }

  begin_response(edit tx, member)
  tx.execute("delete from {member.own_answers()} where question = {question}")
  tx.execute("delete from {member.own_notices()} where question = {question}")
  tx.execute("""
    insert into {member.own_answers()}
      (account_id, question, version, revision, section_title, choices, text)
    values ({member.account}, {question}, {asked.version}, {shown.number},
      {shown.survey.section_title(asked)}, {new.choices}::text[], {new.text})
    """)

  // Failing undoes the writes above.
  if drop_skipped(edit tx, member, live).any(id => id == question) {
    fail error.conflict("your other answers skip this question", code: "skipped")
  }
}

fn withdraw_answer(member: Member, edit tx: Tx, question: Str) {
  check_is_unfinished(edit tx, member)
  tx.must_change("delete from {member.own_answers()} where question = {question}")
  live = revisions.current(edit tx, member)
  _ = drop_skipped(edit tx, member, live)
}

// Deletes the answers that the member's others no longer lead to, and returns their questions.
fn drop_skipped(edit tx: Tx, member: Member, live: Revision) -> List<Slug> {
  skipped = response.losses(live.survey, own_answers(edit tx, member)).map(loss => loss.question)
  tx.execute("delete from {member.own_answers()} where question = any({skipped})")
  skipped
}

// It names a revision so that nobody submits without knowing that an edit took one of their
// answers.
data Confirmation is Json { revision: Int }

fn submit(member: Member, edit tx: Tx, confirmed: Confirmation) -> Receipt {
  check_is_unfinished(edit tx, member)
  live = revisions.current(edit tx, member)
  live.check_was_seen(confirmed.revision)

  picks = response.standing(live.survey, own_answers(edit tx, member))
  missing = response.missing(live.survey, picks)
  if not missing.is_empty() {
    refusal = error.new(422, "required questions have no answer", code: "incomplete")
    fail error.with_sentence(refusal, `these need an answer: {ids}`, [("ids", missing.join(", "))])
  }

  begin_response(edit tx, member)
  number = member.next_submission_number(edit tx)
  row.required(tx.execute_one<Receipt>("""
    insert into {member.own_submission()} (account_id, number, revision)
    values ({member.account}, {number}, {live.number}) returning *
    """))
}
