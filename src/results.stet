// The routes by which analysts read submitted responses. These don't say whose a response is.

import error
import json { Json }
import server/db { Page, Tx }
import server/http
import server/owned
import server/verbs { Verbs }
import ./access { Analyst, Login, Submission }
import ./answers { AnswerView }
import ./refusals

pub fn add_routes(edit router: http.Router<Login>) {
  router.query("GET /surveys/:survey/responses", list_responses)
  router.query("GET /surveys/:survey/responses/:number", show_response)
}

data SubmittedView is Json {
  number: Int,
  revision: Int,
  submitted_at: Moment,
  answers: List<AnswerView>,
}

type Paging = owned.Wanted<20>

fn list_responses(
  analyst: Analyst,
  edit tx: Tx,
  request: http.Request,
  paging: http.Later<Paging>,
) -> Page<SubmittedView> {
  refusals.check_query_names(request, refusals.names_in<Paging>)
  page = tx.page<Submission>(analyst.submissions(), "number", paging.read().page())
  Page { items: with_answers(edit tx, analyst, page.items), next: page.next }
}

fn show_response(analyst: Analyst, edit tx: Tx, number: Int) -> SubmittedView {
  found =
    error.found(tx.one<Submission>("select * from {analyst.submissions()} where number = {number}"))
  with_answers(edit tx, analyst, [found])[0]
}

fn with_answers(edit tx: Tx, analyst: Analyst, responses: [Submission]) -> List<SubmittedView> {
  accounts = responses.map(response => response.account_id)
  var given = answers.as_given(edit tx, analyst.member, analyst.submitted_answers(accounts))
  responses.map(response => SubmittedView {
    number: response.number,
    revision: response.revision,
    submitted_at: response.submitted_at,
    answers: given.swap_remove(response.account_id) else [],
  })
}
