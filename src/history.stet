// The routes by which analysts see how a survey has changed.

import error
import json { Json }
import sql { Row }
import server/db { Page, Tx }
import server/http
import server/owned
import server/verbs { Verbs }
import ./access { Analyst, Login }
import ./revisions { RevisionView, Step }

pub fn add_routes(edit router: http.Router<Login>) {
  router.query("GET /surveys/:survey/revisions", list_revisions)
  router.query("GET /surveys/:survey/revisions/:number", show_revision)
}

data Entry is Json, Row { number: Int, created_at: Moment, steps: json.AsText<List<Step>> }

fn list_revisions(analyst: Analyst, edit tx: Tx, paging: owned.Wanted<20>) -> Page<Entry> {
  tx.page<Entry>(analyst.member.revisions(), "number", paging.page())
}

fn show_revision(analyst: Analyst, edit tx: Tx, number: Int) -> RevisionView {
  error.found(revisions.find(edit tx, analyst.member, number)).view()
}
