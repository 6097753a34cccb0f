// The routes by which authors edit a live survey, or see what their edits would do.

import json { Json }
import server/db { Db, Tx }
import server/http
import server/verbs { Verbs }
import ./access { Author, Login }
import ./core/edits { Edit, Verdict }
import ./core/impact
import ./core/question { Slug }
import ./core/storable { has_nul }
import ./revisions { Revision, Step }
import ./unfinished

pub fn add_routes(edit router: http.Router<Login>) {
  // An edit reads every unfinished response, and a preview waits in the same queue.
  router.with(http.Options { time_limit: 2m }, group => {
    group.change("POST /surveys/:survey/edits", edit_survey)
    group.query("POST /surveys/:survey/edits/preview", preview)
  })
}

// A preview has to refuse whatever saving would.
type StorableEdit = Edit where not has_nul(it), "can't have a NUL"
type Edits = List<StorableEdit> where 1 <= it.size <= 100

// `revision` is the one that the author was looking at.
data EditRequest is Json { revision: Int, edits: Edits }

// With an impossible edit, there's no `next`.
data Plan { verdicts: List<Verdict>, next: Revision?, at_risk: List<Slug> = [] }

fn plan(edit tx: Tx, author: Author, request: EditRequest) -> Plan {
  claim if succeeds {
    (result.next is none) == any verdict in result.verdicts { verdict is :impossible(_) }
  }

  // So no verdict, warning or refusal here can tell of an unfinished response.
  claim never uses unfinished.count
  claim never uses unfinished.fit

  live = revisions.current(edit tx, author.member)
  live.check_was_seen(request.revision)

  var survey = live.survey
  verdicts = edits.apply_all(edit survey, request.edits)
  if verdicts.any(verdict => verdict is :impossible(_)) { return Plan { verdicts, next: none } }

  revisions.check_size(survey)
  at_risk = impact.at_risk(request.edits, verdicts, live.survey, survey)
  Plan { verdicts, next: Revision { number: live.number + 1, survey }, at_risk }
}

data Impact is Json { unfinished: Int, at_risk: List<Slug> }
data Report is Json { revision: Int? = none, verdicts: List<Verdict>, impact: Impact? = none }

fn preview(author: Author, edit tx: Tx, request: EditRequest) -> Report {
  Plan { verdicts, next, at_risk } = plan(edit tx, author, request)
  if next is none { return Report { verdicts } }
  Report { verdicts, impact: Impact { unfinished: unfinished.count(edit tx, author), at_risk } }
}

fn edit_survey(author: Author, edit tx: Tx, request: EditRequest) -> http.Response {
  // Only the plan's revision is saved, so a request with an impossible edit writes nothing.
  claim never uses Db.write except [revisions.publish, unfinished.fit]
  claim before revisions.publish(_, _, saved, _) {
    last plan returned made and identical(made.next, some(saved))
  }

  // Responses are fitted to the survey that was saved, and none is saved without that.
  claim before unfinished.fit(_, _, survey) {
    any revisions.publish(_, _, saved, _) returned _ { identical(saved.survey, survey) }
  }

  claim if succeeds {
    after revisions.publish(_, _, _, _) returned _ { unfinished.fit returned _ }
  }

  Plan { verdicts, next, at_risk } = plan(edit tx, author, request)
  revision = next else return refusal(verdicts)
  steps =
    List.filled_by(verdicts.size, i => Step { change: request.edits[i], verdict: verdicts[i] })
  revisions.publish(edit tx, author, revision, steps)

  // Responses are only fitted to the last survey, so none loses an answer to a step on the way.
  unfinished.fit(edit tx, author, revision.survey)
  report = Report {
    revision: revision.number,
    verdicts,
    impact: Impact { unfinished: unfinished.count(edit tx, author), at_risk },
  }

  http.json(200, json.encode(report)).any_repeat()
}

fn refusal(verdicts: List<Verdict>) -> http.Response {
  body = json.object()
    .put("error", "an edit is impossible, so none was made")
    .put("code", "impossible")
    .put("verdicts", verdicts)
    .finish()
  http.json(422, body)
}
