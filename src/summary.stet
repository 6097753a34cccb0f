// The route by which analysts count the submitted responses, across edits.

import json { Json }
import server/http
import server/verbs { Verbs }
import ./access { Analyst, Login }
import ./core/tallies { Entry, Tallies }
import ./refusals
import ./revisions
import ./submitted { FilterQuery }
import ./turns

pub fn add_routes(edit router: http.Router<Login>) {
  // It reads every response, and takes turns with other summaries and exports as it does.
  router.with(http.Options { time_limit: 10m }, group => {
    group.read("GET /surveys/:survey/summary", summarize)
  })
}

data Summary is Json { revision: Int, responses: Int, questions: List<Entry> }

fn summarize(analyst: Analyst, request: http.Request, query: http.Later<FilterQuery>) -> Summary {
  refusals.check_query_names(request, refusals.names_in<FilterQuery>)
  selection = submitted.select(analyst, query.read())
  var counted = Tallies(selection.live.survey)
  submitted.each_response(analyst, selection, (response, basis) => {
    counted.add(basis.revision.survey, basis.latest, response.answers)
  })

  questions = counted.in_order().map(tally => turns.read_in_turn(analyst, tx => {
    wordings = revisions.wordings(edit tx, analyst.member, tally.latest.id, tally.versions.keys())
    labels = revisions.removed_labels(edit tx, analyst.member, tally.latest)
    tally.entry(counted.responses, wordings, labels)
  }))

  Summary { revision: selection.live.number, responses: counted.responses, questions }
}
