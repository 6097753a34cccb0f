// Refuses requests, and turns the core's failures into replies.

import error
import format
import json
import url
import server/http
import ./core/survey { Flaw }

// A flaw's message names the author's own ids, so it's sent to them and kept out of the log.
pub fn of_flaw(flaw: Flaw) -> error.Error {
  refusal = error.new(422, "the survey has a flaw", code: "{flaw.code}")
  error.with_sentence(refusal, `{why}`, [("why", flaw.message)])
}

// The names of the parameters that a query is read from.
pub const names_in<T: http.Query>: List<Str> = format.names_of<T, http.InQuery>()

// The library ignores a query's unknown names, so a misnamed filter would give everyone's results.
// Call this before reading the query, so that the name is reported even if a value is wrong too.
pub fn check_query_names(request: http.Request, taken: [Str]) {
  query = request.target().cut('?').1 else return
  for param in url.parse_query(query) {
    if not taken.has(param.name) {
      fail error.with_field(error.bad_request("isn't a parameter of this route"), param.name)
    }
  }
}

pub fn respond(request: http.Request, failure: error.Error) -> http.Response {
  (template, values) = failure.sentence() else return http.json_errors(request, failure)
  var sentence = template
  for (name, value) in values { sentence = sentence.replace("\{{name}\}", value) }
  body = json.object().put("error", sentence).put("code", failure.client_code()).finish()
  http.json(failure.status, body)
}
