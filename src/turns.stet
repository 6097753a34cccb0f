// A survey's writes wait for its lock, which a large edit holds for seconds. If they all waited in
// the database they'd take every connection, and stall the other surveys. So most of them wait
// here. Reads of its largest pages have a queue too, or a crowd of them would all run out of time.

import error
import server/http
import server/slots
import ./revisions

// There's one limit for every route, since one that raised it would read its body inside its turn.
pub const max_body = revisions.max_bytes

const turns_per_queue = 3
const longest_wait = 10s
const large_pages: List<Text> = ["/surveys/:survey/responses", "/surveys/:survey/revisions"]

pub data BySurvey {}

pub BySurvey is http.Order<Text> {
  fn answer(self, edit arrived: http.Arrived<Text>, steps: http.OrderSteps<Text>) -> http.Response {
    arrived.require_path()
    route = arrived.require_route()
    is_read = arrived.request().method is "GET" | "HEAD"
    if is_read and not large_pages.has(arrived.pattern(route)) { return arrived.run(steps, route) }

    named = arrived.values(route).filter(((name, _)) => name == "survey")
    survey: Text = named.first()?.1 else return arrived.run(steps, route)

    // Neither a stranger nor a slow sender gets to hold a turn.
    arrived.require_caller()
    arrived.read_body(steps, max_body)

    slots.run_when_free(
      if is_read { "read {survey}" } else { "write {survey}" },
      () => turns_per_queue,
      longest_wait,
      () => arrived.run(steps, route),
    ) else fail error.with_retry_after(error.new(429, "the survey is busy", code: "busy"), 5s)
  }
}
