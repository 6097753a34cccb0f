// A survey's writes wait for its lock, which a large edit holds for seconds. If they all waited in
// the database they'd take every connection, and stall the other surveys. So most of them wait
// here. Reads of its largest pages have a queue too, or a crowd of them would all run out of time.

import error
import tasks
import server/db { Tx }
import server/http
import server/slots
import ./access { Analyst, Login }
import ./revisions

// There's one limit for every route, since one that raised it would read its body inside its turn.
pub const max_body = revisions.max_bytes

const longest_wait = 10s

// Each survey has its own. An export keeps its turn for as long as its download takes.
table Queue | turns: Int {
  writes    | 3
  pages     | 3
  summaries | 3
  exports   | 12
}

table queue_for_read(pattern: Str) -> Queue? {
  "/surveys/:survey/responses" => :pages
  "/surveys/:survey/revisions" => :pages
  "/surveys/:survey/summary"   => :summaries
  "/surveys/:survey/export"    => :exports
  else                         => none
}

pub data BySurvey {}

pub BySurvey is http.Order<Login> {
  fn answer(
    self,
    edit arrived: http.Arrived<Login>,
    steps: http.OrderSteps<Login>,
  ) -> http.Response {
    arrived.require_path()
    route = arrived.require_route()
    is_read = arrived.request().method is "GET" | "HEAD"
    wanted: Queue? = if is_read { queue_for_read(arrived.pattern(route)) } else { :writes }
    queue = wanted else return arrived.run(steps, route)

    named = arrived.values(route).filter(((name, _)) => name == "survey")
    survey: Text = named.first()?.1 else return arrived.run(steps, route)

    // Neither a stranger nor a slow sender gets to hold a turn.
    arrived.require_caller()
    arrived.read_body(steps, max_body)

    slots.run_when_free(
      "{queue.name} {survey}",
      () => queue.turns,
      longest_wait,
      () => arrived.run(steps, route),
    ) else fail error.with_retry_after(error.new(429, "the survey is busy", code: "busy"), 5s)
  }
}

const batches_at_once = 3

// Summaries and exports read in short steps. Those of all surveys take turns here, which leaves the
// other connections to the people who are answering. A step waits as long as it takes, since its
// reply may have begun.
pub fn read_in_turn<R: Owned>(analyst: Analyst, step: fn(edit Tx) -> R fails error.Error) -> R {
  slots.run_when_free("results", () => batches_at_once, forever, () => {
    tasks.limit_waits(30s, () => analyst.snapshot(step))
  }) else fail error.new(503, "the server is busy", code: "busy")
}
