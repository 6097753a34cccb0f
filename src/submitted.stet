// Goes through a survey's submitted responses as they were at one moment, a batch at a time.
// Revisions and submissions never change, and are numbered in the order that they're committed. So
// the last number of each fixes the moment, and no connection is held from one batch to the next.

import error
import server/db { Tx }
import server/http
import server/row
import ./access { Analyst, BatchRow }
import ./core/filters { Filter }
import ./core/question { Question, Slug }
import ./core/response { Answer, Answers }
import ./revisions { Revision }
import ./turns

// How many responses are in memory at once.
pub const batch_size = 20

pub data Selection {
  live: Revision,
  last_number: Int,
  filter: Filter?,
  after: Int = 0,
  limit: Int? = none,
  has_texts: Bool = false,
}

pub data FilterQuery { question: Slug?, choice: Slug? }

// A blank filter is refused, so that nobody takes everyone's results for one group's.
pub FilterQuery is http.Query { null_is_none = false }

pub fn select(analyst: Analyst, query: FilterQuery) -> Selection {
  turns.read_in_turn(analyst, tx => {
    live = revisions.current(edit tx, analyst.member)
    filter = query.filter(live)
    Selection { live, last_number: analyst.last_submission_number(edit tx), filter }
  })
}

fn FilterQuery.filter(self, live: Revision) -> Filter? {
  if @question is none and @choice is none { return none }
  id = error.check_field("question", @question, "is needed with a choice")
  choice = error.check_field("choice", @choice, "is needed with a question")
  asked: Question = error.check_field("question", copy live.survey.question(id), "isn't live")
  error.check_field("choice", filters.on_choice(asked, choice), "isn't a current or a removed one")
}

pub data Response {
  number: Int,
  revision: Int,
  answers: Answers = Map(),
  texts: Map<Slug, Text> = Map(),
}

// The revision at which a response was submitted. `latest` has each of its questions as of the last
// revision that had that meaning.
pub data Basis { revision: Revision, latest: Map<Slug, Question> }

// Calls `visit` with each response that's selected, by number.
pub fn each_response(
  analyst: Analyst,
  selection: Selection,
  visit: fn(Response, Basis) fails error.Error,
) {
  live = selection.live
  latest = Map.of(live.survey.content.questions, asked => (copy asked.id, copy asked))
  var basis = Basis { revision: live, latest }, after = selection.after, visited = 0
  loop {
    batch = turns.read_in_turn(analyst, tx => load_batch(edit tx, analyst, selection, after))
    after = batch.last()?.number else return
    for response in batch {
      if selection.filter is some(filter) and not filter.keeps(response.answers) { continue }
      if response.revision != basis.revision.number {
        basis = turns.read_in_turn(
          analyst,
          tx => load_basis(edit tx, analyst, response.revision, live, basis),
        )
      }

      visit(response, basis)
      visited += 1
      if visited == selection.limit { return }
    }
  }
}

fn load_batch(edit tx: Tx, analyst: Analyst, selection: Selection, after: Int) -> List<Response> {
  rows = tx.all<BatchRow>("""
    select number, revision, question, version, choices,
      case when {selection.has_texts} then text end as text
    from {analyst.submitted_batch(after, selection.last_number, batch_size)} order by number
    """)

  var batch = List<Response>()
  for found in take rows {
    if batch.last()?.number != found.number {
      batch.push(Response { number: found.number, revision: found.revision })
    }

    question = take found.question else continue
    edit response = batch[batch.size - 1]
    if found.text is some(text) { response.texts[question] = text }
    (version, choices) = (row.required(found.version), row.required(take found.choices))
    response.answers.put(question, Answer { version, choices })
  }

  batch
}

// What the `previous` basis knows isn't searched for again.
fn load_basis(
  edit tx: Tx,
  analyst: Analyst,
  number: Int,
  live: Revision,
  previous: Basis,
) -> Basis {
  revision = row.required(revisions.find(edit tx, analyst.member, number))
  var latest = Map<Slug, Question>(), gone = List<Question>()
  for asked in revision.survey.content.questions {
    if live.survey.later_form(asked) is some(now) {
      latest[asked.id] = now
    } else if previous.latest.get(asked.id) is some(known)
        and known.same_since == asked.same_since {
      latest[asked.id] = known
    } else {
      gone.push(asked)
    }
  }

  for last in revisions.last_forms(edit tx, analyst.member, gone, number, live.number) {
    latest[last.id] = last
  }

  Basis { revision, latest }
}
