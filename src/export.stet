// The route by which analysts take the submitted responses to a spreadsheet. It's sent as it's
// read, so none is too large. If it fails on the way, the reply breaks off before its end marker.

import error
import server/http
import server/sheets
import server/verbs { Verbs }
import ./access { Analyst, Login }
import ./core/lines { Line, LineWriter, cell }
import ./core/outcomes
import ./core/question { Slug, Wording }
import ./refusals
import ./revisions
import ./submitted { Basis, FilterQuery, Response }
import ./turns

pub fn add_routes(edit router: http.Router<Login>) {
  router.stream("GET /surveys/:survey/export", send_export)
}

type Number = Int where it >= 0
type Limit = Int where it >= 1

data Range is http.Query { after: Number?, limit: Limit? }

fn send_export(
  analyst: Analyst,
  edit out: http.Stream,
  request: http.Request,
  filter_query: http.Later<FilterQuery>,
  range_query: http.Later<Range>,
) {
  refusals.check_query_names(request, refusals.names_in<FilterQuery> + refusals.names_in<Range>)
  (query, range) = (filter_query.read(), range_query.read())
  selection = submitted.Selection {
    ..submitted.select(analyst, query),
    after: range.after else 0,
    limit: range.limit,
    has_texts: true,
  }

  out.send_with(http.bytes(200, sheets.content_type, []).as_attachment("responses.csv"), to => {
    var writer = LineWriter(), wordings = Wordings {}
    to.add("\u{feff}{writer.take_text()}")
    submitted.each_response(analyst, selection, (response, basis) => {
      add_response(edit to, edit writer, analyst, response, basis, edit wordings)
    })
  })
}

fn add_response(
  edit to: http.BodyWriter,
  edit writer: LineWriter,
  analyst: Analyst,
  response: Response,
  basis: Basis,
  edit wordings: Wordings,
) {
  judged = outcomes.outcomes(basis.revision.survey, response.answers)
  for at, asked in basis.revision.survey.content.questions {
    var line = Line {
      response: response.number,
      question: cell(asked.id),
      same_since: asked.same_since,
      status: lines.status_of(judged[at]),
    }

    if judged[at] is :answered(answer) {
      wording = wordings.of(analyst, asked.id, answer.version)
      line.version = answer.version
      line.prompt = cell(wording.prompt)
      if response.texts.get(asked.id) is some(text) {
        writer.add(Line { ..copy line, text: cell(text) })
      }

      for pick in lines.picks(answer, wording, basis.latest[asked.id]) {
        line.choice = cell(pick.choice)
        line.label = cell(pick.label)
        line.counted_as = cell(pick.counted_as)
        writer.add(line)
      }
    } else {
      writer.add(line)
    }

    // One response can have 10,000 lines, each with a long prompt.
    to.add(writer.take_text())
  }
}

// The wordings that have been loaded. There's no limit on versions, so it starts again when full.
data Wordings { known: Map<(Slug, Int), Wording> = Map() }

const most_wordings = 1000

fn Wordings.of(edit self, analyst: Analyst, question: Slug, version: Int) -> edit Wording
    fails error.Error {
  key = (copy question, version)
  if not @known.has(key) {
    if @known.size == most_wordings { @known.clear() }
    found = turns.read_in_turn(
      analyst,
      tx => revisions.wordings(edit tx, analyst.member, question, [version]),
    )
    @known[key] = found[version]
  }

  @known[key]
}
