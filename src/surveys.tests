import server/scenarios
import ./core/question { Choice, NewQuestion }
import ./core/samples { slug, staff_survey }
import ./core/survey { Section }
import ./main { with_server }
import ./visits { add_person, admin, column }

with scenarios

test "a survey is shown to its author, and not to a stranger" {
  with_server(() => {
    (author, stranger) = (visits.create_survey(), add_person("stranger").client)
    shown = author.get()
    expect shown.int_at("revision") == 1 and shown.int_at("questions.size") == 5
    expect shown.text_at("questions.1.wording.prompt") == "Can you park?"
    expect author.client.get("/surveys").text_at("items.0.title") == "Survey by author"
    expect stranger.get(author.path).status() == 404
    expect stranger.get("/surveys").int_at("items.size") == 0
    expect admin().post("/surveys", staff_survey).status() == 403
  })
}

test "a survey with a broken condition is refused, with the reason" {
  with_server(() => {
    ann = add_person("ann").client
    reply = ann.post("/surveys", staff_survey.replace(`["car"]`, `["boat"]`))
    expect reply.status() == 422 and reply.text_at("code") == "broken_condition"
    expect reply.text_at("error") == "parking depends on commute having the choice boat"
    expect ann.get("/surveys").int_at("items.size") == 0
  })
}

// Returns a new survey with so many sections, and one question with so many choices.
fn survey_of_size(sections: Size, choices: Size) -> Text {
  asked = NewQuestion {
    id: "a",
    section: "s0",
    prompt: "A?",
    kind: :single,
    choices: List.filled_by(choices, i => Choice { id: slug("c{i}"), label: "C" }),
  }

  json.encode(NewSurvey {
    title: "Large",
    sections: List.filled_by(sections, i => Section { id: slug("s{i}"), title: "S" }),
    questions: [asked],
  })
}

test "a survey has up to 50 sections, and a question up to 50 choices" {
  with_server(() => {
    ann = add_person("ann").client
    expect ann.post("/surveys", survey_of_size(sections: 50, choices: 2)).status() == 201
    expect ann.post("/surveys", survey_of_size(sections: 1, choices: 50)).status() == 201
    for (body, code) in [
      (survey_of_size(sections: 51, choices: 2), "too_large"),
      (survey_of_size(sections: 1, choices: 51), "bad_choices"),
    ] {
      refused = ann.post("/surveys", body)
      expect refused.status() == 422 and refused.text_at("code") == code
    }
  })
}

test "surveys are listed by title, and paging misses none that share one" {
  with_server(() => {
    ann = add_person("ann").client
    for title in ["B", "A", "B"] {
      expect ann.post("/surveys", staff_survey.replace("Staff survey", title)).status() == 201
    }

    first = ann.get("/surveys?limit=1")
    second = ann.get("/surveys?limit=1&after={first.text_at("next")}")
    last = ann.get("/surveys?limit=1&after={second.text_at("next")}")
    expect not last.body.contains(`"next"`)

    pages = [first, second, last]
    expect pages.map(page => column(page, "items", "title")) == ["A", "B", "B"]
    expect Set.of(pages.map(page => column(page, "items", "id"))).size == 3
  })
}

test "a retry doesn't create a second survey, even if a reply is lost" {
  with_server(() => {
    ann = add_person("ann").client.with_header("idempotency-key", "k")
    _ = simulate(only: [:lost_reply], () => ann.post("/surveys", staff_survey))
    expect ann.post("/surveys", staff_survey).status() == 201
    expect ann.get("/surveys").int_at("items.size") == 1
  })
}
