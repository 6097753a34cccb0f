import server/scenarios
import ./core/samples { staff_survey }
import ./main { with_server }
import ./visits { add_person, admin }

with scenarios

test "a survey is shown to its author, and not to a stranger" {
  with_server(() => {
    (author, stranger) = (visits.create_survey(), add_person("stranger").client)
    shown = author.get()
    expect shown.int_at("revision") == 1 and shown.int_at("questions.size") == 5
    expect shown.text_at("questions.1.wording.prompt") == "Can you park?"
    expect author.client.get("/surveys").text_at("items.0.title") == "Survey by author"
    expect stranger.get(author.path).status() == 404
    expect stranger.get("/surveys").int_at("items.size") == 0
    expect admin().post("/surveys", staff_survey).status() == 403
  })
}

test "a survey with a broken condition is refused, with the reason" {
  with_server(() => {
    ann = add_person("ann").client
    reply = ann.post("/surveys", staff_survey.replace(`["car"]`, `["boat"]`))
    expect reply.status() == 422 and reply.text_at("code") == "broken_condition"
    expect reply.text_at("error") == "parking depends on commute having the choice boat"
    expect ann.get("/surveys").int_at("items.size") == 0
  })
}

test "a retry doesn't create a second survey, even if a reply is lost" {
  with_server(() => {
    ann = add_person("ann").client.with_header("idempotency-key", "k")
    _ = simulate(only: [:lost_reply], () => ann.post("/surveys", staff_survey))
    expect ann.post("/surveys", staff_survey).status() == 201
    expect ann.get("/surveys").int_at("items.size") == 1
  })
}
