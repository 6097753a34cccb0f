import server/scenarios
import ./main { with_server }
import ./visits { column, create_survey }

with scenarios

test "analysts page through submitted responses, and see no unfinished one" {
  with_server(() => {
    author = create_survey()
    (ann, bo, cy) = (author.invite("ann"), author.invite("bo"), author.invite("cy"))
    analyst = author.invite("analyst", "analyst")
    for member in [ann, bo, cy] { member.answer_as_driver() }
    expect cy.submit().status() == 200 and ann.submit().status() == 200

    first = analyst.get("/responses?limit=1")
    expect column(first, "items", "answers.2.text") == "Outside cy's café"
    rest = analyst.get("/responses?after={first.text_at("next")}")
    expect column(rest, "items", "answers.2.text") == "Outside ann's café"
    expect author.get("/responses/2").body == rest.json_at("items.0")
    expect analyst.get("/responses/3").status() == 404
    expect ann.get("/responses").status() == 403 and ann.get("/responses/1").status() == 403
  })
}
