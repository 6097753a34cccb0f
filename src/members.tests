import tasks
import server/scenarios
import ./main { with_server }
import ./visits { create_survey }

with scenarios

test "only an author adds and removes members" {
  with_server(() => {
    author = create_survey()
    ann = author.invite("ann", each("respondent", "analyst"))
    expect ann.get().status() == 200
    expect ann.set_role(ann.id, "author").status() == 403
    expect ann.remove(author).status() == 403 and ann.get("/members").status() == 403
    expect author.get("/members").int_at("items.1.account") == ann.id
    expect author.set_role(99, "analyst").status() == 404
    expect author.remove(ann).status() == 204
    expect ann.get().status() == 404
  })
}

test "a survey keeps an author, even if two remove each other at once" {
  with_server(() => {
    first = create_survey()
    expect first.remove(first).status() == 409
    expect first.set_role(first.id, "analyst").status() == 409

    authors = [first.invite("second", "author"), first]
    statuses = tasks.map_index(2, i => authors[i].remove(authors[1 - i]).status())
    expect statuses.sorted() == [204, 404]
  })
}
