import tasks
import server/scenarios { wait }
import ./main { with_server }
import ./revisions
import ./stories { drop_food }
import ./visits { Visit, create_survey, edit_request }

with scenarios

test "requests that are slow to arrive don't keep respondents out" {
  (method, rest, body) = each(
    ("POST", "/edits", edit_request(drop_food, 1)),
    ("POST", "/edits/preview", edit_request(drop_food, 1)),
    ("PUT", "/response/answers/wishes", `{"revision":1,"text":"Soup"}`),
    ("DELETE", "/response/answers/commute", ""),
    ("POST", "/response/submit", `{"revision":1}`),
    ("PUT", "/members/3", `{"role":"analyst"}`),
    ("DELETE", "/members/3", ""),
  )

  padded = body.pad_end(each(1000, 100_000, revisions.max_bytes))
  with_server(() => {
    author = create_survey()
    ann = author.invite("ann")
    expect author.invite("spare").id == 3 and author.pick("commute", "bus").status() == 204
    slow = author.client.with_slow_body(40s)
    statuses = tasks.map_index(6, i => {
      if i > 0 {
        return slow.call(method, author.path + rest, padded).status()
      }

      wait(5s)
      ann.pick("commute", "bus").status()
    })

    expect statuses[0] == 204 and statuses[1..].any(status => status < 300)
  })
}

test "reads that are slow to arrive don't keep other analysts out" {
  with_server(() => {
    (author, rest) = (create_survey(), each("/responses", "/revisions", "/summary", "/export"))
    slow = author.client.with_slow_body(40s)
    statuses = tasks.map_index(6, i => {
      if i > 0 {
        return slow.call("GET", author.path + rest, " ".repeat(100_000)).status()
      }

      wait(5s)
      author.get(rest).status()
    })

    expect statuses[0] == 200
  })
}

test "edits that are slow to arrive don't keep respondents out" {
  with_server(() => {
    author = create_survey()
    ann = author.invite("ann")
    slow = Visit { ..copy author, client: author.client.with_slow_body(40s) }
    statuses = tasks.map_index(4, i => {
      if i > 0 { return slow.change(drop_food.pad_end(100_000)).status() }
      wait(5s)
      ann.pick("commute", "bus").status()
    })

    expect statuses[0] == 204 and statuses[1..].sorted() == [200, 409, 409]
  })
}
