import tasks
import server/scenarios { wait }
import ./main { with_server }
import ./revisions
import ./stories { drop_food }
import ./visits { create_survey, edit_request }

with scenarios

test "requests that are slow to arrive don't keep respondents out" {
  // Each is sent five times. The first to be handled gets one status, and its repeats the other.
  (method, rest, body, first, repeat) = each(
    ("POST", "/edits", edit_request(drop_food, 1), 200, 409),
    ("POST", "/edits/preview", edit_request(drop_food, 1), 200, 200),
    ("PUT", "/response/answers/wishes", `{"revision":1,"text":"Soup"}`, 204, 204),
    ("DELETE", "/response/answers/commute", "", 204, 404),
    ("POST", "/response/submit", `{"revision":1}`, 200, 409),
    ("PUT", "/members/3", `{"role":"analyst"}`, 204, 204),
    ("DELETE", "/members/3", "", 204, 404),
  )

  padded = body.pad_end(each(1000, 100_000, revisions.max_bytes))
  with_server(() => {
    author = create_survey()
    ann = author.invite("ann")
    expect author.invite("spare").id == 3 and author.pick("commute", "bus").status() == 204
    slow = author.client.with_slow_body(40s)
    statuses = tasks.map_index(6, i => {
      if i > 0 {
        return slow.call(method, author.path + rest, padded).status()
      }

      wait(5s)
      ann.pick("commute", "bus").status()
    })

    expect statuses[0] == 204 and statuses[1..].sorted() == [first, repeat, repeat, repeat, repeat]
  })
}

test "reads that are slow to arrive don't keep other analysts out" {
  with_server(() => {
    (author, rest) = (create_survey(), each("/responses", "/revisions", "/summary", "/export"))
    slow = author.client.with_slow_body(40s)
    statuses = tasks.map_index(6, i => {
      if i > 0 {
        return slow.call("GET", author.path + rest, " ".repeat(100_000)).status()
      }

      wait(5s)
      author.get(rest).status()
    })

    expect statuses[0] == 200
  })
}
