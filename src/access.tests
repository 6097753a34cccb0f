// Tries every route as every kind of caller, and cuts callers off while their requests are under
// way.

import tasks
import server/access_test { Customer }
import server/scenarios { Reply, wait }
import server/test_db
import ./main { with_server }
import ./stories { drop_food, survey_of_many_batches }
import ./visits { Visit, admin, create_survey, edit_request }

with scenarios

fn set_up_survey(name: Str) -> Customer {
  author = create_survey(name)
  (done, halfway) = (author.invite("{name}-done", "analyst"), author.invite("{name}-halfway"))
  spare = author.invite("{name}-spare", "author")
  for member in [author, done, halfway] {
    _ = member.say("wishes", "Soup for {member.client.name}")
  }

  for member in [author, done] { _ = member.pick("commute", "bike") }
  expect done.submit().status() == 200
  for route in ["/summary", "/export"] {
    expect author.get("{route}?question=commute&choice=bike").status() == 200
  }

  rename = `{"op":"rename_section","section":"food","title":"NAME's canteen"}`.replace("NAME", name)
  expect author.preview(rename).status() == 200 and author.change(rename).status() == 200
  Customer {
    people: [author.client, done.client, halfway.client],
    never_sees: [
      ([author.client, done.client], "select text from answer where account_id = {halfway.id}"),
      ([halfway.client], "select text from answer where account_id <> {halfway.id}"),
    ],
    leavers: [
      (spare.client, author.client.new_request("DELETE", "{author.path}/members/{spare.id}", "")),
    ],
  }
}

test "each route keeps surveys apart, and unfinished responses private" {
  set_time_limit(10m)
  access_test.run(
    with_server,
    set_up_survey,
    [
      :untested("/accounts/*"),  // Only the admin can call these, as accounts.tests shows.

      // Each survey numbers its own revisions, so one's number is also another's.
      :shared_input("POST /surveys/:survey/edits/preview", "revision"),

      // Accounts belong to no survey, and an author may invite any of them.
      :shared_input("PUT /surveys/:survey/members/:account", "account"),
    ],
    read_rows: test_db.rows,
  )
}

// ## Being cut off

// A new token has to end a request that's under way wherever a removal does.
type Cutoff = removal | new_token

fn Visit.cut_off(self, other: Visit, how: Cutoff) -> Reply {
  reply = match how {
    :removal => @remove(other)
    :new_token => admin().post("/accounts/{other.id}/token", "")
  }

  expect reply.status() < 300
  reply
}

test "requests that are waiting for a turn are refused once their sender is cut off" {
  how = each(Cutoff.all)
  (method, rest, body) = each(
    ("GET", "/responses", ""),
    ("GET", "/revisions", ""),
    ("GET", "/summary", ""),
    ("POST", "/edits/preview", edit_request(drop_food, 1)),
  )

  with_server(() => {
    author = create_survey()
    author.add_response("commute=bus")
    ann = author.invite("ann", "author")
    began = Clock.monotonic()
    expect ann.client.call(method, ann.path + rest, body).status() == 200
    one_call = Clock.monotonic() - began
    ends = tasks.map_index(40, i => {
      if i > 0 {
        return (ann.client.call(method, ann.path + rest, body).status(), Clock.monotonic())
      }

      wait(one_call * 2)
      (author.cut_off(ann, how).status(), Clock.monotonic())
    })

    // Only the three that had a turn can still end well.
    late = ends.filter(((_, at)) => at > ends[0].1).map(((status, _)) => status)
    expect late.count(status => status is not (401 | 404)) <= 3

    // A removal waits behind the previews.
    if method == "GET" or how == :new_token { expect late.size > 10 }
  })
}

test "results that are being read end for someone who's cut off, and for nobody else" {
  (how, route) = (each(Cutoff.all), each("/summary", "/export"))
  with_server(() => {
    author = survey_of_many_batches()
    readers = [author.invite("ann", "analyst"), author.invite("bo", "analyst")]
    began = Clock.monotonic()
    whole = author.get(route).body
    delay = (Clock.monotonic() - began) * each(1..=3) / 5
    replies = tasks.map_index(3, i => {
      if readers.get(i) is some(reader) { return reader.get(route) }
      wait(delay)
      author.cut_off(readers[0], how)
    })

    expect replies[0].end is not :status(200)
    expect replies[1].status() == 200 and replies[1].body == whole
  })
}
