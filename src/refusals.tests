import random
import server/scenarios { Reply }
import ./core/samples { staff_survey }
import ./main { with_server }
import ./stories { edits_with_words, teams_survey }
import ./visits { Visit, add_person, admin, column, create_survey, edit_request, exported }

with scenarios

// ## Query parameters that a route doesn't take

// Returns the author of a survey with one response from sales, and then one from ops.
fn sales_and_ops() -> Visit {
  author = create_survey(body: teams_survey)
  for team in ["sales", "ops"] { author.add_response("team={team}") }
  author
}

fn is_refused_for(reply: Reply, fields: [Str]) -> Bool {
  reply.status() == 400 and fields.has(reply.text_at("field"))
}

test "a misnamed filter is refused, and doesn't give everyone's results" {
  with_server(() => {
    author = sales_and_ops()
    for route in ["/summary", "/export"] {
      expect is_refused_for(author.get("{route}?team=sales"), ["team"])
      expect is_refused_for(author.get("{route}?Question=team&Choice=sales"), [
        "Question", "Choice",
      ])
      expect is_refused_for(author.get("{route}?question=team&choice=sales&x=1"), ["x"])
    }

    expect is_refused_for(author.get("/summary?limit=1"), ["limit"])
    expect is_refused_for(author.get("/responses?question=team&choice=sales"), [
      "question", "choice",
    ])
  })
}

// Returns how many responses are in the reply from one of the routes of results.
fn count_responses(route: Str, reply: Reply) -> Int {
  match route {
    "/summary" => reply.int_at("responses")
    "/export" => exported(reply).count(line => line.contains(",team,"))
    else => reply.int_at("items.size")
  }
}

// Returns a name as it might be typed, which is often right.
fn draw_spelling(edit rng: random.Rng, name: Str) -> Text {
  slips = [
    name.upper_ascii(),
    copy name[1..],
    "{name}s",
    "{name}[]",
    "{name} ",
    "?{name}",
    "{name}\0",
    "é{name}",
    "filter.{name}",
    "team",
    name.repeat(40),
  ]

  if rng.below(3) > 0 { name } else { slips[rng.below(slips.size)] }
}

test "however a query is spelled, results are narrowed as it asks, or it's refused" {
  (route, taken) = each(
    ("/summary", "question choice"),
    ("/export", "question choice after limit"),
    ("/responses", "after limit"),
  )

  with_server(() => {
    author = sales_and_ops()
    first = if route == "/export" { "1" } else { author.get("/responses?limit=1").text_at("next") }

    // Each of these would leave one of the two responses.
    narrowings: List<List<(Str, Str)>> = [
      [("question", "team"), ("choice", "ops")],
      [("after", first)],
      [("limit", "1")],
    ]
    var rng = random.new(1), accepted = 0
    for _ in 0..150 {
      var sent = List<Text>(), unknown = List<Text>()
      for (name, value) in narrowings.filter(_ => rng.below(2) == 0).flat_map(pairs => copy pairs) {
        spelled = draw_spelling(edit rng, name)
        if not taken.words().has(spelled) { unknown.push(spelled) }

        // Any byte of a name may be escaped.
        escaped = spelled.bytes.map(byte => {
          if byte.is_letter() and rng.below(9) > 0 { "{Char(byte)}" } else { "%{Int(byte).hex(2)}" }
        })

        sent.push("{escaped.join("")}={value}")
      }

      reply = author.get("{route}?{sent.join("&")}")
      if unknown.is_empty() {
        expect count_responses(route, reply) == if sent.is_empty() { 2 } else { 1 }
        if not sent.is_empty() { accepted += 1 }
      } else {
        expect reply.status() == 400 and unknown.has(reply.text_at("field"))
      }
    }

    expect accepted > 0
  })
}

test "an unknown parameter is named even if it's blank or others are wrong, but not to a stranger" {
  with_server(() => {
    (author, route) = (sales_and_ops(), each("/summary", "/export", "/responses"))
    invalid = if route == "/summary" { "question=Team" } else { "limit=x" }
    for query in ["x", "x=", "&x=1&x=2", "{invalid}&x=1"] {
      expect is_refused_for(author.get("{route}?{query}"), ["x"])
    }

    expect author.get("{route}?=sales").status() == 400
    expect author.invite("ann").get("{route}?x=1").status() == 403
    expect add_person("stranger").client.get("{author.path}{route}?x=1").status() == 404
  })
}

test "the results take their own parameters, and other routes ignore any" {
  with_server(() => {
    author = sales_and_ops()
    expect author.get("/summary").int_at("responses") == 2
    expect author.get("/summary?question=team&choice=sales").int_at("responses") == 1
    expect exported(author.get("/export?question=team&choice=sales&after=0&limit=1")) == [
      "1,team,1,answered,1,Team?,sales,Sales,sales,",
      "1,commute,1,passed,,,,,,",
      "1,parking,1,skipped,,,,,,",
      "1,boss,1,passed,,,,,,",
    ]

    first = author.get("/responses?limit=1")
    expect column(first, "items", "number") == "1"
    expect column(author.get("/responses?after={first.text_at("next")}"), "items", "number") == "2"
    for rest in ["", "/response", "/responses/1", "/revisions", "/members"] {
      expect author.get("{rest}?team=sales").body == author.get(rest).body
    }
  })
}

// ## Text that can't be stored

// Returns the body with a NUL in each of its strings in turn, beside the member or the item of a
// list that has it, such as "title" or "questions[3]". The strings have no brackets or quotes.
fn with_each_nul(body: Str) -> List<(Text, Text)> {
  var spoiled = List<(Text, Text)>(), member = "", depth = 0, item = 0
  parts = body.split('"').list()
  for at, part in parts {
    if at % 2 == 0 {
      for byte in part.bytes {
        if byte is '{' | '[' { depth += 1 } else if byte is '}' | ']' { depth -= 1 }
        if byte == ',' and depth == 2 { item += 1 }
      }
    } else if not parts[at + 1].starts_with(":") {
      sent = parts[..at + 1].join(`"`) + `\u0000"` + parts[at + 1..].join(`"`)
      spoiled.push((sent, if depth == 1 { copy member } else { "{member}[{item}]" }))
    } else if depth == 1 {
      (member, item) = (copy part, 0)
    }
  }

  spoiled
}

test "a NUL in any string of any request gets a 400 that says where it is" {
  with_server(() => {
    author = create_survey()
    (ann, path) = (author.invite("ann"), author.path)
    ann.fill_in("wishes:Tea")
    changes = edit_request(edits_with_words.join(",").replace("WORDS", `"Words"`), 1)
    for (client, method, route, body) in [
      (admin(), "POST", "/accounts", `{"name":"Bo"}`),
      (author.client, "POST", "/surveys", staff_survey),
      (author.client, "PUT", "{path}/members/{ann.id}", `{"role":"analyst"}`),
      (ann.client, "PUT", "{path}/response/answers/wishes", `{"revision":1,"text":"Soup"}`),
      (ann.client, "PUT", "{path}/response/answers/meals", `{"revision":1,"choices":["lunch"]}`),
      (author.client, "POST", "{path}/edits/preview", changes),
      (author.client, "POST", "{path}/edits", changes),
    ] {
      before = ann.get("/response").body
      for (sent, field) in with_each_nul(body) {
        reply = client.call(method, route, sent)
        expect reply.status() == 400 and reply.text_at("field").starts_with(field)

        // Only an item of a list has parts that could be named.
        if not field.ends_with("]") { expect reply.text_at("field") == field }
      }

      expect ann.get("/response").body == before

      // Words that only spell out the escape are fine.
      spelled = ["Bo", "Soup", "Words", "Can you park?"]
      var sent: Text = body
      for words in spelled { sent = sent.replace(words, `\\u0000`) }
      expect client.call(method, route, sent).status() < 300
    }
  })
}
