// These tests run the real server beside an empty database, on a simulated network and clock.

import json
import random
import tasks
import server/db { Schema }
import server/scenarios { Reply, TestClient, anonymous, as_user, wait }
import server/test_db
import ./core/actions
import ./core/edits { Edit }
import ./core/ledger { Ledger }
import ./core/model { Item, Model, Sheet, people }
import ./core/question { Choice, Slug }
import ./core/samples { choice_removal, new_conditions, slug, staff_survey }
import ./stories {
  drop_commute, drop_food, drop_lunch, drop_parking, edits_with_words, merge_transit,
  parking_for_bikes, perks_survey, perks_with, survey_of_many_batches, teams_story, teams_survey,
}
import ./submitted
import ./visits {
  Person, Visit, add_person, admin, admin_token, column, create_survey, edit_request, entries,
  exported,
}

with scenarios

// Starts the real server beside an empty database, on a simulated network and clock.
pub fn with_server(scene: fn()) {
  test_db.run(main, database.Migrations.steps, settings: ["ADMIN_TOKEN={admin_token}"], scene)
}

// ## Text that can't be stored

test "a NUL in a new survey or a text answer is refused with its field" {
  with_server(() => {
    (author, ann) = perks_with("perks=gym often=rarely why:Far")
    created = author.client.post("/surveys", perks_survey.replace("How often?", `How\u0000often?`))
    expect created.status() == 400 and created.text_at("field").starts_with("questions[1]")

    said = ann.say("why", "Too\0far")
    expect said.status() == 400 and said.text_at("field") == "text"
    expect ann.get("/response").text_at("answers.2.text") == "Far"
  })
}

// Returns the body with a NUL in each of its strings in turn, beside the member or the item of a
// list that has it, such as "title" or "questions[3]". The strings have no brackets or quotes.
fn with_each_nul(body: Str) -> List<(Text, Text)> {
  var spoiled = List<(Text, Text)>(), member = "", depth = 0, item = 0
  parts = body.split('"').list()
  for at, part in parts {
    if at % 2 == 0 {
      for byte in part.bytes {
        if byte is '{' | '[' { depth += 1 } else if byte is '}' | ']' { depth -= 1 }
        if byte == ',' and depth == 2 { item += 1 }
      }
    } else if not parts[at + 1].starts_with(":") {
      sent = parts[..at + 1].join(`"`) + `\u0000"` + parts[at + 1..].join(`"`)
      spoiled.push((sent, if depth == 1 { copy member } else { "{member}[{item}]" }))
    } else if depth == 1 {
      (member, item) = (copy part, 0)
    }
  }

  spoiled
}

test "a NUL in any string of any request gets a 400 that says where it is" {
  with_server(() => {
    author = create_survey()
    (ann, path) = (author.invite("ann"), author.path)
    changes = edit_request(edits_with_words.join(",").replace("WORDS", `"Words"`), 1)
    for (client, method, route, body) in [
      (admin(), "POST", "/accounts", `{"name":"Bo"}`),
      (author.client, "POST", "/surveys", staff_survey),
      (author.client, "PUT", "{path}/members/{ann.id}", `{"role":"analyst"}`),
      (ann.client, "PUT", "{path}/response/answers/wishes", `{"revision":1,"text":"Soup"}`),
      (ann.client, "PUT", "{path}/response/answers/meals", `{"revision":1,"choices":["lunch"]}`),
      (author.client, "POST", "{path}/edits/preview", changes),
      (author.client, "POST", "{path}/edits", changes),
    ] {
      for (sent, field) in with_each_nul(body) {
        reply = client.call(method, route, sent)
        expect reply.status() == 400 and reply.text_at("field").starts_with(field)
      }

      // Words that only spell out the escape are fine.
      spelled = ["Bo", "Soup", "Words", "Can you park?"]
      var sent: Text = body
      for words in spelled { sent = sent.replace(words, `\\u0000`) }
      expect client.call(method, route, sent).status() < 300
    }
  })
}

// ## Filters

// Returns the author of a survey with one response from sales, and then one from ops.
fn sales_and_ops() -> Visit {
  author = create_survey(body: teams_survey)
  for team in ["sales", "ops"] { author.add_response("team={team}") }
  author
}

fn is_refused_for(reply: Reply, fields: [Str]) -> Bool {
  reply.status() == 400 and fields.has(reply.text_at("field"))
}

test "a misnamed filter is refused, and doesn't give everyone's results" {
  with_server(() => {
    author = sales_and_ops()
    for route in ["/summary", "/export"] {
      expect is_refused_for(author.get("{route}?team=sales"), ["team"])
      expect is_refused_for(author.get("{route}?Question=team&Choice=sales"), [
        "Question", "Choice",
      ])
      expect is_refused_for(author.get("{route}?question=team&choice=sales&x=1"), ["x"])
    }

    expect is_refused_for(author.get("/summary?limit=1"), ["limit"])
    expect is_refused_for(author.get("/responses?question=team&choice=sales"), [
      "question", "choice",
    ])
  })
}

// Returns how many responses are in the reply from one of the routes of results.
fn count_responses(route: Str, reply: Reply) -> Int {
  match route {
    "/summary" => reply.int_at("responses")
    "/export" => exported(reply).count(line => line.contains(",team,"))
    else => reply.int_at("items.size")
  }
}

// Returns a name as it might be typed, which is often right.
fn draw_spelling(edit rng: random.Rng, name: Str) -> Text {
  slips = [
    name.upper_ascii(),
    copy name[1..],
    "{name}s",
    "{name}[]",
    "{name} ",
    "?{name}",
    "{name}\0",
    "é{name}",
    "filter.{name}",
    "team",
    name.repeat(40),
  ]

  if rng.below(3) > 0 { name } else { slips[rng.below(slips.size)] }
}

test "however a query is spelled, results are narrowed as it asks, or it's refused" {
  (route, taken) = each(
    ("/summary", "question choice"),
    ("/export", "question choice after limit"),
    ("/responses", "after limit"),
  )

  with_server(() => {
    author = sales_and_ops()
    first = if route == "/export" { "1" } else { author.get("/responses?limit=1").text_at("next") }

    // Each of these would leave one of the two responses.
    narrowings: List<List<(Str, Str)>> = [
      [("question", "team"), ("choice", "ops")],
      [("after", first)],
      [("limit", "1")],
    ]
    var rng = random.new(1), accepted = 0
    for _ in 0..150 {
      var sent = List<Text>(), unknown = List<Text>()
      for (name, value) in narrowings.filter(_ => rng.below(2) == 0).flat_map(pairs => copy pairs) {
        spelled = draw_spelling(edit rng, name)
        if not taken.words().has(spelled) { unknown.push(spelled) }

        // Any byte of a name may be escaped.
        escaped = spelled.bytes.map(byte => {
          if byte.is_letter() and rng.below(9) > 0 { "{Char(byte)}" } else { "%{Int(byte).hex(2)}" }
        })

        sent.push("{escaped.join("")}={value}")
      }

      reply = author.get("{route}?{sent.join("&")}")
      if unknown.is_empty() {
        expect count_responses(route, reply) == if sent.is_empty() { 2 } else { 1 }
        if not sent.is_empty() { accepted += 1 }
      } else {
        expect reply.status() == 400 and unknown.has(reply.text_at("field"))
      }
    }

    expect accepted > 0
  })
}

test "an unknown parameter is named even if it's blank or others are wrong, but not to a stranger" {
  with_server(() => {
    (author, route) = (sales_and_ops(), each("/summary", "/export", "/responses"))
    invalid = if route == "/summary" { "question=Team" } else { "limit=x" }
    for query in ["x", "x=", "&x=1&x=2", "{invalid}&x=1"] {
      expect is_refused_for(author.get("{route}?{query}"), ["x"])
    }

    expect author.get("{route}?=sales").status() == 400
    expect author.invite("ann").get("{route}?x=1").status() == 403
    expect add_person("stranger").client.get("{author.path}{route}?x=1").status() == 404
  })
}

test "the results take their own parameters, and other routes ignore any" {
  with_server(() => {
    author = sales_and_ops()
    expect author.get("/summary").int_at("responses") == 2
    expect author.get("/summary?question=team&choice=sales").int_at("responses") == 1
    expect exported(author.get("/export?question=team&choice=sales&after=0&limit=1")) == [
      "1,team,1,answered,1,Team?,sales,Sales,sales,",
      "1,commute,1,passed,,,,,,",
      "1,parking,1,skipped,,,,,,",
      "1,boss,1,passed,,,,,,",
    ]

    first = author.get("/responses?limit=1")
    expect column(first, "items", "number") == "1"
    expect column(author.get("/responses?after={first.text_at("next")}"), "items", "number") == "2"
    for rest in ["", "/response", "/responses/1", "/revisions", "/members"] {
      expect author.get("{rest}?team=sales").body == author.get(rest).body
    }
  })
}

// ## Asking those who didn't pick a choice

const driving_survey: Str = `
  {
    "title": "Driving",
    "sections": [{"id": "work", "title": "At work"}],
    "questions": [
      {"id": "commute", "section": "work", "prompt": "Commute?", "kind": "multiple",
       "choices": [{"id": "car", "label": "Car"}, {"id": "bus", "label": "Bus"},
                   {"id": "bike", "label": "Bike"}]},
      {"id": "why_not", "section": "work", "prompt": "Why don't you drive?", "kind": "text",
       "required": true,
       "show_if": [{"question": "commute", "none_of": ["car"]}]},
      {"id": "fare", "section": "work", "prompt": "Fare?", "kind": "single",
       "choices": [{"id": "fair", "label": "Fair"}, {"id": "high", "label": "High"}],
       "show_if": [{"question": "commute", "any_of": ["bus"]},
                   {"question": "commute", "none_of": ["bike"]}]}
    ]
  }
  `

const not_by_car: Str = `{"question":"commute","none_of":["car"]}`

const add_walk: Str =
  `{"op":"add_choice","question":"commute","choice":{"id":"walk","label":"Walk"}}`

test "a question behind a none_of is asked of those whose answer has none of its choices" {
  with_server(() => {
    author = create_survey(body: driving_survey)
    expect author.get().json_at("questions.1.show_if") == "[{not_by_car}]"
    expect author.get().json_at("questions.2.show_if")
      == `[{"question":"commute","any_of":["bus"]},{"question":"commute","none_of":["bike"]}]`

    ann = author.invite("ann")
    expect ann.asked() == "commute"
    early = ann.say("why_not", "No car")
    expect early.status() == 409 and early.text_at("code") == "skipped"
    for (picks, asked) in [
      ("car", "commute"),
      ("car,bus", "commute fare"),
      ("bus,bike", "commute why_not"),
      ("bus", "commute why_not fare"),
    ] {
      expect ann.pick("commute", picks).status() == 204 and ann.asked() == asked
    }

    ann.fill_in("why_not:Cost fare=fair commute=car,bus")
    expect ann.answered() == "fare commute" and ann.get("/response").json_at("lost") == "[]"
    expect ann.submit().int_at("number") == 1
  })
}

test "those who don't meet a none_of count as skipped, whatever is edited later" {
  with_server(() => {
    author = create_survey(body: driving_survey)
    author.add_response("commute=bus why_not:Cost fare=fair commute=car,bus")
    (bo, cy, di) = (author.invite("bo"), author.invite("cy"), author.invite("di"))
    expect bo.pick("commute", "bike").status() == 204 and bo.submit().status() == 422
    expect bo.say("why_not", "Fitness").status() == 204 and bo.submit().int_at("number") == 2

    cy.fill_in("commute=bike why_not:Near")
    expect cy.withdraw("commute").status() == 204
    expect cy.answered() == "" and cy.submit().int_at("number") == 3
    expect entries(author.get("/summary"))[1] == "why_not@1 1,0,2,0"
    lines = exported(author.get("/export"))
    expect lines.has("1,why_not,1,skipped,,,,,,") and lines.has("3,why_not,1,skipped,,,,,,")

    // A choice that's added later meets it.
    expect author.change(add_walk).json_at("verdicts")
      == `[{"class":"new_version","questions":["commute"]}]`
    expect di.pick("commute", "walk", 2).status() == 204 and di.asked() == "commute why_not"
    expect di.say("why_not", "Near", 2).status() == 204

    made = author.change(new_conditions("why_not", not_by_car.replace("none_of", "any_of")), 2)
    expect made.json_at("verdicts") == `[{"class":"new_version","questions":["why_not"]}]`
    expect di.get("/response").json_at("lost") == `[{"question":"why_not","reason":"unreachable"}]`
    expect entries(author.get("/summary"))[1] == "why_not@1 1,0,2,0"

    for (condition, status) in [
      (`{"question":"commute","any_of":["bus"],"none_of":["bike"]}`, 400),
      (`{"question":"commute"}`, 400),
      (`{"question":"commute","none_of":[]}`, 422),
    ] {
      expect author.change(new_conditions("fare", condition), 3).status() == status
    }

    expect author.get().int_at("revision") == 3
  })
}

test "removing a choice can't take the answers behind a none_of, whatever anyone picked" {
  with_server(() => {
    author = create_survey(body: driving_survey)
    expect author.change(add_walk).status() == 200
    ann = author.invite("ann")
    expect ann.pick("commute", each("walk", "bike"), 2).status() == 204
    expect ann.say("why_not", "Near", 2).status() == 204

    before = ann.get("/response").body
    refused = author.change(choice_removal("commute", "walk"), 2)
    expect ann.get("/response").body == before
    expect refused.status() == 422 and refused.text_at("verdicts.0.code") == "broken_condition"
    expect refused.text_at("verdicts.0.message") == way_round
  })
}

const way_round: Str = "why_not depends on commute through none_of alone, so removing a choice could cost its answers. To remove it anyway, clear the condition, remove the choice and set the condition again, in one request"

test "the refusal to remove a choice gives the way round, unless a condition lists the choice" {
  with_server(() => {
    author = create_survey(body: `
      {"title": "Driving", "sections": [{"id": "work", "title": "At work"}],
       "questions": [
         {"id": "commute", "section": "work", "prompt": "Commute?", "kind": "multiple",
          "choices": [{"id": "car", "label": "Car"}, {"id": "bus", "label": "Bus"},
                      {"id": "walk", "label": "Walk"}]},
         {"id": "why_not", "section": "work", "prompt": "Why don't you drive?", "kind": "text",
          "show_if": [{"question": "commute", "none_of": ["car"]}]}]}
      `)
    for (choice, message) in [
      ("car", "why_not depends on commute having the choice car"),
      ("walk", way_round),
    ] {
      refused = author.change(choice_removal("commute", choice))
      expect refused.status() == 422 and refused.text_at("verdicts.0.code") == "broken_condition"
      expect refused.text_at("verdicts.0.message") == message
    }

    changes = [
      new_conditions("why_not", ""),
      choice_removal("commute", "walk"),
      new_conditions("why_not", not_by_car),
    ]

    expect author.change(changes.join(",")).json_at("impact.at_risk") == `["commute","why_not"]`
  })
}

test "an author who sets a none_of again around a choice's removal is warned of what it costs" {
  with_server(() => {
    author = create_survey(body: driving_survey)
    expect author.change(add_walk).status() == 200
    (ann, bo) = (author.invite("ann"), author.invite("bo"))
    for (member, picks) in [(ann, "walk"), (bo, "walk,bike")] {
      expect member.pick("commute", picks, 2).status() == 204
      expect member.say("why_not", "Near", 2).status() == 204
    }

    changes = [
      new_conditions("why_not", ""),
      choice_removal("commute", "walk"),
      new_conditions("why_not", not_by_car),
    ]

    expect author.change(changes.join(","), 2).json_at("impact.at_risk") == `["commute","why_not"]`
    expect ann.asked() == "commute" and bo.answered() == "commute why_not"
    expect column(ann.get("/response"), "lost", "reason") == "replaced unreachable"
  })
}

// Returns the replies to a new survey, an `add_question` and a `set_conditions` that have these.
fn sent_everywhere(conditions: Str) -> List<Reply> {
  author = create_survey(body: driving_survey)
  added = `
    {"op":"add_question","question":{"id":"more","section":"work","prompt":"More?","kind":"text",
     "show_if":[CONDITIONS]}}
    `
  body = driving_survey.replace(`{"question": "commute", "none_of": ["car"]}`, conditions)
  [
    author.client.post("/surveys", body),
    author.change(added.replace("CONDITIONS", conditions)),
    author.change(new_conditions("fare", conditions), author.get().int_at("revision")),
  ]
}

test "wherever a condition goes, it has just one of the two lists, and that isn't empty" {
  with_server(() => {
    for lists in [
      `,"any_of":["bus"],"none_of":["car"]`,
      `,"any_of":[],"none_of":["car"]`,
      `,"any_of":null,"none_of":["car"]`,
      `,"any_of":["bus"],"none_of":null`,
      `,"none_of":null`,
      `,"none_of":["car\u0000"]`,
      "",
    ] {
      for reply in sent_everywhere(`{"question":"commute"LISTS}`.replace("LISTS", lists)) {
        expect reply.status() == 400 and reply.text_at("field").contains("show_if[0]")
      }
    }

    empty = sent_everywhere(`{"question":"commute","none_of":[]}`)
    expect empty.all(reply => reply.status() == 422 and reply.contains("broken_condition"))
    expect empty.map(reply => copy reply.body)
      == sent_everywhere(`{"question":"commute","any_of":[]}`).map(reply => copy reply.body)
  })
}

test "both sorts of condition share the limit of 10" {
  with_server(() => {
    ten = List.filled_by(5, _ => not_by_car + `,{"question":"commute","any_of":["bus"]}`).join(",")
    expect sent_everywhere(ten).map(reply => reply.status()) == [201, 200, 200]
    expect sent_everywhere("{ten},{not_by_car}").all(reply => reply.status() == 400)
  })
}

// ## Against the model

fn Visit.answer(self, item: Item, picked: List<Slug>?, revision: Int) -> Reply {
  id = item.asked.id
  ids = picked else return @withdraw(id)
  if ids.is_empty() { @say(id, "Words", revision) } else { @pick(id, ids.join(","), revision) }
}

// Expects a reply to list the sheet's answers, each in the wording that it was given to.
fn expect_answers(reply: Reply, sheet: Sheet) {
  expect column(reply, "answers", "question") == sheet.answers.keys().join(" ")
  for at, given in sheet.answers.values() {
    picked = given.shown.asked.choices.filter(choice => given.picked.has(choice.id))
    expect reply.int_at("answers.{at}.version") == given.shown.version
    expect reply.json_at("answers.{at}.wording") == json.encode(given.shown.wording())
    expect reply.json_at("answers.{at}.picked") == json.encode(picked)
  }
}

fn Visit.expect_response(self, model: Model, sheet: Sheet) {
  shown = @get("/response")
  expect_answers(shown, sheet)
  if sheet.is_submitted {
    return expect_answers(@get("/responses/{shown.int_at("submitted.number")}"), sheet)
  }

  path = model.path(sheet).map(item => item.asked.id)
  expect column(shown, "questions", "id") == path.join(" ")
  for at, id in path {
    given = sheet.answers.get(id) else continue
    expect shown.json_at("questions.{at}.selected") == json.encode(Set.of(given.means).keys())
  }

  lost = sheet.notices.map((id, reason) => (copy id, reason)).sorted_by(notice => notice.0[..])
  expect column(shown, "lost", "question") == lost.map(notice => notice.0).join(" ")
  expect column(shown, "lost", "reason") == lost.map(notice => notice.1.name).join(" ")
}

// Previews the edits and then sends them. Returns whether they were made.
fn Visit.expect_report(self, edit model: Model, changes: [Edit], revision: Int) -> Bool {
  sent = changes.map(change => json.encode(change)).join(",")
  (previewed, made) = (@preview(sent, revision), @change(sent, revision))
  var next = copy model, classes = List<Str>()
  for change in changes {
    classes.push(match next.apply(change) {
      none => "impossible"
      some(changed) => if changed.is_empty() { "harmless" } else { "new_version" }
    })
  }

  expect column(made, "verdicts", "class") == classes.join(" ")
  verdicts = made.json_at("verdicts")
  if classes.has("impossible") {
    expect made.status() == 422 and previewed.body == "\{\"verdicts\":{verdicts}\}"
    return false
  }

  // These are the whole replies, so there's nothing else in them about anyone's answers.
  (count, at_risk) = (model.sheets.count(sheet => not sheet.is_submitted), model.at_risk(changes))
  impact = json.object().put("unfinished", count).put("at_risk", at_risk).finish()
  report = "\"verdicts\":{verdicts},\"impact\":{impact}"
  expect previewed.body == "\{{report}\}"
    and made.body == "\{\"revision\":{revision + 1},{report}\}"

  model = next
  for person in 0..people {
    expect model.fit(person).all(loss => at_risk.has(loss.question))
  }

  true
}

test "after any answers, edits and submissions, the server matches the model" {
  set_time_limit(5m)
  seed = each(0..6)
  with_server(() => {
    author = create_survey()
    members = List.filled_by(people, i => author.invite("member-{i}", "analyst"))
    var model = Model(), rng = random.new(u64(seed)), revision = 1

    // A response is only counted once it has been begun.
    for person, member in members {
      expect model.answer(person, model.items[4], some([]))
      expect member.say("wishes", "Words").status() == 204
    }

    for step in 0..80 {
      // One response is submitted halfway, and has to stay as it is from then on.
      is_finishing = step >= 40 and not model.sheets[0].is_submitted
      match if is_finishing { actions.finish(model, 0) } else { actions.draw(edit rng, model) } {
        :answer(person, item, picked) => {
          refusal = if picked is none and not model.sheets[person].is_submitted { 404 } else { 409 }
          expect members[person].answer(item, picked, revision).status()
            == if model.answer(person, item, picked) { 204 } else { refusal }
        }
        :submit(person) => {
          refusal = if model.sheets[person].is_submitted { 409 } else { 422 }
          expect members[person].submit(revision).status()
            == if model.submit(person) { 200 } else { refusal }
        }
        :request(changes) => if author.expect_report(edit model, changes, revision) {
          revision += 1
        }
      }

      for person, member in members { member.expect_response(model, model.sheets[person]) }
    }

    expect model.sheets[0].is_submitted
  })
}

fn Visit.expect_results(self, ledger: Ledger, query: Str = "") {
  shown = @get("/summary?{query}")
  expect shown.int_at("responses") == ledger.filed.size
  expect shown.json_at("questions") == json.encode(ledger.entries())
  expect exported(@get("/export?{query}")) == ledger.lines()
}

// Submits the person's response, and gives their place to someone new.
fn Visit.hand_in(self, edit model: Model, edit ledger: Ledger, person: Int, revision: Int) {
  while actions.finish(model, person) is :answer(_, item, picked) {
    expect model.answer(person, item, picked) and @answer(item, picked, revision).status() == 204
  }

  expect @submit(revision).status() == 200
  ledger.file(model, model.sheets[person])
  model.sheets[person] = Sheet {}
}

test "after any answers, edits and submissions, the summary and the export match the model" {
  set_time_limit(5m)
  seed = each(0..6)
  with_server(() => {
    author = create_survey()
    var members = List.filled_by(people, _ => author.invite("member"))
    var model = Model(), ledger = Ledger {}, rng = random.new(u64(seed)), revision = 1
    ledger.publish(model, [])

    // This goes on into a second batch of responses.
    while ledger.filed.size <= submitted.batch_size + 1 {
      for _ in 0..rng.below(20) {
        match actions.draw(edit rng, model) {
          :answer(person, item, picked) => if model.answer(person, item, picked) {
            expect members[person].answer(item, picked, revision).status() == 204
          }
          :submit(_) => {}
          :request(changes) => {
            sent = changes.map(change => json.encode(change)).join(",")
            if author.change(sent, revision).status() == 422 { continue }
            ledger.publish(model, changes)
            for change in changes { _ = model.apply(change) }
            for person in 0..people { _ = model.fit(person) }
            revision += 1
          }
        }
      }

      // The last few revisions have no submission yet.
      author.expect_results(ledger)
      if rng.choice(ledger.live) is some(at) {
        record = ledger.records[at]
        if rng.choice(record.item.choice_ids() + record.removed()) is some(choice) {
          query = "question={record.item.asked.id}&choice={choice}"
          author.expect_results(ledger.only(at, choice), query)
        }
      }

      person = rng.below(people)
      members[person].hand_in(edit model, edit ledger, person, revision)
      members[person] = author.invite("member")
    }
  })
}

// ## Races and failures

test "requests that are slow to arrive don't keep respondents out" {
  (method, rest, body) = each(
    ("POST", "/edits", edit_request(drop_food, 1)),
    ("POST", "/edits/preview", edit_request(drop_food, 1)),
    ("PUT", "/response/answers/wishes", `{"revision":1,"text":"Soup"}`),
    ("DELETE", "/response/answers/commute", ""),
    ("POST", "/response/submit", `{"revision":1}`),
    ("PUT", "/members/3", `{"role":"analyst"}`),
    ("DELETE", "/members/3", ""),
  )

  padded = body.pad_end(each(1000, 100_000, revisions.max_bytes))
  with_server(() => {
    author = create_survey()
    ann = author.invite("ann")
    expect author.invite("spare").id == 3 and author.pick("commute", "bus").status() == 204
    slow = author.client.with_slow_body(40s)
    statuses = tasks.map_index(6, i => {
      if i > 0 {
        return slow.call(method, author.path + rest, padded).status()
      }

      wait(5s)
      ann.pick("commute", "bus").status()
    })

    expect statuses[0] == 204 and statuses[1..].any(status => status < 300)
  })
}

test "reads that are slow to arrive don't keep other analysts out" {
  with_server(() => {
    (author, rest) = (create_survey(), each("/responses", "/revisions", "/summary", "/export"))
    slow = author.client.with_slow_body(40s)
    statuses = tasks.map_index(6, i => {
      if i > 0 {
        return slow.call("GET", author.path + rest, " ".repeat(100_000)).status()
      }

      wait(5s)
      author.get(rest).status()
    })

    expect statuses[0] == 200
  })
}

test "edits that are slow to arrive don't keep respondents out" {
  with_server(() => {
    author = create_survey()
    ann = author.invite("ann")
    slow = Visit { ..copy author, client: author.client.with_slow_body(40s) }
    statuses = tasks.map_index(4, i => {
      if i > 0 { return slow.change(drop_food.pad_end(100_000)).status() }
      wait(5s)
      ann.pick("commute", "bus").status()
    })

    expect statuses[0] == 204 and statuses[1..].sorted() == [200, 409, 409]
  })
}
