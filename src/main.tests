// These tests run the real server beside an empty database, on a simulated network and clock.

import json
import random
import tasks
import server/db { Schema }
import server/scenarios { Reply, TestClient, anonymous, as_user, wait }
import server/test_db
import ./core/actions
import ./core/edits { Edit }
import ./core/ledger { Ledger }
import ./core/model { Item, Model, Sheet, people }
import ./core/question { Choice, Slug }
import ./core/samples { choice_removal, new_conditions, slug, staff_survey }
import ./submitted
import ./visits {
  Person, Visit, add_person, admin, admin_token, column, create_survey, edit_request, entries,
  exported,
}

with scenarios

// Starts the real server beside an empty database, on a simulated network and clock.
pub fn with_server(scene: fn()) {
  test_db.run(main, database.Migrations.steps, settings: ["ADMIN_TOKEN={admin_token}"], scene)
}

// ## Asking those who didn't pick a choice

const driving_survey: Str = `
  {
    "title": "Driving",
    "sections": [{"id": "work", "title": "At work"}],
    "questions": [
      {"id": "commute", "section": "work", "prompt": "Commute?", "kind": "multiple",
       "choices": [{"id": "car", "label": "Car"}, {"id": "bus", "label": "Bus"},
                   {"id": "bike", "label": "Bike"}]},
      {"id": "why_not", "section": "work", "prompt": "Why don't you drive?", "kind": "text",
       "required": true,
       "show_if": [{"question": "commute", "none_of": ["car"]}]},
      {"id": "fare", "section": "work", "prompt": "Fare?", "kind": "single",
       "choices": [{"id": "fair", "label": "Fair"}, {"id": "high", "label": "High"}],
       "show_if": [{"question": "commute", "any_of": ["bus"]},
                   {"question": "commute", "none_of": ["bike"]}]}
    ]
  }
  `

const not_by_car: Str = `{"question":"commute","none_of":["car"]}`

const add_walk: Str =
  `{"op":"add_choice","question":"commute","choice":{"id":"walk","label":"Walk"}}`

test "a question behind a none_of is asked of those whose answer has none of its choices" {
  with_server(() => {
    author = create_survey(body: driving_survey)
    expect author.get().json_at("questions.1.show_if") == "[{not_by_car}]"
    expect author.get().json_at("questions.2.show_if")
      == `[{"question":"commute","any_of":["bus"]},{"question":"commute","none_of":["bike"]}]`

    ann = author.invite("ann")
    expect ann.asked() == "commute"
    early = ann.say("why_not", "No car")
    expect early.status() == 409 and early.text_at("code") == "skipped"
    for (picks, asked) in [
      ("car", "commute"),
      ("car,bus", "commute fare"),
      ("bus,bike", "commute why_not"),
      ("bus", "commute why_not fare"),
    ] {
      expect ann.pick("commute", picks).status() == 204 and ann.asked() == asked
    }

    ann.fill_in("why_not:Cost fare=fair commute=car,bus")
    expect ann.answered() == "fare commute" and ann.get("/response").json_at("lost") == "[]"
    expect ann.submit().int_at("number") == 1
  })
}

test "those who don't meet a none_of count as skipped, whatever is edited later" {
  with_server(() => {
    author = create_survey(body: driving_survey)
    author.add_response("commute=bus why_not:Cost fare=fair commute=car,bus")
    (bo, cy, di) = (author.invite("bo"), author.invite("cy"), author.invite("di"))
    expect bo.pick("commute", "bike").status() == 204 and bo.submit().status() == 422
    expect bo.say("why_not", "Fitness").status() == 204 and bo.submit().int_at("number") == 2

    cy.fill_in("commute=bike why_not:Near")
    expect cy.withdraw("commute").status() == 204
    expect cy.answered() == "" and cy.submit().int_at("number") == 3
    expect entries(author.get("/summary"))[1] == "why_not@1 1,0,2,0"
    lines = exported(author.get("/export"))
    expect lines.has("1,why_not,1,skipped,,,,,,") and lines.has("3,why_not,1,skipped,,,,,,")

    // A choice that's added later meets it.
    expect author.change(add_walk).json_at("verdicts")
      == `[{"class":"new_version","questions":["commute"]}]`
    expect di.pick("commute", "walk", 2).status() == 204 and di.asked() == "commute why_not"
    expect di.say("why_not", "Near", 2).status() == 204

    made = author.change(new_conditions("why_not", not_by_car.replace("none_of", "any_of")), 2)
    expect made.json_at("verdicts") == `[{"class":"new_version","questions":["why_not"]}]`
    expect di.get("/response").json_at("lost") == `[{"question":"why_not","reason":"unreachable"}]`
    expect entries(author.get("/summary"))[1] == "why_not@1 1,0,2,0"

    for (condition, status) in [
      (`{"question":"commute","any_of":["bus"],"none_of":["bike"]}`, 400),
      (`{"question":"commute"}`, 400),
      (`{"question":"commute","none_of":[]}`, 422),
    ] {
      expect author.change(new_conditions("fare", condition), 3).status() == status
    }

    expect author.get().int_at("revision") == 3
  })
}

test "removing a choice can't take the answers behind a none_of, whatever anyone picked" {
  with_server(() => {
    author = create_survey(body: driving_survey)
    expect author.change(add_walk).status() == 200
    ann = author.invite("ann")
    expect ann.pick("commute", each("walk", "bike"), 2).status() == 204
    expect ann.say("why_not", "Near", 2).status() == 204

    before = ann.get("/response").body
    refused = author.change(choice_removal("commute", "walk"), 2)
    expect ann.get("/response").body == before
    expect refused.status() == 422 and refused.text_at("verdicts.0.code") == "broken_condition"
    expect refused.text_at("verdicts.0.message") == way_round
  })
}

const way_round: Str = "why_not depends on commute through none_of alone, so removing a choice could cost its answers. To remove it anyway, clear the condition, remove the choice and set the condition again, in one request"

test "the refusal to remove a choice gives the way round, unless a condition lists the choice" {
  with_server(() => {
    author = create_survey(body: `
      {"title": "Driving", "sections": [{"id": "work", "title": "At work"}],
       "questions": [
         {"id": "commute", "section": "work", "prompt": "Commute?", "kind": "multiple",
          "choices": [{"id": "car", "label": "Car"}, {"id": "bus", "label": "Bus"},
                      {"id": "walk", "label": "Walk"}]},
         {"id": "why_not", "section": "work", "prompt": "Why don't you drive?", "kind": "text",
          "show_if": [{"question": "commute", "none_of": ["car"]}]}]}
      `)
    for (choice, message) in [
      ("car", "why_not depends on commute having the choice car"),
      ("walk", way_round),
    ] {
      refused = author.change(choice_removal("commute", choice))
      expect refused.status() == 422 and refused.text_at("verdicts.0.code") == "broken_condition"
      expect refused.text_at("verdicts.0.message") == message
    }

    changes = [
      new_conditions("why_not", ""),
      choice_removal("commute", "walk"),
      new_conditions("why_not", not_by_car),
    ]

    expect author.change(changes.join(",")).json_at("impact.at_risk") == `["commute","why_not"]`
  })
}

test "an author who sets a none_of again around a choice's removal is warned of what it costs" {
  with_server(() => {
    author = create_survey(body: driving_survey)
    expect author.change(add_walk).status() == 200
    (ann, bo) = (author.invite("ann"), author.invite("bo"))
    for (member, picks) in [(ann, "walk"), (bo, "walk,bike")] {
      expect member.pick("commute", picks, 2).status() == 204
      expect member.say("why_not", "Near", 2).status() == 204
    }

    changes = [
      new_conditions("why_not", ""),
      choice_removal("commute", "walk"),
      new_conditions("why_not", not_by_car),
    ]

    expect author.change(changes.join(","), 2).json_at("impact.at_risk") == `["commute","why_not"]`
    expect ann.asked() == "commute" and bo.answered() == "commute why_not"
    expect column(ann.get("/response"), "lost", "reason") == "replaced unreachable"
  })
}

// Returns the replies to a new survey, an `add_question` and a `set_conditions` that have these.
fn sent_everywhere(conditions: Str) -> List<Reply> {
  author = create_survey(body: driving_survey)
  added = `
    {"op":"add_question","question":{"id":"more","section":"work","prompt":"More?","kind":"text",
     "show_if":[CONDITIONS]}}
    `
  body = driving_survey.replace(`{"question": "commute", "none_of": ["car"]}`, conditions)
  [
    author.client.post("/surveys", body),
    author.change(added.replace("CONDITIONS", conditions)),
    author.change(new_conditions("fare", conditions), author.get().int_at("revision")),
  ]
}

test "wherever a condition goes, it has just one of the two lists, and that isn't empty" {
  with_server(() => {
    for lists in [
      `,"any_of":["bus"],"none_of":["car"]`,
      `,"any_of":[],"none_of":["car"]`,
      `,"any_of":null,"none_of":["car"]`,
      `,"any_of":["bus"],"none_of":null`,
      `,"none_of":null`,
      `,"none_of":["car\u0000"]`,
      "",
    ] {
      for reply in sent_everywhere(`{"question":"commute"LISTS}`.replace("LISTS", lists)) {
        expect reply.status() == 400 and reply.text_at("field").contains("show_if[0]")
      }
    }

    empty = sent_everywhere(`{"question":"commute","none_of":[]}`)
    expect empty.all(reply => reply.status() == 422 and reply.contains("broken_condition"))
    expect empty.map(reply => copy reply.body)
      == sent_everywhere(`{"question":"commute","any_of":[]}`).map(reply => copy reply.body)
  })
}

test "both sorts of condition share the limit of 10" {
  with_server(() => {
    ten = List.filled_by(5, _ => not_by_car + `,{"question":"commute","any_of":["bus"]}`).join(",")
    expect sent_everywhere(ten).map(reply => reply.status()) == [201, 200, 200]
    expect sent_everywhere("{ten},{not_by_car}").all(reply => reply.status() == 400)
  })
}

// ## Against the model

fn Visit.answer(self, item: Item, picked: List<Slug>?, revision: Int) -> Reply {
  id = item.asked.id
  ids = picked else return @withdraw(id)
  if ids.is_empty() { @say(id, "Words", revision) } else { @pick(id, ids.join(","), revision) }
}

// Expects a reply to list the sheet's answers, each in the wording that it was given to.
fn expect_answers(reply: Reply, sheet: Sheet) {
  expect column(reply, "answers", "question") == sheet.answers.keys().join(" ")
  for at, given in sheet.answers.values() {
    picked = given.shown.asked.choices.filter(choice => given.picked.has(choice.id))
    expect reply.int_at("answers.{at}.version") == given.shown.version
    expect reply.json_at("answers.{at}.wording") == json.encode(given.shown.wording())
    expect reply.json_at("answers.{at}.picked") == json.encode(picked)
  }
}

fn Visit.expect_response(self, model: Model, sheet: Sheet) {
  shown = @get("/response")
  expect_answers(shown, sheet)
  if sheet.is_submitted {
    return expect_answers(@get("/responses/{shown.int_at("submitted.number")}"), sheet)
  }

  path = model.path(sheet).map(item => item.asked.id)
  expect column(shown, "questions", "id") == path.join(" ")
  for at, id in path {
    given = sheet.answers.get(id) else continue
    expect shown.json_at("questions.{at}.selected") == json.encode(Set.of(given.means).keys())
  }

  lost = sheet.notices.map((id, reason) => (copy id, reason)).sorted_by(notice => notice.0[..])
  expect column(shown, "lost", "question") == lost.map(notice => notice.0).join(" ")
  expect column(shown, "lost", "reason") == lost.map(notice => notice.1.name).join(" ")
}

// Previews the edits and then sends them. Returns whether they were made.
fn Visit.expect_report(self, edit model: Model, changes: [Edit], revision: Int) -> Bool {
  sent = changes.map(change => json.encode(change)).join(",")
  (previewed, made) = (@preview(sent, revision), @change(sent, revision))
  var next = copy model, classes = List<Str>()
  for change in changes {
    classes.push(match next.apply(change) {
      none => "impossible"
      some(changed) => if changed.is_empty() { "harmless" } else { "new_version" }
    })
  }

  expect column(made, "verdicts", "class") == classes.join(" ")
  verdicts = made.json_at("verdicts")
  if classes.has("impossible") {
    expect made.status() == 422 and previewed.body == "\{\"verdicts\":{verdicts}\}"
    return false
  }

  // These are the whole replies, so there's nothing else in them about anyone's answers.
  (count, at_risk) = (model.sheets.count(sheet => not sheet.is_submitted), model.at_risk(changes))
  impact = json.object().put("unfinished", count).put("at_risk", at_risk).finish()
  report = "\"verdicts\":{verdicts},\"impact\":{impact}"
  expect previewed.body == "\{{report}\}"
    and made.body == "\{\"revision\":{revision + 1},{report}\}"

  model = next
  for person in 0..people {
    expect model.fit(person).all(loss => at_risk.has(loss.question))
  }

  true
}

test "after any answers, edits and submissions, the server matches the model" {
  set_time_limit(5m)
  seed = each(0..6)
  with_server(() => {
    author = create_survey()
    members = List.filled_by(people, i => author.invite("member-{i}", "analyst"))
    var model = Model(), rng = random.new(u64(seed)), revision = 1

    // A response is only counted once it has been begun.
    for person, member in members {
      expect model.answer(person, model.items[4], some([]))
      expect member.say("wishes", "Words").status() == 204
    }

    for step in 0..80 {
      // One response is submitted halfway, and has to stay as it is from then on.
      is_finishing = step >= 40 and not model.sheets[0].is_submitted
      match if is_finishing { actions.finish(model, 0) } else { actions.draw(edit rng, model) } {
        :answer(person, item, picked) => {
          refusal = if picked is none and not model.sheets[person].is_submitted { 404 } else { 409 }
          expect members[person].answer(item, picked, revision).status()
            == if model.answer(person, item, picked) { 204 } else { refusal }
        }
        :submit(person) => {
          refusal = if model.sheets[person].is_submitted { 409 } else { 422 }
          expect members[person].submit(revision).status()
            == if model.submit(person) { 200 } else { refusal }
        }
        :request(changes) => if author.expect_report(edit model, changes, revision) {
          revision += 1
        }
      }

      for person, member in members { member.expect_response(model, model.sheets[person]) }
    }

    expect model.sheets[0].is_submitted
  })
}

fn Visit.expect_results(self, ledger: Ledger, query: Str = "") {
  shown = @get("/summary?{query}")
  expect shown.int_at("responses") == ledger.filed.size
  expect shown.json_at("questions") == json.encode(ledger.entries())
  expect exported(@get("/export?{query}")) == ledger.lines()
}

// Submits the person's response, and gives their place to someone new.
fn Visit.hand_in(self, edit model: Model, edit ledger: Ledger, person: Int, revision: Int) {
  while actions.finish(model, person) is :answer(_, item, picked) {
    expect model.answer(person, item, picked) and @answer(item, picked, revision).status() == 204
  }

  expect @submit(revision).status() == 200
  ledger.file(model, model.sheets[person])
  model.sheets[person] = Sheet {}
}

test "after any answers, edits and submissions, the summary and the export match the model" {
  set_time_limit(5m)
  seed = each(0..6)
  with_server(() => {
    author = create_survey()
    var members = List.filled_by(people, _ => author.invite("member"))
    var model = Model(), ledger = Ledger {}, rng = random.new(u64(seed)), revision = 1
    ledger.publish(model, [])

    // This goes on into a second batch of responses.
    while ledger.filed.size <= submitted.batch_size + 1 {
      for _ in 0..rng.below(20) {
        match actions.draw(edit rng, model) {
          :answer(person, item, picked) => if model.answer(person, item, picked) {
            expect members[person].answer(item, picked, revision).status() == 204
          }
          :submit(_) => {}
          :request(changes) => {
            sent = changes.map(change => json.encode(change)).join(",")
            if author.change(sent, revision).status() == 422 { continue }
            ledger.publish(model, changes)
            for change in changes { _ = model.apply(change) }
            for person in 0..people { _ = model.fit(person) }
            revision += 1
          }
        }
      }

      // The last few revisions have no submission yet.
      author.expect_results(ledger)
      if rng.choice(ledger.live) is some(at) {
        record = ledger.records[at]
        if rng.choice(record.item.choice_ids() + record.removed()) is some(choice) {
          query = "question={record.item.asked.id}&choice={choice}"
          author.expect_results(ledger.only(at, choice), query)
        }
      }

      person = rng.below(people)
      members[person].hand_in(edit model, edit ledger, person, revision)
      members[person] = author.invite("member")
    }
  })
}
