// Tests of the whole server. Each route's own tests are beside its module, and conditions.tests and
// secrecy.tests each follow one subject through several routes. They share the helpers in
// visits.tests and stories.tests.

import json
import random
import server/db { Schema }
import server/scenarios { Reply, anonymous }
import server/test_db
import ./core/actions
import ./core/edits { Edit }
import ./core/ledger { Ledger }
import ./core/model { AnswerSheet, Item, Model, people }
import ./core/question { Slug }
import ./submitted
import ./visits { Visit, admin_token, column, create_survey, exported }

with scenarios

// Starts the real server beside an empty database, on a simulated network and clock.
pub fn with_server(scene: fn()) {
  test_db.run(main, database.Migrations.steps, settings: ["ADMIN_TOKEN={admin_token}"], scene)
}

test "the health check needs no token" {
  with_server(() => {
    expect anonymous().get("/healthz").status() == 200
    expect anonymous().get("/surveys").status() == 401
  })
}

// ## Against the models

fn Visit.answer(self, item: Item, picked: List<Slug>?, revision: Int) -> Reply {
  id = item.asked.id
  ids = picked else return @withdraw(id)
  if ids.is_empty() { @say(id, "Words", revision) } else { @pick(id, ids.join(","), revision) }
}

// Expects a reply to list the sheet's answers, each in the wording that it was given to.
fn expect_answers(reply: Reply, sheet: AnswerSheet) {
  expect column(reply, "answers", "question") == sheet.answers.keys().join(" ")
  for at, given in sheet.answers.values() {
    picked = given.shown.asked.choices.filter(choice => given.picked.has(choice.id))
    expect reply.int_at("answers.{at}.version") == given.shown.version
    expect reply.json_at("answers.{at}.wording") == json.encode(given.shown.wording())
    expect reply.json_at("answers.{at}.picked") == json.encode(picked)
  }
}

fn Visit.expect_response(self, model: Model, sheet: AnswerSheet) {
  shown = @get("/response")
  expect_answers(shown, sheet)
  if sheet.is_submitted {
    return expect_answers(@get("/responses/{shown.int_at("submitted.number")}"), sheet)
  }

  path = model.path(sheet).map(item => item.asked.id)
  expect column(shown, "questions", "id") == path.join(" ")
  for at, id in path {
    given = sheet.answers.get(id) else continue
    expect shown.json_at("questions.{at}.selected") == json.encode(Set.of(given.means).keys())
  }

  lost = sheet.notices.map((id, reason) => (copy id, reason)).sorted_by(notice => notice.0[..])
  expect column(shown, "lost", "question") == lost.map(notice => notice.0).join(" ")
  expect column(shown, "lost", "reason") == lost.map(notice => notice.1.name).join(" ")
}

// Previews the edits and then sends them. Returns whether they were made.
fn Visit.expect_report(self, edit model: Model, changes: [Edit], revision: Int) -> Bool {
  sent = changes.map(change => json.encode(change)).join(",")
  (previewed, made) = (@preview(sent, revision), @change(sent, revision))
  var next = copy model, classes = List<Str>()
  for change in changes {
    classes.push(match next.apply(change) {
      none => "impossible"
      some(changed) => if changed.is_empty() { "harmless" } else { "new_version" }
    })
  }

  expect column(made, "verdicts", "class") == classes.join(" ")
  verdicts = made.json_at("verdicts")
  if classes.has("impossible") {
    expect made.status() == 422 and previewed.body == "\{\"verdicts\":{verdicts}\}"
    return false
  }

  // These are the whole replies, so there's nothing else in them about anyone's answers.
  (count, at_risk) = (model.sheets.count(sheet => not sheet.is_submitted), model.at_risk(changes))
  impact = json.object().put("unfinished", count).put("at_risk", at_risk).finish()
  report = "\"verdicts\":{verdicts},\"impact\":{impact}"
  expect previewed.body == "\{{report}\}"
    and made.body == "\{\"revision\":{revision + 1},{report}\}"

  model = next
  for person in 0..people {
    expect model.fit(person).all(loss => at_risk.has(loss.question))
  }

  true
}

test "after any answers, edits and submissions, the server matches the model" {
  set_time_limit(5m)
  seed = each(0..6)
  with_server(() => {
    author = create_survey()
    members = List.filled_by(people, i => author.invite("member-{i}", "analyst"))
    var model = Model(), rng = random.new(u64(seed)), revision = 1

    // A response is only counted once it has been begun.
    for person, member in members {
      expect model.answer(person, model.items[4], some([]))
      expect member.say("wishes", "Words").status() == 204
    }

    for step in 0..80 {
      // One response is submitted halfway, and has to stay as it is from then on.
      is_finishing = step >= 40 and not model.sheets[0].is_submitted
      match if is_finishing { actions.finish(model, 0) } else { actions.draw(edit rng, model) } {
        :answer(person, item, picked) => {
          refusal = if picked is none and not model.sheets[person].is_submitted { 404 } else { 409 }
          expect members[person].answer(item, picked, revision).status()
            == if model.answer(person, item, picked) { 204 } else { refusal }
        }
        :submit(person) => {
          refusal = if model.sheets[person].is_submitted { 409 } else { 422 }
          expect members[person].submit(revision).status()
            == if model.submit(person) { 200 } else { refusal }
        }
        :request(changes) => if author.expect_report(edit model, changes, revision) {
          revision += 1
        }
      }

      for person, member in members { member.expect_response(model, model.sheets[person]) }
    }

    expect model.sheets[0].is_submitted
  })
}

fn Visit.expect_results(self, ledger: Ledger, query: Str = "") {
  shown = @get("/summary?{query}")
  expect shown.int_at("responses") == ledger.filed.size
  expect shown.json_at("questions") == json.encode(ledger.entries())
  expect exported(@get("/export?{query}")) == ledger.lines()
}

// Submits the person's response, and gives their place to someone new.
fn Visit.hand_in(self, edit model: Model, edit ledger: Ledger, person: Int, revision: Int) {
  while actions.finish(model, person) is :answer(_, item, picked) {
    expect model.answer(person, item, picked) and @answer(item, picked, revision).status() == 204
  }

  expect @submit(revision).status() == 200
  ledger.file(model, model.sheets[person])
  model.sheets[person] = AnswerSheet {}
}

test "after any answers, edits and submissions, the summary and the export match the model" {
  set_time_limit(5m)
  seed = each(0..6)
  with_server(() => {
    author = create_survey()
    var members = List.filled_by(people, _ => author.invite("member"))
    var model = Model(), ledger = Ledger {}, rng = random.new(u64(seed)), revision = 1
    ledger.publish(model, [])

    // This goes on into a second batch of responses.
    while ledger.filed.size <= submitted.batch_size + 1 {
      for _ in 0..rng.below(20) {
        match actions.draw(edit rng, model) {
          :answer(person, item, picked) => if model.answer(person, item, picked) {
            expect members[person].answer(item, picked, revision).status() == 204
          }
          :submit(_) => {}
          :request(changes) => {
            sent = changes.map(change => json.encode(change)).join(",")
            if author.change(sent, revision).status() == 422 { continue }
            ledger.publish(model, changes)
            for change in changes { _ = model.apply(change) }
            for person in 0..people { _ = model.fit(person) }
            revision += 1
          }
        }
      }

      // The last few revisions have no submission yet.
      author.expect_results(ledger)
      if rng.choice(ledger.live) is some(at) {
        record = ledger.records[at]
        if rng.choice(record.item.choice_ids() + record.removed()) is some(choice) {
          query = "question={record.item.asked.id}&choice={choice}"
          author.expect_results(ledger.only(at, choice), query)
        }
      }

      person = rng.below(people)
      members[person].hand_in(edit model, edit ledger, person, revision)
      members[person] = author.invite("member")
    }
  })
}
