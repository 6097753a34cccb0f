// Both sorts of condition, from a new survey through its edits to its results.

import server/scenarios { Reply }
import ./core/samples { choice_removal, new_conditions }
import ./main { with_server }
import ./visits { column, create_survey, entries, exported }

with scenarios

const driving_survey: Str = `
  {
    "title": "Driving",
    "sections": [{"id": "work", "title": "At work"}],
    "questions": [
      {"id": "commute", "section": "work", "prompt": "Commute?", "kind": "multiple",
       "choices": [{"id": "car", "label": "Car"}, {"id": "bus", "label": "Bus"},
                   {"id": "bike", "label": "Bike"}]},
      {"id": "why_not", "section": "work", "prompt": "Why don't you drive?", "kind": "text",
       "required": true,
       "show_if": [{"question": "commute", "none_of": ["car"]}]},
      {"id": "fare", "section": "work", "prompt": "Fare?", "kind": "single",
       "choices": [{"id": "fair", "label": "Fair"}, {"id": "high", "label": "High"}],
       "show_if": [{"question": "commute", "any_of": ["bus"]},
                   {"question": "commute", "none_of": ["bike"]}]}
    ]
  }
  `

const not_by_car: Str = `{"question":"commute","none_of":["car"]}`

const add_walk: Str =
  `{"op":"add_choice","question":"commute","choice":{"id":"walk","label":"Walk"}}`

const way_round: Str = "why_not depends on commute through none_of alone, so removing a choice could cost its answers. To remove it anyway, clear the condition, remove the choice and set the condition again, in one request"

// ## Who is asked

test "a question behind a none_of is asked of those whose answer has none of its choices" {
  with_server(() => {
    author = create_survey(body: driving_survey)
    expect author.get().json_at("questions.1.show_if") == "[{not_by_car}]"
    expect author.get().json_at("questions.2.show_if")
      == `[{"question":"commute","any_of":["bus"]},{"question":"commute","none_of":["bike"]}]`

    ann = author.invite("ann")
    expect ann.asked() == "commute"
    early = ann.say("why_not", "No car")
    expect early.status() == 409 and early.text_at("code") == "skipped"
    for (picks, asked) in [
      ("car", "commute"),
      ("car,bus", "commute fare"),
      ("bus,bike", "commute why_not"),
      ("bus", "commute why_not fare"),
    ] {
      expect ann.pick("commute", picks).status() == 204 and ann.asked() == asked
    }

    ann.fill_in("why_not:Cost fare=fair commute=car,bus")
    expect ann.answered() == "fare commute" and ann.get("/response").json_at("lost") == "[]"
    expect ann.submit().int_at("number") == 1
  })
}

test "those who don't meet a none_of count as skipped, whatever is edited later" {
  with_server(() => {
    author = create_survey(body: driving_survey)
    author.add_response("commute=bus why_not:Cost fare=fair commute=car,bus")
    (bo, cy, di) = (author.invite("bo"), author.invite("cy"), author.invite("di"))
    expect bo.pick("commute", "bike").status() == 204 and bo.submit().status() == 422
    expect bo.say("why_not", "Fitness").status() == 204 and bo.submit().int_at("number") == 2

    cy.fill_in("commute=bike why_not:Near")
    expect cy.withdraw("commute").status() == 204
    expect cy.answered() == "" and cy.submit().int_at("number") == 3
    expect entries(author.get("/summary"))[1] == "why_not@1 1,0,2,0"
    lines = exported(author.get("/export"))
    expect lines.has("1,why_not,1,skipped,,,,,,") and lines.has("3,why_not,1,skipped,,,,,,")

    // A choice that's added later meets it.
    expect author.change(add_walk).json_at("verdicts")
      == `[{"class":"new_version","questions":["commute"]}]`
    expect di.pick("commute", "walk", 2).status() == 204 and di.asked() == "commute why_not"
    expect di.say("why_not", "Near", 2).status() == 204

    made = author.change(new_conditions("why_not", not_by_car.replace("none_of", "any_of")), 2)
    expect made.json_at("verdicts") == `[{"class":"new_version","questions":["why_not"]}]`
    expect di.get("/response").json_at("lost") == `[{"question":"why_not","reason":"unreachable"}]`
    expect entries(author.get("/summary"))[1] == "why_not@1 1,0,2,0"

    for (condition, status) in [
      (`{"question":"commute","any_of":["bus"],"none_of":["bike"]}`, 400),
      (`{"question":"commute"}`, 400),
      (`{"question":"commute","none_of":[]}`, 422),
    ] {
      expect author.change(new_conditions("fare", condition), 3).status() == status
    }

    expect author.get().int_at("revision") == 3
  })
}

// ## Removing a choice beside a none_of

test "removing a choice can't take the answers behind a none_of, whatever anyone picked" {
  with_server(() => {
    author = create_survey(body: driving_survey)
    expect author.change(add_walk).status() == 200
    ann = author.invite("ann")
    expect ann.pick("commute", each("walk", "bike"), 2).status() == 204
    expect ann.say("why_not", "Near", 2).status() == 204

    before = ann.get("/response").body
    refused = author.change(choice_removal("commute", "walk"), 2)
    expect ann.get("/response").body == before
    expect refused.status() == 422 and refused.text_at("verdicts.0.code") == "broken_condition"
    expect refused.text_at("verdicts.0.message") == way_round
  })
}

test "the refusal to remove a choice gives the way round, unless a condition lists the choice" {
  with_server(() => {
    author = create_survey(body: `
      {"title": "Driving", "sections": [{"id": "work", "title": "At work"}],
       "questions": [
         {"id": "commute", "section": "work", "prompt": "Commute?", "kind": "multiple",
          "choices": [{"id": "car", "label": "Car"}, {"id": "bus", "label": "Bus"},
                      {"id": "walk", "label": "Walk"}]},
         {"id": "why_not", "section": "work", "prompt": "Why don't you drive?", "kind": "text",
          "show_if": [{"question": "commute", "none_of": ["car"]}]}]}
      `)
    for (choice, message) in [
      ("car", "why_not depends on commute having the choice car"),
      ("walk", way_round),
    ] {
      refused = author.change(choice_removal("commute", choice))
      expect refused.status() == 422 and refused.text_at("verdicts.0.code") == "broken_condition"
      expect refused.text_at("verdicts.0.message") == message
    }

    changes = [
      new_conditions("why_not", ""),
      choice_removal("commute", "walk"),
      new_conditions("why_not", not_by_car),
    ]

    expect author.change(changes.join(",")).json_at("impact.at_risk") == `["commute","why_not"]`
  })
}

test "an author who sets a none_of again around a choice's removal is warned of what it costs" {
  with_server(() => {
    author = create_survey(body: driving_survey)
    expect author.change(add_walk).status() == 200
    (ann, bo) = (author.invite("ann"), author.invite("bo"))
    for (member, picks) in [(ann, "walk"), (bo, "walk,bike")] {
      expect member.pick("commute", picks, 2).status() == 204
      expect member.say("why_not", "Near", 2).status() == 204
    }

    changes = [
      new_conditions("why_not", ""),
      choice_removal("commute", "walk"),
      new_conditions("why_not", not_by_car),
    ]

    expect author.change(changes.join(","), 2).json_at("impact.at_risk") == `["commute","why_not"]`
    expect ann.asked() == "commute" and bo.answered() == "commute why_not"
    expect column(ann.get("/response"), "lost", "reason") == "replaced unreachable"
  })
}

// ## How a condition is written

// Returns the replies to a new survey, an `add_question` and a `set_conditions` that have these.
fn sent_everywhere(conditions: Str) -> List<Reply> {
  author = create_survey(body: driving_survey)
  added = `
    {"op":"add_question","question":{"id":"more","section":"work","prompt":"More?","kind":"text",
     "show_if":[CONDITIONS]}}
    `
  body = driving_survey.replace(`{"question": "commute", "none_of": ["car"]}`, conditions)
  [
    author.client.post("/surveys", body),
    author.change(added.replace("CONDITIONS", conditions)),
    author.change(new_conditions("fare", conditions), author.get().int_at("revision")),
  ]
}

test "wherever a condition goes, it has just one of the two lists, and that isn't empty" {
  with_server(() => {
    for lists in [
      `,"any_of":["bus"],"none_of":["car"]`,
      `,"any_of":[],"none_of":["car"]`,
      `,"any_of":null,"none_of":["car"]`,
      `,"any_of":["bus"],"none_of":null`,
      `,"none_of":null`,
      `,"none_of":["car\u0000"]`,
      "",
    ] {
      for reply in sent_everywhere(`{"question":"commute"LISTS}`.replace("LISTS", lists)) {
        expect reply.status() == 400 and reply.text_at("field").contains("show_if[0]")
      }
    }

    empty = sent_everywhere(`{"question":"commute","none_of":[]}`)
    expect empty.all(reply => reply.status() == 422 and reply.contains("broken_condition"))
    expect empty.map(reply => copy reply.body)
      == sent_everywhere(`{"question":"commute","any_of":[]}`).map(reply => copy reply.body)
  })
}

test "both sorts of condition share the limit of 10" {
  with_server(() => {
    ten = List.filled_by(5, _ => not_by_car + `,{"question":"commute","any_of":["bus"]}`).join(",")
    expect sent_everywhere(ten).map(reply => reply.status()) == [201, 200, 200]
    expect sent_everywhere("{ten},{not_by_car}").all(reply => reply.status() == 400)
  })
}
