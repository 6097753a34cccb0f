import json
import tasks
import server/scenarios
import ./core/samples { choice_removal, staff_survey }
import ./main { with_server }
import ./stories { drop_food, edits_with_words, merge_transit, perks_with, yes_or_no_survey }
import ./visits { Visit, column, create_survey }

with scenarios

test "halfway through, an author reorders questions, combines two choices and drops a section" {
  with_server(() => {
    author = create_survey()
    (done, halfway) = (author.invite("done"), author.invite("halfway"))
    for member in [done, halfway] {
      expect member.pick("commute", "train").status() == 204
      expect member.pick("meals", "lunch").status() == 204
      expect member.say("wishes", "Soup").status() == 204
    }

    expect done.submit().status() == 200
    (submitted, own) = (author.get("/responses").body, done.get("/response").body)

    reorder = `{"op":"move_question","question":"wishes","section":"travel","before":"commute"}`
    changes = "{reorder},{merge_transit},{drop_food}"
    previewed = author.preview(changes)
    expect column(previewed, "verdicts", "class") == "harmless new_version harmless"
    expect previewed.json_at("impact") == `{"unfinished":1,"at_risk":["meals"]}`
    expect halfway.answered() == "commute meals wishes" and author.get().int_at("revision") == 1

    made = author.change(changes)
    expect made.int_at("revision") == 2
    for part in ["verdicts", "impact"] { expect made.json_at(part) == previewed.json_at(part) }
    expect author.get("/responses").body == submitted and done.get("/response").body == own

    expect halfway.asked() == "wishes commute" and halfway.answered() == "commute wishes"
    fitted = halfway.get("/response")
    expect fitted.json_at("questions.1.selected") == `["transit"]`
    expect fitted.json_at("lost") == `[{"question":"meals","reason":"removed"}]`
    expect halfway.submit(1).text_at("code") == "survey_changed"
    expect halfway.submit(2).status() == 200

    late = author.invite("late")
    expect late.pick("commute", "transit", 2).status() == 204 and late.submit(2).status() == 200
    all = author.get("/responses")
    expect column(all, "items", "answers.0.picked.0.label") == "Train Train Public transport"
    expect all.text_at("items.1.answers.1.section_title") == "The canteen"
  })
}

test "one impossible edit stops them all, and each is still classed" {
  with_server(() => {
    author = create_survey()
    author.answer_as_driver()
    before = author.get("/response").body
    changes = drop_food + `,{"op":"remove_question","question":"commute"},` + merge_transit

    refused = author.change(changes)
    expect refused.status() == 422
    expect column(refused, "verdicts", "class") == "harmless impossible new_version"
    expect refused.text_at("verdicts.1.code") == "broken_condition"
    expect author.preview(changes).json_at("verdicts") == refused.json_at("verdicts")
    expect author.get("/response").body == before
  })
}

test "whatever its words, an edit is made just if its preview says so, and keeps them exactly" {
  // Every control character, and the odd corners of JSON and Unicode.
  odd = List.filled_by(32, i => "{Char(u8(i))}")
    + ["\u{7f}", "\u{85}", "\u{2028}", "\u{feff}", "\u{ffff}", "\u{10ffff}", `"'\`, `\u0000`]
  change = each(edits_with_words)
  with_server(() => {
    Visit { id, client, .. } = create_survey()
    for text in odd {
      path = "/surveys/{client.post("/surveys", staff_survey).text_at("id")}"
      (author, words) = (Visit { id, client, path }, json.quote("a{text}b"))
      sent = change.replace("WORDS", words)
      (previewed, made) = (author.preview(sent), author.change(sent))
      expect previewed.status() == made.status()
      if text == "\0" {
        expect made.status() == 400 and previewed.body == made.body
        expect made.text_at("field") == "edits[0]"
      } else {
        expect made.status() == 200 and author.get().body.contains(words)
      }
    }
  })
}

test "a rewording that its request undoes still makes a new version" {
  with_server(() => {
    author = create_survey(body: yes_or_no_survey)
    made = author.change(`
      {"op":"reword_question","question":"a","prompt":"Other words?"},
      {"op":"reword_question","question":"a","prompt":"A?"}
      `)
    expect column(made, "verdicts", "class") == "new_version new_version"
    shown = author.get()
    expect shown.int_at("revision") == 2 and shown.int_at("questions.0.version") == 3

    stale = author.pick("a", "yes", revision: 1)
    expect stale.status() == 409 and stale.text_at("code") == "question_changed"
    expect author.pick("a", "yes", revision: 2).status() == 204
  })
}

test "a request has 1 to 100 edits" {
  with_server(() => {
    (author, count) = (create_survey(body: yes_or_no_survey), each(0, 100, 101))
    change = `{"op":"set_required","question":"a","required":true}`
    reply = author.preview(List.filled_by(count, _ => change).join(","))
    if count == 100 {
      expect reply.status() == 200
    } else {
      expect reply.status() == 400 and reply.text_at("field") == "edits"
    }
  })
}

test "only an author edits or previews" {
  with_server(() => {
    other = create_survey().invite("other", each("respondent", "analyst"))
    expect other.change(drop_food).status() == 403 and other.preview(drop_food).status() == 403
  })
}

// ## The impact of a request

test "removing a choice has the same impact whether or not someone picked it" {
  with_server(() => {
    picked = each("poor", "good")
    (author, ann) = perks_with("boss={picked}")
    removal = choice_removal("boss", "poor")
    for report in [author.preview(removal), author.change(removal)] {
      expect report.json_at("impact") == `{"unfinished":1,"at_risk":["boss"]}`
    }

    expect ann.answered() == if picked == "poor" { "" } else { "boss" }
  })
}

test "the questions at risk are listed in the survey's order, though nobody has answered" {
  with_server(() => {
    (author, _) = perks_with("")
    made = author.change(`
      {"op":"remove_question","question":"boss"},
      {"op":"set_conditions","question":"often","show_if":[{"question":"perks","any_of":["bike"]}]}
      `)
    expect made.json_at("impact") == `{"unfinished":0,"at_risk":["often","why","boss"]}`
  })
}

// ## Races and failures

test "of two edits to one revision, only one is made" {
  with_server(() => {
    author = create_survey()
    statuses = tasks.map_index(2, i => author.change([drop_food, merge_transit][i]).status())
    expect statuses.sorted() == [200, 409]
    expect author.get().int_at("revision") == 2
  })
}

test "an answer that races with an edit doesn't outlive its question" {
  with_server(() => {
    author = create_survey()
    (ann, editor) = (author.invite("ann"), each(0, 1))
    replies = tasks.map_index(2, i => {
      if i == editor { author.change(drop_food) } else { ann.pick("meals", "lunch") }
    })

    was_first = replies[editor].int_at("impact.unfinished") == 1
    expect column(ann.get("/response"), "lost", "question") == if was_first { "meals" } else { "" }
    expect replies[1 - editor].status() == if was_first { 204 } else { 409 }
    expect ann.answered() == ""
  })
}

test "a submission that races with an edit is kept whole, or refused" {
  with_server(() => {
    author = create_survey()
    (ann, editor) = (author.invite("ann"), each(0, 1))
    ann.answer_as_driver()
    replies =
      tasks.map_index(2, i => if i == editor { author.change(drop_food) } else { ann.submit() })

    if replies[editor].int_at("impact.unfinished") == 0 {
      expect replies[1 - editor].status() == 200
      expect author.get("/responses/1").int_at("answers.size") == 5
    } else {
      expect replies[1 - editor].text_at("code") == "survey_changed"
      expect ann.answered() == "commute parking instead"
    }
  })
}

test "whatever fails, a survey and its unfinished responses change together, and once" {
  set_time_limit(5m)
  with_server(() => {
    author = create_survey()
    expect author.pick("meals", "lunch").status() == 204
    retrying = Visit { ..copy author, client: author.client.with_header("idempotency-key", "k") }
    _ = simulate(() => retrying.change(drop_food))

    shown = author.get("/response")
    expect (shown.int_at("revision"), shown.int_at("answers.size"), shown.int_at("lost.size")) is (
      1,
      1,
      0,
    ) | (2, 0, 1)
    expect retrying.change(drop_food).json_at("impact")
      == `{"unfinished":1,"at_risk":["meals","wishes"]}`
    expect author.get().int_at("revision") == 2 and author.answered() == ""
  })
}
