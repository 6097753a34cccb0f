import server/scenarios
import ./core/samples { choice_removal }
import ./main { with_server }
import ./stories { drop_lunch, parking_for_bikes, perks_with, yes_or_no_survey }
import ./visits { column, create_survey }

with scenarios

test "an answer isn't lost to a step that a later one in the request undoes" {
  with_server(() => {
    author = create_survey()
    author.answer_as_driver()
    made = author.change("{parking_for_bikes},{parking_for_bikes.replace("bike", "car")}")
    expect made.status() == 200 and author.get("/response").json_at("lost") == "[]"
    expect author.answered() == "commute parking instead meals wishes"
  })
}

test "a notice of a lost answer stays until the question is answered again" {
  with_server(() => {
    author = create_survey()
    author.answer_as_driver()
    expect author.change(parking_for_bikes).status() == 200
    expect column(author.get("/response"), "lost", "reason") == "unreachable unreachable"
    expect author.pick("commute", "bike", 2).status() == 204
    expect author.pick("parking", "yes", 2).status() == 204
    expect column(author.get("/response"), "lost", "question") == "instead"
  })
}

test "a removed member's response is fitted too, and is theirs again if they're added back" {
  with_server(() => {
    author = create_survey(body: yes_or_no_survey)
    ann = author.invite("ann")
    ann.fill_in("a=yes b=yes")
    expect author.remove(ann).status() == 204 and ann.get("/response").status() == 404

    made = author.change(`{"op":"remove_question","question":"b"}`)
    expect made.status() == 200 and made.json_at("impact") == `{"unfinished":1,"at_risk":["b"]}`

    expect author.set_role(ann.id, "respondent").status() == 204 and ann.answered() == "a"
    expect ann.get("/response").json_at("lost") == `[{"question":"b","reason":"removed"}]`
  })
}

// What one person in a crowd has done, and the answers that they have after the crowd's edit.
table Habit | commute: Str | meals: Str | kept: Str               | lost: Str {
  drives    | "car"        | "lunch"    | "commute"               | "meals parking"
  diets     | "bus"        | "lunch"    | "commute"               | "meals"
  dines     | "bus"        | "dinner"   | "commute meals"         | ""
  submits   | "car"        | "lunch"    | "commute meals parking" | ""
}

test "an edit fits every unfinished response, however many batches they make" {
  set_time_limit(5m)
  with_server(() => {
    author = create_survey()

    // That's two full batches and two responses more, with submitted ones in between.
    each_habit = batch_size * 2 / 3 + 1
    crowd = List.filled_by(4 * each_habit, i => (author.invite("member-{i}"), Habit.all[i % 4]))
    for (member, habit) in crowd {
      expect member.pick("commute", habit.commute).status() == 204
      expect member.pick("meals", habit.meals).status() == 204
      if habit.commute == "car" { expect member.pick("parking", "yes").status() == 204 }
      if habit == :submits { expect member.submit().status() == 200 }
    }

    changes = "{parking_for_bikes},{drop_lunch}"
    for report in [author.preview(changes), author.change(changes)] {
      expect report.int_at("impact.unfinished") == 3 * each_habit
      expect report.json_at("impact.at_risk") == `["parking","instead","meals"]`
    }

    for (member, habit) in crowd {
      shown = member.get("/response")
      expect column(shown, "answers", "question") == habit.kept
      expect column(shown, "lost", "question") == habit.lost
    }
  })
}

// ## Removing a choice

test "an answer with a pick left stays as it was given, and so do those behind it" {
  with_server(() => {
    (author, ann) = perks_with("perks=gym,bike often=rarely")
    expect ann.say("why", "Too far").status() == 204
    given = ann.get("/response").json_at("answers")
    made = author.change(choice_removal("perks", "bike"))
    expect made.json_at("impact") == `{"unfinished":1,"at_risk":["perks"]}`

    shown = ann.get("/response")
    expect column(shown, "answers", "question") == "perks often why"
    expect shown.json_at("answers") == given and shown.json_at("lost") == "[]"
    expect shown.json_at("questions.0.selected") == `["gym"]`

    expect ann.submit(2).status() == 200
    results = author.invite("analyst", "analyst").get("/responses/1")
    expect results.json_at("answers") == given and results.int_at("answers.0.version") == 1
    expect column(results, "answers.0.wording.choices", "id") == "gym bike lunch"
    expect column(results, "answers.0.picked", "id") == "gym bike"
  })
}

test "an answer is lost with its last pick" {
  with_server(() => {
    (author, ann) = perks_with("perks=bike,lunch")
    expect author.change(choice_removal("perks", "bike")).status() == 200
    expect ann.get("/response").json_at("questions.0.selected") == `["lunch"]`

    expect author.change(choice_removal("perks", "lunch"), 2).status() == 200
    expect ann.answered() == ""
    expect ann.get("/response").json_at("lost") == `[{"question":"perks","reason":"replaced"}]`
  })
}

test "an answer outlasts the removal of a choice that one of its picks was merged into" {
  with_server(() => {
    (author, ann) = perks_with("perks=gym,bike")
    merge = `
      {"op":"merge_choices","question":"perks","choices":["bike","lunch"],
       "into":{"id":"other","label":"Other"}}
      `
    expect author.change(merge).json_at("impact.at_risk") == "[]"
    expect ann.get("/response").json_at("questions.0.selected") == `["gym","other"]`

    expect author.change(choice_removal("perks", "other"), 2).status() == 200
    shown = ann.get("/response")
    expect shown.json_at("questions.0.selected") == `["gym"]`
    expect column(shown, "answers.0.picked", "id") == "gym bike"
  })
}
