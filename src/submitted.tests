// What the summary and the export have in common.

import tasks
import server/scenarios
import ./core/samples { choice_removal }
import ./main { with_server }
import ./stories { drop_food, merge_transit, survey_of_many_batches, teams_story, yes_or_no_survey }
import ./visits { column, create_survey, exported }

with scenarios

test "a filter needs a live question, and one of its current or removed choices" {
  with_server(() => {
    author = teams_story(3)
    expect author.change(`{"op":"remove_question","question":"team"}`, 3).status() == 200
    for (query, field) in [
      ("question=commute&choice=bus", "choice"),
      ("question=boss&choice=poor", "choice"),
      ("question=note&choice=good", "choice"),
      ("question=boss", "choice"),
      ("question=boss&choice=%00", "choice"),
      ("choice=good", "question"),
      ("question=team&choice=ops", "question"),
      ("question=&choice=", "question"),
    ] {
      for route in ["/summary", "/export"] {
        reply = author.get("{route}?{query}")
        expect reply.status() == 400 and reply.text_at("field") == field
      }
    }
  })
}

test "a filter may name a removed choice that nobody was offered, and matches no response" {
  with_server(() => {
    author = create_survey(body: yes_or_no_survey)
    author.add_response("a=yes")
    add_maybe = `{"op":"add_choice","question":"a","choice":{"id":"maybe","label":"Maybe"}}`
    expect author.change(add_maybe).status() == 200
    expect author.change(choice_removal("a", "maybe"), 2).status() == 200
    expect column(author.get("/summary"), "questions.0.choices", "id") == "yes no"

    filtered = author.get("/summary?question=a&choice=maybe")
    expect filtered.status() == 200 and filtered.int_at("responses") == 0
    expect exported(author.get("/export?question=a&choice=maybe")).is_empty()
  })
}

test "each response is read whole and once, wherever a batch ends and even with no answers" {
  count = each(batch_size - 1, batch_size, 2 * batch_size + 1)
  with_server(() => {
    author = create_survey(body: yes_or_no_survey)
    var expected = List<Text>()
    for number in 1..=count {
      author.add_response(["", "b=no", "a=yes b=no"][number % 3])
      a = if number % 3 == 2 { "answered,1,A?,yes,Yes,yes," } else { "passed,,,,,," }
      b = if number % 3 == 0 { "passed,,,,,," } else { "answered,1,B?,no,No,no," }
      expected += ["{number},a,1,{a}", "{number},b,1,{b}"]
    }

    expect exported(author.get("/export")) == expected
    expect author.get("/summary").int_at("responses") == count
    for after in [count, Int.max_value()] {
      expect exported(author.get("/export?after={after}")).is_empty()
    }
  })
}

test "results show the moment that they began, whatever is edited and submitted meanwhile" {
  route = each("/summary", "/export")
  with_server(() => {
    author = survey_of_many_batches()
    author.fill_in("commute=train")
    before = author.get(route).body
    seen = tasks.map_index(2, i => {
      if i == 1 {
        expect author.change("{merge_transit},{drop_food}").status() == 200
        expect author.submit(2).status() == 200
      }

      author.get(route).body
    })

    expect seen[0] == before and seen[1] != before
  })
}
