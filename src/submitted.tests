// What the summary and the export have in common.

import tasks
import server/scenarios
import ./main { with_server }
import ./stories { drop_food, merge_transit, survey_of_many_batches, teams_story }

with scenarios

test "a filter needs a live question, and one of its current or removed choices" {
  with_server(() => {
    author = teams_story(3)
    expect author.change(`{"op":"remove_question","question":"team"}`, 3).status() == 200
    for (query, field) in [
      ("question=commute&choice=bus", "choice"),
      ("question=boss&choice=poor", "choice"),
      ("question=note&choice=good", "choice"),
      ("question=boss", "choice"),
      ("question=boss&choice=%00", "choice"),
      ("choice=good", "question"),
      ("question=team&choice=ops", "question"),
      ("question=&choice=", "question"),
    ] {
      for route in ["/summary", "/export"] {
        reply = author.get("{route}?{query}")
        expect reply.status() == 400 and reply.text_at("field") == field
      }
    }
  })
}

test "results show the moment that they began, whatever is edited and submitted meanwhile" {
  route = each("/summary", "/export")
  with_server(() => {
    author = survey_of_many_batches()
    author.fill_in("commute=train")
    before = author.get(route).body
    seen = tasks.map_index(2, i => {
      if i == 1 {
        expect author.change("{merge_transit},{drop_food}").status() == 200
        expect author.submit(2).status() == 200
      }

      author.get(route).body
    })

    expect seen[0] == before and seen[1] != before
  })
}
