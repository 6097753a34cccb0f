import server/scenarios
import ./core/samples { choice_removal }
import ./main { with_server }
import ./stories { drop_commute, drop_parking, merge_transit, teams_story, teams_survey }
import ./visits { add_person, column, create_survey, entries }

with scenarios

test "until somebody submits, the summary has the live questions and no counts" {
  with_server(() => {
    author = create_survey(body: teams_survey)
    author.fill_in("team=ops")
    shown = author.invite("analyst", "analyst").get("/summary")
    expect shown.int_at("revision") == 1 and shown.int_at("responses") == 0
    expect entries(shown) == [
      "team@1 0,0,0,0 ops 0/0 sales 0/0",
      "commute@1 0,0,0,0 car 0/0 bus 0/0 train 0/0",
      "parking@1 0,0,0,0",
      "boss@1 0,0,0,0 good 0/0 poor 0/0",
    ]

    expect column(shown, "questions", "versions.size") == "0 0 0 0"
    expect author.invite("ann").get("/summary").status() == 403
    expect add_person("stranger").client.get("{author.path}/summary").status() == 404
  })
}

test "the summary counts the submitted responses, and says why an answer is missing" {
  with_server(() => {
    shown = teams_story(1).get("/summary")
    expect shown.int_at("responses") == 2
    expect entries(shown) == [
      "team@1 2,0,0,0 ops 1/2 sales 1/2",
      "commute@1 2,0,0,0 car 1/2 bus 1/2 train 1/2",
      "parking@1 0,1,1,0",
      "boss@1 1,1,0,0 good 1/1 poor 0/1",
    ]
  })
}

test "the summary reads picks through a merge, and starts a new entry at a replacement" {
  with_server(() => {
    shown = teams_story(2).get("/summary")
    expect entries(shown)[1..] == [
      "commute@1 3,0,0,0 car 2/3 transit 2/3 bike 0/0",
      "parking@1 1,1,1,0",
      "boss@2 0,1,0,2 good 0/0 no 0/0",
      "boss@1 (gone) 1,1,0,1 good 1/1 poor 0/1",
    ]

    expect column(shown, "questions", "prompt") == "Team? Commute? Parking? Stay? Boss?"
    expect column(shown, "questions.1.versions", "version") == "1"
    expect shown.json_at("questions.1.versions.0.picked") == `{"car":2,"bus":2,"train":1}`
  })
}

test "a removed pick still counts, and later edits move nobody from one count to another" {
  with_server(() => {
    author = teams_story(3)
    shown = author.get("/summary")
    expect shown.int_at("revision") == 3 and shown.int_at("responses") == 4
    before = entries(shown)
    expect before[1..] == [
      "commute@1 4,0,0,0 car 2/4 transit 3/4 bike 1/1",
      "parking@1 1,2,1,0",
      "boss@2 1,1,0,2 good 1/1 no 0/1",
      "note@1 0,1,0,3",
      "boss@1 (gone) 1,1,0,2 good 1/1 poor 0/1",
    ]

    expect shown.json_at("questions.1.choices.2")
      == `{"id":"bike","label":"Bike","removed":true,"picked":1,"offered":1}`
    expect column(shown, "questions.1.versions", "version") == "1 3"
    expect column(shown, "questions.1.versions", "answered") == "3 1"

    expect author.change(drop_parking, 3).status() == 200
    expect entries(author.get("/summary"))
      == before[..2] + before[3..] + ["parking@1 (gone) 1,2,1,0"]
  })
}

test "an entry is read as of its last revision, even if nobody submitted at that" {
  with_server(() => {
    author = create_survey(body: teams_survey)
    author.add_response("commute=car,bus,train")
    for at, changes in [
      `{"op":"relabel_choice","question":"commute","choice":"car","label":"Van"}`,
      drop_parking,
      `{"op":"add_choice","question":"commute","choice":{"id":"bike","label":"Bike"}}`,
      "{merge_transit},{choice_removal("commute", "transit")},{choice_removal("commute", "car")}",
      `{"op":"reword_question","question":"commute","prompt":"Travel?"}`,
      `
        {"op":"replace_question","question":"commute","prompt":"Own?","kind":"single",
         "choices":[{"id":"car","label":"A car"},{"id":"transit","label":"A pass"}]}
        `,
      drop_commute,
    ] {
      expect author.change(changes, at + 1).status() == 200
    }

    shown = author.get("/summary")
    expect entries(shown)[2..]
      == ["commute@1 (gone) 1,0,0,0 bike 0/0 car 1/1 transit 1/1", "parking@1 (gone) 0,1,0,0"]
    expect shown.text_at("questions.2.prompt") == "Travel?"
    expect column(shown, "questions.2.choices", "label") == "Bike Van transit"
  })
}

test "a filtered summary is as if only the responses with that choice had been submitted" {
  with_server(() => {
    author = teams_story(3)
    sales = author.get("/summary?question=team&choice=sales")
    expect sales.int_at("responses") == 2
    expect entries(sales)[1] == "commute@1 2,0,0,0 car 1/2 transit 1/2 bike 1/1"

    // Response 1 picked a `good` too, but that meant something else.
    staying = author.get("/summary?question=boss&choice=good")
    expect staying.int_at("responses") == 1
    expect column(staying, "questions", "prompt") == "Team? Commute? Parking? Stay? Note?"

    expect author.get("/summary?question=commute&choice=bike").int_at("responses") == 1
    expect author.get("/summary?question=commute&choice=transit").int_at("responses") == 3
    expect author.get("/summary?question=boss&choice=no").int_at("responses") == 0
  })
}
