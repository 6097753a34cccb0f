import json
import server/scenarios
import ./core/question { Choice }
import ./core/samples { slug }
import ./main { with_server }
import ./stories { drop_food, drop_parking, merge_transit, teams_story, teams_survey }
import ./visits { add_person, create_survey, exported }

with scenarios

const first_lines: List<Text> = [
  "1,team,1,answered,1,Team?,ops,Ops,ops,",
  "1,commute,1,answered,1,Commute?,bus,Bus,transit,",
  "1,commute,1,answered,1,Commute?,train,Train,transit,",
  "1,parking,1,skipped,,,,,,",
  "1,boss,1,answered,1,Boss?,good,Good,good,",
]

const third_lines: List<Text> = [
  "3,team,1,answered,1,Team?,ops,Ops,ops,",
  "3,commute,1,answered,1,Commute?,car,Car,car,",
  "3,commute,1,answered,1,Commute?,bus,Bus,transit,",
  `3,parking,1,answered,1,Parking?,,,,"'=Roof, ""top"""`,
  "3,boss,2,passed,,,,,,",
]

test "until somebody submits, the export is its header" {
  with_server(() => {
    author = create_survey(body: teams_survey)
    author.fill_in("team=ops")
    expect exported(author.invite("analyst", "analyst").get("/export")).is_empty()
    expect author.invite("ann").get("/export").status() == 403
    expect add_person("stranger").client.get("{author.path}/export").status() == 404
  })
}

test "the export has each response as it was given, and what its picks count as" {
  with_server(() => {
    author = teams_story(3)
    all = exported(author.get("/export"))
    expect all[..5] == first_lines and all[9..14] == third_lines
    expect all[14..] == [
      "4,team,1,answered,1,Team?,sales,Sales,sales,",
      "4,commute,1,answered,3,Commute?,transit,Transit,transit,",
      "4,commute,1,answered,3,Commute?,bike,Bike,bike,",
      "4,parking,1,passed,,,,,,",
      "4,boss,2,answered,2,Stay?,good,Good,good,",
      "4,note,1,passed,,,,,,",
    ]

    expect exported(author.get("/export?limit=1")) == first_lines
    expect exported(author.get("/export?after=2&limit=1")) == third_lines
    expect exported(author.get("/export?after=2&limit=1000000")) == all[9..]
    expect exported(author.get("/export?after=&limit=")) == all
    expect exported(author.get("/export?after=9223372036854775807")).is_empty()
    for query in ["after=-1", "after=x", "limit=0"] {
      expect author.get("/export?{query}").status() == 400
    }

    expect author.change(drop_parking, 3).status() == 200
    expect exported(author.get("/export")) == all
  })
}

test "each column of people's words gets a mark if it could run as a formula" {
  with_server(() => {
    author = create_survey(body: `
      {"title": "Signs", "sections": [{"id": "s", "title": "S"}],
       "questions": [
         {"id": "-a", "section": "s", "prompt": "=A", "kind": "single",
          "choices": [{"id": "-c", "label": "+C"}]},
         {"id": "-b", "section": "s", "prompt": "@B", "kind": "text"}]}
      `)
    author.add_response("-a=-c -b:+T")
    expect exported(author.get("/export"))
      == ["1,'-a,1,answered,1,'=A,'-c,'+C,'-c,", "1,'-b,1,answered,1,'@B,,,,'+T"]
  })
}

test "a filtered export keeps the responses' numbers, and its limit counts those that pass" {
  with_server(() => {
    (author, ops) = (teams_story(3), "/export?question=team&choice=ops")
    expect exported(author.get(ops)) == first_lines + third_lines
    expect exported(author.get("{ops}&after=1&limit=1")) == third_lines
    expect author.change(drop_parking, 3).status() == 200
    expect exported(author.get(ops)) == first_lines + third_lines
  })
}

test "whatever fails, an export that ends well is whole" {
  set_time_limit(5m)
  with_server(() => {
    author = create_survey()

    // Its first response is too large to be held back, and the second needs more statements.
    wordy = author.invite("wordy")
    wide = json.object()
      .put("op", "replace_question")
      .put("question", "meals")
      .put("prompt", "🙂".repeat(1000))
      .put("kind", "multiple")
      .put("choices", List.filled_by(20, i => Choice { id: slug("c{i}"), label: "C" }))
      .finish()
    expect author.change(wide).status() == 200
    expect wordy.pick("meals", List.filled_by(20, i => "c{i}").join(","), 2).status() == 204
    expect wordy.pick("commute", "bike", 2).status() == 204 and wordy.submit(2).status() == 200
    expect author.change(drop_food, 2).status() == 200
    expect author.change(merge_transit, 3).status() == 200
    expect author.pick("commute", "transit", 4).status() == 204 and author.submit(4).status() == 200

    whole = author.get("/export").body
    reply = simulate(() => author.get("/export"))
    if reply.end is :status(200) { expect reply.body == whole }
  })
}
