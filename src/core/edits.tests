import random
import ./actions
import ./impact
import ./model { Model, people }
import ./question { Choice, Wording }
import ./response { Answer, Answers }
import ./samples {
  any_of, choice_removal, edited, edits_of, make_all, new_conditions, none_of, order_of, sample,
  slug,
}
import ./survey { Section }

// Tries some edits on the sample, and returns it with each one's class or flaw.
fn classed(changes: Str) -> (Survey, Text) {
  var survey = sample()
  words = apply_all(edit survey, edits_of(changes)).map(verdict => match verdict {
    :harmless => "harmless"
    :new_version(new) => "new:{new.questions.join(",")}"
    :impossible(flaw) => "{flaw.code}"
  })

  (survey, words.join(" "))
}

fn classes(changes: Str) -> Text { classed(changes).1 }

fn order_after_harmless(change: Str) -> Text {
  (survey, class) = classed(change)
  expect class == "harmless"
  order_of(survey)
}

test "moving things is harmless if conditions still look back" {
  expect order_after_harmless(`{"op":"move_question","question":"wishes","before":"meals"}`)
    == "commute parking instead wishes meals"
  expect order_after_harmless(`{"op":"move_question","question":"instead","section":"food"}`)
    == "commute parking meals wishes instead"
  expect order_after_harmless(`{"op":"move_question","question":"wishes","section":"travel"}`)
    == "commute parking instead wishes meals"
  expect order_after_harmless(`{"op":"move_section","section":"food","before":"travel"}`)
    == "meals wishes commute parking instead"
}

test "a question that's moved before itself stays where it is" {
  expect order_after_harmless(`{"op":"move_question","question":"meals","before":"meals"}`)
    == order_of(sample())
}

test "a question can't be parted from the one that it depends on" {
  expect classes(
    each(
      `{"op":"move_question","question":"parking","before":"commute"}`,
      `{"op":"move_question","question":"commute","section":"food"}`,
      `{"op":"remove_question","question":"parking"}`,
    )
  ) == "broken_condition"
}

test "a section goes with its own conditions, but not if another section depends on it" {
  expect order_after_harmless(`{"op":"remove_section","section":"travel"}`) == "meals wishes"
  expect classes(`
    {"op":"move_question","question":"instead","section":"food"},
    {"op":"remove_section","section":"travel"},
    {"op":"move_section","section":"travel"}
    `)
    == "harmless broken_condition broken_condition"
}

test "sections and questions can be added anywhere" {
  (survey, verdicts) = classed(`
    {"op":"add_section","section":{"id":"you","title":"Yuo"},"before":"travel"},
    {"op":"rename_section","section":"you","title":"You"},
    {"op":"add_question","question":{"id":"team","section":"you","prompt":"Team?","kind":"text"}},
    {"op":"add_question","question":{"id":"job","section":"you","prompt":"Job?","kind":"text"},
     "before":"team"}
    `)
  expect verdicts == "harmless harmless harmless harmless"
  expect order_of(survey) == "job team commute parking instead meals wishes"
  expect survey.content.sections[0].title == "You"
}

test "a question's id is never used again" {
  expect classes(`
    {"op":"add_question","question":{"id":"wishes","section":"food","prompt":"?","kind":"text"}},
    {"op":"remove_section","section":"food"},
    {"op":"add_question","question":{"id":"wishes","section":"travel","prompt":"?","kind":"text"}}
    `)
    == "id_taken harmless id_taken"
}

test "an edit of something that isn't there is impossible" {
  expect classes(
    each(
      `{"op":"remove_section","section":"pay"}`,
      `{"op":"move_section","section":"food","before":"pay"}`,
      `{"op":"remove_question","question":"pay"}`,
      `{"op":"move_question","question":"wishes","section":"pay"}`,
      `{"op":"move_question","question":"wishes","before":"commute"}`,
    )
  ) == "not_found"
}

test "a change to what a question asks, or of whom, needs a new version" {
  (survey, class) = classed(
    each(
      `{"op":"reword_question","question":"meals","prompt":"Which meals?"}`,
      `{"op":"replace_question","question":"meals","prompt":"Any allergies?","kind":"text"}`,
      `{"op":"set_conditions","question":"meals","show_if":[{"question":"commute","any_of":["bus"]}]}`,
      `{"op":"add_choice","question":"meals","choice":{"id":"tea","label":"Tea"},"before":"dinner"}`,
      `{"op":"relabel_choice","question":"meals","choice":"dinner","label":"Supper"}`,
      `{"op":"remove_choice","question":"meals","choice":"dinner"}`,
    )
  )
  expect class == "new:meals"
  expect survey.content.questions.map(asked => asked.version) == [1, 1, 1, 2, 1]
}

expect classes(`{"op":"reword_question","question":"parking","prompt":"Can you park?"}`)
  == "harmless"

expect classes(
  `{"op":"replace_question","question":"wishes","prompt":"What's missing?","kind":"text"}`
) == "new:wishes"

test "requiring an answer is harmless" {
  (survey, class) = classed(`{"op":"set_required","question":"wishes","required":true}`)
  expect class == "harmless" and survey.content.questions[4].required
}

test "a choice that a condition names can't go, even if its id would stay" {
  expect classes(`
    {"op":"remove_choice","question":"commute","choice":"car"},
    {"op":"replace_question","question":"parking","prompt":"Were you fined?","kind":"single",
     "choices":[{"id":"yes","label":"Yes"},{"id":"no","label":"No"}]},
    {"op":"merge_choices","question":"commute","choices":["car","bike"],
     "into":{"id":"own","label":"My own vehicle"}}
    `)
    == "broken_condition broken_condition broken_condition"
}

test "conditions follow a merge of choices that they treat alike" {
  (survey, verdicts) = classed(`
    {"op":"set_conditions","question":"parking",
     "show_if":[{"question":"commute","any_of":["car","train","bike"]}]},
    {"op":"merge_choices","question":"commute","choices":["car","bike"],
     "into":{"id":"own","label":"My own vehicle"}}
    `)
  expect verdicts == "new:parking new:commute,parking"
  expect survey.content.questions[0].wording.choices.map(choice => choice.id).join(" ")
    == "own bus train"
  expect survey.content.questions[1].show_if[0].any_of?.join(" ") == "train own"
}

test "a none_of follows a merge of choices that it treats alike, and stops any other" {
  (survey, verdicts) = classed(`
    {"op":"set_conditions","question":"wishes",
     "show_if":[{"question":"meals","none_of":["breakfast","lunch"]}]},
    {"op":"merge_choices","question":"meals","choices":["lunch","dinner"],
     "into":{"id":"hot","label":"Hot"}},
    {"op":"merge_choices","question":"meals","choices":["breakfast","lunch"],
     "into":{"id":"day","label":"Daytime"}}
    `)
  expect verdicts == "new:wishes broken_condition new:meals,wishes"
  expect json.encode(survey.content.questions[4].show_if)
    == `[{"question":"meals","none_of":["day"]}]`
}

test "a question that a none_of names keeps its choices, unless an any_of stands beside that" {
  no_lunch = none_of("meals", "lunch")
  for (conditions, removed, class) in [
    (no_lunch, "dinner", "broken_condition"),
    (no_lunch, "tea", "not_found"),
    ("{no_lunch},{any_of("commute", "car")}", "dinner", "broken_condition"),
    ("{no_lunch},{any_of("meals", "breakfast")}", "dinner", "new:meals"),
    ("{no_lunch},{any_of("meals", "breakfast")}", "lunch", "broken_condition"),
    (none_of("commute", "car"), "dinner", "new:meals"),
  ] {
    changes = [new_conditions("wishes", conditions), choice_removal("meals", removed)]
    expect classes(changes.join(",")) == "new:wishes {class}"
  }
}

// Returns one of the ways that a question can depend on commute, which may be not at all.
fn any_conditions_on_commute() -> Text {
  var conditions = List<Text>()
  (wanted, unwanted) = (each("", "car", "bus"), each("", "car", "train"))
  if wanted != "" { conditions.push(any_of("commute", wanted)) }
  if unwanted != "" { conditions.push(none_of("commute", unwanted)) }
  conditions.join(",")
}

test "a refusal to remove a choice names a question that lists it, or gives a way that works" {
  dependents = ["parking", "wishes"].map(id => (slug(id), any_conditions_on_commute()))
  var survey =
    edited(dependents.map(((id, conditions)) => new_conditions(id, conditions)).join(","))

  choice = each("car", "bus", "train", "bike")
  removal = json.decode<Edit>(choice_removal("commute", choice))
  listing = dependents.filter(((_, conditions)) => conditions.contains(json.quote(choice)))
  :impossible(flaw) = apply(edit survey, removal) else {
    expect listing.is_empty()
    return
  }

  expect flaw.code == :broken_condition
  if listing.first() is some((id, _)) {
    expect flaw.message == "{id} depends on commute having the choice {choice}"
    return
  }

  // Clearing the condition that it names may bring another question's to light.
  var refusal = some(flaw), restoring = List<Text>()
  while refusal is some(Flaw { message, .. }) {
    expect message.contains("clear the condition, remove the choice and set the condition again")
    (id, conditions) = dependents.first_where(((id, _)) => message.starts_with("{id} depends"))
      else panic("it names one of the two")
    expect make_all(edit survey, new_conditions(id, ""))[0] is :new_version(_)
    restoring.push(new_conditions(id, conditions))
    refusal = if apply(edit survey, removal) is :impossible(next) { next } else { none }
  }

  expect make_all(edit survey, restoring.join(",")).all(verdict => verdict is :new_version(_))
}

test "a question's only choice is refused for the none_of that lists it" {
  var survey = edited(`
    {"op":"remove_choice","question":"meals","choice":"breakfast"},
    {"op":"remove_choice","question":"meals","choice":"dinner"},
    {"op":"set_conditions","question":"wishes","show_if":[{"question":"meals","none_of":["lunch"]}]}
    `)
  removal = json.decode<Edit>(choice_removal("meals", "lunch"))
  expect apply(edit survey, removal)
    == :impossible(Flaw(:broken_condition, "wishes depends on meals having the choice lunch"))
}

test "changing only a condition's sort needs a new version" {
  change = `
    {"op":"set_conditions","question":"parking","show_if":[{"question":"commute","none_of":["car"]}]}
    `
  expect classes("{change},{change},{change.replace("none_of", "any_of")}")
    == "new:parking harmless new:parking"
}

test "a choice's id isn't used again" {
  expect classes(`
    {"op":"merge_choices","question":"commute","choices":["bus","train"],"into":{"id":"bus","label":"B"}},
    {"op":"merge_choices","question":"commute","choices":["bus","train"],"into":{"id":"t","label":"T"}},
    {"op":"add_choice","question":"commute","choice":{"id":"bus","label":"Shuttle"}},
    {"op":"remove_choice","question":"commute","choice":"bike"},
    {"op":"add_choice","question":"commute","choice":{"id":"bike","label":"Motorbike"}}
    `)
    == "id_taken new:commute id_taken new:commute id_taken"
}

test "a merge takes several choices that exist, and a question keeps one" {
  expect classes(`
    {"op":"merge_choices","question":"commute","choices":["bus"],"into":{"id":"t","label":"T"}},
    {"op":"merge_choices","question":"commute","choices":["bus","bus"],"into":{"id":"t","label":"T"}},
    {"op":"merge_choices","question":"commute","choices":["bus","boat"],"into":{"id":"t","label":"T"}},
    {"op":"remove_choice","question":"parking","choice":"yes"},
    {"op":"remove_choice","question":"parking","choice":"no"}
    `)
    == "bad_choices bad_choices not_found new:parking bad_choices"
}

// Returns edits that ask for the survey to be just as it is.
fn restatements(content: Content) -> List<Edit> {
  var changes = List<Edit>()
  for at, Section { id: section, title } in content.sections {
    changes.push(:rename_section(layout.RenameSection { section, title }))
    for before in [some(copy section), content.sections.get(at + 1).map(next => copy next.id)] {
      changes.push(:move_section(layout.MoveSection { section, before }))
    }
  }

  for at, asked in content.questions {
    Question { id: question, wording, required, show_if, .. } = asked
    changes.push(:reword_question(rewrites.RewordQuestion { question, prompt: wording.prompt }))
    changes.push(:set_required(rewrites.SetRequired { question, required }))
    changes.push(:set_conditions(rewrites.SetConditions { question, show_if }))
    for Choice { id: choice, label } in wording.choices {
      changes.push(:relabel_choice(rewrites.RelabelChoice { question, choice, label }))
    }

    next = content.questions[at + 1..].first_where(other => other.section == asked.section)
    for before in [some(copy question), next.map(other => copy other.id)] {
      for section in [some(copy asked.section), none] {
        changes.push(:move_question(layout.MoveQuestion { question, section, before }))
      }
    }
  }

  changes
}

test "after any edits, one that asks for what's already so is harmless" (seed: u64) {
  var trial = Trial {}
  trial.run(seed)
  for change in restatements(trial.survey.content) {
    var survey = copy trial.survey
    expect apply(edit survey, change) is :harmless
    expect survey == trial.survey
  }
}

// ## Against the model

// The real survey and unfinished responses, beside the model of them.
type Trial {
  survey: Survey = sample(),
  answers: List<Answers> = List.filled(people, Answers()),
  model: Model = Model(),
  wordings: Map<(Slug, Int), Wording> = Map(),
  seen: Set<Text> = Set(),  // The kinds of edit that were made, and of loss.
  tried_near_none_of: Set<Text> = Set(),
}

fn Trial.run(edit self, seed: u64) {
  var rng = random.new(seed)
  for _ in 0..100 {
    match actions.draw(edit rng, @model) {
      :answer(person, item, picked) => if @model.answer(person, item, picked) {
        @answers[person].retain((id, _) => id != item.asked.id)
        if picked is some(choices) {
          @answers[person][item.asked.id] = Answer { version: item.version, choices }
        }

        _ = @fit(person)
      }
      :submit(_) => {}
      :request(changes) => @request(changes)
    }

    @compare()
  }
}

fn Trial.fit(edit self, person: Int) -> List<response.Loss> {
  lost = response.losses(@survey, @answers[person])
  @answers[person].retain((id, _) => lost.all(loss => loss.question != id))
  lost
}

fn op_of(change: Edit) -> Text { json.parse(json.encode(change)).at("op").text() }

fn Trial.has_answer_behind_none_of(self) -> Bool {
  @survey.content.questions.any(asked => {
    asked.show_if.any(it => it.none_of is not none) and @answers.any(given => given.has(asked.id))
  })
}

fn Trial.request(edit self, changes: [Edit]) {
  (survey_before, model_before) = (copy @survey, copy @model)
  var made = List<Edit>(), verdicts = List<Verdict>()
  for change in changes {
    paths = @model.sheets.map(sheet => @model.path(sheet).map(item => item.asked.id))
    if @has_answer_behind_none_of() { @tried_near_none_of.add(op_of(change)) }
    verdict = apply(edit @survey, change)
    new_versions: List<Slug>? = match verdict {
      :harmless => some([])
      :new_version(new) => new.questions
      :impossible(_) => none
    }

    expect new_versions == @model.apply(change)
    if new_versions is not none {
      @seen.add(op_of(change))
      made.push(change)
      verdicts.push(verdict)
    }

    if change is :merge_choices(_) {
      expect @model.sheets.map(sheet => @model.path(sheet).map(item => item.asked.id)) == paths
    }

    for asked in @survey.content.questions {
      expect @wordings.get_or_insert((copy asked.id, asked.version), asked.wording) == asked.wording
    }
  }

  at_risk = impact.at_risk(made, verdicts, survey_before, @survey)
  expect at_risk == model_before.at_risk(made)
  for person in 0..people {
    lost = @fit(person)
    expect lost == @model.fit(person) and lost.all(loss => at_risk.has(loss.question))
    for loss in lost { @seen.add(loss.reason.name) }
    if @model.sheets[person].answers.any((_, given) => given.means.size < given.picked.size) {
      @seen.add("only some picks")
    }
  }
}

fn Trial.compare(self) {
  questions = @survey.content.questions
  expect @survey.content.sections == @model.sections and questions.size == @model.items.size
  for at, item in @model.items {
    (real, asked) = (questions[at], item.asked)
    expect real.id == asked.id and real.section == asked.section and real.version == item.version
    expect real.wording == item.wording() and real.show_if == asked.show_if
    expect real.required == asked.required
  }

  for person, sheet in @model.sheets {
    picks = response.standing(@survey, @answers[person])
    expect @answers[person].keys() == sheet.answers.keys()
    expect picks == Map.of_pairs(sheet.answers.map((id, given) => (copy id, copy given.means)))
    expect response.missing(@survey, picks) == @model.missing(sheet)
    expect questions.map(asked => response.is_reachable(asked, picks))
      == @model.items.map(item => @model.asks(sheet, item))
  }
}

test "after any answers and edits, the survey and its responses match the model" (seed: u64) {
  var trial = Trial {}
  trial.run(seed)
}

test "those runs make every kind of edit, lose answers for each reason, and keep some with fewer picks" {
  var seen = Set<Text>()
  for seed in 0..20 {
    var trial = Trial {}
    trial.run(u64(seed))
    seen.add_all(trial.seen)
  }

  expect seen.size == actions.edit_kinds + response.Reason.all.size + 1
}

test "those runs try every kind of edit while someone has an answer behind a none_of" {
  var tried = Set<Text>()
  for seed in 0..100 {
    var trial = Trial {}
    trial.run(u64(seed))
    tried.add_all(trial.tried_near_none_of)
  }

  expect tried.size == actions.edit_kinds
}
