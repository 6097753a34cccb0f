import json
import ./edits { Edit }
import ./layout
import ./question { Condition, NewQuestion }
import ./response { Picks }
import ./samples { answers_of, sample, slug }
import ./survey { Survey }

// Returns what these answers lose when the sample is edited.
fn lost(answers: Str, changes: Str) -> Text {
  var survey = sample()
  for change in json.decode<List<Edit>>("[{changes}]") {
    expect edits.apply(edit survey, change) is not :impossible(_)
  }

  response.losses(survey, answers_of(answers))
    .map(loss => "{loss.question}:{loss.reason}")
    .join(" ")
}

const driver: Str = "commute=car parking=no instead meals=breakfast,lunch wishes"

test "answers outlast new words, new choices and merges" {
  expect lost(driver, `
    {"op":"reword_question","question":"commute","prompt":"How do you come here?"},
    {"op":"relabel_choice","question":"commute","choice":"car","label":"Car or van"},
    {"op":"add_choice","question":"parking","choice":{"id":"often","label":"Often"}},
    {"op":"merge_choices","question":"meals","choices":["breakfast","lunch"],
     "into":{"id":"day","label":"Daytime"}},
    {"op":"merge_choices","question":"meals","choices":["dinner","day"],
     "into":{"id":"all","label":"Anything"}}
    `)
    == ""
}

test "removing a choice costs only the answers that picked it" {
  change = `{"op":"remove_choice","question":"meals","choice":"lunch"}`
  expect lost(driver, change) == "meals:replaced"
  expect lost("meals=breakfast,dinner", change) == ""
}

test "a replaced question loses its answer, even if the choices look the same" {
  expect lost(
    "meals=lunch wishes",
    `
      {"op":"replace_question","question":"meals","prompt":"Which do you skip?","kind":"multiple",
       "choices":[{"id":"lunch","label":"Lunch"}]}
      `,
  ) == "meals:replaced"
}

test "a question that's made unreachable takes those behind it" {
  expect lost(driver, `
    {"op":"set_conditions","question":"parking","show_if":[{"question":"commute","any_of":["bike"]}]},
    {"op":"remove_question","question":"wishes"}
    `)
    == "parking:unreachable instead:unreachable wishes:removed"
}

test "a question with several conditions needs them all" {
  change = `
    {"op":"set_conditions","question":"wishes","show_if":[
      {"question":"commute","any_of":["car"]},{"question":"meals","any_of":["lunch","dinner"]}]}
    `
  expect lost(driver, change) == ""
  expect lost("commute=car meals=breakfast wishes", change) == "wishes:unreachable"
  expect lost("commute=bus meals=lunch wishes", change) == "wishes:unreachable"
}

// ## A model
// The real code never touches an answer, and judges it by the latest survey alone. The model goes
// the obvious way, and rewrites its answers at each edit. Both read conditions from the real
// survey.

type Op =
  | move
  | remove
  | add
  | reword
  | replace
  | depend
  | free
  | add_choice
  | remove_choice
  | merge

// Its numbers choose among the questions and choices that there are at the time.
type Step { op: Op, question: u8, other: u8, choice: u8, is_last_of_request: Bool }

const any_question = ["commute", "parking", "meals", "wishes", "new"]
const any_choice = ["car", "bus", "lunch", "no", "x", "y", "z"]

fn Step.as_edit(self, survey: Survey) -> Edit? {
  questions = survey.content.questions
  if questions.is_empty() { return none }
  asked = questions[Int(@question) % questions.size]
  other = questions[Int(@other) % questions.size]
  fresh = Choice { id: slug(any_choice[Int(@other) % 7]), label: "Fresh" }
  question = asked.id
  match @op {
    :move =>
      :move_question(layout.MoveQuestion { question, section: other.section, before: other.id })
    :remove => :remove_question(layout.RemoveQuestion { question })
    :add => {
      id = slug(any_question[Int(@choice) % 5])
      new = NewQuestion {
        id,
        section: other.section,
        prompt: "New?",
        kind: :single,
        choices: [fresh],
      }

      :add_question(layout.AddQuestion { question: new, before: other.id })
    }
    :reword => :reword_question(RewordQuestion { question, prompt: other.wording.prompt })
    :replace => {
      (kind, choices) = (other.wording.kind, other.wording.choices)
      :replace_question(ReplaceQuestion { question, prompt: "Other?", kind, choices })
    }
    :depend => {
      condition = Condition { question: other.id, any_of: two_choices(other, @choice, @question) }
      :set_conditions(SetConditions { question, show_if: [condition] })
    }
    :free => :set_conditions(SetConditions { question, show_if: [] })
    :add_choice => :add_choice(AddChoice { question, choice: fresh })
    :remove_choice => {
      choices = two_choices(asked, @choice, @choice)
      :remove_choice(RemoveChoice { question, choice: try choices.first() })
    }
    :merge => {
      :merge_choices(MergeChoices {
        question,
        choices: two_choices(asked, @choice, @other),
        into: fresh,
      })
    }
  }
}

fn two_choices(asked: Question, first: u8, second: u8) -> List<Slug> {
  choices = asked.wording.choices
  if choices.is_empty() { return [] }
  [first, second].map(n => choices[Int(n) % choices.size].id)
}

fn model_edit(edit model: Picks, change: Edit) {
  match change {
    :remove_question(gone) => model.retain((id, _) => id != gone.question)
    :replace_question(gone) => model.retain((id, _) => id != gone.question)
    :remove_choice(gone) =>
      model.retain((id, picked) => id != gone.question or not picked.has(gone.choice))
    :merge_choices(merge) => if edit model.get(merge.question) is some(picked) {
      for edit id in picked {
        if merge.choices.has(id) { id = merge.into.id }
      }
    }
    else => {}
  }
}

fn model_asks(survey: Survey, model: Picks, id: Str) -> Bool {
  asked = survey.content.questions.first_where(other => other.id == id)
    else panic("a condition or an answer has outlived its question")
  asked.show_if.all(condition => {
    model_asks(survey, model, condition.question)
      and model.get(condition.question) is some(picked)
      and condition.any_of.any(choice => picked.has(choice))
  })
}

fn model_path(survey: Survey, model: Picks) -> List<Bool> {
  survey.content.questions.map(asked => model_asks(survey, model, asked.id))
}

fn compare_with_model(given: Str, steps: [Step]) {
  var survey = sample(), answers = answers_of(given), model = Picks()
  for id, answer in answers { model[id] = answer.choices }
  var wordings =
    Map.of(survey.content.questions, asked => ((copy asked.id, asked.version), copy asked.wording))

  for step in steps {
    change = step.as_edit(survey) else continue
    path = model_path(survey, model)
    if edits.apply(edit survey, change) is not :impossible(_) { model_edit(edit model, change) }
    if step.op == :merge { expect model_path(survey, model) == path }

    for asked in survey.content.questions {
      expect wordings.get_or_insert((copy asked.id, asked.version), asked.wording) == asked.wording
    }

    if not step.is_last_of_request { continue }
    for loss in response.losses(survey, answers) { _ = answers.swap_remove(loss.question) }
    unfitted = copy model
    model.retain((id, _) => model_asks(survey, unfitted, id))
    expect Set.of(answers.keys()) == Set.of(model.keys())
    expect response.standing(survey, answers) == model
  }
}

test "after any edits, responses match the model and a version has one wording" (
  steps: List<Step>,
) {
  for given in [driver, "commute=bus meals=dinner wishes"] { compare_with_model(given, steps) }
}
