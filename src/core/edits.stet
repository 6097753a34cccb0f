// The edits that an author can ask for, and how each is classed. An edit's class comes from what it
// does to the survey, so a new kind of edit needs no rule of its own.

import json { Json }
import ./layout
import ./question { Slug }
import ./rewrites
import ./survey { Content, Flaw, Survey }

pub type Edit =
  | add_section(layout.AddSection)
  | rename_section(layout.RenameSection)
  | move_section(layout.MoveSection)
  | remove_section(layout.RemoveSection)
  | add_question(layout.AddQuestion)
  | move_question(layout.MoveQuestion)
  | remove_question(layout.RemoveQuestion)
  | reword_question(rewrites.RewordQuestion)
  | replace_question(rewrites.ReplaceQuestion)
  | set_conditions(rewrites.SetConditions)
  | set_required(rewrites.SetRequired)
  | add_choice(rewrites.AddChoice)
  | relabel_choice(rewrites.RelabelChoice)
  | remove_choice(rewrites.RemoveChoice)
  | merge_choices(rewrites.MergeChoices)

pub Edit is Json { tag = :member("op") }

fn Edit.make(self, edit content: Content) {
  match self {
    :add_section(change) => change.make(edit content)
    :rename_section(change) => change.make(edit content)
    :move_section(change) => change.make(edit content)
    :remove_section(change) => change.make(edit content)
    :add_question(change) => change.make(edit content)
    :move_question(change) => change.make(edit content)
    :remove_question(change) => change.make(edit content)
    :reword_question(change) => change.make(edit content)
    :replace_question(change) => change.make(edit content)
    :set_conditions(change) => change.make(edit content)
    :set_required(change) => change.make(edit content)
    :add_choice(change) => change.make(edit content)
    :relabel_choice(change) => change.make(edit content)
    :remove_choice(change) => change.make(edit content)
    :merge_choices(change) => change.make(edit content)
  }
}

pub data NewVersions { questions: List<Slug> }

pub type Verdict = harmless | new_version(NewVersions) | impossible(Flaw)
pub Verdict is Json { tag = :member("class") }

// Makes the edit, unless it's impossible.
pub fn apply(edit survey: Survey, change: Edit) -> Verdict {
  claim if result is :impossible(_) { identical(survey, old survey) }

  // A question only asks something else in a later version, and never after a harmless edit.
  claim every now in survey.content.questions {
    every was in (old survey).content.questions {
      if was.id == now.id and (result is :harmless or now.version <= was.version) {
        now.version == was.version and now.wording == was.wording and now.show_if == was.show_if
      }
    }
  }

  var content = copy survey.content
  change.make(edit content) catch flaw { return :impossible(flaw) }
  next = survey.revised(content) catch flaw { return :impossible(flaw) }
  changed = next.content.questions.filter(now => {
    survey.question(now.id) is some(was) and was.version != now.version
  })

  survey = next
  if changed.is_empty() { return :harmless }
  :new_version(NewVersions { questions: changed.map(asked => asked.id) })
}
