// Random things for people to do to the model's survey. Ids come from short lists, so that they're
// often missing, taken or used before.

import random { Rng }
import ./edits { Edit }
import ./layout {
  AddQuestion, AddSection, MoveQuestion, MoveSection, RemoveQuestion, RemoveSection, RenameSection,
}
import ./model { Item, Model, people }
import ./question { Choice, ChoiceIds, Condition, Kind, Label, NewQuestion, Slug }
import ./rewrites {
  AddChoice, MergeChoices, RelabelChoice, RemoveChoice, ReplaceQuestion, RewordQuestion,
  SetConditions, SetRequired,
}
import ./samples { slug }
import ./survey { Section }

pub type Action =
  | answer(person: Int, item: Item, picked: List<Slug>?)
  | submit(person: Int)
  | request(List<Edit>)

pub const edit_kinds = 15

pub fn draw(edit rng: Rng, model: Model) -> Action {
  (person, roll) = (rng.below(people), rng.below(100))
  if roll < 1 { return :submit(person) }
  if roll < 35 or model.items.is_empty() { return :request(draw_request(edit rng, model)) }

  // Mostly it's a question that the person is asked.
  items = if roll < 45 { copy model.items } else { model.path(model.sheets[person]) }
  item = one_of(edit rng, items)
  if rng.below(10) == 0 { return :answer(person, item, none) }
  count = if item.asked.kind == :multiple { 1 + rng.below(3) } else { 1 }
  :answer(person, item, some_choices(edit rng, item, count))
}

// Returns the next thing that the person has to do to get their response submitted.
pub fn finish(model: Model, person: Int) -> Action {
  missing = model.missing(model.sheets[person])
  item = model.items.first_where(each => missing.has(each.asked.id)) else return :submit(person)
  :answer(person, item, some(copy item.choice_ids().first_items(1)))
}

// One impossible edit stops a whole request, so most of those are left out.
fn draw_request(edit rng: Rng, take model: Model) -> List<Edit> {
  var changes = List<Edit>()
  size = 1 + rng.below(3)
  while changes.size < size {
    change = draw_edit(edit rng, model)
    if model.apply(change) is not none or rng.below(3) == 0 { changes.push(change) }
  }

  changes
}

fn one_of<T: Copy>(edit rng: Rng, items: [T]) -> T {
  rng.choice(items) else panic("there's something to choose from")
}

fn any_id(edit rng: Rng, ids: Str) -> Slug { slug(one_of(edit rng, ids.words().list())) }

fn maybe(edit rng: Rng, id: Slug) -> Slug? {
  if rng.below(2) == 0 { id } else { none }
}

fn some_choices(edit rng: Rng, item: Item, count: Int) -> List<Slug> {
  var ids = item.choice_ids()
  rng.shuffle(edit ids)
  copy ids.first_items(count)
}

fn draw_edit(edit rng: Rng, model: Model) -> Edit {
  words: Label = if rng.below(2) == 0 { "Some words" } else { "Other words" }
  section = any_id(edit rng, "travel food extra")
  next_section = maybe(edit rng, any_id(edit rng, "travel food extra"))
  choice = Choice { id: any_id(edit rng, "car bus lunch no u v w x y z"), label: words }
  kind = one_of(edit rng, Kind.all)
  choices: List<Choice> = if kind == :text { [] } else { ["a", "b", "c", "x"].map(choice_called) }
  id = any_id(edit rng, "commute parking meals p q r s t u v")
  new = NewQuestion { id, section, prompt: words, kind, choices }

  items = if model.items.is_empty() {
    List.filled(1, Item { asked: new })
  } else {
    copy model.items
  }

  (item, other) = (one_of(edit rng, items), one_of(edit rng, items))
  (question, before) = (item.asked.id, maybe(edit rng, other.asked.id))
  own_choice = some_choices(edit rng, item, 1).first() else choice.id
  show_if = List.filled_by(rng.below(3), _ => {
    source = one_of(edit rng, items)
    ids: ChoiceIds = some_choices(edit rng, source, 1 + rng.below(3))
    if rng.below(3) == 0 {
      Condition { question: source.asked.id, none_of: ids }
    } else {
      Condition { question: source.asked.id, any_of: ids }
    }
  })

  // Removing a section is rare, or there'd soon be nothing left to edit.
  match rng.below(36) {
    0..=1 => :add_section(AddSection {
      section: Section { id: section, title: words },
      before: next_section,
    })
    2 => :rename_section(RenameSection { section, title: words })
    3..=4 => :move_section(MoveSection { section, before: next_section })
    5 if rng.below(3) == 0 => :remove_section(RemoveSection { section })
    5..=9 => :add_question(AddQuestion { question: NewQuestion { ..new, show_if }, before })
    10..=12 => :move_question(MoveQuestion { question, section: next_section, before })
    13 => :remove_question(RemoveQuestion { question })
    14 => :reword_question(RewordQuestion { question, prompt: words })
    15..=16 => :replace_question(ReplaceQuestion { question, prompt: words, kind, choices })
    17..=22 => :set_conditions(SetConditions { question, show_if })
    23 => :set_required(SetRequired { question, required: rng.below(2) == 0 })
    24..=26 => :add_choice(AddChoice { question, choice, before: maybe(edit rng, own_choice) })
    27 => :relabel_choice(RelabelChoice { question, choice: own_choice, label: words })
    28..=29 => :remove_choice(RemoveChoice { question, choice: own_choice })
    else => {
      merged = some_choices(edit rng, item, 2 + rng.below(2))
      :merge_choices(MergeChoices { question, choices: merged, into: choice })
    }
  }
}

fn choice_called(id: Str) -> Choice { Choice { id: slug(id), label: "A choice" } }
