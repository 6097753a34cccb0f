// A plain model of a survey and its responses, from README.md. The real code never touches an
// answer, and judges it by the latest survey's records. The model keeps no such records, and
// rewrites its answers at each edit. It shares types with the real code, and none of its functions.

import ./edits { Edit }
import ./question { Choice, ChoiceIds, Condition, NewQuestion, Slug, Wording }
import ./response { Loss, Reason }
import ./samples { new_survey }
import ./survey { Section }

pub data Item { asked: NewQuestion, version: Int = 1, used_choices: List<Slug> = [] }

pub fn Item.wording(self) -> Wording {
  Wording { prompt: @asked.prompt, kind: @asked.kind, choices: @asked.choices }
}

pub fn Item.choice_ids(self) -> List<Slug> { @asked.choices.map(choice => choice.id) }

// `picked` stays as it was given, and `means` follows the merges and removals.
pub data Given { shown: Item, picked: List<Slug>, means: List<Slug>, is_spoiled: Bool = false }

// One person's response.
pub data AnswerSheet {
  answers: Map<Slug, Given> = Map(),
  notices: Map<Slug, Reason> = Map(),
  is_submitted: Bool = false,
}

pub data Model {
  sections: List<Section>,
  items: List<Item>,
  used_ids: List<Slug>,
  sheets: List<AnswerSheet>,
}

pub const people = 3

pub fn Model.new() -> Model {
  new = new_survey()
  Model {
    sections: new.sections,
    items: new.questions.map(asked => Item { asked }),
    used_ids: new.questions.map(asked => asked.id),
    sheets: List.filled(people, AnswerSheet {}),
  }
}

// ## Answering

pub fn Model.asks(self, sheet: AnswerSheet, item: Item) -> Bool {
  item.asked.show_if.all(condition => {
    source = @items.first_where(other => other.asked.id == condition.question)
      else panic("a condition has outlived its question")
    @asks(sheet, source)
      and sheet.answers.get(condition.question) is some(given)
      and not given.is_spoiled
      and (condition.any_of is not some(wanted) or given.means.any(id => wanted.has(id)))
      and (condition.none_of is not some(barred) or given.means.all(id => not barred.has(id)))
  })
}

pub fn Model.path(self, sheet: AnswerSheet) -> List<Item> {
  @items.filter(item => @asks(sheet, item))
}

pub fn Model.missing(self, sheet: AnswerSheet) -> List<Slug> {
  @path(sheet)
    .filter(item => item.asked.required and not sheet.answers.has(item.asked.id))
    .map(item => item.asked.id)
}

// Without `picked`, it withdraws the answer. Returns false if that's refused.
pub fn Model.answer(edit self, person: Int, item: Item, picked: List<Slug>?) -> Bool {
  var sheet = copy @sheets[person]
  id = item.asked.id
  if sheet.is_submitted or not @asks(sheet, item) { return false }
  if picked is none and not sheet.answers.has(id) { return false }

  sheet.answers.retain((other, _) => other != id)
  if picked is some(ids) {
    sheet.answers[id] = Given { shown: item, picked: ids, means: ids }
    sheet.notices.retain((other, _) => other != id)
  }

  path = @path(sheet)
  sheet.answers.retain((other, _) => path.any(kept => kept.asked.id == other))
  @sheets[person] = sheet
  true
}

pub fn Model.submit(edit self, person: Int) -> Bool {
  if @sheets[person].is_submitted or not @missing(@sheets[person]).is_empty() { return false }
  @sheets[person].is_submitted = true
  true
}

// ## Editing

data Impossible {}

fn insist(is_true: Bool) {
  if not is_true { fail Impossible {} }
}

fn place_of(ids: [Slug], id: Slug?) -> Int {
  wanted = id else return ids.size
  ids.find(wanted) else fail Impossible {}
}

fn Model.section_at(self, id: Slug?) -> Int { place_of(@sections.map(section => section.id), id) }
fn Model.item_at(self, id: Slug?) -> Int { place_of(@items.map(item => item.asked.id), id) }

fn Model.place(edit self, take item: Item, before: Slug?) {
  at = @item_at(before)
  insist(before is none or @items[at].asked.section == item.asked.section)
  @items.insert(at, item)
}

fn Model.add_choice(edit self, id: Slug, choice: Choice, before: Slug?) {
  edit item = @items[@item_at(id)]
  insist(not (item.used_choices + item.choice_ids()).has(choice.id))
  item.asked.choices.insert(place_of(item.choice_ids(), before), choice)
}

fn Model.remove_choice(edit self, id: Slug, choice: Slug) {
  edit item = @items[@item_at(id)]
  item.asked.choices.remove(place_of(item.choice_ids(), choice))
  item.used_choices.push(choice)
}

fn Model.each_answer(edit self, id: Slug, change: fn(edit Given)) {
  for edit sheet in @sheets {
    if not sheet.is_submitted and edit sheet.answers.get(id) is some(given) { change(edit given) }
  }
}

fn Model.make(edit self, change: Edit) {
  match change {
    :add_section(it) => @sections.insert(@section_at(it.before), it.section)
    :rename_section(it) => @sections[@section_at(it.section)].title = it.title
    :move_section(it) => {
      at = @section_at(it.section)
      moved = @sections.remove(at)
      @sections.insert(if it.before == it.section { at } else { @section_at(it.before) }, moved)
    }
    :remove_section(it) => {
      @sections.remove(@section_at(it.section))
      @items.retain(item => item.asked.section != it.section)
    }
    :add_question(it) => {
      insist(not @used_ids.has(it.question.id))
      @used_ids.push(it.question.id)
      @place(Item { asked: it.question }, it.before)
    }
    :move_question(it) => {
      at = @item_at(it.question)
      var moved = copy @items[at]
      if it.section is some(section) { moved.asked.section = section }

      // It's placed while it's still there, since it may go before itself.
      place = @item_at(it.before)
      @place(moved, it.before)
      _ = @items.remove(if place <= at { at + 1 } else { at })
    }
    :remove_question(it) => _ = @items.remove(@item_at(it.question))
    :reword_question(it) => @items[@item_at(it.question)].asked.prompt = it.prompt
    :replace_question(it) => {
      insist(@items.all(item => item.asked.show_if.all(each => each.question != it.question)))
      edit item = @items[@item_at(it.question)]
      item.asked = NewQuestion {
        ..item.asked,
        prompt: it.prompt,
        kind: it.kind,
        choices: it.choices,
      }

      item.used_choices = []
      @each_answer(it.question, given => given.is_spoiled = true)
    }
    :set_conditions(it) => @items[@item_at(it.question)].asked.show_if = it.show_if
    :set_required(it) => @items[@item_at(it.question)].asked.required = it.required
    :add_choice(it) => @add_choice(it.question, it.choice, it.before)
    :relabel_choice(it) => {
      edit item = @items[@item_at(it.question)]
      item.asked.choices[place_of(item.choice_ids(), it.choice)].label = it.label
    }
    :remove_choice(it) => {
      for item in @items {
        own = item.asked.show_if.filter(each => each.question == it.question)
        insist(own.all(each => each.none_of is none) or own.any(each => each.none_of is none))
      }

      @remove_choice(it.question, it.choice)
      @each_answer(it.question, given => {
        given.means.retain(id => id != it.choice)
        if given.means.is_empty() { given.is_spoiled = true }
      })
    }
    :merge_choices(it) => @merge(it.question, it.choices, it.into)
  }
}

fn Model.merge(edit self, id: Slug, choices: [Slug], into: Choice) {
  insist(choices.size >= 2 and not choices.has(into.id))
  @add_choice(id, into, choices[0])
  for choice in choices { @remove_choice(id, choice) }
  @each_answer(id, given => {
    given.means = given.means.map(choice => if choices.has(choice) { into.id } else { choice })
  })

  for edit item in @items {
    for edit condition in item.asked.show_if {
      if condition.question != id { continue }
      condition = Condition {
        question: id,
        any_of: renamed(condition.any_of, choices, into.id),
        none_of: renamed(condition.none_of, choices, into.id),
      }
    }
  }
}

fn renamed(list: ChoiceIds?, choices: [Slug], into: Slug) -> ChoiceIds? {
  ids = try list
  if not choices.any(choice => ids.has(choice)) { return ids }
  insist(choices.all(choice => ids.has(choice)))
  ids.filter(choice => not choices.has(choice)) + [into]
}

fn Model.sort_and_check(edit self) {
  count = @items.size
  @items = @sections.flat_map(section => @items.filter(item => item.asked.section == section.id))
  insist(@items.size == count and Set.of(@sections.map(each => each.id)).size == @sections.size)
  for at, item in @items {
    insist(item.asked.choices.is_empty() == (item.asked.kind == :text))
    for Condition { question, any_of, none_of } in item.asked.show_if {
      (source, ids) = (@item_at(question), (any_of else []) + (none_of else []))
      insist(source < at and not ids.is_empty())
      insist(ids.all(id => @items[source].choice_ids().has(id)))
    }
  }
}

// Makes one edit of a request. Returns the questions that get a new version, or none if it's
// impossible.
pub fn Model.apply(edit self, change: Edit) -> List<Slug>? {
  var next = copy self, changed = List<Slug>()
  next.make(change) catch _ { return none }
  next.sort_and_check() catch _ { return none }
  for edit now in next.items {
    was = @items.first_where(item => item.asked.id == now.asked.id) else continue
    is_replaced = change is :replace_question(it) and it.question == now.asked.id
    if is_replaced or now.wording() != was.wording() or now.asked.show_if != was.asked.show_if {
      now.version += 1
      changed.push(now.asked.id)
    }
  }

  self = next
  changed
}

fn Model.lies_behind(self, id: Slug, sources: [Slug]) -> Bool {
  item = @items.first_where(each => each.asked.id == id) else return false
  item.asked.show_if.any(it => sources.has(it.question) or @lies_behind(it.question, sources))
}

// Returns the questions that a request's author is warned of. It doesn't look at any sheet.
pub fn Model.at_risk(self, changes: [Edit]) -> List<Slug> {
  var next = copy self, named = List<Slug>(), rerouted = List<Slug>()
  for change in changes {
    if change is :remove_section(it) {
      dropped = next.items.filter(item => item.asked.section == it.section)
      named += dropped.map(item => item.asked.id)
    }

    new_versions = next.apply(change) else panic("a request that's refused has no impact")
    match change {
      :remove_question(it) => named.push(it.question)
      :replace_question(it) => named.push(it.question)
      :remove_choice(it) => named.push(it.question)
      :set_conditions(it) if not new_versions.is_empty() => rerouted.push(it.question)
      else => {}
    }
  }

  ids = @items.map(item => item.asked.id)
  ids.filter(id => named.has(id) or rerouted.has(id) or next.lies_behind(id, rerouted))
}

fn Model.why_lost(self, sheet: AnswerSheet, id: Slug, given: Given) -> Reason? {
  item = @items.first_where(each => each.asked.id == id) else return :removed
  if given.is_spoiled { :replaced } else if not @asks(sheet, item) { :unreachable } else { none }
}

// Ends a request. Returns what the person's response loses.
pub fn Model.fit(edit self, person: Int) -> List<Loss> {
  sheet = copy @sheets[person]
  var lost = List<Loss>()
  if sheet.is_submitted { return lost }
  for id, given in sheet.answers {
    reason = @why_lost(sheet, id, given) else continue
    lost.push(Loss { question: id, reason })
    @sheets[person].answers.retain((other, _) => other != id)
    @sheets[person].notices[id] = reason
  }

  lost
}
