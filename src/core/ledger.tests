// A plain model of the summary and the export, from README.md. The real code works back from stored
// revisions. This writes down each request and submission as it's made, and counts from scratch. It
// shares types with the real code, and none of its functions.

import ./edits { Edit }
import ./model { AnswerSheet, Given, Item, Model }
import ./question { Slug }
import ./tallies { ChoiceCount, Entry, VersionCount }

// One meaning of a question, with the edits to it that reached a revision.
pub data Record {
  item: Item,
  same_since: Int,
  changes: List<Edit> = [],
  labels: Map<Slug, Text> = Map(),
}

fn Record.counts_as(self, picked: Slug) -> Slug {
  var id = picked
  for change in @changes {
    if change is :merge_choices(it) and it.question == @item.asked.id and it.choices.has(id) {
      id = it.into.id
    }
  }

  id
}

fn Record.has_part(self, ids: [Slug], choice: Slug) -> Bool {
  ids.any(id => @counts_as(id) == choice)
}

pub fn Record.removed(self) -> List<Slug> {
  @changes.filter_map(change => match change {
    :remove_choice(it) if it.question == @item.asked.id => some(copy it.choice)
    else => none
  })
}

// `record` is a position in the ledger's list.
pub data Mark { record: Int, status: Text, given: Given? }
pub data Filed { number: Int, marks: List<Mark> }

pub data Ledger { records: List<Record> = [], live: List<Int> = [], filed: List<Filed> = [] }

// Notes a request that was made on `before`. With no changes, it notes a new survey.
pub fn Ledger.publish(edit self, before: Model, changes: [Edit]) {
  var model = copy before, replaced = Map<Slug, (Int, Int)>()
  for at, change in changes {
    _ = model.apply(change)
    if change is :replace_question(it) {
      item = model.items.first_where(each => each.asked.id == it.question) else panic("it's there")
      replaced[it.question] = (item.version, at)
    }
  }

  var live = List<Int>()
  for item in model.items {
    (same_since, from) = replaced.get(item.asked.id) else (1, 0)
    known = @live.first_where(at => @records[at].item.asked.id == item.asked.id)
    if known is some(at) and not replaced.has(item.asked.id) {
      live.push(at)
    } else {
      live.push(@records.size)
      @records.push(Record { item, same_since })
    }

    edit record = @records[live[live.size - 1]]
    record.item = item
    record.changes.extend(changes[from..])
    for choice in item.asked.choices { record.labels[choice.id] = choice.label }
  }

  @live = live
}

pub fn Ledger.file(edit self, model: Model, sheet: AnswerSheet) {
  marks = List.filled_by(model.items.size, at => {
    given = copy sheet.answers.get(model.items[at].asked.id)
    unanswered = if model.asks(sheet, model.items[at]) { "passed" } else { "skipped" }
    Mark { record: @live[at], status: if given is none { unanswered } else { "answered" }, given }
  })

  @filed.push(Filed { number: @filed.size + 1, marks })
}

// Returns the ledger as if the only responses were those that count for a record's choice.
pub fn Ledger.only(self, record: Int, choice: Slug) -> Ledger {
  filed = @filed.filter(each => each.marks.any(mark => {
    mark.record == record
      and mark.given is some(given)
      and @records[record].has_part(given.picked, choice)
  }))

  Ledger { ..copy self, filed }
}

pub fn Ledger.entries(self) -> List<Entry> {
  marked = Set.of(@filed.flat_map(each => each.marks.map(mark => mark.record))).keys()
  gone = marked.filter(at => not @live.has(at)).map(at => @entry(at))
  @live.map(at => @entry(at)) + gone.sorted_by(entry => (entry.question[..], entry.same_since))
}

fn Ledger.entry(self, at: Int) -> Entry {
  record = @records[at]
  marks = @filed.flat_map(each => each.marks.filter(mark => mark.record == at))
  answers: List<Given> = marks.filter_map(mark => copy mark.given)
  choices = (record.item.choice_ids() + record.removed().sorted()).map(id => ChoiceCount {
    id,
    label: record.labels.get(id) else id,
    removed: record.removed().has(id),
    picked: answers.count(given => record.has_part(given.picked, id)),
    offered: answers.count(given => record.has_part(given.shown.choice_ids(), id)),
  })

  Entry {
    question: record.item.asked.id,
    same_since: record.same_since,
    live: @live.has(at),
    prompt: record.item.asked.prompt,
    answered: answers.size,
    passed: marks.count(mark => mark.status == "passed"),
    skipped: marks.count(mark => mark.status == "skipped"),
    absent: @filed.count(each => each.marks.all(mark => mark.record != at)),
    choices: choices.filter(choice => not choice.removed or choice.offered > 0),
    versions: Set.of(answers.map(given => given.shown.version)).keys().sorted().map(version => {
      version_count(answers.filter(given => given.shown.version == version))
    }),
  }
}

fn version_count(answers: [Given]) -> VersionCount {
  shown = answers[0].shown
  picked = Map.of(shown.choice_ids(), id => (copy id, answers.count(given => given.picked.has(id))))
  VersionCount { version: shown.version, wording: shown.wording(), answered: answers.size, picked }
}

// None of the model's words needs quotes. A text answer is "Words".
pub fn Ledger.lines(self) -> List<Text> {
  @filed.flat_map(each => each.marks.flat_map(mark => {
    record = @records[mark.record]
    start = "{each.number},{record.item.asked.id},{record.same_since},{mark.status}"
    line_ends(record, mark).map(end => "{start},{end}")
  }))
}

fn line_ends(record: Record, mark: Mark) -> List<Text> {
  given = mark.given else return [",,,,,"]
  seen = "{given.shown.version},{given.shown.asked.prompt}"
  if given.picked.is_empty() { return ["{seen},,,,Words"] }
  picked = given.shown.asked.choices.filter(choice => given.picked.has(choice.id))
  picked.map(choice => "{seen},{choice.id},{choice.label},{record.counts_as(choice.id)},")
}
