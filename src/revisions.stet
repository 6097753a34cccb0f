// A survey is stored as a series of revisions, which never change. The last is the live one.

import error
import json { Json }
import sql { Row }
import server/db { Tx }
import server/row
import ./access { Author, Member }
import ./core/edits { Edit, Verdict }
import ./core/question { Question, Slug, Wording }
import ./core/survey { Section, Survey }

// The largest survey, as stored JSON. Every answer reads the live revision, so this bounds its
// cost.
pub const max_bytes = 512 * 1024

pub data Revision { number: Int, survey: Survey }

// Keeps a caller from acting on a survey that has been edited since they looked at it.
pub fn Revision.check_was_seen(self, seen: Int) {
  if seen != @number {
    fail error.conflict("the survey is now at revision {@number}", code: "survey_changed")
  }
}

data Stored is Row { number: Int, survey: json.AsText<Survey> }

fn Stored.revision(take self) -> Revision { Revision { number: @number, survey: @survey.value } }

pub fn current(edit tx: Tx, member: Member) -> Revision {
  last =
    tx.one<Stored>("select number, survey from {member.revisions()} order by number desc limit 1")
  row.required(last).revision()
}

pub fn find(edit tx: Tx, member: Member, number: Int) -> Revision? {
  stored =
    try tx.one<Stored>("select number, survey from {member.revisions()} where number = {number}")
  stored.revision()
}

// Returns each question as of the last revision that had its meaning. They're given as of revision
// `had`, and revision `lacked` has none of them. A meaning never comes back, so this can bisect.
pub fn last_forms(
  edit tx: Tx,
  member: Member,
  questions: [Question],
  had: Int,
  lacked: Int,
) -> List<Question> {
  if questions.is_empty() or lacked - had <= 1 { return copy questions }
  middle = had + (lacked - had) / 2
  survey = row.required(find(edit tx, member, middle)).survey
  gone = questions.filter(was => survey.later_form(was) is none)
  kept: List<Question> = questions.filter_map(was => copy survey.later_form(was))

  // allow(may-not-terminate): each call has half of the range
  last_forms(edit tx, member, gone, had, middle) + last_forms(edit tx, member, kept, middle, lacked)
}

pub fn check_size(survey: Survey) {
  if json.encode(survey).size > max_bytes {
    fail error.new(422, "a survey takes up to {max_bytes} bytes", code: "too_large")
  }
}

data Version is Row { question: Text, version: Int, wording: json.AsText<Wording> }

// Returns the wording of each of these versions of a question.
pub fn wordings(edit tx: Tx, member: Member, question: Str, versions: [Int]) -> Map<Int, Wording> {
  found = tx.all<Version>("""
    select question, version, wording from {member.versions()}
    where question = {question} and version = any({versions})
    """)
  Map.of(found, each => (each.version, copy each.wording.value))
}

data Labeled is Row { id: Slug, label: Text }

// Returns the last label of each of a question's removed choices, if a revision ever showed it.
pub fn removed_labels(edit tx: Tx, member: Member, asked: Question) -> Map<Slug, Text> {
  if asked.removed_choices.is_empty() { return Map() }
  found = tx.all<Labeled>("""
    select distinct on (id) id, label
    from {member.versions()}, jsonb_to_recordset(wording -> 'choices') as choice (id text, label text)
    where question = {asked.id} and version between {asked.same_since} and {asked.version}
      and id = any({asked.removed_choices})
    order by id, version desc
    """)
  Map.of(found, each => (copy each.id, copy each.label))
}

// One of the edits that led to a revision.
pub data Step is Json { change: Edit, verdict: Verdict }

pub fn publish(edit tx: Tx, author: Author, revision: Revision, take steps: List<Step> = []) {
  tx.execute("""
    insert into {author.revisions()} (number, survey, steps)
    values ({revision.number}, {json.AsText(revision.survey)}, {json.AsText(steps)})
    """)

  versions = revision.survey.content.questions.map(asked => {
    Version { question: asked.id, version: asked.version, wording: json.AsText(asked.wording) }
  })

  // Most are there already. If one of those has another wording, the database refuses the commit.
  _ = tx.insert_all(
    author.versions(),
    versions,
    on_conflict: "(survey_id, question, version) do nothing",
  )
}

pub data RevisionView is Json {
  revision: Int,
  title: Text,
  sections: List<Section>,
  questions: List<Question>,
}

pub fn Revision.view(self) -> RevisionView {
  content = @survey.content
  RevisionView {
    revision: @number,
    title: content.title,
    sections: content.sections,
    questions: content.questions,
  }
}
