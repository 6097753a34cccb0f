// Edits that add, move and remove sections and whole questions. Whether the result is sound is left
// to `Survey.revised`. Without a `before`, a thing goes last.

import ./question { Label, NewQuestion, Question, Slug }
import ./survey { Content, Flaw, Section }

pub data AddSection { section: Section, before: Slug? = none }

pub fn AddSection.make(self, edit content: Content) {
  place_section(edit content, @section, @before)
}

pub data RenameSection { section: Slug, title: Label }

pub fn RenameSection.make(self, edit content: Content) {
  at = content.section_at(@section)
  content.sections[at].title = @title
}

pub data MoveSection { section: Slug, before: Slug? = none }

pub fn MoveSection.make(self, edit content: Content) {
  at = content.section_at(@section)
  if @before == @section { return }
  section = content.sections.remove(at)
  place_section(edit content, section, @before)
}

pub data RemoveSection { section: Slug }

pub fn RemoveSection.make(self, edit content: Content) {
  at = content.section_at(@section)
  _ = content.sections.remove(at)
  content.questions.retain(asked => asked.section != @section)
}

fn place_section(edit content: Content, take section: Section, before: Slug?) {
  at = if before is some(id) { content.section_at(id) } else { content.sections.size }
  content.sections.insert(at, section)
}

pub data AddQuestion { question: NewQuestion, before: Slug? = none }

pub fn AddQuestion.make(self, edit content: Content) {
  place_question(edit content, @question.first_version(), @before)
}

// Without a `section`, it stays in its own.
pub data MoveQuestion { question: Slug, section: Slug? = none, before: Slug? = none }

pub fn MoveQuestion.make(self, edit content: Content) {
  at = content.question_at(@question)
  own_section = content.questions[at].section
  if @before == @question and (@section else own_section) == own_section { return }
  var moved = content.questions.remove(at)
  if @section is some(id) { moved.section = id }
  place_question(edit content, moved, @before)
}

pub data RemoveQuestion { question: Slug }

pub fn RemoveQuestion.make(self, edit content: Content) {
  at = content.question_at(@question)
  _ = content.questions.remove(at)
}

fn place_question(edit content: Content, take placed: Question, before: Slug?) {
  id = before else return content.questions.push(placed)
  at = content.questions.find_where(asked => asked.id == id and asked.section == placed.section)
    else fail Flaw(:not_found, "section {placed.section} has no other question {id}")
  content.questions.insert(at, placed)
}
