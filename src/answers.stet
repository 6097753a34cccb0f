// Stored answers. Each names the question version that was answered, whose wording never changes.

import json { Json }
import sql { Row }
import server/db { Tx }
import ./access { Member, StoredAnswer }
import ./core/question { Choice, ChoiceIds, Slug, Wording }
import ./core/response { Answer, Answers }

data Picked is Row { account_id: Int, question: Slug, version: Int, choices: ChoiceIds }

// Returns each account's answers, without their texts.
pub fn load(edit tx: Tx, rows: sql.Rows<StoredAnswer>) -> Map<Int, Answers> {
  var by_account = Map<Int, Answers>()
  for row in tx.all<Picked>("select account_id, question, version, choices from {rows}") {
    answer = Answer { version: row.version, choices: row.choices }
    by_account.get_or_insert(row.account_id, Answers()).put(row.question, answer)
  }

  by_account
}

// An answer, beside what its respondent was shown.
pub data AnswerView is Json {
  question: Text,
  version: Int,
  revision: Int,
  section_title: Text,
  wording: Wording,
  picked: List<Choice>,
  text: Text?,
}

data Worded is Row {
  account_id: Int,
  question: Text,
  version: Int,
  revision: Int,
  section_title: Text,
  wording: json.AsText<Wording>,
  choices: List<Text>,
  text: Text?,
}

// Returns each account's answers, in the order that they were given. It's given no live survey, so
// it can't show a later wording.
pub fn as_given(
  edit tx: Tx,
  member: Member,
  rows: sql.Rows<StoredAnswer>,
) -> Map<Int, List<AnswerView>> {
  worded = tx.all<Worded>("""
    select account_id, question, version, revision, section_title, wording, choices, text
    from {rows} join {member.versions()} using (question, version)
    order by position
    """)

  var by_account = Map<Int, List<AnswerView>>()
  for row in worded {
    by_account.get_or_insert(row.account_id, []).push(row.view())
  }

  by_account
}

fn Worded.view(self) -> AnswerView {
  AnswerView {
    question: @question,
    version: @version,
    revision: @revision,
    section_title: @section_title,
    wording: @wording.value,
    picked: @wording.value.choices.filter(choice => @choices.has(choice.id)),
    text: @text,
  }
}
