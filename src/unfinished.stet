// Fits a survey's unfinished responses to a new revision. That only ever deletes answers. The ones
// that are kept stay as they were given, and are read through the survey's merges.

import json { Json }
import sql { Row }
import server/db { Tx }
import ./access { Author }
import ./answers
import ./core/response { Reason }
import ./core/survey { Survey }

// How many responses are in memory at once.
pub const batch_size = 50

pub data LostCount { question: Text, reason: Reason, answers: Int }

pub data Impact is Json { unfinished: Int, affected: Int = 0, lost: List<LostCount> = [] }

data Lost is Row { account_id: Int, question: Text, reason: Reason }

pub fn preview(edit tx: Tx, author: Author, survey: Survey) -> Impact {
  accounts = unfinished_accounts(edit tx, author)
  var impact = Impact { unfinished: accounts.size }
  for batch in accounts.chunks(batch_size) { impact.add(losses(edit tx, author, survey, batch)) }
  impact
}

pub fn fit(edit tx: Tx, author: Author, survey: Survey) -> Impact {
  accounts = unfinished_accounts(edit tx, author)
  var impact = Impact { unfinished: accounts.size }
  for batch in accounts.chunks(batch_size) {
    lost = losses(edit tx, author, survey, batch)
    if not lost.is_empty() { remove(edit tx, author, lost) }
    impact.add(lost)
  }

  impact
}

fn unfinished_accounts(edit tx: Tx, author: Author) -> List<Int> {
  tx.all<Int>("select account_id from {author.unfinished_responses()} order by account_id")
}

fn losses(edit tx: Tx, author: Author, survey: Survey, accounts: [Int]) -> List<Lost> {
  rows = author.unfinished_answers().where("account_id = any({accounts})").read_only()
  var lost = List<Lost>()
  for account_id, given in answers.load(edit tx, rows) {
    for loss in response.losses(survey, given) {
      lost.push(Lost { account_id, question: loss.question, reason: loss.reason })
    }
  }

  lost
}

// Deletes the answers, and leaves each respondent a notice.
fn remove(edit tx: Tx, author: Author, lost: [Lost]) {
  accounts = lost.map(loss => loss.account_id)
  questions = lost.map(loss => loss.question)
  tx.execute("""
    delete from {author.unfinished_answers()} where (account_id, question) in
      (select * from unnest({accounts}::bigint[], {questions}::text[]))
    """)
  _ = tx.insert_all(author.notices(), lost)
}

fn Impact.add(edit self, batch: [Lost]) {
  @affected += Set.of(batch.map(loss => loss.account_id)).size
  for (question, reason), group in batch.group_by(loss => (copy loss.question, loss.reason)) {
    if edit @lost.first_where(count => count.question == question and count.reason == reason)
        is some(count) {
      count.answers += group.size
    } else {
      @lost.push(LostCount { question, reason, answers: group.size })
    }
  }

  @lost.sort_by(count => (count.question[..], count.reason.name))
}
