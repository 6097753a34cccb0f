// Fits a survey's unfinished responses to a new revision. That only ever deletes answers. The ones
// that are kept stay as they were given, and are read through the survey's merges.

import sql { Row }
import server/db { Tx }
import server/row
import ./access { Author }
import ./answers
import ./core/response { Reason }
import ./core/survey { Survey }

// How many responses are in memory at once.
pub const batch_size = 50

data Lost is Row { account_id: Int, question: Text, reason: Reason }

// This is all that an author may learn about them.
pub fn count(edit tx: Tx, author: Author) -> Int {
  row.required(tx.one<Int>("select count(*) from {author.unfinished_responses()}"))
}

// It mustn't return anything, since what's lost would tell the author what was answered.
pub fn fit(edit tx: Tx, author: Author, survey: Survey) {
  accounts =
    tx.all<Int>("select account_id from {author.unfinished_responses()} order by account_id")
  for batch in accounts.chunks(batch_size) {
    lost = losses(edit tx, author, survey, batch)
    if not lost.is_empty() { remove(edit tx, author, lost) }
  }
}

// Returns the answers that these accounts have to lose.
fn losses(edit tx: Tx, author: Author, survey: Survey, accounts: [Int]) -> List<Lost> {
  var lost = List<Lost>()
  for account_id, given in answers.load(edit tx, author.unfinished_answers(accounts)) {
    for loss in response.losses(survey, given) {
      lost.push(Lost { account_id, question: loss.question, reason: loss.reason })
    }
  }

  lost
}

// Deletes the answers, and leaves each respondent a notice.
fn remove(edit tx: Tx, author: Author, lost: [Lost]) {
  for own in lost.chunks_by(loss => loss.account_id) {
    rows = author.deletable_answers(own[0].account_id, own.map(loss => loss.question))
    tx.execute("delete from {rows}")
  }

  _ = tx.insert_all(author.notices(), lost)
}
