// How statements keep Postgres to the tables' keys, and why. None of this changes what they return.
//
// Postgres plans by statistics that cover every survey and may be old, so it can take any survey
// for a tiny one. Going through all of that survey's rows for each one that it wants then looks
// cheap. A connection also keeps its plans, even for the database's own checks on each row, so one
// that suited a small table goes on after a rush of answers. So no statement leaves it such a
// choice:
//
// - A row is looked up by its whole key, in a subquery whose `offset 0` keeps it from being turned
//   into a join. The rule `revision_has_its_versions` in database.stet does that too.
// - Where there's no key to go by, there's no join. So unfinished responses are found by `except`,
//   and their answers are deleted one account at a time.
// - Only a table's primary key can be searched by `survey_id` alone, since a second such index
//   would seem just as good for finding one account's row.
//
// test/edit_cost.py and test/late_survey.py count the rows that are read, and test/results_cost.py
// counts searches and plans too.
part of access

// Has Postgres use its indexes for the rest of the transaction. JIT goes by the same estimates, and
// can only slow statements as short as these.
//
// If it `avoids_sorts`, rows come in an index's order wherever there's one. Otherwise Postgres may
// find the next few submissions by sorting all of the survey's. That's only for the summary and the
// export, since for other statements an index in the right order may go through every survey.
fn go_by_keys(edit tx: Tx, avoids_sorts: Bool = false) {
  _ = tx.one<Text>("""
    select set_config('enable_seqscan', 'off', true) || set_config('jit', 'off', true)
      || set_config('enable_sort', (not {avoids_sorts})::text, true)
    """)
}

// The answers of those accounts that have submitted, or of those that haven't.
fn Member.answers_of(self, accounts: [Int], is_submitted: Bool) -> sql.Rows<StoredAnswer> {
  """
    select given.* from unnest({accounts}::bigint[]) as wanted (id), lateral (
      select * from {AnswerRows.readable(@survey)}
      where answer.account_id = wanted.id and {is_submitted} = exists (
        select 1 from {Submissions.readable(@survey)} where submission.account_id = wanted.id)
      offset 0) as given
    """
}

// The summary and the export go through every response, so this mustn't be folded into
// `answers_of`. That searches for each account's submission again, which made a short survey's
// results take a third longer. Here a submission is read once, and leads straight to its answers.
//
// The three numbers are in subqueries so that Postgres can't see them. If it could, it would plan
// each batch of a large survey afresh, which takes longer than reading it.
fn Member.batch_by_number(self, after: Int, last: Int, count: Int) -> sql.Rows<BatchRow> {
  """
    select number, batch.revision, question, version, choices, text from (
      select * from {@submissions_by_number()}
      where number > (select {after}::bigint) and number <= (select {last}::bigint)
      order by number limit (select {count}::bigint)) as batch
    left join lateral (
      select * from {AnswerRows.readable(@survey)} where answer.account_id = batch.account_id
      offset 0) as given on true
    """
}

// All of the survey's submissions. The index of their numbers is a second one, so it's made to need
// a condition on `number`, and every row meets this one. This is a subquery, since `page` can't
// tell from such an index that the table's numbers are unique.
fn Member.submissions_by_number(self) -> sql.Rows<Submission> {
  """
    select account_id, number, revision, submitted_at from {Submissions.readable(@survey)}
    where number > 0
    """
}

// It's 0 until somebody submits. For `max(number)`, Postgres may read all of the survey's
// submissions.
fn Member.last_number(self, edit tx: Tx) -> Int {
  tx.one<Int>("select number from {@submissions_by_number()} order by number desc limit 1") else 0
}

// Without the subquery, Postgres would plan the statement again for each list.
fn is_to_any_of(questions: [Text]) -> sql.Fragment<AnswerRows> {
  "question = any((select {questions}::text[])::text[])"
}
