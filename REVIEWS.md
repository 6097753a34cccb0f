# Reviews

## 2027-01-07, at f8bdc45

One bug, which is about speed. I saw no wrong answer, lost data or panic.

### Bug: an edit just after a rush of answers stalls the survey for half a minute

**Input.** A new database, on Postgres 15 with its default autovacuum. Every row goes in through the
routes, so there's no bulk load.

1. Create a survey of 20 `single` yes/no questions. 100 respondents answer them all, and every second
   one submits.
2. Create a second survey like it, and invite 2,000 respondents. Wait until autovacuum has analyzed
   `answer`, `response` and `submission`, which `pg_stat_user_tables` shows within a minute.
3. Straight after that, the 2,000 answer every question, and every second one submits. That took 39 s
   on three connections.
4. At once, `POST …/edits` with `{"revision": 1, "edits": [{"op": "remove_question", "question": "q1"}]}`.
   Half a second later, send five answers from another respondent.

**The right answer.** The edit takes under a second, and the five answers are saved. README.md gives
1 s for 10,000 unfinished responses of 50 answers, and this is 1,000 of 20. It warns of slow edits, but
its advice (autovacuum on, and `analyze` after a bulk load) was followed. A survey that's sent to
everyone at once, and then mended at once, is what SPEC.md describes.

**What it did.** The edit was right, but took 31 s, and none of the five answers was saved: three got
429 after 10 s, and two got 503 after 30 s. A like edit a minute later took 0.08 s.

| Respondents | The edit | A minute later | The five answers |
|-|-|-|-|
| 500 | 3.8 s | 0.03 s | saved after 3 s |
| 1,000 | 27 s | 0.04 s | two saved after 26 s, and three got 429 |
| 2,000 | 31 s | 0.08 s | all refused |

With autovacuum turned off after step 2, the edit for 2,000 ran for its two minutes and got 503. After
`analyze` it took 0.1 s. In a database that already had 200 surveys, the edit for 1,000 took 0.4 s.

### Known gaps, for the owner to decide

README.md or NOTES.md names each of these. I tried them, and they could hurt a user.

- **A `none_of` blocks `remove_choice`** (NOTES.md's open question). With `none_of` car on `commute`,
  removing `walk` gets 422, though nobody picked it. The ticket doesn't ask for that refusal.
- **A slip of the hand deletes answers, with no notice.** Pick bus, write the text behind `none_of`
  car, pick car, and pick bus again. The text is gone, and `lost` is empty.
- **A new label takes over old picks.** After `bus` is relabeled "Bicycle", the summary's `choices`
  has Bicycle picked by someone who picked Bus. Only `versions` and the export show what they saw.
- **`a;=1+1` is exported bare,** so a spreadsheet that splits at semicolons would find a formula. The
  owner has settled this, and README.md warns of it.
- **An edit's time hints at unfinished answers.** With 2,000 unfinished responses, removing a choice
  took 0.03 s if nobody had picked it, and 0.10 s if everyone had.

### What I tried, and found right

- 200 random surveys through the server, against a model of my own: 6,700 edit requests with their
  previews, both sorts of condition, 6,800 submissions, and the summary and export with filters.
- Two authors editing while eight tabs answered and four read, with 40,000 reads checked.
- A stranger, a removed author, a respondent and the admin on the analysts' routes, the members' routes
  and the preview. Writes repeated with an `Idempotency-Key`.
- Odd text (a lone CR, quotes, a NUL, half a surrogate pair, 2,000 emoji), ids such as `null` and `-1`,
  odd paths and numbers, misspelled fields, and paging through equal titles.
- Killing the server during an edit, which changed nothing. Stopping it, killing it and breaking the
  database during an export, which curl reported as an error over both HTTP/1.1 and 1.0.
- 10,000 responses of 200 answers, with fresh statistics: the summary took 3 s, the export 5 s, and an
  edit that deleted two million answers 46 s.
