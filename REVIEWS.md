# Reviews

## 2027-01-07, at f8bdc45

One bug, which is about speed. I saw no wrong answer, lost data or panic.

### Bug: an edit just after a rush of answers stalls the survey for half a minute

**Input.** A new database, on Postgres 15 with its default autovacuum. Every row goes in through the
routes, so there's no bulk load.

1. Create a survey of 20 `single` yes/no questions. 100 respondents answer them all, and every second
   one submits.
2. Create a second survey like it, and invite 2,000 respondents. Wait until autovacuum has analyzed
   `answer`, `response` and `submission`, which `pg_stat_user_tables` shows within a minute.
3. Straight after that, the 2,000 answer every question, and every second one submits. That took 39 s
   on three connections.
4. At once, `POST …/edits` with `{"revision": 1, "edits": [{"op": "remove_question", "question": "q1"}]}`.
   Half a second later, send five answers from another respondent.

**The right answer.** The edit takes under a second, and the five answers are saved. README.md gives
1 s for 10,000 unfinished responses of 50 answers, and this is 1,000 of 20. It warns of slow edits, but
its advice (autovacuum on, and `analyze` after a bulk load) was followed. A survey that's sent to
everyone at once, and then mended at once, is what SPEC.md describes.

**What it did.** The edit was right, but took 31 s, and none of the five answers was saved: three got
429 after 10 s, and two got 503 after 30 s. A like edit a minute later took 0.08 s.

| Respondents | The edit | A minute later | The five answers |
|-|-|-|-|
| 500 | 3.8 s | 0.03 s | saved after 3 s |
| 1,000 | 27 s | 0.04 s | two saved after 26 s, and three got 429 |
| 2,000 | 31 s | 0.08 s | all refused |

With autovacuum turned off after step 2, the edit for 2,000 ran for its two minutes and got 503. After
`analyze` it took 0.1 s. In a database that already had 200 surveys, the edit for 1,000 took 0.4 s.

### Known gaps, for the owner to decide

README.md or NOTES.md names each of these. I tried them, and they could hurt a user.

- **A `none_of` blocks `remove_choice`** (NOTES.md's open question). With `none_of` car on `commute`,
  removing `walk` gets 422, though nobody picked it. The ticket doesn't ask for that refusal.
- **A slip of the hand deletes answers, with no notice.** Pick bus, write the text behind `none_of`
  car, pick car, and pick bus again. The text is gone, and `lost` is empty.
- **A new label takes over old picks.** After `bus` is relabeled "Bicycle", the summary's `choices`
  has Bicycle picked by someone who picked Bus. Only `versions` and the export show what they saw.
- **`a;=1+1` is exported bare,** so a spreadsheet that splits at semicolons would find a formula. The
  owner has settled this, and README.md warns of it.
- **An edit's time hints at unfinished answers.** With 2,000 unfinished responses, removing a choice
  took 0.03 s if nobody had picked it, and 0.10 s if everyone had.

### What I tried, and found right

- 200 random surveys through the server, against a model of my own: 6,700 edit requests with their
  previews, both sorts of condition, 6,800 submissions, and the summary and export with filters.
- Two authors editing while eight tabs answered and four read, with 40,000 reads checked.
- A stranger, a removed author, a respondent and the admin on the analysts' routes, the members' routes
  and the preview. Writes repeated with an `Idempotency-Key`.
- Odd text (a lone CR, quotes, a NUL, half a surrogate pair, 2,000 emoji), ids such as `null` and `-1`,
  odd paths and numbers, misspelled fields, and paging through equal titles.
- Killing the server during an edit, which changed nothing. Stopping it, killing it and breaking the
  database during an export, which curl reported as an error over both HTTP/1.1 and 1.0.
- 10,000 responses of 200 answers, with fresh statistics: the summary took 3 s, the export 5 s, and an
  edit that deleted two million answers 46 s.

## 2027-01-07, a second review, at 292f412

I found no new bug. The code is as it was for the review above, so its bug and its gaps still stand.
I looked where it didn't.

### More for the owner to decide

I saw each of these, and wouldn't call it a bug. README.md or NOTES.md names the last three.

- **A misnamed filter gives everyone's results.** With one response from sales and one from ops,
  `…/summary?question=team&choice=sales` counts one. `?team=sales` and `?Question=team&Choice=sales`
  count both, with 200, and the summary doesn't say whether it was filtered. The export ignores
  `?team=sales` too, and `…/responses` ignores even a well-formed filter. A blank filter gets 400, as
  does a misspelled field in a body.
- **Thousands of tiny surveys slow a large one's edits, even with fresh statistics.** After 3,000
  surveys of one answer each, I gave one 3,000 responses of 20 answers, half of them submitted, and ran
  `analyze`. Like edits then took from 0.08 s to 2.6 s, and mostly about 1.6 s. The worst that I could
  make was 5 s, for 9,000 unfinished responses of 50 answers beside 1,000 tiny surveys, where README.md
  gives 1 s. Whoever mends the bug above should time this too.
- **A replaced token's download goes on for a while.** An export that had begun sent 44 MB in the 26 s
  after the admin replaced its token. Removing or demoting the analyst ended it at once.
- **An old answer satisfies a reworded question.** Answer a text question, and have the author reword it
  to "May we publish your name?" and make it required. The response can be submitted with no new answer,
  and the summary has `answered` 1 under the new prompt. Its `versions` has the true wording.
- **A summary that's too large can't be had in pages.** With 3,630 answered wordings of the largest size
  it got 507, which says "ask for less at a time", though it has no `limit`. A filter that matched
  nobody worked, and so did the export.
- **Twelve stalled downloads keep a survey's other exports out,** with 429, until they're dropped after
  a minute.

### What I tried, and found right

- Upgrading one database from aac2029 to 551af3e to this release, with 20 random surveys that were
  edited and answered under each (rule 12). All 480 replies that I compared across an upgrade were the
  same, and at the end the summary and the export agreed on all 319 entries.
- Two copies on one database: 150 races of an edit, its repeat, answers and submissions, with the busy
  database connections killed in a third of them. A replaced token stopped working on both at once.
- 1,000 revisions of a survey of 200 questions, each with a submission and a replacement. The summary
  took 10 s and the export 11 s.
- An export of 174 MB read over 150 s, which came whole. Each one that was cut off gave the client an
  error. After 60 hang-ups and five summaries that ran out of memory, summaries and exports still worked.
- 60 people answering the largest survey at once, and twelve of its largest previews beside another
  survey's answers.
- A chain of 200 conditions of both sorts, cut at its top by an answer and by an edit. A submission
  that lacks 200 answers, a survey with no questions, and one that's emptied and filled again.
- Repeated query parameters and JSON fields, the largest `after` and `limit`, `HEAD`, paging through
  the longest and oddest titles, and README.md's example.
- An `Idempotency-Key` used again on another survey, by another account, after a preview, and after
  its author was removed.
