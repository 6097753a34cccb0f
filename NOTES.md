# Notes

## Rules that must always hold
1. A condition only ever refers to an existing choice on an earlier question.
2. What I submitted never changes, and analysts read it in exactly the wording that I saw.
3. My unfinished response loses only the answers whose questions an edit removed, replaced or made
   unreachable. Removing a choice costs me an answer only if none of my picks in it is still
   offered, and never changes what I'm recorded as having said in an answer that stays.
4. My response never holds an answer to a question that my other answers skip. I'm asked one that's
   behind a `none_of` only while I have an answer to the question that it names, with none of those
   choices.
5. An edit that is classed as harmless changes no question's wording or conditions, and an
   impossible one changes nothing at all.
6. Only a survey's authors edit it, only they and its analysts read what was submitted, and nobody
   else reads my unfinished response. An author learns nothing about unfinished responses except
   how many there are. The admin is trusted, and can replace any token, which lets the admin act as
   anyone. Once my token is replaced, the old one reads no more than it would if I'd been removed. This
   rule doesn't cover how long an edit takes.
7. Every answer that a request takes away is to a question in its `at_risk`.
8. In each entry of the summary, every submitted response is in exactly one of the four counts, and no
   later edit moves it to another.
9. I'm counted at most once for a choice, and only for one that I picked or that my pick was merged
   into, in the meaning that I answered.
10. The summary and the export agree. Each shows one moment, and neither holds up people who are
    answering. An export is never silently cut short.
11. How long my edit holds up my respondents depends on my survey, and not on other surveys or on how
    lately the answers came.
12. Results that I asked to have narrowed are narrowed, or I'm refused.

## Other rules
- The service can't tell a new meaning from a mended typo. An author who changes what a question means
  has to use `replace_question`, since a rewording or a merge keeps unfinished answers.
- Each member has one response to a survey. It stays if they're removed, and is theirs again if
  they're added back.
- Changing or withdrawing an answer deletes the answers that it led to, with no notice. A notice of
  an answer that an edit took stays until the question is answered again, or the response submitted.
- An answer that was lost doesn't come back if a later request undoes the edit.
- Answers are listed in the order that they were given. A question that was passed over isn't listed.
- Results don't say whose a response is, but that isn't anonymity, since they have the time of
  submission.
- A merge also gives a new version to each question whose conditions it rewrites. An edit that changes
  nothing is harmless. Several edits to one question in a request skip version numbers.
- An author can invite any account, and can't change their own role. Surveys aren't closed or deleted.
- There's no quota on surveys or revisions, since only the admin can add accounts.
- A merge that's followed in the same request by its question's removal or replacement is in no
  revision, so the summary and the export don't read picks through it.
- A condition's `any_of` or `none_of` can't be null, even beside the other. That gets 400.
- A filter may name a removed choice that the summary doesn't list. It matches no response.
- A blank `question` or `choice` in a filter gets 400. So does an export's `limit` under 1, or an
  `after` under 0. `limit` counts the responses that pass the filter.
