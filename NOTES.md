# Notes

## Open questions
- **Does rule 6 cover how long an edit takes?** Taken as no. No reply tells an author what was
  answered, and a preview doesn't read any answers. But an edit that's really made has to read them,
  and takes a little longer for each one that it deletes. Hiding that would take fitting responses
  after the reply, or padding every edit's time.

## Rules that must always hold
1. A condition only ever refers to an existing choice on an earlier question.
2. What I submitted never changes, and analysts read it in exactly the wording that I saw.
3. My unfinished response loses only the answers whose questions an edit removed, replaced or made
   unreachable. Removing a choice costs me an answer only if none of my picks in it is still
   offered, and never changes what I'm recorded as having said in an answer that stays.
4. My response never holds an answer to a question that my other answers skip.
5. An edit that is classed as harmless changes no question's wording or conditions, and an
   impossible one changes nothing at all.
6. Only a survey's authors edit it, only they and its analysts read what was submitted, and nobody
   else reads my unfinished response. An author learns nothing about unfinished responses except
   how many there are. The admin is trusted, and can replace any token, which lets the admin act as
   anyone.
7. Every answer that a request takes away is to a question in its `at_risk`.

## Other rules
- The service can't tell a new meaning from a mended typo. An author who changes what a question means
  has to use `replace_question`, since a rewording or a merge keeps unfinished answers.
- Each member has one response to a survey. It stays if they're removed, and is theirs again if
  they're added back.
- Changing or withdrawing an answer deletes the answers that it led to, with no notice. A notice of
  an answer that an edit took stays until the question is answered again, or the response submitted.
- An answer that was lost doesn't come back if a later request undoes the edit.
- Answers are listed in the order that they were given. A question that was passed over isn't listed.
- Results don't say whose a response is, but that isn't anonymity, since they have the time of
  submission.
- A removed question's id can't be used again, and nor can a removed or merged choice's, until its
  question is replaced.
- A merge also gives a new version to each question whose conditions it rewrites. An edit that changes
  nothing is harmless. Several edits to one question in a request skip version numbers.
- An author can invite any account, and can't change their own role. Surveys aren't closed or deleted.
- There's no quota on surveys or revisions, since only the admin can add accounts.
