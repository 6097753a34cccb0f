# Notes

## Open questions
- **Is every new version of a question a "replacement"?** Taken as no. After a rewording or a merge,
  unfinished responses keep their answers, in the wording that was answered. An author who changes
  what a question means has to use `replace_question`, since the service can't tell that from a typo.
- **What if an unfinished response picked a choice that is then removed?** For that response the
  question counts as replaced, and the whole answer goes, even if it picked other choices too.
  Keeping a part would record something that the person never said.
- **May two choices be merged if a condition tells them apart?** Taken as impossible, since it would
  silently change who is asked. The author can change the condition first, in the same request.

## Rules that must always hold
1. A condition only ever refers to an existing choice on an earlier question.
2. What I submitted never changes, and analysts read it in exactly the wording that I saw.
3. My unfinished response loses only the answers whose questions an edit removed, replaced or made
   unreachable.
4. My response never holds an answer to a question that my other answers skip.
5. An edit that is classed as harmless changes no question's wording or conditions, and an
   impossible one changes nothing at all.
6. Only a survey's authors edit it, only they and its analysts read what was submitted, and nobody
   else reads my unfinished response.
