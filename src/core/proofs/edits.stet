// Lemmas for the claims on `apply`.
part of edits

proof fn versions_are_ignored(
  change: Edit,
  before: [Question],
  proposed: [Question],
  after: [Question],
) {
  require effects.is_made(change, before, proposed), differ_only_in_versions(proposed, after)

  claim effects.is_made(change, before, after)

  prove every was in before {
    every asked in proposed {
      every now in after {
        if is_renumbered(asked, now) and effects.turns_into(change, was, asked) {
          effects.turns_into(change, was, now)
        }
      }
    }
  } by {
    version_is_ignored(change, was, asked, now)
  }
}

proof fn version_is_ignored(change: Edit, was: Question, asked: Question, now: Question) {
  require is_renumbered(asked, now), effects.turns_into(change, was, asked)

  claim effects.turns_into(change, was, now)
}
