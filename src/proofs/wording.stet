// Why revisions never make an amendment alter a clause that it didn't, and stop it from altering
// one just by dropping that change.
part of wording

// Whether the revisions drop one of the first `count` changes, which alters that clause.
pub spec fn drops_change_to(
  changes: [Change],
  revisions: [Change],
  count: Int,
  number: Int,
) -> Bool {
  any index, change in changes {
    index < count and change.alters(number) and drops(revisions, index + 1)
  }
}

pub proof fn revised_alters(changes: [Change], revisions: [Change], count: Size, number: Int) {
  require count <= changes.size, changes.count(change => change.alters(number)) <= 1
  claim with_revisions(changes, revisions, count).count(change => change.alters(number))
      + (if drops_change_to(changes, revisions, count, number) { 1 } else { 0 })
    == changes[..count].count(change => change.alters(number))

  if count > 0 { revised_alters(changes, revisions, count - 1, number) }
}

pub proof fn revised_fit(changes: [Change], revisions: [Change], clause_count: Int) {
  require can_be_made(changes, clause_count)
  claim can_be_made(with_revisions(changes, revisions, changes.size), clause_count)

  prove every number: Int {
    with_revisions(changes, revisions, changes.size).count(change => change.alters(number)) <= 1
  } by {
    revised_alters(changes, revisions, changes.size, number)
  }
}

pub proof fn frees_by_dropping(changes: Changes, revisions: Changes, number: Int) {
  claim frees(changes, revisions, number)
    == drops_change_to(changes, revisions, changes.size, number)
}
