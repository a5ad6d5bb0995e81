// The text of a motion, the changes that amendments make to it, and the revisions that
// sub-amendments make to those changes.
part proofs/wording

import error
import json { Json }
import unicode

pub const max_clauses = 200  // in a motion
const max_changes = 200      // in an amendment or a sub-amendment

pub type Clause = Text
  where it.size <= 20_000 and not unicode.trim(it).is_empty(), "must be text of up to 20,000 bytes"

pub type Clauses = List<Clause> where 1 <= it.size <= max_clauses, "must have 1 to 200 clauses"

// Clauses are numbered from 1, as they stand in the motion that was submitted.
pub type ClauseNumber = Int where 1 <= it <= max_clauses

// An insertion after 0 goes before the first clause.
pub type Gap = Int where 0 <= it <= max_clauses

pub data Replacement { clause: ClauseNumber, text: Clause }
pub data Deletion { clause: ClauseNumber }
pub data Insertion { after: Gap, text: Clause }

// An amendment's changes are numbered from 1, as they were filed.
pub type ChangeNumber = Int where 1 <= it <= max_changes

pub data Rewording { change: ChangeNumber, text: Clause }
pub data Omission { change: ChangeNumber }

// The last two are revisions, which only a sub-amendment makes. Its parent's changes are to it what
// the clauses are to an amendment.
pub type Change =
  | replace(Replacement)
  | strike(Deletion)
  | insert(Insertion)
  | reword(Rewording)
  | drop(Omission)

pub Change is Json { tag = :member("action") }

pub type Changes = List<Change> where 1 <= it.size <= max_changes, "must have 1 to 200 changes"

fn Change.is_revision(self) -> Bool { self is :reword(_) | :drop(_) }

// The clause that's changed, the one that a new clause follows, or the change that's revised.
pub fn Change.place(self) -> Int {
  match self {
    :replace(replacement) => replacement.clause
    :strike(deletion) => deletion.clause
    :insert(insertion) => insertion.after
    :reword(rewording) => rewording.change
    :drop(omission) => omission.change
  }
}

// Only claims and stored rules use this, so that they don't share a mistake with the code below.
pub fn Change.alters(self, number: Int) -> Bool {
  (self is :replace(replacement) and replacement.clause == number)
    or (self is :strike(deletion) and deletion.clause == number)
    or (self is :reword(rewording) and rewording.change == number)
    or (self is :drop(omission) and omission.change == number)
}

// Whether the changes are all within a motion of that many clauses, and no two alter the same one.
pub spec fn can_be_made(changes: [Change], clause_count: Int) -> Bool {
  (every change in changes { is_within(change, clause_count) }) and are_apart(changes)
}

spec fn is_within(change: Change, clause_count: Int) -> Bool {
  match change {
    :replace(replacement) => replacement.clause <= clause_count
    :strike(deletion) => deletion.clause <= clause_count
    :insert(insertion) => insertion.after <= clause_count
    :reword(_) | :drop(_) => false
  }
}

// Whether they all revise one of that many changes, and no two revise the same one.
pub spec fn can_revise(revisions: [Change], change_count: Int) -> Bool {
  are_apart(revisions) and every revision in revisions {
    (revision is :reword(rewording) and rewording.change <= change_count)
      or (revision is :drop(omission) and omission.change <= change_count)
  }
}

spec fn are_apart(changes: [Change]) -> Bool {
  every number: Int { changes.count(change => change.alters(number)) <= 1 }
}

// The motion with all of these changes, and no others. Each clause is followed by what's inserted
// after it.
pub spec fn with_changes(clauses: [Clause], changes: [Change]) -> [Text] {
  range_list(0, clauses.size + 1)
    .flat_map(number => in_place_of(clauses, changes, number) + inserted_after(changes, number))
}

spec fn in_place_of(clauses: [Clause], changes: [Change], number: Int) -> [Text] {
  if not (1 <= number <= clauses.size) { return [] }
  change = changes.last_where(change => change.alters(number)) else return [clauses[number - 1]]
  if change is :replace(replacement) { [replacement.text] } else { [] }
}

spec fn inserted_after(changes: [Change], number: Int) -> [Text] {
  changes.flat_map(change => if change is :insert(insertion) and insertion.after == number {
    [insertion.text]
  } else {
    []
  })
}

// The clauses that these changes replace or strike, or the changes that they revise. An insertion
// has no target.
pub fn targets_of(changes: [Change]) -> List<Int> {
  claim every number: Int {
    result.count_of(number) == changes.count(change => change.alters(number))
  }

  changes.filter(change => change is not :insert(_)).map(change => change.place())
}

// Fails unless one amendment can make all of these changes to the clauses.
pub fn check_changes(clauses: [Clause], changes: [Change]) {
  claim succeeds == can_be_made(changes, clauses.size)

  if changes.any(change => change.is_revision()) {
    fail error.bad_request("only a sub-amendment can reword or drop", code: "wrong_action")
  }

  if changes.first_where(change => change.place() > clauses.size) is some(change) {
    fail error.bad_request("the motion has no clause {change.place()}", code: "no_such_clause")
  }

  if repeats_a_target(changes) {
    fail error.bad_request("an amendment may change a clause only once", code: "repeated_clause")
  }
}

// Fails unless one sub-amendment can make all of these revisions to its parent's changes.
pub fn check_revisions(changes: [Change], revisions: [Change]) {
  claim succeeds == can_revise(revisions, changes.size)

  if not revisions.all(revision => revision.is_revision()) {
    fail error.bad_request("a sub-amendment can only reword or drop", code: "wrong_action")
  }

  if revisions.first_where(revision => revision.place() > changes.size) is some(revision) {
    fail error.bad_request("the parent has no change {revision.place()}", code: "no_such_change")
  }

  if repeats_a_target(revisions) {
    fail error.bad_request("a sub-amendment may name a change only once", code: "repeated_change")
  }
}

fn repeats_a_target(changes: [Change]) -> Bool {
  claim result == not are_apart(changes)

  targets = targets_of(changes)
  var seen = Set<Int>()
  for done, target in targets {
    invariant every number: Int {
      targets[..done].count_of(number) == if seen.has(number) { 1 } else { 0 }
    }

    if seen.has(target) { return true }

    seen.add(target)
  }

  false
}

// Returns the clauses with the changes made. Insertions at one place keep the order that they have
// in `changes`.
pub fn amended(clauses: [Clause], changes: [Change]) -> List<Text> {
  require changes.all(change => not change.is_revision() and change.place() <= clauses.size)
  require not repeats_a_target(changes)
  claim result == with_changes(clauses, changes)

  // Both lists are indexed by clause number.
  var kept: List<Text?> = [none], inserted = List.filled(clauses.size + 1, List<Text>())
  for clause in clauses { kept.push(clause) }

  for done, change in changes {
    invariant every number in 0..kept.size {
      as_list(kept[number]) == in_place_of(clauses, changes[..done], number)
    }

    invariant every number in 0..kept.size {
      inserted[number] == inserted_after(changes[..done], number)
    }

    match change {
      :replace(replacement) => kept[replacement.clause] = replacement.text
      :strike(deletion) => kept[deletion.clause] = none
      :insert(insertion) => inserted[insertion.after].push(insertion.text)
      :reword(_) | :drop(_) => panic("there are no revisions")
    }
  }

  var wording = List<Text>()
  for number, clause in kept {
    invariant wording == range_list(0, number)
      .flat_map(each => in_place_of(clauses, changes, each) + inserted_after(changes, each))

    if clause is some(text) { wording.push(text) }
    wording.extend(inserted[number])
  }

  wording
}

spec fn as_list(clause: Text?) -> [Text] {
  if clause is some(text) { [text] } else { [] }
}

// Returns an amendment's changes, in order, with the revisions made.
pub fn revised(changes: [Change], revisions: [Change]) -> List<Change> {
  claim result == with_revisions(changes, revisions, changes.size)

  var current = List<Change>()
  for index, change in changes {
    invariant current == with_revisions(changes, revisions, index)

    if is_dropped(revisions, index + 1) { continue }
    current.push(
      match revisions.first_where(each => each is :reword(_) and each.place() == index + 1) {
        some(:reword(rewording)) => change.with_text(rewording.text)
        else => change
      }
    )
  }

  current
}

fn is_dropped(revisions: [Change], number: Int) -> Bool {
  revisions.any(revision => revision is :drop(omission) and omission.change == number)
}

fn Change.with_text(self, text: Clause) -> Change {
  match self {
    :replace(_) | :strike(_) => :replace(Replacement { clause: @place(), text })
    :insert(insertion) => :insert(Insertion { ..insertion, text })
    :reword(_) | :drop(_) => panic("a sub-amendment has no sub-amendments")
  }
}

// The clauses that an amendment no longer replaces or strikes once the revisions are made.
pub fn freed_clauses(changes: [Change], revisions: [Change]) -> List<Int> {
  claim every number: Int { result.has(number) == frees(changes, revisions, number) }

  var freed = List<Int>()
  for index, change in changes {
    if is_dropped(revisions, index + 1) and change is not :insert(_) { freed.push(change.place()) }
  }

  freed
}

// Whether the revisions drop a change to that clause. Only claims and stored rules use this.
pub fn frees(changes: [Change], revisions: [Change], number: Int) -> Bool {
  revisions.any(revision => {
    revision is :drop(omission)
      and changes.get(omission.change - 1) is some(change)
      and change.alters(number)
  })
}

// What the revisions leave of the first `count` changes.
pub spec fn with_revisions(changes: [Change], revisions: [Change], count: Int) -> [Change] {
  range_list(0, count).flat_map(index => as_revised(changes, revisions, index))
}

spec fn as_revised(changes: [Change], revisions: [Change], index: Int) -> [Change] {
  change = changes.get(index) else return []
  if drops(revisions, index + 1) { return [] }
  some(:reword(new)) = revisions.first_where(
    each => each is :reword(rewording) and rewording.change == index + 1
  ) else return [change]
  match change {
    :replace(replacement) => [:replace(Replacement { clause: replacement.clause, text: new.text })]
    :strike(deletion) => [:replace(Replacement { clause: deletion.clause, text: new.text })]
    :insert(insertion) => [:insert(Insertion { after: insertion.after, text: new.text })]
    :reword(_) | :drop(_) => [change]
  }
}

pub spec fn drops(revisions: [Change], number: Int) -> Bool {
  any revision in revisions { revision is :drop(omission) and omission.change == number }
}
