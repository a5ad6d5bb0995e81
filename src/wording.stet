// The text of a motion, and the changes that amendments make to it.
import error
import json { Json }
import unicode

pub const max_clauses = 200

pub type Clause = Text
  where it.size <= 20_000 and not unicode.trim(it).is_empty(), "must be text of up to 20,000 bytes"

pub type Clauses = List<Clause> where 1 <= it.size <= max_clauses, "must have 1 to 200 clauses"

// Clauses are numbered from 1, as they stand in the motion that was submitted.
pub type ClauseNumber = Int where 1 <= it <= max_clauses

// An insertion after 0 goes before the first clause.
pub type Gap = Int where 0 <= it <= max_clauses

pub data Replacement { clause: ClauseNumber, text: Clause }
pub data Deletion { clause: ClauseNumber }
pub data Insertion { after: Gap, text: Clause }

pub type Change = replace(Replacement) | strike(Deletion) | insert(Insertion)
pub Change is Json { tag = :member("action") }

pub type Changes = List<Change> where 1 <= it.size <= max_clauses, "must have 1 to 200 changes"

// The clause that's changed, or that the new one follows.
pub fn Change.place(self) -> Int {
  match self {
    :replace(replacement) => replacement.clause
    :strike(deletion) => deletion.clause
    :insert(insertion) => insertion.after
  }
}

// Only claims and stored rules use this, so that they don't share a mistake with the code below.
pub fn Change.alters(self, number: Int) -> Bool {
  (self is :replace(replacement) and replacement.clause == number)
    or (self is :strike(deletion) and deletion.clause == number)
}

// Whether the changes are all within a motion of that many clauses, and no two alter the same one.
pub spec fn can_be_made(changes: [Change], clause_count: Int) -> Bool {
  (every change in changes { is_within(change, clause_count) }) and are_apart(changes)
}

spec fn is_within(change: Change, clause_count: Int) -> Bool {
  match change {
    :replace(replacement) => replacement.clause <= clause_count
    :strike(deletion) => deletion.clause <= clause_count
    :insert(insertion) => insertion.after <= clause_count
  }
}

spec fn are_apart(changes: [Change]) -> Bool {
  every number: Int { changes.count(change => change.alters(number)) <= 1 }
}

// The motion with all of these changes, and no others. Each clause is followed by what's inserted
// after it.
pub spec fn with_changes(clauses: [Clause], changes: [Change]) -> [Text] {
  range_list(0, clauses.size + 1)
    .flat_map(number => in_place_of(clauses, changes, number) + inserted_after(changes, number))
}

spec fn in_place_of(clauses: [Clause], changes: [Change], number: Int) -> [Text] {
  if not (1 <= number <= clauses.size) { return [] }
  change = changes.last_where(change => change.alters(number)) else return [clauses[number - 1]]
  if change is :replace(replacement) { [replacement.text] } else { [] }
}

spec fn inserted_after(changes: [Change], number: Int) -> [Text] {
  changes.flat_map(change => if change is :insert(insertion) and insertion.after == number {
    [insertion.text]
  } else {
    []
  })
}

// The clauses that these changes replace or strike. An insertion touches none.
pub fn touched_clauses(changes: [Change]) -> List<Int> {
  claim every number: Int {
    result.count_of(number) == changes.count(change => change.alters(number))
  }

  changes.filter(change => change is not :insert(_)).map(change => change.place())
}

// Fails unless one amendment can make all of these changes to the clauses.
pub fn check_changes(clauses: [Clause], changes: [Change]) {
  claim succeeds == can_be_made(changes, clauses.size)

  if changes.first_where(change => change.place() > clauses.size) is some(change) {
    fail error.bad_request("the motion has no clause {change.place()}", code: "no_such_clause")
  }

  if touches_a_clause_twice(changes) {
    fail error.bad_request("an amendment may change a clause only once", code: "repeated_clause")
  }
}

fn touches_a_clause_twice(changes: [Change]) -> Bool {
  claim result == not are_apart(changes)

  touched = touched_clauses(changes)
  var seen = Set<Int>()
  for done, clause in touched {
    invariant every number: Int {
      touched[..done].count_of(number) == if seen.has(number) { 1 } else { 0 }
    }

    if seen.has(clause) { return true }

    seen.add(clause)
  }

  false
}

// Returns the clauses with the changes made. Insertions at one place keep the order that they have
// in `changes`.
pub fn amended(clauses: [Clause], changes: [Change]) -> List<Text> {
  require changes.all(change => change.place() <= clauses.size)
  require not touches_a_clause_twice(changes)
  claim result == with_changes(clauses, changes)

  // Both lists are indexed by clause number.
  var kept: List<Text?> = [none], inserted = List.filled(clauses.size + 1, List<Text>())
  for clause in clauses { kept.push(clause) }

  for done, change in changes {
    invariant every number in 0..kept.size {
      as_list(kept[number]) == in_place_of(clauses, changes[..done], number)
    }

    invariant every number in 0..kept.size {
      inserted[number] == inserted_after(changes[..done], number)
    }

    match change {
      :replace(replacement) => kept[replacement.clause] = replacement.text
      :strike(deletion) => kept[deletion.clause] = none
      :insert(insertion) => inserted[insertion.after].push(insertion.text)
    }
  }

  var wording = List<Text>()
  for number, clause in kept {
    invariant wording == range_list(0, number)
      .flat_map(each => in_place_of(clauses, changes, each) + inserted_after(changes, each))

    if clause is some(text) { wording.push(text) }
    wording.extend(inserted[number])
  }

  wording
}

spec fn as_list(clause: Text?) -> [Text] {
  if clause is some(text) { [text] } else { [] }
}
