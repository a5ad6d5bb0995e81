// The text of a motion, and the changes that amendments make to it.
import error
import json { Json }
import unicode

pub const max_clauses = 200

pub type Clause = Text
  where it.size <= 20_000 and not unicode.trim(it).is_empty(), "must be text of up to 20,000 bytes"

pub type Clauses = List<Clause> where 1 <= it.size <= max_clauses, "must have 1 to 200 clauses"

// Clauses are numbered from 1, as they stand in the motion that was submitted.
pub type ClauseNumber = Int where 1 <= it <= max_clauses

// An insertion after 0 goes before the first clause.
pub type Gap = Int where 0 <= it <= max_clauses

pub data Replacement { clause: ClauseNumber, text: Clause }
pub data Deletion { clause: ClauseNumber }
pub data Insertion { after: Gap, text: Clause }

pub type Change = replace(Replacement) | strike(Deletion) | insert(Insertion)
pub Change is Json { tag = :member("action") }

pub type Changes = List<Change> where 1 <= it.size <= max_clauses, "must have 1 to 200 changes"

// The clause that's changed, or that the new one follows.
pub fn Change.place(self) -> Int {
  match self {
    :replace(replacement) => replacement.clause
    :strike(deletion) => deletion.clause
    :insert(insertion) => insertion.after
  }
}

// The clauses that these changes replace or strike. An insertion touches none.
pub fn touched_clauses(changes: [Change]) -> List<Int> {
  changes.filter(change => change is not :insert(_)).map(change => change.place())
}

// Fails unless one amendment can make all of these changes to the clauses.
pub fn check_changes(clauses: [Clause], changes: [Change]) {
  if changes.first_where(change => change.place() > clauses.size) is some(change) {
    fail error.bad_request("the motion has no clause {change.place()}", code: "no_such_clause")
  }

  if touches_a_clause_twice(changes) {
    fail error.bad_request("an amendment may change a clause only once", code: "repeated_clause")
  }
}

fn touches_a_clause_twice(changes: [Change]) -> Bool {
  touched = touched_clauses(changes)
  Set.of(touched).size < touched.size
}

// Returns the clauses with the changes made. Insertions at one place keep the order that they have
// in `changes`.
pub fn amended(clauses: [Clause], changes: [Change]) -> List<Text> {
  require changes.all(change => change.place() <= clauses.size)
  require not touches_a_clause_twice(changes)

  // Both lists are indexed by clause number.
  var kept: List<Text?> = [none], inserted = List.filled(clauses.size + 1, List<Text>())
  for clause in clauses { kept.push(clause) }

  for change in changes {
    match change {
      :replace(replacement) => kept[replacement.clause] = replacement.text
      :strike(deletion) => kept[deletion.clause] = none
      :insert(insertion) => inserted[insertion.after].push(insertion.text)
    }
  }

  var wording = List<Text>()
  for number, clause in kept {
    if clause is some(text) { wording.push(text) }
    wording.extend(inserted[number])
  }

  wording
}
