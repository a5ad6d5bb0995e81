// Generated amendments for the scenes, and the wording that they should lead to.
import json { Json }
import /src/scenes { SentChange }

pub type Place = Int where 1 <= it <= 3
pub type Few = Int where 0 <= it <= 7
pub type Edit = replace | strike | insert

// An amendment with one change. `needs` and `excludes` count only if they name an earlier one.
pub data Draft { action: Edit, place: Place, needs: Few, excludes: Few, is_excluded: Bool }

pub data Sent {
  mover: Text,
  changes: [SentChange; 1],
  needs: List<Int>,
  incompatible_with: List<Int>,
}

pub Sent is Json

pub fn sent_change(action: Edit, place: Int, text: Text) -> SentChange {
  SentChange {
    action: action.name,
    clause: if action is :insert { none } else { place },
    after: if action is :insert { place } else { none },
    text: if action is :strike { none } else { text },
  }
}

pub fn Draft.as_sent(self, number: Int) -> Sent {
  change = sent_change(@action, @place, "text {number}")
  earlier = List.filled_by(number - 1, index => index + 1)
  Sent {
    mover: "Ann",
    changes: [change],
    needs: earlier.filter(other => other == @needs),
    incompatible_with: earlier.filter(other => other == @excludes),
  }
}

// The wording that these changes should leave.
pub fn clauses_after(clauses: [Str], changes: [SentChange]) -> List<Text> {
  var expected = List<Text>()
  for index, clause in clauses {
    altering = changes.filter(change => change.clause == index + 1)
    expect altering.size <= 1
    if altering.is_empty() { expected.push(clause) }
    adding = changes.filter(change => change.after == index + 1)
    expected.extend((altering + adding).filter_map(change => change.text))
  }

  expected
}
