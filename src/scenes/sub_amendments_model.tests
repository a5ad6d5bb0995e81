// Takes generated sub-amendments through the server. The model, a Hall, works out each question
// from the groups, and the wording from the shows of hands.
import json { Json }
import server/scenarios
import /src/main { with_server }
import /src/scenes { SentChange, Sitting, amending, dropping, rewording }
import ./drafts { Edit, Few, Place, clauses_after, sent_change }

with scenarios

type Pair = Int where 1 <= it <= 2

// An amendment with two changes, to `place` and to the clause after it.
data ParentDraft { actions: [Edit; 2], place: Place }

// It names the change `first`, and the other too if `also_drops` says what to do with that.
data SubDraft { parent: Place, first: Pair, drops: Bool, also_drops: Bool? }

// Amendments are known by their numbers, and 0 is the parent of those that have none.
type Hall {
  parents: Map<Int, Int> = Map(),
  // the current ones, with none for one that's dropped
  changes: Map<Int, List<SentChange?>> = Map(),
  revisions: Map<Int, Map<Int, Text?>> = Map(),  // a new text for each change, or none to drop it
  ruled: Set<(Int, Int)> = Set(),
  orders: Map<Int, List<Int>> = Map(),  // the undecided amendments, by parent
  carried: List<Int> = [],
}

fn Hall.parent(self, number: Int) -> Int { @parents.get(number) else 0 }

fn Hall.undecided(self, parent: Int) -> List<Int> { @orders.get(parent) else [] }

fn Hall.current(self, number: Int) -> List<SentChange> {
  (@changes.get(number) else panic("it was filed")).filter_map(change => change)
}

fn Hall.touched(self, number: Int) -> List<Int> {
  if @revisions.get(number) is some(named) { return named.keys() }
  @current(number).filter_map(change => change.clause)
}

fn Hall.are_rivals(self, a: Int, b: Int) -> Bool {
  a != b and (@ruled.has((min(a, b), max(a, b))) or @touched(a).any(each => @touched(b).has(each)))
}

// Returns the amendments that the next question puts.
fn Hall.next(self, parent: Int = 0) -> List<Int> {
  order = @undecided(parent)
  for position, number in order {
    holder = order[..position].first_where(other => @are_rivals(other, number))
    if holder is none and order.any(other => @are_rivals(other, number)) { continue }
    put: List<Int> = if holder is some(ahead) { [ahead, number] } else { [number] }
    return @next(put.first_where(each => not @undecided(each).is_empty()) else return put)
  }

  []
}

fn Hall.decide(edit self, number: Int, is_carried: Bool) {
  parent = @parent(number)
  @orders[parent] = @undecided(parent).filter(other => other != number)
  if not is_carried { return }
  @carried.push(number)
  named = @revisions.get(number) else return
  edit changes = @changes.get(parent) else panic("it was filed")
  for position, text in named {
    was = changes[position - 1] else panic("two merged sub-amendments name one change")
    action = if was.action == "strike" { "replace" } else { was.action }
    changes[position - 1] = if text is none { none } else { SentChange { ..was, action, text } }
  }
}

fn Hall.wording(self) -> Text {
  entered = @carried.filter(number => @carried.has(@parents.get(number) else number)).sorted()
  changes = entered.filter(number => @parent(number) == 0).flat_map(number => @current(number))
  json.object()
    .put("amendments", entered)
    .put("clauses", clauses_after(["A", "B", "C"], changes))
    .finish()
}

fn Hall.file(edit self, sitting: Sitting, parents: [ParentDraft], subs: [SubDraft]) {
  for index, draft in parents {
    changes = List.filled_by(
      2,
      i => sent_change(draft.actions[i], (draft.place + i - 1) % 3 + 1, "text {index + 1}.{i}"),
    )
    sitting.amend(json.object().put("mover", "Ann").put("changes", changes).finish())
    @changes[index + 1] = changes.map(change => some(change))
  }

  for index, draft in subs {
    number = parents.size + index + 1
    var named = Map<Int, Text?>()
    named[draft.first] = if draft.drops { none } else { "first of {number}" }
    if draft.also_drops is some(drops) {
      named[3 - draft.first] = if drops { none } else { "second of {number}" }
    }

    revisions = named.map((change, text) => if text is some(new) {
      rewording(change, new)
    } else {
      dropping(change)
    })

    sitting.amend(amending(draft.parent, revisions))
    @parents[number] = draft.parent
    @revisions[number] = named
  }
}

data SubGroups is Json { amends: Int, groups: List<List<Int>> }

data Business is Json { groups: List<List<Int>>, sub_groups: List<SubGroups> }

test "any sub-amendments are put in their turn, and leave the wording that the hands chose" (
  parents: [ParentDraft; 3],
  subs: [SubDraft; 4],
  rulings: [(Few, Few); 2],
  dissents: [Bool; 7],
) {
  set_time_limit(120s)
  with_server(() => {
    sitting = Sitting([], ranking: ["widest_first"])
    var hall = Hall {}
    hall.file(sitting, parents, subs)
    for (a, b) in rulings {
      if sitting.rule([a, b]).status() == 201 { hall.ruled.add((min(a, b), max(a, b))) }
    }

    sitting.close_debate()
    business = json.decode<Business>(sitting.floor().json_at("business"))
    hall.orders[0] = business.groups.flat_map(group => group)
    for each in business.sub_groups {
      hall.orders[each.amends] = each.groups.flat_map(group => group)
    }

    // Each show of hands decides one of the seven.
    for is_dissent in dissents {
      match hall.next() {
        [holder, challenger] => {
          (winner, loser) = if is_dissent { (holder, challenger) } else { (challenger, holder) }
          sitting.vote("contest-{holder}-{challenger}", "amendment-{winner}")
          hall.decide(loser, false)
        }
        [number] => {
          sitting.vote("amendment-{number}", if is_dissent { "no" } else { "yes" })
          hall.decide(number, not is_dissent)
        }
        else => panic("an amendment is in no group")
      }
    }

    sitting.vote("final", "yes")
    expect sitting.show("wording").body == hall.wording()
  })
}
