import ./samples { admitted, amending, plain_rules, touching }

fn order_of(amendments: [Amendment], ranking: Ranking = []) -> List<List<Size>> {
  running_order(admitted(amendments), Rules { ranking, first_procedural: :postpone })
}

expect order_of([]) == []

test "amendments are grouped through shared clauses, and the groups follow the text" {
  amendments = [touching([5]), touching([3]), touching([1]), touching([2]), touching([2, 3])]
  expect order_of(amendments) == [[2], [1, 3, 4], [0]]
}

test "a declared incompatibility joins two groups" {
  expect order_of([touching([1]), touching([2]), touching([3], incompatible_with: [0])])
    == [[0, 2], [1]]
}

test "an amendment that isn't admitted joins nothing" {
  var slate = admitted([touching([1]), touching([2]), touching([1, 2])])
  slate.lose(2, :withdrawn)
  _ = slate.file(touching([1, 2]))
  expect running_order(slate, plain_rules) == [[0], [1]]
}

test "an amendment that's kept has its place, even though it's out" {
  var slate = admitted([touching([1]), touching([2]), touching([1, 2]), touching([3])])
  for index in [2, 3] { slate.lose(index, :withdrawn) }
  rules = Rules { ranking: [:widest_first], first_procedural: :postpone }
  expect running_order(slate, rules, kept: [2, 0]) == [[2, 0, 1]]
}

test "the assembly's criteria rank rivals, each breaking the ties of the one before" {
  councils = Amendment { ..touching([1, 2, 3]), is_from_council: true }
  amendments = [councils, touching([1]), touching([1, 2]), touching([1])]
  expect order_of(amendments) == [[0, 1, 2, 3]]
  expect order_of(amendments, [:latest_first]) == [[3, 2, 1, 0]]
  expect order_of(amendments, [:council_last]) == [[1, 2, 3, 0]]
  expect order_of(amendments, [:narrowest_first]) == [[1, 3, 2, 0]]
  expect order_of(amendments, [:widest_first, :council_last]) == [[0, 2, 1, 3]]
  expect order_of(amendments, [:council_last, :widest_first, :latest_first]) == [[2, 3, 1, 0]]
}

test "a group comes ahead of one that needs it" {
  amendments = [touching([4]), touching([3], needs: [0]), touching([1], needs: [1]), touching([2])]
  expect order_of(amendments) == [[0], [1], [2], [3]]
}

test "groups that need each other both get a place in the order" {
  amendments = [touching([1]), touching([2]), touching([1], needs: [1]), touching([2], needs: [0])]
  expect order_of(amendments) == [[1, 3], [0, 2]]
}

test "sub-amendments are grouped by their parent's changes, and ranked as amendments are" {
  amendments = [touching([2, 3]), amending(0, [2]), amending(0, [1]), amending(0, [2])]
  expect order_of(amendments, [:latest_first]).filter(group => group != [0]) == [[2], [3, 1]]
}

type Few = Int where 0 <= it <= 7

// `needs` counts only if it names an earlier draft.
data Draft { clause: Few, needs: Few }

// Whether one group waits for another, directly or through others.
fn waits_for(slate: Slate, groups: [List<Size>], waiter: Int, awaited: Int) -> Bool {
  var reached: List<Int> = [waiter]
  for _ in groups {
    for position, group in groups {
      needed =
        reached.flat_map(each => groups[each].flat_map(index => slate.amendments[index].needs))
      if needed.any(index => group.has(index)) { reached.push_unique(position) }
    }
  }

  reached.has(awaited)
}

test "groups leave the order of the text only to come ahead of those that need them" (
  drafts: [Draft; 8],
) {
  var slate = Slate()
  for draft in drafts {
    needs: List<Size> = if draft.needs < slate.fates.size { [draft.needs] } else { [] }
    slate.admit(slate.file(touching([draft.clause + 1], needs)) catch e {
      expect e.client_code() == "contradictory_needs"
      continue
    })
  }

  groups = running_order(slate, Rules { ranking: [:latest_first], first_procedural: :postpone })
  places = groups.map(group => slate.amendments[group[0]].place)
  for later in 0..groups.size {
    for earlier in 0..later {
      if groups[earlier].any(
        index => slate.amendments[index].needs.any(needed => groups[later].has(needed))
      ) {
        expect waits_for(slate, groups, later, earlier)
      }

      if places[earlier] > places[later] {
        expect any other, place in places {
          place <= places[later] and waits_for(slate, groups, other, earlier)
        }
      }
    }
  }
}
