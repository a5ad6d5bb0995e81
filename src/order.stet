// Groups the amendments that compete, and puts them in order under an assembly's rules.
part proofs/order

import graph { Graph }
import json { Json }
import ./slate { Amendment, Slate, are_rivals_as_filed }

// A motion on procedure, which would put off the substance.
pub type Delay = postpone | send_back
pub Delay is Json

pub type Criterion = council_last | widest_first | narrowest_first | latest_first

pub type Ranking = List<Criterion> where it.size <= 4, "may have up to 4 criteria"

// Rivals enter the contests in the order of `ranking`. Each criterion breaks the ties of those
// before it, and the order of filing breaks the rest.
pub data Rules { ranking: Ranking, first_procedural: Delay }
pub Rules is Json

// Lower comes first.
fn Criterion.rank(self, index: Size, amendment: Amendment) -> Int {
  match self {
    :council_last => if amendment.is_from_council { 1 } else { 0 }
    :widest_first => -amendment.change_count
    :narrowest_first => amendment.change_count
    :latest_first => -index
  }
}

// Returns the admitted amendments that are still undecided, and those in `kept` whatever has become
// of them, in the order that they're put. Rivals as filed, directly or through others, make one
// group. The groups follow the text, except that a group comes ahead of one that needs it. The
// sub-amendments of one parent make groups of their own, which follow its changes. It means nothing
// where those come among the others.
pub fn running_order(slate: Slate, rules: Rules, kept: [Size] = []) -> List<List<Size>> {
  claim is_grouping(slate, kept, result)
  claim every group in result { is_ranked(slate, rules.ranking, group) }

  var groups = competing_groups(slate, kept)
  groups.sort_by(
    group => group.map(index => position_in_text(slate.amendments[index])).min()
      else panic("a group has members")
  )
  prove is_grouping(slate, kept, groups)
  for edit group in groups { rank(slate, rules.ranking, edit group) }

  needed_first(slate, groups)
}

// Lower comes first. A clause shares its place with what's inserted after it, and is ahead of that.
fn position_in_text(amendment: Amendment) -> (Int, Bool) {
  is_insertion = not amendment.targets.has(amendment.place)
  (amendment.place, is_insertion)
}

spec fn is_listed(slate: Slate, kept: [Size], index: Size) -> Bool {
  slate.is_admitted(index) or (index < slate.fates.size and kept.has(index))
}

// The groups hold each admitted or kept amendment exactly once, and nothing else. Rivals share a
// group, and no group could be split without parting two of them.
pub spec fn is_grouping(slate: Slate, kept: [Size], groups: [List<Size>]) -> Bool {
  (every index: Size {
    groups.sum(group => group.count_of(index)) == if is_listed(slate, kept, index) { 1 } else { 0 }
  })
    and (every group in groups { parts_no_rivals(slate, kept, group) })
    and every group in groups { is_linked(slate, kept, group) }
}

// Of any two rivals, `side` has both or neither.
spec fn parts_no_rivals(slate: Slate, kept: [Size], side: [Size]) -> Bool {
  every a in 0..slate.fates.size, b in 0..slate.fates.size {
    if is_listed(slate, kept, a)
        and is_listed(slate, kept, b)
        and are_rivals_as_filed(slate.amendments, a, b) {
      side.has(a) == side.has(b)
    }
  }
}

spec fn is_linked(slate: Slate, kept: [Size], group: [Size]) -> Bool {
  every side: List<Size> {
    if parts_no_rivals(slate, kept, side) {
      every a in group, b in group { side.has(a) == side.has(b) }
    }
  }
}

pub spec fn is_ranked(slate: Slate, ranking: [Criterion], group: [Size]) -> Bool {
  every later in 0..group.size, earlier in 0..later {
    may_precede(slate.amendments, ranking, group[earlier], group[later])
  }
}

spec fn may_precede(amendments: [Amendment], ranking: [Criterion], a: Size, b: Size) -> Bool {
  criterion = ranking.first() else return a <= b
  prefers(amendments, criterion, a, b)
    or (not prefers(amendments, criterion, b, a) and may_precede(amendments, ranking[1..], a, b))
}

spec fn prefers(amendments: [Amendment], criterion: Criterion, a: Size, b: Size) -> Bool {
  a < amendments.size and b < amendments.size and match criterion {
    :council_last => amendments[b].is_from_council and not amendments[a].is_from_council
    :widest_first => amendments[a].change_count > amendments[b].change_count
    :narrowest_first => amendments[a].change_count < amendments[b].change_count
    :latest_first => a > b
  }
}

// The groups, and the members of each, are in the order of filing.
fn competing_groups(slate: Slate, kept: [Size]) -> List<List<Size>> {
  claim is_grouping(slate, kept, result)

  standing = listed_on(slate, kept)
  labels = group_labels(slate, kept, standing)
  groups = standing.group_by(index => labels[index])
  prove every index: Size {
    groups.values().sum(group => group.count_of(index)) == standing.count_of(index)
  }

  groups.values()
}

fn listed_on(slate: Slate, kept: [Size]) -> List<Size> {
  claim every index: Size {
    result.count_of(index) == if is_listed(slate, kept, index) { 1 } else { 0 }
  }

  var standing = List<Size>()
  for index, fate in slate.fates {
    if fate is :admitted or kept.has(index) { standing.push(index) }
  }

  standing
}

// Gives each amendment a label, which it shares with the rest of its group. The graph library's
// components would do, but it claims nothing about them.
fn group_labels(slate: Slate, kept: [Size], standing: [Size]) -> List<Int> {
  proved require every index in standing { is_listed(slate, kept, index) }
  claim labels_are_linked(slate, kept, result) and labels_rivals_alike(slate, result, standing)

  var labels = List.filled_by(slate.fates.size, index => index)
  for done, a in standing {
    // The labels are right for the amendments that are done.
    invariant labels_are_linked(slate, kept, labels)
      and labels_rivals_alike(slate, labels, standing[..done])

    for met, b in standing[..done] {
      invariant labels_are_linked(slate, kept, labels)
        and labels_rivals_alike(slate, labels, standing[..done])
      invariant every other in standing[..met] {
        if are_rivals_as_filed(slate.amendments, a, other) { labels[a] == labels[other] }
      }

      (merged, joined) = (labels[a], labels[b])
      if merged != joined and are_rivals_as_filed(slate.amendments, a, b) {
        labels = labels.map(label => if label == merged { joined } else { label })
      }
    }
  }

  labels
}

fn rank(slate: Slate, ranking: Ranking, edit group: List<Size>) {
  proved require every index in group { index < slate.amendments.size }
  claim is_permutation(group, old group) and is_ranked(slate, ranking, group) by {
    sorted_is_ranked(slate, ranking, group)
  }

  group.sort_by(index => sort_key(ranking, index, slate.amendments[index]))
}

fn sort_key(ranking: Ranking, index: Size, amendment: Amendment) -> List<Int> {
  claim result == ranks(ranking, index, amendment)

  ranking.map(each => each.rank(index, amendment)) + [index]
}

// Groups can need each other in a circle, and then one of them has to come ahead of what it needs.
fn needed_first(slate: Slate, groups: [List<Size>]) -> List<List<Size>> {
  claim is_permutation(result, groups)

  needs = Graph.of(groups, (edit edges, group) => {
    needed = Set.of(group.flat_map(index => slate.amendments[index].needs))
    for position, other in groups {
      if other.any(index => needed.has(index)) { edges.add(position) }
    }
  })

  // A sort can't lose a group or repeat one, whatever the search returns.
  searched = needs.postorder(List.filled_by(groups.size, position => position))
    .map(position => groups[position])
  groups.sorted_by(group => searched.find(group) else panic("the search starts at every group"))
}
