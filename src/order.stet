// Groups the amendments that compete, and puts them in order under an assembly's rules.
import graph { Graph }
import json { Json }
import ./slate { Amendment, Slate, clash }

// A motion on procedure, which would put off the substance.
pub type Delay = postpone | send_back
pub Delay is Json

pub type Criterion = council_last | widest_first | narrowest_first | latest_first

pub type Ranking = List<Criterion> where it.size <= 4, "may have up to 4 criteria"

// Rivals enter the contests in the order of `ranking`. Each criterion breaks the ties of those
// before it, and the order of filing breaks the rest.
pub data Rules { ranking: Ranking, first_procedural: Delay }
pub Rules is Json

// Lower comes first.
fn Criterion.rank(self, index: Size, amendment: Amendment) -> Int {
  match self {
    :council_last => if amendment.is_from_council { 1 } else { 0 }
    :widest_first => -amendment.change_count
    :narrowest_first => amendment.change_count
    :latest_first => -index
  }
}

// Returns the admitted amendments that are still undecided, in the order that they're taken up.
// Those that clash, directly or through others, make one group. The groups follow the text, except
// that a group comes ahead of one that needs it.
pub fn running_order(slate: Slate, rules: Rules) -> List<List<Size>> {
  var groups = competing_groups(slate)
  groups.sort_by(
    group => group.map(index => slate.amendments[index].place).min()
      else panic("a group has members")
  )
  for edit group in groups {
    group.sort_by(index => rules.ranking.map(each => each.rank(index, slate.amendments[index])))
  }

  needed_first(slate, groups)
}

// The groups, and the members of each, are in the order of filing.
fn competing_groups(slate: Slate) -> List<List<Size>> {
  var standing = List<Size>()
  for index, fate in slate.fates {
    if fate is :admitted { standing.push(index) }
  }

  clashes = Graph.filled_by(standing.size, (edit edges, a) => {
    for b in 0..a {
      if clash(slate.amendments, standing[a], standing[b]) { edges.add(b) }
    }
  })

  clashes.connected_components().to_lists().map(members => members.map(member => standing[member]))
}

// Groups can need each other in a circle, and then one of them has to come ahead of what it needs.
fn needed_first(slate: Slate, groups: [List<Size>]) -> List<List<Size>> {
  needs = Graph.of(groups, (edit edges, group) => {
    needed = Set.of(group.flat_map(index => slate.amendments[index].needs))
    for position, other in groups {
      if other.any(index => needed.has(index)) { edges.add(position) }
    }
  })

  needs.postorder(List.filled_by(groups.size, position => position))
    .map(position => groups[position])
}
