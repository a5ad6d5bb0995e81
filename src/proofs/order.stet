// What the proofs of the grouping and the ranking need on their way.
part of order

// Two amendments share a label only if no split could part them without parting rivals.
spec fn labels_are_linked(slate: Slate, kept: [Size], labels: [Int]) -> Bool {
  labels.size == slate.fates.size and every side: List<Size> {
    if parts_no_rivals(slate, kept, side) {
      every a in 0..labels.size, b in 0..labels.size {
        if labels[a] == labels[b] { side.has(a) == side.has(b) }
      }
    }
  }
}

spec fn labels_rivals_alike(slate: Slate, labels: [Int], among: [Size]) -> Bool {
  every a in among, b in among {
    a < slate.fates.size
      and b < slate.fates.size
      and if are_rivals_as_filed(slate.amendments, a, b) { labels.get(a) == labels.get(b) }
  }
}

spec fn ranks(ranking: [Criterion], index: Size, amendment: Amendment) -> [Int] {
  ranking.map(each => each.rank(index, amendment)) + [Int(index)]
}

spec fn sorts_before(amendments: [Amendment], ranking: [Criterion], a: Size, b: Size) -> Bool {
  a < amendments.size
    and b < amendments.size
    and ranks(ranking, a, amendments[a]) <= ranks(ranking, b, amendments[b])
}

proof fn sorted_is_ranked(slate: Slate, ranking: [Criterion], group: [Size]) {
  require every later in 0..group.size, earlier in 0..later {
    sorts_before(slate.amendments, ranking, group[earlier], group[later])
  }

  claim is_ranked(slate, ranking, group)

  prove every later in 0..group.size, earlier in 0..later {
    may_precede(slate.amendments, ranking, group[earlier], group[later])
  } by {
    ranks_agree(slate.amendments, ranking, group[earlier], group[later])
  }
}

proof fn ranks_agree(amendments: [Amendment], ranking: [Criterion], a: Size, b: Size) {
  claim if sorts_before(amendments, ranking, a, b) { may_precede(amendments, ranking, a, b) }

  if ranking.size > 0 { ranks_agree(amendments, ranking[1..], a, b) }
}
