// Why a search of an amendment's needs finds just the amendments that it rests on, why those stay
// the same, and why a take-up brings back just what a withdrawal took out.
part of slate

spec fn needs_go_back(amendments: [Amendment]) -> Bool {
  every a in 0..amendments.size, needed in amendments[a].needs { needed < a }
}

// Whether `found` has all that its members need.
spec fn is_closed(amendments: [Amendment], found: [Size]) -> Bool {
  every each in found {
    each < amendments.size and every needed in amendments[each].needs { found.has(needed) }
  }
}

proof fn found_all(amendments: [Amendment], index: Size, found: [Size]) {
  require is_closed(amendments, found), found.has(index)
  claim every other in 0..amendments.size {
    if rests_on(amendments, index, other) {
      any each in found { each == other }
    }
  } by {
    found_one(amendments, found, index, other)
  }
}

proof fn found_one(amendments: [Amendment], found: [Size], a: Size, b: Int) {
  require is_closed(amendments, found), found.has(a), rests_on(amendments, a, b)
  claim any each in found { each == b }
  decreases a

  if amendments[a].needs.first_where(needed => needed < a and rests_on(amendments, needed, b))
      is some(needed) {
    found_one(amendments, found, needed, b)
  }
}

proof fn found_rest_on(amendments: [Amendment], index: Size, found: [Size], count: Size) {
  require index < amendments.size, needs_go_back(amendments), count <= found.size
  require every at, each in found {
    each == index or any earlier in 0..at {
      found[earlier] < amendments.size and amendments[found[earlier]].needs.has(each)
    }
  }

  claim every at in 0..count {
    found[at] < amendments.size and rests_on(amendments, index, found[at])
  }

  if count > 0 {
    found_rest_on(amendments, index, found, count - 1)
    prove every earlier in 0..count - 1 {
      if amendments[found[earlier]].needs.has(found[count - 1]) {
        rests_on(amendments, index, found[count - 1])
      }
    } by {
      rests_on_need(amendments, index, found[earlier], found[count - 1])
    }
  }
}

proof fn rests_on_need(amendments: [Amendment], a: Int, b: Size, c: Size) {
  require rests_on(amendments, a, b), c < b < amendments.size, amendments[b].needs.has(c)
  claim rests_on(amendments, a, c)
  decreases a

  if a != b
      and amendments[a].needs.first_where(needed => needed < a and rests_on(amendments, needed, b))
        is some(needed) {
    rests_on_need(amendments, needed, b, c)
  }
}

spec fn keeps_needs(before: [Amendment], after: [Amendment]) -> Bool {
  before.size <= after.size and every a in 0..before.size { after[a].needs == before[a].needs }
}

proof fn all_rest_as_before(before: [Amendment], after: [Amendment]) {
  require keeps_needs(before, after)
  claim every a in 0..before.size, b in 0..after.size {
    if rests_on(after, a, b) { b <= a and rests_on(before, a, b) }
  }
}

// Whether `fates` has the right one for `other`, once the amendment at `index` is taken up.
spec fn Slate.is_fate_with(
  self,
  index: Int,
  admissions: Admissions,
  fates: [Fate],
  other: Int,
) -> Bool {
  was = @fates.get(other) else return false
  now = fates.get(other) else return false
  if @would_return(index, admissions, other) {
    now == admissions.fate_on_return(other)
  } else if was is :fallen(support) and @returns_with(index, admissions, support) {
    now is :fallen(lost)
      and lost < other
      and @depends_on(other, lost)
      and @fates[lost].is_lost()
      and not @returns_with(index, admissions, lost)
  } else {
    now == was
  }
}

pub proof fn withdrawn_can_return(
  before: Slate,
  after: Slate,
  index: Size,
  admissions: Admissions,
) {
  require index < before.fates.size, before.fates[index].is_undecided(), before.all_are_adoptable()
  require only_brings_down(before, after, index), after.fates[index] is :withdrawn
  require every other, fate in before.fates {
    not (fate.is_undecided() and admissions.has_missed(other))
  }

  claim after.can_take_up(index, admissions)
  claim every other in 0..before.fates.size {
    after.would_return(index, admissions, other) == (after.fates[other] != before.fates[other])
  }

  fallen_return(before, after, index, admissions, before.fates.size)
  all_rest_as_before(before.amendments, after.amendments)
  prove every parent: Size, target: Int {
    is_freed(after.amendments, after.fates, parent, target)
      == is_freed(before.amendments, before.fates, parent, target)
  }
}

// Among the first `count` amendments, those that would come back are those that went out.
proof fn fallen_return(
  before: Slate,
  after: Slate,
  index: Size,
  admissions: Admissions,
  count: Size,
) {
  require index < before.fates.size, count <= before.fates.size, before.fates[index].is_undecided()
  require only_brings_down(before, after, index), after.fates[index] is :withdrawn
  require every other, fate in before.fates {
    not (fate.is_undecided() and admissions.has_missed(other))
  }

  claim every other in 0..count {
    after.would_return(index, admissions, other) == (after.fates[other] != before.fates[other])
  }

  if count > 0 { fallen_return(before, after, index, admissions, count - 1) }
}

// If all that come back can stand, none that's in shares a target with one that has been carried.
proof fn carried_stay_unopposed(slate: Slate, fates: [Fate]) {
  require fates.size == slate.fates.size
  require every other, fate in fates {
    (fate is :merged) == (slate.fates[other] is :merged)
      and (fate is :adopted) == (slate.fates[other] is :adopted)
  }

  require every other, fate in fates {
    if not fate.is_lost() and slate.fates[other].is_lost() { slate.can_stand(other) }
  }

  claim every parent: Size, target: Int {
    is_freed(slate.amendments, fates, parent, target)
      == is_freed(slate.amendments, slate.fates, parent, target)
  }

  claim every a in 0..fates.size, b in 0..fates.size, target in slate.amendments[b].targets {
    if fates[a] is :adopted | :merged
        and a != b
        and not fates[b].is_lost()
        and slate.amendments[a].amends == slate.amendments[b].amends {
      not (slate.still_targets(a, target) and slate.still_targets(b, target))
    }
  }
}
