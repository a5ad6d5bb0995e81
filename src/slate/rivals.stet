// Which amendments are incompatible with each other. There are three answers:
// - as filed, which the groups go by, and so does whether one can be adopted with what it needs
// - now, with the merged sub-amendments made, which the contests go by
// - for good, whatever sub-amendments may yet do, which makes a ruling needless
part of slate

// Whether two amendments are incompatible, by their words as filed.
pub fn are_rivals_as_filed(amendments: [Amendment], a: Size, b: Size) -> Bool {
  require a < amendments.size, b < amendments.size
  claim result == are_rivals_as_filed_spec(amendments, a, b)

  a != b
    and (amendments[a].shares_target_with(amendments[b]) or either_lists_other(amendments, a, b))
}

// Whether two amendments are incompatible by their current changes, which contests go by.
pub fn Slate.are_rivals_now(self, a: Size, b: Size) -> Bool {
  require a < @fates.size, b < @fates.size
  claim result == @are_rivals_now_spec(a, b)

  if not are_rivals_as_filed(@amendments, a, b) { return false }
  if either_lists_other(@amendments, a, b) { return true }
  (freed_from_a, freed_from_b) = (@freed_from(a), @freed_from(b))
  @amendments[a].targets.any(
    target => not freed_from_a.has(target)
      and not freed_from_b.has(target)
      and @amendments[b].targets.has(target)
  )
}

// One lists the other, or they're sub-amendments that name the same change. Sharing a clause isn't
// enough, since a sub-amendment may yet be filed or taken up to drop it.
fn are_rivals_for_good(amendments: [Amendment], a: Size, b: Size) -> Bool {
  require a < amendments.size, b < amendments.size
  claim result == are_rivals_for_good_spec(amendments, a, b)

  are_rivals_as_filed(amendments, a, b)
    and (amendments[a].amends is not none or either_lists_other(amendments, a, b))
}

// Whether they were declared or ruled incompatible.
fn either_lists_other(amendments: [Amendment], a: Size, b: Size) -> Bool {
  require a < amendments.size, b < amendments.size
  claim result == either_lists_other_spec(amendments, a, b)

  amendments[a].incompatible_with.has(b) or amendments[b].incompatible_with.has(a)
}

fn Amendment.shares_target_with(self, other: Amendment) -> Bool {
  @amends == other.amends and @targets.any(target => other.targets.has(target))
}

// The clauses that the amendment touched as it was filed, and no longer does.
fn Slate.freed_from(self, parent: Size) -> List<Int> {
  claim every target: Int {
    result.has(target) == is_freed(@amendments, @fates, parent, target)
  }

  var freed = List<Int>()
  for index, amendment in @amendments {
    if @is_merged_into(index, parent) { freed.extend(amendment.frees) }
  }

  freed
}

// The rest of this file has the terms of the claims. The code above mustn't use them.

spec fn are_rivals_as_filed_spec(amendments: [Amendment], a: Size, b: Size) -> Bool {
  require a < amendments.size, b < amendments.size

  a != b
    and (either_lists_other_spec(amendments, a, b)
      or (amendments[a].amends == amendments[b].amends
        and any target in amendments[a].targets { amendments[b].targets.has(target) }))
}

pub spec fn Slate.are_rivals_now_spec(self, a: Size, b: Size) -> Bool {
  a != b
    and a < @fates.size
    and b < @fates.size
    and (either_lists_other_spec(@amendments, a, b)
      or (@amendments[a].amends == @amendments[b].amends and any target in @amendments[a].targets {
        @still_targets(a, target) and @still_targets(b, target)
      }))
}

spec fn are_rivals_for_good_spec(amendments: [Amendment], a: Size, b: Size) -> Bool {
  a != b
    and a < amendments.size
    and b < amendments.size
    and (either_lists_other_spec(amendments, a, b)
      or (amendments[a].amends is not none and are_rivals_as_filed_spec(amendments, a, b)))
}

spec fn either_lists_other_spec(amendments: [Amendment], a: Size, b: Size) -> Bool {
  require a < amendments.size, b < amendments.size

  (any other in amendments[a].incompatible_with { other == b })
    or (any other in amendments[b].incompatible_with { other == a })
}

pub spec fn Slate.still_targets(self, index: Size, target: Int) -> Bool {
  index < @fates.size
    and @amendments[index].targets.has(target)
    and not is_freed(@amendments, @fates, index, target)
}

// Whether a merged sub-amendment has dropped the parent's change to that clause. Only claims use
// this.
fn is_freed(amendments: [Amendment], fates: [Fate], parent: Size, target: Int) -> Bool {
  any index, amendment in amendments {
    amendment.amends == parent and fates.get(index) == :merged and amendment.frees.has(target)
  }
}

pub spec fn Slate.is_unopposed(self, index: Size) -> Bool {
  index < @fates.size and every other in 0..@fates.size {
    not (@fates[other].is_undecided() and @are_rivals_now_spec(index, other))
  }
}

// This holds of any slate, and so whatever has been filed, withdrawn or taken up.
pub proof fn rivals_for_good_are_never_both_carried(slate: Slate, a: Size, b: Size) {
  require are_rivals_for_good_spec(slate.amendments, a, b)
  claim not (slate.fates[a] is :adopted | :merged and slate.fates[b] is :adopted | :merged)
}
