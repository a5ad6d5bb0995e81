// Amendments that need others, directly or not.
part of slate

// Whether all that the amendment needs has been adopted.
pub fn Slate.has_what_it_needs(self, index: Size) -> Bool {
  claim result == @has_what_it_needs_spec(index)

  @amendments[index].needs.all(needed => @fates[needed] is :adopted)
}

// Says of each amendment whether it rests on this one.
pub fn Slate.resting_on(self, index: Size) -> List<Bool> {
  claim result.size == @amendments.size
  claim every other, rests in result { rests == rests_on(@amendments, other, index) }

  // One pass is enough, since an amendment only needs earlier ones.
  var resting = List<Bool>()
  for other, amendment in @amendments {
    resting.push(other == index or amendment.needs.any(needed => resting[needed]))
  }

  resting
}

// Whether an amendment and all that it needs, directly or not, could be in the text together.
pub fn could_be_adopted(amendments: [Amendment], index: Size) -> Bool {
  proved require index < amendments.size and needs_go_back(amendments)
  claim result == could_be_adopted_spec(amendments, index)

  together = graph.reachable<Size>([index], each => amendments[each].needs).keys()
  proof found_rest_on(amendments, index, together, together.size)
  proof found_all(amendments, index, together)
  together.all(a => together.all(b => not are_rivals_as_filed(amendments, a, b)))
}

// The rest of this file has the terms of the claims. The code above mustn't use them.

pub spec fn Slate.has_what_it_needs_spec(self, index: Size) -> Bool {
  index < @fates.size
    and every needed in @amendments[index].needs { @fates.get(needed) == :adopted }
}

// Whether `a` is `b`, or needs it, directly or through others.
pub spec fn rests_on(amendments: [Amendment], a: Int, b: Int) -> Bool {
  decreases a

  a == b
    or (0 <= a < amendments.size
      and any needed in amendments[a].needs { needed < a and rests_on(amendments, needed, b) })
}

// No two of the amendments that this one rests on are incompatible.
spec fn could_be_adopted_spec(amendments: [Amendment], index: Int) -> Bool {
  every a in 0..amendments.size, b in 0..amendments.size {
    if rests_on(amendments, index, a) and rests_on(amendments, index, b) {
      not are_rivals_as_filed_spec(amendments, a, b)
    }
  }
}

pub spec fn Slate.all_are_adoptable(self) -> Bool {
  every index, fate in @fates {
    if fate is :filed | :admitted { could_be_adopted_spec(@amendments, index) }
  }
}
