// What comes back when a withdrawn amendment is taken up. src/take_up.stet says whether it may be.
part of slate

// Says of each amendment whether the chair has admitted it, and whether any more can be.
pub data Admissions { was_admitted: List<Bool>, are_closed: Bool }

// Brings back a withdrawn amendment, and those that fell with it.
pub fn Slate.take_up(edit self, index: Size, admissions: Admissions) {
  proved require admissions.was_admitted.size == @fates.size and @can_take_up(index, admissions)
  claim only_brings_back(old self, self, index, admissions)

  fates = @fates_with(index, admissions)
  proof carried_stay_unopposed(self, fates)
  @fates = fates
}

// The fates as they would be with the amendment back. One that fell with it stays out if another
// that it needs has gone out since or lapses now, and has then fallen with that.
pub fn Slate.fates_with(self, index: Size, admissions: Admissions) -> List<Fate> {
  proved require admissions.was_admitted.size == @fates.size and @is_recoverable(index)
  claim result.size == @fates.size
  claim every other in 0..result.size { @is_fate_with(index, admissions, result, other) }

  // One pass is enough, since an amendment only needs or amends earlier ones.
  var fates = List<Fate>()
  for other, fate in @fates {
    invariant fates.size == other

    fates.push(
      if other != index and not (fate is :fallen(support) and not fates[support].is_lost()) {
        fate
      } else if first_lost_support(@amendments[other], fates) is some(lost) {
        :fallen(lost)
      } else if admissions.was_admitted[other] {
        :admitted
      } else if admissions.are_closed {
        :lapsed
      } else {
        :filed
      }
    )
  }

  fates
}

// The amendment's parent if that's out, or the first that it needs which is.
pub fn first_lost_support(amendment: Amendment, fates: [Fate]) -> Size? {
  if amendment.amends is some(parent) and fates[parent].is_lost() { return parent }
  amendment.needs.first_where(needed => fates[needed].is_lost())
}

// The rest of this file has the terms of the claims. The code above mustn't use them.

// Whether the amendment never had its ruling, and it's too late for one.
pub spec fn Admissions.has_missed(self, index: Int) -> Bool {
  @are_closed and @was_admitted.get(index) != true
}

// The fate that a take-up gives the amendment, if nothing that it needs or amends stays out.
pub spec fn Admissions.fate_on_return(self, index: Int) -> Fate {
  if @has_missed(index) { return :lapsed }
  if @was_admitted.get(index) == true { :admitted } else { :filed }
}

// Whether `other` is the amendment that's taken up, or has fallen and would then lack nothing.
spec fn Slate.would_return(self, index: Int, admissions: Admissions, other: Int) -> Bool {
  decreases other

  other == index
    or (0 <= other < @fates.size and @fates[other] is :fallen(_) and every support in 0..other {
      if @depends_on(other, support) and @fates[support].is_lost() {
        @would_return(index, admissions, support) and not admissions.has_missed(support)
      }
    })
}

// It would return, and doesn't lapse instead.
pub spec fn Slate.returns_with(self, index: Int, admissions: Admissions, other: Int) -> Bool {
  @would_return(index, admissions, other) and not admissions.has_missed(other)
}

// Whether `a` itself needs `b`, or amends it.
pub spec fn Slate.depends_on(self, a: Int, b: Int) -> Bool {
  @parent_is(a, b)
    or (0 <= a < @amendments.size and any needed in @amendments[a].needs { needed == b })
}

pub spec fn Slate.can_take_up(self, index: Size, admissions: Admissions) -> Bool {
  @is_recoverable(index) and not admissions.has_missed(index) and every other in 0..@fates.size {
    if @returns_with(index, admissions, other) { @can_stand(other) }
  }
}

// It's withdrawn, and nothing that it needs or amends is out.
spec fn Slate.is_recoverable(self, index: Size) -> Bool {
  @fates.get(index) == :withdrawn
    and every support, fate in @fates { not (@depends_on(index, support) and fate.is_lost()) }
}

// It could be adopted with all that it needs, and neither its parent nor a rival has been carried.
pub spec fn Slate.can_stand(self, index: Size) -> Bool {
  could_be_adopted_spec(@amendments, index) and every other, fate in @fates {
    not (fate is :adopted | :merged
      and (@are_rivals_now_spec(index, other) or @parent_is(index, other)))
  }
}

// Those that would return are undecided again, or have lapsed. Every other amendment is as it was,
// unless it had fallen with one that's back, and is now shown to have fallen with another.
pub spec fn only_brings_back(
  before: Slate,
  after: Slate,
  index: Int,
  admissions: Admissions,
) -> Bool {
  after.amendments == before.amendments and every other, was in before.fates {
    if before.would_return(index, admissions, other) {
      after.fates[other] == admissions.fate_on_return(other)
    } else if was is :fallen(support) and before.returns_with(index, admissions, support) {
      after.fates[other] is :fallen(_)
    } else {
      after.fates[other] == was
    }
  }
}
