// What falls when an amendment goes out.
part of slate

// Puts an amendment out. Those that need it or amend it fall with it, and so on.
pub fn Slate.lose(edit self, index: Size, fate: Fate) {
  require index < @fates.size and @fates[index].is_undecided()
  require fate.is_lost() and fate is not :fallen(_)
  claim identical(@amendments, old @amendments) and @fates[index] == fate
  claim only_brings_down(old self, self, index)

  @fates[index] = fate

  // One pass is enough, since an amendment only needs or amends earlier ones.
  for later in 0..@fates.size {
    if not @fates[later].is_undecided() { continue }
    amendment = @amendments[later]
    support = (amendment.amends else amendment.needs.first_where(each => @fates[each].is_lost()))
      else continue
    if @fates[support].is_lost() { @fates[later] = :fallen(support) }
  }
}

// The rest of this file has the terms of the claims. The code above mustn't use them.

// Every other amendment is as it was, unless it or its parent rested on this one, and it has
// fallen.
pub spec fn only_brings_down(before: Slate, after: Slate, index: Int) -> Bool {
  after.amendments == before.amendments and every other, was in before.fates {
    other == index
      or after.fates[other] == was
      or (was.is_undecided()
        and after.fates[other] is :fallen(_)
        and rests_on(before.amendments, before.amendments[other].amends else other, index))
  }
}

pub spec fn is_same_or_fallen(before: Fate, after: Fate) -> Bool {
  after == before or (before.is_undecided() and after is :fallen(_))
}
