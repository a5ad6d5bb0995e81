// The amendments to one motion: which of them are rivals, which need others, and what became of
// each. An amendment is known here by its index, in the order of filing. So is a sub-amendment.
part slate/rivals, slate/needs, slate/filing, slate/rulings, slate/falls, proofs/slate

import error
import graph
import server/store

pub const max_amendments = 200

// People number a motion's amendments from 1.
pub fn number_of(index: Size) -> Int { index + 1 }

// What the procedure has to know about an amendment. Its words are kept elsewhere.
pub data Amendment {
  // The clauses that it replaces or strikes, as it was filed. A sub-amendment's targets are those
  // of its parent's changes that it rewords or drops.
  targets: List<Int>,
  place: Int,  // the first place that it changes, in the text or among its parent's changes
  change_count: Size,
  is_from_council: Bool = false,

  // Both of these refer to earlier amendments, so needs can't go round in a circle.
  needs: List<Size> = [],
  incompatible_with: List<Size> = [],  // as filed, and then as the chair has ruled

  amends: Size? = none,   // a sub-amendment's parent
  frees: List<Int> = [],  // the clauses that its parent no longer touches if it's merged
}

// Saved debates have `targets` under its earlier name.
pub Amendment is store.Row { targets as "clauses" }

pub type Fate =
  | filed
  | excluded
  | admitted
  | withdrawn
  | beaten(by: Size)
  | rejected
  | adopted
  | fallen(support: Size)  // with one that it needs, or with its parent
  | merged  // a sub-amendment, into its parent
  | lapsed  // It would have come back in a take-up, when it was too late for its ruling.

pub table Fate.label(self) -> Str {
  :filed     => "filed"
  :excluded  => "excluded"
  :admitted  => "admitted"
  :withdrawn => "withdrawn"
  :beaten(_) => "beaten"
  :rejected  => "rejected"
  :adopted   => "adopted"
  :fallen(_) => "fallen"
  :merged    => "merged"
  :lapsed    => "lapsed"
}

pub fn Fate.is_undecided(self) -> Bool { self is :filed | :admitted }

// Whether the amendment is out. A merged one never is, even if its parent is.
pub fn Fate.is_lost(self) -> Bool { not @is_undecided() and self is not :adopted | :merged }

// A debate claims that no step changes such a fate, so any other amendment may yet enter the text.
pub spec fn is_final(fate: Fate) -> Bool {
  fate is not :filed | :admitted | :withdrawn | :fallen(_)
}

pub type Slate { pub readonly amendments: List<Amendment>, pub readonly fates: List<Fate> }
  claim @fates.size == @amendments.size

  // Two amendments that were declared or ruled incompatible are never both adopted or merged. Nor
  // is one left waiting for a vote that it can't win. This doesn't call `are_rivals_now`, since its
  // `require` would keep the prover from knowing that a new table of debates is empty.
  // allow(slow-guard): a motion has at most `max_amendments`.
  claim every a in 0..@fates.size, b in 0..@fates.size {
    if @fates[a] is :adopted | :merged and a != b and not @fates[b].is_lost() {
      not @amendments[a].incompatible_with.has(b) and not @amendments[b].incompatible_with.has(a)
    }
  }

  // The same goes for two that still share a target. This is tested whenever a slate is saved, and
  // is only quick because it passes over a freed clause before it looks at the other amendments.
  // allow(slow-guard): as above.
  claim every a in 0..@fates.size, target in @amendments[a].targets {
    if @fates[a] is :adopted | :merged and not is_freed(@amendments, @fates, a, target) {
      every b in 0..@fates.size {
        if a != b
            and not @fates[b].is_lost()
            and @amendments[a].amends == @amendments[b].amends
            and @amendments[b].targets.has(target) {
          is_freed(@amendments, @fates, b, target)
        }
      }
    }
  }

  // An amendment is adopted only with all that it needs, and falls as soon as one of those is lost.
  claim every a in 0..@fates.size, needed in @amendments[a].needs {
    needed < a
      and (if @fates[a] is :adopted { @fates[needed] is :adopted })
      and (if @fates[needed].is_lost() { @fates[a].is_lost() })
  }

  // It falls for no other reason, except that a sub-amendment falls with its parent.
  claim every a in 0..@fates.size {
    if @fates[a] is :fallen(support) {
      support < a
        and (@amendments[a].needs.has(support) or @amendments[a].amends == support)
        and @fates[support].is_lost()
    }
  }

  // There are just two levels. A sub-amendment is undecided only while its parent is, and is merged
  // where another amendment would be adopted.
  claim every a in 0..@fates.size {
    if @amendments[a].amends is some(parent) {
      parent < a
        and @amendments[parent].amends is none
        and @amendments[a].needs.is_empty()
        and (if @fates[a].is_undecided() { @fates[parent].is_undecided() })
        and @fates[a] is not :adopted
    } else {
      @fates[a] is not :merged
    }
  }

  // Nothing needs a sub-amendment, and only those of one parent are incompatible.
  claim every a in 0..@fates.size, needed in @amendments[a].needs {
    needed < a and @amendments[needed].amends is none
  }

  claim every a in 0..@fates.size, other in @amendments[a].incompatible_with {
    other < a and @amendments[other].amends == @amendments[a].amends
  }

  // What an amendment touches and needs stays as it was filed. Only `rule_incompatible` adds to
  // its rivals, and that claims to change nothing else.
  claim every method except [rule_incompatible] {
    every index, amendment in old @amendments { @amendments.get(index) == amendment }
  }

  // Each undecided amendment can always be adopted with all that it needs.
  claim every method {
    if (old self).all_are_adoptable() { @all_are_adoptable() }
  }

pub Slate is store.Row

pub fn Slate.new() -> Slate {
  claim result.all_are_adoptable()

  Slate { amendments: [], fates: [] }
}

pub fn Slate.is_merged_into(self, index: Size, parent: Size) -> Bool {
  @fates[index] is :merged and @amendments[index].amends == parent
}

pub spec fn Slate.parent_is(self, index: Int, parent: Int) -> Bool {
  @amendments.get(index)?.amends is some(amended) and amended == parent
}

pub fn Slate.has_undecided_sub(self, parent: Size) -> Bool {
  claim result == not @is_settled(parent)

  any index, amendment in @amendments {
    amendment.amends == parent and @fates[index].is_undecided()
  }
}

// Whether the amendment's words can't be changed by any sub-amendment that has been filed.
pub spec fn Slate.is_settled(self, parent: Size) -> Bool {
  every index, fate in @fates {
    if @amendments[index].amends == parent { fate is not :filed | :admitted }
  }
}

pub fn Slate.is_sub(self, index: Size) -> Bool { @amendments[index].amends is not none }

pub fn Slate.admit(edit self, index: Size) {
  require index < @fates.size and @fates[index] is :filed

  @fates[index] = :admitted
}

// Says of each amendment whether the chair has admitted it, and whether any more can be.
pub data Admissions { was_admitted: List<Bool>, are_closed: Bool }

// Whether the amendment never had its ruling, and it's too late for one.
pub spec fn Admissions.has_missed(self, index: Int) -> Bool {
  @are_closed and @was_admitted.get(index) != true
}

// The fate that a take-up gives the amendment, if nothing that it needs or amends stays out.
pub spec fn Admissions.fate_on_return(self, index: Int) -> Fate {
  if @has_missed(index) { return :lapsed }
  if @was_admitted.get(index) == true { :admitted } else { :filed }
}

// Brings back a withdrawn amendment, and those that fell with it.
pub fn Slate.take_up(edit self, index: Size, admissions: Admissions) {
  require index < @fates.size and admissions.was_admitted.size == @fates.size
  claim succeeds == (old self).can_take_up(index, admissions)
  claim if fails {
    identical(self, old self)
  } else {
    only_brings_back(old self, self, index, admissions)
  }

  if @fates[index] is not :withdrawn {
    fail cannot_take_up("amendment {number_of(index)} isn't withdrawn")
  }

  if first_lost_support(@amendments[index], @fates) is some(lost) {
    fail cannot_take_up(
      "amendment {number_of(index)} depends on amendment {number_of(lost)}, which is out"
    )
  }

  if admissions.are_closed and not admissions.was_admitted[index] {
    fail cannot_take_up(
      "amendment {number_of(index)} would come back without a ruling, and the debate is closed"
    )
  }

  fates = @fates_with(index, admissions)
  for other, fate in fates {
    if fate.is_undecided() and @fates[other].is_lost() { @check_can_stand(other) }
  }

  proof carried_stay_unopposed(self, fates)
  @fates = fates
}

pub fn cannot_take_up(reason: error.Sentence) -> error.Error {
  error.conflict(reason, code: "cannot_take_up")
}

// The amendment's parent if that's out, or the first that it needs which is.
fn first_lost_support(amendment: Amendment, fates: [Fate]) -> Size? {
  if amendment.amends is some(parent) and fates[parent].is_lost() { return parent }
  amendment.needs.first_where(needed => fates[needed].is_lost())
}

// The fates as they would be with the amendment back. One that fell with it stays out if another
// that it needs has gone out since or lapses now, and has then fallen with that.
fn Slate.fates_with(self, index: Size, admissions: Admissions) -> List<Fate> {
  proved require admissions.was_admitted.size == @fates.size and @is_recoverable(index)
  claim result.size == @fates.size
  claim every other in 0..result.size { @is_fate_with(index, admissions, result, other) }

  // One pass is enough, since an amendment only needs or amends earlier ones.
  var fates = List<Fate>()
  for other, fate in @fates {
    invariant fates.size == other

    fates.push(
      if other != index and not (fate is :fallen(support) and not fates[support].is_lost()) {
        fate
      } else if first_lost_support(@amendments[other], fates) is some(lost) {
        :fallen(lost)
      } else if admissions.was_admitted[other] {
        :admitted
      } else if admissions.are_closed {
        :lapsed
      } else {
        :filed
      }
    )
  }

  fates
}

// Fails if a vote or a ruling has left an amendment that's out with no way into the text.
fn Slate.check_can_stand(self, index: Size) {
  proved require index < @fates.size
  claim succeeds == @can_stand(index)

  if @amendments[index].amends is some(parent) and @fates[parent] is :adopted {
    fail cannot_take_up(
      "amendment {number_of(index)} amends amendment {number_of(parent)}, which has been adopted"
    )
  }

  for rival, fate in @fates {
    if fate is :adopted | :merged and @are_rivals_now(index, rival) {
      fail cannot_take_up(
        "amendment {number_of(index)} would come back, but is incompatible with amendment {number_of(rival)}, which has been carried"
      )
    }
  }

  if not could_be_adopted(@amendments, index) {
    fail cannot_take_up(
      "amendment {number_of(index)} would come back, but couldn't be adopted with all that it needs"
    )
  }
}

// Whether `other` is the amendment that's taken up, or has fallen and would then lack nothing.
spec fn Slate.would_return(self, index: Int, admissions: Admissions, other: Int) -> Bool {
  decreases other

  other == index
    or (0 <= other < @fates.size and @fates[other] is :fallen(_) and every support in 0..other {
      if @depends_on(other, support) and @fates[support].is_lost() {
        @would_return(index, admissions, support) and not admissions.has_missed(support)
      }
    })
}

// It would return, and doesn't lapse instead.
pub spec fn Slate.returns_with(self, index: Int, admissions: Admissions, other: Int) -> Bool {
  @would_return(index, admissions, other) and not admissions.has_missed(other)
}

// Whether `a` itself needs `b`, or amends it.
pub spec fn Slate.depends_on(self, a: Int, b: Int) -> Bool {
  @parent_is(a, b)
    or (0 <= a < @amendments.size and any needed in @amendments[a].needs { needed == b })
}

pub spec fn Slate.can_take_up(self, index: Size, admissions: Admissions) -> Bool {
  @is_recoverable(index) and not admissions.has_missed(index) and every other in 0..@fates.size {
    if @returns_with(index, admissions, other) { @can_stand(other) }
  }
}

// It's withdrawn, and nothing that it needs or amends is out.
spec fn Slate.is_recoverable(self, index: Size) -> Bool {
  @fates.get(index) == :withdrawn
    and every support, fate in @fates { not (@depends_on(index, support) and fate.is_lost()) }
}

// It could be adopted with all that it needs, and neither its parent nor a rival has been carried.
spec fn Slate.can_stand(self, index: Size) -> Bool {
  could_be_adopted_spec(@amendments, index) and every other, fate in @fates {
    not (fate is :adopted | :merged
      and (@are_rivals_now_spec(index, other) or @parent_is(index, other)))
  }
}

// Those that would return are undecided again, or have lapsed. Every other amendment is as it was,
// unless it had fallen with one that's back, and is now shown to have fallen with another.
pub spec fn only_brings_back(
  before: Slate,
  after: Slate,
  index: Int,
  admissions: Admissions,
) -> Bool {
  after.amendments == before.amendments and every other, was in before.fates {
    if before.would_return(index, admissions, other) {
      after.fates[other] == admissions.fate_on_return(other)
    } else if was is :fallen(support) and before.returns_with(index, admissions, support) {
      after.fates[other] is :fallen(_)
    } else {
      after.fates[other] == was
    }
  }
}

pub spec fn Slate.is_admitted(self, index: Size) -> Bool {
  index < @fates.size and @fates[index] is :admitted
}

// Adopts an amendment, or merges a sub-amendment into its parent.
pub fn Slate.adopt(edit self, index: Size) {
  require index < @fates.size and @fates[index] is :admitted
  proved require @has_what_it_needs_spec(index) and @is_unopposed(index) and @is_settled(index)

  @fates[index] = if @is_sub(index) { :merged } else { :adopted }
}
