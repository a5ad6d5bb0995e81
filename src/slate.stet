// The amendments to one motion: which of them are rivals, which need others, and what became of
// each. An amendment is known here by its index, in the order of filing. So is a sub-amendment.
part slate/rivals
part slate/needs
part slate/filing
part slate/rulings
part slate/falls
part slate/returns
part proofs/slate

import error
import graph
import server/store

pub const max_amendments = 200

// People number a motion's amendments from 1.
pub fn number_of(index: Size) -> Int { index + 1 }

// What the procedure has to know about an amendment. Its words are kept elsewhere.
pub data Amendment {
  // The clauses that it replaces or strikes, as it was filed. A sub-amendment's targets are those
  // of its parent's changes that it rewords or drops.
  targets: List<Int>,
  place: Int,  // the first place that it changes, in the text or among its parent's changes
  change_count: Size,
  is_from_council: Bool = false,

  // Both of these refer to earlier amendments, so needs can't go round in a circle.
  needs: List<Size> = [],
  incompatible_with: List<Size> = [],  // as filed, and then as the chair has ruled

  amends: Size? = none,   // a sub-amendment's parent
  frees: List<Int> = [],  // the clauses that its parent no longer touches if it's merged
}

// Saved debates have `targets` under its earlier name.
pub Amendment is store.Row { targets as "clauses" }

pub type Fate =
  | filed
  | excluded
  | admitted
  | withdrawn
  | beaten(by: Size)
  | rejected
  | adopted
  | fallen(support: Size)  // with one that it needs, or with its parent
  | merged  // a sub-amendment, into its parent
  | lapsed  // It would have come back in a take-up, when it was too late for its ruling.

pub table Fate.label(self) -> Str {
  :filed     => "filed"
  :excluded  => "excluded"
  :admitted  => "admitted"
  :withdrawn => "withdrawn"
  :beaten(_) => "beaten"
  :rejected  => "rejected"
  :adopted   => "adopted"
  :fallen(_) => "fallen"
  :merged    => "merged"
  :lapsed    => "lapsed"
}

pub fn Fate.is_undecided(self) -> Bool { self is :filed | :admitted }

// Whether the amendment is out. A merged one never is, even if its parent is.
pub fn Fate.is_lost(self) -> Bool { not @is_undecided() and self is not :adopted | :merged }

pub type Slate { pub readonly amendments: List<Amendment>, pub readonly fates: List<Fate> }
  claim @fates.size == @amendments.size

  // Two amendments that were declared or ruled incompatible are never both adopted or merged. Nor
  // is one left waiting for a vote that it can't win. This doesn't call `are_rivals_now`, since its
  // `require` would keep the prover from knowing that a new table of debates is empty.
  // allow(slow-guard): a motion has at most `max_amendments`.
  claim every a in 0..@fates.size, b in 0..@fates.size {
    if @fates[a] is :adopted | :merged and a != b and not @fates[b].is_lost() {
      not @amendments[a].incompatible_with.has(b) and not @amendments[b].incompatible_with.has(a)
    }
  }

  // The same goes for two that still share a target. This is tested whenever a slate is saved, and
  // is only quick because it passes over a freed clause before it looks at the other amendments.
  // allow(slow-guard): as above.
  claim every a in 0..@fates.size, target in @amendments[a].targets {
    if @fates[a] is :adopted | :merged and not is_freed(@amendments, @fates, a, target) {
      every b in 0..@fates.size {
        if a != b
            and not @fates[b].is_lost()
            and @amendments[a].amends == @amendments[b].amends
            and @amendments[b].targets.has(target) {
          is_freed(@amendments, @fates, b, target)
        }
      }
    }
  }

  // An amendment is adopted only with all that it needs, and falls as soon as one of those is lost.
  claim every a in 0..@fates.size, needed in @amendments[a].needs {
    needed < a
      and (if @fates[a] is :adopted { @fates[needed] is :adopted })
      and (if @fates[needed].is_lost() { @fates[a].is_lost() })
  }

  // It falls for no other reason, except that a sub-amendment falls with its parent.
  claim every a in 0..@fates.size {
    if @fates[a] is :fallen(support) {
      support < a
        and (@amendments[a].needs.has(support) or @amendments[a].amends == support)
        and @fates[support].is_lost()
    }
  }

  // There are just two levels. A sub-amendment is undecided only while its parent is, and is merged
  // where another amendment would be adopted.
  claim every a in 0..@fates.size {
    if @amendments[a].amends is some(parent) {
      parent < a
        and @amendments[parent].amends is none
        and @amendments[a].needs.is_empty()
        and (if @fates[a].is_undecided() { @fates[parent].is_undecided() })
        and @fates[a] is not :adopted
    } else {
      @fates[a] is not :merged
    }
  }

  // Nothing needs a sub-amendment, and only those of one parent are incompatible.
  claim every a in 0..@fates.size, needed in @amendments[a].needs {
    needed < a and @amendments[needed].amends is none
  }

  claim every a in 0..@fates.size, other in @amendments[a].incompatible_with {
    other < a and @amendments[other].amends == @amendments[a].amends
  }

  // What an amendment touches and needs stays as it was filed. Only `rule_incompatible` adds to
  // its rivals, and that claims to change nothing else.
  claim every method except [rule_incompatible] {
    every index, amendment in old @amendments { @amendments.get(index) == amendment }
  }

  // Each undecided amendment can always be adopted with all that it needs.
  claim every method {
    if (old self).all_are_adoptable() { @all_are_adoptable() }
  }

pub Slate is store.Row

pub fn Slate.new() -> Slate {
  claim result.all_are_adoptable()

  Slate { amendments: [], fates: [] }
}

pub fn Slate.is_sub(self, index: Size) -> Bool { @amendments[index].amends is not none }

pub fn Slate.is_merged_into(self, index: Size, parent: Size) -> Bool {
  @fates[index] is :merged and @amendments[index].amends == parent
}

pub fn Slate.has_undecided_sub(self, parent: Size) -> Bool {
  claim result == not @is_settled(parent)

  any index, amendment in @amendments {
    amendment.amends == parent and @fates[index].is_undecided()
  }
}

pub fn Slate.admit(edit self, index: Size) {
  require index < @fates.size and @fates[index] is :filed

  @fates[index] = :admitted
}

// Adopts an amendment, or merges a sub-amendment into its parent.
pub fn Slate.adopt(edit self, index: Size) {
  require index < @fates.size and @fates[index] is :admitted
  proved require @has_what_it_needs_spec(index) and @is_unopposed(index) and @is_settled(index)

  @fates[index] = if @is_sub(index) { :merged } else { :adopted }
}

// The rest of this file has the terms of the claims. The code above mustn't use them.

// A debate claims that no step changes such a fate, so any other amendment may yet enter the text.
pub spec fn is_final(fate: Fate) -> Bool {
  fate is not :filed | :admitted | :withdrawn | :fallen(_)
}

pub spec fn Slate.is_admitted(self, index: Size) -> Bool {
  index < @fates.size and @fates[index] is :admitted
}

pub spec fn Slate.parent_is(self, index: Int, parent: Int) -> Bool {
  @amendments.get(index)?.amends is some(amended) and amended == parent
}

// Whether the amendment's words can't be changed by any sub-amendment that has been filed.
pub spec fn Slate.is_settled(self, parent: Size) -> Bool {
  every index, fate in @fates {
    if @amendments[index].amends == parent { fate is not :filed | :admitted }
  }
}
