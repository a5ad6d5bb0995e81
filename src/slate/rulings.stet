// The chair's rulings that two amendments are incompatible.
part of slate

// Makes it as if the later amendment had been filed as incompatible with the earlier.
pub fn Slate.rule_incompatible(edit self, earlier: Size, later: Size) {
  claim succeeds == (old self).can_set_apart(earlier, later)
  claim if fails {
    identical(self, old self)
  } else {
    has_set_apart(old self, self, earlier, later)
  }

  // Whether the ruling is accepted or found needless, the two can't both enter the text.
  claim if (old self).is_for_chair_to_part(earlier, later) {
    are_rivals_for_good_spec(@amendments, earlier, later)
  }

  if not (earlier < later < @amendments.size) {
    fail error.bad_request(
      "it has to name two different amendments that exist",
      code: "no_such_amendment",
    )
  }

  check_same_parent(@amendments[earlier], @amendments[later])
  if not @fates[earlier].may_yet_be_put() or not @fates[later].may_yet_be_put() {
    fail error.conflict("one of the amendments is already out", code: "too_late")
  }

  if are_rivals_for_good(@amendments, earlier, later) {
    fail error.conflict("the amendments are already incompatible", code: "already_incompatible")
  }

  (on_earlier, on_later) = (@resting_on(earlier), @resting_on(later))
  if any index, fate in @fates {
    fate.is_undecided() and on_earlier[index] and on_later[index]
  } {
    fail error.conflict(
      "an amendment couldn't then be adopted with all that it needs",
      code: "contradictory_needs",
    )
  }

  @amendments[later].incompatible_with.push(earlier)
  proof all_rest_as_before(old @amendments, @amendments)
}

// A take-up can bring back one that's withdrawn or has fallen.
fn Fate.may_yet_be_put(self) -> Bool { @is_undecided() or self is :withdrawn | :fallen(_) }

// The rest of this file has the terms of the claims. The code above mustn't use them.

pub spec fn Slate.can_set_apart(self, earlier: Size, later: Size) -> Bool {
  @is_for_chair_to_part(earlier, later)
    and not are_rivals_for_good_spec(@amendments, earlier, later)
}

// Each is undecided or might be again, they have the same parent or none, and no undecided
// amendment rests on both.
spec fn Slate.is_for_chair_to_part(self, earlier: Size, later: Size) -> Bool {
  earlier < later < @amendments.size
    and @amendments[earlier].amends == @amendments[later].amends
    and not is_final(@fates[earlier])
    and not is_final(@fates[later])
    and every index, fate in @fates {
      not (fate is :filed | :admitted
        and rests_on(@amendments, index, earlier)
        and rests_on(@amendments, index, later))
    }
}

// The later amendment lists the earlier as incompatible, and nothing else has changed.
pub spec fn has_set_apart(before: Slate, after: Slate, earlier: Size, later: Size) -> Bool {
  before.amendments.get(later) is some(was)
    and after.amendments.get(later) is some(now)
    and now.incompatible_with == was.incompatible_with + [earlier]
    and now == Amendment { ..was, incompatible_with: now.incompatible_with }
    and after.amendments == before.amendments.with_item_at(later, now)
    and after.fates == before.fates
}
