// Which amendments can be filed.
part of slate

// Adds an amendment, and returns its index.
pub fn Slate.file(edit self, amendment: Amendment) -> Size {
  proved require not @fates.has(:adopted) and not @fates.has(:merged)
  claim succeeds == (old self).can_take(amendment)
  claim if fails { identical(self, old self) } else { has_added(old self, self, amendment) }
  claim if succeeds { result == old @amendments.size }

  index = @amendments.size
  if index >= max_amendments {
    fail error.conflict("a motion may have {max_amendments} amendments", code: "too_many")
  }

  if amendment.needs.any(other => other >= index)
      or amendment.incompatible_with.any(other => other >= index)
      or (amendment.amends is some(parent) and parent >= index) {
    fail no_such_amendment()
  }

  @check_level(amendment)
  if amendment.needs.any(needed => @fates[needed].is_lost())
      or (amendment.amends is some(parent) and @fates[parent].is_lost()) {
    fail error.conflict("it needs an amendment that is already out", code: "needs_lost_amendment")
  }

  if not could_be_adopted(@amendments + [amendment], index) {
    fail error.conflict("it can't be adopted with all that it needs", code: "contradictory_needs")
  }

  @amendments.push(amendment)
  @fates.push(:filed)
  proof all_rest_as_before(old @amendments, @amendments)
  index
}

pub fn no_such_amendment() -> error.Error {
  error.bad_request("it refers to an amendment that doesn't exist", code: "no_such_amendment")
}

fn Slate.check_level(self, amendment: Amendment) {
  if amendment.amends is some(parent) and @is_sub(parent) {
    fail error.bad_request("a sub-amendment can't be amended", code: "wrong_level")
  }

  if amendment.needs.any(needed => amendment.amends is not none or @is_sub(needed)) {
    fail error.bad_request("a sub-amendment can't need or be needed", code: "wrong_level")
  }

  for other in amendment.incompatible_with { check_same_parent(amendment, @amendments[other]) }
}

fn check_same_parent(a: Amendment, b: Amendment) {
  if a.amends != b.amends {
    fail error.bad_request(
      "a sub-amendment can be incompatible only with another of the same parent",
      code: "wrong_level",
    )
  }
}

// The rest of this file has the terms of the claims. The code above mustn't use them.

// There's room for it, it refers only to amendments that exist and are at the right level, and it
// could still be adopted.
pub spec fn Slate.can_take(self, amendment: Amendment) -> Bool {
  index = @amendments.size
  index < 200
    and (every other in amendment.incompatible_with {
      other < index and @amendments[other].amends == amendment.amends
    })
    and (every needed in amendment.needs { @can_be_built_on(needed) })
    and (if amendment.amends is some(parent) {
      @can_be_built_on(parent) and amendment.needs.is_empty()
    })
    and could_be_adopted_spec(@amendments + [amendment], index)
}

// It exists, and is neither a sub-amendment nor out.
spec fn Slate.can_be_built_on(self, index: Size) -> Bool {
  index < @fates.size and @amendments[index].amends is none and not @fates[index].is_lost()
}

pub spec fn has_added(before: Slate, after: Slate, amendment: Amendment) -> Bool {
  after.amendments == before.amendments + [amendment] and after.fates == before.fates + [:filed]
}
