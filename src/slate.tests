import ./samples { admitted, amending, refusal, touching }

test "amendments are rivals over a shared clause, or by declaration" {
  amendments = [
    touching([1]),
    touching([1, 2]),
    touching([2]),
    touching([], incompatible_with: [0]),
  ]
  expect are_rivals_as_filed(amendments, 0, 1) and are_rivals_as_filed(amendments, 2, 1)
  expect are_rivals_as_filed(amendments, 0, 3) and are_rivals_as_filed(amendments, 3, 0)
  expect not are_rivals_as_filed(amendments, 0, 2)
    and not are_rivals_as_filed(amendments, 1, 3)
    and not are_rivals_as_filed(amendments, 1, 1)
}

test "a loss brings down the whole chain of those that need it" {
  var slate = admitted([
    touching([1]),
    touching([2], needs: [0]),
    touching([3]),
    touching([4], needs: [2, 1]),
  ])
  slate.lose(0, :rejected)
  expect slate.fates == [:rejected, :fallen(0), :admitted, :fallen(1)]
}

fn filing_refusal(slate: Slate, amendment: Amendment) -> Text? {
  refusal(slate, it => { _ = it.file(amendment) })?.code
}

test "an amendment that could never be adopted is refused" {
  var slate = admitted([touching([1]), touching([1]), touching([2], needs: [0])])
  expect filing_refusal(slate, touching([3], needs: [3])) == "no_such_amendment"
  expect filing_refusal(slate, touching([3], incompatible_with: [3])) == "no_such_amendment"
  expect filing_refusal(slate, touching([1], needs: [2])) == "contradictory_needs"
  expect filing_refusal(slate, touching([3], needs: [1, 2])) == "contradictory_needs"
  expect filing_refusal(slate, touching([3], needs: [0], incompatible_with: [0]))
    == "contradictory_needs"
  expect filing_refusal(slate, touching([3], needs: [2], incompatible_with: [1])) is none

  slate.lose(0, :withdrawn)
  expect filing_refusal(slate, touching([3], needs: [2])) == "needs_lost_amendment"
}

test "a motion may have 200 amendments" {
  expect filing_refusal(admitted(List.filled(199, touching([1]))), touching([1])) is none
  expect filing_refusal(admitted(List.filled(200, touching([1]))), touching([1])) == "too_many"
}

test "a ruling leaves the slate as if the later amendment had been filed as incompatible" {
  var slate = admitted([touching([1]), touching([2]), touching([3], incompatible_with: [1])])
  slate.rule_incompatible(0, 2)
  expect slate == admitted([touching([1]), touching([2]), touching([3], incompatible_with: [1, 0])])
  expect filing_refusal(slate, touching([4], needs: [0, 2])) == "contradictory_needs"
}

test "a sub-amendment is a rival only of another of the same parent" {
  amendments = [
    touching([1, 2]),
    touching([3]),
    amending(0, [1]),
    amending(0, [1, 2]),
    amending(0, [2], incompatible_with: [2]),
    amending(1, [1]),
  ]
  expect are_rivals_as_filed(amendments, 2, 3)
    and are_rivals_as_filed(amendments, 3, 4)
    and are_rivals_as_filed(amendments, 2, 4)
  expect not are_rivals_as_filed(amendments, 0, 2) and not are_rivals_as_filed(amendments, 2, 5)
}

test "a sub-amendment needs a parent that's still in, and keeps to its own level" {
  var slate = admitted([touching([1]), touching([2]), amending(0, [1])])
  expect filing_refusal(slate, amending(3, [1])) == "no_such_amendment"
  expect filing_refusal(slate, amending(0, [1], incompatible_with: [2])) is none
  for amendment in [
    amending(2, [1]),
    Amendment { ..amending(0, [1]), needs: [1] },
    amending(0, [1], incompatible_with: [0]),
    amending(1, [1], incompatible_with: [2]),
    touching([3], needs: [2]),
    touching([3], incompatible_with: [2]),
  ] {
    expect filing_refusal(slate, amendment) == "wrong_level"
  }

  slate.lose(0, :withdrawn)
  expect filing_refusal(slate, amending(0, [1])) == "needs_lost_amendment"
  expect filing_refusal(slate, amending(2, [1])) == "wrong_level"
}

test "undecided sub-amendments fall with their parent, and take nothing with them" {
  var slate = admitted([touching([1]), touching([2], needs: [0]), amending(1, [1])])
  for _ in 0..2 { _ = slate.file(amending(1, [1])) }
  slate.lose(4, :excluded)
  expect slate.fates == [:admitted, :admitted, :admitted, :filed, :excluded]
  slate.lose(0, :withdrawn)
  expect slate.fates == [:withdrawn, :fallen(0), :fallen(1), :fallen(1), :excluded]
}

// The third amendment would take the first's change to clause 2 out.
fn overlapping(incompatible_with: [Size] = []) -> Slate {
  dropping = Amendment { ..amending(0, [2]), frees: [2] }
  admitted([touching([1, 2]), touching([2], [], incompatible_with), dropping])
}

test "amendments stop being rivals when the clause that they share is dropped, unless declared so" {
  var slate = overlapping(), declared = overlapping([0]), rejected = overlapping()
  expect slate.are_rivals_now(0, 1)
  slate.adopt(2)
  expect not slate.are_rivals_now(0, 1) and not slate.are_rivals_now(1, 0)
  declared.adopt(2)
  expect declared.are_rivals_now(0, 1)
  rejected.lose(2, :rejected)
  expect rejected.are_rivals_now(0, 1)
}

test "a merged sub-amendment stays so when its parent goes out" {
  var slate = overlapping()
  slate.adopt(2)
  slate.lose(0, :rejected)
  expect slate.fates == [:rejected, :admitted, :merged]
}

fn ruling_refusal(slate: Slate, earlier: Size, later: Size) -> Text? {
  refusal(slate, it => it.rule_incompatible(earlier, later))?.code
}

test "amendments that share a clause can be ruled incompatible, whatever sub-amendments they have" {
  var slate = admitted([touching([1]), touching([1])])
  expect ruling_refusal(slate, 0, 1) is none
  sub = slate.file(amending(each(0, 1), [1]))
  expect ruling_refusal(slate, 0, 1) is none
  expect ruling_refusal(overlapping([0]), 0, 1) == "already_incompatible"
  slate.lose(sub, :withdrawn)
  expect ruling_refusal(slate, 0, 1) is none
}

test "a sub-amendment can be ruled incompatible only with another of the same parent" {
  slate = admitted([
    touching([1, 2]),
    touching([3]),
    amending(0, [1]),
    amending(0, [2]),
    amending(0, [2]),
    amending(1, [1]),
  ])
  expect ruling_refusal(slate, 2, 3) is none
  expect ruling_refusal(slate, 3, 4) == "already_incompatible"
  expect ruling_refusal(slate, each(0, 1, 2), 5) == "wrong_level"
}

// For a slate whose amendments have all been admitted.
fn Slate.restore(edit self, index: Size) {
  @take_up(index, Admissions { was_admitted: List.filled(@fates.size, true), are_closed: false })
}

test "what fell with an amendment comes back with it, and nothing else does" {
  var slate = admitted([touching([1]), touching([2], needs: [0]), touching([3], needs: [0])])
  for amendment in [amending(1, [1]), touching([4], needs: [2])] { _ = slate.file(amendment) }
  slate.lose(2, :withdrawn)
  before = copy slate
  slate.lose(0, :withdrawn)
  slate.take_up(0, Admissions { was_admitted: [true, true, true, false, false], are_closed: false })
  expect slate == before and slate.fates == [:admitted, :admitted, :withdrawn, :filed, :fallen(2)]
}

test "what lapses blocks nothing, and what needs or amends it stays fallen, ruled on or not" {
  var slate = admitted([touching([1]), touching([2])])
  for amendment in [touching([2], needs: [0]), touching([], needs: [0, 2]), amending(2, [1])] {
    _ = slate.file(amendment)
  }

  slate.admit(3)
  slate.lose(0, :withdrawn)
  slate.adopt(1)
  slate.take_up(0, Admissions { was_admitted: [true, true, false, true, false], are_closed: true })
  expect slate.fates == [:admitted, :adopted, :lapsed, :fallen(2), :fallen(2)]
}

test "an amendment with no ruling doesn't lapse while another that it needs is out" {
  var slate = admitted([touching([1]), touching([2])])
  _ = slate.file(touching([3], needs: [0, 1]))
  for index in 0..2 { slate.lose(index, :withdrawn) }
  admissions = Admissions { was_admitted: [true, true, false], are_closed: true }
  slate.take_up(0, admissions)
  expect slate.fates[2] == :fallen(1)
  slate.take_up(1, admissions)
  expect slate.fates[2] == :lapsed
}

test "an amendment that needs two that were withdrawn comes back with the last of them" {
  (first, last) = each((0, 1), (1, 0))
  whole = admitted([touching([1]), touching([2]), touching([3], needs: [0, 1]), amending(2, [1])])
  var slate = copy whole
  for index in 0..2 { slate.lose(index, :withdrawn) }
  slate.restore(first)
  expect slate.fates[2..] == [:fallen(last), :fallen(2)]
  slate.restore(last)
  expect slate == whole
}

// Returns the message, since every refusal of a take-up has the same code.
fn take_up_refusal(slate: Slate, index: Size) -> Text? {
  refused = try refusal(slate, it => it.restore(index))
  expect refused.code == "cannot_take_up"
  refused.message
}

test "only a withdrawn amendment is taken up, and only if what it needs or amends is in" {
  var slate = admitted([touching([1]), touching([2], needs: [0]), amending(0, [1])])
  expect take_up_refusal(slate, 0) == "amendment 1 isn't withdrawn"
  for index in reverse 0..3 { slate.lose(index, :withdrawn) }
  expect take_up_refusal(slate, 1) == "amendment 2 depends on amendment 1, which is out"
  expect take_up_refusal(slate, 2) == "amendment 3 depends on amendment 1, which is out"
  slate.restore(0)
  expect take_up_refusal(slate, each(1, 2)) is none
}

test "nothing comes back to meet a rival that has been carried" {
  var slate = admitted([touching([1]), touching([2], needs: [0]), touching([2])])
  slate.lose(0, :withdrawn)
  slate.adopt(2)
  expect take_up_refusal(slate, 0)
    == "amendment 2 would come back, but is incompatible with amendment 3, which has been carried"

  var subs = admitted([touching([1]), amending(0, [1]), amending(0, [1])])
  subs.lose(1, :withdrawn)
  subs.adopt(2)
  expect take_up_refusal(subs, 1)
    == "amendment 2 would come back, but is incompatible with amendment 3, which has been carried"
}

test "a sub-amendment doesn't come back once its parent is adopted" {
  var slate = admitted([touching([1]), amending(0, [1])])
  slate.lose(1, :withdrawn)
  slate.adopt(0)
  expect take_up_refusal(slate, 1) == "amendment 2 amends amendment 1, which has been adopted"
}

test "an adopted amendment that has dropped the shared clause is no rival, unless declared so" {
  is_declared = each(false, true)
  var slate = if is_declared { overlapping([0]) } else { overlapping() }
  slate.lose(1, :withdrawn)
  for index in [2, 0] { slate.adopt(index) }
  expect (take_up_refusal(slate, 1) is none) == not is_declared
}

test "nothing comes back if what it needs has been ruled incompatible since" {
  var slate =
    admitted([touching([1]), touching([2]), touching([3]), touching([4], needs: [0, 1, 2])])
  withdrawn = each(2, 3)
  slate.lose(withdrawn, :withdrawn)
  slate.rule_incompatible(0, 1)
  expect take_up_refusal(slate, withdrawn)
    == "amendment 4 would come back, but couldn't be adopted with all that it needs"
}
