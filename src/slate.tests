import ./samples { admitted, amending, overlapping, refusal, touching }

test "amendments are rivals over a shared clause, or by declaration" {
  amendments = [
    touching([1]),
    touching([1, 2]),
    touching([2]),
    touching([], incompatible_with: [0]),
  ]
  expect are_rivals_as_filed(amendments, 0, 1) and are_rivals_as_filed(amendments, 2, 1)
  expect are_rivals_as_filed(amendments, 0, 3) and are_rivals_as_filed(amendments, 3, 0)
  expect not are_rivals_as_filed(amendments, 0, 2)
    and not are_rivals_as_filed(amendments, 1, 3)
    and not are_rivals_as_filed(amendments, 1, 1)
}

test "a loss brings down the whole chain of those that need it" {
  var slate = admitted([
    touching([1]),
    touching([2], needs: [0]),
    touching([3]),
    touching([4], needs: [2, 1]),
  ])
  slate.lose(0, :rejected)
  expect slate.fates == [:rejected, :fallen(0), :admitted, :fallen(1)]
}

fn filing_refusal(slate: Slate, amendment: Amendment) -> Text? {
  refusal(slate, it => { _ = it.file(amendment) })?.code
}

test "an amendment that could never be adopted is refused" {
  var slate = admitted([touching([1]), touching([1]), touching([2], needs: [0])])
  expect filing_refusal(slate, touching([3], needs: [3])) == "no_such_amendment"
  expect filing_refusal(slate, touching([3], incompatible_with: [3])) == "no_such_amendment"
  expect filing_refusal(slate, touching([1], needs: [2])) == "contradictory_needs"
  expect filing_refusal(slate, touching([3], needs: [1, 2])) == "contradictory_needs"
  expect filing_refusal(slate, touching([3], needs: [0], incompatible_with: [0]))
    == "contradictory_needs"
  expect filing_refusal(slate, touching([3], needs: [2], incompatible_with: [1])) is none

  slate.lose(0, :withdrawn)
  expect filing_refusal(slate, touching([3], needs: [2])) == "needs_lost_amendment"
}

test "a motion may have 200 amendments" {
  expect filing_refusal(admitted(List.filled(199, touching([1]))), touching([1])) is none
  expect filing_refusal(admitted(List.filled(200, touching([1]))), touching([1])) == "too_many"
}

test "a ruling leaves the slate as if the later amendment had been filed as incompatible" {
  var slate = admitted([touching([1]), touching([2]), touching([3], incompatible_with: [1])])
  slate.rule_incompatible(0, 2)
  expect slate == admitted([touching([1]), touching([2]), touching([3], incompatible_with: [1, 0])])
  expect filing_refusal(slate, touching([4], needs: [0, 2])) == "contradictory_needs"
}

test "a sub-amendment is a rival only of another of the same parent" {
  amendments = [
    touching([1, 2]),
    touching([3]),
    amending(0, [1]),
    amending(0, [1, 2]),
    amending(0, [2], incompatible_with: [2]),
    amending(1, [1]),
  ]
  expect are_rivals_as_filed(amendments, 2, 3)
    and are_rivals_as_filed(amendments, 3, 4)
    and are_rivals_as_filed(amendments, 2, 4)
  expect not are_rivals_as_filed(amendments, 0, 2) and not are_rivals_as_filed(amendments, 2, 5)
}

test "a sub-amendment needs a parent that's still in, and keeps to its own level" {
  var slate = admitted([touching([1]), touching([2]), amending(0, [1])])
  expect filing_refusal(slate, amending(3, [1])) == "no_such_amendment"
  expect filing_refusal(slate, amending(0, [1], incompatible_with: [2])) is none
  for amendment in [
    amending(2, [1]),
    Amendment { ..amending(0, [1]), needs: [1] },
    amending(0, [1], incompatible_with: [0]),
    amending(1, [1], incompatible_with: [2]),
    touching([3], needs: [2]),
    touching([3], incompatible_with: [2]),
  ] {
    expect filing_refusal(slate, amendment) == "wrong_level"
  }

  slate.lose(0, :withdrawn)
  expect filing_refusal(slate, amending(0, [1])) == "needs_lost_amendment"
  expect filing_refusal(slate, amending(2, [1])) == "wrong_level"
}

test "undecided sub-amendments fall with their parent, and take nothing with them" {
  var slate = admitted([touching([1]), touching([2], needs: [0]), amending(1, [1])])
  for _ in 0..2 { _ = slate.file(amending(1, [1])) }
  slate.lose(4, :excluded)
  expect slate.fates == [:admitted, :admitted, :admitted, :filed, :excluded]
  slate.lose(0, :withdrawn)
  expect slate.fates == [:withdrawn, :fallen(0), :fallen(1), :fallen(1), :excluded]
}

test "amendments stop being rivals when the clause that they share is dropped, unless declared so" {
  var slate = overlapping(), declared = overlapping([0]), rejected = overlapping()
  expect slate.are_rivals_now(0, 1)
  slate.adopt(2)
  expect not slate.are_rivals_now(0, 1) and not slate.are_rivals_now(1, 0)
  declared.adopt(2)
  expect declared.are_rivals_now(0, 1)
  rejected.lose(2, :rejected)
  expect rejected.are_rivals_now(0, 1)
}

test "a merged sub-amendment stays so when its parent goes out" {
  var slate = overlapping()
  slate.adopt(2)
  slate.lose(0, :rejected)
  expect slate.fates == [:rejected, :admitted, :merged]
}

fn ruling_refusal(slate: Slate, earlier: Size, later: Size) -> Text? {
  refusal(slate, it => it.rule_incompatible(earlier, later))?.code
}

test "amendments that share a clause can be ruled incompatible, whatever sub-amendments they have" {
  var slate = admitted([touching([1]), touching([1])])
  expect ruling_refusal(slate, 0, 1) is none
  sub = slate.file(amending(each(0, 1), [1]))
  expect ruling_refusal(slate, 0, 1) is none
  expect ruling_refusal(overlapping([0]), 0, 1) == "already_incompatible"
  slate.lose(sub, :withdrawn)
  expect ruling_refusal(slate, 0, 1) is none
}

test "a sub-amendment can be ruled incompatible only with another of the same parent" {
  slate = admitted([
    touching([1, 2]),
    touching([3]),
    amending(0, [1]),
    amending(0, [2]),
    amending(0, [2]),
    amending(1, [1]),
  ])
  expect ruling_refusal(slate, 2, 3) is none
  expect ruling_refusal(slate, 3, 4) == "already_incompatible"
  expect ruling_refusal(slate, each(0, 1, 2), 5) == "wrong_level"
}
