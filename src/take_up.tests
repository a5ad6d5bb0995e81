// Take-ups on a slate alone. src/debate.tests has those that depend on the votes.
import ./samples { admitted, amending, overlapping, refusal, touching }

fn Slate.restore_with(edit self, index: Size, admissions: Admissions) {
  check_slate(self, index, admissions)
  @take_up(index, admissions)
}

// For a slate whose amendments have all been admitted.
fn Slate.restore(edit self, index: Size) {
  @restore_with(index, Admissions {
    was_admitted: List.filled(@fates.size, true),
    are_closed: false,
  })
}

test "what fell with an amendment comes back with it, and nothing else does" {
  var slate = admitted([touching([1]), touching([2], needs: [0]), touching([3], needs: [0])])
  for amendment in [amending(1, [1]), touching([4], needs: [2])] { _ = slate.file(amendment) }
  slate.lose(2, :withdrawn)
  before = copy slate
  slate.lose(0, :withdrawn)
  slate.restore_with(0, Admissions {
    was_admitted: [true, true, true, false, false],
    are_closed: false,
  })

  expect slate == before and slate.fates == [:admitted, :admitted, :withdrawn, :filed, :fallen(2)]
}

test "what lapses blocks nothing, and what needs or amends it stays fallen, ruled on or not" {
  var slate = admitted([touching([1]), touching([2])])
  for amendment in [touching([2], needs: [0]), touching([], needs: [0, 2]), amending(2, [1])] {
    _ = slate.file(amendment)
  }

  slate.admit(3)
  slate.lose(0, :withdrawn)
  slate.adopt(1)
  slate.restore_with(0, Admissions {
    was_admitted: [true, true, false, true, false],
    are_closed: true,
  })

  expect slate.fates == [:admitted, :adopted, :lapsed, :fallen(2), :fallen(2)]
}

test "an amendment with no ruling doesn't lapse while another that it needs is out" {
  var slate = admitted([touching([1]), touching([2])])
  _ = slate.file(touching([3], needs: [0, 1]))
  for index in 0..2 { slate.lose(index, :withdrawn) }
  admissions = Admissions { was_admitted: [true, true, false], are_closed: true }
  slate.restore_with(0, admissions)
  expect slate.fates[2] == :fallen(1)
  slate.restore_with(1, admissions)
  expect slate.fates[2] == :lapsed
}

test "an amendment that needs two that were withdrawn comes back with the last of them" {
  (first, last) = each((0, 1), (1, 0))
  whole = admitted([touching([1]), touching([2]), touching([3], needs: [0, 1]), amending(2, [1])])
  var slate = copy whole
  for index in 0..2 { slate.lose(index, :withdrawn) }
  slate.restore(first)
  expect slate.fates[2..] == [:fallen(last), :fallen(2)]
  slate.restore(last)
  expect slate == whole
}

// Returns the message, since every refusal of a take-up has the same code.
fn take_up_refusal(slate: Slate, index: Size) -> Text? {
  refused = try refusal(slate, it => it.restore(index))
  expect refused.code == "cannot_take_up"
  refused.message
}

test "only a withdrawn amendment is taken up, and only if what it needs or amends is in" {
  var slate = admitted([touching([1]), touching([2], needs: [0]), amending(0, [1])])
  expect take_up_refusal(slate, 0) == "amendment 1 isn't withdrawn"
  for index in reverse 0..3 { slate.lose(index, :withdrawn) }
  expect take_up_refusal(slate, 1) == "amendment 2 depends on amendment 1, which is out"
  expect take_up_refusal(slate, 2) == "amendment 3 depends on amendment 1, which is out"
  slate.restore(0)
  expect take_up_refusal(slate, each(1, 2)) is none
}

test "nothing comes back to meet a rival that has been carried" {
  var slate = admitted([touching([1]), touching([2], needs: [0]), touching([2])])
  slate.lose(0, :withdrawn)
  slate.adopt(2)
  expect take_up_refusal(slate, 0)
    == "amendment 2 would come back, but is incompatible with amendment 3, which has been carried"

  var subs = admitted([touching([1]), amending(0, [1]), amending(0, [1])])
  subs.lose(1, :withdrawn)
  subs.adopt(2)
  expect take_up_refusal(subs, 1)
    == "amendment 2 would come back, but is incompatible with amendment 3, which has been carried"
}

test "a sub-amendment doesn't come back once its parent is adopted" {
  var slate = admitted([touching([1]), amending(0, [1])])
  slate.lose(1, :withdrawn)
  slate.adopt(0)
  expect take_up_refusal(slate, 1) == "amendment 2 amends amendment 1, which has been adopted"
}

test "an adopted amendment that has dropped the shared clause is no rival, unless declared so" {
  is_declared = each(false, true)
  var slate = if is_declared { overlapping([0]) } else { overlapping() }
  slate.lose(1, :withdrawn)
  for index in [2, 0] { slate.adopt(index) }
  expect (take_up_refusal(slate, 1) is none) == not is_declared
}

test "nothing comes back if what it needs has been ruled incompatible since" {
  var slate =
    admitted([touching([1]), touching([2]), touching([3]), touching([4], needs: [0, 1, 2])])
  withdrawn = each(2, 3)
  slate.lose(withdrawn, :withdrawn)
  slate.rule_incompatible(0, 1)
  expect take_up_refusal(slate, withdrawn)
    == "amendment 4 would come back, but couldn't be adopted with all that it needs"
}
