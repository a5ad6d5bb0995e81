// The questions that the chair puts, and which one about the substance comes next.
part proofs/question

import ./order { Delay }
import ./slate { Slate }

pub type Question =
  | procedural(Delay)
  | contest(holder: Size, challenger: Size)  // The winner stays in, but isn't adopted yet.
  | amendment(Size)  // It has no rivals left, and is put against the motion's text or its parent's.
  | final_vote

pub fn Question.is_about(self, index: Size) -> Bool {
  match self {
    :contest(holder, challenger) => index == holder or index == challenger
    :amendment(put) => index == put
    :procedural(_) | :final_vote => false
  }
}

// The amendments that it puts, with the holder first.
pub fn Question.amendments(self) -> List<Size> {
  match self {
    :contest(holder, challenger) => [holder, challenger]
    :amendment(index) => [index]
    :procedural(_) | :final_vote => []
  }
}

// Whether it makes sense to put this question on the substance now.
pub spec fn may_be_put(slate: Slate, question: Question) -> Bool {
  size = slate.fates.size
  match question {
    :procedural(_) => false
    :contest(a, b) => a < size
      and b < size
      and slate.fates[a] is :admitted
      and slate.fates[b] is :admitted
      and slate.are_rivals_now_spec(a, b)
    :amendment(a) => a < size
      and slate.fates[a] is :admitted
      and slate.has_what_it_needs_spec(a)
      and slate.is_unopposed(a)
    :final_vote => every fate in slate.fates { not fate.is_undecided() }
  }
}

// Whether none of the amendments that it puts has an undecided sub-amendment.
pub spec fn puts_only_settled(slate: Slate, question: Question) -> Bool {
  every index: Size {
    if question.is_about(index) { slate.is_settled(index) }
  }
}

// Whether `order` has every admitted amendment, and only amendments that exist.
pub spec fn has_all_admitted(slate: Slate, order: [Size]) -> Bool {
  (every index in order { index < slate.fates.size }) and every index in 0..slate.fates.size {
    if slate.is_admitted(index) { order.has(index) }
  }
}

// Questions are worked out for one level at a time. That's the sub-amendments of `parent`, or if it
// is none, the amendments to the motion itself.
spec fn is_under(slate: Slate, index: Size, parent: Size?) -> Bool {
  index < slate.fates.size and slate.amendments[index].amends == parent
}

spec fn keeps_to_level(slate: Slate, parent: Size?, question: Question) -> Bool {
  match question {
    :contest(holder, challenger) =>
      is_under(slate, holder, parent) and is_under(slate, challenger, parent)
    :amendment(index) => is_under(slate, index, parent)
    :procedural(_) | :final_vote => parent is none
  }
}

// Whether `order` has every admitted amendment at that level, and none from another.
spec fn is_complete(slate: Slate, order: [Size], parent: Size?) -> Bool {
  (every index in order { is_under(slate, index, parent) }) and every index in 0..slate.fates.size {
    if slate.is_admitted(index) and is_under(slate, index, parent) { order.has(index) }
  }
}

// Whether the turn of the amendment at this position has come. It meets a rival that's ahead of it,
// or the text if it has none left.
spec fn has_turn(slate: Slate, order: [Size], position: Int) -> Bool {
  0 <= position < order.size
    and is_due_spec(slate, order[position])
    and (slate.is_unopposed(order[position])
      or any ahead in 0..position { can_meet(slate, order[ahead], order[position]) })
}

spec fn can_meet(slate: Slate, a: Size, b: Size) -> Bool {
  is_due_spec(slate, a) and is_due_spec(slate, b) and slate.are_rivals_now_spec(a, b)
}

// Whether the question is for the first amendment in `order` whose turn has come. In a contest, it
// meets the first of its rivals.
spec fn follows_order(slate: Slate, order: [Size], question: Question) -> Bool {
  every position, index in order {
    if has_turn(slate, order, position)
        and every ahead in 0..position { not has_turn(slate, order, ahead) } {
      question == match order[..position].first_where(other => can_meet(slate, other, index)) {
        some(holder) => :contest(holder, index)
        none => :amendment(index)
      }
    }
  }
}

// A contest puts an amendment ahead of what it needs only if no other question could be put.
spec fn anticipates_only_if_stuck(slate: Slate, parent: Size?, question: Question) -> Bool {
  if question is :contest(holder, challenger) and not can_meet(slate, holder, challenger) {
    is_stuck(slate, parent)
  }
}

spec fn is_stuck(slate: Slate, parent: Size?) -> Bool {
  every a in 0..slate.fates.size, b in 0..slate.fates.size {
    if is_under(slate, a, parent) {
      not (is_due_spec(slate, a) and slate.is_unopposed(a)) and not can_meet(slate, a, b)
    }
  }
}

// Every contest keeps to `order`, even one that breaks a circle. The holder is ahead of the
// challenger, and if one of them is still waiting, it's the first of the other's rivals.
spec fn keeps_rank(slate: Slate, order: [Size], question: Question) -> Bool {
  if question is :contest(holder, challenger) {
    (any position, index in order { index == holder and not order[..position].has(challenger) })
      and (can_meet(slate, holder, challenger)
        or meets_first_rival(slate, order, holder, challenger)
        or meets_first_rival(slate, order, challenger, holder))
  }
}

spec fn meets_first_rival(slate: Slate, order: [Size], index: Size, rival: Size) -> Bool {
  is_due_spec(slate, index) and any position, each in order {
    each == rival and every ahead in order[..position] {
      not (slate.is_admitted(ahead) and slate.are_rivals_now_spec(index, ahead))
    }
  }
}

// Whether the question is the next among the amendments at that level.
spec fn is_next_under(slate: Slate, order: [Size], parent: Size?, question: Question) -> Bool {
  level = order.filter(index => is_under(slate, index, parent))
  may_be_put(slate, question)
    and keeps_to_level(slate, parent, question)
    and follows_order(slate, level, question)
    and keeps_rank(slate, level, question)
    and anticipates_only_if_stuck(slate, parent, question)
}

// Whether it's the next question among the amendments to the motion, or takes the place of that.
pub spec fn is_next(slate: Slate, order: [Size], question: Question) -> Bool {
  any due: Question {
    is_next_under(slate, order, none, due) and match first_unsettled(slate, due) {
      some(parent) => is_next_under(slate, order, parent, question)
      none => question == due
    }
  }
}

// The amendment whose sub-amendments come before this question.
spec fn first_unsettled(slate: Slate, question: Question) -> Size? {
  match question {
    :contest(holder, _) if not slate.is_settled(holder) => holder
    :contest(_, challenger) if not slate.is_settled(challenger) => challenger
    :amendment(index) if not slate.is_settled(index) => index
    else => none
  }
}

// `order` has the amendments and the sub-amendments in their running order.
pub fn next_on_substance(slate: Slate, order: [Size]) -> Question {
  proved require not slate.fates.has(:filed) and has_all_admitted(slate, order)
  claim may_be_put(slate, result) and puts_only_settled(slate, result)
  claim is_next(slate, order, result)
  claim never panics
  claim terminates

  due = next_under(slate, order, none)
  parent = due.amendments().first_where(index => slate.has_undecided_sub(index)) else return due
  next_under(slate, order, parent)
}

fn next_under(slate: Slate, order: [Size], parent: Size?) -> Question {
  proved require not slate.fates.has(:filed) and has_all_admitted(slate, order)
  proved require if parent is some(index) { not slate.is_settled(index) }
  claim is_next_under(slate, order, parent, result)
  claim never panics
  claim terminates

  next_among(slate, order.filter(index => slate.amendments[index].amends == parent), parent)
}

// `order` has just the amendments at one level.
fn next_among(slate: Slate, order: [Size], parent: Size?) -> Question {
  proved require not slate.fates.has(:filed) and is_complete(slate, order, parent)
  proved require if parent is some(index) { not slate.is_settled(index) }
  claim may_be_put(slate, result)
  claim keeps_to_level(slate, parent, result)

  claim follows_order(slate, order, result)
  claim keeps_rank(slate, order, result)
  claim anticipates_only_if_stuck(slate, parent, result)
  claim never panics
  claim terminates

  oldest = order.filter(index => slate.fates[index] is :admitted).min() else return :final_vote
  if next_among_due(slate, order, parent) is some(question) { return question }
  proof no_turn_means_stuck(slate, order, parent)

  // Amendments are waiting for each other in a circle: one for its first rival, that rival for what
  // it needs, and so on. Follow that until it comes round. Only there does an amendment have to
  // meet a rival that might yet fall.
  prove is_due_spec(slate, oldest) and order.has(oldest)
  var waiter = order.first_where(index => is_due(slate, index))
    else panic("the oldest undecided amendment waits for none that it needs")
  var passed = List.filled(slate.fates.size, false)
  loop {
    invariant waiter < slate.fates.size and slate.fates[waiter] is :admitted
    invariant slate.has_what_it_needs_spec(waiter) and is_under(slate, waiter, parent)
    decreases passed.count(is_passed => not is_passed)

    rival = first_rival(slate, order, waiter) else panic("one with no rival would have been put")
    if passed[waiter] { return contest_between(order, waiter, rival) }
    passed[waiter] = true
    waiter = first_awaited(slate, rival)
  }
}

// Whether the amendment is admitted, and waits for none that it needs.
fn is_due(slate: Slate, index: Size) -> Bool {
  proved require index < slate.fates.size
  claim result == is_due_spec(slate, index)

  slate.fates[index] is :admitted and slate.has_what_it_needs(index)
}

spec fn is_due_spec(slate: Slate, index: Size) -> Bool {
  slate.is_admitted(index) and slate.has_what_it_needs_spec(index)
}

// The first undecided amendment in `order` that's now a rival of this one.
fn first_rival(slate: Slate, order: [Size], index: Size) -> Size? {
  proved require index < slate.fates.size and not slate.fates.has(:filed)
  proved require is_complete(slate, order, slate.amendments[index].amends)
  claim (result is none) == slate.is_unopposed(index)

  order.first_where(other => slate.fates[other] is :admitted and slate.are_rivals_now(index, other))
}

// The one that's ahead in `order` is the holder.
fn contest_between(order: [Size], a: Size, b: Size) -> Question {
  leader = order.first_where(index => index == a or index == b)
  if leader == a { :contest(a, b) } else { :contest(b, a) }
}

// Follows an amendment's undecided needs back to one that has none.
fn first_awaited(slate: Slate, index: Size) -> Size {
  proved require index < slate.fates.size and slate.fates[index] is :admitted
  proved require not slate.fates.has(:filed)
  claim result < slate.fates.size and slate.fates[result] is :admitted
  claim slate.has_what_it_needs_spec(result)
    and is_under(slate, result, slate.amendments[index].amends)

  var awaited = index
  while slate.amendments[awaited].needs.first_where(each => slate.fates[each] is :admitted)
      is some(needed) {
    decreases awaited

    awaited = needed
  }

  awaited
}

// An amendment waits until all that it needs is adopted, so that it can't knock out a rival and
// then fall.
fn next_among_due(slate: Slate, order: [Size], parent: Size?) -> Question? {
  proved require not slate.fates.has(:filed) and is_complete(slate, order, parent)
  claim if result is some(question) {
    may_be_put(slate, question) and follows_order(slate, order, question)
  }

  claim if result is some(question) { keeps_rank(slate, order, question) }
  claim if result is some(question) { keeps_to_level(slate, parent, question) }

  claim if result is some(:contest(holder, challenger)) { can_meet(slate, holder, challenger) }
  claim if result is none {
    every position in 0..order.size { not has_turn(slate, order, position) }
  }

  due = List.filled_by(slate.fates.size, index => is_due(slate, index))
  for position, index in order {
    invariant every ahead in 0..position { not has_turn(slate, order, ahead) }

    if not due[index] { continue }
    if order[..position].first_where(other => due[other] and slate.are_rivals_now(other, index))
        is some(holder) {
      proof holder_is_ahead(slate, order, position, holder)
      return :contest(holder, index)
    }

    if first_rival(slate, order, index) is none { return :amendment(index) }
  }

  none
}
