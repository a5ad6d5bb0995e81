// The questions that the chair puts, and which one about the substance comes next.
import ./order { Delay }
import ./slate { Slate, clash }

pub type Question =
  | procedural(Delay)
  | contest(holder: Size, challenger: Size)  // The winner stays in, but isn't adopted yet.
  | amendment(Size)  // It has no rivals left, and is put against the motion's text.
  | final_vote

pub fn Question.is_about(self, index: Size) -> Bool {
  match self {
    :contest(holder, challenger) => index == holder or index == challenger
    :amendment(put) => index == put
    :procedural(_) | :final_vote => false
  }
}

// Whether it makes sense to put this question on the substance now.
pub spec fn may_be_put(slate: Slate, question: Question) -> Bool {
  size = slate.fates.size
  match question {
    :procedural(_) => false
    :contest(a, b) => a < size
      and b < size
      and slate.fates[a] is :admitted
      and slate.fates[b] is :admitted
      and clash(slate.amendments, a, b)
    :amendment(a) => a < size
      and slate.fates[a] is :admitted
      and slate.has_what_it_needs(a)
      and slate.is_unopposed(a)
    :final_vote => every fate in slate.fates { not fate.is_undecided() }
  }
}

// `order` has the amendments in their running order.
pub fn next_on_substance(slate: Slate, order: [Size]) -> Question {
  proved require not slate.fates.has(:filed)
  claim may_be_put(slate, result)

  oldest = slate.fates.find(:admitted) else return :final_vote
  if next_among_ready(slate, order) is some(question) { return question }

  // Amendments are waiting for each other in a circle: one for its rival, that rival for what it
  // needs, and so on. Follow that until it comes round. Only there does an amendment have to meet a
  // rival that might yet fall.
  var holder = oldest, passed = Set<Size>()
  loop {
    invariant holder < slate.fates.size and slate.fates[holder] is :admitted
    invariant slate.has_what_it_needs(holder)

    rival = slate.rival_of(holder) else return :amendment(holder)
    if passed.has(holder) { return :contest(holder, rival) }
    passed.add(holder)
    holder = first_awaited(slate, rival)
  }
}

// Follows an amendment's undecided needs back to one that has none.
fn first_awaited(slate: Slate, index: Size) -> Size {
  proved require index < slate.fates.size and slate.fates[index] is :admitted
  proved require not slate.fates.has(:filed)
  claim result < slate.fates.size and slate.fates[result] is :admitted
  claim slate.has_what_it_needs(result)

  var awaited = index
  while slate.amendments[awaited].needs.first_where(each => slate.fates[each] is :admitted)
      is some(needed) {
    awaited = needed
  }

  awaited
}

// An amendment waits until all that it needs is adopted, so that it can't knock out a rival and
// then fall.
fn next_among_ready(slate: Slate, order: [Size]) -> Question? {
  claim if result is some(question) { may_be_put(slate, question) }

  ready = order.filter(index => slate.fates[index] is :admitted and slate.is_ready(index))
  for position, index in ready {
    if ready[..position].first_where(other => clash(slate.amendments, other, index))
        is some(holder) {
      return :contest(holder, index)
    }

    if slate.rival_of(index) is none { return :amendment(index) }
  }

  none
}
