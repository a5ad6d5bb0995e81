// Taking up a withdrawn amendment. Every reason to refuse that is here, in the order that they're
// tried.
import error
import ./debate { Debate }
import ./motion { Motion }
import ./order { Rules }
import ./proposal { Proposal, TakeUp }
import ./slate {
  Admissions, Slate, could_be_adopted, first_lost_support, number_of, withdrawn_can_return,
}
import ./state { State }

// The motion and the amendment have to exist.
pub fn record(edit state: State, motion_id: Str, index: Size, taken_up: TakeUp) {
  motion = state.motion(motion_id)
  if motion.stage is :withdrawn { fail cannot_take_up("the motion has been withdrawn") }

  var debate = state.debate_on(motion_id)
  admissions = admissions_on_record(state, motion_id, debate)
  if debate.phase is :voting(_) {
    undo_during_voting(edit debate, index, admissions, assembly_rules(state, motion))
  } else {
    undo_outside_voting(edit debate, index, admissions)
  }

  state.proposals.put((motion_id, index), Proposal { ..state.proposal(motion_id, index), taken_up })
  state.debates.put(motion_id, debate)
}

// A withdrawal or a fall replaces an amendment's fate, but leaves its ruling on record.
fn admissions_on_record(state: State, motion_id: Str, debate: Debate) -> Admissions {
  was_admitted = List.filled_by(
    debate.slate.fates.size,
    index => state.proposal(motion_id, index).ruling is not none
      and debate.slate.fates[index] is not :excluded,
  )
  Admissions { was_admitted, are_closed: debate.phase is not :open }
}

fn assembly_rules(state: State, motion: Motion) -> Rules {
  assembly_id = motion.scheduled_for() else panic("a motion is voted on only while on an agenda")
  state.assemblies.get(assembly_id)?.rules else panic("an assembly is never removed")
}

// There may be no assembly yet, and the order of voting isn't fixed.
pub fn undo_outside_voting(edit debate: Debate, index: Size, admissions: Admissions) {
  require index < debate.slate.fates.size and debate.agrees_with(admissions)
  require debate.phase is not :voting(_)
  claim succeeds == (old debate).can_take_up(index, admissions)
  claim if fails { identical(debate, old debate) }

  check_debate(debate, index, admissions)
  debate.take_up_while_open(index, admissions)
}

// The assembly's rules give a place to whatever the order of voting lacks.
pub fn undo_during_voting(edit debate: Debate, index: Size, admissions: Admissions, rules: Rules) {
  require index < debate.slate.fates.size and debate.agrees_with(admissions)
  require debate.phase is :voting(_)
  claim succeeds == (old debate).can_take_up(index, admissions)
  claim if fails { identical(debate, old debate) }

  check_debate(debate, index, admissions)
  debate.take_up_during_voting(index, admissions, rules)
}

// Fails if the business has gone past the amendment, or past one that would come back with it.
fn check_debate(debate: Debate, index: Size, admissions: Admissions) {
  proved require index < debate.slate.fates.size and debate.agrees_with(admissions)
  claim succeeds == debate.can_take_up(index, admissions)

  if debate.phase is :decided(_) { fail cannot_take_up("the motion has been decided") }
  check_slate(debate.slate, index, admissions)

  fates = debate.slate.fates_with(index, admissions)
  for sub, amendment in debate.slate.amendments {
    if amendment.amends is some(parent)
        and fates[sub].is_undecided()
        and debate.votes.any(vote => vote.question.is_about(parent)) {
      fail cannot_take_up(
        "amendment {number_of(sub)} amends amendment {number_of(parent)}, which has been put to a vote"
      )
    }
  }
}

// Fails unless the amendment is withdrawn, and it and all that would come back could be adopted.
fn check_slate(slate: Slate, index: Size, admissions: Admissions) {
  proved require index < slate.fates.size and admissions.was_admitted.size == slate.fates.size
  claim succeeds == slate.can_take_up(index, admissions)

  if slate.fates[index] is not :withdrawn {
    fail cannot_take_up("amendment {number_of(index)} isn't withdrawn")
  }

  if first_lost_support(slate.amendments[index], slate.fates) is some(lost) {
    fail cannot_take_up(
      "amendment {number_of(index)} depends on amendment {number_of(lost)}, which is out"
    )
  }

  if admissions.are_closed and not admissions.was_admitted[index] {
    fail cannot_take_up(
      "amendment {number_of(index)} would come back without a ruling, and the debate is closed"
    )
  }

  for other, fate in slate.fates_with(index, admissions) {
    if fate.is_undecided() and slate.fates[other].is_lost() { check_can_stand(slate, other) }
  }
}

// Fails if a vote or a ruling has left an amendment that's out with no way into the text.
fn check_can_stand(slate: Slate, index: Size) {
  proved require index < slate.fates.size
  claim succeeds == slate.can_stand(index)

  if slate.amendments[index].amends is some(parent) and slate.fates[parent] is :adopted {
    fail cannot_take_up(
      "amendment {number_of(index)} amends amendment {number_of(parent)}, which has been adopted"
    )
  }

  for rival, fate in slate.fates {
    if fate is :adopted | :merged and slate.are_rivals_now(index, rival) {
      fail cannot_take_up(
        "amendment {number_of(index)} would come back, but is incompatible with amendment {number_of(rival)}, which has been carried"
      )
    }
  }

  if not could_be_adopted(slate.amendments, index) {
    fail cannot_take_up(
      "amendment {number_of(index)} would come back, but couldn't be adopted with all that it needs"
    )
  }
}

fn cannot_take_up(reason: error.Sentence) -> error.Error {
  error.conflict(reason, code: "cannot_take_up")
}

// A mover alone can't keep an amendment from its vote. Straight after any withdrawal it can be
// taken up, and the debate is then as it was. This is here for its claim, and nothing calls it.
pub fn take_up_undoes_withdrawal(
  before: Debate,
  index: Size,
  admissions: Admissions,
  rules: Rules,
) -> Bool {
  proved require index < before.slate.fates.size and before.slate.all_are_adoptable()
  proved require before.agrees_with(admissions)
  proved require every other, fate in before.slate.fates {
    if fate.is_undecided() { admissions.was_admitted[other] == (fate is :admitted) }
  }

  claim succeeds and result

  var debate = copy before
  debate.withdraw(index) catch _ { return true }
  proof withdrawn_can_return(before.slate, debate.slate, index, admissions)
  prove debate.can_take_up(index, admissions)
  if debate.phase is :voting(_) {
    undo_during_voting(edit debate, index, admissions, rules)
  } else {
    undo_outside_voting(edit debate, index, admissions)
  }

  debate == before
}
