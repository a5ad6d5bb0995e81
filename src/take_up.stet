// Taking up a withdrawn amendment.
import ./debate { Debate }
import ./proposal { Proposal, TakeUp }
import ./slate { Admissions, cannot_take_up }
import ./state { State }

// The motion and the amendment have to exist.
pub fn record(edit state: State, motion_id: Str, index: Size, taken_up: TakeUp) {
  motion = state.motion(motion_id)
  if motion.stage is :withdrawn { fail cannot_take_up("the motion has been withdrawn") }

  var debate = state.debate_on(motion_id)
  admissions = admissions_on_record(state, motion_id, debate)
  rules = if motion.scheduled_for() is some(assembly_id) {
    state.assemblies.get(assembly_id)?.rules
  } else {
    none
  }

  debate.take_up(index, admissions, rules)
  state.proposals.put((motion_id, index), Proposal { ..state.proposal(motion_id, index), taken_up })
  state.debates.put(motion_id, debate)
}

// A withdrawal or a fall replaces an amendment's fate, but leaves its ruling on record.
fn admissions_on_record(state: State, motion_id: Str, debate: Debate) -> Admissions {
  claim debate.agrees_with(result)

  was_admitted = List.filled_by(
    debate.slate.fates.size,
    index => state.proposal(motion_id, index).ruling is not none
      and debate.slate.fates[index] is not :excluded,
  )
  Admissions { was_admitted, are_closed: debate.phase is not :open }
}
