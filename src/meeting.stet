// The changes in which an assembly and its motions have to move together.
import error
import ./assembly { Agenda, Assembly, Outcome }
import ./debate { Debate, Vote }
import ./motion { Entry, Step }
import ./person { Signature }
import ./question { Question }
import ./state { State }

pub fn set_agenda(edit state: State, id: Str, agenda: Agenda, by: Signature) {
  claim if succeeds and (old state).is_valid() { state.is_valid() }
  claim if succeeds { state.assemblies.row(id)?.agenda == agenda }
  claim if (old state).is_valid() { succeeds == may_be_agenda(old state, id, agenda) }

  var assembly = error.found(state.assemblies.get(id))
  former = copy assembly.agenda
  assembly.set_agenda(agenda)
  for done, motion_id in former {
    invariant every each: Text {
      is_stepped(
        old state,
        state,
        id,
        each,
        if former[..done].has(each) and not agenda.has(each) { :unschedule } else { none },
      )
    }

    if not agenda.has(motion_id) { record_step(edit state, id, motion_id, :unschedule, by) }
  }

  for done, motion_id in agenda {
    invariant every each: Text {
      is_stepped(
        old state,
        state,
        id,
        each,
        if former.has(each) and not agenda.has(each) {
          :unschedule
        } else if agenda[..done].has(each) and not former.has(each) {
          :schedule
        } else {
          none
        },
      )
    }

    if not former.has(motion_id) { record_step(edit state, id, motion_id, :schedule, by) }
  }

  state.assemblies.put(id, assembly)
}

// The assembly hasn't opened, and each motion is listed once, and is either ready or already here.
spec fn may_be_agenda(state: State, id: Str, agenda: Agenda) -> Bool {
  state.assemblies.row(id) is some(assembly)
    and assembly.status is :planned
    and (every later in 0..agenda.size, earlier in 0..later { agenda[earlier] != agenda[later] })
    and every motion_id in agenda {
      assembly.agenda.has(motion_id)
        or (state.motions.row(motion_id) is some(motion)
          and motion.stage is :recommended | :postponed)
    }
}

// Whether the motion has taken just that step for the assembly, or none at all.
spec fn is_stepped(
  before: State,
  after: State,
  assembly_id: Str,
  motion_id: Text,
  step: Step?,
) -> Bool {
  taken = step else return identical(after.motions.row(motion_id), before.motions.row(motion_id))
  before.motions.row(motion_id) is some(was)
    and after.motions.row(motion_id) is some(now)
    and now.history.last() is some(entry)
    and now.history == was.history + [entry]
    and entry.step == taken
    and entry.assembly_id == assembly_id
    and if taken is :schedule {
      was.stage is :recommended | :postponed and now.stage is :on_agenda
    } else {
      was.stage is :on_agenda and now.stage is :recommended
    }
}

fn record_step(edit state: State, assembly_id: Str, motion_id: Str, step: Step, by: Signature) {
  var motion = state.motions.get(motion_id)
    else fail error.bad_request("the agenda lists an unknown motion", code: "no_such_motion")
  motion.record(Entry { step, by, assembly_id: some(assembly_id) })
  state.motions.put(motion_id, motion)
}

// Returns the assembly, and the id of the motion that's before it.
fn in_session(state: State, id: Str) -> (Assembly, Text) {
  assembly = error.found(state.assemblies.get(id))
  motion_id = assembly.current_motion()
    else fail error.conflict("the assembly isn't in session", code: "wrong_status")
  (assembly, motion_id)
}

// The debate on the motion that's before the assembly.
spec fn current_debate(state: State, id: Str) -> Debate? {
  state.debates.row(try (try state.assemblies.row(id)).current_motion())
}

pub fn close_debate(edit state: State, id: Str, motion_id: Str) {
  claim succeeds
    == ((old state).assemblies.row(id)?.current_motion() == motion_id
      and current_debate(old state, id) is some(debate)
      and debate.phase is :open
      and not debate.slate.fates.has(:filed))
  claim if succeeds {
    state.assemblies.row(id) is some(assembly)
      and current_debate(state, id) is some(debate)
      and debate.is_scheduled_by(assembly.rules)
  }

  (assembly, current_id) = in_session(state, id)
  if motion_id != current_id {
    fail error.conflict("that isn't the motion before the assembly", code: "wrong_motion")
  }

  var debate = state.debate_on(motion_id)
  debate.close(assembly.rules)
  state.debates.put(motion_id, debate)
}

// Returns the question that's waiting for a show of hands, and the id of its motion.
pub fn pending_question(state: State, id: Str) -> (Text, Question) {
  (_, motion_id) = in_session(state, id)
  question = state.debate_on(motion_id).next_question()
    else fail error.conflict("no question is put while the debate is open", code: "wrong_question")
  (motion_id, question)
}

pub fn record_vote(edit state: State, id: Str, vote: Vote) {
  claim if succeeds and (old state).is_valid() { state.is_valid() }
  claim if (old state).is_valid() {
    succeeds
      == (current_debate(old state, id) is some(debate) and debate.next_question() == vote.question)
  }

  claim if succeeds {
    (old state).assemblies.row(id)?.current_motion() is some(motion_id)
      and (old state).debates.row(motion_id) is some(before)
      and state.debates.row(motion_id) is some(after)
      and after.votes == before.votes + [vote]
      and after.slate.amendments == before.slate.amendments
      and state.debates.differs_only_at((old state).debates, motion_id)
      and match outcome_of(vote.question, vote.is_carried) {
        some(outcome) => concludes(old state, state, id, motion_id, outcome)
        none => identical(state.motions, (old state).motions)
          and identical(state.assemblies, (old state).assemblies)
      }
  }

  (before, motion_id) = in_session(state, id)
  var debate = state.debate_on(motion_id)
  debate.record(vote)
  state.debates.put(motion_id, debate)

  outcome = outcome_of(vote.question, vote.is_carried) else return
  var assembly = before
  assembly.conclude_motion(outcome)
  state.assemblies.put(id, assembly)
  record_step(edit state, id, motion_id, outcome.step, vote.recorded)
}

// Whether the assembly has gained that outcome, and the motion's history an entry that says the
// same.
spec fn concludes(before: State, after: State, id: Str, motion_id: Str, outcome: Outcome) -> Bool {
  after.assemblies.differs_only_at(before.assemblies, id)
    and after.motions.differs_only_at(before.motions, motion_id)
    and before.assemblies.row(id) is some(earlier)
    and after.assemblies.row(id) is some(later)
    and before.motions.row(motion_id) is some(was)
    and after.motions.row(motion_id) is some(now)
    and now.history.last() is some(entry)
    and later.outcomes == earlier.outcomes + [outcome]
    and now.history == was.history + [entry]
    and later.agenda == earlier.agenda
    and later.rules == earlier.rules
    and later.status is not :planned
    and entry.step == outcome.step
    and entry.assembly_id == id
    and was.stage is :on_agenda
    and (now.stage is :postponed) == (outcome is :postponed)
    and (now.stage is :sent_back) == (outcome is :sent_back)
}

// Closes the assembly early, and frees the motions that it hasn't concluded for another.
pub fn adjourn(edit state: State, id: Str, by: Signature) {
  claim if succeeds and (old state).is_valid() { state.is_valid() }
  claim if (old state).is_valid() { succeeds == (current_debate(old state, id)?.phase == :open) }

  (before, current_id) = in_session(state, id)
  if state.debate_on(current_id).phase is :voting(_) {
    fail error.conflict("the voting on a motion has to be finished first", code: "voting")
  }

  var assembly = before
  assembly.adjourn()
  unreached = assembly.agenda[assembly.outcomes.size..]
  for done, motion_id in unreached {
    invariant every each: Text {
      is_stepped(
        old state,
        state,
        id,
        each,
        if unreached[..done].has(each) { :unschedule } else { none },
      )
    }

    record_step(edit state, id, motion_id, :unschedule, by)
  }

  state.assemblies.put(id, assembly)
}

// Returns none if the voting on the motion goes on.
table outcome_of(question: Question, is_carried: Bool) -> Outcome? {
  :procedural(:postpone)  | true  => :postponed
  :procedural(:send_back) | true  => :sent_back
  :final_vote             | true  => :adopted
  :final_vote             | false => :rejected
  _                       | _     => none
}
