// What is true of the whole record, across its tables. A new server starts out valid, and
// `State.rules` proves that every change keeps it so.
part of state

pub spec fn State.is_valid(self) -> Bool {
  (every id: Text { @has_words(id) })
    and (every id: Text { @is_in_step(id) })
    and (every id: Text { @votes_by_the_rules(id) })
    and @has_binding_rulings()
    and @has_true_agendas()
    and @has_true_outcomes()
}

pub proof fn new_state_is_valid() { claim State {}.is_valid() }

// Each amendment to the motion has words that fit its text, and the Slate lists just the targets
// that those words alter. A sub-amendment's words fit its parent's, and the Slate lists just the
// clauses that they would free.
pub spec fn State.has_words(self, motion_id: Text) -> Bool {
  debate = @debates.row(motion_id) else return true
  clauses = @texts.row(motion_id) else return false
  every index, amendment in debate.slate.amendments {
    @proposals.row((motion_id, index)) is some(proposal)
      and are_altered_by(amendment.targets, proposal.changes)
      and if amendment.amends is some(parent) {
        @proposals.row((motion_id, parent)) is some(original)
          and can_revise(proposal.changes, original.changes.size)
          and @lists_freed(motion_id, amendment, proposal.changes)
      } else {
        can_be_made(proposal.changes, clauses.size)
      }
  }
}

// Each incompatibility that's in the minutes is in the Slate too.
spec fn State.has_binding_rulings(self) -> Bool {
  every id: Text, earlier: Size, later: Size {
    if @incompatibilities.row((id, earlier, later)) is not none {
      @lists_as_incompatible(id, earlier, later)
    }
  }
}

// A motion has a debate, and its stage fits how far that has got.
spec fn State.is_in_step(self, motion_id: Text) -> Bool {
  if @motions.row(motion_id) is none {
    @debates.row(motion_id) is none
  } else {
    @stage_matches_debate(motion_id) and not @strands_amendment(motion_id)
  }
}

// Voting is only on the motion that's before an assembly, and puts first what that assembly does.
spec fn State.votes_by_the_rules(self, motion_id: Text) -> Bool {
  if @debates.row(motion_id) is some(debate) and debate.phase is :voting(schedule) {
    @motions.row(motion_id) is some(motion)
      and motion.scheduled_for() is some(assembly_id)
      and @assemblies.row(assembly_id) is some(assembly)
      and assembly.current_motion() == motion_id
      and schedule.first_procedural == assembly.rules.first_procedural
  }
}

// An assembly awaits a motion exactly when the motion is at the stage on_agenda and names it.
spec fn State.has_true_agendas(self) -> Bool {
  (every assembly_id: Text, motion_id: Text { @agree(assembly_id, motion_id) }) and every id: Text {
    if @motions.row(id) is some(motion) and motion.stage is :on_agenda {
      motion.scheduled_for() is not none
    }
  }
}

// Each outcome is in both the assembly's list and the motion's history.
spec fn State.has_true_outcomes(self) -> Bool {
  (every id: Text {
    if @assemblies.row(id) is some(assembly) {
      every position in 0..assembly.outcomes.size { @has_in_history(id, assembly, position) }
    }
  })
    and every id: Text {
      if @motions.row(id) is some(motion) {
        every entry in motion.history { @has_as_outcome(id, entry) }
      }
    }
}
