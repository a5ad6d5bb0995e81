// What is true of the whole record, across its tables. A new server starts out valid, and
// `State.rules` proves that every change keeps it so.
part of state

pub spec fn State.is_valid(self) -> Bool {
  every id: Text { @has_words(id) }
}

pub proof fn new_state_is_valid() { claim State {}.is_valid() }

// Each amendment to the motion has words that fit its text, and the Slate lists just the clauses
// that those words alter.
pub spec fn State.has_words(self, motion_id: Text) -> Bool {
  debate = @debates.row(motion_id) else return true
  clauses = @texts.row(motion_id) else return false
  every index, amendment in debate.slate.amendments {
    @proposals.row((motion_id, index)) is some(proposal)
      and can_be_made(proposal.changes, clauses.size)
      and are_altered_by(amendment.clauses, proposal.changes)
  }
}
