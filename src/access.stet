// Who may do what. The whole record is public, so only writes are restricted.
import error
import server/saved_state { Tx }
import ./motion { Motion }
import ./person { Role, Signature }
import ./state { State, registrar_role }

pub type Action =
  | submit_motion
  | speak_for_motion
  | review
  | judge_appeal
  | recommend
  | file_amendment
  | prepare_assembly
  | keep_minutes
  | preside

table may(role: Role, action: Action) -> Bool {
  :citizen  | :submit_motion                => true
  _         | :speak_for_motion             => true  // An author keeps this right on taking office.
  :reviewer | :review                       => true
  :court    | :judge_appeal                 => true
  :council  | :recommend or :file_amendment => true
  :clerk    | :file_amendment or :prepare_assembly or :keep_minutes => true
  :chair    | :preside                      => true
  _         | _                             => false
}

// Fails unless the person who makes this change has the role for the action.
pub fn sign(state: State, tx: Tx, action: Action) -> Signature {
  person = state.people.get(tx.user_id)
    else fail error.forbidden("the registrar hasn't given you a role", code: "not_enrolled")
  if not may(person.role, action) {
    fail error.forbidden("your role, {person.role}, may not do that", code: "wrong_role")
  }

  Signature { person_id: tx.user_id, name: person.name, at: tx.now }
}

// Like `sign`, for an action that also depends on the person's own part in the motion.
pub fn sign_for(state: State, tx: Tx, action: Action, motion: Motion) -> Signature {
  signature = sign(state, tx, action)
  is_author = motion.author.person_id == tx.user_id
  if action is :speak_for_motion and not is_author {
    fail error.forbidden("only the motion's author may do that", code: "not_author")
  }

  excluded_it =
    motion.history.any(entry => entry.step is :exclude and entry.by.person_id == tx.user_id)
  if (action is :review | :judge_appeal) and (is_author or excluded_it) {
    fail error.forbidden("nobody rules on their own motion or decision", code: "own_case")
  }

  signature
}

// Citizens and strangers are the public. Everyone else holds an office.
pub fn holds_office(state: State, tx: Tx) -> Bool {
  tx.role >= registrar_role
    or (state.people.get(tx.user_id) is some(person) and person.role is not :citizen)
}

pub fn speaks_for_council(state: State, tx: Tx) -> Bool {
  state.people.get(tx.user_id)?.role == :council
}
