// Who may do what. The whole record is public, so only writes are restricted.
import error
import server/saved_state { Tx }
import ./person { Role, Signature }
import ./state { State }

pub type Action = submit_motion

table may(role: Role, action: Action) -> Bool {
  :citizen | :submit_motion => true
  _        | _              => false
}

// Fails unless the person who makes this change has the role for the action.
pub fn sign(state: State, tx: Tx, action: Action) -> Signature {
  person = state.people.get(tx.user_id)
    else fail error.forbidden("the registrar hasn't given you a role", code: "not_enrolled")
  if not may(person.role, action) {
    fail error.forbidden("your role, {person.role}, may not do that", code: "wrong_role")
  }

  Signature { person_id: tx.user_id, name: person.name, at: tx.now }
}
