// The stored data, and the rules that every change to it has to follow.
import server/saved_state { Tx }
import server/store
import ./person { Person }

pub type State {
  pub people: store.Table<Text, Person> = store.Table(),  // by account id
}

pub State is store.Tables

pub const database = saved_state.Database<State>.new()

// The account role of the registrar, who enrolls everyone else.
pub const registrar_role = 1

pub State is saved_state.Stored {
  keeps_members = true

  fn rules(before: State, after: State, edit tx: Tx) {
    State { people } = after  // A new table won't compile until it's listed here.

    by_registrar = people.all_changes(before.people, (_, _, _) => tx.role >= registrar_role)
    tx.guard_rule("only the registrar gives roles", by_registrar)
  }
}
