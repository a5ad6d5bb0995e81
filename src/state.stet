// The stored data, and the rules that every change to it has to follow.
import server/saved_state { Tx }
import server/store
import ./assembly { Assembly }
import ./debate { Debate }
import ./proposal { Proposal }
import ./motion { Motion }
import ./person { Person }
import ./wording { Clauses }

pub data MotionIndexes { author: store.Index<Text> }

pub MotionIndexes is store.Indexes<Text, Motion> {
  fn add_keys(edit self, _id: Text, motion: Motion) { @author.add(motion.author.person_id) }
}

pub type State {
  pub people: store.Table<Text, Person> = store.Table(),  // by account id
  pub motions: store.Table<Text, Motion, store.InMemory, MotionIndexes> = store.Table(),
  pub debates: store.Table<Text, Debate> = store.Table(),  // by motion id
  pub assemblies: store.Table<Text, Assembly> = store.Table(),

  // Long text has its own table, since a change rewrites each row that it touches.
  pub texts: store.Table<Text, Clauses> = store.Table(),               // by motion id
  pub proposals: store.Table<(Text, Size), Proposal> = store.Table(),  // by motion id and index
}

pub State is store.Tables

// These four are for an id that was found in the store, and not one from a request.
pub fn State.motion(self, motion_id: Str) -> Motion {
  @motions.get(motion_id) else panic("a motion is never removed")
}

pub fn State.clauses_of(self, motion_id: Str) -> Clauses {
  @texts.get(motion_id) else panic("every motion has a text")
}

pub fn State.debate_on(self, motion_id: Str) -> Debate {
  @debates.get(motion_id) else panic("every motion has a debate")
}

pub fn State.proposal(self, motion_id: Str, index: Size) -> Proposal {
  @proposals.get((motion_id, index)) else panic("every amendment has its words")
}

pub const database = saved_state.Database<State>.new()

// The account role of the registrar, who enrolls everyone else.
pub const registrar_role = 1

pub State is saved_state.Stored {
  keeps_members = true

  fn rules(before: State, after: State, edit tx: Tx) {
    // A new table won't compile until it's listed here.
    State { people, motions: _, debates: _, assemblies: _, texts, proposals: _ } = after

    by_registrar = people.all_changes(before.people, (_, _, _) => tx.role >= registrar_role)
    tx.guard_rule("only the registrar gives roles", by_registrar)

    tx.guard_rule("a motion's text never changes", texts.all_old_rows(before.texts, _ => false))
  }
}
