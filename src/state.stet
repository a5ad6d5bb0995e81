// The stored data. Its parts have the rules that every change has to follow, and what those keep
// true.
part state_rules, valid_state

import server/saved_state { Tx }
import server/store
import ./assembly { Assembly }
import ./debate { Debate }
import ./incompatibility { Incompatibility }
import ./proposal { Proposal }
import ./motion { Entry, Motion }
import ./person { Person }
import ./slate { Amendment, Slate }
import ./wording { Change, Clauses, can_be_made, can_revise, frees, max_clauses }

pub data MotionIndexes { author: store.Index<Text> }

pub MotionIndexes is store.Indexes<Text, Motion> {
  fn add_keys(edit self, _id: Text, motion: Motion) { @author.add(motion.author.person_id) }
}

pub type State {
  pub people: store.Table<Text, Person> = store.Table(),  // by account id
  pub motions: store.Table<Text, Motion, store.InMemory, MotionIndexes> = store.Table(),
  pub debates: store.Table<Text, Debate> = store.Table(),  // by motion id
  pub assemblies: store.Table<Text, Assembly> = store.Table(),

  // Long text has its own table, since a change rewrites each row that it touches.
  pub texts: store.Table<Text, Clauses> = store.Table(),               // by motion id
  pub proposals: store.Table<(Text, Size), Proposal> = store.Table(),  // by motion id and index

  // by motion id, and the indexes of the earlier and the later amendment
  pub incompatibilities: store.Table<(Text, Size, Size), Incompatibility> = store.Table(),
}

pub State is store.Tables

// These four are for an id that was found in the store, and not one from a request.
pub fn State.motion(self, motion_id: Str) -> Motion {
  @motions.get(motion_id) else panic("a motion is never removed")
}

pub fn State.clauses_of(self, motion_id: Str) -> Clauses {
  @texts.get(motion_id) else panic("every motion has a text")
}

pub fn State.debate_on(self, motion_id: Str) -> Debate {
  @debates.get(motion_id) else panic("every motion has a debate")
}

pub fn State.proposal(self, motion_id: Str, index: Size) -> Proposal {
  @proposals.get((motion_id, index)) else panic("every amendment has its words")
}

// The revisions that have been merged into the amendment.
pub fn State.merged_revisions(self, motion_id: Str, slate: Slate, parent: Size) -> List<Change> {
  claim result == @revisions_among(motion_id, slate, parent, slate.fates.size)

  var revisions = List<Change>()
  for index in 0..slate.fates.size {
    if slate.is_merged_into(index, parent) { revisions.extend(@proposal(motion_id, index).changes) }
  }

  revisions
}

// Those of its merged sub-amendments that are among the first `count` amendments.
pub spec fn State.revisions_among(
  self,
  motion_id: Text,
  slate: Slate,
  parent: Int,
  count: Int,
) -> [Change] {
  range_list(0, count)
    .flat_map(index => if slate.fates.get(index) == :merged and slate.parent_is(index, parent) {
      @words_of(motion_id, index)
    } else {
      []
    })
}

pub spec fn State.words_of(self, motion_id: Text, index: Int) -> [Change] {
  if Size.of(index) is some(key) and @proposals.row((motion_id, key)) is some(proposal) {
    proposal.changes
  } else {
    []
  }
}

pub const database = saved_state.Database<State>.new()

// The account role of the registrar, who enrolls everyone else.
pub const registrar_role = 1

pub State is saved_state.Stored {
  keeps_members = true

  fn rules(before: State, after: State, edit tx: Tx) {
    // A new table won't compile until it's listed here, so give it its rules too.
    State {
      people: _,
      texts: _,
      proposals: _,
      motions: _,
      debates: _,
      incompatibilities: _,
      assemblies: _,
    } = after

    guard_people(before, after, edit tx)
    guard_texts(before, after, edit tx)
    guard_proposals(before, after, edit tx)
    guard_motions(before, after, edit tx)
    guard_debates(before, after, edit tx)
    guard_incompatibilities(before, after, edit tx)
    guard_assemblies(before, after, edit tx)
    guard_motions_and_debates(before, after, edit tx)
    guard_motions_and_assemblies(before, after, edit tx)

    if not tx.skips_proof {
      proved require if before.is_valid() { after.is_valid() }
    }
  }
}
