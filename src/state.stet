// The stored data, and the rules that every change to it has to follow.
part valid_state

import server/saved_state { Tx }
import server/store
import ./assembly { Assembly }
import ./debate { Debate }
import ./proposal { Proposal }
import ./motion { Motion }
import ./person { Person }
import ./wording { Change, Clauses, can_be_made }

pub data MotionIndexes { author: store.Index<Text> }

pub MotionIndexes is store.Indexes<Text, Motion> {
  fn add_keys(edit self, _id: Text, motion: Motion) { @author.add(motion.author.person_id) }
}

pub type State {
  pub people: store.Table<Text, Person> = store.Table(),  // by account id
  pub motions: store.Table<Text, Motion, store.InMemory, MotionIndexes> = store.Table(),
  pub debates: store.Table<Text, Debate> = store.Table(),  // by motion id
  pub assemblies: store.Table<Text, Assembly> = store.Table(),

  // Long text has its own table, since a change rewrites each row that it touches.
  pub texts: store.Table<Text, Clauses> = store.Table(),               // by motion id
  pub proposals: store.Table<(Text, Size), Proposal> = store.Table(),  // by motion id and index
}

pub State is store.Tables

// These four are for an id that was found in the store, and not one from a request.
pub fn State.motion(self, motion_id: Str) -> Motion {
  @motions.get(motion_id) else panic("a motion is never removed")
}

pub fn State.clauses_of(self, motion_id: Str) -> Clauses {
  @texts.get(motion_id) else panic("every motion has a text")
}

pub fn State.debate_on(self, motion_id: Str) -> Debate {
  @debates.get(motion_id) else panic("every motion has a debate")
}

pub fn State.proposal(self, motion_id: Str, index: Size) -> Proposal {
  @proposals.get((motion_id, index)) else panic("every amendment has its words")
}

pub const database = saved_state.Database<State>.new()

// The account role of the registrar, who enrolls everyone else.
pub const registrar_role = 1

pub State is saved_state.Stored {
  keeps_members = true

  fn rules(before: State, after: State, edit tx: Tx) {
    // A new table won't compile until it's listed here.
    State { people, motions, debates, assemblies: _, texts, proposals } = after

    by_registrar = people.all_changes(before.people, (_, _, _) => tx.role >= registrar_role)
    tx.guard_rule("only the registrar gives roles", by_registrar)

    tx.guard_rule("a motion's text never changes", texts.all_old_rows(before.texts, _ => false))

    keeps_words = proposals.all_changes(
      before.proposals,
      (_, was, now) => was is none or was?.changes == now?.changes,
    )
    tx.guard_rule("an amendment's words never change", keeps_words)

    // The proofs about incompatible amendments rest on the clauses that the Slate lists.
    lists_clauses = proposals.all_changes(before.proposals, ((id, index), _, now) => {
      now is some(proposal)
        and debates.get(id) is some(debate)
        and debate.slate.amendments.get(index) is some(amendment)
        and are_altered_by(amendment.clauses, proposal.changes)
    })

    tx.guard_rule("a debate knows which clauses each amendment touches", lists_clauses)

    keeps_history = motions.all_changes(before.motions, (_, was, now) => {
      earlier = was else return true
      now is some(later) and extends(later.history, earlier.history)
    })

    tx.guard_rule("a motion's history only grows", keeps_history)

    keeps_minutes = debates.all_changes(before.debates, (_, was, now) => {
      earlier = was else return true
      now is some(later) and extends(later.votes, earlier.votes)
    })

    tx.guard_rule("the minutes only grow", keeps_minutes)

    keeps_slate = debates.all_changes(before.debates, (id, was, now) => {
      later = now else return true
      if was is some(earlier) and not extends(later.slate.amendments, earlier.slate.amendments) {
        return false
      }

      every index in (was?.slate.amendments.size else 0)..later.slate.amendments.size {
        proposals.has((id, index))
      }
    })

    tx.guard_rule("an amendment comes with its words, and stays as it was filed", keeps_slate)

    is_chair = before.people.get(tx.user_id)?.role == :chair
    votes_in_order = debates.all_changes(before.debates, (id, was, now) => {
      (was?.votes.size else 0) == (now?.votes.size else 0)
        or (is_chair and before.motions.get(id)?.stage == :on_agenda)
    })

    tx.guard_rule("only the chair records a vote, on a motion that's on an agenda", votes_in_order)

    in_step = motions.all_changes(before.motions, (id, _, _) => after.stage_matches_debate(id))
      and debates.all_changes(before.debates, (id, _, _) => after.stage_matches_debate(id))
    tx.guard_rule("a motion is adopted or rejected by its final vote alone", in_step)

    strands_none = motions.all_changes(
      before.motions,
      (id, _, _) => not after.strands_amendment(id),
    ) and debates.all_changes(before.debates, (id, _, _) => not after.strands_amendment(id))
    tx.guard_rule("a withdrawn motion leaves no admitted amendment waiting", strands_none)

    if not tx.skips_proof {
      proved require if before.is_valid() { after.is_valid() }
      proved require if before.is_valid() { lists_clauses and keeps_slate }
    }
  }
}

fn extends<T: Equal>(later: [T], earlier: [T]) -> Bool {
  later.first_items(earlier.size) == earlier
}

// Whether these are just the clauses that the changes replace or strike.
fn are_altered_by(clauses: [Int], changes: [Change]) -> Bool {
  clauses.all(number => changes.any(change => change.alters(number)))
    and changes.all(change => match change {
      :replace(replacement) => clauses.has(replacement.clause)
      :strike(deletion) => clauses.has(deletion.clause)
      :insert(_) => true
    })
}

fn State.stage_matches_debate(self, motion_id: Str) -> Bool {
  motion = @motions.get(motion_id) else return false
  debate = @debates.get(motion_id) else return false
  match debate.phase {
    :open => motion.stage is not :adopted | :rejected
    :voting(_) => motion.stage is :on_agenda
    :decided(true) => motion.stage is :adopted
    :decided(false) => motion.stage is :rejected
  }
}

fn State.strands_amendment(self, motion_id: Str) -> Bool {
  @motions.get(motion_id)?.stage == :withdrawn
    and @debates.get(motion_id) is some(debate)
    and debate.slate.fates.has(:admitted)
}
