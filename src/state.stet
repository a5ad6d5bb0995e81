// The stored data, and the rules that every change to it has to follow.
part valid_state

import server/saved_state { Tx }
import server/store
import ./assembly { Assembly }
import ./debate { Debate }
import ./incompatibility { Incompatibility }
import ./proposal { Proposal }
import ./motion { Entry, Motion }
import ./person { Person }
import ./slate { Amendment, Slate }
import ./wording { Change, Clauses, can_be_made, can_revise, frees, max_clauses }

pub data MotionIndexes { author: store.Index<Text> }

pub MotionIndexes is store.Indexes<Text, Motion> {
  fn add_keys(edit self, _id: Text, motion: Motion) { @author.add(motion.author.person_id) }
}

pub type State {
  pub people: store.Table<Text, Person> = store.Table(),  // by account id
  pub motions: store.Table<Text, Motion, store.InMemory, MotionIndexes> = store.Table(),
  pub debates: store.Table<Text, Debate> = store.Table(),  // by motion id
  pub assemblies: store.Table<Text, Assembly> = store.Table(),

  // Long text has its own table, since a change rewrites each row that it touches.
  pub texts: store.Table<Text, Clauses> = store.Table(),               // by motion id
  pub proposals: store.Table<(Text, Size), Proposal> = store.Table(),  // by motion id and index

  // by motion id, and the indexes of the earlier and the later amendment
  pub incompatibilities: store.Table<(Text, Size, Size), Incompatibility> = store.Table(),
}

pub State is store.Tables

// These four are for an id that was found in the store, and not one from a request.
pub fn State.motion(self, motion_id: Str) -> Motion {
  @motions.get(motion_id) else panic("a motion is never removed")
}

pub fn State.clauses_of(self, motion_id: Str) -> Clauses {
  @texts.get(motion_id) else panic("every motion has a text")
}

pub fn State.debate_on(self, motion_id: Str) -> Debate {
  @debates.get(motion_id) else panic("every motion has a debate")
}

pub fn State.proposal(self, motion_id: Str, index: Size) -> Proposal {
  @proposals.get((motion_id, index)) else panic("every amendment has its words")
}

// The revisions that have been merged into the amendment.
pub fn State.merged_revisions(self, motion_id: Str, slate: Slate, parent: Size) -> List<Change> {
  claim result == @revisions_among(motion_id, slate, parent, slate.fates.size)

  var revisions = List<Change>()
  for index in 0..slate.fates.size {
    if slate.is_merged_into(index, parent) { revisions.extend(@proposal(motion_id, index).changes) }
  }

  revisions
}

// Those of its merged sub-amendments that are among the first `count` amendments.
pub spec fn State.revisions_among(
  self,
  motion_id: Text,
  slate: Slate,
  parent: Int,
  count: Int,
) -> [Change] {
  range_list(0, count)
    .flat_map(index => if slate.fates.get(index) == :merged and slate.parent_is(index, parent) {
      @words_of(motion_id, index)
    } else {
      []
    })
}

pub spec fn State.words_of(self, motion_id: Text, index: Int) -> [Change] {
  if Size.of(index) is some(key) and @proposals.row((motion_id, key)) is some(proposal) {
    proposal.changes
  } else {
    []
  }
}

pub const database = saved_state.Database<State>.new()

// The account role of the registrar, who enrolls everyone else.
pub const registrar_role = 1

pub State is saved_state.Stored {
  keeps_members = true

  fn rules(before: State, after: State, edit tx: Tx) {
    // A new table won't compile until it's listed here.
    State { people, motions, debates, assemblies, texts, proposals, incompatibilities } = after

    by_registrar = people.all_changes(before.people, (_, _, _) => tx.role >= registrar_role)
    tx.guard_rule("only the registrar gives roles", by_registrar)

    keeps_text = texts.all_old_rows(before.texts, _ => false)
    tx.guard_rule("a motion's text never changes", keeps_text)

    keeps_words = proposals.all_changes(
      before.proposals,
      (_, was, now) => was is none or was?.changes == now?.changes,
    )
    tx.guard_rule("an amendment's words never change", keeps_words)

    // The proofs about incompatible amendments rest on the targets that the Slate lists.
    lists_targets = proposals.all_changes(before.proposals, ((id, index), _, now) => {
      now is some(proposal)
        and debates.get(id) is some(debate)
        and debate.slate.amendments.get(index) is some(amendment)
        and are_altered_by(amendment.targets, proposal.changes)
        and after.lists_freed(id, amendment, proposal.changes)
    })

    tx.guard_rule("a debate knows which clauses each amendment touches", lists_targets)

    keeps_history = motions.all_changes(before.motions, (_, was, now) => {
      earlier = was else return true
      now is some(later) and extends(later.history, earlier.history)
    })

    tx.guard_rule("a motion's history only grows", keeps_history)

    keeps_minutes = debates.all_changes(before.debates, (_, was, now) => {
      earlier = was else return true
      now is some(later) and extends(later.votes, earlier.votes)
    })

    tx.guard_rule("the minutes only grow", keeps_minutes)

    stays_as_filed = debates.all_changes(before.debates, (id, was, now) => {
      earlier = was else return true
      now is some(later)
        and after.keeps_as_filed(id, earlier.slate.amendments, later.slate.amendments)
    })

    comes_with_words = debates.all_changes(before.debates, (id, was, now) => {
      later = now else return true
      every index in (was?.slate.amendments.size else 0)..later.slate.amendments.size {
        proposals.has((id, index))
      }
    })

    tx.guard_rule(
      "an amendment comes with its words, and stays as it was filed",
      comes_with_words and stays_as_filed,
    )

    is_chair = before.people.get(tx.user_id)?.role == :chair
    votes_in_order = debates.all_changes(before.debates, (id, was, now) => {
      (was?.votes.size else 0) == (now?.votes.size else 0)
        or (is_chair and before.motions.get(id)?.stage == :on_agenda)
    })

    tx.guard_rule("only the chair records a vote, on a motion that's on an agenda", votes_in_order)

    chair_rules = incompatibilities.all_changes(
      before.incompatibilities,
      (_, was, _) => is_chair and was is none,
    )
    tx.guard_rule("only the chair rules amendments incompatible, and that is final", chair_rules)

    rulings_bind = incompatibilities.all_changes(
      before.incompatibilities,
      ((id, earlier, later), _, _) => after.lists_as_incompatible(id, earlier, later),
    )
    tx.guard_rule("a debate knows which amendments were ruled incompatible", rulings_bind)

    in_step = motions.all_changes(before.motions, (id, _, _) => after.stage_matches_debate(id))
      and debates.all_changes(before.debates, (id, _, _) => after.stage_matches_debate(id))
    tx.guard_rule("a motion is adopted or rejected by its final vote alone", in_step)

    delays_voted = motions.all_changes(
      before.motions,
      (id, _, _) => is_put_off_by_vote(before, after, id),
    ) and debates.all_changes(before.debates, (id, _, _) => is_put_off_by_vote(before, after, id))
    tx.guard_rule("a motion is postponed or sent back just when that carries", delays_voted)

    strands_none = motions.all_changes(
      before.motions,
      (id, _, _) => not after.strands_amendment(id),
    ) and debates.all_changes(before.debates, (id, _, _) => not after.strands_amendment(id))
    tx.guard_rule("a withdrawn motion leaves no admitted amendment waiting", strands_none)

    // A motion names one assembly, so this also keeps it to one agenda.
    agendas_agree = assemblies.all_changes(before.assemblies, (id, was, now) => {
      after.agrees_with_motions(id, was) and after.agrees_with_motions(id, now)
    })
      and motions.all_changes(before.motions, (id, was, now) => {
        after.agrees_with_assembly(id, was) and after.agrees_with_assembly(id, now)
      })

    tx.guard_rule(
      "a motion is at the stage on_agenda just while one agenda awaits it",
      agendas_agree,
    )

    keeps_outcomes = assemblies.all_changes(before.assemblies, (_, was, now) => {
      earlier = was else return true
      now is some(later)
        and later.rules == earlier.rules
        and extends(later.outcomes, earlier.outcomes)
        and (earlier.status is :planned
          or (later.status is not :planned and later.agenda == earlier.agenda))
    })

    tx.guard_rule(
      "an assembly keeps its rules, its outcomes and, once open, its agenda",
      keeps_outcomes,
    )

    outcomes_agree = assemblies.all_changes(before.assemblies, (id, was, now) => {
      assembly = now else return true
      every position in (was?.outcomes.size else 0)..assembly.outcomes.size {
        after.has_in_history(id, assembly, position)
      }
    })
      and motions.all_changes(before.motions, (id, was, now) => {
        motion = now else return true
        every position in (was?.history.size else 0)..motion.history.size {
          after.has_as_outcome(id, motion.history[position])
        }
      })

    tx.guard_rule("an assembly's outcomes are those in its motions' histories", outcomes_agree)

    // Each rule above is also proved for every route. Add a new one here too.
    if not tx.skips_proof {
      proved require if before.is_valid() { after.is_valid() }
      proved require if before.is_valid() { by_registrar and keeps_text and keeps_words }
      proved require if before.is_valid() { lists_targets and comes_with_words }
      proved require if before.is_valid() { stays_as_filed }
      proved require if before.is_valid() { chair_rules and rulings_bind }
      proved require if before.is_valid() { keeps_history and keeps_minutes and votes_in_order }
      proved require if before.is_valid() { in_step and strands_none }
      proved require if before.is_valid() { delays_voted }
      proved require if before.is_valid() { agendas_agree }
      proved require if before.is_valid() { keeps_outcomes }
      proved require if before.is_valid() { outcomes_agree }
    }
  }
}

fn extends<T: Equal>(later: [T], earlier: [T]) -> Bool {
  later.first_items(earlier.size) == earlier
}

// Whether each amendment is as it was, but for those that it has been ruled incompatible with.
fn State.keeps_as_filed(self, motion_id: Text, before: [Amendment], after: [Amendment]) -> Bool {
  every index, was in before {
    after.get(index) is some(now)
      and (now == was or @differs_by_rulings(motion_id, index, was, now))
  }
}

fn State.differs_by_rulings(
  self,
  motion_id: Text,
  index: Size,
  was: Amendment,
  now: Amendment,
) -> Bool {
  now == Amendment { ..was, incompatible_with: now.incompatible_with }
    and extends(now.incompatible_with, was.incompatible_with)
    and now.incompatible_with[was.incompatible_with.size..].all(
      other => @incompatibilities.has((motion_id, other, index))
    )
}

fn State.lists_as_incompatible(self, motion_id: Str, earlier: Size, later: Size) -> Bool {
  earlier < later
    and @debates.get(motion_id) is some(debate)
    and debate.slate.amendments.get(later) is some(amendment)
    and amendment.incompatible_with.has(earlier)
}

// Whether these are just the clauses that the changes replace or strike, or for a sub-amendment,
// the changes that it names.
pub fn are_altered_by(targets: [Int], changes: [Change]) -> Bool {
  targets.all(number => changes.any(change => change.alters(number)))
    and changes.all(change => match change {
      :replace(replacement) => targets.has(replacement.clause)
      :strike(deletion) => targets.has(deletion.clause)
      :insert(_) => true
      :reword(rewording) => targets.has(rewording.change)
      :drop(omission) => targets.has(omission.change)
    })
}

// Whether a sub-amendment lists just the clauses whose changes its revisions drop.
pub fn State.lists_freed(self, motion_id: Text, amendment: Amendment, revisions: [Change]) -> Bool {
  parent = amendment.amends else return true
  original = @proposals.get((motion_id, parent)) else return false
  every number in 1..=max_clauses {
    amendment.frees.has(number) == frees(original.changes, revisions, number)
  }
}

fn State.stage_matches_debate(self, motion_id: Str) -> Bool {
  motion = @motions.get(motion_id) else return false
  debate = @debates.get(motion_id) else return false
  match debate.phase {
    :open => motion.stage is not :adopted | :rejected
    :voting(_) => motion.stage is :on_agenda
    :decided(true) => motion.stage is :adopted
    :decided(false) => motion.stage is :rejected
  }
}

// Whether the change postpones or sends back the motion exactly if it records a vote to do so.
fn is_put_off_by_vote(before: State, after: State, motion_id: Str) -> Bool {
  stage = after.motions.get(motion_id)?.stage
  is_new_stage = stage != before.motions.get(motion_id)?.stage
  carried = if after.debates.get(motion_id) is some(debate)
      and debate.votes.size > (before.debates.get(motion_id)?.votes.size else 0)
      and debate.votes.last() is some(vote)
      and vote.is_carried {
    some(vote.question)
  } else {
    none
  }

  (is_new_stage and stage == :postponed) == (carried == :procedural(:postpone))
    and (is_new_stage and stage == :sent_back) == (carried == :procedural(:send_back))
}

fn State.strands_amendment(self, motion_id: Str) -> Bool {
  @motions.get(motion_id)?.stage == :withdrawn
    and @debates.get(motion_id) is some(debate)
    and debate.slate.fates.has(:admitted)
}

fn State.agree(self, assembly_id: Str, motion_id: Str) -> Bool {
  (@assemblies.get(assembly_id) is some(assembly) and assembly.awaits(motion_id))
    == (@motions.get(motion_id) is some(motion) and motion.scheduled_for() == assembly_id)
}

fn State.agrees_with_motions(self, assembly_id: Str, assembly: Assembly?) -> Bool {
  listing = assembly else return true
  listing.agenda.all(motion_id => @agree(assembly_id, motion_id))
}

fn State.agrees_with_assembly(self, motion_id: Str, motion: Motion?) -> Bool {
  listed = motion else return true
  assembly_id = listed.scheduled_for() else return listed.stage is not :on_agenda
  @agree(assembly_id, motion_id)
}

// Whether the outcome at this position is in its motion's history.
fn State.has_in_history(self, assembly_id: Str, assembly: Assembly, position: Int) -> Bool {
  assembly.outcomes.get(position) is some(outcome)
    and @motions.get(assembly.agenda[position]) is some(motion)
    and motion.history.any(entry => entry.step == outcome.step and entry.assembly_id == assembly_id)
}

// Whether an entry that concludes a motion is among the outcomes of the assembly that it names.
fn State.has_as_outcome(self, motion_id: Str, entry: Entry) -> Bool {
  if entry.step is not :postpone | :send_back | :adopt | :reject { return true }
  entry.assembly_id is some(assembly_id)
    and @assemblies.get(assembly_id) is some(assembly)
    and any position, outcome in assembly.outcomes {
      assembly.agenda[position] == motion_id and outcome.step == entry.step
    }
}
