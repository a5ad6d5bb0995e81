// The rules that every change to the tables has to pass. Each table's rules are together, with
// their helpers, and those that span two tables come last. `guard_rule` checks a rule on every
// write, and the line after it has the rule proved for every route.
part of state

// A rule's proof may assume a valid state. Only the tests that break a rule on purpose skip it.
spec fn is_kept(before: State, tx: Tx, holds: Bool) -> Bool {
  if before.is_valid() and not tx.skips_proof { holds }
}

fn guard_people(before: State, after: State, edit tx: Tx) {
  by_registrar = after.people.all_changes(before.people, (_, _, _) => tx.role >= registrar_role)
  tx.guard_rule("only the registrar gives roles", by_registrar)
  proved require is_kept(before, tx, by_registrar)
}

fn guard_texts(before: State, after: State, edit tx: Tx) {
  keeps_text = after.texts.all_old_rows(before.texts, _ => false)
  tx.guard_rule("a motion's text never changes", keeps_text)
  proved require is_kept(before, tx, keeps_text)
}

fn guard_proposals(before: State, after: State, edit tx: Tx) {
  keeps_words = after.proposals.all_changes(
    before.proposals,
    (_, was, now) => was is none or was?.changes == now?.changes,
  )
  tx.guard_rule("an amendment's words never change", keeps_words)
  proved require is_kept(before, tx, keeps_words)

  // The proofs about incompatible amendments rest on the targets that the Slate lists.
  lists_targets = after.proposals.all_changes(before.proposals, ((id, index), _, now) => {
    now is some(proposal)
      and after.debates.get(id) is some(debate)
      and debate.slate.amendments.get(index) is some(amendment)
      and are_altered_by(amendment.targets, proposal.changes)
      and after.lists_freed(id, amendment, proposal.changes)
  })

  tx.guard_rule("a debate knows which clauses each amendment touches", lists_targets)
  proved require is_kept(before, tx, lists_targets)
}

// Whether these are just the clauses that the changes replace or strike, or for a sub-amendment,
// the changes that it names.
pub fn are_altered_by(targets: [Int], changes: [Change]) -> Bool {
  targets.all(number => changes.any(change => change.alters(number)))
    and changes.all(change => match change {
      :replace(replacement) => targets.has(replacement.clause)
      :strike(deletion) => targets.has(deletion.clause)
      :insert(_) => true
      :reword(rewording) => targets.has(rewording.change)
      :drop(omission) => targets.has(omission.change)
    })
}

// Whether a sub-amendment lists just the clauses whose changes its revisions drop.
pub fn State.lists_freed(self, motion_id: Text, amendment: Amendment, revisions: [Change]) -> Bool {
  parent = amendment.amends else return true
  original = @proposals.get((motion_id, parent)) else return false
  every number in 1..=max_clauses {
    amendment.frees.has(number) == frees(original.changes, revisions, number)
  }
}

fn guard_motions(before: State, after: State, edit tx: Tx) {
  keeps_history = after.motions.all_changes(before.motions, (_, was, now) => {
    earlier = was else return true
    now is some(later) and extends(later.history, earlier.history)
  })

  tx.guard_rule("a motion's history only grows", keeps_history)
  proved require is_kept(before, tx, keeps_history)
}

fn extends<T: Equal>(later: [T], earlier: [T]) -> Bool {
  later.first_items(earlier.size) == earlier
}

fn guard_debates(before: State, after: State, edit tx: Tx) {
  keeps_minutes = after.debates.all_changes(before.debates, (_, was, now) => {
    earlier = was else return true
    now is some(later) and extends(later.votes, earlier.votes)
  })

  tx.guard_rule("the minutes only grow", keeps_minutes)
  proved require is_kept(before, tx, keeps_minutes)

  stays_as_filed = after.debates.all_changes(before.debates, (id, was, now) => {
    earlier = was else return true
    now is some(later)
      and after.keeps_as_filed(id, earlier.slate.amendments, later.slate.amendments)
  })

  comes_with_words = after.debates.all_changes(before.debates, (id, was, now) => {
    later = now else return true
    after.has_proposals(id, was?.slate.amendments.size else 0, later.slate.amendments.size)
  })

  tx.guard_rule(
    "an amendment comes with its words, and stays as it was filed",
    comes_with_words and stays_as_filed,
  )
  proved require is_kept(before, tx, comes_with_words)
  proved require is_kept(before, tx, stays_as_filed)

  is_chair = before.has_as_chair(tx.user_id)
  votes_in_order = after.debates.all_changes(before.debates, (id, was, now) => {
    (was?.votes.size else 0) == (now?.votes.size else 0)
      or (is_chair and before.motions.get(id)?.stage == :on_agenda)
  })

  tx.guard_rule("only the chair records a vote, on a motion that's on an agenda", votes_in_order)
  proved require is_kept(before, tx, votes_in_order)
}

// Whether each amendment is as it was, but for those that it has been ruled incompatible with.
fn State.keeps_as_filed(self, motion_id: Text, before: [Amendment], after: [Amendment]) -> Bool {
  every index, was in before {
    after.get(index) is some(now)
      and (now == was or @differs_by_rulings(motion_id, index, was, now))
  }
}

fn State.differs_by_rulings(
  self,
  motion_id: Text,
  index: Size,
  was: Amendment,
  now: Amendment,
) -> Bool {
  now == Amendment { ..was, incompatible_with: now.incompatible_with }
    and extends(now.incompatible_with, was.incompatible_with)
    and now.incompatible_with[was.incompatible_with.size..].all(
      other => @incompatibilities.has((motion_id, other, index))
    )
}

// Whether the motion's amendments with indexes in that range all have their words.
fn State.has_proposals(self, motion_id: Text, start: Size, end: Size) -> Bool {
  claim if end <= start { result }

  every index in start..end { @proposals.has((motion_id, index)) }
}

fn State.has_as_chair(self, person_id: Str) -> Bool { @people.get(person_id)?.role == :chair }

fn guard_incompatibilities(before: State, after: State, edit tx: Tx) {
  is_chair = before.has_as_chair(tx.user_id)
  chair_rules = after.incompatibilities.all_changes(
    before.incompatibilities,
    (_, was, _) => is_chair and was is none,
  )
  tx.guard_rule("only the chair rules amendments incompatible, and that is final", chair_rules)
  proved require is_kept(before, tx, chair_rules)

  rulings_bind = after.incompatibilities.all_changes(
    before.incompatibilities,
    ((id, earlier, later), _, _) => after.lists_as_incompatible(id, earlier, later),
  )
  tx.guard_rule("a debate knows which amendments were ruled incompatible", rulings_bind)
  proved require is_kept(before, tx, rulings_bind)
}

fn State.lists_as_incompatible(self, motion_id: Str, earlier: Size, later: Size) -> Bool {
  earlier < later
    and @debates.get(motion_id) is some(debate)
    and debate.slate.amendments.get(later) is some(amendment)
    and amendment.incompatible_with.has(earlier)
}

fn guard_assemblies(before: State, after: State, edit tx: Tx) {
  keeps_outcomes = after.assemblies.all_changes(before.assemblies, (_, was, now) => {
    earlier = was else return true
    now is some(later)
      and later.rules == earlier.rules
      and extends(later.outcomes, earlier.outcomes)
      and (earlier.status is :planned
        or (later.status is not :planned and later.agenda == earlier.agenda))
  })

  tx.guard_rule(
    "an assembly keeps its rules, its outcomes and, once open, its agenda",
    keeps_outcomes,
  )
  proved require is_kept(before, tx, keeps_outcomes)
}

fn guard_motions_and_debates(before: State, after: State, edit tx: Tx) {
  in_step = all_changed_motions(before, after, id => after.stage_matches_debate(id))
  tx.guard_rule("a motion is adopted or rejected by its final vote alone", in_step)
  proved require is_kept(before, tx, in_step)

  delays_voted = all_changed_motions(before, after, id => is_put_off_by_vote(before, after, id))
  tx.guard_rule("a motion is postponed or sent back just when that carries", delays_voted)
  proved require is_kept(before, tx, delays_voted)

  strands_none = all_changed_motions(before, after, id => not after.strands_amendment(id))
  tx.guard_rule("a withdrawn motion leaves no admitted amendment waiting", strands_none)
  proved require is_kept(before, tx, strands_none)
}

// Whether that holds of each motion whose own row or whose debate has changed.
inline fn all_changed_motions(before: State, after: State, holds: fn(Str) -> Bool) -> Bool {
  after.motions.all_changes(before.motions, (id, _, _) => holds(id))
    and after.debates.all_changes(before.debates, (id, _, _) => holds(id))
}

fn State.stage_matches_debate(self, motion_id: Str) -> Bool {
  motion = @motions.get(motion_id) else return false
  debate = @debates.get(motion_id) else return false
  match debate.phase {
    :open => motion.stage is not :adopted | :rejected
    :voting(_) => motion.stage is :on_agenda
    :decided(true) => motion.stage is :adopted
    :decided(false) => motion.stage is :rejected
  }
}

// Whether the change postpones or sends back the motion exactly if it records a vote to do so.
fn is_put_off_by_vote(before: State, after: State, motion_id: Str) -> Bool {
  stage = after.motions.get(motion_id)?.stage
  is_new_stage = stage != before.motions.get(motion_id)?.stage
  carried = if after.debates.get(motion_id) is some(debate)
      and debate.votes.size > (before.debates.get(motion_id)?.votes.size else 0)
      and debate.votes.last() is some(vote)
      and vote.is_carried {
    some(vote.question)
  } else {
    none
  }

  (is_new_stage and stage == :postponed) == (carried == :procedural(:postpone))
    and (is_new_stage and stage == :sent_back) == (carried == :procedural(:send_back))
}

fn State.strands_amendment(self, motion_id: Str) -> Bool {
  @motions.get(motion_id)?.stage == :withdrawn
    and @debates.get(motion_id) is some(debate)
    and debate.slate.fates.has(:admitted)
}

fn guard_motions_and_assemblies(before: State, after: State, edit tx: Tx) {
  // A motion names one assembly, so this also keeps it to one agenda.
  agendas_agree = after.assemblies.all_changes(before.assemblies, (id, was, now) => {
    after.agrees_with_motions(id, was) and after.agrees_with_motions(id, now)
  })
    and after.motions.all_changes(before.motions, (id, was, now) => {
      after.agrees_with_assembly(id, was) and after.agrees_with_assembly(id, now)
    })

  tx.guard_rule("a motion is at the stage on_agenda just while one agenda awaits it", agendas_agree)
  proved require is_kept(before, tx, agendas_agree)

  outcomes_agree = after.assemblies.all_changes(before.assemblies, (id, was, now) => {
    assembly = now else return true
    every position in (was?.outcomes.size else 0)..assembly.outcomes.size {
      after.has_in_history(id, assembly, position)
    }
  })
    and after.motions.all_changes(before.motions, (id, was, now) => {
      motion = now else return true
      every position in (was?.history.size else 0)..motion.history.size {
        after.has_as_outcome(id, motion.history[position])
      }
    })

  tx.guard_rule("an assembly's outcomes are those in its motions' histories", outcomes_agree)
  proved require is_kept(before, tx, outcomes_agree)
}

fn State.agree(self, assembly_id: Str, motion_id: Str) -> Bool {
  (@assemblies.get(assembly_id) is some(assembly) and assembly.awaits(motion_id))
    == (@motions.get(motion_id) is some(motion) and motion.scheduled_for() == assembly_id)
}

fn State.agrees_with_motions(self, assembly_id: Str, assembly: Assembly?) -> Bool {
  listing = assembly else return true
  listing.agenda.all(motion_id => @agree(assembly_id, motion_id))
}

fn State.agrees_with_assembly(self, motion_id: Str, motion: Motion?) -> Bool {
  listed = motion else return true
  assembly_id = listed.scheduled_for() else return listed.stage is not :on_agenda
  @agree(assembly_id, motion_id)
}

// Whether the outcome at this position is in its motion's history.
fn State.has_in_history(self, assembly_id: Str, assembly: Assembly, position: Int) -> Bool {
  assembly.outcomes.get(position) is some(outcome)
    and @motions.get(assembly.agenda[position]) is some(motion)
    and motion.history.any(entry => entry.step == outcome.step and entry.assembly_id == assembly_id)
}

// Whether an entry that concludes a motion is among the outcomes of the assembly that it names.
fn State.has_as_outcome(self, motion_id: Str, entry: Entry) -> Bool {
  if entry.step is not :postpone | :send_back | :adopt | :reject { return true }
  entry.assembly_id is some(assembly_id)
    and @assemblies.get(assembly_id) is some(assembly)
    and any position, outcome in assembly.outcomes {
      assembly.agenda[position] == motion_id and outcome.step == entry.step
    }
}
