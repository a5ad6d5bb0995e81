// What the assembly decided about a motion: the minutes of its votes, and the adopted wording.
part proofs/results

import error
import json { Json }
import server/http { Anyone, Request }
import server/verbs { Verbs }
import /src/debate { Debate, ProceduralMotion }
import /src/slate { number_of }
import /src/state { database, State }
import /src/wording {
  Change, Clauses, amended, can_be_made, can_revise, drops_change_to, frees, frees_by_dropping,
  revised, revised_alters, revised_fit, with_changes, with_revisions,
}
import ./amendments { IncompatibilityView, view_incompatibility }
import ./floor

pub fn add_routes(edit router: http.Router<Text>) {
  router.read("GET /motions/:id/minutes", show_minutes)
  router.read("GET /motions/:id/wording", show_wording)
}

data VoteView is Json { question: Text, answer: Text, recorded_by: Text, at: Moment }

data MinutesView is Json {
  votes: List<VoteView>,
  procedural_motions: List<ProceduralMotion>,
  incompatibilities: List<IncompatibilityView>,
}

fn show_minutes(_: Anyone, request: Request, id: Str) -> MinutesView {
  database.read(request, state => {
    debate = error.found(state.debates.get(id))
    votes = debate.votes.map(vote => VoteView {
      question: floor.label(vote.question),
      answer: floor.answer(vote.question, vote.is_carried),
      recorded_by: vote.recorded.name,
      at: vote.recorded.at,
    })

    var rulings = state.incompatibilities.all().under(id).to_list()
    rulings.sort_by(((_, ruling)) => ruling.position)
    incompatibilities =
      rulings.map((((_, earlier, later), ruling)) => view_incompatibility(earlier, later, ruling))
    MinutesView { votes, procedural_motions: debate.procedural, incompatibilities }
  })
}

pub data WordingView { amendments: List<Int>, clauses: List<Text> }
pub WordingView is Json

// Returns none unless the motion has been adopted.
pub fn adopted_wording(state: State, id: Str) -> WordingView? {
  claim succeeds == (state.debates.row(id) is not none)
  claim if succeeds {
    (result is not none) == (state.debates.row(id)?.phase == :decided(true))
  }

  // It's the motion with all of the adopted amendments' current changes, and no others.
  claim if succeeds and result is some(wording) {
    state.debates.row(id) is some(debate)
      and state.texts.row(id) is some(clauses)
      and wording.amendments
        == entered_among(debate, debate.slate.fates.size).map(index => index + 1)
      and wording.clauses
        == with_changes(clauses, adopted_changes(state, id, debate, debate.slate.fates.size))
  }

  debate = error.found(state.debates.get(id))
  if debate.phase is not :decided(true) { return none }

  var numbers = List<Int>(), changes = List<Change>()
  for index, fate in debate.slate.fates {
    invariant numbers == entered_among(debate, index).map(each => each + 1)
    invariant changes == adopted_changes(state, id, debate, index)

    if fate is :adopted {
      numbers.push(number_of(index))
      revisions = state.merged_revisions(id, debate.slate, index)
      changes.extend(revised(state.proposal(id, index).changes, revisions))
    } else if fate is :merged
        and debate.slate.amendments[index].amends is some(parent)
        and debate.slate.fates[parent] is :adopted {
      numbers.push(number_of(index))
    }
  }

  WordingView { amendments: numbers, clauses: amended(state.clauses_of(id), changes) }
}

fn show_wording(_: Anyone, request: Request, id: Str) -> WordingView {
  database.read(request, state => {
    adopted_wording(state, id)
      else fail error.conflict("the motion hasn't been adopted", code: "not_adopted")
  })
}

// The indexes of the adopted amendments, among the first `count`.
spec fn adopted_among(debate: Debate, count: Int) -> [Int] {
  range_list(0, count).filter(index => debate.slate.fates.get(index) == :adopted)
}

// The same, with the sub-amendments that were merged into those.
spec fn entered_among(debate: Debate, count: Int) -> [Int] {
  range_list(0, count).filter(
    index => debate.slate.fates.get(index) == :adopted
      or (debate.slate.fates.get(index) == :merged
        and debate.slate.amendments.get(index)?.amends is some(parent)
        and debate.slate.fates.get(parent) == :adopted)
  )
}

// The amendment's changes, with its merged sub-amendments made.
spec fn current_changes(state: State, id: Text, debate: Debate, index: Int) -> [Change] {
  filed = state.words_of(id, index)
  revisions = state.revisions_among(id, debate.slate, index, debate.slate.fates.size)
  with_revisions(filed, revisions, filed.size)
}

spec fn adopted_changes(state: State, id: Text, debate: Debate, count: Int) -> [Change] {
  adopted_among(debate, count).flat_map(index => current_changes(state, id, debate, index))
}

// However the votes went, no change in the wording overwrites another, or is outside the text.
pub proof fn adopted_changes_fit(state: State, id: Text, debate: Debate, clauses: Clauses) {
  require state.is_valid(), state.debates.row(id) == debate, state.texts.row(id) == clauses
  claim can_be_made(adopted_changes(state, id, debate, debate.slate.fates.size), clauses.size)

  prove state.has_words(id)
  prove every index, fate in debate.slate.fates {
    if fate is :adopted {
      can_be_made(current_changes(state, id, debate, index), clauses.size)
    }
  } by {
    revised_fit(
      state.words_of(id, index),
      state.revisions_among(id, debate.slate, index, debate.slate.fates.size),
      clauses.size,
    )
  }

  prove every number: Int {
    adopted_changes(state, id, debate, debate.slate.fates.size)
        .count(change => change.alters(number))
      <= 1
  } by {
    alter_once(state, id, debate, debate.slate.fates.size, number)
  }
}

// Nor does one merged sub-amendment overwrite another, or name a change that its parent lacks.
pub proof fn merged_revisions_fit(state: State, id: Text, debate: Debate, parent: Size) {
  require state.is_valid(), state.debates.row(id) == debate
  claim can_revise(
    state.revisions_among(id, debate.slate, parent, debate.slate.fates.size),
    state.words_of(id, parent).size,
  )

  prove state.has_words(id)
  prove every number: Int {
    state.revisions_among(id, debate.slate, parent, debate.slate.fates.size)
        .count(revision => revision.alters(number))
      <= 1
  } by {
    revise_once(state, id, debate, parent, debate.slate.fates.size, number)
  }
}

// The clauses that contests go by are just those that an amendment's current changes alter.
pub proof fn contests_go_by_current_changes(
  state: State,
  id: Text,
  debate: Debate,
  index: Size,
  number: Int,
) {
  require state.has_words(id), state.debates.row(id) == debate
  require index < debate.slate.fates.size, debate.slate.amendments[index].amends is none
  claim current_changes(state, id, debate, index).count(change => change.alters(number))
    == if debate.slate.still_targets(index, number) { 1 } else { 0 }

  filed = state.words_of(id, index)
  revisions = state.revisions_among(id, debate.slate, index, debate.slate.fates.size)
  prove filed.count(change => change.alters(number))
    == if debate.slate.amendments[index].targets.has(number) { 1 } else { 0 }
  revised_alters(filed, revisions, filed.size, number)
  if debate.slate.amendments[index].targets.has(number) {
    freed_by_merged(state, id, debate, index, debate.slate.fates.size, number)
  }
}

// Two amendments that the chair has ruled incompatible are never both in the wording.
pub proof fn ruled_pair_is_never_adopted(state: State, id: Text, earlier: Size, later: Size) {
  require state.is_valid(), state.incompatibilities.row((id, earlier, later)) is not none
  claim if state.debates.row(id) is some(debate) {
    entered = entered_among(debate, debate.slate.fates.size)
    not (entered.has(earlier) and entered.has(later))
  }
}
