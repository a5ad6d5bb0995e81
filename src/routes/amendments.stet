// The routes for filing amendments, ruling on them, withdrawing them and taking them up again.
import error
import json { Json }
import server/http { Anyone, Created, Reply, Request, Response, SignedIn }
import server/verbs { Verbs }
import /src/access
import /src/debate { Debate }
import /src/incompatibility { Incompatibility }
import /src/motion { Reason, Title }
import /src/proposal { Proposal, Ruling, TakeUp }
import /src/slate { Amendment, max_amendments, no_such_amendment, number_of }
import /src/room
import /src/state { are_altered_by, database, State }
import /src/take_up
import /src/wording {
  Change, Changes, check_changes, check_revisions, freed_clauses, revised, targets_of,
}
import ./paging { Wanted }

const max_incompatibilities = 200

pub fn add_routes(edit router: http.Router<Text>) {
  router.read("GET /motions/:id/amendments", list)
  router.write("POST /motions/:id/amendments", file)
  router.write("POST /motions/:id/amendments/:number/ruling", rule_on)
  router.write("POST /motions/:id/amendments/:number/withdrawal", withdraw)
  router.write("POST /motions/:id/amendments/:number/take-up", record_take_up)
  router.write("POST /motions/:id/incompatibilities", rule_incompatible)
}

type Number = Int where 1 <= it <= max_amendments
type Numbers = List<Number> where it.size <= max_amendments

fn index_of(number: Number) -> Size { number - 1 }

pub data AmendmentView {
  number: Int,
  mover: Text,
  from_council: Bool,
  amends: Int?,
  changes: Changes,
  current_changes: List<Change>?,  // once a sub-amendment has been merged into it
  needs: List<Int>,
  incompatible_with: List<Int>,
  status: Text,
  beaten_by: Int?,
  fell_with: Int?,
  ruled_by: Text?,
  reason: Text?,
  withdrawn_by: Text?,
  withdrawn_at: Moment?,
  taken_up_by: Text?,
  taken_up_at: Moment?,
}

pub AmendmentView is Json

pub fn view(state: State, id: Str, debate: Debate, index: Size) -> AmendmentView {
  proposal = state.proposal(id, index)
  (amendment, fate) = (debate.slate.amendments[index], debate.slate.fates[index])
  revisions = state.merged_revisions(id, debate.slate, index)
  AmendmentView {
    number: number_of(index),
    mover: proposal.mover,
    from_council: amendment.is_from_council,
    amends: amendment.amends.map(number_of),
    changes: proposal.changes,
    current_changes: if revisions.is_empty() { none } else { revised(proposal.changes, revisions) },
    needs: amendment.needs.map(number_of),
    incompatible_with: amendment.incompatible_with.map(number_of),
    status: fate.label(),
    beaten_by: if fate is :beaten(winner) { number_of(winner) } else { none },
    fell_with: if fate is :fallen(support) { number_of(support) } else { none },
    ruled_by: proposal.ruling?.by.name,
    reason: proposal.ruling?.reason,
    withdrawn_by: proposal.withdrawn?.name,
    withdrawn_at: proposal.withdrawn?.at,
    taken_up_by: proposal.taken_up?.mover,
    taken_up_at: proposal.taken_up?.recorded.at,
  }
}

data AmendmentPage is Json { amendments: List<AmendmentView>, next: Text? }

fn list(_: Anyone, request: Request, id: Str, wanted: Wanted) -> AmendmentPage {
  database.read(request, state => {
    debate = error.found(state.debates.get(id))
    rows = state.proposals.all().under(id)
    page = rows.page(wanted.from, wanted.limit, ((_, index), _) => view(state, id, debate, index))
    AmendmentPage { amendments: page.items, next: page.next }
  })
}

fn amendable_debate(state: State, id: Str) -> Debate {
  stage = error.found(state.motions.get(id)).stage
  if not stage.is_past_review() {
    fail error.conflict("a motion can't be amended while its stage is {stage}", code: "wrong_stage")
  }

  state.debate_on(id)
}

fn find(debate: Debate, number: Number) -> Size {
  if number > debate.slate.amendments.size { fail error.not_found() }
  index_of(number)
}

data NewAmendment is Json {
  mover: Title,
  amends: Number? = none,
  changes: Changes,
  needs: Numbers = [],
  incompatible_with: Numbers = [],
}

// Fails unless the changes fit the motion's text, or for a sub-amendment, its parent's changes.
fn describe(state: State, id: Str, new: NewAmendment, is_from_council: Bool) -> Amendment {
  claim if succeeds { are_altered_by(result.targets, new.changes) }
  claim if succeeds { state.lists_freed(id, result, new.changes) }

  amends = new.amends.map(index_of)
  var frees = List<Int>()
  if amends is some(parent) {
    original = state.proposals.get((id, parent)) else fail no_such_amendment()
    check_revisions(original.changes, new.changes)
    frees = freed_clauses(original.changes, new.changes)
  } else {
    check_changes(state.clauses_of(id), new.changes)
  }

  Amendment {
    targets: targets_of(new.changes),
    place: new.changes.map(change => change.place()).min() else panic("there is a change"),
    change_count: new.changes.size,
    is_from_council,
    needs: new.needs.map(index_of),
    incompatible_with: new.incompatible_with.map(index_of),
    amends,
    frees,
  }
}

fn file(caller: SignedIn<Text>, request: Request, id: Str, new: NewAmendment) -> Response {
  room.write(request, caller, (state, tx) => {
    filed = access.sign(state, tx, :file_amendment)
    var debate = amendable_debate(state, id)
    index = debate.file(describe(state, id, new, access.speaks_for_council(state, tx)))
    state.proposals.insert((id, index), Proposal { mover: new.mover, changes: new.changes, filed })
    state.debates.put(id, debate)
    Created(view(state, id, debate, index)).respond()
  })
}

data NewRuling is Json { admissible: Bool, reason: Reason? }

fn rule_on(
  caller: SignedIn<Text>,
  request: Request,
  id: Str,
  number: Number,
  new: NewRuling,
) -> Response {
  room.write(request, caller, (state, tx) => {
    by = access.sign(state, tx, :preside)
    error.check(new.admissible or new.reason is not none, "an exclusion needs a reason")
    var debate = amendable_debate(state, id)
    index = find(debate, number)
    debate.rule_on(index, new.admissible)

    ruling = Ruling { by, reason: new.reason }
    state.proposals.put((id, index), Proposal { ..state.proposal(id, index), ruling })
    state.debates.put(id, debate)
    http.json_of(200, view(state, id, debate, index))
  })
}

fn withdraw(caller: SignedIn<Text>, request: Request, id: Str, number: Number) -> Response {
  room.write(request, caller, (state, tx) => {
    withdrawn = access.sign(state, tx, :keep_minutes)
    var debate = amendable_debate(state, id)
    index = find(debate, number)
    debate.withdraw(index)

    state.proposals.put((id, index), Proposal { ..state.proposal(id, index), withdrawn })
    state.debates.put(id, debate)
    http.json_of(200, view(state, id, debate, index))
  })
}

data NewTakeUp is Json { mover: Title }

fn record_take_up(
  caller: SignedIn<Text>,
  request: Request,
  id: Str,
  number: Number,
  new: NewTakeUp,
) -> Response {
  room.write(request, caller, (state, tx) => {
    taken_up = TakeUp { mover: new.mover, recorded: access.sign(state, tx, :keep_minutes) }
    index = find(state.debates.get(id) else fail error.not_found(), number)
    take_up.record(edit state, id, index, taken_up)
    http.json_of(200, view(state, id, state.debate_on(id), index))
  })
}

pub data IncompatibilityView { amendments: [Int; 2], reason: Text, ruled_by: Text, at: Moment }
pub IncompatibilityView is Json

pub fn view_incompatibility(
  earlier: Size,
  later: Size,
  ruling: Incompatibility,
) -> IncompatibilityView {
  IncompatibilityView {
    amendments: [number_of(earlier), number_of(later)],
    reason: ruling.reason,
    ruled_by: ruling.by.name,
    at: ruling.by.at,
  }
}

data NewIncompatibility is Json { amendments: [Number; 2], reason: Reason }

fn rule_incompatible(
  caller: SignedIn<Text>,
  request: Request,
  id: Str,
  new: NewIncompatibility,
) -> Response {
  room.write(request, caller, (state, tx) => {
    by = access.sign(state, tx, :preside)
    var debate = amendable_debate(state, id)
    [a, b] = new.amendments
    (earlier, later) = (index_of(min(a, b)), index_of(max(a, b)))
    debate.rule_incompatible(earlier, later)

    position = state.incompatibilities.count_under(id)
    if position >= max_incompatibilities {
      fail error.conflict(
        "a motion may have {max_incompatibilities} such rulings",
        code: "too_many",
      )
    }

    ruling = Incompatibility { position, reason: new.reason, by }
    state.incompatibilities.insert((id, earlier, later), ruling)
    state.debates.put(id, debate)
    Created(view_incompatibility(earlier, later, ruling)).respond()
  })
}
