import graph
import ./samples { amending, ann, plain_rules, refusal, touching }
import ./take_up { undo_during_voting, undo_outside_voting }

fn debating(amendments: [Amendment], delays: [Delay] = []) -> Debate {
  var debate = Debate()
  for amendment in amendments { debate.rule_on(debate.file(amendment), true) }

  for delay in delays {
    debate.move_procedural(ProceduralMotion { delay, mover: "Ann" })
  }

  debate
}

// This fails unless it's the next question.
fn Debate.put(edit self, question: Question, is_carried: Bool) {
  @record(Vote { question, is_carried, recorded: ann })
}

test "procedure comes first, then each group, and then the final vote" {
  amendments = [touching([1]), touching([1]), touching([2], needs: [0]), touching([3])]
  var debate = debating(amendments, [:postpone, :send_back])
  debate.close(Rules { ranking: [], first_procedural: :send_back })
  debate.put(:procedural(:send_back), false)
  debate.put(:procedural(:postpone), false)
  debate.put(:contest(0, 1), true)
  debate.put(:amendment(1), true)
  debate.put(:amendment(3), false)
  debate.put(:final_vote, true)
  expect debate.slate.fates == [:beaten(1), :adopted, :fallen(0), :rejected]
  expect debate.phase == :decided(true) and debate.next_question() is none
}

test "a postponement leaves everything else for the next assembly" {
  var debate = debating([touching([1])], [:send_back, :postpone])
  debate.close(plain_rules)
  debate.put(:procedural(:postpone), true)
  expect debate.next_question() is none

  debate.rule_on(debate.file(touching([1])), true)
  debate.close(plain_rules)
  debate.put(:procedural(:send_back), false)
  expect debate.next_question() == :contest(0, 1)
}

test "the debate closes once every amendment has a ruling, and then nothing more is moved" {
  var debate = debating([touching([1])], [:postpone])
  late = ProceduralMotion { delay: :postpone, mover: "Bo" }
  expect refusal(debate, it => it.move_procedural(late))?.code == "already_moved"
  index = debate.file(touching([2]))
  expect refusal(debate, it => it.close(plain_rules))?.code == "awaiting_ruling"
  debate.rule_on(index, false)
  expect refusal(debate, it => it.rule_on(index, true))?.code == "not_awaiting_ruling"

  debate.close(plain_rules)
  expect refusal(debate, it => { _ = it.file(touching([3])) })?.code == "debate_closed"
  expect refusal(debate, it => it.move_procedural(late))?.code == "debate_closed"
  expect refusal(debate, it => it.put(:amendment(0), true))?.code == "wrong_question"
  debate.withdraw_procedural(:postpone)
  expect debate.next_question() == :amendment(0)
}

fn Debate.move_again(edit self, delay: Delay) {
  @move_procedural(ProceduralMotion { delay, mover: "Bo" })
}

test "a procedural motion can be moved again for each withdrawal, even after a vote on the other" {
  var debate = debating([touching([1])], [:postpone, :send_back])
  debate.close(plain_rules)
  debate.withdraw_procedural(:postpone)
  debate.put(:procedural(:send_back), false)
  for _ in 0..2 {
    debate.move_again(:postpone)
    expect debate.next_question() == :procedural(:postpone)
    debate.withdraw_procedural(:postpone)
  }

  expect refusal(debate, it => it.move_again(:send_back))?.code == "debate_closed"
}

test "a withdrawal counts only since the debate last closed" {
  var debate = debating([], [:postpone, :send_back])
  is_before_close = each(false, true)
  if is_before_close { debate.withdraw_procedural(:send_back) }
  debate.close(plain_rules)
  if not is_before_close {
    debate.withdraw_procedural(:send_back)
    debate.put(:procedural(:postpone), true)
    debate.close(plain_rules)
  }

  expect refusal(debate, it => it.move_again(:send_back))?.code == "debate_closed"
}

test "an exclusion brings down what needs the amendment, and nothing else" {
  var debate = Debate()
  for amendment in [touching([1]), touching([2], needs: [0]), touching([1])] {
    _ = debate.file(amendment)
  }

  debate.rule_on(1, true)
  expect debate.slate.fates == [:filed, :admitted, :filed]
  debate.rule_on(0, false)
  expect debate.slate.fates == [:excluded, :fallen(0), :filed]
}

test "an amendment can be withdrawn until it's first put" {
  var debate = debating([touching([1]), touching([1]), touching([1]), touching([2], needs: [2])])
  debate.close(plain_rules)
  debate.put(:contest(0, 1), false)
  expect refusal(debate, it => it.withdraw(each(0, 1)))?.code == "too_late"
  debate.withdraw(2)
  expect debate.slate.fates == [:admitted, :beaten(0), :withdrawn, :fallen(2)]
  expect debate.next_question() == :amendment(0)
}

test "in a circle, an amendment that a winner assumed can't be withdrawn" {
  var debate =
    debating([touching([1]), touching([2]), touching([1], needs: [1]), touching([2], needs: [0])])
  debate.close(plain_rules)
  debate.put(:contest(1, 3), true)
  expect refusal(debate, it => it.withdraw(0))?.code == "too_late"
  expect debate.slate.fates == [:admitted, :beaten(3), :fallen(1), :admitted]
}

test "once a sub-amendment is put, its parent can't be withdrawn, but its other ones can" {
  var debate = debating([touching([1, 2]), amending(0, [1]), amending(0, [1]), amending(0, [2])])
  debate.close(plain_rules)
  expect refusal(debate, it => it.withdraw(0)) is none
  debate.put(:contest(1, 2), each(false, true))
  expect refusal(debate, it => it.withdraw(each(0, 1, 2)))?.code == "too_late"
  debate.withdraw(3)
}

fn Debate.restore_with(
  edit self,
  index: Size,
  was_admitted: List<Bool>,
  rules: Rules = plain_rules,
) {
  admissions = Admissions { was_admitted, are_closed: @phase is not :open }
  if @phase is :voting(_) {
    undo_during_voting(edit self, index, admissions, rules)
  } else {
    undo_outside_voting(edit self, index, admissions)
  }
}

// For a debate whose amendments have all been admitted.
fn Debate.restore(edit self, index: Size, rules: Rules = plain_rules) {
  @restore_with(index, List.filled(@slate.fates.size, true), rules)
}

test "an amendment that was out when the debate closed gets the place that it would have had" {
  amendments = [touching([1]), touching([2]), touching([1, 2]), touching([3]), amending(2, [1])]
  rules = Rules { ranking: [:widest_first], first_procedural: :send_back }
  var debate = debating(amendments), undisturbed = debating(amendments)
  debate.withdraw(2)
  debate.close(rules)
  undisturbed.close(rules)
  debate.withdraw(3)
  debate.restore(2, rules)
  expect debate.phase == undisturbed.phase and debate.next_question() == :amendment(4)
}

test "a sub-amendment can't be taken up once its parent has been put" {
  var debate = debating([touching([1]), touching([1]), amending(0, [1])])
  debate.close(plain_rules)
  debate.withdraw(2)
  expect refusal(debate, it => it.restore(2)) is none
  debate.put(:contest(0, 1), false)
  expect refusal(debate, it => it.restore(2))?.code == "cannot_take_up"
  debate.put(:amendment(0), true)
  expect refusal(debate, it => it.restore(2))?.code == "cannot_take_up"
}

test "an amendment that never had its ruling comes back only while the debate is open" {
  var debate = debating([touching([1])], [:postpone])
  _ = debate.file(touching([2], needs: [0]))
  withdrawn = each(0, 1)
  debate.withdraw(withdrawn)
  debate.close(plain_rules)
  if withdrawn == 1 {
    expect refusal(debate, it => it.restore_with(1, [true, false]))?.code == "cannot_take_up"
  } else {
    var voting = copy debate
    voting.restore_with(0, [true, false])
    expect voting.slate.fates == [:admitted, :lapsed]
  }

  debate.put(:procedural(:postpone), true)
  debate.restore_with(withdrawn, [true, false])
  expect debate.slate.fates == [:admitted, :filed]
}

// The rest of this file plays generated debates to their end, and judges them from the drafts and
// the shows of hands alone. It asks nothing of the code but the next question.
type Few = Int where 0 <= it <= 7

// `targets` has a bit for each of three clauses or changes. The other numbers count only if they
// name an earlier draft.
data Draft { targets: Few, needs: [Few; 2], excludes: Few, is_from_council: Bool }

fn targets_in(bits: Int) -> List<Int> {
  [1, 2, 3].filter(target => ((bits >> (target - 1)) & 1) == 1)
}

fn Draft.amendment(self, index: Size) -> Amendment {
  targets = targets_in(@targets)
  needs = @needs.filter(other => other < index).map(other => Size(other))
  excluded: List<Size> = if @excludes < index { [@excludes] } else { [] }
  Amendment { ..touching(targets, needs, excluded), is_from_council: @is_from_council }
}

// Makes a draft a sub-amendment. A parent's changes have the numbers of the clauses that they
// touch, and `drops` has a bit for each that's dropped if the draft names it.
data Revision { parent: Few, drops: Few }

type Model {
  drafts: List<Draft> = [],               // with their current targets
  revisions: Map<Int, Revision> = Map(),  // for those that are sub-amendments
  ruled: Set<(Int, Int)> = Set(),         // incompatible, with the earlier first
  standing: Set<Int> = Set(),
  adopted: Set<Int> = Set(),  // or merged
  protected: Set<Int> = Set(),
  withdrawn: List<Int> = [],
  put: Set<Int> = Set(),
  defeated: Set<Int> = Set(),
}

fn Model.parent(self, index: Int) -> Int? { @revisions.get(index)?.parent }

fn Model.has_sub(self, index: Int) -> Bool { @standing.any(other => @parent(other) == index) }

fn Model.are_declared_rivals(self, a: Int, b: Int) -> Bool {
  (earlier, later) = (min(a, b), max(a, b))
  @drafts[later].excludes == earlier or @ruled.has((earlier, later))
}

fn Model.are_rivals(self, a: Int, b: Int) -> Bool {
  a != b
    and @parent(a) == @parent(b)
    and ((@drafts[a].targets & @drafts[b].targets) != 0 or @are_declared_rivals(a, b))
}

fn Model.is_ready(self, index: Int) -> Bool {
  @drafts[index].needs.all(other => other >= index or @adopted.has(other))
}

fn Model.has_rival(self, index: Int) -> Bool { @standing.any(other => @are_rivals(index, other)) }

// Whether some question can be put without anticipating another.
fn Model.has_clear_question(self) -> Bool {
  ready = @standing.filter(index => @parent(index) is none and @is_ready(index))
  ready.any(a => not @has_rival(a) or ready.any(b => @are_rivals(a, b)))
}

// An amendment waits for what it needs, or if it has that, for its rivals.
fn Model.waits_for(self, waiter: Int, awaited: Int) -> Bool {
  graph.reachable<Int>([waiter], index => @standing.keys().filter(other => {
    if @is_ready(index) { return @are_rivals(index, other) }
    other < index and @drafts[index].needs.any(needed => needed == other)
  })).has(awaited)
}

fn Model.drop(edit self, index: Int) {
  _ = @standing.swap_remove(index)
  for other in @standing.keys() {
    is_needed = other > index and @drafts[other].needs.any(needed => needed == index)
    if is_needed or @parent(other) == index { @drop(other) }
  }
}

fn Model.may_withdraw(self, index: Int) -> Bool {
  var after = copy self
  after.drop(index)
  @standing.has(index)
    and @protected.all(other => after.standing.has(other) == @standing.has(other))
}

// Whether the amendment could be in the text together with all that it needs.
fn Model.is_adoptable(self, index: Int) -> Bool {
  together = graph.reachable<Int>(
    [index],
    each => @drafts[each].needs.filter(needed => needed < each).map(needed => Int(needed)),
  )
  not together.any(a => together.any(b => @are_rivals(a, b)))
}

// Works out afresh which amendments would be undecided if this one had never been withdrawn.
fn Model.without_withdrawal(self, index: Int) -> Model {
  var after = Model {
    ..self,
    withdrawn: @withdrawn.filter(other => other != index),
    standing: Set(),
  }

  for other, draft in @drafts {
    if after.withdrawn.has(other) or @defeated.has(other) or @adopted.has(other) { continue }
    var supports = draft.needs.filter(needed => needed < other).map(needed => Int(needed))
    if @parent(other) is some(parent) { supports.push(parent) }
    if supports.all(support => after.standing.has(support) or @adopted.has(support)) {
      after.standing.add(other)
    }
  }

  after
}

// Whether every undecided amendment could still be put, and enter the text.
fn Model.is_sound(self) -> Bool {
  @standing.all(
    index => @is_adoptable(index)
      and not @adopted.any(other => @are_rivals(index, other))
      and not (@parent(index) is some(parent) and @put.has(parent))
  )
}

fn Model.try_withdrawal(edit self, edit debate: Debate, index: Size) {
  if index >= @drafts.size { return }
  if @may_withdraw(index) {
    debate.withdraw(index)
    @drop(index)
    @withdrawn.push(index)
  } else {
    expect refusal(debate, it => it.withdraw(index))?.code == "too_late"
  }
}

// `choice` picks one of the withdrawn amendments.
fn Model.try_take_up(edit self, edit debate: Debate, choice: Few, rules: Rules) {
  if @withdrawn.is_empty() { return }
  index = @withdrawn[choice % @withdrawn.size]
  after = @without_withdrawal(index)
  if after.standing.has(index) and after.is_sound() {
    debate.restore(index, rules)
    self = after
  } else {
    expect refusal(debate, it => it.restore(index, rules))?.code == "cannot_take_up"
  }

  for other, fate in debate.slate.fates { expect fate.is_undecided() == @standing.has(other) }
}

// Before the voting, an amendment that isn't standing is withdrawn or has fallen.
fn Model.may_rule(self, earlier: Int, later: Int) -> Bool {
  if earlier == later or later >= @drafts.size { return false }
  if @parent(earlier) != @parent(later) or @are_declared_rivals(earlier, later) { return false }
  var after = copy self
  after.ruled.add((earlier, later))
  (@parent(later) is none or not @are_rivals(earlier, later))
    and @standing.all(index => after.is_adoptable(index))
}

fn Model.answer(edit self, question: Question, is_carried: Bool) {
  for index in 0..@drafts.size {
    if not question.is_about(index) { continue }
    expect not @has_sub(index)
    @put.add(index)
    parent = @parent(index) else continue
    expect @standing.has(parent) and (@is_ready(parent) or not @has_clear_question())
    @protected.add(parent)
  }

  match question {
    :contest(holder, challenger) => {
      expect @standing.has(holder) and @standing.has(challenger) and @are_rivals(holder, challenger)
      expect (@is_ready(holder) and @is_ready(challenger))
        or (not @has_clear_question()
          and @waits_for(challenger, holder)
          and @waits_for(holder, challenger))
      @drop(if is_carried { holder } else { challenger })
      @defeated.add(if is_carried { holder } else { challenger })
      @protected.add(if is_carried { challenger } else { holder })
    }
    :amendment(index) => {
      expect @standing.has(index) and @is_ready(index) and not @has_rival(index)
      expect not @adopted.any(other => @are_rivals(index, other))
      if is_carried {
        _ = @standing.swap_remove(index)
        @adopted.add(index)
        if @revisions.get(index) is some(revision) {
          @drafts[revision.parent].targets &= ~(revision.drops & @drafts[index].targets)
        }
      } else {
        @drop(index)
        @defeated.add(index)
      }
    }
    :final_vote => expect @standing.is_empty()
    :procedural(_) => panic("none was moved")
  }
}

data Turn { is_carried: Bool, withdrawn: Few? }

test "any debate ends, and no question is put before its time" (
  drafts: [Draft; 8],
  rulings: [(Few, Few); 3],
  rules: Rules,
  turns: [Turn; 9],
) {
  play(drafts, [], rulings, rules, turns)
}

test "any debate with sub-amendments ends, and no question is put before its time" (
  drafts: [Draft; 4],
  subs: [(Draft, Revision); 4],
  rulings: [(Few, Few); 3],
  rules: Rules,
  turns: [Turn; 9],
) {
  play(drafts, subs, rulings, rules, turns)
}

test "any debate with take-ups ends, and each is accepted just when it does no harm" (
  drafts: [Draft; 5],
  subs: [(Draft, Revision); 3],
  rulings: [(Few, Few); 3],
  rules: Rules,
  turns: [Turn; 9],
  withdrawn_early: [Few; 2],
  take_ups: [Few?; 9],
) {
  play(drafts, subs, rulings, rules, turns, withdrawn_early, take_ups)
}

// `withdrawn_early` go before the rulings, and `take_ups` has a choice for each turn.
fn play(
  drafts: [Draft],
  subs: [(Draft, Revision)],
  rulings: [(Few, Few)],
  rules: Rules,
  turns: [Turn],
  withdrawn_early: [Few] = [],
  take_ups: [Few?] = [],
) {
  var debate = Debate(), model = Model {}
  for draft in drafts {
    index = debate.file(draft.amendment(model.drafts.size)) catch e {
      expect e.client_code() == "contradictory_needs"
      continue
    }

    debate.rule_on(index, true)
    model.drafts.push(draft)
    model.standing.add(index)
  }

  parent_count = model.drafts.size
  for (drawn, revision) in subs {
    (index, parent) = (model.drafts.size, revision.parent % parent_count)
    excludes = if model.parent(drawn.excludes) == parent { drawn.excludes } else { 7 }
    draft = Draft { ..drawn, needs: [7, 7], excludes }
    frees = targets_in(draft.targets & revision.drops & model.drafts[parent].targets)
    debate.rule_on(debate.file(Amendment { ..draft.amendment(index), amends: parent, frees }), true)
    model.drafts.push(draft)
    model.revisions[index] = Revision { ..revision, parent }
    model.standing.add(index)
  }

  for index in withdrawn_early { model.try_withdrawal(edit debate, index) }
  for (a, b) in rulings {
    (earlier, later) = (min(a, b), max(a, b))
    if model.may_rule(earlier, later) {
      debate.rule_incompatible(earlier, later)
      model.ruled.add((earlier, later))
    } else {
      expect refusal(debate, it => it.rule_incompatible(earlier, later)) is not none
    }
  }

  debate.close(rules)
  for position, turn in turns {
    if turn.withdrawn is some(index) { model.try_withdrawal(edit debate, index) }
    if debate.phase is :voting(_) and take_ups.get(position) is some(some(choice)) {
      model.try_take_up(edit debate, choice, rules)
    }

    question = debate.next_question() else break
    model.answer(question, turn.is_carried)
    debate.put(question, turn.is_carried)
  }

  expect debate.phase is :decided(_)
  for index, fate in debate.slate.fates {
    expect (fate is :adopted) == (model.adopted.has(index) and model.parent(index) is none)
    expect (fate is :merged) == (model.adopted.has(index) and model.parent(index) is not none)
  }
}

// Files the drafts, each as a sub-amendment if it names a parent, and admits those that have a
// ruling. Returns which those are.
fn Debate.file_all(edit self, drafts: [(Draft, Few?, Bool)]) -> List<Bool> {
  var was_admitted = List<Bool>()
  for (draft, parent, has_ruling) in drafts {
    var amendment = draft.amendment(was_admitted.size)
    if parent is some(index) and index < was_admitted.size {
      amendment = amending(index, amendment.targets)
    }

    index = @file(amendment) catch _ { continue }
    if has_ruling { @rule_on(index, true) }
    was_admitted.push(has_ruling)
  }

  was_admitted
}

// Whoever files an amendment that's never admitted gains nothing by it. The same steps are taken in
// a second debate, where the chair has excluded each of those.
test "an amendment that never had a ruling has no more say in the voting than an excluded one" (
  drafts: [(Draft, Few?, Bool); 6],
  withdrawn_early: [Few; 2],
  rules: Rules,
  turns: [(Few, Bool); 6],
) {
  var debate = Debate()
  was_admitted = debate.file_all(drafts)
  var excluding = copy debate
  count = was_admitted.size
  for index in 0..count {
    if excluding.slate.fates[index] is :filed { excluding.rule_on(index, false) }
  }

  for index in withdrawn_early.map(choice => Size(choice % count)) {
    if debate.slate.fates[index].is_undecided() { debate.withdraw(index) }
    if excluding.slate.fates[index].is_undecided() { excluding.withdraw(index) }
  }

  while debate.slate.fates.find(:filed) is some(index) { debate.withdraw(index) }
  debate.close(rules)
  excluding.close(rules)

  for (choice, is_carried) in turns {
    index = Size(choice % count)
    code = refusal(debate, it => it.restore_with(index, was_admitted, rules))?.code
    expect code == refusal(excluding, it => it.restore_with(index, was_admitted, rules))?.code
    if code is none {
      debate.restore_with(index, was_admitted, rules)
      excluding.restore_with(index, was_admitted, rules)
    }

    question = debate.next_question() else break
    expect excluding.next_question() == question
    debate.put(question, is_carried)
    excluding.put(question, is_carried)
  }
}

type OneClause = Int where 1 <= it <= 3

test "amendments to single clauses are taken clause by clause, with the winner staying on" (
  clauses: [OneClause; 7],
  answers: [Bool; 7],
) {
  var debate = debating(clauses.map(clause => touching([clause])))
  debate.close(plain_rules)
  for clause in 1..=3 {
    var holder: Size? = none
    for index, touched in clauses {
      if touched != clause { continue }
      if holder is some(winner) { debate.put(:contest(winner, index), answers[index]) }
      if holder is none or answers[index] { holder = index }
    }

    if holder is some(winner) { debate.put(:amendment(winner), answers[clause]) }
  }

  expect debate.next_question() == :final_vote
}
