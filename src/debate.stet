// The assembly's business on one motion: the amendments and procedural motions that are moved, the
// shows of hands on them, and the final vote.
import error
import json { Json }
import server/store
import ./order { Delay, Rules, is_grouping, is_ranked, running_order }
import ./person { Signature }
import ./question { Question, is_next, may_be_put, next_on_substance, puts_only_settled }
import ./slate {
  Admissions, Amendment, Fate, Slate, has_added, has_set_apart, is_final, is_same_or_fallen,
  only_brings_back, only_brings_down, rests_on,
}

pub data ProceduralMotion { delay: Delay, mover: Text }
pub ProceduralMotion is Json { delay as "kind" }

// In a contest, `is_carried` means that the challenger won.
pub data Vote { question: Question, is_carried: Bool, recorded: Signature }

// The order of voting, which is fixed when the debate closes, except to let in an amendment that's
// taken up. The groups of sub-amendments are among the others.
pub data Schedule { first_procedural: Delay, groups: List<List<Size>> }

// Gives a place to each admitted amendment that has none, as if it had been in at the close.
fn Schedule.extended(self, slate: Slate, rules: Rules) -> Schedule {
  proved require every group in @groups, index in group { index < slate.fates.size }
  claim result.extends(self, slate, rules) and result.covers(slate.fates)

  order = @groups.flat_map(group => group)
  if every index, fate in slate.fates { fate is not :admitted or order.has(index) } { return self }
  Schedule { ..self, groups: running_order(slate, rules, kept: order) }
}

// It's the same if the earlier one had every admitted amendment. Otherwise it groups and ranks all
// of those, together with all that the earlier one had.
pub spec fn Schedule.extends(self, earlier: Schedule, slate: Slate, rules: Rules) -> Bool {
  order = earlier.groups.flat_map(group => group)
  if every index in 0..slate.fates.size { not slate.is_admitted(index) or order.has(index) } {
    return self == earlier
  }

  @first_procedural == earlier.first_procedural
    and is_grouping(slate, order, @groups)
    and every group in @groups { is_ranked(slate, rules.ranking, group) }
}

// Whether the groups have every admitted amendment, and only amendments that exist.
spec fn Schedule.covers(self, fates: [Fate]) -> Bool {
  (every group in @groups, index in group { index < fates.size }) and every index in 0..fates.size {
    if fates[index] is :admitted {
      any group in @groups {
        any member in group { member == index }
      }
    }
  }
}

pub type Phase = open | voting(Schedule) | decided(is_adopted: Bool)

pub type Debate {
  pub readonly slate: Slate,
  pub readonly procedural: List<ProceduralMotion> = [],  // those that are still to be decided
  pub readonly votes: List<Vote> = [],
  pub readonly phase: Phase = :open,

  // The kinds that were withdrawn since the debate last closed, and haven't been moved again.
  pub readonly withdrawn_delays: List<Delay> = [],
}
  claim @phase is :open or not @slate.fates.has(:filed)

  // One motion of each kind can be pending.
  claim @procedural.size <= 2
  claim if @procedural.size == 2 { @procedural[0].delay != @procedural[1].delay }

  // The substance waits until the debate is closed and every procedural motion is decided.
  claim if @phase is :open or not @procedural.is_empty() {
    @votes.all(vote => vote.question is :procedural(_))
  }
  // allow(slow-guard): there is at most one vote for each amendment, and a few for each sitting.
  claim every later in 0..@votes.size, earlier in 0..later {
    if @votes[later].question is :procedural(_) { @votes[earlier].question is :procedural(_) }
  }

  // Only a show of hands that's in the minutes adopts, merges or defeats an amendment.
  // allow(slow-guard): as above.
  claim every index, fate in @slate.fates {
    if fate is :adopted | :merged | :rejected | :beaten(_) {
      @votes.any(vote => vote.gives(index, fate))
    }
  }

  // No amendment is passed over. Once it's admitted, only a withdrawal spares it a vote or a fall.
  claim if @phase is :decided(_) { @slate.fates.all(fate => not fate.is_undecided()) }
  claim every method except [withdraw] {
    every index, fate in old @slate.fates {
      if fate is :admitted {
        @slate.fates.get(index) is some(now)
          and now is not :filed | :excluded | :withdrawn | :lapsed
      }
    }
  }

  // Nor is it left out of the order of voting, which only a take-up changes once the debate closes.
  // allow(slow-guard): as above.
  claim if @phase is :voting(schedule) { schedule.covers(@slate.fates) }
  claim every method except [take_up_during_voting] {
    if old @phase is :voting(_) and @phase is :voting(_) { @phase == old @phase }
  }

  // No amendment is put while one of its sub-amendments is undecided, so none falls after that.
  // allow(slow-guard): as above.
  claim every index, amendment in @slate.amendments {
    if amendment.amends is some(parent) and @slate.fates[index] is :filed | :admitted | :fallen(_) {
      not @votes.any(vote => vote.question.is_about(parent))
    }
  }

  // So an amendment stays as it stood when it was first put.
  claim every method {
    every index, amendment in @slate.amendments {
      if amendment.amends is some(parent) and (old self).has_put(parent) {
        (old @slate.fates).get(index) == @slate.fates[index]
      }
    }
  }

  // No procedural motion is passed over.
  claim every method except [record, withdraw_procedural] {
    every motion in old @procedural { @procedural.has(motion) }
  }

  // Only a withdrawal lets one be moved after the close.
  claim every method except [move_procedural, withdraw_procedural, close] {
    @withdrawn_delays == old @withdrawn_delays
  }

  // The winner of a contest is never withdrawn.
  // allow(slow-guard): as above.
  claim every vote in @votes {
    if vote.question is :contest(holder, challenger) {
      @slate.fates.get(if vote.is_carried { challenger } else { holder }) is some(fate)
        and fate is not :filed | :excluded | :withdrawn
    }
  }

  // Nor does it go out, unless by a show of hands. Nor does a parent whose sub-amendment was put.
  claim every method except [record] {
    every index, fate in old @slate.fates {
      if (old self).is_protected(index) and fate is not :withdrawn | :fallen(_) {
        @slate.fates.get(index) == fate
      }
    }
  }

  // The minutes only grow, and what a show of hands or the chair has decided stays so.
  claim every method { follows(old self, self) }

  // Only a take-up brings back an amendment that was withdrawn, or has fallen.
  claim every method except [take_up_while_open, take_up_during_voting] {
    every index, fate in old @slate.fates {
      if fate is :withdrawn | :fallen(_) { @slate.fates.get(index) == fate }
    }
  }

pub Debate is store.Row

spec fn follows(before: Debate, after: Debate) -> Bool {
  before.votes.size <= after.votes.size
    and after.votes[..before.votes.size] == before.votes
    and (before.phase is not :decided(_) or after.phase == before.phase)
    and every index, fate in before.slate.fates {
      not is_final(fate) or after.slate.fates.get(index) == fate
    }
}

spec fn changes_only_slate(before: Debate, after: Debate) -> Bool {
  after.procedural == before.procedural
    and after.votes == before.votes
    and after.phase == before.phase
}

spec fn changes_only_procedural(before: Debate, after: Debate) -> Bool {
  after.slate == before.slate and after.votes == before.votes and after.phase == before.phase
}

spec fn Debate.is_pending(self, delay: Delay) -> Bool {
  any motion in @procedural { motion.delay == delay }
}

// Whether the amendment has been put to a vote.
spec fn Debate.has_put(self, index: Int) -> Bool {
  any vote in @votes {
    (vote.question is :contest(holder, challenger) and (holder == index or challenger == index))
      or (vote.question is :amendment(put) and put == index)
  }
}

// Whether the citizens have preferred the amendment to a rival.
spec fn Debate.has_won(self, index: Int) -> Bool {
  any vote in @votes {
    vote.question is :contest(holder, challenger)
      and index == if vote.is_carried { challenger } else { holder }
  }
}

// Whether the amendment has won a contest, or one of its sub-amendments has been put.
spec fn Debate.is_protected(self, index: Int) -> Bool {
  @has_won(index) or any sub, amendment in @slate.amendments {
    amendment.amends is some(parent) and parent == index and @has_put(sub)
  }
}

// Whether an undecided amendment that's protected rests on this one.
spec fn Debate.holds_up_protected(self, index: Int) -> Bool {
  any other, fate in @slate.fates {
    fate is :filed | :admitted
      and @is_protected(other)
      and rests_on(@slate.amendments, other, index)
  }
}

// Returns none unless it was a contest.
fn Vote.winner(self) -> Size? {
  :contest(holder, challenger) = @question else return none
  if @is_carried { challenger } else { holder }
}

// Whether this show of hands gave the amendment that fate.
fn Vote.gives(self, index: Int, fate: Fate) -> Bool {
  match @question {
    :contest(holder, challenger) if @is_carried => index == holder and fate == :beaten(challenger)
    :contest(holder, challenger) => index == challenger and fate == :beaten(holder)
    :amendment(put) => index == put
      and if @is_carried { fate is :adopted | :merged } else { fate is :rejected }
    :procedural(_) | :final_vote => false
  }
}

pub fn Debate.new() -> Debate { Debate { slate: Slate() } }

fn Debate.check_open(self) {
  if @phase is not :open {
    fail error.conflict("the debate is closed", code: "debate_closed")
  }
}

// Returns the amendment's index.
pub fn Debate.file(edit self, amendment: Amendment) -> Size {
  claim succeeds == (old @phase is :open and (old @slate).can_take(amendment))
  claim if fails { identical(self, old self) } else { changes_only_slate(old self, self) }
  claim if succeeds {
    has_added(old @slate, @slate, amendment) and result == old @slate.amendments.size
  }

  @check_open()
  @slate.file(amendment)
}

pub fn Debate.rule_on(edit self, index: Size, is_admitted: Bool) {
  require index < @slate.fates.size
  claim succeeds == (old @slate.fates[index] is :filed)
  claim if fails { identical(self, old self) } else { changes_only_slate(old self, self) }
  claim if succeeds and is_admitted {
    @slate.fates == (old @slate.fates).with_item_at(index, :admitted)
      and @slate.amendments == old @slate.amendments
  }

  claim if succeeds and not is_admitted {
    only_brings_down(old @slate, @slate, index) and @slate.fates[index] is :excluded
  }

  if @slate.fates[index] is not :filed {
    fail error.conflict("the amendment isn't waiting for a ruling", code: "not_awaiting_ruling")
  }

  if is_admitted { @slate.admit(index) } else { @slate.lose(index, :excluded) }
}

// The groups are fixed when the debate closes, so this can't be done after that.
pub fn Debate.rule_incompatible(edit self, earlier: Size, later: Size) {
  claim succeeds == (old @phase is :open and (old @slate).can_set_apart(earlier, later))
  claim if fails { identical(self, old self) } else { changes_only_slate(old self, self) }
  claim if succeeds { has_set_apart(old @slate, @slate, earlier, later) }

  @check_open()
  @slate.rule_incompatible(earlier, later)
}

// An amendment that has won a contest has to stay, or its mover could knock out rivals and leave.
// So does one whose sub-amendment has been put, and all that either needs, for as long as it's
// undecided.
pub fn Debate.withdraw(edit self, index: Size) {
  require index < @slate.fates.size
  claim succeeds
    == (old @slate.fates[index] is :filed | :admitted
      and not (old self).has_put(index)
      and not (old self).holds_up_protected(index))
  claim if fails { identical(self, old self) } else { changes_only_slate(old self, self) }
  claim if succeeds {
    only_brings_down(old @slate, @slate, index) and @slate.fates[index] is :withdrawn
  }

  if not @slate.fates[index].is_undecided() or @votes.any(vote => vote.question.is_about(index)) {
    fail error.conflict("the amendment is out, or has been put to a vote", code: "too_late")
  }

  resting = @slate.resting_on(index)
  if @votes.any(
    vote => vote.winner() is some(winner)
      and resting[winner]
      and @slate.fates[winner].is_undecided()
  ) {
    fail error.conflict("the winner of a contest needs the amendment", code: "too_late")
  }

  if any sub, amendment in @slate.amendments {
    amendment.amends is some(parent)
      and resting[parent]
      and @slate.fates[parent].is_undecided()
      and @votes.any(vote => vote.question.is_about(sub))
  } {
    fail error.conflict(
      "a sub-amendment of the amendment, or of one that needs it, has been put to a vote",
      code: "too_late",
    )
  }

  @slate.lose(index, :withdrawn)
}

// These two undo a withdrawal, once src/take_up.stet has found that the business allows it.
pub fn Debate.take_up_while_open(edit self, index: Size, admissions: Admissions) {
  proved require @phase is :open and @agrees_with(admissions) and @can_take_up(index, admissions)
  claim only_brings_back(old @slate, @slate, index, admissions)
  claim changes_only_slate(old self, self)

  @slate.take_up(index, admissions)
}

// `rules` are those of the assembly that's voting.
pub fn Debate.take_up_during_voting(edit self, index: Size, admissions: Admissions, rules: Rules) {
  proved require @phase is :voting(_)
  proved require @agrees_with(admissions) and @can_take_up(index, admissions)
  claim only_brings_back(old @slate, @slate, index, admissions)
  claim @procedural == old @procedural and @votes == old @votes
  claim old @phase is :voting(earlier)
    and @phase is :voting(schedule)
    and schedule.extends(earlier, @slate, rules)

  :voting(earlier) = @phase else panic("the voting has begun")
  @slate.take_up(index, admissions)
  @phase = :voting(earlier.extended(@slate, rules))
}

// There's one for each amendment, and the chair rules on those only while the debate is open.
pub fn Debate.agrees_with(self, admissions: Admissions) -> Bool {
  admissions.was_admitted.size == @slate.fates.size
    and admissions.are_closed == (@phase is not :open)
}

// The slate allows it, and none that would come back is too late for its parent.
pub spec fn Debate.can_take_up(self, index: Size, admissions: Admissions) -> Bool {
  @phase is not :decided(_)
    and @slate.can_take_up(index, admissions)
    and every other, amendment in @slate.amendments {
      if @slate.returns_with(index, admissions, other) {
        not (amendment.amends is some(parent) and @has_put(parent))
      }
    }
}

pub fn Debate.move_procedural(edit self, motion: ProceduralMotion) {
  claim succeeds == (old self).can_move(motion.delay)
  claim if fails { identical(self, old self) } else { changes_only_procedural(old self, self) }
  claim if succeeds { @procedural == old @procedural + [motion] }
  claim if succeeds {
    @withdrawn_delays == (old @withdrawn_delays).filter(delay => delay != motion.delay)
  }

  may_move_again =
    @withdrawn_delays.has(motion.delay) and @votes.all(vote => vote.question is :procedural(_))
  if not may_move_again { @check_open() }
  if @procedural.any(other => other.delay == motion.delay) {
    fail error.conflict("that has already been moved", code: "already_moved")
  }

  @procedural.push(motion)
  @withdrawn_delays.retain(delay => delay != motion.delay)
}

// It isn't pending, and either the debate is open, or it was withdrawn since the close and there
// has been no show of hands on the substance.
spec fn Debate.can_move(self, delay: Delay) -> Bool {
  has_reached_substance = any vote in @votes {
    vote.question is :contest(_, _) | :amendment(_) | :final_vote
  }

  not @is_pending(delay)
    and (@phase is :open or (@withdrawn_delays.has(delay) and not has_reached_substance))
}

pub fn Debate.withdraw_procedural(edit self, delay: Delay) {
  claim succeeds == (old self).is_pending(delay)
  claim if fails { identical(self, old self) } else { changes_only_procedural(old self, self) }
  claim @procedural == (old @procedural).filter(motion => motion.delay != delay)
  claim if succeeds { @withdrawn_delays == old @withdrawn_delays + [delay] }

  @procedural.remove(error.found(@procedural.find_where(motion => motion.delay == delay)))
  @withdrawn_delays.push(delay)
}

// A mover alone can't keep a procedural motion from its vote either. Straight after any withdrawal
// someone else can move it, and it's then pending. This is here for its claim, and nothing calls
// it.
pub fn withdrawn_procedural_can_be_moved(before: Debate, motion: ProceduralMotion) -> Bool {
  claim succeeds and result

  var debate = copy before
  debate.withdraw_procedural(motion.delay) catch _ { return true }
  debate.move_procedural(motion)
  debate.procedural.has(motion)
}

// Whether the voting is about to go by these rules.
pub spec fn Debate.is_scheduled_by(self, rules: Rules) -> Bool {
  @phase is :voting(schedule)
    and schedule.first_procedural == rules.first_procedural
    and is_grouping(@slate, [], schedule.groups)
    and every group in schedule.groups { is_ranked(@slate, rules.ranking, group) }
}

// Begins the voting. No amendment can be filed after this, and a procedural motion can be moved
// only in place of one that has been withdrawn since.
pub fn Debate.close(edit self, rules: Rules) {
  claim succeeds == (old @phase is :open and not (old @slate.fates).has(:filed))
  claim if fails { identical(self, old self) } else { @is_scheduled_by(rules) }
  claim @slate == old @slate and @procedural == old @procedural and @votes == old @votes
  claim if succeeds { @withdrawn_delays.is_empty() }

  @check_open()
  if @slate.fates.has(:filed) {
    fail error.conflict("an amendment is waiting for a ruling", code: "awaiting_ruling")
  }

  groups = running_order(@slate, rules)
  @phase = :voting(Schedule { first_procedural: rules.first_procedural, groups })
  @withdrawn_delays.clear()
}

pub fn Debate.next_question(self) -> Question? {
  claim (result is not none) == (@phase is :voting(_))
  claim never panics
  claim terminates

  // Procedure comes first, beginning with the kind that the assembly puts first.
  claim if result is some(:procedural(delay)) { @is_pending(delay) }
  claim if @phase is :voting(schedule) and not @procedural.is_empty() {
    result is some(:procedural(delay))
      and (delay == schedule.first_procedural or not @is_pending(schedule.first_procedural))
  }

  claim if @phase is :voting(schedule) and @procedural.is_empty() and result is some(question) {
    may_be_put(@slate, question)
      and puts_only_settled(@slate, question)
      and is_next(@slate, schedule.groups.flat_map(group => group), question)
  }

  :voting(schedule) = @phase else return none
  preferred = @procedural.first_where(motion => motion.delay == schedule.first_procedural)
  if (preferred else @procedural.first()) is some(motion) { return :procedural(motion.delay) }

  next_on_substance(@slate, schedule.groups.flat_map(group => group))
}

// Records a show of hands. If a procedural motion carries, the debate is open again, with all that
// is still undecided, for the motion's next assembly.
pub fn Debate.record(edit self, vote: Vote) {
  claim succeeds == ((old self).next_question() == vote.question)
  claim if fails { identical(self, old self) } else { @votes == old @votes + [vote] }

  // It decides what was asked, and otherwise only makes amendments fall.
  claim if succeeds {
    every index, before in old @slate.fates {
      vote.gives(index, @slate.fates[index]) or is_same_or_fallen(before, @slate.fates[index])
    }
  }

  claim if succeeds and vote.question is :contest(_, _) | :amendment(_) {
    any index, fate in @slate.fates { vote.gives(index, fate) }
  }

  claim every motion in old @procedural {
    @procedural.has(motion) or vote.question == :procedural(motion.delay)
  }

  claim if succeeds and vote.question is :procedural(_) { (@phase is :open) == vote.is_carried }
  claim if succeeds and vote.question is :procedural(delay) { not @is_pending(delay) }
  claim if succeeds and vote.question is :contest(_, _) | :amendment(_) { @phase is :voting(_) }
  claim if succeeds and vote.question is :final_vote { @phase == :decided(vote.is_carried) }
  claim if succeeds and @phase is :decided(_) { vote.question is :final_vote }

  // The voting comes to an end.
  claim if succeeds and @phase is :voting(_) { @open_matters() < (old self).open_matters() }

  if @next_question() != vote.question {
    fail error.conflict("that isn't the question before the assembly", code: "wrong_question")
  }

  match vote.question {
    :procedural(delay) => {
      @procedural.retain(motion => motion.delay != delay)
      if vote.is_carried { @phase = :open }
    }
    :contest(holder, challenger) if vote.is_carried => @slate.lose(holder, :beaten(challenger))
    :contest(holder, challenger) => @slate.lose(challenger, :beaten(holder))
    :amendment(index) if vote.is_carried => @slate.adopt(index)
    :amendment(index) => @slate.lose(index, :rejected)
    :final_vote => @phase = :decided(vote.is_carried)
  }

  @votes.push(vote)
}

spec fn Debate.open_matters(self) -> Int {
  @procedural.size + @slate.fates.count(fate => fate.is_undecided())
}
