// These tests break each rule in `State.rules` on purpose. The routes never do, so nothing else
// would notice if a rule were weakened or removed.
import error
import ./assembly { Agenda, Outcome }
import ./debate { ProceduralMotion, Vote }
import ./motion { Step }
import ./samples { amending, ann, plain_rules, touching }
import ./wording { Changes, Deletion, Insertion, Omission, Replacement }

fn striking(clause: Int) -> Proposal {
  Proposal { mover: "Ann", changes: [Change.strike(Deletion { clause })], filed: ann }
}

fn State.take_step(edit self, step: Step, id: Str = "m", assembly_id: Text? = "may") {
  _ = @motions.update(id, motion => motion.record(Entry { step, by: ann, assembly_id }))
}

fn State.plan(edit self, id: Str, agenda: Agenda) {
  var assembly = Assembly("Landsgemeinde", plain_rules)
  assembly.set_agenda(agenda)
  @assemblies.put(id, assembly)
}

fn State.conclude(edit self, outcome: Outcome) {
  _ = @assemblies.update("may", assembly => assembly.conclude_motion(outcome))
}

fn State.carry_next_question(edit self) {
  _ = @debates.update("m", debate => {
    question = debate.next_question() else panic("the debate is closed")
    debate.record(Vote { question, is_carried: true, recorded: ann })
  })
}

// The assembly "may" is voting on motion "m", which has two amendments, and has adopted the first.
// Motion "next" follows on its agenda, "free" is ready for one, and "new" hasn't been reviewed.
fn midway() -> State {
  var state = State {}, debate = Debate()
  state.people.put("chair", Person { name: "chair", role: :chair })
  state.people.put("clerk", Person { name: "clerk", role: :clerk })
  for id in ["m", "next", "free", "new"] {
    state.motions.put(id, Motion("Sundays", ann))
    state.debates.put(id, Debate())
    state.texts.put(id, ["one", "two"])
    if id == "new" { continue }
    for step in [Step.admit, :recommend_acceptance] { state.take_step(step, id, none) }
    if id != "free" { state.take_step(:schedule, id) }
  }

  state.plan("may", ["m", "next"])
  _ = state.assemblies.update("may", assembly => assembly.open())

  for clause in 1..=2 {
    index = debate.file(touching([clause]))
    debate.rule_on(index, true)
    state.proposals.put(("m", index), striking(clause))
  }

  debate.close(plain_rules)
  state.debates.put("m", debate)
  state.carry_next_question()
  state
}

// Returns the name of the rule that the edit breaks, or "".
fn broken(user_id: Str, make_edit: fn(edit State) fails error.Error) -> Text {
  broken_from(midway(), user_id, make_edit)
}

fn broken_from(before: State, user_id: Str, make_edit: fn(edit State) fails error.Error) -> Text {
  var after = copy before, tx = saved_state.fake_tx(user_id, Moment.epoch())
  make_edit(edit after)
  saved_state.run_rules(before, after, edit tx)
  tx.broken_rule.map(rule => "{rule}") else ""
}

test "nobody but the registrar changes the roll" {
  expect broken("chair", state => state.people.remove("clerk")).contains("registrar")
}

test "what has been filed stays as it was" {
  expect broken("clerk", state => state.texts.put("m", ["other"])).contains("text never changes")
  expect broken("clerk", state => state.proposals.put(("m", 0), striking(2)))
    .contains("words never")
  expect broken("clerk", state => state.proposals.put(("m", 2), striking(2)))
    .contains("which clauses")
}

test "a debate lists just the clauses that an amendment's words alter" {
  var debate = Debate()
  listed = each(List<Int>(), [1], [2], [1, 2])
  _ = debate.file(touching(listed))
  change =
    each(Change.strike(Deletion { clause: 2 }), :replace(Replacement { clause: 2, text: "b" }))
  changes: Changes = [:insert(Insertion { after: 1, text: "a" }), change]
  rule = broken("clerk", state => {
    state.motions.put("other", Motion("Mondays", ann))
    state.debates.put("other", debate)
    state.proposals.put(("other", 0), Proposal { mover: "Ann", changes, filed: ann })
  })

  expect if listed == [2] { rule == "" } else { rule.contains("which clauses") }
}

test "a debate lists just the clauses that a sub-amendment's words would free" {
  var debate = Debate()
  listed = each(List<Int>(), [1], [2], [1, 2])
  _ = debate.file(touching([2]))
  _ = debate.file(Amendment { ..amending(0, [1]), frees: listed })
  changes: Changes = [:drop(Omission { change: 1 })]
  rule = broken("clerk", state => {
    state.debates.put("free", debate)
    state.proposals.put(("free", 0), striking(2))
    state.proposals.put(("free", 1), Proposal { mover: "Bo", changes, filed: ann })
  })

  expect if listed == [2] { rule == "" } else { rule.contains("which clauses") }
}

test "an amendment can't be swapped for another, or filed without its words" {
  clauses: List<Int> = each([1, 3], [1, 2, 2])
  var debate = Debate()
  for clause in clauses { debate.rule_on(debate.file(touching([clause])), true) }
  debate.close(plain_rules)
  debate.record(midway().debate_on("m").votes[0])
  expect broken("clerk", state => state.debates.put("m", debate)).contains("with its words")
}

const contradiction = Incompatibility { position: 0, reason: "They contradict.", by: ann }

// Gives motion "free" two amendments, which have been ruled incompatible or not.
fn with_pair(is_ruled: Bool) -> State {
  var state = midway(), debate = Debate()
  for clause in 1..=2 {
    state.proposals.put(("free", debate.file(touching([clause]))), striking(clause))
  }

  state.debates.put("free", debate)
  if is_ruled { state.rule_on_pair() }
  state
}

fn State.rule_on_pair(edit self) {
  _ = @debates.update("free", debate => debate.rule_incompatible(0, 1))
  @incompatibilities.put(("free", 0, 1), contradiction)
}

test "only the chair rules amendments incompatible, in both the minutes and the debate" {
  (unruled, ruled) = (with_pair(false), with_pair(true))
  expect broken_from(unruled, "chair", state => state.rule_on_pair()) == ""
  expect broken_from(unruled, "clerk", state => state.rule_on_pair()).contains("only the chair")
  expect broken_from(unruled, "chair", state => state.debates.put("free", ruled.debate_on("free")))
    .contains("as it was filed")
  expect broken_from(
    unruled,
    "chair",
    state => state.incompatibilities.put(("free", 0, 1), contradiction),
  ).contains("were ruled incompatible")
}

test "a ruling that amendments are incompatible is final" {
  (unruled, ruled) = (with_pair(false), with_pair(true))
  reworded = Incompatibility { ..contradiction, reason: "Another." }
  expect broken_from(ruled, "chair", state => state.incompatibilities.put(("free", 0, 1), reworded))
    .contains("final")
  expect broken_from(ruled, "chair", state => state.incompatibilities.remove(("free", 0, 1)))
    .contains("final")
  expect broken_from(ruled, "chair", state => state.debates.put("free", unruled.debate_on("free")))
    .contains("as it was filed")
}

test "the record only grows" {
  expect broken("chair", state => state.motions.put("m", Motion("Sundays", ann)))
    .contains("history")
  expect broken("chair", state => state.debates.put("m", Debate())).contains("minutes")
  expect broken("chair", state => state.debates.remove("m")).contains("minutes")
}

test "only the chair records a vote" {
  expect broken("chair", state => state.carry_next_question()) == ""
  expect broken("clerk", state => state.carry_next_question()).contains("only the chair")
}

test "a motion's stage follows its debate" {
  expect broken("chair", state => state.take_step(each(Step.adopt, Step.unschedule)))
    .contains("final vote")
  expect broken("chair", state => for _ in 0..2 { state.carry_next_question() })
    .contains("final vote")
}

test "a withdrawn motion leaves no admitted amendment waiting" {
  var motion = Motion("Mondays", ann), debate = Debate()
  motion.record(Entry { step: :withdraw, by: ann })
  debate.rule_on(debate.file(touching([1])), true)
  rule = broken("clerk", state => {
    state.motions.put("other", motion)
    state.debates.put("other", debate)
    state.proposals.put(("other", 0), striking(1))
  })

  expect rule.contains("withdrawn motion")
}

test "an agenda lists a motion only at the stage on_agenda, and no other agenda does" {
  expect broken("clerk", state => {
    state.plan("june", ["free"])
    state.take_step(:schedule, "free", "june")
  }) == ""

  id = each("new", "free", "next", "unknown")
  expect broken("clerk", state => state.plan("june", [id])).contains("one agenda")
}

test "a motion isn't at the stage on_agenda unless an agenda awaits it" {
  named: Text? = each("may", "june", none)
  expect broken("clerk", state => state.take_step(:schedule, "free", named)).contains("one agenda")
  expect broken("clerk", state => state.take_step(:unschedule, "next")).contains("one agenda")
  expect broken("chair", state => {
    _ = state.assemblies.update("may", assembly => assembly.adjourn())
  }).contains("one agenda")
}

test "an assembly that has opened isn't planned again" {
  expect broken("clerk", state => state.plan("may", ["m", "next"])).contains("once open")
}

// Adopts motion "m", and has the assembly record that outcome.
fn State.finish(edit self, outcome: Outcome, recorded_by: Text? = "may") {
  for _ in 0..2 { @carry_next_question() }
  @take_step(:adopt, "m", recorded_by)
  @conclude(outcome)
}

test "an assembly's outcome is the one in its motion's history" {
  expect broken("chair", state => state.finish(:adopted)) == ""
  expect broken("chair", state => state.finish(each(Outcome.rejected, :postponed, :sent_back)))
    .contains("histories")
  expect broken("chair", state => state.finish(:adopted, "june")).contains("histories")
}

test "a motion is put off by a vote, and by nothing else" {
  step = each(Step.postpone, :send_back)
  expect broken("chair", state => state.take_step(step, "next")).contains("just when that carries")

  var debate = Debate()
  debate.move_procedural(ProceduralMotion { delay: :postpone, mover: "Bo" })
  debate.close(plain_rules)
  debate.record(Vote { question: :procedural(:postpone), is_carried: true, recorded: ann })
  expect broken("chair", state => state.debates.put("next", debate))
    .contains("just when that carries")
  expect broken("chair", state => {
    state.debates.put("next", debate)
    state.take_step(:send_back, "next")
  }).contains("just when that carries")
}
