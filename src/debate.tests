import ./samples { touching }

const chair = Signature { person_id: "1", name: "chair", at: Moment.epoch() }
const plain_rules = Rules { ranking: [], first_procedural: :postpone }

fn debating(amendments: [Amendment], delays: [Delay] = []) -> Debate {
  var debate = Debate()
  for amendment in amendments { debate.rule_on(debate.file(amendment), true) }

  for delay in delays {
    debate.move_procedural(ProceduralMotion { delay, mover: "Ann" })
  }

  debate
}

// This fails unless it's the next question.
fn Debate.put(edit self, question: Question, is_carried: Bool) {
  @record(Vote { question, is_carried, recorded: chair })
}

fn refusal(debate: Debate, attempt: fn(edit Debate) fails error.Error) -> Text {
  var trial = debate
  attempt(edit trial) catch e { return e.client_code() }
  "allowed"
}

test "procedure comes first, then each group, and then the final vote" {
  amendments = [touching([1]), touching([1]), touching([2], needs: [0]), touching([3])]
  var debate = debating(amendments, [:postpone, :send_back])
  debate.close(Rules { ranking: [], first_procedural: :send_back })
  debate.put(:procedural(:send_back), false)
  debate.put(:procedural(:postpone), false)
  debate.put(:contest(0, 1), true)
  debate.put(:amendment(1), true)
  debate.put(:amendment(3), false)
  debate.put(:final_vote, true)
  expect debate.slate.fates == [:beaten(1), :adopted, :fallen(0), :rejected]
  expect debate.phase == :decided(true) and debate.next_question() is none
}

test "a postponement leaves everything else for the next assembly" {
  var debate = debating([touching([1])], [:send_back, :postpone])
  debate.close(plain_rules)
  debate.put(:procedural(:postpone), true)
  expect debate.next_question() is none

  debate.rule_on(debate.file(touching([1])), true)
  debate.close(plain_rules)
  debate.put(:procedural(:send_back), false)
  expect debate.next_question() == :contest(0, 1)
}

test "the debate closes once every amendment has a ruling, and then nothing more is moved" {
  var debate = debating([touching([1])], [:postpone])
  late = ProceduralMotion { delay: :postpone, mover: "Bo" }
  expect refusal(debate, it => it.move_procedural(late)) == "already_moved"
  index = debate.file(touching([2]))
  expect refusal(debate, it => it.close(plain_rules)) == "awaiting_ruling"
  debate.rule_on(index, false)
  expect refusal(debate, it => it.rule_on(index, true)) == "not_awaiting_ruling"

  debate.close(plain_rules)
  expect refusal(debate, it => { _ = it.file(touching([3])) }) == "debate_closed"
  expect refusal(debate, it => it.move_procedural(late)) == "debate_closed"
  expect refusal(debate, it => it.put(:amendment(0), true)) == "wrong_question"
  debate.withdraw_procedural(:postpone)
  expect debate.next_question() == :amendment(0)
}

test "an amendment can be withdrawn until it's first put" {
  var debate = debating([touching([1]), touching([1]), touching([1]), touching([2], needs: [2])])
  debate.close(plain_rules)
  debate.put(:contest(0, 1), false)
  expect refusal(debate, it => it.withdraw(each(0, 1))) == "too_late"
  debate.withdraw(2)
  expect debate.slate.fates == [:admitted, :beaten(0), :withdrawn, :fallen(2)]
  expect debate.next_question() == :amendment(0)
}
