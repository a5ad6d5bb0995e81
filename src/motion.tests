import ./samples { admitted, ann, refusal, touching }

fn after_steps(steps: [Step]) -> Motion {
  var motion = Motion("Car-free Sundays", ann)
  for step in steps { motion.record(Entry { step, by: ann }) }
  motion
}

expect after_steps([:admit, :recommend_rejection]).stage == :recommended
expect after_steps([:exclude, :appeal, :uphold_appeal, :recommend_acceptance]).stage == :recommended
expect after_steps([:exclude, :appeal, :withdraw]).stage == :withdrawn

test "the council waits for the review, and for the appeal" {
  expect after_steps([:recommend_acceptance]) fails error.Error { status: 409, .. }
  expect after_steps([:exclude, :recommend_acceptance]) fails error.Error { status: 409, .. }
  expect after_steps([:exclude, :appeal, :recommend_amendment]) fails error.Error {
    status: 409,
    ..,
  }
}

test "a motion that's sent back needs a new recommendation, and one that's postponed doesn't" {
  heard: List<Step> = [:admit, :recommend_acceptance, :schedule]
  expect after_steps(heard + [:send_back, :schedule]) fails error.Error { status: 409, .. }
  expect after_steps(heard + [:send_back, :recommend_amendment, :schedule]).stage == :on_agenda
  expect after_steps(heard + [:postpone, :schedule]).stage == :on_agenda
}

test "only an appeal undoes an exclusion" {
  step = each(Step.all.filter(step => step is not :appeal))
  expect after_steps([:exclude, step]) fails error.Error { status: 409, .. }
}

test "a dismissed appeal and a withdrawal are final" {
  step = each(Step.all)
  expect after_steps([:exclude, :appeal, :dismiss_appeal, step]) fails error.Error {
    status: 409,
    ..,
  }

  expect after_steps([:withdraw, step]) fails error.Error { status: 409, .. }
}

test "an admitted amendment keeps a motion from being withdrawn, where its stage doesn't" {
  slate = admitted([touching([1])])
  (admissible, excluded) = (after_steps([:admit]), after_steps([:exclude]))
  expect refusal(admissible, it => it.withdraw(ann, Slate())) is none
  expect refusal(admissible, it => it.withdraw(ann, slate))?.code == "has_amendments"
  expect refusal(excluded, it => it.withdraw(ann, slate))?.code == "wrong_stage"
}

const recommendations: List<Step> = [
  :recommend_acceptance,
  :recommend_amendment,
  :recommend_rejection,
]

test "each stage allows just the steps that the procedure has there" {
  heard: List<Step> = [:admit, :recommend_acceptance, :schedule]
  cases: List<(List<Step>, List<Step>)> = [
    ([], [:admit, :exclude, :withdraw]),
    ([:exclude], [:appeal]),
    ([:exclude, :appeal], [:uphold_appeal, :dismiss_appeal, :withdraw]),
    ([:admit], recommendations + [:withdraw]),
    ([:admit, :recommend_acceptance], [:schedule, :withdraw]),
    (heard, [:unschedule, :postpone, :send_back, :adopt, :reject]),
    (heard + [:postpone], [:schedule, :withdraw]),
    (heard + [:send_back], recommendations + [:withdraw]),
    (heard + [:adopt], []),
    (heard + [:reject], []),
  ]

  for (taken, allowed) in cases {
    stage = after_steps(taken).stage
    expect Step.all.filter(step => stage_after(stage, step) is not none) == allowed
  }
}
