// Taking up a withdrawn amendment.
import json
import tasks
import server/scenarios { power_loss, start, wait }
import /src/main { with_server }
import /src/scenes {
  Sitting, admissible, amending, conflict, inadmissible, inserting, is_since, maintaining,
  replacing, rewording,
}
import ./drafts { Draft, Few }

with scenarios

test "an amendment that's taken up meets its rival after all" {
  with_server(() => {
    sitting = Sitting([replacing(1, "P"), replacing(1, "Q")])
    sitting.close_debate()
    withdrawn = sitting.withdraw(2)
    expect sitting.question() == "amendment-1"

    wait(5m)
    began = Clock.now()
    reply = sitting.take_up(2)
    expect reply.status() == 200 and reply.text_at("status") == "admitted"
    expect reply.text_at("taken_up_by") == "Anna Luchsinger"
    expect is_since(began, reply.json_at("taken_up_at"))
    for name in ["number", "changes", "mover", "withdrawn_by", "withdrawn_at"] {
      expect reply.json_at(name) == withdrawn.json_at(name)
    }

    expect conflict(sitting.canton.vote(sitting.assembly, sitting.id, "amendment-1", "yes"))
      == "wrong_question"

    power_loss()
    start([])
    expect sitting.show("amendments").json_at("amendments.1") == reply.body
    expect sitting.question() == "contest-1-2"
    sitting.vote("contest-1-2", "amendment-2")
    sitting.carry(["amendment-2", "final"])
    expect sitting.show("wording").body == `{"amendments":[2],"clauses":["Q","B","C"]}`
  })
}

test "what fell with a withdrawn amendment comes back when it's taken up" {
  with_server(() => {
    sitting =
      Sitting([replacing(1, "P"), inserting(2, "X", needs: [1]), amending(1, [rewording(1, "Z")])])
    sitting.close_debate()
    _ = sitting.withdraw(1)
    for number in [2, 3] { expect sitting.field(number, "status") == `"fallen"` }
    expect sitting.question() == "final"

    expect sitting.take_up(1).status() == 200
    for number in 1..=3 { expect sitting.field(number, "status") == `"admitted"` }
    for index in [1, 2] {
      shown = sitting.show("amendments").json_at("amendments.{index}")
      expect not shown.contains("fell_with") and not shown.contains("taken_up")
    }

    sitting.carry(["amendment-3", "amendment-1", "amendment-2", "final"])
    expect sitting.show("wording").body == `{"amendments":[1,2,3],"clauses":["Z","B","X","C"]}`
  })
}

test "an amendment that was withdrawn before its ruling still needs one" {
  with_server(() => {
    sitting = Sitting([])
    _ = sitting.file(replacing(1, "P"))
    _ = sitting.withdraw(1)
    expect sitting.take_up(1).text_at("status") == "filed"
    expect conflict(sitting.canton.close_debate(sitting.assembly, sitting.id)) == "awaiting_ruling"
    sitting.admit(1)
    expect sitting.groups() == "[[1]]"
  })
}

test "an amendment can be taken up after its turn, and more than once" {
  with_server(() => {
    sitting = Sitting([replacing(1, "P"), replacing(2, "Q")])
    sitting.close_debate()
    _ = sitting.withdraw(1)
    sitting.vote("amendment-2", "yes")
    expect sitting.take_up(1).status() == 200 and sitting.question() == "amendment-1"

    wait(5m)
    began = Clock.now()
    expect sitting.withdraw(1).text_at("taken_up_by") == "Anna Luchsinger"
    expect sitting.question() == "final"
    again = sitting.take_up(1, "Fritz Jenny")
    expect again.text_at("taken_up_by") == "Fritz Jenny"
    for name in ["withdrawn_at", "taken_up_at"] { expect is_since(began, again.json_at(name)) }

    sitting.vote("amendment-1", "no")
    sitting.vote("final", "yes")
    expect sitting.show("minutes").int_at("votes.size") == 3
    expect sitting.show("wording").json_at("clauses") == `["A","Q","C"]`
  })
}

test "a sub-amendment that's taken up is put before its parent" {
  with_server(() => {
    sitting = Sitting([replacing(1, "P"), amending(1, [rewording(1, "Z")])])
    sitting.close_debate()
    _ = sitting.withdraw(2)
    expect sitting.question() == "amendment-1"
    expect sitting.take_up(2).status() == 200 and sitting.question() == "amendment-2"
    sitting.carry(["amendment-2", "amendment-1", "final"])
    expect sitting.show("wording").json_at("clauses") == `["Z","B","C"]`
  })
}

test "only the clerk takes up an amendment, and only one that's withdrawn, until the final vote" {
  with_server(() => {
    sitting = Sitting([replacing(1, "P")])
    (canton, path) = (sitting.canton, "/motions/{sitting.id}/amendments")
    _ = sitting.file(replacing(2, "Q"))
    sitting.exclude(2)
    sitting.amend(replacing(2, "R"))
    sitting.amend(replacing(3, "S", needs: [3]))
    _ = sitting.withdraw(3)

    listed = sitting.show("amendments")
    for number in [1, 2, 4] {
      expect sitting.refuse_take_up(number) == "amendment {number} isn't withdrawn"
    }

    for number in [9, 5, 0, 201] { expect sitting.take_up(number).status() == 404 }
    expect canton.clerk.post("/motions/nothing/amendments/3/take-up", maintaining()).status() == 404
    for person in [canton.chair, canton.council] {
      expect person.post("{path}/3/take-up", maintaining()).status() == 403
    }

    for mover in ["", " ", "m".repeat(401)] { expect sitting.take_up(3, mover).status() == 400 }
    expect sitting.show("amendments").body == listed.body

    sitting.close_debate()
    sitting.carry(["amendment-1"])
    sitting.vote("final", each("yes", "no"))
    expect sitting.refuse_take_up(3) == "the motion has been decided"
  })
}

test "an amendment can be taken up between assemblies, but not once its motion is withdrawn" {
  with_server(() => {
    sitting = Sitting([replacing(1, "P")])
    _ = sitting.withdraw(1)
    _ = sitting.canton.chair.post("{sitting.assembly}/adjourn", "")
    expect sitting.take_up(1).text_at("status") == "admitted"
    withdrawal = "/motions/{sitting.id}/withdrawal"
    expect conflict(sitting.canton.citizen.post(withdrawal, "")) == "has_amendments"

    _ = sitting.withdraw(1)
    expect sitting.canton.citizen.post(withdrawal, "").status() == 200
    expect sitting.refuse_take_up(1) == "the motion has been withdrawn"
  })
}

test "an amendment that was withdrawn before the debate closed is ranked by the assembly's rules" {
  with_server(() => {
    sitting = Sitting(
      [replacing(1, "P"), replacing(1, "Q"), amending(2, [rewording(1, "Z")]), replacing(1, "R")],
      ranking: ["latest_first"],
    )
    _ = sitting.withdraw(2)
    sitting.close_debate()
    expect sitting.groups() == "[[4,1]]" and sitting.sub_groups() == "[]"
    sitting.vote("contest-4-1", "amendment-4")

    expect sitting.take_up(2).status() == 200
    expect sitting.groups() == "[[4,2,1]]"
    expect sitting.sub_groups() == `[{"amends":2,"groups":[[3]]}]`
    sitting.vote("amendment-3", "yes")
    sitting.vote("contest-4-2", "amendment-2")
    sitting.carry(["amendment-2", "final"])
    expect sitting.show("wording").json_at("clauses") == `["Z","B","C"]`
  })
}

test "the clerk is told why it's too late to take up an amendment" {
  with_server(() => {
    sitting = Sitting([
      replacing(1, "P"),
      replacing(1, "Q"),
      amending(1, [rewording(1, "Z")]),
      replacing(2, "R"),
      replacing(3, "S", needs: [4]),
      inserting(3, "X"),
    ])
    _ = sitting.file(inserting(3, "Y", needs: [6]))
    for number in [2, 3, 5, 7] { expect sitting.withdraw(number).status() == 200 }
    sitting.close_debate()
    sitting.vote("amendment-1", "yes")
    sitting.vote("amendment-4", "no")

    expect [2, 3, 5, 7].map(number => sitting.refuse_take_up(number)) == [
      "amendment 2 would come back, but is incompatible with amendment 1, which has been carried",
      "amendment 3 amends amendment 1, which has been adopted",
      "amendment 5 depends on amendment 4, which is out",
      "amendment 7 would come back without a ruling, and the debate is closed",
    ]
  })
}

test "an amendment that has won a contest keeps the words that it won with" {
  with_server(() => {
    sitting = Sitting([replacing(1, "P"), replacing(1, "Q"), amending(1, [rewording(1, "Z")])])
    sitting.close_debate()
    _ = sitting.withdraw(3)
    sitting.vote("contest-1-2", "amendment-1")
    expect sitting.refuse_take_up(3)
      == "amendment 3 amends amendment 1, which has been put to a vote"
  })
}

test "what fell with a withdrawn amendment stays out if another that it needs was voted down" {
  with_server(() => {
    sitting = Sitting([replacing(1, "P"), replacing(2, "Q"), replacing(3, "R", needs: [1, 2])])
    sitting.close_debate()
    _ = sitting.withdraw(1)
    sitting.vote("amendment-2", "no")
    expect sitting.take_up(1).status() == 200
    expect sitting.field(3, "status") == `"fallen"` and sitting.field(3, "fell_with") == "2"
    sitting.carry(["amendment-1", "final"])
    expect sitting.show("wording").json_at("clauses") == `["P","B","C"]`
  })
}

// 1 is withdrawn. 2 amends it and 3 needs it, and neither has a ruling. 4 is admitted, and needs 3.
fn withdrawn_under_unruled() -> Sitting {
  sitting = Sitting([replacing(1, "P")])
  for amendment in [amending(1, [rewording(1, "Z")]), replacing(2, "Q", needs: [1])] {
    expect sitting.file(amendment).status() == 201
  }

  sitting.amend(inserting(3, "X", needs: [3]))
  expect sitting.withdraw(1).status() == 200
  sitting
}

test "what never had a ruling lapses in a take-up during the voting, and doesn't block it" {
  with_server(() => {
    sitting = withdrawn_under_unruled()
    sitting.close_debate()
    expect sitting.take_up(1).status() == 200

    power_loss()
    start([])
    expect sitting.statuses() == ["admitted", "lapsed", "lapsed", "fallen"]
    expect sitting.listed().map(amendment => amendment.fell_with) == [none, none, none, 3]
    expect sitting.refuse_take_up(2) == "amendment 2 isn't withdrawn"
    sitting.carry(["amendment-1", "final"])
    expect sitting.show("wording").json_at("clauses") == `["P","B","C"]`
  })
}

test "what has no ruling, and amends one that lapses, stays fallen" {
  with_server(() => {
    sitting = Sitting([replacing(1, "P")])
    for amendment in [replacing(2, "Q", needs: [1]), amending(2, [rewording(1, "Z")])] {
      expect sitting.file(amendment).status() == 201
    }

    expect sitting.withdraw(1).status() == 200
    sitting.close_debate()
    expect sitting.take_up(1).status() == 200
    expect sitting.statuses() == ["admitted", "lapsed", "fallen"]
    expect sitting.field(3, "fell_with") == "2" and sitting.question() == "amendment-1"
  })
}

test "nothing lapses in a take-up while the debate is open" {
  with_server(() => {
    sitting = withdrawn_under_unruled()
    expect sitting.take_up(1).status() == 200
    expect sitting.statuses() == ["admitted", "filed", "filed", "admitted"]
  })
}

test "what has lapsed is still out when the debate opens again" {
  with_server(() => {
    sitting = withdrawn_under_unruled()
    _ = sitting.canton.move_to("postpone", sitting.id)
    sitting.close_debate()
    expect sitting.take_up(1).status() == 200
    sitting.vote("postpone", "yes")

    expect conflict(sitting.canton.rule_on(sitting.id, 3, admissible)) == "not_awaiting_ruling"
    expect conflict(sitting.rule([1, 3])) == "too_late"
    expect conflict(sitting.withdraw(3)) == "too_late"
    expect conflict(sitting.file(replacing(3, "R", needs: [3]))) == "needs_lost_amendment"
    expect sitting.withdraw(1).status() == 200 and sitting.take_up(1).status() == 200
    expect sitting.statuses() == ["admitted", "lapsed", "lapsed", "fallen"]
  })
}

test "of two take-ups and a vote that would rule them out, just one counts" {
  with_server(() => {
    sitting = Sitting([replacing(1, "a"), replacing(1, "b")])
    sitting.close_debate()
    _ = sitting.withdraw(2)
    statuses = simulate(only: [], () => tasks.map_index(3, i => match i {
      0 => sitting.canton.vote(sitting.assembly, sitting.id, "amendment-1", "yes").status()
      else => sitting.take_up(2, "Citizen {i}").status()
    }))

    expect statuses.sorted() == [200, 409, 409]
    if statuses.find(200) is some(winner) and winner > 0 {
      expect sitting.field(2, "taken_up_by") == "\"Citizen {winner}\""
      expect sitting.question() == "contest-1-2"
    } else {
      expect sitting.field(2, "status") == `"withdrawn"` and sitting.question() == "final"
    }
  })
}

test "any withdrawals that are all taken up leave the amendments and the groups as they were" (
  drafts: [(Draft, Bool); 6],
  withdrawals: [Few; 3],
) {
  set_time_limit(120s)
  with_server(() => {
    sitting = Sitting([])
    var count = 0
    for (draft, has_ruling) in drafts {
      if sitting.file(json.encode(draft.as_sent(count + 1))).status() != 201 { continue }
      count += 1
      ruling = if draft.is_excluded { inadmissible } else { admissible }
      if has_ruling {
        expect sitting.canton.rule_on(sitting.id, count, ruling).status() == 200
      }
    }

    (listed, groups) = (sitting.listed(), sitting.groups())
    var withdrawn = List<Int>()
    for choice in withdrawals {
      number = choice % count + 1
      if sitting.withdraw(number).status() == 200 { withdrawn.push(number) }
    }

    // What an amendment needs has a lower number, and has to be back first.
    for number in withdrawn.sorted() { expect sitting.take_up(number).status() == 200 }
    expect sitting.listed() == listed and sitting.groups() == groups
  })
}
