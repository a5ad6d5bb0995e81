// The chair's rulings that two amendments are incompatible.
import tasks
import server/scenarios { anonymous, power_loss, start, wait }
import /src/main { with_server }
import /src/scenes {
  Sitting, advice, amending, changing, conflict, dropping, incompatibility, inserting, is_since,
  replacement, replacing,
}
import /src/wording { Insertion }

with scenarios

test "of two amendments that the chair rules incompatible, just one enters the text" {
  with_server(() => {
    sitting = Sitting([], ranking: ["council_last"])
    (canton, path) = (sitting.canton, "/motions/{sitting.id}")
    canton.amend_for_council(sitting.id, inserting(1, "Buses may run."))
    sitting.amend(inserting(2, "No buses run."))
    expect sitting.groups() == "[[1],[2]]"
    expect canton.clerk.post("{path}/incompatibilities", incompatibility([2, 1])).status() == 403

    wait(5m)
    began = Clock.now()
    ruling = sitting.rule([2, 1])
    expect ruling.status() == 201 and ruling.json_at("amendments") == "[1,2]"
    expect ruling.text_at("reason") == "They contradict each other."
    expect ruling.text_at("ruled_by") == "chair"
    expect is_since(began, ruling.json_at("at"))
    expect sitting.show("amendments").json_at("amendments.0.incompatible_with") == "[]"
    expect sitting.show("amendments").json_at("amendments.1.incompatible_with") == "[1]"
    expect sitting.groups() == "[[2,1]]"

    power_loss()
    start([])
    expect sitting.show("minutes").json_at("incompatibilities") == "[{ruling.body}]"
    sitting.close_debate()
    sitting.vote("contest-2-1", "amendment-1")
    for label in ["amendment-1", "final"] { sitting.vote(label, "yes") }
    expect sitting.show("wording").json_at("clauses") == `["A","Buses may run.","B","C"]`
  })
}

test "two amendments can't be ruled incompatible while an undecided one rests on both" {
  with_server(() => {
    sitting = Sitting([
      replacing(1, "a"),
      replacing(2, "b"),
      replacing(3, "c", needs: [1]),
      inserting(3, "d", needs: [2, 3]),
    ])
    for other in [3, 4, 2] {
      expect conflict(sitting.rule([1, other])) == "contradictory_needs"
    }

    expect sitting.show("minutes").json_at("incompatibilities") == "[]"

    expect sitting.withdraw(4).status() == 200
    expect sitting.rule([1, 2]).status() == 201
    expect conflict(sitting.rule([2, 1])) == "already_incompatible"
    expect sitting.rule([2, 4]).status() == 201
  })
}

test "an incompatibility needs two different amendments, a reason and an open debate" {
  with_server(() => {
    wide = `{"mover":"Cy","changes":[{"action":"replace","clause":1,"text":"b"},{"action":"replace","clause":2,"text":"b"}]}`
    sitting = Sitting([replacing(1, "a"), wide, replacing(2, "c")])
    (canton, path) = (sitting.canton, "/motions/{sitting.id}")
    _ = sitting.file(replacing(3, "d"))

    malformed: List<List<Int>> = [[], [1], [1, 1], [1, 3, 4], [1, 9], [5, 1], [0, 1], [1, 201]]
    for numbers in malformed { expect sitting.rule(numbers).status() == 400 }
    expect canton.chair.post("{path}/incompatibilities", `{"amendments":[1,3]}`).status() == 400
    for reason in [" ", "r".repeat(20_001)] {
      expect canton.chair.post("{path}/incompatibilities", incompatibility([1, 3], reason)).status()
        == 400
    }

    expect sitting.rule([1, 2]).status() == 201
    expect sitting.rule([1, 3]).status() == 201 and sitting.rule([3, 4]).status() == 201
    expect sitting.show("amendments").text_at("amendments.3.status") == "filed"

    sitting.admit(4)
    sitting.close_debate()
    expect conflict(sitting.rule([1, 4])) == "debate_closed"
    expect conflict(canton.rule_incompatible(canton.submit(), [1, 2])) == "wrong_stage"
    expect canton.rule_incompatible("nothing", [1, 2]).status() == 404
  })
}

test "incompatibilities are listed oldest first, and still stand after the motion is put off" {
  delay = each("postpone", "send_back")
  with_server(() => {
    first = Sitting([replacing(1, "a"), replacing(2, "b"), replacing(3, "c")])
    (canton, id) = (first.canton, first.id)
    rulings = "[{first.rule([2, 3]).body},{first.rule([1, 2]).body}]"
    _ = canton.move_to(delay, id)
    first.close_debate()
    first.vote(delay, "yes")
    if delay == "send_back" {
      _ = canton.council.post("/motions/{id}/recommendation", advice)
    }

    second = Sitting { ..first, assembly: canton.convene([id]) }
    expect second.show("minutes").json_at("incompatibilities") == rulings
    second.close_debate()
    second.vote("contest-1-2", "amendment-2")
    expect second.question() == "contest-2-3"
    expect anonymous().get("/motions/{canton.submit()}/minutes").json_at("incompatibilities")
      == "[]"
  })
}

test "an incompatibility that's ruled as the debate closes either makes a contest or is refused" {
  with_server(() => {
    sitting = Sitting([replacing(1, "a"), replacing(2, "b")])
    statuses = simulate(only: [], () => tasks.map_index(2, i => match i {
      0 => sitting.rule([1, 2]).status()
      else => sitting.canton.close_debate(sitting.assembly, sitting.id).status()
    }))

    listed = sitting.show("minutes").int_at("incompatibilities.size")
    expect (statuses == [201, 200] and sitting.question() == "contest-1-2" and listed == 1)
      or (statuses == [409, 200] and sitting.question() == "amendment-1" and listed == 0)
  })
}

// The two share clause 1, but it's their insertions that contradict each other.
fn open_and_shut() -> Sitting {
  Sitting([
    changing([replacement(1, "P"), :insert(Insertion { after: 3, text: "Open." })]),
    changing([replacement(1, "Q"), :insert(Insertion { after: 3, text: "Shut." })]),
  ])
}

test "a ruling on two that share a clause outlasts a sub-amendment that's filed later" {
  with_server(() => {
    sitting = open_and_shut()
    expect sitting.rule([1, 2]).status() == 201
    expect sitting.field(2, "incompatible_with") == "[1]"
    expect conflict(sitting.rule([1, 2])) == "already_incompatible"

    sitting.amend(amending(1, [dropping(1)]))
    sitting.close_debate()
    sitting.vote("amendment-3", "yes")
    sitting.vote("contest-1-2", "amendment-2")
    sitting.carry(["amendment-2", "final"])
    expect sitting.show("wording").body == `{"amendments":[2],"clauses":["Q","B","C","Shut."]}`
  })
}

test "a ruling on two that share a clause outlasts a sub-amendment that's taken up" {
  with_server(() => {
    sitting = open_and_shut()
    sitting.amend(amending(1, [dropping(1)]))
    expect sitting.withdraw(3).status() == 200
    expect sitting.rule([1, 2]).status() == 201

    sitting.close_debate()
    expect sitting.take_up(3).status() == 200
    sitting.vote("amendment-3", "yes")
    sitting.vote("contest-1-2", "amendment-1")
    sitting.carry(["amendment-1", "final"])
    expect sitting.show("wording").body == `{"amendments":[1,3],"clauses":["A","B","C","Open."]}`
  })
}

// The chair rules on 1 and 2 while 1 is withdrawn, and the debate closes.
fn ruled_while_withdrawn() -> Sitting {
  sitting = Sitting([inserting(1, "The fee is 10.")])
  expect sitting.withdraw(1).status() == 200
  sitting.amend(inserting(1, "The fee is 20."))
  expect sitting.rule([1, 2]).status() == 201
  expect sitting.field(1, "status") == `"withdrawn"`
  sitting.close_debate()
  sitting
}

test "a ruling on a withdrawn amendment holds when it's taken up" {
  with_server(() => {
    sitting = ruled_while_withdrawn()
    expect sitting.take_up(1).status() == 200
    expect sitting.groups() == "[[1,2]]"
    sitting.vote("contest-1-2", "amendment-1")
    sitting.carry(["amendment-1", "final"])
    expect sitting.show("wording").json_at("clauses") == `["A","The fee is 10.","B","C"]`
  })
}

test "a ruling on a withdrawn amendment keeps it out once the other is adopted" {
  with_server(() => {
    sitting = ruled_while_withdrawn()
    sitting.vote("amendment-2", "yes")
    expect sitting.refuse_take_up(1).contains("incompatible with amendment 2")
  })
}

test "a ruling on a withdrawn and a fallen amendment holds, but an excluded one gets none" {
  with_server(() => {
    sitting = Sitting([inserting(1, "X"), replacing(2, "P"), inserting(3, "Y", needs: [2])])
    _ = sitting.file(inserting(1, "Z"))
    sitting.exclude(4)
    expect conflict(sitting.rule([1, 4])) == "too_late"

    for number in [1, 2] { expect sitting.withdraw(number).status() == 200 }
    expect sitting.rule([1, 3]).status() == 201
    expect conflict(sitting.rule([1, 3])) == "already_incompatible"

    sitting.close_debate()
    expect conflict(sitting.rule([1, 2])) == "debate_closed"
    for number in [1, 2] { expect sitting.take_up(number).status() == 200 }
    sitting.vote("amendment-2", "yes")
    expect sitting.question() == "contest-1-3"
  })
}

test "a ruling on a withdrawn amendment and a fallen one that needs it blocks the take-up" {
  with_server(() => {
    sitting = Sitting([replacing(1, "P"), replacing(2, "Q", needs: [1])])
    expect conflict(sitting.rule([1, 2])) == "contradictory_needs"
    expect sitting.withdraw(1).status() == 200
    expect sitting.rule([1, 2]).status() == 201
    expect sitting.refuse_take_up(1)
      == "amendment 2 would come back, but couldn't be adopted with all that it needs"
    expect sitting.statuses() == ["withdrawn", "fallen"]
  })
}
