// Sub-amendments, from their filing to the wording.
import json
import tasks
import server/scenarios { power_loss, start }
import /src/main { with_server }
import /src/scenes {
  Sitting, amending, bad_request, changing, circle, conflict, dropping, inserting, replacement,
  replacing, rewording,
}
import /src/wording { Deletion, Insertion }

with scenarios

test "a sub-amendment has to fit its parent, and keep to its level" {
  with_server(() => {
    drop_first = [dropping(1)]
    sitting = Sitting([replacing(1, "a"), replacing(2, "b"), amending(1, drop_first)])
    listed = sitting.show("amendments")
    expect listed.int_at("amendments.2.amends") == 1
    expect listed.json_at("amendments.2.changes") == `[{"action":"drop","change":1}]`
    expect not listed.json_at("amendments.0").contains("amends")

    for (amendment, code) in [
      (amending(9, drop_first), "no_such_amendment"),
      (amending(4, drop_first), "no_such_amendment"),
      (amending(1, [dropping(2)]), "no_such_change"),
      (amending(1, [dropping(1), rewording(1, "c")]), "repeated_change"),
      (amending(1, [replacement(1, "c")]), "wrong_action"),
      (changing(drop_first), "wrong_action"),
      (changing([rewording(1, "c")]), "wrong_action"),
      (amending(3, drop_first), "wrong_level"),
      (amending(1, drop_first, needs: [2]), "wrong_level"),
      (amending(1, drop_first, incompatible_with: [2]), "wrong_level"),
      (replacing(3, "c", needs: [3]), "wrong_level"),
      (replacing(3, "c", incompatible_with: [3]), "wrong_level"),
    ] {
      expect bad_request(sitting.file(amendment)) == code
    }

    for amendment in [amending(0, drop_first), amending(201, drop_first), amending(1, [])] {
      expect sitting.file(amendment).status() == 400
    }

    for other in [1, 2] {
      expect bad_request(sitting.rule([other, 3])) == "wrong_level"
    }

    expect sitting.show("amendments").body == listed.body
    expect sitting.show("minutes").json_at("incompatibilities") == "[]"

    expect sitting.withdraw(2).status() == 200
    expect conflict(sitting.file(amending(2, drop_first))) == "needs_lost_amendment"
    expect sitting.file(amending(1, drop_first)).int_at("number") == 4
    expect conflict(sitting.canton.close_debate(sitting.assembly, sitting.id)) == "awaiting_ruling"
  })
}

// The council's 1 is a rival of 2, which 3 and 4 amend and 5 needs.
fn sundays() -> Sitting {
  sitting = Sitting([], ranking: ["council_last"])
  sitting.canton.amend_for_council(sitting.id, replacing(1, "Two Sundays."))
  for amendment in [
    changing([replacement(1, "Eight Sundays."), replacement(3, "From 2029.")]),
    amending(2, [rewording(1, "Six Sundays.")]),
    amending(2, [rewording(2, "From 2030.")]),
    inserting(2, "Buses may run.", needs: [2]),
  ] {
    sitting.amend(amendment)
  }

  sitting.close_debate()
  sitting
}

test "two corrections to different parts of an amendment both pass, and what needs it stays" {
  with_server(() => {
    sitting = sundays()
    filed = sitting.field(2, "changes")
    expect sitting.groups() == "[[2,1],[5]]"
    expect sitting.sub_groups() == `[{"amends":2,"groups":[[3],[4]]}]`
    first = sitting.floor()
    expect first.text_at("question.text") == "Shall sub-amendment 3 be merged into amendment 2?"
    expect first.json_at("question.parent") == sitting.show("amendments").json_at("amendments.1")
    sitting.carry(["amendment-3", "amendment-4"])

    power_loss()
    start([])
    expect sitting.question() == "contest-2-1"
    contest = sitting.floor()
    expect not contest.json_at("question").contains("parent")
    expect contest.json_at("question.amendments.0.changes") == filed
    expect contest.json_at("question.amendments.0.current_changes")
      == json.encode([replacement(1, "Six Sundays."), replacement(3, "From 2030.")])
    expect contest.json_at("business") == first.json_at("business")

    sitting.vote("contest-2-1", "amendment-2")
    sitting.carry(["amendment-2", "amendment-5", "final"])
    expect sitting.show("wording").body
      == `{"amendments":[2,3,4,5],"clauses":["Six Sundays.","B","Buses may run.","From 2030."]}`
  })
}

test "a sub-amendment stays merged when its parent is beaten, and doesn't enter the wording" {
  with_server(() => {
    sitting = sundays()
    sitting.vote("amendment-3", "yes")
    sitting.vote("amendment-4", "no")
    sitting.vote("contest-2-1", "amendment-1")
    sitting.vote("amendment-1", "no")
    expect sitting.field(3, "status") == `"merged"` and sitting.field(4, "status") == `"rejected"`
    expect sitting.field(5, "fell_with") == "2"
    expect sitting.floor().text_at("question.text") == "Shall the motion be adopted unchanged?"
    sitting.vote("final", "yes")
    expect sitting.show("wording").body == `{"amendments":[],"clauses":["A","B","C"]}`
  })
}

// 2 and 4 name the same change of 1, and 3 names the other.
fn rival_subs() -> Sitting {
  Sitting(
    [
      changing([:strike(Deletion { clause: 1 }), :insert(Insertion { after: 2, text: "X" })]),
      amending(1, [rewording(2, "Y")]),
      amending(1, [rewording(1, "Z")]),
      amending(1, [dropping(2)]),
    ],
    ranking: ["latest_first"],
  )
}

test "sub-amendments that name the same change meet in a contest" {
  with_server(() => {
    sitting = rival_subs()
    expect sitting.sub_groups() == `[{"amends":1,"groups":[[3],[4,2]]}]`
    sitting.close_debate()
    sitting.vote("amendment-3", "yes")
    contest = sitting.floor()
    expect contest.text_at("question.text")
      == "For amendment 1, which do you prefer, sub-amendment 4 or sub-amendment 2?"
    expect contest.json_at("question.answers") == `["amendment-4","amendment-2"]`
    expect contest.int_at("question.parent.number") == 1
    sitting.vote("contest-4-2", "amendment-2")
    sitting.carry(["amendment-2", "amendment-1", "final"])
    expect sitting.show("wording").json_at("clauses") == `["Z","B","Y","C"]`
  })
}

test "sub-amendments that the chair rules incompatible meet in a contest" {
  with_server(() => {
    sitting = rival_subs()
    expect conflict(sitting.rule([2, 4])) == "already_incompatible"
    expect sitting.rule([2, 3]).status() == 201
    expect sitting.sub_groups() == `[{"amends":1,"groups":[[4,3,2]]}]`
    sitting.close_debate()
    for label in ["contest-4-2", "contest-3-2"] { sitting.vote(label, "amendment-2") }
    sitting.carry(["amendment-2", "amendment-1", "final"])
    expect sitting.show("wording").json_at("clauses") == `["B","Y","C"]`
  })
}

// 1 and 2 share a clause, which 3 would drop from 1.
fn overlapping() -> Sitting {
  Sitting([
    changing([replacement(1, "P"), replacement(2, "Q")]),
    replacing(2, "R"),
    amending(1, [dropping(2)]),
    amending(2, [rewording(1, "S")]),
  ])
}

test "amendments that no longer share a clause don't meet, and are both adopted" {
  with_server(() => {
    sitting = overlapping()
    sitting.close_debate()
    for label in ["amendment-3", "amendment-1", "amendment-4", "amendment-2", "final"] {
      expect sitting.groups() == "[[1,2]]"
      sitting.vote(label, "yes")
    }

    expect sitting.show("wording").json_at("clauses") == `["P","S","C"]`
  })
}

test "amendments that share a clause meet if it isn't dropped, or the chair has ruled on them" {
  is_ruled = each(false, true)
  with_server(() => {
    sitting = overlapping()
    if is_ruled {
      expect sitting.rule([1, 2]).status() == 201
      expect conflict(sitting.rule([1, 2])) == "already_incompatible"
    }

    sitting.close_debate()
    sitting.vote("amendment-3", if is_ruled { "yes" } else { "no" })
    sitting.vote("amendment-4", "yes")
    expect sitting.question() == "contest-1-2"
  })
}

test "sub-groups follow their parents' running order, and a parent that has no ruling comes last" {
  with_server(() => {
    sitting = Sitting([replacing(3, "a"), replacing(2, "b")])
    expect sitting.sub_groups() == "[]"
    expect sitting.file(replacing(1, "c")).int_at("number") == 3
    for parent in [3, 1] { sitting.amend(amending(parent, [dropping(1)])) }

    expect sitting.file(amending(2, [dropping(1)])).int_at("number") == 6
    expect sitting.sub_groups() == `[{"amends":1,"groups":[[5]]},{"amends":3,"groups":[[4]]}]`

    for number in [3, 6] { sitting.admit(number) }

    fixed = `[{"amends":3,"groups":[[4]]},{"amends":2,"groups":[[6]]},{"amends":1,"groups":[[5]]}]`
    expect sitting.sub_groups() == fixed
    sitting.close_debate()
    expect sitting.withdraw(3).status() == 200
    expect sitting.sub_groups() == fixed and sitting.question() == "amendment-6"
  })
}

// 2 needs 1, and 3 amends 2.
fn waiting_parent() -> Sitting {
  sitting =
    Sitting([replacing(1, "a"), replacing(2, "b", needs: [1]), amending(2, [rewording(1, "c")])])
  sitting.close_debate()
  expect sitting.question() == "amendment-1"
  sitting
}

test "a sub-amendment falls with a parent that falls" {
  with_server(() => {
    sitting = waiting_parent()
    sitting.vote("amendment-1", "no")
    expect sitting.field(2, "fell_with") == "1" and sitting.field(3, "fell_with") == "2"
    expect sitting.question() == "final"
  })
}

test "a parent can be withdrawn until the question on its sub-amendment is answered" {
  is_answered = each(false, true)
  with_server(() => {
    sitting = waiting_parent()
    sitting.vote("amendment-1", "yes")
    expect sitting.question() == "amendment-3"
    if is_answered {
      sitting.vote("amendment-3", "no")
      expect conflict(sitting.withdraw(2)) == "too_late"
      expect not sitting.show("amendments").contains("current_changes")
    } else {
      expect sitting.withdraw(2).status() == 200
      expect sitting.field(3, "status") == `"fallen"` and sitting.field(3, "fell_with") == "2"
    }
  })
}

test "what a parent needs can't be withdrawn once its sub-amendment has been put" {
  with_server(() => {
    sitting = Sitting(circle() + [amending(4, [rewording(1, "e")])])
    sitting.close_debate()
    sitting.vote("amendment-5", "yes")
    for number in [4, 1] { expect conflict(sitting.withdraw(number)) == "too_late" }
    expect sitting.question() == "contest-2-4"

    sitting.vote("contest-2-4", "amendment-2")
    expect sitting.withdraw(1).status() == 200
  })
}

test "a sub-amendment is carried over, and a parent with no changes left is still put" {
  with_server(() => {
    first = Sitting([replacing(1, "a"), amending(1, [dropping(1)])])
    _ = first.canton.move_to("postpone", first.id)
    first.close_debate()
    first.vote("postpone", "yes")

    second = Sitting { ..first, assembly: first.canton.convene([first.id]) }
    second.close_debate()
    second.vote("amendment-2", "yes")
    expect second.field(1, "current_changes") == "[]"
    second.carry(["amendment-1", "final"])
    expect second.show("wording").body == `{"amendments":[1,2],"clauses":["A","B","C"]}`
  })
}

test "of a merger and a withdrawal of the parent that arrive together, just one counts" {
  with_server(() => {
    sitting = Sitting([replacing(1, "a"), amending(1, [rewording(1, "b")])])
    sitting.close_debate()
    statuses = simulate(only: [], () => tasks.map_index(2, i => match i {
      0 => sitting.withdraw(1).status()
      else => sitting.canton.vote(sitting.assembly, sitting.id, "amendment-2", "yes").status()
    }))

    status = sitting.field(2, "status")
    expect (statuses == [200, 409] and status == `"fallen"` and sitting.question() == "final")
      or (statuses == [409, 200] and status == `"merged"` and sitting.question() == "amendment-1")
  })
}
