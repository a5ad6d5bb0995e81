// Motions to postpone or send back.
import tasks
import server/scenarios { anonymous, power_loss, start }
import /src/main { with_server }
import /src/scenes { Canton, Sitting, advice, agenda, conflict, replacing, stage_of }

with scenarios

test "a motion is sent back, then postponed, and its amendment is still put" {
  with_server(() => {
    canton = Canton()
    id = canton.prepare()
    canton.amend(id, replacing(1, "a"))
    expect canton.move_to("postpone", id).text_at("error") == "wrong_stage"

    first = canton.convene([id])
    for kind in ["postpone", "send_back"] { expect canton.move_to(kind, id).status() == 201 }
    expect canton.close_debate(first, id).text_at("question.id") == "{id}:send_back"
    expect canton.vote(first, id, "amendment-1", "yes").text_at("error") == "wrong_question"
    expect canton.vote(first, id, "send_back", "yes").text_at("concluded.stage") == "sent_back"

    expect canton.clerk.put("{canton.plan([])}/agenda", agenda([id])).status() == 409
    _ = canton.council.post("/motions/{id}/recommendation", advice)
    second = canton.convene([id])
    expect canton.close_debate(second, id).text_at("question.id") == "{id}:postpone"
    expect canton.vote(second, id, "postpone", "yes").text_at("concluded.stage") == "postponed"

    third = canton.convene([id])
    for kind in ["postpone", "send_back"] { expect canton.move_to(kind, id).status() == 201 }
    _ = canton.close_debate(third, id)
    expect canton.clerk.delete("/motions/{id}/procedural-motions/send_back").status() == 204
    expect canton.clerk.delete("/motions/{id}/procedural-motions/send_back").status() == 404
    expect canton.move_to("send_back", id).status() == 201
    expect canton.vote(third, id, "send_back", "no").status() == 200
    expect canton.move_to("send_back", id).text_at("error") == "debate_closed"
    last = canton.vote(third, id, "postpone", "no")
    expect last.text_at("floor.question.id") == "{id}:amendment-1"
  })
}

test "procedural motions outlast an adjournment, and the next assembly's rules order them" {
  with_server(() => {
    first = Sitting([])
    (canton, id) = (first.canton, first.id)
    expect canton.move_to("send_back", id, "Fritz Jenny").status() == 201
    expect canton.move_to("postpone", id, "Anna Luchsinger").status() == 201
    expect canton.chair.post("{first.assembly}/adjourn", "").status() == 200
    expect stage_of(id) == "recommended"
    expect first.show("minutes").json_at("procedural_motions")
      == `[{"kind":"send_back","mover":"Fritz Jenny"},{"kind":"postpone","mover":"Anna Luchsinger"}]`

    plan = `{"title":"June","rules":{"ranking":[],"first_procedural":"send_back"}}`
    second = Sitting { ..first, assembly: canton.convene([id], plan) }
    second.close_debate()
    for (label, text) in [
      ("send_back", "Shall the motion be sent back to the council?"),
      ("postpone", "Shall the motion be postponed?"),
      ("final", "Shall the motion be adopted unchanged?"),
    ] {
      expect second.floor().text_at("question.text") == text
      second.vote(label, "no")
    }
  })
}

test "a postponement that's moved as the debate closes is either put first or refused" {
  with_server(() => {
    canton = Canton()
    id = canton.prepare()
    assembly = canton.convene([id])
    statuses = simulate(only: [], () => tasks.map_index(2, i => match i {
      0 => canton.move_to("postpone", id).status()
      else => canton.close_debate(assembly, id).status()
    }))

    question = anonymous().get("{assembly}/floor").text_at("question.id")
    expect (statuses == [201, 200] and question == "{id}:postpone")
      or (statuses == [409, 200] and question == "{id}:final")
  })
}

// Fritz Jenny moves to postpone, and withdraws that once the debate has closed.
fn postponement_withdrawn() -> Sitting {
  sitting = Sitting([replacing(1, "P")])
  expect sitting.canton.move_to("postpone", sitting.id, "Fritz Jenny").status() == 201
  expect conflict(sitting.canton.move_to("postpone", sitting.id)) == "already_moved"
  sitting.close_debate()
  sitting.withdraw_procedural("postpone")
  expect sitting.question() == "amendment-1"
  sitting
}

test "a postponement that's withdrawn after the close can be moved again, once" {
  with_server(() => {
    sitting = postponement_withdrawn()
    expect conflict(sitting.canton.move_to("send_back", sitting.id)) == "debate_closed"

    power_loss()
    start([])
    expect sitting.canton.move_to("postpone", sitting.id).status() == 201
    expect sitting.floor().json_at("business.procedural_motions")
      == `[{"kind":"postpone","mover":"Anna Luchsinger"}]`
    expect sitting.question() == "postpone"
    expect conflict(sitting.canton.move_to("postpone", sitting.id)) == "debate_closed"
    sitting.vote("postpone", "no")
    expect conflict(sitting.canton.move_to("postpone", sitting.id)) == "debate_closed"
  })
}

test "a postponement can't be moved again after a show of hands on the substance" {
  with_server(() => {
    sitting = postponement_withdrawn()
    sitting.vote("amendment-1", "yes")
    expect conflict(sitting.canton.move_to("postpone", sitting.id)) == "debate_closed"
    expect sitting.question() == "final"
  })
}

test "of two postponements that are moved again and a vote on the substance, just one counts" {
  with_server(() => {
    sitting = postponement_withdrawn()
    statuses = simulate(only: [], () => tasks.map_index(3, i => match i {
      0 => sitting.canton.vote(sitting.assembly, sitting.id, "amendment-1", "yes").status()
      else => sitting.canton.move_to("postpone", sitting.id, "Citizen {i}").status()
    }))

    expect (statuses == [200, 409, 409] and sitting.question() == "final")
      or (statuses.sorted() == [201, 409, 409] and sitting.question() == "postpone")
  })
}
