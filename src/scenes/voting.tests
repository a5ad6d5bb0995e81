// The order of questions, the shows of hands on them, and the wording that results.
import json
import random
import tasks
import server/scenarios { anonymous, power_loss, start }
import /src/main { with_server }
import /src/scenes { Canton, Sitting, agenda, changing, replacing, stage_of }
import /src/wording { Change, Deletion, Insertion, Replacement }

with scenarios

test "each show of hands is answered with the next question" {
  with_server(() => {
    canton = Canton()
    (id, next_id) = (canton.prepare(), canton.prepare())
    canton.amend_for_council(id, replacing(1, "Two Sundays a year."))
    assembly = canton.convene([id, next_id])
    canton.amend(id, replacing(1, "Eight Sundays a year."))
    canton.amend(id, replacing(1, "Every Sunday."))
    canton.amend(id, replacing(3, "From 2030.", needs: [3]))
    expect anonymous().get("{assembly}/floor").json_at("business.groups") == "[[2,3,1],[4]]"

    first = canton.close_debate(assembly, id)
    expect first.text_at("question.id") == "{id}:contest-2-3"
    expect first.text_at("question.text") == "Which do you prefer, amendment 2 or amendment 3?"
    expect first.json_at("question.answers") == `["amendment-2","amendment-3"]`
    expect first.text_at("question.amendments.1.changes.0.text") == "Every Sunday."

    second = canton.vote(assembly, id, "contest-2-3", "amendment-2")
    expect second.text_at("floor.question.id") == "{id}:contest-2-1"
    third = canton.vote(assembly, id, "contest-2-1", "amendment-1")
    expect third.text_at("floor.question.text") == "Shall amendment 1 be adopted?"
    fourth = canton.vote(assembly, id, "amendment-1", "yes")
    expect fourth.text_at("floor.question.text") == "Shall the motion be adopted as amended?"
    last = canton.vote(assembly, id, "final", "yes")
    expect last.text_at("concluded.stage") == "adopted"
    expect last.text_at("floor.business.motion") == next_id

    listed = anonymous().get("/motions/{id}/amendments")
    expect listed.int_at("amendments.1.beaten_by") == 1
    expect listed.int_at("amendments.3.fell_with") == 3

    _ = canton.close_debate(assembly, next_id)
    expect canton.vote(assembly, next_id, "final", "no").text_at("floor.status") == "closed"
    expect anonymous().get(assembly).text_at("agenda.1.outcome") == "rejected"
  })
}

test "a show of hands counts only for the question that's before the assembly" {
  with_server(() => {
    canton = Canton()
    (id, next_id) = (canton.prepare(), canton.prepare())
    canton.amend(id, replacing(1, "a"))
    expect canton.chair.post("{canton.plan([])}/open", "").text_at("error") == "empty_agenda"
    assembly = canton.plan([id, next_id])
    expect canton.close_debate(assembly, id).text_at("error") == "wrong_status"
    _ = canton.chair.post("{assembly}/open", "")
    expect canton.clerk.put("{assembly}/agenda", agenda([id])).text_at("error") == "wrong_status"
    expect canton.vote(assembly, id, "amendment-1", "yes").text_at("error") == "wrong_question"
    expect canton.close_debate(assembly, next_id).text_at("error") == "wrong_motion"

    _ = canton.close_debate(assembly, id)
    expect canton.vote(assembly, id, "final", "yes").text_at("error") == "wrong_question"
    expect canton.vote(assembly, id, "amendment-1", "maybe").text_at("error") == "wrong_answer"
    expect canton.vote(assembly, id, "amendment-1", "no").status() == 200
    expect canton.vote(assembly, id, "amendment-1", "no").text_at("error") == "wrong_question"
    expect canton.vote(assembly, id, "final", "yes").status() == 200
    _ = canton.close_debate(assembly, next_id)
    expect canton.vote(assembly, id, "final", "yes").text_at("error") == "wrong_question"
  })
}

test "a contest that anticipates an undecided amendment says so" {
  with_server(() => {
    canton = Canton()
    id = canton.prepare()
    canton.amend(id, replacing(1, "a"))
    canton.amend(id, replacing(2, "b"))
    canton.amend(id, replacing(1, "c", needs: [2]))
    canton.amend(id, replacing(2, "d", needs: [1]))
    expect canton.close_debate(canton.convene([id]), id).json_at("question.assumes") == "[1]"
  })
}

test "the assembly's rules hold when amendments wait for each other in a circle" {
  with_server(() => {
    canton = Canton()
    id = canton.prepare()
    canton.amend_for_council(id, replacing(1, "a"))
    canton.amend(id, replacing(2, "b"))
    canton.amend(id, replacing(1, "c", needs: [2]))
    canton.amend(id, replacing(2, "d", needs: [1]))

    // This assembly takes the council's amendment last.
    closed = canton.close_debate(canton.convene([id]), id)
    expect closed.json_at("business.groups") == "[[2,4],[3,1]]"
    expect closed.text_at("question.id") == "{id}:contest-2-4"
  })
}

test "the groups go by each amendment's first place, and its width counts insertions" {
  with_server(() => {
    canton = Canton()
    id = canton.prepare()
    canton.amend(id, replacing(2, "a"))
    canton.amend(id, replacing(3, "b"))
    canton.amend(
      id,
      `{"mover":"Cy","changes":[{"action":"strike","clause":3},{"action":"insert","after":0,"text":"c"}]}`,
    )

    plan = `{"title":"May","rules":{"ranking":["widest_first"],"first_procedural":"postpone"}}`
    assembly = canton.plan([id], plan)
    expect canton.chair.post("{assembly}/open", "").json_at("business.groups") == "[[3,2],[1]]"

    for kind in ["send_back", "postpone"] { _ = canton.move_to(kind, id) }
    closed = canton.close_debate(assembly, id)
    expect closed.json_at("business.groups") == "[[3,2],[1]]"
    expect closed.text_at("question.id") == "{id}:postpone"
  })
}

test "a clause is settled before a new one that would follow it" {
  with_server(() => {
    canton = Canton()
    id = canton.prepare()
    canton.amend(id, `{"mover":"Cy","changes":[{"action":"insert","after":1,"text":"Buses run."}]}`)
    canton.amend(id, replacing(1, "Every Sunday."))
    expect canton.close_debate(canton.convene([id]), id).json_at("business.groups") == "[[2],[1]]"
  })
}

// The sample motion has seven spots for a change: its three clauses, and the four gaps around them.
fn change_at(spot: Int, text: Str) -> Change {
  if spot % 2 == 0 { return :insert(Insertion { after: spot / 2, text }) }
  :replace(Replacement { clause: spot / 2 + 1, text })
}

test "amendments that are independent are put in the order that they appear in the wording" {
  with_server(() => {
    canton = Canton()
    for seed in 0..12 {
      var spots = List.filled_by(7, spot => spot), rng = random.new(seed)
      rng.shuffle(edit spots)

      // Each amendment's words are its label in a question.
      id = canton.prepare()
      var count = 0
      for chunk in spots.chunks(1 + seed % 3) {
        count += 1
        changes = chunk.map(spot => change_at(spot, "amendment-{count}"))
        canton.amend(id, json.object().put("mover", "Ann").put("changes", changes).finish())
      }

      assembly = canton.convene([id])
      var asked = canton.close_debate(assembly, id).text_at("question.id"), put = List<Text>()
      for _ in 0..count {
        label = copy asked.trim_prefix("{id}:")
        asked = canton.vote(assembly, id, label, "yes").text_at("floor.question.id")
        put.push(label)
      }

      clauses = canton.vote(assembly, id, "final", "yes").json_at("wording.clauses")
      expect put == Set.of(json.decode<List<Text>>(clauses)).keys()
    }
  })
}

test "the final vote returns the wording, with just the amendments that were adopted" {
  with_server(() => {
    canton = Canton()
    id = canton.prepare()
    canton.amend(id, replacing(1, "Every Sunday."))
    canton.amend(id, replacing(1, "Two Sundays a year."))
    canton.amend(
      id,
      `{"mover":"Cy","changes":[{"action":"insert","after":1,"text":"Buses run."},{"action":"strike","clause":2}]}`,
    )
    canton.amend(id, replacing(3, "From 2030.", incompatible_with: [3]))
    assembly = canton.convene([id])
    _ = canton.close_debate(assembly, id)
    for (question, answer) in [
      ("contest-1-2", "amendment-2"),
      ("amendment-2", "yes"),
      ("contest-3-4", "amendment-3"),
      ("amendment-3", "yes"),
    ] {
      expect canton.vote(assembly, id, question, answer).status() == 200
    }

    expect anonymous().get("/motions/{id}/wording").text_at("error") == "not_adopted"
    wording = `{"amendments":[2,3],"clauses":["Two Sundays a year.","Buses run.","From 2028."]}`
    expect canton.vote(assembly, id, "final", "yes").json_at("wording") == wording
    expect anonymous().get("/motions/{id}/wording").body == wording

    minutes = anonymous().get("/motions/{id}/minutes")
    expect minutes.int_at("votes.size") == 5
    expect minutes.text_at("votes.2.question") == "contest-3-4"
    expect minutes.text_at("votes.2.answer") == "amendment-3"
  })
}

test "a motion with every clause struck goes to its final vote, and can be adopted" {
  with_server(() => {
    strikes = List.filled_by(3, index => Change.strike(Deletion { clause: index + 1 }))
    sitting = Sitting([changing(strikes)])
    sitting.close_debate()
    sitting.vote("amendment-1", "yes")
    expect sitting.floor().text_at("question.text") == "Shall the motion be adopted as amended?"
    sitting.vote("final", "yes")
    expect stage_of(sitting.id) == "adopted"
    expect sitting.show("wording").body == `{"amendments":[1],"clauses":[]}`
  })
}

test "a rejected motion has no wording, whatever became of its amendments" {
  with_server(() => {
    canton = Canton()
    id = canton.prepare()
    canton.amend(id, replacing(1, "a"))
    assembly = canton.convene([id])
    _ = canton.close_debate(assembly, id)
    _ = canton.vote(assembly, id, "amendment-1", "yes")
    expect not canton.vote(assembly, id, "final", "no").contains("wording")
    expect anonymous().get("/motions/{id}/wording").text_at("error") == "not_adopted"
  })
}

// Returns the path of an assembly that's about to choose between the motion's two amendments.
fn Canton.reach_contest(self, id: Str) -> Text {
  @amend(id, replacing(1, "a"))
  @amend(id, replacing(1, "b"))
  assembly = @convene([id])
  expect @close_debate(assembly, id).status() == 200
  assembly
}

// With `only: []` there are no faults, and just the order of the server's tasks changes.
test "of two results and a withdrawal that arrive together, just one counts" {
  with_server(() => {
    canton = Canton()
    id = canton.prepare()
    assembly = canton.reach_contest(id)
    statuses = simulate(only: [], () => tasks.map_index(3, i => match i {
      0 => canton.clerk.post("/motions/{id}/amendments/1/withdrawal", "").status()
      else => canton.vote(assembly, id, "contest-1-2", "amendment-{i}").status()
    }))

    expect statuses.sorted() == [200, 409, 409]
    survivor = if statuses[1] == 200 { 1 } else { 2 }
    expect anonymous().get("{assembly}/floor").text_at("question.id") == "{id}:amendment-{survivor}"
  })
}

test "whatever fails, an acknowledged show of hands is kept, and none counts twice" {
  set_time_limit(120s)
  with_server(() => {
    canton = Canton()
    id = canton.prepare()
    assembly = canton.reach_contest(id)
    hands = [("contest-1-2", "amendment-2"), ("amendment-2", "yes"), ("final", "yes")]
    replies =
      simulate(() => hands.map(((label, answer)) => canton.vote(assembly, id, label, answer)))

    saved = anonymous().get("/motions/{id}/minutes").int_at("votes.size")
    for position, reply in replies {
      if reply.end is :status(200) { expect position < saved }
    }

    // A chair who can't tell what was saved sends them all again.
    for position, (label, answer) in hands {
      expect canton.vote(assembly, id, label, answer).status()
        == if position < saved { 409 } else { 200 }
    }

    power_loss()
    start([])
    expect anonymous().get("/motions/{id}/minutes").int_at("votes.size") == 3
    expect anonymous().get("/motions/{id}/wording").text_at("clauses.0") == "b"
    expect anonymous().get(assembly).text_at("agenda.0.outcome") == "adopted"
  })
}
