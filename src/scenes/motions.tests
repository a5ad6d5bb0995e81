// A motion's way from its author to the council's recommendation, or to its withdrawal.
import server/scenarios { anonymous }
import /src/main { with_server }
import /src/scenes {
  Canton, admissible, advice, grounds, inadmissible, replacing, sample_motion, sign_up,
}

with scenarios

test "an enrolled citizen submits a motion, and anyone can read it" {
  with_server(() => {
    canton = Canton()
    expect sign_up("stranger").post("/motions", sample_motion).text_at("error") == "not_enrolled"
    expect canton.chair.post("/motions", sample_motion).text_at("error") == "wrong_role"

    shown = anonymous().get("/motions/{canton.submit()}")
    expect shown.text_at("stage") == "submitted" and shown.text_at("author") == "citizen"
    expect shown.text_at("clauses.1") == "In the valley."
    expect anonymous().get("/motions/nothing").status() == 404
  })
}

test "a motion needs a title and clauses that say something" {
  with_server(() => {
    citizen = Canton().citizen
    expect citizen.post("/motions", `{"title":" ","clauses":["a"]}`).status() == 400
    expect citizen.post("/motions", `{"title":"a","clauses":[]}`).status() == 400
    expect citizen.post("/motions", `{"title":"a","clauses":["a","\u00a0"]}`).status() == 400
  })
}

test "a citizen may submit 100 motions, which are listed in pages" {
  with_server(() => {
    canton = Canton()
    for _ in 0..100 { _ = canton.submit() }
    expect canton.citizen.post("/motions", sample_motion).text_at("error") == "too_many"

    first = anonymous().get("/motions?limit=60")
    expect first.int_at("motions.size") == 60
    expect anonymous().get("/motions?from={first.text_at("next")}").int_at("motions.size") == 40
  })
}

test "an excluded motion wins its appeal, and gets a recommendation" {
  with_server(() => {
    canton = Canton()
    path = "/motions/{canton.submit()}"
    expect canton.reviewer.post("{path}/review", inadmissible).text_at("stage") == "excluded"
    expect canton.council.post("{path}/recommendation", advice).text_at("error") == "wrong_stage"
    expect canton.citizen.post("{path}/appeal", grounds).text_at("stage") == "under_appeal"
    expect canton.court.post("{path}/appeal/ruling", admissible).text_at("stage") == "admissible"
    expect canton.council.post("{path}/recommendation", advice).text_at("stage") == "recommended"

    shown = anonymous().get(path)
    expect shown.text_at("history.0.reason") == "Roads are a federal matter."
    expect shown.text_at("history.2.by") == "court"
    expect shown.text_at("history.3.step") == "recommend_rejection"
  })
}

test "a motion can't be withdrawn from under an admitted amendment" {
  with_server(() => {
    canton = Canton()
    id = canton.prepare()
    path = "/motions/{id}"
    canton.amend(id, replacing(1, "a"))
    canton.amend(id, replacing(2, "b", needs: [1]))
    _ = canton.file(id, replacing(3, "c"))
    expect canton.citizen.post("{path}/withdrawal", "").text_at("error") == "has_amendments"

    expect canton.clerk.post("{path}/amendments/1/withdrawal", "").text_at("status") == "withdrawn"
    listed = anonymous().get("{path}/amendments")
    expect listed.text_at("amendments.1.status") == "fallen"
    expect listed.int_at("amendments.1.fell_with") == 1

    expect canton.citizen.post("{path}/withdrawal", "").text_at("stage") == "withdrawn"
    expect canton.rule_on(id, 3, admissible).text_at("error") == "wrong_stage"
  })
}
