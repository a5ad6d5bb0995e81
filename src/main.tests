// These tests run the real server on a simulated network, disk and clock.
import server/scenarios { anonymous }
import ./scenes { Canton, log_in, sample_motion, server_settings, sign_up }

with scenarios

fn with_server(scene: fn()) { scenarios.run(main, settings: server_settings, scene) }

test "only the registrar gives roles" {
  with_server(() => {
    (registrar, ann) = (log_in("registrar"), sign_up("ann"))
    expect ann.put("/people/ann", `{"role":"chair"}`).status() == 403
    expect registrar.put("/people/ann", `{"role":"king"}`).status() == 400
    expect registrar.put("/people/nobody", `{"role":"chair"}`).status() == 404
    expect registrar.put("/people/ann", `{"role":"chair"}`).text_at("role") == "chair"
  })
}

test "an enrolled citizen submits a motion, and anyone can read it" {
  with_server(() => {
    canton = Canton()
    expect sign_up("stranger").post("/motions", sample_motion).text_at("error") == "not_enrolled"
    expect canton.chair.post("/motions", sample_motion).text_at("error") == "wrong_role"

    shown = anonymous().get("/motions/{canton.submit()}")
    expect shown.text_at("stage") == "submitted" and shown.text_at("author") == "citizen"
    expect shown.text_at("clauses.1") == "In the valley."
    expect anonymous().get("/motions/nothing").status() == 404
  })
}

test "a motion needs a title and clauses that say something" {
  with_server(() => {
    citizen = Canton().citizen
    expect citizen.post("/motions", `{"title":" ","clauses":["a"]}`).status() == 400
    expect citizen.post("/motions", `{"title":"a","clauses":[]}`).status() == 400
    expect citizen.post("/motions", `{"title":"a","clauses":["a","\u00a0"]}`).status() == 400
  })
}

test "a citizen may submit 100 motions, which are listed in pages" {
  with_server(() => {
    canton = Canton()
    for _ in 0..100 { _ = canton.submit() }
    expect canton.citizen.post("/motions", sample_motion).text_at("error") == "too_many"

    first = anonymous().get("/motions?limit=60")
    expect first.int_at("motions.size") == 60
    expect anonymous().get("/motions?from={first.text_at("next")}").int_at("motions.size") == 40
  })
}
