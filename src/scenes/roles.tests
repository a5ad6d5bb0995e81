// Who may do what.
import server/scenarios { Reply, anonymous }
import /src/main { with_server }
import /src/scenes {
  Canton, admissible, advice, agenda, enroll, grounds, inadmissible, incompatibility, log_in,
  maintaining, replacing, sample_assembly, sample_motion, show_of_hands, sign_up,
}

with scenarios

test "only the registrar gives roles" {
  with_server(() => {
    (registrar, ann) = (log_in("registrar"), sign_up("ann"))
    expect ann.put("/people/ann", `{"role":"chair"}`).status() == 403
    expect registrar.put("/people/ann", `{"role":"king"}`).status() == 400
    expect registrar.put("/people/nobody", `{"role":"chair"}`).status() == 404
    expect registrar.put("/people/ann", `{"role":"chair"}`).text_at("role") == "chair"
  })
}

test "someone who is struck off the roll loses their rights at once" {
  with_server(() => {
    canton = Canton()
    id = canton.submit()
    expect canton.clerk.get("/people").status() == 403
    expect canton.clerk.delete("/people/reviewer").status() == 403
    expect canton.registrar.delete("/people/reviewer").status() == 204
    expect canton.registrar.get("/people").int_at("people.size") == 5
    expect canton.reviewer.post("/motions/{id}/review", admissible).status() == 403
  })
}

test "only the author appeals or withdraws, and nobody rules on their own case" {
  with_server(() => {
    canton = Canton()
    path = "/motions/{canton.submit()}"
    other = enroll(canton.registrar, "other", "citizen")
    expect other.post("{path}/withdrawal", "").text_at("error") == "not_author"

    _ = canton.registrar.put("/people/citizen", `{"role":"reviewer"}`)
    expect canton.citizen.post("{path}/review", admissible).text_at("error") == "own_case"
    _ = canton.reviewer.post("{path}/review", inadmissible)
    expect other.post("{path}/appeal", grounds).text_at("error") == "not_author"
    expect canton.citizen.post("{path}/appeal", grounds).status() == 200

    for judge in [canton.citizen, canton.reviewer] {
      _ = canton.registrar.put("/people/{judge.name}", `{"role":"court"}`)
      expect judge.post("{path}/appeal/ruling", admissible).text_at("error") == "own_case"
    }

    ruling = canton.court.post("{path}/appeal/ruling", inadmissible)
    expect ruling.text_at("stage") == "finally_excluded"
  })
}

// Sends a request as everyone whose name isn't in `allowed`, and then as the first who is.
fn Canton.only(self, allowed: [Str], method: Str, path: Str, body: Str = "") -> Reply {
  expect anonymous().call(method, path, body).status() == 401
  everyone = [@registrar, @citizen, @reviewer, @court, @council, @clerk, @chair]
  for person in everyone {
    if not allowed.has(person.name) { expect person.call(method, path, body).status() == 403 }
  }

  sender = everyone.first_where(person => person.name == allowed[0]) else panic("no such person")
  reply = sender.call(method, path, body)
  expect reply.status() < 300
  reply
}

test "each step of the procedure is refused to every other role" {
  with_server(() => {
    canton = Canton()
    id = canton.only(["citizen"], "POST", "/motions", sample_motion).text_at("id")
    motion = "/motions/{id}"
    _ = canton.only(["citizen"], "POST", "/motions/{canton.submit()}/withdrawal")
    _ = canton.only(["reviewer"], "POST", "{motion}/review", inadmissible)
    _ = canton.only(["citizen"], "POST", "{motion}/appeal", grounds)
    _ = canton.only(["court"], "POST", "{motion}/appeal/ruling", admissible)
    _ = canton.only(["council"], "POST", "{motion}/recommendation", advice)
    _ = canton.only(["council", "clerk"], "POST", "{motion}/amendments", replacing(1, "a"))
    _ = canton.only(["chair"], "POST", "{motion}/amendments/1/ruling", admissible)
    canton.amend(id, replacing(2, "b"))
    _ = canton.only(["chair"], "POST", "{motion}/incompatibilities", incompatibility([1, 2]))
    _ = canton.only(["clerk"], "POST", "{motion}/amendments/1/withdrawal")
    _ = canton.only(["clerk"], "POST", "{motion}/amendments/1/take-up", maintaining())
    _ = canton.clerk.post("{motion}/amendments/1/withdrawal", "")

    created = canton.only(["clerk"], "POST", "/assemblies", sample_assembly)
    assembly = "/assemblies/{created.text_at("id")}"
    _ = canton.only(["clerk"], "PUT", "{assembly}/agenda", agenda([id, canton.prepare()]))
    _ = canton.only(["chair"], "POST", "{assembly}/open")
    postponement = `{"kind":"postpone","mover":"Bo"}`
    _ = canton.only(["clerk"], "POST", "{motion}/procedural-motions", postponement)
    _ = canton.only(["clerk"], "DELETE", "{motion}/procedural-motions/postpone")
    _ = canton.only(["chair"], "POST", "{assembly}/close-debate", "\{\"motion\":\"{id}\"}")
    _ = canton.vote(assembly, id, "amendment-2", "no")
    _ = canton.only(["chair"], "POST", "{assembly}/votes", show_of_hands(id, "final", "yes"))
    _ = canton.only(["chair"], "POST", "{assembly}/adjourn")
  })
}
