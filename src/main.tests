// Runs the real server on a simulated network, disk and clock. The scenes in src/scenes/ use that
// for one subject each, and the search here tries all of the routes together.
import server/access_test { Customer }
import server/request_search
import server/scenarios
import ./scenes {
  Canton, admissible, amending, grounds, inadmissible, maintaining, replacing, rewording,
  server_settings,
}

with scenarios

pub fn with_server(scene: fn()) { scenarios.run(main, settings: server_settings, scene) }

// The search replays parts of this as other people, in other orders and with other values.
fn set_up_canton(name: Str) -> Customer {
  canton = Canton(name)
  contested = canton.submit()
  _ = canton.reviewer.post("/motions/{contested}/review", inadmissible)
  _ = canton.citizen.post("/motions/{contested}/appeal", grounds)
  _ = canton.court.post("/motions/{contested}/appeal/ruling", admissible)
  _ = canton.citizen.post("/motions/{canton.submit()}/withdrawal", "")
  _ = canton.chair.post("{canton.convene([canton.prepare()])}/adjourn", "")

  id = canton.prepare()
  canton.amend(id, replacing(1, "a"))
  canton.amend(id, replacing(1, "b"))
  canton.amend(id, replacing(2, "c", needs: [1]))
  canton.amend(id, amending(2, [rewording(1, "d")]))
  _ = canton.rule_incompatible(id, [2, 3])
  _ = canton.clerk.post("/motions/{id}/amendments/3/withdrawal", "")
  assembly = canton.convene([id, canton.prepare()])
  for kind in ["postpone", "send_back"] { _ = canton.move_to(kind, id) }
  _ = canton.clerk.delete("/motions/{id}/procedural-motions/send_back")
  _ = canton.clerk.post("/motions/{id}/amendments/2/withdrawal", "")
  _ = canton.close_debate(assembly, id)
  _ = canton.clerk.post("/motions/{id}/amendments/2/take-up", maintaining())
  for (label, answer) in [
    ("postpone", "no"),
    ("amendment-4", "yes"),
    ("contest-1-2", "amendment-2"),
    ("amendment-2", "yes"),
    ("final", "yes"),
  ] {
    _ = canton.vote(assembly, id, label, answer)
  }

  Customer {
    people: [
      canton.chair,
      canton.clerk,
      canton.council,
      canton.court,
      canton.reviewer,
      canton.citizen,
    ],
    staff: [canton.registrar],
  }
}

// This fails if a generated request breaks a rule on the stored data, causes a panic or gets a 500.
test "no sequence of requests breaks a rule" (seed: request_search.Seed) {
  set_time_limit(5m)
  request_search.run(with_server, seed, set_up_canton)
}
