// Agendas and adjournments.
import server/scenarios { anonymous }
import /src/main { with_server }
import /src/scenes { Canton, agenda, stage_of }

with scenarios

test "an agenda takes only recommended motions that are on no other" {
  with_server(() => {
    canton = Canton()
    (first, second, unreviewed) = (canton.prepare(), canton.prepare(), canton.submit())
    (spring, autumn) = (canton.plan([first]), canton.plan([]))
    expect canton.clerk.put("{autumn}/agenda", agenda([second, unreviewed])).status() == 409
    expect canton.clerk.put("{autumn}/agenda", agenda([second, first])).status() == 409
    expect canton.clerk.put("{autumn}/agenda", agenda([second, second])).status() == 400
    expect canton.clerk.put("{autumn}/agenda", agenda([second, "nothing"])).status() == 400
    expect stage_of(first) == "on_agenda" and stage_of(second) == "recommended"
    expect canton.citizen.post("/motions/{first}/withdrawal", "").status() == 409

    expect canton.clerk.put("{spring}/agenda", agenda([second])).status() == 200
    expect canton.clerk.put("{autumn}/agenda", agenda([first])).status() == 200
    expect anonymous().get(autumn).text_at("agenda.0.motion") == first
    expect anonymous().get("/assemblies").int_at("assemblies.size") == 2
  })
}

test "an adjournment frees the motions that weren't reached" {
  with_server(() => {
    canton = Canton()
    ids = [canton.prepare(), canton.prepare(), canton.prepare()]
    assembly = canton.convene(ids)
    _ = canton.close_debate(assembly, ids[0])
    expect canton.chair.post("{assembly}/adjourn", "").text_at("error") == "voting"
    _ = canton.vote(assembly, ids[0], "final", "yes")
    expect canton.chair.post("{assembly}/adjourn", "").text_at("status") == "closed"
    expect ids.map(id => stage_of(id)) == ["adopted", "recommended", "recommended"]
    expect canton.close_debate(assembly, ids[1]).text_at("error") == "wrong_status"
    expect canton.close_debate(canton.convene(ids[1..]), ids[1]).status() == 200
  })
}
