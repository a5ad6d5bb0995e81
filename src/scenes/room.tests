// What the public may store while memory is short. The scripts in test/ check that this leaves room
// for the procedure.
import runtime
import server/scenarios { anonymous }
import /src/main { with_server }
import /src/scenes { Canton, conflict, grounds, inadmissible, sample_motion, sign_up }

with scenarios

test "new motions and accounts are refused while memory is short" {
  with_server(() => {
    canton = Canton()
    keyed = canton.citizen.with_header("idempotency-key", "first motion")
    id = keyed.post("/motions", sample_motion).text_at("id")

    runtime.simulate_memory_shortage(true)
    expect canton.citizen.post("/motions", sample_motion).text_at("error") == "no_room"
    expect anonymous().post("/join", "name=ann&password=ann+password", :form).text_at("error")
      == "no_room"
    expect keyed.post("/motions", sample_motion).text_at("id") == id

    runtime.simulate_memory_shortage(false)
    expect canton.citizen.post("/motions", sample_motion).status() == 201
  })
}

test "an appeal or a withdrawal is refused while memory is short, and can be sent again" {
  step = each("appeal", "withdrawal")
  with_server(() => {
    canton = Canton()
    path = "/motions/{canton.submit()}"
    if step == "appeal" { _ = canton.reviewer.post("{path}/review", inadmissible) }
    body = if step == "appeal" { grounds } else { "" }
    (keyed, shown) = (canton.citizen.with_header("idempotency-key", "step"), anonymous().get(path))

    runtime.simulate_memory_shortage(true)
    for citizen in [canton.citizen, keyed] {
      refused = citizen.post("{path}/{step}", body)
      expect refused.status() == 507 and refused.text_at("error") == "no_room"
    }

    expect anonymous().get(path).body == shown.body

    runtime.simulate_memory_shortage(false)
    accepted = keyed.post("{path}/{step}", body)
    expect accepted.status() == 200

    runtime.simulate_memory_shortage(true)
    expect keyed.post("{path}/{step}", body).body == accepted.body
    expect conflict(canton.citizen.post("{path}/{step}", body)) == "wrong_stage"
  })
}

test "a citizen or a stranger can't log in while memory is short, but can log out" {
  with_server(() => {
    people = [Canton().citizen, sign_up("ann")]
    runtime.simulate_memory_shortage(true)
    for person in people {
      login = "name={person.name}&password={person.name}+password"
      expect anonymous().post("/login", login, :form).text_at("error") == "no_room"
      expect person.post("/logout", "").status() == 204
    }
  })
}
