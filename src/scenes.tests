// Steps that the tests of the running server share.
import json
import server/scenarios { Reply, TestClient, anonymous, as_user }
import ./wording { Change, Insertion, Omission, Replacement, Rewording }

pub const server_settings: List<Text> = [
  "REGISTRAR_NAME=registrar",
  "REGISTRAR_PASSWORD=registrar password",
]

pub fn sign_up(name: Str) -> TestClient {
  as_user(name).with_login(anonymous().post("/join", "name={name}&password={name}+password", :form))
}

pub fn log_in(name: Str) -> TestClient {
  as_user(name)
    .with_login(anonymous().post("/login", "name={name}&password={name}+password", :form))
}

pub fn enroll(registrar: TestClient, name: Str, role: Str) -> TestClient {
  person = sign_up(name)
  expect registrar.put("/people/{name}", json.object().put("role", role).finish()).status() == 200
  person
}

// One person in each role.
pub data Canton {
  registrar: TestClient,
  citizen: TestClient,
  reviewer: TestClient,
  court: TestClient,
  council: TestClient,
  clerk: TestClient,
  chair: TestClient,
}

pub fn Canton.new(prefix: Str = "") -> Canton {
  registrar = log_in("registrar")
  Canton {
    registrar,
    citizen: enroll(registrar, "{prefix}citizen", "citizen"),
    reviewer: enroll(registrar, "{prefix}reviewer", "reviewer"),
    court: enroll(registrar, "{prefix}court", "court"),
    council: enroll(registrar, "{prefix}council", "council"),
    clerk: enroll(registrar, "{prefix}clerk", "clerk"),
    chair: enroll(registrar, "{prefix}chair", "chair"),
  }
}

pub const sample_motion =
  `{"title":"Car-free Sundays","clauses":["Four Sundays a year.","In the valley.","From 2028."]}`

pub const admissible = `{"admissible":true,"reason":"It's within the canton's powers."}`
pub const inadmissible = `{"admissible":false,"reason":"Roads are a federal matter."}`
pub const advice = `{"advice":"reject","reason":"Tourism would suffer."}`

// Returns the motion's id.
pub fn Canton.submit(self, motion: Str = sample_motion) -> Text {
  @citizen.post("/motions", motion).text_at("id")
}

// Returns the id of a motion that's ready for an agenda.
pub fn Canton.prepare(self, motion: Str = sample_motion) -> Text {
  id = @submit(motion)
  expect @reviewer.post("/motions/{id}/review", admissible).status() == 200
  expect @council.post("/motions/{id}/recommendation", advice).status() == 200
  id
}

// An amendment that replaces one clause.
pub fn replacing(clause: Int, text: Str, needs: [Int] = [], incompatible_with: [Int] = []) -> Text {
  change = Change.replace(Replacement { clause, text })
  json.object()
    .put("mover", "Ann")
    .put("changes", [change])
    .put("needs", needs)
    .put("incompatible_with", incompatible_with)
    .finish()
}

// An amendment that adds one clause.
pub fn inserting(after: Int, text: Str, needs: [Int] = []) -> Text {
  change = Change.insert(Insertion { after, text })
  json.object().put("mover", "Ann").put("changes", [change]).put("needs", needs).finish()
}

pub fn changing(changes: [Change]) -> Text {
  json.object().put("mover", "Ann").put("changes", changes).finish()
}

pub fn amending(
  parent: Int,
  changes: [Change],
  needs: [Int] = [],
  incompatible_with: [Int] = [],
) -> Text {
  json.object()
    .put("mover", "Bo")
    .put("amends", parent)
    .put("changes", changes)
    .put("needs", needs)
    .put("incompatible_with", incompatible_with)
    .finish()
}

pub fn replacement(clause: Int, text: Str) -> Change { :replace(Replacement { clause, text }) }
pub fn rewording(change: Int, text: Str) -> Change { :reword(Rewording { change, text }) }
pub fn dropping(change: Int) -> Change { :drop(Omission { change }) }

pub fn incompatibility(numbers: [Int], reason: Str = "They contradict each other.") -> Text {
  json.object().put("amendments", numbers).put("reason", reason).finish()
}

pub fn Canton.rule_incompatible(self, id: Str, numbers: [Int]) -> Reply {
  @chair.post("/motions/{id}/incompatibilities", incompatibility(numbers))
}

// Has the clerk file an amendment, and the chair admit it.
pub fn Canton.amend(self, id: Str, amendment: Str) {
  number = @clerk.post("/motions/{id}/amendments", amendment).int_at("number")
  ruling = @chair.post("/motions/{id}/amendments/{number}/ruling", `{"admissible":true}`)
  expect ruling.text_at("status") == "admitted"
}

pub const sample_assembly =
  `{"title":"Landsgemeinde","rules":{"ranking":["council_last"],"first_procedural":"send_back"}}`

pub fn agenda(motions: [Text]) -> Text { json.object().put("motions", motions).finish() }

// Returns the path of a new assembly with that agenda.
pub fn Canton.plan(self, motions: [Text], assembly: Str = sample_assembly) -> Text {
  path = "/assemblies/{@clerk.post("/assemblies", assembly).text_at("id")}"
  expect @clerk.put("{path}/agenda", agenda(motions)).status() == 200
  path
}

// Returns the path of an assembly that's in session.
pub fn Canton.convene(self, motions: [Text], assembly: Str = sample_assembly) -> Text {
  path = @plan(motions, assembly)
  expect @chair.post("{path}/open", "").text_at("status") == "in_session"
  path
}

pub fn Canton.close_debate(self, assembly: Str, id: Str) -> Reply {
  @chair.post("{assembly}/close-debate", json.object().put("motion", id).finish())
}

pub fn show_of_hands(id: Str, label: Str, answer: Str) -> Text {
  json.object().put("question", "{id}:{label}").put("answer", answer).finish()
}

pub fn Canton.vote(self, assembly: Str, id: Str, label: Str, answer: Str) -> Reply {
  @chair.post("{assembly}/votes", show_of_hands(id, label, answer))
}

pub fn Canton.move_to(self, kind: Str, id: Str) -> Reply {
  body = json.object().put("kind", kind).put("mover", "Bo").finish()
  @clerk.post("/motions/{id}/procedural-motions", body)
}
