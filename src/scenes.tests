// Steps that the tests of the running server share.
import json { Json }
import server/scenarios { Reply, TestClient, anonymous, as_user }
import ./wording { Change, Insertion, Omission, Replacement, Rewording }

pub const server_settings: List<Text> = [
  "REGISTRAR_NAME=registrar",
  "REGISTRAR_PASSWORD=registrar password",
]

// The bodies of requests.

pub const sample_motion =
  `{"title":"Car-free Sundays","clauses":["Four Sundays a year.","In the valley.","From 2028."]}`

pub const sample_assembly =
  `{"title":"Landsgemeinde","rules":{"ranking":["council_last"],"first_procedural":"send_back"}}`

pub const admissible = `{"admissible":true,"reason":"It's within the canton's powers."}`
pub const inadmissible = `{"admissible":false,"reason":"Roads are a federal matter."}`
pub const advice = `{"advice":"reject","reason":"Tourism would suffer."}`
pub const grounds = `{"reason":"These are cantonal roads."}`

// An amendment that replaces one clause.
pub fn replacing(clause: Int, text: Str, needs: [Int] = [], incompatible_with: [Int] = []) -> Text {
  change = Change.replace(Replacement { clause, text })
  json.object()
    .put("mover", "Ann")
    .put("changes", [change])
    .put("needs", needs)
    .put("incompatible_with", incompatible_with)
    .finish()
}

// An amendment that adds one clause.
pub fn inserting(after: Int, text: Str, needs: [Int] = []) -> Text {
  change = Change.insert(Insertion { after, text })
  json.object().put("mover", "Ann").put("changes", [change]).put("needs", needs).finish()
}

pub fn changing(changes: [Change]) -> Text {
  json.object().put("mover", "Ann").put("changes", changes).finish()
}

pub fn amending(
  parent: Int,
  changes: [Change],
  needs: [Int] = [],
  incompatible_with: [Int] = [],
) -> Text {
  json.object()
    .put("mover", "Bo")
    .put("amends", parent)
    .put("changes", changes)
    .put("needs", needs)
    .put("incompatible_with", incompatible_with)
    .finish()
}

pub fn replacement(clause: Int, text: Str) -> Change { :replace(Replacement { clause, text }) }
pub fn rewording(change: Int, text: Str) -> Change { :reword(Rewording { change, text }) }
pub fn dropping(change: Int) -> Change { :drop(Omission { change }) }

pub fn incompatibility(numbers: [Int], reason: Str = "They contradict each other.") -> Text {
  json.object().put("amendments", numbers).put("reason", reason).finish()
}

pub fn maintaining(mover: Str = "Anna Luchsinger") -> Text {
  json.object().put("mover", mover).finish()
}

pub fn agenda(motions: [Text]) -> Text { json.object().put("motions", motions).finish() }

pub fn show_of_hands(id: Str, label: Str, answer: Str) -> Text {
  json.object().put("question", "{id}:{label}").put("answer", answer).finish()
}

// Reading replies.

// Returns the code of a reply that has to be a 409.
pub fn conflict(reply: Reply) -> Text {
  expect reply.status() == 409
  reply.text_at("error")
}

// Returns the code of a reply that has to be a 400.
pub fn bad_request(reply: Reply) -> Text {
  expect reply.status() == 400
  reply.text_at("error")
}

// The record's times are in whole milliseconds.
pub fn is_since(began: Moment, time_json: Str) -> Bool {
  began.ms() <= json.decode<Moment>(time_json).ms() <= Clock.now().ms()
}

pub fn stage_of(id: Str) -> Text { anonymous().get("/motions/{id}").text_at("stage") }

// People, and the steps that they take.

pub fn sign_up(name: Str) -> TestClient {
  as_user(name).with_login(anonymous().post("/join", "name={name}&password={name}+password", :form))
}

pub fn log_in(name: Str) -> TestClient {
  as_user(name)
    .with_login(anonymous().post("/login", "name={name}&password={name}+password", :form))
}

pub fn enroll(registrar: TestClient, name: Str, role: Str) -> TestClient {
  person = sign_up(name)
  expect registrar.put("/people/{name}", json.object().put("role", role).finish()).status() == 200
  person
}

// One person in each role.
pub data Canton {
  registrar: TestClient,
  citizen: TestClient,
  reviewer: TestClient,
  court: TestClient,
  council: TestClient,
  clerk: TestClient,
  chair: TestClient,
}

pub fn Canton.new(prefix: Str = "") -> Canton {
  registrar = log_in("registrar")
  Canton {
    registrar,
    citizen: enroll(registrar, "{prefix}citizen", "citizen"),
    reviewer: enroll(registrar, "{prefix}reviewer", "reviewer"),
    court: enroll(registrar, "{prefix}court", "court"),
    council: enroll(registrar, "{prefix}council", "council"),
    clerk: enroll(registrar, "{prefix}clerk", "clerk"),
    chair: enroll(registrar, "{prefix}chair", "chair"),
  }
}

// Returns the motion's id.
pub fn Canton.submit(self, motion: Str = sample_motion) -> Text {
  @citizen.post("/motions", motion).text_at("id")
}

// Returns the id of a motion that's ready for an agenda.
pub fn Canton.prepare(self, motion: Str = sample_motion) -> Text {
  id = @submit(motion)
  expect @reviewer.post("/motions/{id}/review", admissible).status() == 200
  expect @council.post("/motions/{id}/recommendation", advice).status() == 200
  id
}

pub fn Canton.file(self, id: Str, amendment: Str) -> Reply {
  @clerk.post("/motions/{id}/amendments", amendment)
}

pub fn Canton.rule_on(self, id: Str, number: Int, ruling: Str) -> Reply {
  @chair.post("/motions/{id}/amendments/{number}/ruling", ruling)
}

pub fn Canton.admit(self, id: Str, number: Int) {
  expect @rule_on(id, number, `{"admissible":true}`).text_at("status") == "admitted"
}

// Has the clerk file an amendment, and the chair admit it.
pub fn Canton.amend(self, id: Str, amendment: Str) {
  @admit(id, @file(id, amendment).int_at("number"))
}

pub fn Canton.amend_for_council(self, id: Str, amendment: Str) {
  @admit(id, @council.post("/motions/{id}/amendments", amendment).int_at("number"))
}

pub fn Canton.rule_incompatible(self, id: Str, numbers: [Int]) -> Reply {
  @chair.post("/motions/{id}/incompatibilities", incompatibility(numbers))
}

// Returns the path of a new assembly with that agenda.
pub fn Canton.plan(self, motions: [Text], assembly: Str = sample_assembly) -> Text {
  path = "/assemblies/{@clerk.post("/assemblies", assembly).text_at("id")}"
  expect @clerk.put("{path}/agenda", agenda(motions)).status() == 200
  path
}

// Returns the path of an assembly that's in session.
pub fn Canton.convene(self, motions: [Text], assembly: Str = sample_assembly) -> Text {
  path = @plan(motions, assembly)
  expect @chair.post("{path}/open", "").text_at("status") == "in_session"
  path
}

pub fn Canton.move_to(self, kind: Str, id: Str, mover: Str = "Anna Luchsinger") -> Reply {
  body = json.object().put("kind", kind).put("mover", mover).finish()
  @clerk.post("/motions/{id}/procedural-motions", body)
}

pub fn Canton.close_debate(self, assembly: Str, id: Str) -> Reply {
  @chair.post("{assembly}/close-debate", json.object().put("motion", id).finish())
}

pub fn Canton.vote(self, assembly: Str, id: Str, label: Str, answer: Str) -> Reply {
  @chair.post("{assembly}/votes", show_of_hands(id, label, answer))
}

// A motion with the clauses "A", "B" and "C", before an open assembly.
pub data Sitting { canton: Canton, id: Text, assembly: Text }

// The amendments are filed by the clerk, and admitted.
pub fn Sitting.new(amendments: [Text], ranking: [Text] = []) -> Sitting {
  canton = Canton()
  id = canton.prepare(`{"title":"Letters","clauses":["A","B","C"]}`)
  rules = json.object().put("ranking", ranking).put("first_procedural", "postpone")
  assembly = canton.convene([id], json.object().put("title", "May").object("rules", rules).finish())
  for amendment in amendments { canton.amend(id, amendment) }
  Sitting { canton, id, assembly }
}

pub fn Sitting.file(self, amendment: Str) -> Reply { @canton.file(@id, amendment) }
pub fn Sitting.admit(self, number: Int) { @canton.admit(@id, number) }
pub fn Sitting.amend(self, amendment: Str) { @canton.amend(@id, amendment) }

pub fn Sitting.exclude(self, number: Int) {
  expect @canton.rule_on(@id, number, inadmissible).text_at("status") == "excluded"
}

pub fn Sitting.rule(self, numbers: [Int]) -> Reply { @canton.rule_incompatible(@id, numbers) }

pub fn Sitting.withdraw(self, number: Int) -> Reply {
  @canton.clerk.post("/motions/{@id}/amendments/{number}/withdrawal", "")
}

pub fn Sitting.take_up(self, number: Int, mover: Str = "Anna Luchsinger") -> Reply {
  @canton.clerk.post("/motions/{@id}/amendments/{number}/take-up", maintaining(mover))
}

// Returns the message of a refusal, which has to leave the amendments and the floor as they were.
pub fn Sitting.refuse_take_up(self, number: Int) -> Text {
  (listed, floor) = (@show("amendments"), @floor())
  reply = @take_up(number)
  expect conflict(reply) == "cannot_take_up"
  expect @show("amendments").body == listed.body and @floor().body == floor.body
  reply.text_at("message")
}

pub fn Sitting.withdraw_procedural(self, kind: Str) {
  expect @canton.clerk.delete("/motions/{@id}/procedural-motions/{kind}").status() == 204
}

pub fn Sitting.close_debate(self) { expect @canton.close_debate(@assembly, @id).status() == 200 }

pub fn Sitting.vote(self, label: Str, answer: Str) {
  expect @canton.vote(@assembly, @id, label, answer).status() == 200
}

pub fn Sitting.carry(self, labels: [Str]) {
  for label in labels { @vote(label, "yes") }
}

pub fn Sitting.floor(self) -> Reply { anonymous().get("{@assembly}/floor") }

pub fn Sitting.groups(self) -> Text { @floor().json_at("business.groups") }

pub fn Sitting.sub_groups(self) -> Text { @floor().json_at("business.sub_groups") }

pub fn Sitting.question(self) -> Text { copy @floor().text_at("question.id").trim_prefix("{@id}:") }

// Reads the motion's "amendments", "minutes" or "wording".
pub fn Sitting.show(self, page: Str) -> Reply { anonymous().get("/motions/{@id}/{page}") }

// Reads one field of an amendment, as JSON.
pub fn Sitting.field(self, number: Int, name: Str) -> Text {
  @show("amendments").json_at("amendments.{number - 1}.{name}")
}

// A change as it's sent and listed, with none of the server's own types.
pub data SentChange { action: Text, clause: Int?, after: Int?, text: Text? }
pub SentChange is Json

// An amendment as it's listed, but for who withdrew it and who took it up.
pub data Listed { number: Int, changes: [SentChange; 1], status: Text, fell_with: Int? }
pub Listed is Json

pub fn Sitting.listed(self) -> List<Listed> {
  json.decode<List<Listed>>(@show("amendments").json_at("amendments"))
}

pub fn Sitting.statuses(self) -> List<Text> { @listed().map(amendment => amendment.status) }

// 1 and 3 are rivals, and so are 2 and 4. Each pair waits for the other.
pub fn circle() -> List<Text> {
  [
    replacing(1, "a"),
    replacing(2, "b"),
    replacing(1, "c", needs: [2]),
    replacing(2, "d", needs: [1]),
  ]
}
