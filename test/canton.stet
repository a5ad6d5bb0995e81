// Steps that the scripts share. A script starts in an empty folder, with the program's path in
// PROGRAM, a free port in PORT, and its address in URL.
import exec
import json { Json }
import settings
import web

const longest_wait = 2s  // for the next question, with room for a slow and busy machine
const agenda_size = 10
const rival_count = 10

// Starts the server, and waits until it says that it's ready.
pub fn start(memory: Setting) -> exec.Child {
  program = settings.program("PROGRAM") else panic("PROGRAM isn't set")
  options = exec.Start {
    output: :pipe,
    error: :inherit,
    overrides: exec.any_environment(),
    settings: [
      exec.EnvVar { name: "REGISTRAR_NAME", value: "registrar" },
      exec.EnvVar { name: "REGISTRAR_PASSWORD", value: "a long password" },
      exec.EnvVar { name: "STET_MEMORY", value: memory },
    ],
  }

  :started(server) = exec.start(program, options) else panic("the server didn't start")
  if Exec.stream(server, :output)?.next() is none { panic("the server didn't start") }
  server
}

// Kills the server, and starts it again on the same data.
pub fn restart(take server: exec.Child, memory: Setting) -> exec.Child {
  _ = exec.stop(server, :kill, 0s)
  start(memory)
}

pub fn stop(take server: exec.Child) {
  if exec.stop(server, :term, 10s) is not :exited(0) { panic("the server didn't stop cleanly") }
}

fn server_url() -> Url { settings.url("URL") else panic("URL isn't set") }

pub fn guest() -> web.Client { web.Client { site: web.site(server_url()) } }

// Fails unless the reply is a 2xx.
pub fn send(client: web.Client, method: Str, path: Url, body: json.Whole = `{}`) -> json.Doc {
  began = Clock.monotonic()
  reply = client.request(path, web.Request { method, body: :json(body), max_body: 32 << 20 })
  waited = Clock.monotonic() - began
  if waited > longest_wait { panic("a reply took {waited}") }
  reply.json()
}

pub fn posting(body: json.Whole) -> web.Request {
  web.Request { method: "POST", body: :json(body) }
}

// Returns true if the reply has that status, and false if it's a 507 with the code `refusal`. Any
// other reply is a fault.
pub fn is_taken(
  client: web.Client,
  path: Url,
  request: web.Request,
  status: Int = 201,
  refusal: Str = "no_room",
) -> Bool {
  :response(reply) = client.send(path, request) else panic("no reply")
  if reply.status == status { return true }
  code = copy reply.json().at("error").text()
  if reply.status != 507 or code != refusal { panic("a request got {reply.status} {code}") }
  false
}

pub fn sign_in(path: Url, name: Str) -> web.Client {
  login = json.object().put("name", name).put("password", "a long password").finish()
  token = guest().post_json<Session>(path, login).token
  web.Client { ..guest(), auth: web.bearer_from_secret(token, server_url()) }
}

data Session is Json { token: Text }

// Each person is named for their role.
fn enroll(registrar: web.Client, role: Str, number: Int = 0) -> web.Client {
  name = "{role}{number}"
  person = sign_in("/join", name)
  _ = send(registrar, "PUT", "/people/{name}", json.object().put("role", role).finish())
  person
}

// They're numbered from 1, since a canton has a citizen of its own.
pub fn enroll_citizens(registrar: web.Client, count: Size) -> List<web.Client> {
  List.filled_by(count, index => enroll(registrar, "citizen", index + 1))
}

pub data Canton {
  registrar: web.Client,
  citizen: web.Client,
  reviewer: web.Client,
  court: web.Client,
  council: web.Client,
  clerk: web.Client,
  chair: web.Client,
}

pub fn Canton.new() -> Canton {
  registrar = sign_in("/login", "registrar")
  Canton {
    registrar,
    citizen: enroll(registrar, "citizen"),
    reviewer: enroll(registrar, "reviewer"),
    court: enroll(registrar, "court"),
    council: enroll(registrar, "council"),
    clerk: enroll(registrar, "clerk"),
    chair: enroll(registrar, "chair"),
  }
}

// It has as many clauses as a motion may.
pub fn motion(clause_size: Size = 1_300) -> Text {
  clauses = List.filled(200, "c".repeat(clause_size))
  json.object().put("title", "Roads").put("clauses", clauses).finish()
}

// Returns the new motion's id.
pub fn Canton.submit(self, body: json.Whole) -> Text {
  copy send(@citizen, "POST", "/motions", body).at("id").text()
}

pub fn Canton.review(self, id: Str, is_admissible: Bool) {
  _ = send(@reviewer, "POST", "/motions/{id}/review", finding(is_admissible))
}

pub fn Canton.uphold_appeal(self, id: Str) {
  _ = send(@court, "POST", "/motions/{id}/appeal/ruling", finding(true))
}

fn finding(is_admissible: Bool) -> Text {
  reason = if is_admissible { "Yes." } else { "No." }
  json.object().put("admissible", is_admissible).put("reason", reason).finish()
}

pub fn Canton.recommend(self, id: Str) {
  _ = send(@council, "POST", "/motions/{id}/recommendation", `{"advice":"amend","reason":"No."}`)
}

// Has the clerk file an amendment, and the chair admit it.
pub fn Canton.amend(self, id: Str, amendment: json.Whole) {
  number = send(@clerk, "POST", "/motions/{id}/amendments", amendment).at("number").int()
  _ = send(@chair, "POST", "/motions/{id}/amendments/{number}/ruling", `{"admissible":true}`)
}

// Returns the id of a motion that has rival amendments, and is ready for an agenda.
pub fn Canton.prepare(self) -> Text {
  id = @submit(`{"title":"Letters","clauses":["A","B","C"]}`)
  @review(id, true)
  @recommend(id)
  for _ in 0..rival_count {
    @amend(id, `{"mover":"Ann","changes":[{"action":"replace","clause":1,"text":"P"}]}`)
  }

  id
}

// Returns the id of an assembly that's in session.
pub fn Canton.convene(self, agenda: [Text], ranking: [Text] = []) -> Text {
  rules = json.object().put("ranking", ranking).put("first_procedural", "postpone")
  plan = json.object().put("title", "May").object("rules", rules).finish()
  assembly = copy send(@clerk, "POST", "/assemblies", plan).at("id").text()
  listing = json.object().put("motions", agenda).finish()
  _ = send(@clerk, "PUT", "/assemblies/{assembly}/agenda", listing)
  _ = send(@chair, "POST", "/assemblies/{assembly}/open")
  assembly
}

pub fn Canton.close_debate(self, assembly: Str, id: Str) {
  closure = json.object().put("motion", id).finish()
  _ = send(@chair, "POST", "/assemblies/{assembly}/close-debate", closure)
}

data Question is Json { id: Text, answers: List<Text> }

// Gives each question on the motion its first answer, and returns how many there were.
pub fn Canton.answer_all(self, assembly: Str, id: Str) -> Int {
  floor = send(guest(), "GET", "/assemblies/{assembly}/floor")
  var question = floor.at("question").decode<Question>(), count = 0
  loop {
    shown = json.object().put("question", question.id).put("answer", question.answers[0]).finish()
    reply = send(@chair, "POST", "/assemblies/{assembly}/votes", shown)
    count += 1
    if question.id == "{id}:final" { return count }
    question = reply.at("floor").at("question").decode<Question>()
  }
}

// An assembly in session, each of whose motions has rival amendments.
pub data OpenAssembly { id: Text, agenda: List<Text> }

pub fn OpenAssembly.new(canton: Canton) -> OpenAssembly {
  agenda = List.filled_by(agenda_size, _ => canton.prepare())
  OpenAssembly { id: canton.convene(agenda), agenda }
}

// Fails unless every motion reaches its final vote with no refusal, and the assembly closes.
pub fn OpenAssembly.vote_through(self, canton: Canton) {
  for motion_id in @agenda {
    canton.close_debate(@id, motion_id)
    if canton.answer_all(@id, motion_id) != rival_count + 1 { panic("a question is missing") }
  }

  if send(canton.chair, "GET", "/assemblies/{@id}").at("status").text() != "closed" {
    panic("the assembly didn't close")
  }
}
