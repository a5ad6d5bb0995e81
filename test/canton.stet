// Steps that the scripts share. A script starts in an empty folder, with the program's path in
// PROGRAM, a free port in PORT, and its address in URL.
import exec
import json { Json }
import settings
import web

const longest_wait = 2s  // for the next question, with room for a slow and busy machine

// Starts the server, and waits until it says that it's ready.
pub fn start(memory: Setting) -> exec.Child {
  program = settings.program("PROGRAM") else panic("PROGRAM isn't set")
  options = exec.Start {
    output: :pipe,
    error: :inherit,
    overrides: exec.any_environment(),
    settings: [
      exec.EnvVar { name: "REGISTRAR_NAME", value: "registrar" },
      exec.EnvVar { name: "REGISTRAR_PASSWORD", value: "a long password" },
      exec.EnvVar { name: "STET_MEMORY", value: memory },
    ],
  }

  :started(server) = exec.start(program, options) else panic("the server didn't start")
  if Exec.stream(server, :output)?.next() is none { panic("the server didn't start") }
  server
}

fn server_url() -> Url { settings.url("URL") else panic("URL isn't set") }

pub fn guest() -> web.Client { web.Client { site: web.site(server_url()) } }

// Fails unless the reply is a 2xx.
pub fn send(client: web.Client, method: Str, path: Url, body: json.Whole = `{}`) -> json.Doc {
  began = Clock.monotonic()
  reply = client.request(path, web.Request { method, body: :json(body), max_body: 32 << 20 })
  waited = Clock.monotonic() - began
  if waited > longest_wait { panic("a reply took {waited}") }
  reply.json()
}

pub fn sign_in(path: Url, name: Str) -> web.Client {
  login = json.object().put("name", name).put("password", "a long password").finish()
  token = guest().post_json<Session>(path, login).token
  web.Client { ..guest(), auth: web.bearer_from_secret(token, server_url()) }
}

data Session is Json { token: Text }

// Each person is named for their role.
pub fn enroll(registrar: web.Client, role: Str, number: Int = 0) -> web.Client {
  name = "{role}{number}"
  person = sign_in("/join", name)
  _ = send(registrar, "PUT", "/people/{name}", json.object().put("role", role).finish())
  person
}

pub data Canton {
  registrar: web.Client,
  citizen: web.Client,
  reviewer: web.Client,
  court: web.Client,
  council: web.Client,
  clerk: web.Client,
  chair: web.Client,
}

pub fn Canton.new() -> Canton {
  registrar = sign_in("/login", "registrar")
  Canton {
    registrar,
    citizen: enroll(registrar, "citizen"),
    reviewer: enroll(registrar, "reviewer"),
    court: enroll(registrar, "court"),
    council: enroll(registrar, "council"),
    clerk: enroll(registrar, "clerk"),
    chair: enroll(registrar, "chair"),
  }
}

// It has as many clauses as a motion may.
pub fn motion(clause_size: Size = 1_300) -> Text {
  clauses = List.filled(200, "c".repeat(clause_size))
  json.object().put("title", "Roads").put("clauses", clauses).finish()
}

data Question is Json { id: Text, answers: List<Text> }

// Gives each question on the motion its first answer, and returns how many there were.
pub fn Canton.answer_all(self, assembly: Str, id: Str) -> Int {
  floor = send(guest(), "GET", "/assemblies/{assembly}/floor")
  var question = floor.at("question").decode<Question>(), count = 0
  loop {
    shown = json.object().put("question", question.id).put("answer", question.answers[0]).finish()
    reply = send(@chair, "POST", "/assemblies/{assembly}/votes", shown)
    count += 1
    if question.id == "{id}:final" { return count }
    question = reply.at("floor").at("question").decode<Question>()
  }
}
