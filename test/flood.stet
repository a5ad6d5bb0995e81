// Has citizens send all that a small server will take, and then checks that assemblies can vote.
import exec
import json
import tasks
import web
import ./canton { Canton, enroll, motion, send, start }

const agenda_size = 10
const amendment_count = 10
const senders = 16  // how many requests are under way at once

// A motion, and the position of its author among the citizens.
pub data Submitted { author: Size, id: Text }

pub data Flood { canton: Canton, citizens: List<web.Client>, motions: List<Submitted> }

// Citizens submit 100 short motions each, and then others submit long ones until there's no room.
pub fn Flood.new(canton: Canton, citizen_count: Size, title: Str) -> Flood {
  citizens =
    List.filled_by(citizen_count + 4, index => enroll(canton.registrar, "citizen", index + 1))
  short = json.object().put("title", title).put("clauses", ["A"]).finish()
  motions = tasks.map_index(100 * citizen_count, max_tasks: senders, index => {
    reply = send(citizens[index / 100], "POST", "/motions", short)
    Submitted { author: index / 100, id: reply.at("id").text() }
  })

  long = web.Request { method: "POST", body: :json(motion()) }
  var count = 0
  while is_taken(citizens[citizen_count + count / 100], "/motions", long) { count += 1 }
  Flood { canton, citizens, motions }
}

// Returns false if there was no room for it. Any other refusal is a fault.
fn is_taken(citizen: web.Client, path: Url, request: web.Request) -> Bool {
  :response(reply) = citizen.send(path, request) else panic("no reply")
  if reply.status is 200 | 201 { return true }
  code = copy reply.json().at("error").text()
  if reply.status != 507 or code != "no_room" { panic("a citizen got {reply.status} {code}") }
  false
}

// Has each author take that step, under a key of its own. Returns the motions that found no room.
pub fn Flood.send_for_each(self, step: Str, body: json.Whole) -> List<Submitted> {
  refused = tasks
    .map(@motions, max_tasks: senders, submitted => {
      key = "{step} {submitted.id}"
      request = web.Request {
        method: "POST",
        headers: [("idempotency-key", key)],
        body: :json(body),
      }

      path: Url = "/motions/{submitted.id}/{step}"
      if is_taken(@citizens[submitted.author], path, request) { none } else { some(submitted) }
    })
    .filter_map(each => each)

  Console.print("{refused.size} of {@motions.size} found no room")
  refused
}

pub data Sitting { assembly: Text, agenda: List<Text> }

// Opens an assembly, each of whose motions has rival amendments.
pub fn Sitting.new(canton: Canton) -> Sitting {
  agenda = List.filled_by(agenda_size, _ => prepare(canton))
  plan = `{"title":"May","rules":{"ranking":[],"first_procedural":"postpone"}}`
  assembly = copy send(canton.clerk, "POST", "/assemblies", plan).at("id").text()
  listing = json.object().put("motions", agenda).finish()
  _ = send(canton.clerk, "PUT", "/assemblies/{assembly}/agenda", listing)
  _ = send(canton.chair, "POST", "/assemblies/{assembly}/open")
  Sitting { assembly, agenda }
}

// Returns the id of a motion that's ready for an agenda.
pub fn prepare(canton: Canton) -> Text {
  letters = `{"title":"Letters","clauses":["A","B","C"]}`
  id = copy send(canton.citizen, "POST", "/motions", letters).at("id").text()
  _ = send(canton.reviewer, "POST", "/motions/{id}/review", `{"admissible":true,"reason":"Yes."}`)
  _ = send(
    canton.council,
    "POST",
    "/motions/{id}/recommendation",
    `{"advice":"amend","reason":"No."}`,
  )
  rival = `{"mover":"Ann","changes":[{"action":"replace","clause":1,"text":"P"}]}`
  for number in 1..=amendment_count {
    _ = send(canton.clerk, "POST", "/motions/{id}/amendments", rival)
    _ = send(
      canton.chair,
      "POST",
      "/motions/{id}/amendments/{number}/ruling",
      `{"admissible":true}`,
    )
  }

  id
}

// Fails unless every motion reaches its final vote with no refusal, and the assembly closes.
pub fn Sitting.vote_through(self, canton: Canton) {
  for id in @agenda {
    closure = json.object().put("motion", id).finish()
    _ = send(canton.chair, "POST", "/assemblies/{@assembly}/close-debate", closure)
    if canton.answer_all(@assembly, id) != amendment_count + 1 { panic("a question is missing") }
  }

  if send(canton.chair, "GET", "/assemblies/{@assembly}").at("status").text() != "closed" {
    panic("the assembly didn't close")
  }
}

pub fn restart(take server: exec.Child, memory: Setting) -> exec.Child {
  _ = exec.stop(server, :kill, 0s)
  start(memory)
}
