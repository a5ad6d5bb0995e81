// Has citizens send all that a small server will take.
import json
import tasks
import web
import ./canton { Canton, enroll_citizens, is_taken, motion, posting, send }

const senders = 16  // how many requests are under way at once

// Has the citizens submit motions with clauses of each size in turn, until there's no room for that
// size. None of them goes over their own limit. Returns how many were taken.
pub fn fill_store(citizens: [web.Client], clause_sizes: [Size] = [1_300]) -> Int {
  var count = 0
  for clause_size in clause_sizes {
    request = posting(motion(clause_size))
    while is_taken(citizens[count / 100], "/motions", request) { count += 1 }
  }

  count
}

// A motion, and the position of its author among the citizens.
pub data Submitted { author: Size, id: Text }

pub data Flood { citizens: List<web.Client>, motions: List<Submitted> }

// Citizens submit 100 short motions each, and then others submit long ones until there's no room.
pub fn Flood.new(canton: Canton, citizen_count: Size, title: Str) -> Flood {
  citizens = enroll_citizens(canton.registrar, citizen_count + 4)
  short = json.object().put("title", title).put("clauses", ["A"]).finish()
  motions = tasks.map_index(100 * citizen_count, max_tasks: senders, index => {
    reply = send(citizens[index / 100], "POST", "/motions", short)
    Submitted { author: index / 100, id: reply.at("id").text() }
  })

  _ = fill_store(citizens[citizen_count..])
  Flood { citizens, motions }
}

// Has each author take that step, under a key of its own. Returns the motions that found no room.
pub fn Flood.send_for_each(self, step: Str, body: json.Whole) -> List<Submitted> {
  refused = tasks
    .map(@motions, max_tasks: senders, submitted => {
      key = "{step} {submitted.id}"
      request = web.Request { ..posting(body), headers: [("idempotency-key", key)] }
      path: Url = "/motions/{submitted.id}/{step}"
      if is_taken(@citizens[submitted.author], path, request, status: 200) { return none }
      some(submitted)
    })
    .filter_map(each => each)

  Console.print("{refused.size} of {@motions.size} found no room")
  refused
}
