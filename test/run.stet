// Takes the largest motions that the limits allow through the built server, with real sockets and
// files, after citizens have submitted all that it will take.
import json { Json }
import web
import ./canton { Canton, enroll_citizens, guest, motion, posting, restart, send, start, stop }
import ./flood { fill_store }

const size = 200  // the most clauses, amendments or incompatibilities, and changes in an amendment
const longest_agenda = 100

data Change is Json {
  action: Text,
  clause: Int? = none,
  after: Int? = none,
  change: Int? = none,
  text: Text? = none,
}

data Amendment is Json {
  mover: Text = "Ann",
  amends: Int? = none,
  changes: List<Change>,
  needs: List<Int> = [],
}

// Half of them touch the odd clauses and half the even ones, which is the slowest to compare.
fn rival(index: Int) -> Amendment {
  clauses = List.filled_by(size / 2, i => 2 * i + 1 + index % 2)
  Amendment {
    changes: clauses.map(clause => Change { action: "replace", clause, text: "r".repeat(600) }),
  }
}

// Each needs all that came before, and they can all be adopted, which makes the longest wording.
fn addition(index: Int) -> Amendment {
  changes = List.filled_by(size, after => Change { action: "insert", after, text: "a".repeat(280) })
  Amendment { changes, needs: List.filled_by(index, earlier => earlier + 1) }
}

fn replacing_all() -> Amendment {
  Amendment {
    changes: List.filled_by(size, i => Change { action: "replace", clause: i + 1, text: "p" }),
  }
}

// Each of the first half touches every clause, and has a sub-amendment that drops all of its
// changes but one. So they stop being rivals, which is the slowest to find out.
fn parting(index: Int) -> Amendment {
  if index < size / 2 { return replacing_all() }
  parent = index - size / 2 + 1
  dropped = List.filled_by(size, i => i + 1).filter(change => change != parent)
  Amendment { amends: parent, changes: dropped.map(change => Change { action: "drop", change }) }
}

// All the rest reword the first, which makes the longest current changes.
fn lengthening(index: Int) -> Amendment {
  if index == 0 { return replacing_all() }
  Amendment {
    amends: 1,
    changes: [Change { action: "reword", change: index, text: "w".repeat(20_000) }],
  }
}

fn exclude_and_appeal(canton: Canton, id: Str) {
  canton.review(id, false)
  _ = send(canton.citizen, "POST", "/motions/{id}/appeal", `{"reason":"Please."}`)
}

// Gives the motion as many admitted amendments as it may have.
fn amend_fully(canton: Canton, id: Str, amendment_at: fn(Int) -> Amendment) {
  for index in 0..size { canton.amend(id, json.encode(amendment_at(index))) }
}

fn incompatibility(a: Int, b: Int) -> Text {
  json.object().put("amendments", [a, b]).put("reason", "r".repeat(20_000)).finish()
}

// Rules as many of the odd rivals incompatible with even ones as the chair may, and tries one more.
// It leaves out amendments 1 and 2, which are to win.
fn rule_incompatible(canton: Canton, id: Str) {
  path: Url = "/motions/{id}/incompatibilities"
  for index in 0..size {
    _ = send(
      canton.chair,
      "POST",
      path,
      incompatibility(3 + 2 * (index / 50), size - 2 * (index % 50)),
    )
  }

  request = posting(incompatibility(1, 2))
  :response(reply) = canton.chair.send(path, request) else panic("no reply")
  if reply.status != 409 or reply.json().at("error").text() != "too_many" {
    panic("a ruling over the limit got {reply.status}")
  }
}

// Moves a postponement and an amendment, and withdraws both.
fn move_and_withdraw(canton: Canton, id: Str) {
  _ = send(
    canton.clerk,
    "POST",
    "/motions/{id}/procedural-motions",
    `{"kind":"postpone","mover":"Bo"}`,
  )
  _ = canton.clerk.request("/motions/{id}/procedural-motions/postpone", web.Request {
    method: "DELETE",
  })

  _ = send(canton.council, "POST", "/motions/{id}/amendments", json.encode(rival(0)))
  _ = send(canton.clerk, "POST", "/motions/{id}/amendments/1/withdrawal")
}

// Gives each question its first answer, and returns how many there were. The first amendment is out
// when the debate closes and is then taken up, so the groups are worked out again.
fn vote_through(canton: Canton, assembly: Str, id: Str) -> Int {
  _ = send(guest(), "GET", "/assemblies/{assembly}/floor")
  _ = send(canton.clerk, "POST", "/motions/{id}/amendments/1/withdrawal")
  canton.close_debate(assembly, id)

  began = Clock.monotonic()
  maintaining = json.object().put("mover", "m".repeat(400)).finish()
  _ = send(canton.clerk, "POST", "/motions/{id}/amendments/1/take-up", maintaining)
  Console.print("the take-up took {Clock.monotonic() - began}")

  canton.answer_all(assembly, id)
}

data Wording is Json { amendments: List<Int>, clauses: List<Text> }

fn wording_of(id: Str) -> Wording {
  send(guest(), "GET", "/motions/{id}/wording").root().decode<Wording>()
}

data Ruling is Json { amendments: List<Int> }
data Minutes is Json { incompatibilities: List<Ruling> }

fn minutes_of(id: Str) -> Minutes {
  send(guest(), "GET", "/motions/{id}/minutes").root().decode<Minutes>()
}

fn main() {
  var server = start("512M")
  canton = Canton()
  agenda = List.filled_by(longest_agenda, _ => canton.submit(motion()))
  for id in agenda { exclude_and_appeal(canton, id) }
  count = fill_store(enroll_citizens(canton.registrar, 30), [1_300, 100, 1])
  Console.print("the store took {count} more motions")
  if count < 500 { panic("motions were refused while there was plenty of room") }

  // Every later step is an officer's, and has to work, however much the public has stored.
  for id in agenda {
    canton.uphold_appeal(id)
    canton.recommend(id)
  }

  ids = agenda[..4]
  amend_fully(canton, ids[0], rival)
  rule_incompatible(canton, ids[0])
  amend_fully(canton, ids[1], addition)
  amend_fully(canton, ids[2], parting)
  amend_fully(canton, ids[3], lengthening)

  // The stored rules check each motion on the agenda, here and whenever one is concluded.
  assembly = canton.convene(agenda, ranking: ["widest_first"])
  move_and_withdraw(canton, agenda[4])
  for id in ids {
    began = Clock.monotonic()
    if vote_through(canton, assembly, id) != size + 1 { panic("the number of questions is wrong") }
    Console.print("{size + 1} questions took {Clock.monotonic() - began}")
    _ = send(guest(), "GET", "/motions/{id}/amendments?limit=200")
  }

  _ = send(canton.chair, "POST", "/assemblies/{assembly}/adjourn")

  // The decisions are really on the disk.
  began = Clock.monotonic()
  server = restart(server, "512M")
  Console.print("the restart took {Clock.monotonic() - began}")
  if wording_of(ids[0]).amendments != [1, 2] { panic("the wrong rivals were adopted") }
  if wording_of(ids[1]).clauses.size != size + size * size { panic("an addition is missing") }
  if wording_of(ids[2]).clauses.count(clause => clause == "p") != size / 2 {
    panic("a parent is missing")
  }

  if wording_of(ids[3]).clauses.count(clause => clause.size == 20_000) != size - 1 {
    panic("a rewording is missing")
  }

  if minutes_of(ids[0]).incompatibilities.size != size { panic("the number of rulings is wrong") }
  stop(server)
}
