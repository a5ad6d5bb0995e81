// Checks that a burst of long motions leaves the officers their room in the built server, and that
// once the clerk has filled that too, the chair can still take an assembly through its votes. A
// scene can't show this, since its simulated shortage is past the end of the store's reserve.
import exec
import json { Json }
import tasks
import web
import ./canton { Canton, enroll, motion, send, start }
import ./flood { Sitting, prepare }

data Insertion is Json { action: Text = "insert", after: Int = 0, text: Text }

// Returns false if the store was too full for it.
fn is_saved(clerk: web.Client, path: Url, body: json.Whole) -> Bool {
  request = web.Request { method: "POST", body: :json(body) }
  :response(reply) = clerk.send(path, request) else panic("no reply")
  if reply.status is not 201 | 507 { panic("the clerk got {reply.status}") }
  reply.status == 201
}

// Citizens nearly fill their half, and then send many more at once. It doesn't matter which of
// those are taken.
fn burst(canton: Canton) {
  citizens = List.filled_by(5, index => enroll(canton.registrar, "citizen", index + 1))
  for index in 0..300 {
    _ = send(citizens[index / 100], "POST", "/motions", motion())
  }

  request = web.Request { method: "POST", body: :json(motion()) }
  _ = tasks.map_index(150, index => { _ = citizens[3 + index % 2].send("/motions", request) })
}

fn main() {
  server = start("256M")
  canton = Canton()
  sitting = Sitting(canton)

  ids = List.filled_by(15, _ => prepare(canton))
  burst(canton)

  // Long amendments take most of the officers' quarter, and assemblies what's left.
  changes = List.filled(3, Insertion { text: "t".repeat(20_000) })
  amendment = json.object().put("mover", "Ann").put("changes", changes).finish()
  var count = 0
  while is_saved(canton.clerk, "/motions/{ids[count % ids.size]}/amendments", amendment) {
    count += 1
  }

  Console.print("the clerk stored {count} amendments of 60 KB")
  if count < 800 { panic("the burst took the officers' room") }

  plan = `{"title":"June","rules":{"ranking":[],"first_procedural":"postpone"}}`
  while is_saved(canton.clerk, "/assemblies", plan) {}

  sitting.vote_through(canton)
  if exec.stop(server, :term, 10s) is not :exited(0) { panic("the server didn't stop cleanly") }
}
