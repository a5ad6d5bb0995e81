// Has the clerk fill the built server's store, and checks that the chair can still take an assembly
// through its votes. A scene can't, since its simulated shortage is past the end of the reserve.
import exec
import json { Json }
import web
import ./canton { Canton, start }
import ./flood { Sitting, prepare }

data Insertion is Json { action: Text = "insert", after: Int = 0, text: Text }

// Returns false if the store was too full for it.
fn is_saved(clerk: web.Client, path: Url, body: json.Whole) -> Bool {
  request = web.Request { method: "POST", body: :json(body) }
  :response(reply) = clerk.send(path, request) else panic("no reply")
  if reply.status is not 201 | 507 { panic("the clerk got {reply.status}") }
  reply.status == 201
}

fn main() {
  server = start("128M")
  canton = Canton()
  sitting = Sitting(canton)

  // Long amendments take most of it, and assemblies what's left.
  ids = List.filled_by(10, _ => prepare(canton))
  changes = List.filled(3, Insertion { text: "t".repeat(20_000) })
  amendment = json.object().put("mover", "Ann").put("changes", changes).finish()
  var count = 0
  while is_saved(canton.clerk, "/motions/{ids[count % ids.size]}/amendments", amendment) {
    count += 1
  }

  plan = `{"title":"June","rules":{"ranking":[],"first_procedural":"postpone"}}`
  while is_saved(canton.clerk, "/assemblies", plan) {}

  sitting.vote_through(canton)
  if exec.stop(server, :term, 10s) is not :exited(0) { panic("the server didn't stop cleanly") }
}
