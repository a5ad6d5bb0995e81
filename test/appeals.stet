// Floods the built server with long appeals. One assembly then votes at once, and one after a
// restart.
import exec
import json
import ./canton { Canton, guest, send, sign_in, start }
import ./flood { Flood, Sitting, restart }

fn main() {
  var server = start("256M")
  canton = Canton()
  (first, second) = (Sitting(canton), Sitting(canton))
  flood = Flood(canton, 35, "Roads")
  exclusion = `{"admissible":false,"reason":"No."}`
  for motion in flood.motions {
    _ = send(canton.reviewer, "POST", "/motions/{motion.id}/review", exclusion)
  }

  appeal = json.object().put("reason", "r".repeat(20_000)).finish()
  refused = flood.send_for_each("appeal", appeal).last() else panic("every appeal was taken")
  for officer in ["registrar", "chair0"] { _ = sign_in("/login", officer) }
  first.vote_through(canton)
  server = restart(server, "256M")
  second.vote_through(canton)

  if send(guest(), "GET", "/motions/{refused.id}").at("stage").text() != "excluded" {
    panic("a refused appeal changed its motion")
  }

  server = restart(server, "1G")
  _ = send(flood.citizens[refused.author], "POST", "/motions/{refused.id}/appeal", appeal)
  if exec.stop(server, :term, 10s) is not :exited(0) { panic("the server didn't stop cleanly") }
}
