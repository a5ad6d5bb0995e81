// Floods the built server with long appeals. One assembly then votes at once, and one after a
// restart.
import json
import ./canton { Canton, OpenAssembly, guest, restart, send, sign_in, start, stop }
import ./flood { Flood }

fn main() {
  var server = start("256M")
  canton = Canton()
  (first, second) = (OpenAssembly(canton), OpenAssembly(canton))
  flood = Flood(canton, 35, "Roads")
  for motion in flood.motions { canton.review(motion.id, false) }

  appeal = json.object().put("reason", "r".repeat(20_000)).finish()
  refused = flood.send_for_each("appeal", appeal).last() else panic("every appeal was taken")
  for officer in ["registrar", "chair0"] { _ = sign_in("/login", officer) }
  first.vote_through(canton)
  server = restart(server, "256M")
  second.vote_through(canton)

  if send(guest(), "GET", "/motions/{refused.id}").at("stage").text() != "excluded" {
    panic("a refused appeal changed its motion")
  }

  server = restart(server, "1G")
  _ = send(flood.citizens[refused.author], "POST", "/motions/{refused.id}/appeal", appeal)
  stop(server)
}
