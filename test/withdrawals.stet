// Floods the built server with withdrawals, whose idempotency keys store their long replies. One
// assembly then votes at once, and one after a restart.
import ./canton { Canton, OpenAssembly, restart, start, stop }
import ./flood { Flood }

fn main() {
  var server = start("256M")
  canton = Canton()
  (first, second) = (OpenAssembly(canton), OpenAssembly(canton))
  flood = Flood(canton, 590, "\"".repeat(400))
  if flood.send_for_each("withdrawal", `{}`).is_empty() { panic("every withdrawal was taken") }
  first.vote_through(canton)
  server = restart(server, "256M")
  second.vote_through(canton)
  stop(server)
}
