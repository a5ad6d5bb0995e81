// Checks that an author who takes office can appeal while the public has no room. A scene can't
// show this, since its simulated shortage stops the officers too.
import ./canton { Canton, enroll_citizens, is_taken, motion, posting, restart, send, start, stop }
import ./flood { fill_store }

fn main() {
  var server = start("256M")
  canton = Canton()
  id = canton.submit(motion())
  canton.review(id, false)
  _ = fill_store(enroll_citizens(canton.registrar, 5))

  // With a lower limit, the store is well past the public's half, and well short of the officers'.
  server = restart(server, "210M")
  path: Url = "/motions/{id}/appeal"
  appeal = `{"reason":"Please."}`
  if is_taken(canton.citizen, path, posting(appeal), status: 200) { panic("there was room") }

  _ = send(canton.registrar, "PUT", "/people/citizen0", `{"role":"council"}`)
  if send(canton.citizen, "POST", path, appeal).at("stage").text() != "under_appeal" {
    panic("the appeal didn't change its motion")
  }

  stop(server)
}
