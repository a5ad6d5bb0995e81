// Checks that a burst of long motions leaves the officers their room in the built server, and that
// once the clerk has filled that too, the chair can still take an assembly through its votes. A
// scene can't show this, since its simulated shortage is past the end of the store's reserve.
import json { Json }
import tasks
import ./canton {
  Canton, OpenAssembly, enroll_citizens, is_taken, motion, posting, send, start, stop,
}

data Insertion is Json { action: Text = "insert", after: Int = 0, text: Text }

// Returns false if even the officers' room was too full for it.
fn clerk_stores(canton: Canton, path: Url, body: json.Whole) -> Bool {
  is_taken(canton.clerk, path, posting(body), refusal: "memory")
}

// Citizens nearly fill their half, and then send many more at once. It doesn't matter which of
// those are taken.
fn burst(canton: Canton) {
  citizens = enroll_citizens(canton.registrar, 5)
  for index in 0..300 {
    _ = send(citizens[index / 100], "POST", "/motions", motion())
  }

  request = posting(motion())
  _ = tasks.map_index(150, index => { _ = citizens[3 + index % 2].send("/motions", request) })
}

fn main() {
  server = start("256M")
  canton = Canton()
  assembly = OpenAssembly(canton)

  ids = List.filled_by(15, _ => canton.prepare())
  burst(canton)

  // Long amendments take most of the officers' quarter, and assemblies what's left.
  changes = List.filled(3, Insertion { text: "t".repeat(20_000) })
  amendment = json.object().put("mover", "Ann").put("changes", changes).finish()
  var count = 0
  while clerk_stores(canton, "/motions/{ids[count % ids.size]}/amendments", amendment) {
    count += 1
  }

  Console.print("the clerk stored {count} amendments of 60 KB")
  if count < 800 { panic("the burst took the officers' room") }

  plan = `{"title":"June","rules":{"ranking":[],"first_procedural":"postpone"}}`
  while clerk_stores(canton, "/assemblies", plan) {}

  assembly.vote_through(canton)
  stop(server)
}
