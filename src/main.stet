// A service that carries citizens' motions through legal review to an open-air vote.
import cores
import semaphore { Semaphore }
import settings
import system
import server/auth
import server/config
import server/http
import server/members
import server/saved_state
import ./room
import ./routes/accounts
import ./routes/amendments
import ./routes/assemblies
import ./routes/motions
import ./routes/results
import ./routes/session
import ./state { database, registrar_role }

fn add_routes(edit router: http.Router<Text>) {
  accounts.add_routes(edit router)
  motions.add_routes(edit router)
  amendments.add_routes(edit router)
  assemblies.add_routes(edit router)
  session.add_routes(edit router)
  results.add_routes(edit router)
  router.health("/healthz", () => true)
}

fn sign_in(request: http.SignInRequest) -> auth.SignIn<Text> {
  members.identify_caller(request, database.members())
}

// HOSTS lists the names that the server answers to, and DATA is the folder for its data.
fn main() {
  system.private_file_modes()  // so that this machine's other users can't read what it saves
  host = settings.host("HOST") else "127.0.0.1"
  port = settings.port("PORT") else 8080
  http_config = http.Config { max_body: 65_536, staff_role: registrar_role, logged_params: ["id"] }

  // Check the settings first, since opening the data may upgrade it, and that can't be undone.
  http_config.validate(host)
  with saved_state.Store = database.open(), room.LongWrites = Semaphore.new(room.max_long_writes) {
    members.add_admin_from_env("REGISTRAR_NAME", "REGISTRAR_PASSWORD", database, registrar_role)
    cores.each(config.core_count(port), _ => {
      http.serve(
        host,
        port,
        http_config,
        sign_in,
        http.coded_errors,
        add_routes,
        store: database.upkeep(),
      )
    })
  }
}
