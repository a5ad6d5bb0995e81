// Signing up and logging in, and the registrar's roll of who has which role.
import error
import json { Json }
import server/http { Anyone, NoLimit, Request, Response, SignedIn, Staff }
import server/members
import server/saved_state { Draft }
import server/verbs { Verbs }
import /src/person { Person, Role }
import /src/room
import /src/state { database }
import ./paging { Wanted }

pub fn add_routes(edit router: http.Router<Text>) {
  // These hash a password, so they get a longer time limit.
  router.with(members.slow, group => {
    group.write("POST /join", join)
    group.write("POST /login", log_in)
  })

  router.write("POST /logout", log_out)
  router.read("GET /people", list)
  router.write("PUT /people/:name", enroll)
  router.write("DELETE /people/:name", strike_off)
}

// server/members limits the rate of these two itself.
fn join(_: Anyone<NoLimit>, request: Request) -> Response {
  if not room.is_left_for_public() { fail room.refusal() }
  members.sign_up_by_name(request, database)
}

// A login stores a session.
fn log_in(_: Anyone<NoLimit>, request: Request) -> Response {
  has_room = room.is_left_for_public()
  members.log_in(
    request,
    members.login_in(request, "name"),
    database,
    (Draft { state, tx }, member) => {
      room.check(state, tx, has_room)
      member.to_response()
    },
  )
}

fn log_out(caller: SignedIn<Text>, request: Request) -> Response {
  members.log_out(request, caller, database)
}

data Enrollment is Json { role: Role }
data PersonView is Json { name: Text, role: Role }

fn enroll(caller: Staff<Text>, request: Request, name: Str, enrollment: Enrollment) -> Response {
  room.write(request, caller, (state, tx) => {
    member = error.found(tx.members.any_by_name(name))
    state.people.put(member.id, Person { name: member.name, role: enrollment.role })
    http.json_of(200, PersonView { name: member.name, role: enrollment.role })
  })
}

// What they did stays in the record.
fn strike_off(caller: Staff<Text>, request: Request, name: Str) -> Response {
  room.write(request, caller, (state, tx) => {
    member = error.found(tx.members.any_by_name(name))
    state.people.remove(member.id)
    http.empty(204)
  })
}

data PeoplePage is Json { people: List<PersonView>, next: Text? }

fn list(_: Staff<Text>, request: Request, wanted: Wanted) -> PeoplePage {
  database.read(request, state => {
    page = state.people.all().page(wanted.from, wanted.limit, (_, person) => {
      PersonView { name: person.name, role: person.role }
    })

    PeoplePage { people: page.items, next: page.next }
  })
}
