// The routes for preparing an assembly.
import error
import json { Json }
import server/http { Anyone, Created, Reply, Request, Response, SignedIn }
import server/verbs { Verbs }
import /src/access
import /src/assembly { Agenda, Assembly, Outcome, Status }
import /src/meeting
import /src/motion { Title }
import /src/order { Rules }
import /src/room
import /src/state { database, State }
import ./paging { Wanted }

pub fn add_routes(edit router: http.Router<Text>) {
  router.read("GET /assemblies", list)
  router.read("GET /assemblies/:id", show)
  router.write("POST /assemblies", create)
  router.write("PUT /assemblies/:id/agenda", set_agenda)
}

data AssemblySummary is Json { id: Text, title: Text, status: Status }
data AssemblyPage is Json { assemblies: List<AssemblySummary>, next: Text? }

fn list(_: Anyone, request: Request, wanted: Wanted) -> AssemblyPage {
  database.read(request, state => {
    page = state.assemblies.all().page(wanted.from, wanted.limit, (id, assembly) => {
      AssemblySummary { id, title: assembly.title, status: assembly.status }
    })

    AssemblyPage { assemblies: page.items, next: page.next }
  })
}

data ItemView is Json { motion: Text, title: Text, outcome: Outcome? }

data AssemblyView is Json {
  id: Text,
  title: Text,
  status: Status,
  rules: Rules,
  agenda: List<ItemView>,
}

fn view(state: State, id: Str) -> AssemblyView {
  assembly = error.found(state.assemblies.get(id))
  var agenda = List<ItemView>()
  for position, motion in assembly.agenda {
    outcome = assembly.outcomes.get(position)
    agenda.push(ItemView { motion, title: state.motion(motion).title, outcome })
  }

  AssemblyView { id, title: assembly.title, status: assembly.status, rules: assembly.rules, agenda }
}

fn show(_: Anyone, request: Request, id: Str) -> AssemblyView {
  database.read(request, state => view(state, id))
}

data NewAssembly is Json { title: Title, rules: Rules }

fn create(caller: SignedIn<Text>, request: Request, new: NewAssembly) -> Response {
  room.write(request, caller, (state, tx) => {
    _ = access.sign(state, tx, :prepare_assembly)
    id = tx.new_id()
    state.assemblies.insert(id, Assembly(new.title, new.rules))
    Created(view(state, id)).respond()
  })
}

data NewAgenda is Json { motions: Agenda }

fn set_agenda(caller: SignedIn<Text>, request: Request, id: Str, new: NewAgenda) -> Response {
  room.write(request, caller, (state, tx) => {
    meeting.set_agenda(edit state, id, new.motions, access.sign(state, tx, :prepare_assembly))
    http.json_of(200, view(state, id))
  })
}
