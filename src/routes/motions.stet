// The routes that take a motion from its author to the council's recommendation.
import error
import json { Json }
import server/http { Anyone, Created, Reply, Request, Response, SignedIn }
import server/verbs { Verbs }
import /src/access
import /src/motion { Motion, Stage, Title }
import /src/state { database, State }
import /src/wording { Clauses }
import ./paging { Wanted }

const max_motions_per_citizen = 100

pub fn add_routes(edit router: http.Router<Text>) {
  router.read("GET /motions", list)
  router.read("GET /motions/:id", show)
  router.with(http.Options { max_body: 256 << 10 }, group => group.write("POST /motions", submit))
}

pub data MotionSummary { id: Text, title: Text, author: Text, stage: Stage }
pub MotionSummary is Json

pub fn summarize(id: Str, motion: Motion) -> MotionSummary {
  MotionSummary { id, title: motion.title, author: motion.author.name, stage: motion.stage }
}

data MotionPage is Json { motions: List<MotionSummary>, next: Text? }

fn list(_: Anyone, request: Request, wanted: Wanted) -> MotionPage {
  database.read(request, state => {
    page =
      state.motions.all().page(wanted.from, wanted.limit, (id, motion) => summarize(id, motion))
    MotionPage { motions: page.items, next: page.next }
  })
}

data MotionView is Json {
  id: Text,
  title: Text,
  author: Text,
  submitted_at: Moment,
  stage: Stage,
  clauses: Clauses,
}

fn view(state: State, id: Str) -> MotionView {
  motion = error.found(state.motions.get(id))
  MotionView {
    id,
    title: motion.title,
    author: motion.author.name,
    submitted_at: motion.author.at,
    stage: motion.stage,
    clauses: state.clauses_of(id),
  }
}

fn show(_: Anyone, request: Request, id: Str) -> MotionView {
  database.read(request, state => view(state, id))
}

data NewMotion is Json { title: Title, clauses: Clauses }

fn submit(caller: SignedIn<Text>, request: Request, new: NewMotion) -> Response {
  database.write(request, caller, (state, tx) => {
    author = access.sign(state, tx, :submit_motion)
    if state.motions.count_by(it => it.author, author.person_id) >= max_motions_per_citizen {
      fail error.conflict(
        "a citizen may submit {max_motions_per_citizen} motions",
        code: "too_many",
      )
    }

    id = tx.new_id()
    motion = Motion(new.title, author)
    state.motions.insert(id, motion)
    state.texts.insert(id, new.clauses)
    Created(summarize(id, motion)).respond()
  })
}
