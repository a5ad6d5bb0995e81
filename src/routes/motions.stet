// The routes that take a motion from its author to the council's recommendation.
import error
import json { Json }
import server/http { Anyone, Created, Reply, Request, Response, SignedIn }
import server/verbs { Verbs }
import /src/access { Action }
import /src/debate { Debate }
import /src/motion { Entry, Motion, Reason, Stage, Step, Title }
import /src/room
import /src/state { database, State }
import /src/wording { Clauses }
import ./paging { Wanted }

const max_motions_per_citizen = 100

pub fn add_routes(edit router: http.Router<Text>) {
  router.read("GET /motions", list)
  router.read("GET /motions/:id", show)
  router.with(http.Options { max_body: 256 << 10 }, group => group.write("POST /motions", submit))
  router.write("POST /motions/:id/review", review)
  router.write("POST /motions/:id/appeal", appeal)
  router.write("POST /motions/:id/appeal/ruling", rule_on_appeal)
  router.write("POST /motions/:id/recommendation", recommend)
  router.write("POST /motions/:id/withdrawal", withdraw)
}

pub data MotionSummary { id: Text, title: Text, author: Text, stage: Stage }
pub MotionSummary is Json

pub fn summarize(id: Str, motion: Motion) -> MotionSummary {
  MotionSummary { id, title: motion.title, author: motion.author.name, stage: motion.stage }
}

data MotionPage is Json { motions: List<MotionSummary>, next: Text? }

fn list(_: Anyone, request: Request, wanted: Wanted) -> MotionPage {
  database.read(request, state => {
    page =
      state.motions.all().page(wanted.from, wanted.limit, (id, motion) => summarize(id, motion))
    MotionPage { motions: page.items, next: page.next }
  })
}

data EntryView is Json { step: Step, by: Text, at: Moment, reason: Text?, assembly: Text? }

data MotionView is Json {
  id: Text,
  title: Text,
  author: Text,
  submitted_at: Moment,
  stage: Stage,
  clauses: Clauses,
  history: List<EntryView>,
}

fn view(state: State, id: Str) -> MotionView {
  motion = error.found(state.motions.get(id))
  MotionView {
    id,
    title: motion.title,
    author: motion.author.name,
    submitted_at: motion.author.at,
    stage: motion.stage,
    clauses: state.clauses_of(id),
    history: motion.history.map(entry => {
      EntryView {
        step: entry.step,
        by: entry.by.name,
        at: entry.by.at,
        reason: entry.reason,
        assembly: entry.assembly_id,
      }
    }),
  }
}

fn show(_: Anyone, request: Request, id: Str) -> MotionView {
  database.read(request, state => view(state, id))
}

data NewMotion is Json { title: Title, clauses: Clauses }

fn submit(caller: SignedIn<Text>, request: Request, new: NewMotion) -> Response {
  room.in_turn(() => room.write(request, caller, (state, tx) => {
    author = access.sign(state, tx, :submit_motion)
    if state.motions.count_by(it => it.author, author.person_id) >= max_motions_per_citizen {
      fail error.conflict(
        "a citizen may submit {max_motions_per_citizen} motions",
        code: "too_many",
      )
    }

    id = tx.new_id()
    motion = Motion(new.title, author)
    state.motions.insert(id, motion)
    state.debates.insert(id, Debate())
    state.texts.insert(id, new.clauses)
    Created(summarize(id, motion)).respond()
  }))
}

fn take_step(
  caller: SignedIn<Text>,
  request: Request,
  id: Str,
  action: Action,
  step: Step,
  reason: Reason,
) -> Response {
  // These steps are an assembly's, and src/meeting.stet takes them.
  proved require step is not :schedule | :unschedule | :postpone | :send_back | :adopt | :reject
  proved require step is not :withdraw  // That has a route of its own, below.

  room.write(request, caller, (state, tx) => {
    var motion = error.found(state.motions.get(id))
    motion.record(Entry { step, by: access.sign_for(state, tx, action, motion), reason })
    state.motions.put(id, motion)
    http.json_of(200, summarize(id, motion))
  })
}

data Review is Json { admissible: Bool, reason: Reason }

fn review(caller: SignedIn<Text>, request: Request, id: Str, body: Review) -> Response {
  step: Step = if body.admissible { :admit } else { :exclude }
  take_step(caller, request, id, :review, step, body.reason)
}

data Appeal is Json { reason: Reason }

fn appeal(caller: SignedIn<Text>, request: Request, id: Str, body: Appeal) -> Response {
  take_step(caller, request, id, :speak_for_motion, :appeal, body.reason)
}

// The court answers the same question as the reviewer did.
fn rule_on_appeal(caller: SignedIn<Text>, request: Request, id: Str, body: Review) -> Response {
  step: Step = if body.admissible { :uphold_appeal } else { :dismiss_appeal }
  take_step(caller, request, id, :judge_appeal, step, body.reason)
}

table Advice | step: Step {
  accept     | :recommend_acceptance
  amend      | :recommend_amendment
  reject     | :recommend_rejection
}

data Recommendation is Json { advice: Advice, reason: Reason }

fn recommend(caller: SignedIn<Text>, request: Request, id: Str, body: Recommendation) -> Response {
  take_step(caller, request, id, :recommend, body.advice.step, body.reason)
}

fn withdraw(caller: SignedIn<Text>, request: Request, id: Str) -> Response {
  room.write(request, caller, (state, tx) => {
    var motion = error.found(state.motions.get(id))
    by = access.sign_for(state, tx, :speak_for_motion, motion)
    motion.withdraw(by, state.debate_on(id).slate)
    state.motions.put(id, motion)
    http.json_of(200, summarize(id, motion))
  })
}
