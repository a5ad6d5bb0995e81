// The routes that are used while an assembly meets. The chair's go through even if the store is
// otherwise full.
import error
import json { Json }
import server/http { Anyone, Request, Response, SignedIn }
import server/verbs { Verbs }
import /src/access
import /src/debate { ProceduralMotion, Vote }
import /src/meeting
import /src/motion { Title }
import /src/order { Delay }
import /src/room
import /src/state { database }
import ./floor { FloorView }
import ./motions { MotionSummary }
import ./results { WordingView }

pub fn add_routes(edit router: http.Router<Text>) {
  router.read("GET /assemblies/:id/floor", show_floor)
  router.write("POST /assemblies/:id/open", open)
  router.write("POST /assemblies/:id/close-debate", close_debate)
  router.write("POST /assemblies/:id/votes", record_vote)
  router.write("POST /assemblies/:id/adjourn", adjourn)
  router.write("POST /motions/:id/procedural-motions", move_procedural)
  router.write("DELETE /motions/:id/procedural-motions/:kind", withdraw_procedural)
}

fn show_floor(_: Anyone, request: Request, id: Str) -> FloorView {
  database.read(request, state => floor.view(state, id))
}

fn open(caller: SignedIn<Text>, request: Request, id: Str) -> Response {
  room.write(request, caller, (state, tx) => {
    _ = access.sign(state, tx, :preside)
    tx.allow_when_full()
    var assembly = error.found(state.assemblies.get(id))
    assembly.open()
    state.assemblies.put(id, assembly)
    http.json_of(200, floor.view(state, id))
  })
}

// It names the motion, so that a request that's sent again can't close the next one's debate.
data Closure is Json { motion: Text }

fn close_debate(caller: SignedIn<Text>, request: Request, id: Str, body: Closure) -> Response {
  room.write(request, caller, (state, tx) => {
    _ = access.sign(state, tx, :preside)
    tx.allow_when_full()
    meeting.close_debate(edit state, id, body.motion)
    http.json_of(200, floor.view(state, id))
  })
}

data ShowOfHands is Json { question: Text, answer: Text }

// `concluded` is there if this vote ended the assembly's business on a motion, and `wording` if it
// adopted the motion.
data VoteReply is Json { concluded: MotionSummary?, wording: WordingView?, floor: FloorView }

fn record_vote(caller: SignedIn<Text>, request: Request, id: Str, shown: ShowOfHands) -> Response {
  room.write(request, caller, (state, tx) => {
    recorded = access.sign(state, tx, :preside)
    tx.allow_when_full()
    (motion_id, question) = meeting.pending_question(state, id)
    if shown.question != floor.question_id(motion_id, question) {
      fail error.conflict("that isn't the question before the assembly", code: "wrong_question")
    }

    is_carried = shown.answer == floor.answer(question, true)
    if shown.answer != floor.answer(question, is_carried) {
      fail error.bad_request("that isn't one of the question's answers", code: "wrong_answer")
    }

    meeting.record_vote(edit state, id, Vote { question, is_carried, recorded })
    motion = state.motion(motion_id)
    concluded = if motion.stage is :on_agenda {
      none
    } else {
      some(motions.summarize(motion_id, motion))
    }

    wording = results.adopted_wording(state, motion_id)
    http.json_of(200, VoteReply { concluded, wording, floor: floor.view(state, id) })
  })
}

fn adjourn(caller: SignedIn<Text>, request: Request, id: Str) -> Response {
  room.write(request, caller, (state, tx) => {
    tx.allow_when_full()
    meeting.adjourn(edit state, id, access.sign(state, tx, :preside))
    http.json_of(200, floor.view(state, id))
  })
}

data NewProcedural is Json { kind: Delay, mover: Title }

fn move_procedural(
  caller: SignedIn<Text>,
  request: Request,
  id: Str,
  new: NewProcedural,
) -> Response {
  room.write(request, caller, (state, tx) => {
    _ = access.sign(state, tx, :keep_minutes)
    if error.found(state.motions.get(id)).stage is not :on_agenda {
      fail error.conflict("the motion isn't on an agenda", code: "wrong_stage")
    }

    moved = ProceduralMotion { delay: new.kind, mover: new.mover }
    var debate = state.debate_on(id)
    debate.move_procedural(moved)
    state.debates.put(id, debate)
    http.json_of(201, moved)
  })
}

fn withdraw_procedural(caller: SignedIn<Text>, request: Request, id: Str, kind: Delay) -> Response {
  room.write(request, caller, (state, tx) => {
    _ = access.sign(state, tx, :keep_minutes)
    var debate = error.found(state.debates.get(id))
    debate.withdraw_procedural(kind)
    state.debates.put(id, debate)
    http.empty(204)
  })
}
