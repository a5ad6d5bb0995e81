// What the assembly decided about a motion: the minutes of its votes, and the adopted wording.
import error
import json { Json }
import server/http { Anyone, Request }
import server/verbs { Verbs }
import /src/debate { ProceduralMotion }
import /src/state { database, State }
import /src/wording { Change, amended }
import ./amendments { number_of }
import ./floor

pub fn add_routes(edit router: http.Router<Text>) {
  router.read("GET /motions/:id/minutes", show_minutes)
  router.read("GET /motions/:id/wording", show_wording)
}

data VoteView is Json { question: Text, answer: Text, recorded_by: Text, at: Moment }
data MinutesView is Json { votes: List<VoteView>, procedural_motions: List<ProceduralMotion> }

fn show_minutes(_: Anyone, request: Request, id: Str) -> MinutesView {
  database.read(request, state => {
    debate = error.found(state.debates.get(id))
    votes = debate.votes.map(vote => VoteView {
      question: floor.label(vote.question),
      answer: floor.answer(vote.question, vote.is_carried),
      recorded_by: vote.recorded.name,
      at: vote.recorded.at,
    })

    MinutesView { votes, procedural_motions: debate.procedural }
  })
}

pub data WordingView { amendments: List<Int>, clauses: List<Text> }
pub WordingView is Json

// Returns none unless the motion has been adopted.
pub fn adopted_wording(state: State, id: Str) -> WordingView? {
  debate = error.found(state.debates.get(id))
  if debate.phase is not :decided(true) { return none }

  var numbers = List<Int>(), changes = List<Change>()
  for index, fate in debate.slate.fates {
    if fate is not :adopted { continue }
    numbers.push(number_of(index))
    changes.extend(state.proposal(id, index).changes)
  }

  WordingView { amendments: numbers, clauses: amended(state.clauses_of(id), changes) }
}

fn show_wording(_: Anyone, request: Request, id: Str) -> WordingView {
  database.read(request, state => {
    adopted_wording(state, id)
      else fail error.conflict("the motion hasn't been adopted", code: "not_adopted")
  })
}
