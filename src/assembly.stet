// One meeting: its rules, its agenda, and how far it has got.
import error
import json { Json }
import server/store
import ./motion { Step, Title }
import ./order { Rules }

pub type Agenda = List<Text> where it.size <= 100, "may have up to 100 motions"

pub type Status = planned | in_session | closed
pub Status is Json

pub table Outcome | step: Step {
  postponed       | :postpone
  sent_back       | :send_back
  adopted         | :adopt
  rejected        | :reject
}

pub Outcome is Json

pub type Assembly {
  pub readonly title: Title,
  pub readonly rules: Rules,
  pub readonly status: Status = :planned,
  pub readonly agenda: Agenda = [],           // motion ids
  pub readonly outcomes: List<Outcome> = [],  // for the first motions on the agenda
}
  claim @outcomes.size <= @agenda.size
  // allow(slow-guard): an agenda has at most 100 motions.
  claim every later in 0..@agenda.size, earlier in 0..later { @agenda[earlier] != @agenda[later] }
  claim if @status is :planned { @outcomes.is_empty() }
  claim if @status is :in_session { @outcomes.size < @agenda.size }

pub Assembly is store.Row

pub fn Assembly.new(title: Title, rules: Rules) -> Assembly { Assembly { title, rules } }

fn Assembly.check_status(self, wanted: Status) {
  if @status != wanted {
    fail error.conflict("the assembly's status is {@status}, not {wanted}", code: "wrong_status")
  }
}

pub fn Assembly.set_agenda(edit self, agenda: Agenda) {
  @check_status(:planned)
  error.check(Set.of(agenda).size == agenda.size, "a motion is listed twice")
  @agenda = agenda
}

pub fn Assembly.open(edit self) {
  @check_status(:planned)
  if @agenda.is_empty() {
    fail error.conflict("the agenda is empty", code: "empty_agenda")
  }

  @status = :in_session
}

// The id of the motion that's before the assembly.
pub fn Assembly.current_motion(self) -> Text? {
  if @status is :in_session { @agenda[@outcomes.size] } else { none }
}

// Whether the assembly has yet to conclude this motion, and may still do so.
pub fn Assembly.awaits(self, motion_id: Str) -> Bool {
  @status is not :closed and @agenda[@outcomes.size..].any(each => each == motion_id)
}

// Goes on to the next motion, or closes the assembly after the last.
pub fn Assembly.conclude_motion(edit self, outcome: Outcome) {
  @check_status(:in_session)
  @outcomes.push(outcome)
  if @outcomes.size == @agenda.size { @status = :closed }
}

pub fn Assembly.adjourn(edit self) {
  @check_status(:in_session)
  @status = :closed
}
