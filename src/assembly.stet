// One meeting: its rules, its agenda, and how far it has got.
import error
import json { Json }
import server/store
import ./motion { Title }
import ./order { Rules }

pub type Agenda = List<Text> where it.size <= 100, "may have up to 100 motions"

pub type Status = planned | in_session | closed
pub Status is Json

pub type Assembly {
  pub readonly title: Title,
  pub readonly rules: Rules,
  pub readonly status: Status = :planned,
  pub readonly agenda: Agenda = [],  // motion ids
}

pub Assembly is store.Row

pub fn Assembly.new(title: Title, rules: Rules) -> Assembly { Assembly { title, rules } }

fn Assembly.check_status(self, wanted: Status) {
  if @status != wanted {
    fail error.conflict("the assembly's status is {@status}, not {wanted}", code: "wrong_status")
  }
}

pub fn Assembly.set_agenda(edit self, agenda: Agenda) {
  @check_status(:planned)
  error.check(Set.of(agenda).size == agenda.size, "a motion is listed twice")
  @agenda = agenda
}
