// The changes in which an assembly and its motions have to move together.
import error
import ./assembly { Agenda }
import ./motion { Entry, Step }
import ./person { Signature }
import ./state { State }

pub fn set_agenda(edit state: State, id: Str, agenda: Agenda, by: Signature) {
  var assembly = error.found(state.assemblies.get(id))
  former = copy assembly.agenda
  assembly.set_agenda(agenda)
  for motion_id in former {
    if not agenda.has(motion_id) { record_step(edit state, id, motion_id, :unschedule, by) }
  }

  for motion_id in agenda {
    if not former.has(motion_id) { record_step(edit state, id, motion_id, :schedule, by) }
  }

  state.assemblies.put(id, assembly)
}

fn record_step(edit state: State, assembly_id: Str, motion_id: Str, step: Step, by: Signature) {
  var motion = state.motions.get(motion_id)
    else fail error.bad_request("the agenda lists an unknown motion", code: "no_such_motion")
  motion.record(Entry { step, by, assembly_id: some(assembly_id) })
  state.motions.put(motion_id, motion)
}
