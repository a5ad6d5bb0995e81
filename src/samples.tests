// Values and helpers that the tests of the procedure share.
import error
import ./order { Rules }
import ./person { Signature }
import ./slate { Amendment, Slate }

pub const ann = Signature { person_id: "ann", name: "ann", at: Moment.epoch() }
pub const plain_rules = Rules { ranking: [], first_procedural: :postpone }

pub fn touching(targets: [Int], needs: [Size] = [], incompatible_with: [Size] = []) -> Amendment {
  Amendment {
    targets: copy targets,
    place: targets.min() else 0,
    change_count: targets.size,
    needs: copy needs,
    incompatible_with: copy incompatible_with,
  }
}

// A sub-amendment that names those of its parent's changes.
pub fn amending(parent: Size, changes: [Int], incompatible_with: [Size] = []) -> Amendment {
  Amendment { ..touching(changes, [], incompatible_with), amends: parent }
}

pub fn admitted(amendments: [Amendment]) -> Slate {
  var slate = Slate()
  for amendment in amendments { slate.admit(slate.file(amendment)) }
  slate
}

// The third amendment would take the first's change to clause 2 out.
pub fn overlapping(incompatible_with: [Size] = []) -> Slate {
  dropping = Amendment { ..amending(0, [2]), frees: [2] }
  admitted([touching([1, 2]), touching([2], [], incompatible_with), dropping])
}

pub data Refusal { code: Text, message: Text }

// Tries a step on a copy of the value, and returns none if it's accepted. A step that's refused has
// to change nothing.
pub fn refusal<T: Copy + Equal>(value: T, step: fn(edit T) fails error.Error) -> Refusal? {
  var trial = copy value
  step(edit trial) catch e {
    expect trial == value
    return Refusal { code: e.client_code(), message: e.public_message() }
  }

  none
}
