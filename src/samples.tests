// Amendments for the tests of the procedure.
import ./slate { Amendment, Slate }

pub fn touching(clauses: [Int], needs: [Size] = [], incompatible_with: [Size] = []) -> Amendment {
  Amendment {
    clauses: copy clauses,
    place: clauses.min() else 0,
    change_count: clauses.size,
    needs: copy needs,
    incompatible_with: copy incompatible_with,
  }
}

// A sub-amendment that names those of its parent's changes.
pub fn amending(parent: Size, changes: [Int], incompatible_with: [Size] = []) -> Amendment {
  Amendment { ..touching(changes, [], incompatible_with), amends: parent }
}

pub fn admitted(amendments: [Amendment]) -> Slate {
  var slate = Slate()
  for amendment in amendments { slate.admit(slate.file(amendment)) }
  slate
}
