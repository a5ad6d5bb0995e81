// Amendments for the tests of the procedure.
import ./slate { Amendment, Slate }

pub fn touching(clauses: [Int], needs: [Size] = [], incompatible_with: [Size] = []) -> Amendment {
  Amendment {
    clauses: copy clauses,
    place: clauses.min() else 0,
    change_count: clauses.size,
    needs: copy needs,
    incompatible_with: copy incompatible_with,
  }
}

pub fn admitted(amendments: [Amendment]) -> Slate {
  var slate = Slate()
  for amendment in amendments { slate.admit(slate.file(amendment)) }
  slate
}
