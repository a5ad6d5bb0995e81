// Keeps the public from filling the store. That's in memory, and refuses everyone's writes once
// three quarters of it is in use, even a show of hands. So what the public may add stops at half.
import error
import runtime

// This reads the process's memory, so call it before a change and not inside one.
pub fn is_left_for_public() -> Bool {
  limit = runtime.read(:memory_limit) else return true
  used = runtime.read(:memory_long_lived) else panic("memory that has a limit is measured")
  used < limit / 2
}

pub fn refusal() -> error.Error {
  error.new(
    507,
    "half of the memory is used, and the rest is kept for the procedure",
    code: "no_room",
  )
}
