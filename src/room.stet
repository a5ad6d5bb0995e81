// Keeps the public from filling the store. That's in memory, and refuses writes once three
// quarters of it is in use, but for a small reserve. So what the public may add stops at half.
import error
import runtime
import semaphore { Semaphore }
import tasks
import server/http { Request, Response }
import server/saved_state { Author, Edit, Tx }
import ./access
import ./state { State, database }

// Every route saves through this, so that none lets the public store anything while room is short.
pub inline fn write(
  request: Request,
  caller: any Author,
  change: Edit<State, Response>,
) -> Response {
  has_room = is_left_for_public()
  database.write(request, caller, (state, tx) => {
    response = change(edit state, edit tx)

    // This is last, so that a repeat still gets its reply, and a wrong request its own refusal.
    check(state, tx, has_room)
    response
  })
}

// Each write that's under way has seen the same room, so a burst of long ones could go far past it.
// With this many, that's a few megabytes.
pub const max_long_writes = 16

pub locked port LongWrites = Semaphore

// Runs a write that may be long, once few enough others are under way.
pub inline fn in_turn(long_write: fn() -> Response fails error.Error) -> Response {
  semaphore.with_permit(LongWrites, long_write) catch tasks.CancelReason(_) {
    fail error.unavailable("the write was canceled while it waited for its turn")
  }
}

// Fails if room is short, unless the change is an officer's.
pub fn check(state: State, tx: Tx, has_room: Bool) {
  if not has_room and not access.holds_office(state, tx) { fail refusal() }
}

// This reads the process's memory, so call it before a change and not inside one.
pub fn is_left_for_public() -> Bool {
  limit = runtime.read(:memory_limit) else return true
  used = runtime.read(:memory_long_lived) else panic("memory that has a limit is measured")
  used < limit / 2
}

pub fn refusal() -> error.Error {
  error.new(
    507,
    "half of the memory is used, and the rest is kept for the procedure",
    code: "no_room",
  )
}
