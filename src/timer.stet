// Keeps a change's warnings from using up its time. How long a number of entries takes depends on
// the lists, the build and the machine. A transaction can't start a task that could be stopped, so
// a warning's effort has a Timer, which it asks whether it may go on.
import tasks
import server/db { Tx }
import ./work { Timing }

// The end of a request's time is kept for saving its change, and for those that wait behind it.
const time_to_save = 10s

// When this request's warnings have to end. Ask before waiting for a connection, which can be slow.
pub type Deadline { at: MonotonicTime }

pub fn Deadline.of_request() -> Deadline {
  Deadline { at: Clock.monotonic() + tasks.deadline_left() - time_to_save }
}

pub fn Deadline.has_passed(self) -> Bool { Clock.monotonic() >= @at }

// This is short for a few slow lists, and leaves many ordinary ones room on a slow build.
const time_per_warning = 2s
const time_per_list = 200us

const time_between_pauses = 50ms

// One warning's time. Its pauses count toward the deadline, but not toward what's `left`.
pub type Timer<P: Pause> {
  deadline: Deadline,
  allowed: Duration,
  left: Duration,
  resumed_at: MonotonicTime,
  pub pauser: P,
}

pub fn Timer.new(deadline: Deadline, lists: Size, take pauser: P) -> Timer<P> {
  allowed = time_per_warning + time_per_list * lists
  Timer { deadline, allowed, left: allowed, resumed_at: Clock.monotonic(), pauser }
}

pub Timer<P: Pause> is Timing {
  fn may_go_on(edit self) -> Bool {
    now = Clock.monotonic()
    worked = now - @resumed_at
    if now >= @deadline.at or worked >= @left { return false }
    if worked < time_between_pauses { return true }

    @left -= worked
    is_resumed = @pauser.pause()
    @resumed_at = Clock.monotonic()
    is_resumed
  }

  fn restart(edit self) {
    @left = @allowed
    @resumed_at = Clock.monotonic()
  }
}

// Lets the core's other requests run, and returns false if this one can't go on.
pub trait Pause: Any { pause(edit self) -> Bool }

pub data Yield {}

pub Yield is Pause {
  fn pause(edit self) -> Bool { tasks.yield_now() }
}

// A transaction can only wait for the database. If this fails, so do its later statements.
pub Tx is Pause {
  fn pause(edit self) -> Bool {
    _ = @one<Int>("select 1") catch _ { return false }
    true
  }
}
