// Keeps a change's warnings from using up its time. Effort only counts entries, and how long those
// take depends on the lists, the build and the machine. A transaction can't start a task that could
// be stopped, so a warning asks a Timer whether it may go on.
import tasks
import server/db { Tx }

// The end of a request's time is kept for saving its change, and for those that wait behind it.
const time_to_save = 10s

// When this request's warnings have to end. Ask before waiting for a connection, which can be slow.
pub type Deadline { at: MonotonicTime }

pub fn Deadline.of_request() -> Deadline {
  Deadline { at: Clock.monotonic() + tasks.deadline_left() - time_to_save }
}

pub fn Deadline.has_passed(self) -> Bool { Clock.monotonic() >= @at }

// This is short for a few slow lists, and leaves many ordinary ones room on a slow build.
const time_per_warning = 2s
const time_per_list = 200us

const time_between_pauses = 50ms

// One warning's time. Its pauses count toward the deadline, but not toward what's `left`.
pub type Timer { deadline: Deadline, left: Duration, resumed_at: MonotonicTime }

pub fn Timer.new(deadline: Deadline, lists: Size) -> Timer {
  Timer { deadline, left: time_per_warning + time_per_list * lists, resumed_at: Clock.monotonic() }
}

// `pause` lets the core's other requests run, and returns false if this one can't go on.
pub fn Timer.may_go_on(edit self, pause: fn() -> Bool) -> Bool {
  now = Clock.monotonic()
  worked = now - @resumed_at
  if now >= @deadline.at or worked >= @left { return false }
  if worked < time_between_pauses { return true }

  @left -= worked
  is_resumed = pause()
  @resumed_at = Clock.monotonic()
  is_resumed
}

// A transaction can only wait for the database. If this fails, so do its later statements.
pub fn pause_in(edit tx: Tx) -> Bool {
  _ = tx.one<Int>("select 1") catch _ { return false }
  true
}
