// Limits the work that's done on lists. Those that repeat large includes could otherwise take hours
// to survey.

pub data TooMuchWork {}

// What one answer may still take: some number of entries tried, and perhaps some time.
pub type Effort<T: Timing = Untimed> { left: Size, pub timing: T }

const most_entries = 500_000_000

pub fn untimed(entries: Size = most_entries) -> Effort {
  Effort { left: entries, timing: Untimed {} }
}

pub fn timed<T: Timing>(take timing: T) -> Effort<T> { Effort { left: most_entries, timing } }

pub fn Effort.spend(edit self, amount: Int) {
  claim if amount >= 0 { fails == (amount > old @left) }

  @left = Size.of(@left - amount) else fail TooMuchWork {}
}

// Reading the clock takes longer than trying an entry, so a survey only does this between probes.
pub fn Effort.check_time(edit self) {
  if not @timing.may_go_on() { fail TooMuchWork {} }
}

// Starts again with all of its entries and its time, whatever was spent before.
pub fn Effort.renew(edit self) {
  @left = most_entries
  @timing.restart()
}

// How long the work may take. It's a type of its own so that untimed work uses no port, and can run
// in `request.compute`.
pub trait Timing: Any {
  may_go_on(edit self) -> Bool
  restart(edit self)
}

pub type Untimed {}

pub Untimed is Timing {
  fn may_go_on(edit self) -> Bool { true }
  fn restart(edit self) {}
}
