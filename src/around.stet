// The lists and hosts around a change to one of them, and the warnings that they give.
import server/db { Tx }
import ./impact { Warning }
import ./lookups { Lookup, Zone }
import ./policy { Domain, Entry }
import ./storage
import ./timer { Deadline, Pause, Timer }
import ./work { Effort, Timing, TooMuchWork }

// The lists of every domain that the change can affect, and all that they lead to before or after
// it. If those are too large, or the deadline has passed, it's only what the new list or host leads
// to.
pub data Around { zone: Zone, is_whole: Bool, deadline: Deadline }

pub fn list_change(edit tx: Tx, domain: Domain, entries: [Entry], deadline: Deadline) -> Around {
  fetch(edit tx, [domain], lookups.made_by(domain, entries).keys(), deadline)
}

pub fn host_change(edit tx: Tx, name: Domain, mx: [Domain], deadline: Deadline) -> Around {
  users = storage.host_users(edit tx, name)
  fetch(edit tx, users, mx.map(mail_host => Lookup.a(mail_host)), deadline)
}

fn fetch(edit tx: Tx, nearest: [Text], newly_asked: List<Lookup>, deadline: Deadline) -> Around {
  if not deadline.has_passed() {
    affected = storage.dependents(edit tx, nearest).map(domain => Lookup.list(domain))
    if affected.size < storage.too_many_lists
        and storage.try_fetch(edit tx, affected + newly_asked) is some(fetched) {
      return Around { zone: fetched.zone, is_whole: true, deadline }
    }
  }

  Around { zone: storage.fetch(edit tx, newly_asked).zone, is_whole: false, deadline }
}

// The effort for this change's warnings.
pub fn Around.effort<P: Pause>(self, take pauser: P) -> Effort<Timer<P>> {
  work.timed(Timer.new(@deadline, @zone.lists.size, take pauser))
}

// The same inside a transaction, which the effort holds meanwhile in order to pause.
pub fn Around.with_effort_in<R>(self, edit tx: Tx, warn: fn(edit Effort<Timer<Tx>>) -> R) -> R {
  tx.lend(lent => @effort(take lent), effort => take effort.timing.pauser, warn)
}

pub spec fn names_pushed_over(warnings: [Warning], before: Zone, after: Zone) -> Bool {
  every domain: Text {
    warnings.any(warning => warning.domain == domain)
      == impact.is_pushed_over(before, after, domain)
  }
}

pub spec fn names_broken(names: [Text], before: Zone, after: Zone) -> Bool {
  every domain: Text { names.has(domain) == impact.is_broken(before, after, domain) }
}

pub fn Around.pushed_over(self, after: Zone, edit effort: Effort<any Timing>) -> List<Warning>? {
  claim if result is some(warnings) { @is_whole and names_pushed_over(warnings, @zone, after) }

  @attempt(edit effort, renewed => impact.warnings(@zone, after, edit renewed))
}

pub fn Around.broken(self, after: Zone, edit effort: Effort<any Timing>) -> List<Text>? {
  claim if result is some(names) { @is_whole and names_broken(names, @zone, after) }

  @attempt(edit effort, renewed => impact.broken(@zone, after, edit renewed))
}

// A warning is none if it's too large or too slow to work out. Each has the whole effort to itself,
// so that one can be none without the other.
fn Around.attempt<T: Timing, R>(
  self,
  edit effort: Effort<T>,
  warning: fn(edit Effort<T>) -> R fails TooMuchWork,
) -> R? {
  if not @is_whole { return none }
  effort.renew()
  warning(edit effort) catch TooMuchWork(_) { return none }
}
