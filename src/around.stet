// The lists and hosts around a change to one of them, and the warnings that they give.
import server/db { Tx }
import ./impact { Warning }
import ./lookups { Lookup, Zone }
import ./policy { Domain, Entry }
import ./storage
import ./survey { Effort, TooMuchWork }
import ./timer { Deadline, Timer }

// The lists of every domain that the change can affect, and all that they lead to before or after
// it. If those are too large, or the deadline has passed, it's only what the new list or host leads
// to.
pub data Around { zone: Zone, is_whole: Bool, deadline: Deadline }

pub fn list_change(edit tx: Tx, domain: Domain, entries: [Entry], deadline: Deadline) -> Around {
  fetch(edit tx, [domain], lookups.made_by(domain, entries).keys(), deadline)
}

pub fn host_change(edit tx: Tx, name: Domain, mx: [Domain], deadline: Deadline) -> Around {
  users = storage.host_users(edit tx, name)
  fetch(edit tx, users, mx.map(mail_host => Lookup.a(mail_host)), deadline)
}

fn fetch(edit tx: Tx, nearest: [Text], newly_asked: List<Lookup>, deadline: Deadline) -> Around {
  if not deadline.has_passed() {
    affected = storage.dependents(edit tx, nearest).map(domain => Lookup.list(domain))
    if affected.size < storage.too_many_lists
        and storage.try_load(edit tx, affected + newly_asked) is some(loaded) {
      return Around { zone: loaded.zone, is_whole: true, deadline }
    }
  }

  Around { zone: storage.load(edit tx, newly_asked).zone, is_whole: false, deadline }
}

pub spec fn names_pushed_over(warnings: [Warning], before: Zone, after: Zone) -> Bool {
  every domain: Text {
    warnings.any(warning => warning.domain == domain)
      == impact.is_pushed_over(before, after, domain)
  }
}

pub spec fn names_broken(names: [Text], before: Zone, after: Zone) -> Bool {
  every domain: Text { names.has(domain) == impact.is_broken(before, after, domain) }
}

// Each of these two is none if it's too large or too slow to work out. Each has effort and time of
// its own, so that one can be none without the other.
pub fn Around.pushed_over(self, after: Zone, pause: fn() -> Bool) -> List<Warning>? {
  claim if result is some(warnings) { @is_whole and names_pushed_over(warnings, @zone, after) }

  if not @is_whole { return none }
  var effort = Effort.new(), time = Timer.new(@deadline, @zone.lists.size)
  impact.warnings(@zone, after, edit effort, () => time.may_go_on(pause)) catch TooMuchWork(_) {
    return none
  }
}

pub fn Around.broken(self, after: Zone, pause: fn() -> Bool) -> List<Text>? {
  claim if result is some(names) { @is_whole and names_broken(names, @zone, after) }

  if not @is_whole { return none }
  var effort = Effort.new(), time = Timer.new(@deadline, @zone.lists.size)
  impact.broken(@zone, after, edit effort, () => time.may_go_on(pause)) catch TooMuchWork(_) {
    return none
  }
}
