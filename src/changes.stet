// The one path that every change to a list or a host takes. Its order matters:
// 1. `begin` notes the deadline, before the request waits for anything.
// 2. `make` takes the turn, so that no other change comes between the steps below.
// 3. It fetches the lists and hosts around the change, as they are before it.
// 4. It works out the warnings, which can run out of time but can't fail.
// 5. It saves the change.
// A preview only notes the deadline, fetches and warns.
import addr { Addr }
import format { Flat }
import json { Json }
import server/db { Tx }
import server/http { Staff }
import server/row_ids
import ./around { Around, names_broken, names_pushed_over }
import ./host { Host }
import ./impact { Warning }
import ./lookups { Missing, Zone }
import ./policy { Domain, Entry }
import ./storage { Turn }
import ./timer { Deadline }
import ./work { Effort, Timing }

pub type Change =
  | load_list(domain: Domain, entries: List<Entry>, publish: Bool)
  | delete_list(domain: Domain)
  | load_host(name: Domain, new: Host)
  | delete_host(name: Domain)

// ## The path

pub type Begun { change: Change, deadline: Deadline }

// A route calls this before its transaction, by `change_after`. The wait for a connection can use
// much of the request's time, and the transaction couldn't tell how much is left.
pub fn begin(take change: Change) -> Begun { Begun { change, deadline: Deadline.of_request() } }

// The warnings are worked out during the change's own turn, which lists and hosts share. So if two
// changes harm a domain only together, the later one says so.
pub fn make(staff: Staff<Text>, edit tx: Tx, begun: Begun) -> Reply {
  claim before storage.host_users(_, _) { storage.take_turn returned _ }
  claim before storage.dependents(_, _) { storage.take_turn returned _ }
  claim before storage.try_fetch(_, _) { storage.take_turn returned _ }

  turn = storage.take_turn(staff, edit tx)
  before = fetch(edit tx, begun)
  reply = before.with_effort_in(edit tx, effort => warn(begun.change, before, edit effort))
  original = save(turn, edit tx, begun.change)
  reply.with_original(original)
}

pub fn preview(staff: Staff<Text>, take change: Change) -> Reply {
  begun = begin(change)
  (before, original) =
    db.snapshot(tx => (fetch(edit tx, begun), original_after(staff, edit tx, begun.change)))
  var effort = before.effort(timer.Yield {})
  warn(begun.change, before, edit effort).with_original(original)
}

// ## Its steps, for each kind of change

fn fetch(edit tx: Tx, begun: Begun) -> Around {
  match begun.change {
    :load_list(domain, entries, _) => around.list_change(edit tx, domain, entries, begun.deadline)
    :delete_list(domain) => around.list_change(edit tx, domain, [], begun.deadline)
    :load_host(name, new) => around.host_change(edit tx, name, new.mx, begun.deadline)
    :delete_host(name) => around.host_change(edit tx, name, [], begun.deadline)
  }
}

// It can't fail, since other domains' lists mustn't keep a change from being saved.
fn warn(change: Change, before: Around, edit effort: Effort<any Timing>) -> Reply {
  claim succeeds
  claim if result.pushed_over() is some(warnings) {
    before.is_whole and any after: Zone {
      change.turns(before.zone, after) and names_pushed_over(warnings, before.zone, after)
    }
  }

  claim if result.broken() is some(names) {
    before.is_whole and any after: Zone {
      change.turns(before.zone, after) and names_broken(names, before.zone, after)
    }
  }

  after = change.applied_to(before.zone)
  match change {
    :load_list(domain, entries, _) => :list_loaded(ListLoaded {
      record: policy.format(entries),
      missing: Flat(lookups.missing(after, domain, entries)),
      pushed_over: before.pushed_over(after, edit effort),
      broken: before.broken(after, edit effort),
    })
    :load_host(_, new) => :host_loaded(HostLoaded {
      addresses: new.addresses,
      mx: new.mx,
      pushed_over: before.pushed_over(after, edit effort),
      broken: before.broken(after, edit effort),
    })
    :delete_list(_) | :delete_host(_) =>
      :deleted(Deleted { broken: before.broken(after, edit effort) })
  }
}

fn Change.applied_to(self, take zone: Zone) -> Zone {
  claim @turns(old zone, result)

  match self {
    :load_list(domain, entries, _) => zone.lists[domain] = entries
    :delete_list(domain) => _ = zone.lists.swap_remove(domain)
    :load_host(name, new) => zone.hosts[name] = new
    :delete_host(name) => _ = zone.hosts.swap_remove(name)
  }

  zone
}

// `after` has this change, and no other.
spec fn Change.turns(self, before: Zone, after: Zone) -> Bool {
  match self {
    :load_list(domain, entries, _) => lookups.is_edit(before, after, domain, entries)
    :delete_list(domain) =>
      not after.lists.has(domain) and lookups.differ_only_at_list(before, after, domain)
    :load_host(name, new) => lookups.is_host_edit(before, after, name, new)
    :delete_host(name) =>
      not after.hosts.has(name) and lookups.differ_only_at_host(before, after, name)
  }
}

// Returns the original that a loaded list now has.
fn save(turn: Turn, edit tx: Tx, change: Change) -> Text? {
  match change {
    :load_list(domain, entries, publish) =>
      return storage.save_list(turn, edit tx, domain, entries, publish)
    :delete_list(domain) => storage.delete_list(turn, edit tx, domain)
    :load_host(name, new) => storage.save_host(turn, edit tx, name, new)
    :delete_host(name) => storage.delete_host(turn, edit tx, name)
  }

  none
}

// What `save` would return.
fn original_after(staff: Staff<Text>, edit tx: Tx, change: Change) -> Text? {
  :load_list(domain, entries, publish) = change else return none
  storage.original_after(staff, edit tx, domain, policy.format(entries), publish)
}

// ## Replies

// In each, `pushed_over` and `broken` are none if the lists around the change are too large or too
// slow to work them out. Every field is skipped in the search for rows, so that a repeated request
// gets its first reply even if what that names has since been deleted.
pub type Reply = list_loaded(ListLoaded) | host_loaded(HostLoaded) | deleted(Deleted)

// A caller gets just the record, without its case's name.
pub Reply is http.Reply {
  fn respond(take self) -> http.Response {
    match take self {
      :list_loaded(loaded) => http.Reply.respond(loaded)
      :host_loaded(loaded) => http.Reply.respond(loaded)
      :deleted(deleted) => http.Reply.respond(deleted)
    }
  }
}

pub data ListLoaded {
  record: Text,
  original: Text? = none,
  missing: Flat<Missing>,
  pushed_over: List<Warning>?,
  broken: List<Text>?,
}

pub ListLoaded is Json { writes_null = true }

pub ListLoaded is row_ids.Searchable {
  skip record
  skip original
  skip missing
  skip pushed_over
  skip broken
}

pub data HostLoaded {
  addresses: List<Addr>,
  mx: List<Domain>,
  pushed_over: List<Warning>?,
  broken: List<Text>?,
}

pub HostLoaded is Json { writes_null = true }

pub HostLoaded is row_ids.Searchable {
  skip addresses
  skip mx
  skip pushed_over
  skip broken
}

// A deletion pushes nobody over (impact.deleting_pushes_nobody_over).
pub data Deleted { broken: List<Text>? }
pub Deleted is Json { writes_null = true }
pub Deleted is row_ids.Searchable { skip broken }

fn Reply.with_original(take self, take original: Text?) -> Reply {
  if edit self is :list_loaded(loaded) { loaded.original = original }
  self
}

spec fn Reply.pushed_over(self) -> List<Warning>? {
  match self {
    :list_loaded(loaded) => loaded.pushed_over
    :host_loaded(loaded) => loaded.pushed_over
    :deleted(_) => none
  }
}

spec fn Reply.broken(self) -> List<Text>? {
  match self {
    :list_loaded(loaded) => loaded.broken
    :host_loaded(loaded) => loaded.broken
    :deleted(deleted) => deleted.broken
  }
}
