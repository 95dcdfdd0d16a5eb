// The routes for domains' lists.
import addr { Addr }
import format { Flat }
import json { Json }
import tasks
import server/db { Page, Tx }
import server/http { SignedIn, Staff }
import server/owned
import server/row_ids
import server/verbs { Verbs }
import ./access { PolicyRow }
import ./around { Around, Deleted, names_broken, names_pushed_over }
import ./impact { Warning }
import ./lookups { Missing, Zone }
import ./policy { Domain, Entry }
import ./receiver { Verdict, counting_limit }
import ./storage
import ./timer { Deadline }
import ./trace { Step }
import ./usage { Usage }
import ./wire

pub fn add_routes(edit router: http.Router<Text>) {
  router.read("GET /domains", list_domains)
  router.read("GET /domains/:domain", show)
  router.query("GET /domains/:domain/check", check)
  router.write("POST /domains/:domain/preview", preview)
  router.change_after("PUT /domains/:domain", begin_load, load)
  router.change_after("DELETE /domains/:domain", begin_delete, delete)
}

fn list_domains(_: SignedIn<Text>, paging: owned.Wanted<100>) -> Page<PolicyRow> {
  db.page<PolicyRow>(access.policies_as_loaded(), "domain", paging.page())
}

data Summary { list: Flat<PolicyRow>, original: Text?, usage: Usage, missing: Flat<Missing> }
Summary is Json { writes_null = true }

fn show(_: SignedIn<Text>, request: http.Request, domain: Str) -> Summary {
  name = wire.domain(domain)
  (saved, zone) =
    db.snapshot(tx => (storage.find(edit tx, name), storage.load_one(edit tx, name).zone))
  entries = zone.lists[name]
  request.compute(() => Summary {
    list: Flat(saved.list),
    original: saved.original,
    usage: wire.with_effort(
      effort => usage.measure(zone, name, entries, counting_limit, edit effort)
    ),
    missing: Flat(lookups.missing(zone, name, entries)),
  })
}

data Sender is http.Query { ip: Addr }
data Checked is Json { verdict: Verdict, lookups: Int, reason: Text, steps: List<Step> }

fn check(_: SignedIn<Text>, edit tx: Tx, domain: Str, sender: Sender) -> Checked {
  name = wire.domain(domain)
  zone = storage.load_one(edit tx, name).zone

  // A receiver treats ::ffff:192.0.2.1 as 192.0.2.1 (RFC 7208, section 5).
  address = sender.ip.unmapped()
  found = trace.trace(zone, name, address)
  Checked {
    verdict: receiver.verdict_of(found.outcome.end),
    lookups: found.outcome.lookups,
    reason: found.reason,
    steps: found.steps,
  }
}

// A list can happen to equal a shortened one, so `publish` says whether it may count as that.
data Edit is Json { record: Text, publish: Bool = true }

// `pushed_over` and `broken` are each none if the lists around the edit are too large or too slow
// to work it out.
data Impact {
  record: Text,
  original: Text? = none,
  missing: Flat<Missing>,
  pushed_over: List<Warning>?,
  broken: List<Text>?,
}

Impact is Json { writes_null = true }

// A repeated request gets its first warnings, even if one of those lists has since been deleted.
Impact is row_ids.Searchable {
  skip record
  skip original
  skip missing
  skip pushed_over
  skip broken
}

fn preview(staff: Staff<Text>, domain: Str, body: Edit) -> Impact {
  (name, entries) = (wire.domain(domain), wire.entries(body.record))
  deadline = Deadline.of_request()
  (before, original) = db.snapshot(
    tx => (
      around.list_change(edit tx, name, entries, deadline),
      storage.original_after(staff, edit tx, name, policy.format(entries), body.publish),
    )
  )
  Impact { ..impact_of(before, name, entries, tasks.yield_now), original }
}

data Load { name: Domain, entries: List<Entry>, publish: Bool, deadline: Deadline }

fn begin_load(_: Staff<Text>, take _key: http.CallKey, domain: Str, body: Edit) -> Load {
  Load {
    name: wire.domain(domain),
    entries: wire.entries(body.record),
    publish: body.publish,
    deadline: Deadline.of_request(),
  }
}

// The warnings are worked out during the edit's own turn. So if two edits push a domain over
// only together, the later one says so.
fn load(staff: Staff<Text>, edit tx: Tx, asked: Load) -> Impact {
  claim before storage.dependents(_, _) { storage.take_turn returned _ }
  claim before storage.try_load(_, _) { storage.take_turn returned _ }

  Load { name, entries, publish, deadline } = asked
  turn = storage.take_turn(staff, edit tx)
  before = around.list_change(edit tx, name, entries, deadline)
  found = impact_of(before, name, entries, () => timer.pause_in(edit tx))
  original = storage.save(turn, edit tx, name, entries, publish)
  Impact { ..found, original }
}

// It can't fail, since other domains' lists mustn't keep an edit from being saved.
fn impact_of(before: Around, domain: Domain, entries: [Entry], pause: fn() -> Bool) -> Impact {
  claim succeeds
  claim if result.pushed_over is some(warnings) {
    before.is_whole and any edited: Zone {
      lookups.is_edit(before.zone, edited, domain, entries)
        and names_pushed_over(warnings, before.zone, edited)
    }
  }

  claim if result.broken is some(names) {
    before.is_whole and any edited: Zone {
      lookups.is_edit(before.zone, edited, domain, entries)
        and names_broken(names, before.zone, edited)
    }
  }

  var after = copy before.zone
  after.lists[domain] = entries
  Impact {
    record: policy.format(entries),
    missing: Flat(lookups.missing(after, domain, entries)),
    pushed_over: before.pushed_over(after, pause),
    broken: before.broken(after, pause),
  }
}

fn begin_delete(_: Staff<Text>, take _key: http.CallKey, domain: Str) -> (Domain, Deadline) {
  (wire.domain(domain), Deadline.of_request())
}

fn delete(staff: Staff<Text>, edit tx: Tx, asked: (Domain, Deadline)) -> Deleted {
  claim before storage.dependents(_, _) { storage.take_turn returned _ }
  claim before storage.try_load(_, _) { storage.take_turn returned _ }

  (name, deadline) = asked
  turn = storage.take_turn(staff, edit tx)
  before = around.list_change(edit tx, name, [], deadline)
  found = impact_of_deleting(before, name, () => timer.pause_in(edit tx))
  storage.delete(turn, edit tx, name)
  found
}

fn impact_of_deleting(before: Around, domain: Domain, pause: fn() -> Bool) -> Deleted {
  claim succeeds
  claim if result.broken is some(names) {
    before.is_whole and any rest: Zone {
      not rest.lists.has(domain)
        and lookups.differ_only_at_list(before.zone, rest, domain)
        and names_broken(names, before.zone, rest)
    }
  }

  var after = copy before.zone
  _ = after.lists.swap_remove(domain)
  Deleted { broken: before.broken(after, pause) }
}
