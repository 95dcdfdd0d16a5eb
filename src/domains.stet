// The routes for domains' lists.
import addr { Addr }
import format { Flat }
import json { Json }
import server/db { Page, Tx }
import server/http { SignedIn, Staff }
import server/owned
import server/row_ids
import server/verbs { Verbs }
import ./access { PolicyRow }
import ./impact { Warning }
import ./lookups { Lookup, Missing, Zone }
import ./policy { Domain, Entry }
import ./receiver { Verdict, counting_limit }
import ./storage
import ./survey { Effort, TooMuchWork }
import ./trace { Step }
import ./usage { Usage }
import ./wire

pub fn add_routes(edit router: http.Router<Text>) {
  router.read("GET /domains", list_domains)
  router.read("GET /domains/:domain", show)
  router.query("GET /domains/:domain/check", check)
  router.write("POST /domains/:domain/preview", preview)
  router.change("PUT /domains/:domain", load)
  router.change("DELETE /domains/:domain", delete)
}

fn list_domains(_: SignedIn<Text>, paging: owned.Wanted<100>) -> Page<PolicyRow> {
  db.page<PolicyRow>(access.policies_as_loaded(), "domain", paging.page())
}

data Summary { list: Flat<PolicyRow>, original: Text?, usage: Usage, missing: Flat<Missing> }
Summary is Json { writes_null = true }

fn show(_: SignedIn<Text>, request: http.Request, domain: Str) -> Summary {
  name = wire.domain(domain)
  (saved, zone) =
    db.snapshot(tx => (storage.find(edit tx, name), storage.load_one(edit tx, name).zone))
  entries = zone.lists[name]
  request.compute(() => Summary {
    list: Flat(saved.list),
    original: saved.original,
    usage: wire.with_effort(
      effort => usage.measure(zone, name, entries, counting_limit, edit effort)
    ),
    missing: Flat(lookups.missing(zone, name, entries)),
  })
}

data Sender is http.Query { ip: Addr }
data Checked is Json { verdict: Verdict, lookups: Int, reason: Text, steps: List<Step> }

fn check(_: SignedIn<Text>, edit tx: Tx, domain: Str, sender: Sender) -> Checked {
  name = wire.domain(domain)
  zone = storage.load_one(edit tx, name).zone

  // A receiver treats ::ffff:192.0.2.1 as 192.0.2.1 (RFC 7208, section 5).
  address = sender.ip.unmapped()
  found = trace.trace(zone, name, address)
  Checked {
    verdict: receiver.verdict_of(found.outcome.end),
    lookups: found.outcome.lookups,
    reason: found.reason,
    steps: found.steps,
  }
}

data Edit is Json { record: Text }

// `pushed_over` and `broken` are each none if the lists around the edit are too large to work it
// out.
data Impact {
  record: Text,
  missing: Flat<Missing>,
  pushed_over: List<Warning>?,
  broken: List<Text>?,
}

Impact is Json { writes_null = true }

// A repeated request gets its first warnings, even if one of those lists has since been deleted.
Impact is row_ids.Searchable {
  skip record
  skip missing
  skip pushed_over
  skip broken
}

fn preview(_: Staff<Text>, request: http.Request, domain: Str, body: Edit) -> Impact {
  (name, entries) = (wire.domain(domain), wire.entries(body.record))
  before = db.snapshot(tx => lists_around(edit tx, name, entries))
  request.compute(() => impact_of(before, name, entries))
}

// The warnings are worked out during the edit's own turn. So if two edits push a domain over
// only together, the later one says so.
fn load(staff: Staff<Text>, edit tx: Tx, domain: Str, body: Edit) -> Impact {
  claim before storage.dependents(_, _) { storage.take_turn returned _ }
  claim before storage.try_load(_, _) { storage.take_turn returned _ }

  (name, entries) = (wire.domain(domain), wire.entries(body.record))
  turn = storage.take_turn(staff, edit tx)
  found = impact_of(lists_around(edit tx, name, entries), name, entries)
  storage.save(turn, edit tx, name, entries)
  found
}

// The lists of every domain that the edit can affect, and all that they include before or after it.
// If those are too large, it's only the ones that the new entries lead to.
data Around { zone: Zone, is_whole: Bool }

fn lists_around(edit tx: Tx, domain: Domain, entries: [Entry]) -> Around {
  affected = storage.dependents(edit tx, domain).map(name => Lookup.list(name))
  asked = lookups.made_by(domain, entries).keys()
  if storage.try_load(edit tx, affected + asked) is some(loaded) {
    return Around { zone: loaded.zone, is_whole: true }
  }

  Around { zone: storage.load(edit tx, asked).zone, is_whole: false }
}

// It can't fail, since other domains' lists mustn't keep an edit from being saved.
fn impact_of(before: Around, domain: Domain, entries: [Entry]) -> Impact {
  claim succeeds
  claim if result.pushed_over is some(warnings) {
    before.is_whole and any edited: Zone {
      lookups.is_edit(before.zone, edited, domain, entries) and every name: Text {
        warnings.any(warning => warning.domain == name)
          == impact.is_pushed_over(before.zone, edited, name)
      }
    }
  }

  claim if result.broken is some(names) {
    before.is_whole and any edited: Zone {
      lookups.is_edit(before.zone, edited, domain, entries) and every name: Text {
        names.has(name) == impact.is_broken(before.zone, edited, name)
      }
    }
  }

  var after = copy before.zone, effort = Effort.new()
  after.lists[domain] = entries
  var found = Impact {
    record: policy.format(entries),
    missing: Flat(lookups.missing(after, domain, entries)),
    pushed_over: none,
    broken: broken_by(before, after),
  }

  if before.is_whole {
    found.pushed_over = impact.warnings(before.zone, after, edit effort) catch TooMuchWork(_) {
      return found
    }
  }

  found
}

// This has an allowance of its own, so that neither warning can make the other null.
fn broken_by(before: Around, after: Zone) -> List<Text>? {
  if not before.is_whole { return none }
  var effort = Effort.new()
  impact.broken(before.zone, after, edit effort) catch TooMuchWork(_) { return none }
}

data Deleted { broken: List<Text>? }
Deleted is Json { writes_null = true }
Deleted is row_ids.Searchable { skip broken }

fn delete(staff: Staff<Text>, edit tx: Tx, domain: Str) -> Deleted {
  claim before storage.dependents(_, _) { storage.take_turn returned _ }
  claim before storage.try_load(_, _) { storage.take_turn returned _ }

  name = wire.domain(domain)
  turn = storage.take_turn(staff, edit tx)
  found = impact_of_deleting(lists_around(edit tx, name, []), name)
  storage.delete(turn, edit tx, name)
  found
}

fn impact_of_deleting(before: Around, domain: Domain) -> Deleted {
  claim succeeds
  claim if result.broken is some(names) {
    before.is_whole and any rest: Zone {
      not rest.lists.has(domain)
        and lookups.differ_only_at_list(before.zone, rest, domain)
        and every name: Text { names.has(name) == impact.is_broken(before.zone, rest, name) }
    }
  }

  var after = copy before.zone
  _ = after.lists.swap_remove(domain)
  Deleted { broken: broken_by(before, after) }
}
