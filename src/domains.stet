// The routes for domains' lists.
import addr { Addr }
import format { Flat }
import json { Json }
import server/db { Page, Tx }
import server/http { SignedIn, Staff }
import server/owned
import server/verbs { Verbs }
import ./access { PolicyRow }
import ./changes { Begun, Change, Reply }
import ./lookups { Missing }
import ./receiver { Verdict, counting_limit }
import ./storage
import ./trace { Step }
import ./usage { Usage }
import ./wire

pub fn add_routes(edit router: http.Router<Text>) {
  router.read("GET /domains", list_domains)
  router.read("GET /domains/:domain", show)
  router.query("GET /domains/:domain/check", check)
  router.write("POST /domains/:domain/preview", preview)
  router.change_after("PUT /domains/:domain", begin_load, changes.make)
  router.change_after("DELETE /domains/:domain", begin_delete, changes.make)
}

fn list_domains(_: SignedIn<Text>, paging: owned.Wanted<100>) -> Page<PolicyRow> {
  db.page<PolicyRow>(access.policies_as_loaded(), "domain", paging.page())
}

data Summary { list: Flat<PolicyRow>, original: Text?, usage: Usage, missing: Flat<Missing> }
Summary is Json { writes_null = true }

fn show(_: SignedIn<Text>, request: http.Request, domain: Str) -> Summary {
  name = wire.domain(domain)
  (saved, zone) =
    db.snapshot(tx => (storage.find(edit tx, name), storage.fetch_list(edit tx, name).zone))
  entries = zone.lists[name]
  request.compute(() => Summary {
    list: Flat(saved.list),
    original: saved.original,
    usage: wire.with_effort(
      effort => usage.measure(zone, name, entries, counting_limit, edit effort)
    ),
    missing: Flat(lookups.missing(zone, name, entries)),
  })
}

data Sender is http.Query { ip: Addr }
data Checked is Json { verdict: Verdict, lookups: Int, reason: Text, steps: List<Step> }

fn check(_: SignedIn<Text>, edit tx: Tx, domain: Str, sender: Sender) -> Checked {
  name = wire.domain(domain)
  zone = storage.fetch_list(edit tx, name).zone

  // A receiver treats ::ffff:192.0.2.1 as 192.0.2.1 (RFC 7208, section 5).
  address = sender.ip.unmapped()
  found = trace.trace(zone, name, address)
  Checked {
    verdict: receiver.verdict_of(found.outcome.end),
    lookups: found.outcome.lookups,
    reason: found.reason,
    steps: found.steps,
  }
}

// A list can happen to equal a shortened one, so `publish` says whether it may count as that.
data Edit is Json { record: Text, publish: Bool = true }

fn Edit.change(self, domain: Str) -> Change {
  :load_list(wire.domain(domain), wire.entries(@record), @publish)
}

fn preview(staff: Staff<Text>, domain: Str, body: Edit) -> Reply {
  changes.preview(staff, body.change(domain))
}

fn begin_load(_: Staff<Text>, take _key: http.CallKey, domain: Str, body: Edit) -> Begun {
  changes.begin(body.change(domain))
}

fn begin_delete(_: Staff<Text>, take _key: http.CallKey, domain: Str) -> Begun {
  changes.begin(:delete_list(wire.domain(domain)))
}
