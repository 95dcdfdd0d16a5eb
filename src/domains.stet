// The routes for domains' lists.
import addr { Addr }
import format { Flat }
import json { Json }
import server/db { Page, Tx }
import server/http { SignedIn, Staff }
import server/owned
import server/verbs { Verbs }
import ./access { PolicyRow }
import ./policy
import ./receiver { Verdict, counting_limit }
import ./storage
import ./trace { Step }
import ./usage { Usage }
import ./wire

pub fn add_routes(edit router: http.Router<Text>) {
  router.read("GET /domains", list_domains)
  router.read("GET /domains/:domain", show)
  router.query("GET /domains/:domain/check", check)
  router.change("PUT /domains/:domain", load)
  router.change("DELETE /domains/:domain", delete)
}

fn list_domains(_: SignedIn<Text>, paging: owned.Wanted<100>) -> Page<PolicyRow> {
  db.page<PolicyRow>(access.policies(), "domain", paging.page())
}

data Summary is Json { list: Flat<PolicyRow>, usage: Usage, missing: List<Text> }

fn show(_: SignedIn<Text>, request: http.Request, domain: Str) -> Summary {
  name = wire.domain(domain)
  loaded = db.snapshot(tx => storage.load_one(edit tx, name))
  entries = loaded.zone[name]
  request.compute(() => Summary {
    list: Flat(loaded.rows[name]),
    usage: wire.with_effort(
      effort => usage.measure(loaded.zone, entries, counting_limit, edit effort)
    ),
    missing: policy.missing(loaded.zone, entries),
  })
}

data Sender is http.Query { ip: Addr }
data Checked is Json { verdict: Verdict, lookups: Int, reason: Text, steps: List<Step> }

fn check(_: SignedIn<Text>, edit tx: Tx, domain: Str, sender: Sender) -> Checked {
  name = wire.domain(domain)
  zone = storage.load_one(edit tx, name).zone

  // A receiver treats ::ffff:192.0.2.1 as 192.0.2.1 (RFC 7208, section 5).
  address = sender.ip.unmapped()
  found = trace.trace(zone, name, address)
  Checked {
    verdict: receiver.verdict_of(found.outcome.end),
    lookups: found.outcome.lookups,
    reason: found.reason,
    steps: found.steps,
  }
}

data Edit is Json { record: Text }

fn load(staff: Staff<Text>, edit tx: Tx, domain: Str, body: Edit) {
  storage.save(staff, edit tx, wire.domain(domain), wire.entries(body.record))
}

fn delete(staff: Staff<Text>, edit tx: Tx, domain: Str) {
  storage.delete(staff, edit tx, wire.domain(domain))
}
