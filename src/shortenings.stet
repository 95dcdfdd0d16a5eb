// The routes for shortened lists, each of which belongs to the account that asked for it.
import error
import format { Flat }
import json { Json }
import sql { Row }
import server/db { Page, Tx }
import server/http { Created, MaybeStaff, SignedIn }
import server/owned
import server/row
import server/row_ids { Id }
import server/slots
import server/verbs { Verbs }
import ./access { Shortenings }
import ./lookups { Missing }
import ./policy { Domain }
import ./proposal { Proposal, proposal_for }
import ./receiver { counting_limit, lookup_limit }
import ./shorten { Allowance }
import ./storage
import ./usage { Usage }
import ./wire

pub fn add_routes(edit router: http.Router<Text>) {
  router.change_after("POST /domains/:domain/shortenings", propose, save)
  router.change_after("POST /shortenings/:id/refresh", propose_again, save_for_user)
  router.read("GET /shortenings", list)
  router.read("GET /shortenings/:id", show)
  router.change("DELETE /shortenings/:id", delete)
}

data Shortening is Json, Row {
  id: Id<Shortenings>,
  domain: Domain,
  original: Text,
  record: Text,
  max_lookups: Allowance,
  written_out: List<Text>,
  copied: List<Text>,
  copied_hosts: List<Text>,
  is_stale: Bool,
  changed: List<Text>,  // The copied lists that have since been edited or deleted.
  changed_hosts: List<Text>,
  created_at: Moment,
}

// Staleness is worked out from revisions on every read, so no edit can forget to mark it, even one
// that lands while the list is being shortened. The domain's own list hasn't changed if it went
// straight to the shortened one with `publish`, or else publishing would always make that stale.
fn with_staleness(rows: sql.Rows<Shortenings>) -> sql.Rows<Shortening> {
  """
    select shortening.*, since.changed, since.changed_hosts,
      cardinality(since.changed) + cardinality(since.changed_hosts) > 0 as is_stale
    from {rows}, lateral (
      select array(
        select source.domain
        from unnest(shortening.copied, shortening.copied_revisions) as source (domain, revision)
        where not exists (
          select 1 from {access.policies()}
          where policy.domain = source.domain
            and (policy.revision = source.revision
              or (policy.domain = shortening.domain
                and policy.record = shortening.record
                and {storage.was_published_over("source.revision")})))
        order by source.domain) as changed,
      array(
        select seen.name
        from unnest(shortening.copied_hosts, shortening.copied_host_revisions) as seen (name, revision)
        where not exists (
          select 1 from {access.hosts()}
          where host.name = seen.name and host.revision = seen.revision)
        order by seen.name) as changed_hosts) as since
    """
}

data Wanted is Json { max_lookups: Allowance = lookup_limit }

fn propose(
  _: SignedIn<Text>,
  take _key: http.CallKey,
  request: http.Request,
  domain: Str,
  wanted: Wanted,
) -> Proposal {
  name = wire.domain(domain)
  fetched = db.snapshot(tx => storage.fetch_original(edit tx, name))
  request.compute(() => proposal_for(fetched, name, wanted.max_lookups))
}

fn propose_again(
  user: MaybeStaff<Text>,
  take _key: http.CallKey,
  request: http.Request,
  id: Int,
) -> Proposal {
  (earlier, fetched) = db.snapshot(tx => {
    found = find(user, edit tx, id)
    (found, storage.fetch_original(edit tx, found.domain))
  })

  request.compute(() => proposal_for(fetched, earlier.domain, earlier.max_lookups))
}

fn save(caller: SignedIn<Text>, edit tx: Tx, new: Proposal) -> Created<Shortening> {
  own = access.own_shortenings(caller)
  id = row.required(tx.execute_one<Int>("""
    insert into {own} (
      domain, original, record, max_lookups, written_out,
      copied, copied_revisions, copied_hosts, copied_host_revisions)
    values (
      {new.domain}, {new.original}, {new.record}, {new.max_lookups}, {new.written_out}::text[],
      {new.copied}::text[], {new.copied_revisions}::bigint[],
      {new.copied_hosts}::text[], {new.copied_host_revisions}::bigint[])
    returning id
    """))
  Created(row.required(tx.find<Shortening>(with_staleness(own.read_only()), id)))
}

fn save_for_user(user: MaybeStaff<Text>, edit tx: Tx, new: Proposal) -> Created<Shortening> {
  save(user.caller, edit tx, new)
}

data Filter is http.Query { is_stale: Bool? = none }

fn list(user: MaybeStaff<Text>, filter: Filter, paging: owned.Wanted<100>) -> Page<Shortening> {
  var rows = with_staleness(access.visible_shortenings(user))
  if filter.is_stale is some(is_stale) { rows = rows.where("is_stale = {is_stale}") }

  // A page can test millions of copied lists for changes, so these get few of the connections.
  slots.run_when_free("list shortenings", () => 4, 20s, max_per_tenant: 2, () => {
    db.page<Shortening>(rows, "id", paging.page())
  }) else fail error.new(429, "too many searches are waiting", code: "busy")
}

fn find(user: MaybeStaff<Text>, edit tx: Tx, id: Int) -> Shortening {
  error.found(tx.find<Shortening>(with_staleness(access.visible_shortenings(user)), id))
}

// An include that was kept can grow without making the list stale, so its usage is as of now.
data Summary is Json { shortening: Flat<Shortening>, usage: Usage, missing: Flat<Missing> }

fn show(user: MaybeStaff<Text>, request: http.Request, id: Int) -> Summary {
  (shortening, zone) = db.snapshot(tx => {
    found = find(user, edit tx, id)
    (found, storage.fetch_as_if(edit tx, found.domain, storage.entries_of(found.record)).zone)
  })

  entries = zone.lists[shortening.domain]
  request.compute(() => Summary {
    shortening: Flat(shortening),
    usage: wire.with_effort(
      effort => usage.measure(zone, shortening.domain, entries, counting_limit, edit effort)
    ),
    missing: Flat(lookups.missing(zone, shortening.domain, entries)),
  })
}

fn delete(caller: SignedIn<Text>, edit tx: Tx, id: Int) {
  tx.must_change("delete from {access.own_shortenings(caller)} where id = {id}")
}
