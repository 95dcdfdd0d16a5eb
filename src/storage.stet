// Keeps the copies of domains' lists, and of hosts. Staff "load" one by having it saved here, and a
// request "fetches" those that it needs into memory.
import error
import sql
import server/db { Tx }
import server/http { Staff }
import ./access { HostLinkRow, HostRow, IncludeRow, Policies, PolicyRow, PublicPolicy }
import ./host { Host }
import ./lookups { Lookup, Zone }
import ./policy { Domain, Entry }
import ./wire

// The most text that one request reads into memory, of lists and again of hosts.
const max_fetched_bytes = 16 << 20

// Even the shortest lists don't fit in that if there are this many, so a search for them can stop.
pub const too_many_lists = 250_000

// ## Fetching

// Some lists and hosts, and all the loaded ones that they lead to at any depth.
pub data Fetched {
  zone: Zone = Zone {},
  rows: Map<Text, PolicyRow> = Map(),
  host_revisions: Map<Text, Int> = Map(),
}

// Fails with 422 if they're too large.
pub fn fetch(edit tx: Tx, asked: [Lookup]) -> Fetched {
  try_fetch(edit tx, asked) else fail wire.too_large()
}

// Returns none if they're too large.
pub fn try_fetch(edit tx: Tx, asked: [Lookup]) -> Fetched? {
  domains = asked.filter_map(lookup => if lookup is :list(domain) { domain } else { none })
  (rows, has_more) = tx.all_up_to_bytes<PolicyRow>(
    """
      with recursive reached (domain) as (
        select unnest({domains}::text[])
        union
        select link.included from reached join {access.includes()} link on link.domain = reached.domain)
      select * from {access.policies_as_loaded()} where domain in (select domain from reached)
      """,
    max_fetched_bytes,
  )
  if has_more { return none }

  var fetched = Fetched {}, wanted = Set.of(asked)
  for row in take rows {
    entries = entries_of(row.record)
    for lookup in lookups.made_by(row.domain, entries) {
      if lookup is not :list(_) { wanted.add(lookup) }
    }

    fetched.zone.lists[row.domain] = entries
    fetched.rows[row.domain] = row
  }

  for row in take try find_hosts(edit tx, wanted) {
    fetched.host_revisions[row.name] = row.revision
    fetched.zone.hosts[row.name] = Host.new(take row.addresses, take row.mx)
  }

  fetched
}

// The hosts that are asked for, with the mail hosts for each `mx`. Returns none if they're too
// large.
fn find_hosts(edit tx: Tx, asked: Set<Lookup>) -> List<HostRow>? {
  var named = List<Text>(), with_mx = List<Text>()
  for lookup in asked {
    match lookup {
      :list(_) => {}
      :a(name) => named.push(name)
      :mx(name) => with_mx.push(name)
    }
  }

  if named.is_empty() and with_mx.is_empty() { return [] }
  (rows, has_more) = tx.all_up_to_bytes<HostRow>(
    """
      select * from {access.hosts()} where name in (
        select unnest({named}::text[])
        union
        select unnest(array_append(mx, name)) from {access.hosts()}
        where name in (select unnest({with_mx}::text[])))
      """,
    max_fetched_bytes,
  )
  if has_more { none } else { rows }
}

// Fails with 404 if the domain has no list.
pub fn fetch_list(edit tx: Tx, domain: Domain) -> Fetched {
  fetched = fetch(edit tx, [:list(domain)])
  if not fetched.zone.lists.has(domain) { fail not_loaded() }
  fetched
}

// Like fetch_list, with the domain's original in place of its list if it has one. A published list
// has lost its suppliers' names, so this is what every shortening starts from.
pub fn fetch_original(edit tx: Tx, domain: Domain) -> Fetched {
  saved = find(edit tx, domain)
  fetch_as_if(edit tx, domain, entries_of(saved.original else saved.list.record))
}

// Fails with 404 if the domain has no list.
pub fn find(edit tx: Tx, domain: Domain) -> PublicPolicy {
  tx.one<PublicPolicy>("select * from {access.policies()} where domain = {domain}")
    else fail not_loaded()
}

fn not_loaded() -> error.Error { error.not_found("no list is loaded for that domain") }

// As if the domain's list were `entries`. Its row, if it has one, is still the saved one.
pub fn fetch_as_if(edit tx: Tx, domain: Domain, take entries: List<Entry>) -> Fetched {
  var fetched = fetch(edit tx, lookups.made_by(domain, entries).keys() + [:list(domain)])
  fetched.zone.lists[domain] = entries
  fetched
}

pub fn entries_of(record: Str) -> List<Entry> {
  policy.parse_saved(record) catch _ { panic("only valid records are saved") }
}

// The domains whose own entries name the host, or have an `mx` that it's a mail host of. This and
// `dependents` return all of them, or else `too_many_lists`.
pub fn host_users(edit tx: Tx, name: Domain) -> List<Text> {
  tx.all<Text>("""
    select domain from {access.host_links()} link where link.host = {name}
    union
    select domain from {access.host_links()} link
    where link.is_mx and link.host in (select name from {access.hosts()} where mx @> array[{name}::text])
    limit {too_many_lists}
    """)
}

// These domains, and each whose list includes or redirects to one of them at any depth.
pub fn dependents(edit tx: Tx, domains: [Text]) -> List<Text> {
  tx.all<Text>("""
    with recursive affected (domain) as (
      select unnest({domains}::text[])
      union
      select link.domain from affected join {access.includes()} link on link.included = affected.domain)
    select domain from affected limit {too_many_lists}
    """)
}

// ## Saving

// The right to change lists and hosts, which one transaction has at a time across all copies of the
// server. What it reads after taking this stays true until it commits.
pub type Turn { staff: Staff<Text> }

pub fn take_turn(staff: Staff<Text>, edit tx: Tx) -> Turn {
  tx.execute("select pg_advisory_xact_lock(hashtext('edit lists'))")
  Turn { staff }
}

// The original that the domain has once `record` is loaded. With `publish`, a list that's unchanged
// keeps its own, and any other takes that of the latest shortened list that it equals, whoever owns
// that.
pub fn original_after(
  staff: Staff<Text>,
  edit tx: Tx,
  domain: Domain,
  record: Str,
  publish: Bool,
) -> Text? {
  if not publish { return none }

  unchanged = tx.one<PublicPolicy>(
    "select * from {access.policies()} where domain = {domain} and record = {record}"
  )
  if unchanged is some(saved) { return saved.original }

  tx.one<Text>("""
    select original from {access.shortenings_for_staff(staff)}
    where domain = {domain} and record = {record} and original <> record
    order by id desc limit 1
    """)
}

// A list's `previous_revision` tells a shortened list's own publication from any other change to
// its domain. Only `save_list` writes it, and only `was_published_over` tests it. It's one of:
// - The revision that the list replaced, if it was loaded with `publish`.
// - `no_revision`, if it was loaded without `publish`, or if it replaced no list and so has the
//   column's default. No shortened list copied that, so none takes the load for its publication.
// - Null, if the list hasn't changed since before the column was added. What it replaced isn't
//   known, so that may have been any revision.
const no_revision = 0

pub type Revision {}

// Whether the list in `policy` directly replaced this revision, with `publish`.
pub fn was_published_over(revision: sql.Fragment<Revision>) -> sql.Fragment<Policies> {
  "(policy.previous_revision is null or policy.previous_revision = {revision})"
}

// Returns the domain's original. A list keeps its revision if neither that nor its record changes.
pub fn save_list(
  turn: Turn,
  edit tx: Tx,
  domain: Domain,
  entries: [Entry],
  publish: Bool,
) -> Text? {
  record = policy.format(entries)
  original = original_after(turn.staff, edit tx, domain, record, publish)
  tx.execute("""
    insert into {access.policies_for_staff(turn.staff)} (domain, record, original)
    values ({domain}, {record}, {original})
    on conflict (domain) do update
    set record = excluded.record, original = excluded.original, revision = excluded.revision,
      previous_revision = case when {publish} then policy.revision else {no_revision} end
    where (policy.record, policy.original) is distinct from (excluded.record, excluded.original)
    """)
  save_links(turn, edit tx, domain, entries)
  original
}

fn save_links(turn: Turn, edit tx: Tx, domain: Domain, entries: [Entry]) {
  var to_lists = List<IncludeRow>(), to_hosts = List<HostLinkRow>()
  for lookup in lookups.made_by(domain, entries) {
    match lookup {
      :list(included) => to_lists.push(IncludeRow { domain, included })
      :a(name) | :mx(name) =>
        to_hosts.push(HostLinkRow { domain, host: name, is_mx: lookup is :mx(_) })
    }
  }

  includes = access.includes_for_staff(turn.staff)
  tx.execute("delete from {includes} where domain = {domain}")
  _ = tx.insert_all(includes, to_lists)

  host_links = access.host_links_for_staff(turn.staff)
  tx.execute("delete from {host_links} where domain = {domain}")
  _ = tx.insert_all(host_links, to_hosts)
}

// Fails the transaction with 404 if the domain has no list.
pub fn delete_list(turn: Turn, edit tx: Tx, domain: Domain) {
  tx.must_change("delete from {access.policies_for_staff(turn.staff)} where domain = {domain}")
}

// A host keeps its revision if it's loaded again unchanged.
pub fn save_host(turn: Turn, edit tx: Tx, name: Domain, new: Host) {
  tx.execute("""
    insert into {access.hosts_for_staff(turn.staff)} (name, addresses, mx)
    values ({name}, {new.addresses}::text[], {new.mx}::text[])
    on conflict (name) do update
    set addresses = excluded.addresses, mx = excluded.mx, revision = excluded.revision
    where (host.addresses, host.mx) <> (excluded.addresses, excluded.mx)
    """)
}

// Fails the transaction with 404 if there's no such host.
pub fn delete_host(turn: Turn, edit tx: Tx, name: Domain) {
  tx.must_change("delete from {access.hosts_for_staff(turn.staff)} where name = {name}")
}
