// Drawn runs of calls, made on the server and on a model that keeps every list and host in memory.
// The server fetches some and compares revisions. The model uses all of them, and marks each
// change as it happens. Both count and shorten with the same proved code, which model.tests checks.
import json
import server/scenarios { Reply, TestClient }
import ./host { Host }
import ./impact
import ./model { Machine, Name, Terms }
import ./lookups { Zone }
import ./policy
import ./receiver
import ./samples
import ./sent
import ./shorten { Allowance }
import ./trace
import ./usage
import ./work
import ./write_out { Unwritable }

pub type Few = Int where 0 <= it <= 3

// A position in a run's `clients`.
pub type Account = Int where 0 <= it <= 2
pub const staff_account = 0

pub type Action =
  | replace(Name, Terms)
  | add_includes(Name, Name, Few)
  | reload(Name)
  | put_back(Name)
  | delete(Name)
  | replace_host(Name, Machine)
  | reload_host(Name)
  | put_back_host(Name)
  | delete_host(Name)
  | shorten(Name, Few, Account)
  | publish(u8)
  | load_unpublished(u8)
  | reload_unpublished(Name)
  | refresh(u8, Account)
  | discard(u8)

data Saved {
  id: Int,
  owner: Account,
  domain: Text,
  original: Text,
  record: Text,
  allowance: Allowance,
  copied: List<Text>,
  copied_hosts: List<Text>,
  changed_hosts: Set<Text> = Set(),
  changes: Map<Text, Int> = Map(),  // How many times each list has changed since.
  can_be_published: Bool = true,    // Until its domain is changed with `publish` false.
  seen_changed: List<Text> = [],    // What the server last said.
}

pub type Run {
  staff: TestClient,
  clients: [TestClient; 3],
  records: Map<Text, Text> = Map(),
  originals: Map<Text, Text> = Map(),
  earlier_records: Map<Text, Text> = Map(),
  hosts: Map<Text, Host> = Map(),
  earlier_hosts: Map<Text, Host> = Map(),
  shortenings: List<Saved> = [],
}

pub fn Run.new(take staff: TestClient, take ann: TestClient, take bo: TestClient) -> Run {
  Run { clients: [staff, ann, bo], staff }
}

pub fn Run.act(edit self, action: Action) {
  match action {
    :replace(name, terms) => @load(model.domain(name), "v=spf1 {model.text_of(terms, name)}")
    :add_includes(name, other, repeats) => {
      rest = (@records.get(model.domain(name)) else "").trim_prefix("v=spf1")
      added = " include:{model.domain(other)}".repeat(repeats + 1)
      @load(model.domain(name), "v=spf1{added}{rest}")
    }
    :reload(name) =>
      @load(model.domain(name), (@records.get(model.domain(name)) else return).upper_ascii())
    :put_back(name) =>
      @load(model.domain(name), @earlier_records.get(model.domain(name)) else return)
    :delete(name) => @delete(model.domain(name))
    :replace_host(name, machine) => @load_host(model.domain(name), machine.host())
    :reload_host(name) => @load_host(model.domain(name), @hosts.get(model.domain(name)) else return)
    :put_back_host(name) =>
      @load_host(model.domain(name), @earlier_hosts.get(model.domain(name)) else return)
    :delete_host(name) => @delete_host(model.domain(name))
    :shorten(name, allowance, caller) => @shorten(model.domain(name), allowance, caller)
    :publish(pick) => if @picked(pick) is some(saved) { @publish(saved) }
    :load_unpublished(pick) => if @picked(pick) is some(saved) {
      @load_unpublished(saved.domain, saved.record)
    }
    :reload_unpublished(name) =>
      @load_unpublished(model.domain(name), @records.get(model.domain(name)) else return)
    :refresh(pick, caller) => if @picked(pick) is some(saved) { @refresh(saved, caller) }
    :discard(pick) => if @picked(pick) is some(saved) { @discard(saved) }
  }
}

fn Run.picked(self, pick: Int) -> Saved? {
  if @shortenings.is_empty() { none } else { @shortenings[pick % @shortenings.size] }
}

// ## Lists

fn Run.zone(self) -> Zone {
  var zone = Zone { hosts: @hosts }
  for domain, record in @records { zone.lists[domain] = policy.parse_saved(record) }
  zone
}

// The terms before any `all`, without their qualifiers.
fn Run.terms(self, domain: Str) -> List<Text> {
  var found = List<Text>()
  for term in (@records.get(domain) else "").words() {
    if term.ends_with("all") { break }
    found.push(term.trim_prefix("-").trim_prefix("~").trim_prefix("?"))
  }

  found
}

fn Run.includes(self, domain: Str) -> List<Text> { lists_in(@terms(domain)) }

fn lists_in(terms: [Text]) -> List<Text> {
  var found = List<Text>()
  for term in terms {
    if (term.strip_prefix("include:") else term.strip_prefix("redirect=")) is some(other) {
      found.push(other)
    }
  }

  found
}

// The hosts that these terms of a domain lead to at any depth, whether or not they're loaded.
fn Run.hosts_from(self, domain: Str, terms: [Text]) -> List<Text> {
  var found = @hosts_in(domain, terms)
  for other in @reached_from(lists_in(terms)) { found.append(@hosts_in(other, @terms(other))) }
  Set.of(found).keys().sorted()
}

fn Run.hosts_in(self, domain: Str, terms: [Text]) -> List<Text> {
  var found = List<Text>()
  for term in terms {
    (kind, given) = term.cut('/').0.cut(':')
    name = given else domain
    if kind == "a" or kind == "mx" { found.push(name) }
    if kind == "mx" and @hosts.get(name) is some(named) {
      for mail_host in named.mx { found.push(mail_host) }
    }
  }

  found
}

pub fn Run.hosts_of(self, domain: Str) -> List<Text> { @hosts_from(domain, @terms(domain)) }
pub fn Run.has_host(self, name: Str) -> Bool { @hosts.has(name) }

// These domains, and all that they include at any depth, whether or not they're loaded.
pub fn Run.reached_from(self, take domains: List<Text>) -> List<Text> {
  for _ in 0..@records.size {
    for other in domains.flat_map(domain => @includes(domain)) { domains.push_unique(other) }
  }

  Set.of(domains).keys().sorted()
}

pub fn Run.is_loaded(self, domain: Str) -> Bool { @records.has(domain) }

pub fn Run.load(edit self, domain: Str, record: Str, publish: Bool = true) {
  body = json.object().put("record", record).put("publish", publish).finish()
  previewed = @staff.post("/domains/{domain}/preview", body)
  reply = @staff.put("/domains/{domain}", body)
  expect reply.status() == 200 and reply.body == previewed.body

  before = @zone()
  @set(domain, policy.format(sent.read_record(record)), publish)
  @expect_warnings(reply, before)
  expect json.decode<Text?>(reply.json_at("original")) == @originals.get(domain)
}

// Whatever came before, every shortening and refresh now starts from the record that was loaded.
// This doesn't use the model's rule.
fn Run.load_unpublished(edit self, domain: Str, record: Str) {
  @load(domain, record, publish: false)

  var paths: List<Text> = ["/domains/{domain}/shortenings"]
  for saved in @shortenings {
    if saved.domain == domain { paths.push("/shortenings/{saved.id}/refresh") }
  }

  for path in paths {
    reply = @staff.post(path, `{}`)
    if reply.status() == 409 { continue }  // A supplier is missing, or loops.
    expect reply.text_at("original") == record
    expect @staff.delete("/shortenings/{reply.int_at("id")}").status() == 204
  }
}

fn Run.expect_warnings(self, reply: Reply, before: Zone) {
  var effort = work.untimed()
  expect reply.json_at("pushed_over") == json.encode(impact.warnings(before, @zone(), edit effort))
  expect reply.json_at("broken") == json.encode(newly_broken(before, @zone()))
}

fn Run.delete(edit self, domain: Str) {
  reply = @staff.delete("/domains/{domain}")
  expect reply.status() == if @is_loaded(domain) { 200 } else { 404 }
  if not @is_loaded(domain) { return }

  before = @zone()
  @set(domain, none)
  expect reply.body == json.object().put("broken", newly_broken(before, @zone())).finish()
}

// This checks each sender of each domain, where the server surveys spans of addresses.
fn newly_broken(before: Zone, after: Zone) -> List<Text> {
  after.lists.keys()
    .filter(domain => is_broken(after, domain) and not is_broken(before, domain))
    .sorted()
}

fn is_broken(zone: Zone, domain: policy.Domain) -> Bool {
  zone.lists.has(domain)
    and model.senders()
      .any(sender => trace.trace(zone, domain, sender.address()).outcome.end is :missing(_))
}

fn Run.set(edit self, domain: Str, record: Text?, publish: Bool = true) {
  drops_original = not publish and @originals.has(domain)
  if @records.get(domain) == record and not drops_original { return }
  if @records.swap_remove(domain) is some(earlier) { @earlier_records[domain] = earlier }
  if record is some(text) { @records[domain] = text }
  for edit saved in @shortenings {
    saved.changes.increment(domain)
    if not publish and saved.domain == domain { saved.can_be_published = false }
  }

  _ = @originals.swap_remove(domain)
  if publish and @published(domain) is some(saved) { @originals[domain] = saved.original }
}

pub fn Run.expect_same_list(self, domain: policy.Domain) {
  shown = @staff.get("/domains/{domain}")
  expect shown.status() == if @is_loaded(domain) { 200 } else { 404 }
  record = @records.get(domain) else return

  zone = @zone()
  var effort = work.untimed()
  expect shown.text_at("record") == record

  expect json.decode<Text?>(shown.json_at("original")) == @originals.get(domain)
  expect shown.json_at("usage")
    == json.encode(usage.measure(zone, domain, zone.lists[domain], 1_000, edit effort))
  expect shown.json_at("missing")
    == json.encode(@reached_from([domain]).filter(other => not @is_loaded(other)))
  expect shown.json_at("missing_hosts")
    == json.encode(@hosts_of(domain).filter(name => not @has_host(name)))

  checked = @staff.get("/domains/{domain}/check?ip=10.0.0.7")
  found = trace.trace(zone, domain, samples.ip("10.0.0.7"))
  expect checked.text_at("verdict") == receiver.verdict_of(found.outcome.end).name
  expect checked.int_at("lookups") == found.outcome.lookups
  expect checked.json_at("steps") == json.encode(found.steps)
}

// ## Hosts

pub fn Run.load_host(edit self, name: Str, new: Host) {
  body = json.object().put("addresses", new.addresses.reversed()).put("mx", new.mx).finish()
  previewed = @staff.post("/hosts/{name}/preview", body)
  reply = @staff.put("/hosts/{name}", body)
  expect reply.status() == 200 and reply.body == previewed.body

  before = @zone()
  @set_host(name, new)
  @expect_warnings(reply, before)
}

fn Run.delete_host(edit self, name: Str) {
  reply = @staff.delete("/hosts/{name}")
  expect reply.status() == if @has_host(name) { 200 } else { 404 }
  if not @has_host(name) { return }

  before = @zone()
  @set_host(name, none)
  expect reply.body == json.object().put("broken", newly_broken(before, @zone())).finish()
}

fn Run.set_host(edit self, name: Str, new: Host?) {
  if @hosts.get(name) == new { return }
  if @hosts.swap_remove(name) is some(earlier) { @earlier_hosts[name] = earlier }
  if new is some(loaded) { @hosts[name] = loaded }
  for edit saved in @shortenings {
    if saved.copied_hosts.has(name) { saved.changed_hosts.add(name) }
  }
}

// ## Shortened lists

pub fn Run.shorten(edit self, domain: Str, allowance: Allowance, caller: Account) {
  body = json.object().put("max_lookups", allowance).finish()
  reply = @clients[caller].post("/domains/{domain}/shortenings", body)
  @expect_proposal(reply, domain, allowance, caller)
}

// The latest shortened list that the domain now has, leaving out any that shortened nothing.
fn Run.published(self, domain: Str) -> Saved? {
  @shortenings.last_where(
    saved => saved.domain == domain
      and @records.get(domain) == saved.record
      and saved.record != saved.original
  )
}

// Once it's published, anyone's shortening still finds its suppliers, and so never starts from the
// published text. This doesn't use the model's rule.
fn Run.publish(edit self, saved: Saved) {
  was_loaded = @records.get(saved.domain) == saved.record
  had_original = @originals.has(saved.domain)
  @load(saved.domain, saved.record)
  if saved.record == saved.original { return }

  // A load that changes nothing doesn't undo one with `publish` false.
  if was_loaded and not had_original { return }

  for client in @clients {
    reply = client.post("/domains/{saved.domain}/shortenings", `{}`)
    if reply.status() == 409 { continue }  // A supplier is missing, or loops.
    expect reply.text_at("original") != saved.record
    expect client.delete("/shortenings/{reply.int_at("id")}").status() == 204
  }
}

fn Run.refresh(edit self, saved: Saved, caller: Account) {
  reply = @clients[caller].post("/shortenings/{saved.id}/refresh", "")
  if caller == saved.owner or caller == staff_account {
    @expect_proposal(reply, saved.domain, saved.allowance, caller)
  } else {
    expect reply.status() == 404
  }
}

fn Run.discard(edit self, saved: Saved) {
  expect @clients[saved.owner].delete("/shortenings/{saved.id}").status() == 204
  @shortenings.retain(other => other.id != saved.id)
}

fn Run.expect_proposal(edit self, reply: Reply, domain: Str, allowance: Allowance, owner: Account) {
  original = @originals.get(domain) else @records.get(domain) else {
    expect reply.status() == 404
    return
  }

  var zone = @zone(), effort = work.untimed()
  zone.lists[domain] = policy.parse_saved(original)
  found = shorten.shorten(
    zone,
    domain,
    zone.lists[domain],
    allowance,
    edit effort,
  ) catch Unwritable(_) {
    expect reply.status() == 409
    return
  }

  var as_shortened = copy self
  as_shortened.records[domain] = original
  written_out = found.written_out.map(entry => policy.Entry { ..entry, qualifier: :pass }.term())
  copied_hosts = as_shortened.hosts_from(domain, written_out).filter(name => @has_host(name))
  var copied = as_shortened.reached_from(lists_in(written_out)).filter(other => @is_loaded(other))
  copied.push_unique(domain)
  copied.sort()

  record = policy.format(found.entries)
  expect reply.status() == 201 and reply.json_at("copied") == json.encode(copied)
  expect reply.json_at("copied_hosts") == json.encode(copied_hosts)
  expect reply.text_at("original") == original and reply.text_at("record") == record
  @shortenings.push(Saved {
    id: reply.int_at("id"),
    owner,
    domain,
    original,
    record,
    allowance,
    copied,
    copied_hosts,
  })
}

fn Run.changed(self, saved: Saved) -> List<Text> {
  is_published = saved.can_be_published and @records.get(saved.domain) == saved.record
  saved.copied.filter(domain => {
    excused = if is_published and domain == saved.domain { 1 } else { 0 }
    (saved.changes.get(domain) else 0) > excused
  })
}

// No later call can take back the news that a list has changed. This doesn't use the model's rule.
pub fn Run.expect_no_change_forgotten(edit self) {
  listed = @staff.get("/shortenings")
  for i, edit saved in @shortenings {
    changed = json.decode<List<Text>>(listed.json_at("items.{i}.changed"))
    expect saved.seen_changed.all(domain => changed.has(domain))
    saved.seen_changed = changed
  }
}

pub fn Run.expect_same_staleness(self) {
  for is_stale in [false, true] {
    listed = @staff.get("/shortenings?is_stale={is_stale}")
    expected = @shortenings.filter(
      saved => (@changed(saved).size + saved.changed_hosts.size > 0) == is_stale
    )
    expect listed.int_at("items.size") == expected.size
    for i, saved in expected {
      expect listed.int_at("items.{i}.id") == saved.id
      expect listed.json_at("items.{i}.changed") == json.encode(@changed(saved))
      expect listed.json_at("items.{i}.changed_hosts")
        == json.encode(saved.changed_hosts.keys().sorted())
    }
  }
}
