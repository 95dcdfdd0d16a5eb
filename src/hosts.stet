// The routes for hosts.
import addr { Addr }
import error
import json { Json }
import tasks
import server/db { Page, Tx }
import server/http { SignedIn, Staff }
import server/owned
import server/row_ids
import server/verbs { Verbs }
import ./access { HostRow }
import ./around { Around, Deleted, names_broken, names_pushed_over }
import ./host { Host, max_addresses, max_mail_hosts }
import ./impact { Warning }
import ./lookups { Zone }
import ./policy { Domain }
import ./storage
import ./timer { Deadline }
import ./wire

pub fn add_routes(edit router: http.Router<Text>) {
  router.read("GET /hosts", list_hosts)
  router.query("GET /hosts/:name", show)
  router.write("POST /hosts/:name/preview", preview)
  router.change_after("PUT /hosts/:name", begin_load, load)
  router.change_after("DELETE /hosts/:name", begin_delete, delete)
}

fn list_hosts(_: SignedIn<Text>, paging: owned.Wanted<100>) -> Page<HostRow> {
  db.page<HostRow>(access.hosts(), "name", paging.page())
}

fn show(_: SignedIn<Text>, edit tx: Tx, name: Str) -> HostRow {
  tx.one<HostRow>("select * from {access.hosts()} where name = {wire.domain(name)}")
    else fail error.not_found("no host is loaded with that name")
}

type HostAddress = Addr where it.unmapped() == it, "can't be IPv4-mapped"
type Addresses = List<HostAddress> where it.size <= max_addresses
type MailHosts = List<Text> where it.size <= max_mail_hosts
data Edit is Json { addresses: Addresses = [], mx: MailHosts = [] }

fn Edit.host(self) -> Host {
  Host.new(@addresses.map(address => address), @mx.map(read_mail_host))
}

fn read_mail_host(sent: Text) -> Domain {
  if policy.read_domain(sent) is some(name) and policy.has_valid_last_label(name) { return name }
  fail wire.naming(
    error.bad_request("a mail host has a malformed name", code: "bad_host"),
    "mx",
    sent,
  )
}

// `pushed_over` and `broken` are each none if the lists around the host are too large or too slow
// to work it out.
data Impact {
  addresses: List<Addr>,
  mx: List<Domain>,
  pushed_over: List<Warning>?,
  broken: List<Text>?,
}

Impact is Json { writes_null = true }

// A repeated request gets its first reply, even if the host or one of those lists has since been
// deleted.
Impact is row_ids.Searchable {
  skip addresses
  skip mx
  skip pushed_over
  skip broken
}

fn preview(_: Staff<Text>, name: Str, body: Edit) -> Impact {
  (host_name, new) = (wire.domain(name), body.host())
  deadline = Deadline.of_request()
  before = db.snapshot(tx => around.host_change(edit tx, host_name, new.mx, deadline))
  impact_of(before, host_name, new, tasks.yield_now)
}

data Load { host_name: Domain, new: Host, deadline: Deadline }

fn begin_load(_: Staff<Text>, take _key: http.CallKey, name: Str, body: Edit) -> Load {
  Load { host_name: wire.domain(name), new: body.host(), deadline: Deadline.of_request() }
}

// Hosts and lists share one turn, since a change to each may harm a domain only together.
fn load(staff: Staff<Text>, edit tx: Tx, asked: Load) -> Impact {
  claim before storage.host_users(_, _) { storage.take_turn returned _ }
  claim before storage.dependents(_, _) { storage.take_turn returned _ }
  claim before storage.try_load(_, _) { storage.take_turn returned _ }

  Load { host_name, new, deadline } = asked
  turn = storage.take_turn(staff, edit tx)
  before = around.host_change(edit tx, host_name, new.mx, deadline)
  found = impact_of(before, host_name, new, () => timer.pause_in(edit tx))
  storage.save_host(turn, edit tx, host_name, new)
  found
}

fn impact_of(before: Around, name: Domain, new: Host, pause: fn() -> Bool) -> Impact {
  claim succeeds
  claim if result.pushed_over is some(warnings) {
    before.is_whole and any edited: Zone {
      lookups.is_host_edit(before.zone, edited, name, new)
        and names_pushed_over(warnings, before.zone, edited)
    }
  }

  claim if result.broken is some(names) {
    before.is_whole and any edited: Zone {
      lookups.is_host_edit(before.zone, edited, name, new)
        and names_broken(names, before.zone, edited)
    }
  }

  var after = copy before.zone
  after.hosts[name] = new
  Impact {
    addresses: new.addresses,
    mx: new.mx,
    pushed_over: before.pushed_over(after, pause),
    broken: before.broken(after, pause),
  }
}

fn begin_delete(_: Staff<Text>, take _key: http.CallKey, name: Str) -> (Domain, Deadline) {
  (wire.domain(name), Deadline.of_request())
}

fn delete(staff: Staff<Text>, edit tx: Tx, asked: (Domain, Deadline)) -> Deleted {
  claim before storage.host_users(_, _) { storage.take_turn returned _ }
  claim before storage.dependents(_, _) { storage.take_turn returned _ }
  claim before storage.try_load(_, _) { storage.take_turn returned _ }

  (host_name, deadline) = asked
  turn = storage.take_turn(staff, edit tx)
  before = around.host_change(edit tx, host_name, [], deadline)
  found = impact_of_deleting(before, host_name, () => timer.pause_in(edit tx))
  storage.delete_host(turn, edit tx, host_name)
  found
}

fn impact_of_deleting(before: Around, name: Domain, pause: fn() -> Bool) -> Deleted {
  claim succeeds
  claim if result.broken is some(names) {
    before.is_whole and any rest: Zone {
      not rest.hosts.has(name)
        and lookups.differ_only_at_host(before.zone, rest, name)
        and names_broken(names, before.zone, rest)
    }
  }

  var after = copy before.zone
  _ = after.hosts.swap_remove(name)
  Deleted { broken: before.broken(after, pause) }
}
