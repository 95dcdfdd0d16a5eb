// The routes for hosts.
import addr { Addr }
import error
import json { Json }
import server/db { Page, Tx }
import server/http { SignedIn, Staff }
import server/owned
import server/verbs { Verbs }
import ./access { HostRow }
import ./changes { Begun, Change, Reply }
import ./host { Host, max_addresses, max_mail_hosts }
import ./policy { Domain }
import ./sent
import ./wire

pub fn add_routes(edit router: http.Router<Text>) {
  router.read("GET /hosts", list_hosts)
  router.query("GET /hosts/:name", show)
  router.write("POST /hosts/:name/preview", preview)
  router.change_after("PUT /hosts/:name", begin_load, changes.make)
  router.change_after("DELETE /hosts/:name", begin_delete, changes.make)
}

fn list_hosts(_: SignedIn<Text>, paging: owned.Wanted<100>) -> Page<HostRow> {
  db.page<HostRow>(access.hosts(), "name", paging.page())
}

fn show(_: SignedIn<Text>, edit tx: Tx, name: Str) -> HostRow {
  tx.one<HostRow>("select * from {access.hosts()} where name = {wire.domain(name)}")
    else fail error.not_found("no host is loaded with that name")
}

type HostAddress = Addr where it.unmapped() == it, "can't be IPv4-mapped"
type Addresses = List<HostAddress> where it.size <= max_addresses
type MailHosts = List<Text> where it.size <= max_mail_hosts
data Edit is Json { addresses: Addresses = [], mx: MailHosts = [] }

fn Edit.host(self) -> Host {
  Host.new(@addresses.map(address => address), @mx.map(read_mail_host))
}

fn read_mail_host(text: Text) -> Domain {
  if policy.read_domain(text) is some(name) and sent.has_valid_last_label(name) { return name }
  fail wire.naming(
    error.bad_request("a mail host has a malformed name", code: "bad_host"),
    "mx",
    text,
  )
}

fn Edit.change(self, name: Str) -> Change { :load_host(wire.domain(name), @host()) }

fn preview(staff: Staff<Text>, name: Str, body: Edit) -> Reply {
  changes.preview(staff, body.change(name))
}

fn begin_load(_: Staff<Text>, take _key: http.CallKey, name: Str, body: Edit) -> Begun {
  changes.begin(body.change(name))
}

fn begin_delete(_: Staff<Text>, take _key: http.CallKey, name: Str) -> Begun {
  changes.begin(:delete_host(wire.domain(name)))
}
