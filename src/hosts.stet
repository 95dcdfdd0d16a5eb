// The routes for hosts.
import addr { Addr }
import error
import json { Json }
import server/db { Page, Tx }
import server/http { SignedIn, Staff }
import server/owned
import server/row_ids
import server/verbs { Verbs }
import ./access { HostRow }
import ./host { Host, max_addresses, max_mail_hosts }
import ./policy { Domain }
import ./storage
import ./wire

pub fn add_routes(edit router: http.Router<Text>) {
  router.read("GET /hosts", list_hosts)
  router.query("GET /hosts/:name", show)
  router.change("PUT /hosts/:name", load)
  router.change("DELETE /hosts/:name", delete)
}

fn list_hosts(_: SignedIn<Text>, paging: owned.Wanted<100>) -> Page<HostRow> {
  db.page<HostRow>(access.hosts(), "name", paging.page())
}

fn show(_: SignedIn<Text>, edit tx: Tx, name: Str) -> HostRow {
  tx.one<HostRow>("select * from {access.hosts()} where name = {wire.domain(name)}")
    else fail error.not_found("no host is loaded with that name")
}

type HostAddress = Addr where it.unmapped() == it, "can't be IPv4-mapped"
type Addresses = List<HostAddress> where it.size <= max_addresses
type MailHosts = List<Text> where it.size <= max_mail_hosts
data Edit is Json { addresses: Addresses = [], mx: MailHosts = [] }

fn Edit.host(self) -> Host {
  mx = @mx.map(
    name => policy.read_domain(name) else fail wire.naming(
      error.bad_request("a mail host has a malformed name", code: "bad_host"),
      "mx",
      name,
    )
  )
  Host.new(@addresses.map(address => address), mx)
}

data Impact is Json { addresses: List<Addr>, mx: List<Domain> }

// A repeated request gets its first reply, even if the host has since been deleted.
Impact is row_ids.Searchable {
  skip addresses
  skip mx
}

fn load(staff: Staff<Text>, edit tx: Tx, name: Str, body: Edit) -> Impact {
  (domain, new) = (wire.domain(name), body.host())
  turn = storage.take_turn(staff, edit tx)
  storage.save_host(turn, edit tx, domain, new)
  Impact { addresses: new.addresses, mx: new.mx }
}

fn delete(staff: Staff<Text>, edit tx: Tx, name: Str) {
  domain = wire.domain(name)
  turn = storage.take_turn(staff, edit tx)
  storage.delete_host(turn, edit tx, domain)
}
