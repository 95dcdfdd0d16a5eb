// The routes for domains' lists.
import json { Json }
import server/db { Page, Tx }
import server/http { SignedIn, Staff }
import server/owned
import server/verbs { Verbs }
import ./access { PolicyRow }
import ./storage
import ./wire

pub fn add_routes(edit router: http.Router<Text>) {
  router.read("GET /domains", list_domains)
  router.change("PUT /domains/:domain", load)
  router.change("DELETE /domains/:domain", delete)
}

fn list_domains(_: SignedIn<Text>, paging: owned.Wanted<100>) -> Page<PolicyRow> {
  db.page<PolicyRow>(access.policies(), "domain", paging.page())
}

data Edit is Json { record: Text }

fn load(staff: Staff<Text>, edit tx: Tx, domain: Str, body: Edit) {
  storage.save(staff, edit tx, wire.domain(domain), wire.entries(body.record))
}

fn delete(staff: Staff<Text>, edit tx: Tx, domain: Str) {
  storage.delete(staff, edit tx, wire.domain(domain))
}
