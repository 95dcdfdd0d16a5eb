// The routes for domains' lists.
import server/db { Page }
import server/http { SignedIn }
import server/owned
import server/verbs { Verbs }
import ./access { PolicyRow }

pub fn add_routes(edit router: http.Router<Text>) { router.read("GET /domains", list_domains) }

fn list_domains(_: SignedIn<Text>, paging: owned.Wanted<100>) -> Page<PolicyRow> {
  db.page<PolicyRow>(access.policies(), "domain", paging.page())
}
