// What the database refuses from any program, and what it keeps from earlier builds.
import error
import keys { KeyChecks }
import sql
import server/db
import server/scenarios
import server/test_db
import ../main { fake_keys, with_server, with_upgraded_server }
import ./api {
  admin, changed, changes, check, load, load_host, original_of, outcome, verdict, with_token,
}
import ./shops { publish_and_move }

with scenarios
with Keys, KeyChecks = fake_keys()

// Runs a statement as another program would, on the scene's database.
fn execute(statement: sql.Statement) {
  with db.Pool = db.new_pool(), db.Db = test_db.of_scene() { _ = db.execute(statement) }
}

fn expect_refused(statement: sql.Statement) {
  expect execute(statement) fails error.Error { status: 500, .. }
}

// ## Refusals

test "the database refuses a token for the admin's account" {
  with_server(() => {
    expect execute("update account set token_hash = sha256('a token')") fails error.Error {
      cause: :constraint("admin_has_no_token"),
      ..,
    }

    expect with_token("holder", "a token").get("/domains").status() == 401
  })
}

test "the database refuses an edit that keeps its revision" {
  with_server(() => {
    load("shop.example", "-all")
    expect_refused("update policy set record = 'v=spf1 all'")
    expect verdict(check("shop.example", "192.0.2.1")) == "fail"
  })
}

test "the database refuses to drop an original and keep the revision" {
  with_server(() => {
    _ = publish_and_move(admin())
    expect_refused("update policy set original = null")
    expect original_of("shop.example") == `"v=spf1 include:sup.example -all"`
  })
}

test "the database refuses a change to a host that keeps its revision" {
  statement: sql.Statement = each(
    "update host set addresses = array['192.0.2.2']",
    "update host set mx = array['mail.example']",
  )
  with_server(() => {
    load_host("shop.example", ["192.0.2.1"])
    expect_refused(statement)
  })
}

test "the database refuses links that don't match the record" {
  statement: sql.Statement = each(
    "delete from policy_include",
    "insert into policy_include values ('shop.example', 'unused.example')",
    "insert into policy (domain, record) values ('new.example', 'v=spf1 redirect=shop.example')",
    "update policy_include set included = 'other.example'",
    "update policy set record = 'v=spf1 include:other.example', revision = revision + 1",
    "insert into policy (domain, record) values ('new.example', 'v=spf1 ~include:shop.example')",
  )
  with_server(() => {
    load("shop.example", "?include:all.example include:all.example ~all include:unused.example")
    expect_refused(statement)
    expect test_db.rows("select * from policy_include") == [["shop.example", "all.example"]]
    expect admin().get("/domains").int_at("items.size") == 1
  })
}

test "the database refuses host links that don't match the record" {
  statement: sql.Statement = each(
    "delete from policy_host where is_mx",
    "insert into policy_host values ('shop.example', 'unused.example', false)",
    "update policy_host set is_mx = true where host = 'all.example'",
    "insert into policy (domain, record) values ('new.example', 'v=spf1 ~a//64')",
  )
  with_server(() => {
    load("shop.example", "a ?a/24 -mx//64 a:all.example/8 ~all a:unused.example")
    expect_refused(statement)
    expect test_db.rows("select host, is_mx::text from policy_host order by 1, 2")
      == [["all.example", "false"], ["shop.example", "false"], ["shop.example", "true"]]
  })
}

// ## Upgrades

test "a token that was once issued for the admin's account no longer signs in" {
  old_rows: Sql = """
    update account set token_hash = sha256('the second token');
    insert into account (name, role, token_hash) values ('sam', 'staff', sha256('a token of his own'))
    """
  with_upgraded_server(:before_originals, old_rows, () => {
    expect with_token("former admin", "the second token").get("/domains").status() == 401
    expect with_token("sam", "a token of his own").get("/domains").status() == 200
    expect admin().get("/domains").status() == 200
  })
}

test "a list that was published before previous revisions were kept is still fresh" {
  old_rows: Sql = """
    insert into policy values ('shop.example', 'v=spf1 -all', 7);
    insert into shortening (account_id, domain, original, record, max_lookups, written_out, copied, copied_revisions)
    values (1, 'shop.example', 'v=spf1 -all all', 'v=spf1 -all', 10, array[]::text[], array['shop.example'], array[6])
    """
  with_upgraded_server(:before_previous_revisions, old_rows, () => {
    expect changed(1) == "[]"
    expect admin().get("/domains").json_at("items.0")
      == `{"domain":"shop.example","record":"v=spf1 -all","revision":7}`
  })
}

test "a list that was published before originals were kept has its original" {
  old_rows: Sql = """
    insert into policy values
      ('sup.example', 'v=spf1 ip4:192.0.2.2 -all', 1, 0),
      ('shop.example', 'v=spf1 ip4:192.0.2.1 -all', 3, 2),
      ('copy.example', 'v=spf1 ip4:192.0.2.1 -all', 4, 0);
    insert into shortening (account_id, domain, original, record, max_lookups, written_out, copied, copied_revisions)
    select 1, 'shop.example', original, record, 0, array[]::text[], array['shop.example'], array[revision]
    from (values
      ('v=spf1 include:twin.example -all', 'v=spf1 ip4:192.0.2.1 -all', 2),
      ('v=spf1 include:sup.example -all', 'v=spf1 ip4:192.0.2.1 -all', 2),
      ('v=spf1 include:other.example -all', 'v=spf1 ip4:192.0.2.9 -all', 2),
      ('v=spf1 ip4:192.0.2.1 -all', 'v=spf1 ip4:192.0.2.1 -all', 3)) as made (original, record, revision)
    """
  with_upgraded_server(:before_originals, old_rows, () => {
    expect original_of("shop.example") == `"v=spf1 include:sup.example -all"`
    expect original_of("copy.example") == "null"
    expect changed(2) == "[]" and changed(4) == "[]"
    expect admin().post("/shortenings/4/refresh", "").text_at("record")
      == "v=spf1 ip4:192.0.2.2 -all"
  })
}

test "lists that were shortened before there were hosts keep their staleness" {
  old_rows: Sql = """
    with linked as (insert into policy_include values ('shop.example', 'sup.example'))
    insert into policy values
      ('sup.example', 'v=spf1 ip4:192.0.2.2 -all', 3, 1),
      ('shop.example', 'v=spf1 include:sup.example -all', 2, 0);
    insert into shortening (account_id, domain, original, record, max_lookups, written_out, copied, copied_revisions)
    select 1, 'shop.example', 'v=spf1 include:sup.example -all', record, 0, array['include:sup.example'],
      array['shop.example', 'sup.example'], array[2, revision]
    from (values ('v=spf1 ip4:192.0.2.1 -all', 1), ('v=spf1 ip4:192.0.2.2 -all', 3)) as made (record, revision)
    """
  with_upgraded_server(:before_redirects_and_hosts, old_rows, () => {
    load_host("sup.example", ["192.0.2.9"])
    expect changes(1) == (`["sup.example"]`, "[]") and changes(2) == ("[]", "[]")
    expect admin().get("/shortenings/2").json_at("copied_hosts") == "[]"
    expect outcome(check("shop.example", "192.0.2.2")) == ("pass", 1)
  })
}

test "what was saved with such names keeps its answers, and can be replaced or deleted" {
  old_rows: Sql = """
    with lists as (insert into policy_include values ('user.example', 'slip.example')),
      hosts as (insert into policy_host values ('slip.example', '192.0.2.2', false), ('mx.example', 'mx.example', true))
    insert into policy (domain, record, original) values
      ('slip.example', 'v=spf1 ip4:192.0.2.1 a:192.0.2.2 -all', null),
      ('user.example', 'v=spf1 include:slip.example -all', null),
      ('mx.example', 'v=spf1 mx -all', null),
      ('shop.example', 'v=spf1 ip4:192.0.2.9', 'v=spf1 a:192.0.2.9');
    insert into host (name, addresses, mx) values
      ('mx.example', array[]::text[], array['192.0.2.9']), ('192.0.2.9', array['192.0.2.9'], array[]::text[]);
    insert into shortening (account_id, domain, original, record, max_lookups, written_out, copied, copied_revisions)
    values (1, 'shop.example', 'v=spf1 a:192.0.2.9', 'v=spf1 a:192.0.2.9', 10, array[]::text[], array['shop.example'], array[4])
    """
  with_upgraded_server(:before_publish_false, old_rows, () => {
    for domain in ["slip.example", "user.example"] {
      expect admin().get("/domains/{domain}").status() == 200
      expect verdict(check(domain, "192.0.2.1")) == "pass"
    }

    expect admin().get("/hosts/mx.example").json_at("mx") == `["192.0.2.9"]`
    expect verdict(check("mx.example", "192.0.2.9")) == "pass" and changed(1) == "[]"
    expect admin().post("/shortenings/1/refresh", "").text_at("record") == "v=spf1 a:192.0.2.9"

    load("slip.example", "ip4:192.0.2.1 ip4:192.0.2.2 -all")
    expect verdict(check("user.example", "192.0.2.2")) == "pass"
    load_host("mx.example", ["192.0.2.9"], ["mx.example"])
    for path in ["/hosts/192.0.2.9", "/domains/shop.example"] {
      expect admin().delete(path).status() == 200
    }

    expect admin().delete("/shortenings/1").status() == 204
  })
}
