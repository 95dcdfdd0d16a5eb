// These tests run the real server beside an empty database, on a simulated network and clock.
import error
import json
import keys { FakeKeys }
import sql
import tasks
import server/access_test { Customer }
import server/db { Schema }
import server/scenarios { Reply, TestClient, anonymous, as_user }
import server/test_db
import server/two_worlds
import ./model
import ./runs { Action, Run }
import ./storage
import ./trace

with scenarios

const admin_token: Str = "the admin's token for tests"

// The test database accepts any client, so its password is empty.
with Keys, KeyChecks =
  FakeKeys.with_keys([("DATABASE_URL", "".bytes), ("ADMIN_TOKEN", admin_token.bytes)])

fn with_server(scene: fn()) { test_db.run(main, database.Migrations.steps, scene) }

// Databases that earlier builds left, by how many of the migrations each had run.
table OldSchema              | steps: Size {
  before_previous_revisions  | 9
  before_originals           | 10
  before_redirects_and_hosts | 14
  before_publish_false       | 21
}

// Starts the server on a database that has these rows, so that it has to upgrade them.
fn with_upgraded_server(schema: OldSchema, rows: Sql, scene: fn()) {
  test_db.run(main, database.Migrations.steps[..schema.steps], inserts: [rows], scene)
}

fn with_server_and_rows(rows: Sql, scene: fn()) {
  test_db.run(main, database.Migrations.steps, inserts: [rows], scene)
}

// Runs a statement as another program would, on the scene's database.
fn execute(statement: sql.Statement) {
  with db.Pool = db.new_pool(), db.Db = test_db.of_scene() { _ = db.execute(statement) }
}

fn expect_refused(statement: sql.Statement) {
  expect execute(statement) fails error.Error { status: 500, .. }
}

fn with_token(name: Str, token: Str) -> TestClient {
  as_user(name).with_header("authorization", "Bearer {token}")
}

fn admin() -> TestClient { with_token("admin", admin_token) }

fn add_customer(name: Str) -> TestClient { add_account(name, "customer") }
fn add_staff(name: Str) -> TestClient { add_account(name, "staff") }

fn add_account(name: Str, role: Str) -> TestClient {
  body = json.object().text("name", name).text("role", role).finish()
  id = admin().post("/accounts", body).int_at("id")
  with_token(name, admin().post("/accounts/{id}/token", "").text_at("token"))
}

fn terms_of(record: Str) -> Str { record.trim_prefix("v=spf1 ") }

fn record_body(terms: Str) -> Text { json.object().put("record", "v=spf1 {terms}").finish() }

fn put_list(domain: Str, terms: Str) -> Reply {
  admin().put("/domains/{domain}", record_body(terms))
}

fn load(domain: Str, terms: Str) { expect put_list(domain, terms).status() == 200 }

// Makes two calls together. The test is run again with their steps in other orders.
fn at_once(call: concurrent fn(Int) -> Reply) -> List<Reply> {
  // These open several database connections. Without them, the two calls never overlap.
  _ = tasks.map_index(8, _ => admin().get("/domains"))
  simulate(only: [], () => tasks.map_index(2, i => call(i)))
}

test "only staff hand out tokens, and a new token ends the last one" {
  with_server(() => {
    ann = add_customer("ann")
    expect ann.get("/domains").status() == 200 and anonymous().get("/domains").status() == 401
    expect ann.post("/accounts/2/token", "").status() == 403
    expect admin().post("/accounts/2/token", "").status() == 201
    expect ann.get("/domains").status() == 401
  })
}

test "nobody can issue a token for the admin's account" {
  with_server(() => {
    sam = add_staff("sam")
    for staff in [admin(), sam] { expect staff.post("/accounts/1/token", "").status() == 409 }
    expect add_customer("ann").post("/accounts/1/token", "").status() == 403
    expect admin().get("/domains").status() == 200
    expect sam.post("/accounts/3/token", "").status() == 201
    expect sam.post("/accounts/4/token", "").status() == 404
  })
}

test "a token that was once issued for the admin's account no longer signs in" {
  old_rows: Sql = """
    update account set token_hash = sha256('the second token');
    insert into account (name, role, token_hash) values ('sam', 'staff', sha256('a token of his own'))
    """
  with_upgraded_server(:before_originals, old_rows, () => {
    expect with_token("former admin", "the second token").get("/domains").status() == 401
    expect with_token("sam", "a token of his own").get("/domains").status() == 200
    expect admin().get("/domains").status() == 200
  })
}

test "once ADMIN_TOKEN changes, no earlier token acts as the admin" {
  id = each("0", "1", "01", "+1", "2", "3")
  is_by_admin = each(true, false)
  with_server(() => {
    load("shop.example", "-all")
    sam = add_staff("sam")
    var holders: List<TestClient> = [admin(), sam, add_customer("ann")]
    reply = (if is_by_admin { admin() } else { sam }).post("/accounts/{id}/token", "")
    if reply.status() == 201 { holders.push(with_token("holder", reply.text_at("token"))) }

    // Only its owner can delete a shortened list.
    path = "/shortenings/{shorten_shop(admin()).int_at("id")}"
    Keys.put("ADMIN_TOKEN", "the admin's next token")
    scenarios.start([])
    for holder in holders { _ = holder.delete(path) }
    expect with_token("admin", "the admin's next token").delete(path).status() == 204
  })
}

test "the database refuses a token for the admin's account" {
  with_server(() => {
    expect execute("update account set token_hash = sha256('a token')") fails error.Error {
      cause: :constraint("admin_has_no_token"),
      ..,
    }

    expect with_token("holder", "a token").get("/domains").status() == 401
  })
}

// ## Loading lists

test "only staff load and delete lists" {
  with_server(() => {
    ann = add_customer("ann")
    load("Shop.Example.", "+IP4:192.0.2.1/32 -all")
    expect ann.put("/domains/shop.example", record_body("all")).status() == 403
    expect ann.delete("/domains/shop.example").status() == 403

    listed = ann.get("/domains")
    expect listed.text_at("items.0.domain") == "shop.example"
    expect listed.text_at("items.0.record") == "v=spf1 ip4:192.0.2.1 -all"

    expect admin().delete("/domains/shop.example").status() == 200
    expect admin().delete("/domains/shop.example").status() == 404
    expect ann.get("/domains").int_at("items.size") == 0
  })
}

test "a list gets a new revision only when it changes" {
  with_server(() => {
    revisions = ["all", "+ALL", "-all"].map(terms => {
      load("shop.example", terms)
      admin().get("/domains").int_at("items.0.revision")
    })

    expect revisions[0] == revisions[1] < revisions[2]
  })
}

test "a list that can't be traced or published is refused" {
  with_server(() => {
    refused = put_list("shop.example", "ptr -all")
    expect refused.status() == 400 and refused.text_at("term") == "ptr"
    expect refused.text_at("code") == "bad_record"
    expect refused.text_at("error")
      == "only ip4, ip6, a, mx, include, redirect and all can be traced"
    expect put_list("shop.example", "ip4:192.0.2.1 ".repeat(4300)).text_at("code") == "too_long"
    expect put_list("no-dot", "-all").status() == 404
    expect admin().get("/domains").int_at("items.size") == 0
  })
}

test "a record can be loaded as DNS tools print it" {
  with_server(() => {
    printed = `"v=spf1 MX:Mail.Example./24//64 ip4:192.0." "2.1 exp=why.%{d} -all"`
    for reply in preview_and_put("shop.example", printed) {
      expect reply.text_at("record") == "v=spf1 mx:mail.example/24//64 ip4:192.0.2.1 -all"
    }

    for reply in preview_and_put("shop.example", `"v=spf1 -all`) { expect reply.status() == 400 }
    for terms in [
      "ptr",
      "exists:x.example",
      `a:%{d}.example`,
      "a/33",
      "a//129",
      "-redirect=x.example",
      "redirect=x.example redirect=y.example",
    ] {
      expect put_list("shop.example", terms).status() == 400
    }
  })
}

fn expect_bad_record(record: Str) {
  for reply in preview_and_put("shop.example", record) {
    expect reply.status() == 400 and reply.text_at("code") == "bad_record"
  }

  expect admin().get("/domains/shop.example").status() == 404
}

test "separate records aren't joined, and no stray character hides a term" {
  with_server(() => {
    for record in [
      "\"v=spf1 a mx\"\n\"google-site-verification=abc\"\n",
      "\"v=spf1 a mx\"\n\"v=spf1 include:b.example -all\"",
      "\"v=spf1 redirect=_spf.example.com\"\n\"8f3kq2\"",
      "v=spf1 a mx\nv=spf1 include:z.example -all",
      "v=spf1 ip4:192.0.2.1 exp=x.example\u{a0}-all",
      "\"v=spf1 a\"\t\" mx\"",
      "v=spf1 exp=x.example\u{0}-all",
    ] {
      expect_bad_record(record)
    }

    for record in ["\"v=spf1 a m\" \"x -all\"\n", "\t v=spf1 a  mx -all\r\n"] {
      for reply in preview_and_put("shop.example", record) {
        expect reply.text_at("record") == "v=spf1 a mx -all"
      }
    }
  })
}

test "a record that receivers reject for a name or a second exp is refused" {
  with_server(() => {
    for terms in [
      "ip4:192.0.2.1 a:192.0.2.2 -all",
      "a:192.0.2.2",
      "a:192.0.2.0/24",
      "mx:192.0.2.1",
      "include:1.2.3.4",
      "redirect=example.123",
      "include:-a.b-",
      "a:x.a_b",
      "exp=a.example EXP=b.example",
    ] {
      expect_bad_record("v=spf1 {terms}")
    }

    names = "include:_spf.3m.example a:1.2.3.4.example mx:mail.xn--p1ai a:mail.x1"
    expect put_list("shop.example", "{names} exp=a.example -all").text_at("record")
      == "v=spf1 {names} -all"
  })
}

// A preview and a load of the same record, in that order.
fn preview_and_put(domain: Str, record: Str) -> List<Reply> {
  body = json.object().put("record", record).finish()
  [admin().post("/domains/{domain}/preview", body), admin().put("/domains/{domain}", body)]
}

test "of several faults, a stray character is named first, then a malformed term, then the earliest" {
  with_server(() => {
    for (record, term) in [
      ("v=spf1 a:192.0.2.2 ptr", "ptr"),
      ("v=spf1 ptr a\tmx", "a\tmx"),
      ("v=spf1 exp=a.example a:x.123 EXP=b.example", "a:x.123"),
      ("v=spf1 exp=a.example EXP=b.example a:x.123", "EXP=b.example"),
      (`"v=spf1 a:x.1" "23 -all"`, "a:x.123"),
      ("v=spf1 redirect=x.123 a:y.123", "redirect=x.123"),
      ("v=spf1 +A:X.123./32", "+A:X.123./32"),
    ] {
      for reply in preview_and_put("shop.example", record) {
        expect reply.status() == 400 and reply.text_at("code") == "bad_record"
        expect reply.text_at("term") == term
      }
    }
  })
}

test "a bad name in the path is found before a bad record or mail host" {
  with_server(() => {
    for reply in preview_and_put("no-dot", "v=spf1 ptr") { expect reply.status() == 404 }
    body = host_body([], ["192.0.2.1"])
    expect admin().post("/hosts/no-dot/preview", body).status() == 404
    expect admin().put("/hosts/no-dot", body).status() == 404
  })
}

test "a record's size is that of its saved spelling, and a bad term is found first" {
  with_server(() => {
    too_long = "v=spf1{" a".repeat(29_998)}"
    for reply in preview_and_put("shop.example", too_long) {
      expect reply.status() == 422 and reply.text_at("code") == "too_long"
    }

    for reply in preview_and_put("shop.example", "{too_long} a:x.123") {
      expect reply.status() == 400 and reply.text_at("code") == "bad_record"
    }

    for reply in preview_and_put("shop.example", "v=spf1{" +a".repeat(21_000)}") {
      expect reply.status() == 200 and reply.text_at("record").size == 42_006
    }
  })
}

test "a mail host's name has to be one that receivers accept, but a name in a path needn't" {
  with_server(() => {
    body = host_body([], ["mail.example", "192.0.2.1"])
    for reply in [
      admin().post("/hosts/a.example/preview", body),
      admin().put("/hosts/a.example", body),
    ] {
      expect reply.status() == 400 and reply.text_at("code") == "bad_host"
      expect reply.text_at("mx") == "192.0.2.1"
    }

    expect admin().get("/hosts/a.example").status() == 404
    load_host("192.0.2.2", ["192.0.2.2"])
    load("192.0.2.2", "a -all")
    expect verdict(check("192.0.2.2", "192.0.2.2")) == "pass"
  })
}

test "what was saved with such names keeps its answers, and can be replaced or deleted" {
  old_rows: Sql = """
    with lists as (insert into policy_include values ('user.example', 'slip.example')),
      hosts as (insert into policy_host values ('slip.example', '192.0.2.2', false), ('mx.example', 'mx.example', true))
    insert into policy (domain, record, original) values
      ('slip.example', 'v=spf1 ip4:192.0.2.1 a:192.0.2.2 -all', null),
      ('user.example', 'v=spf1 include:slip.example -all', null),
      ('mx.example', 'v=spf1 mx -all', null),
      ('shop.example', 'v=spf1 ip4:192.0.2.9', 'v=spf1 a:192.0.2.9');
    insert into host (name, addresses, mx) values
      ('mx.example', array[]::text[], array['192.0.2.9']), ('192.0.2.9', array['192.0.2.9'], array[]::text[]);
    insert into shortening (account_id, domain, original, record, max_lookups, written_out, copied, copied_revisions)
    values (1, 'shop.example', 'v=spf1 a:192.0.2.9', 'v=spf1 a:192.0.2.9', 10, array[]::text[], array['shop.example'], array[4])
    """
  with_upgraded_server(:before_publish_false, old_rows, () => {
    for domain in ["slip.example", "user.example"] {
      expect admin().get("/domains/{domain}").status() == 200
      expect verdict(check(domain, "192.0.2.1")) == "pass"
    }

    expect admin().get("/hosts/mx.example").json_at("mx") == `["192.0.2.9"]`
    expect verdict(check("mx.example", "192.0.2.9")) == "pass" and changed(1) == "[]"
    expect admin().post("/shortenings/1/refresh", "").text_at("record") == "v=spf1 a:192.0.2.9"

    load("slip.example", "ip4:192.0.2.1 ip4:192.0.2.2 -all")
    expect verdict(check("user.example", "192.0.2.2")) == "pass"
    load_host("mx.example", ["192.0.2.9"], ["mx.example"])
    for path in ["/hosts/192.0.2.9", "/domains/shop.example"] {
      expect admin().delete(path).status() == 200
    }

    expect admin().delete("/shortenings/1").status() == 204
  })
}

// ## Loading hosts

fn host_body(addresses: [Str], mx: [Str] = []) -> Text {
  json.object().put("addresses", addresses).put("mx", mx).finish()
}

fn put_host(name: Str, addresses: [Str], mx: [Str] = []) -> Reply {
  admin().put("/hosts/{name}", host_body(addresses, mx))
}

fn load_host(name: Str, addresses: [Str], mx: [Str] = []) {
  expect put_host(name, addresses, mx).status() == 200
}

test "only staff load and delete hosts, and a name's host is apart from its list" {
  with_server(() => {
    ann = add_customer("ann")
    load("shop.example", "-all")
    expect ann.get("/hosts/shop.example").status() == 404
    load_host("Shop.Example.", ["192.0.2.10"])
    expect admin().put("/hosts/bare.example", `{}`).status() == 200
    expect ann.put("/hosts/shop.example", `{}`).status() == 403
    expect ann.post("/hosts/shop.example/preview", `{}`).status() == 403
    expect ann.delete("/hosts/shop.example").status() == 403

    first = ann.get("/hosts?limit=1")
    expect first.json_at("items") == `[{"name":"bare.example","addresses":[],"mx":[],"revision":2}]`
    expect ann.get("/hosts?after={first.text_at("next")}").json_at("items.0")
      == ann.get("/hosts/shop.example").body
    expect ann.get("/domains/bare.example").status() == 404

    expect admin().delete("/hosts/shop.example").status() == 200
    expect admin().delete("/hosts/shop.example").status() == 404
    expect ann.get("/hosts/shop.example").status() == 404
    expect ann.get("/domains/shop.example").status() == 200
  })
}

test "a host is saved sorted, without repeats, and gets a new revision only when it changes" {
  with_server(() => {
    listed = ["2001:DB8:0::1", "192.0.2.10", "::1", "192.0.2.9", "2001:db8::1"]
    load_host("shop.example", listed, ["b.example", "A.Example.", "a.example"])
    shown = admin().get("/hosts/shop.example")
    expect shown.json_at("addresses") == `["192.0.2.9","192.0.2.10","::1","2001:db8::1"]`
    expect shown.json_at("mx") == `["a.example","b.example"]`

    load_host("shop.example", listed.reversed(), ["a.example", "b.example"])
    expect admin().get("/hosts/shop.example").body == shown.body
    load_host("shop.example", listed, ["a.example"])
    expect admin().get("/hosts/shop.example").int_at("revision") > shown.int_at("revision")
  })
}

test "a host with a bad value, or too many, is refused" {
  with_server(() => {
    for address in ["192.0.2.0/24", "::ffff:192.0.2.1", "::ffff:c000:201", "fe80::1%eth0", ""] {
      expect put_host("shop.example", [address]).status() == 400
    }

    expect put_host("shop.example", [], ["no-dot"]).status() == 400
    expect put_host("no-dot", []).status() == 404
    for (address_count, mx_count, status) in [(501, 0, 400), (0, 11, 400), (500, 10, 200)] {
      expect admin().get("/hosts").int_at("items.size") == 0
      body = json.object()
        .put("addresses", List.filled_by(address_count, i => "2001:db8::{i}"))
        .put("mx", List.filled_by(mx_count, i => "m{i}.example"))
      expect admin().put("/hosts/shop.example", body.finish()).status() == status
    }
  })
}

test "the database refuses a change to a host that keeps its revision" {
  statement: sql.Statement = each(
    "update host set addresses = array['192.0.2.2']",
    "update host set mx = array['mail.example']",
  )
  with_server(() => {
    load_host("shop.example", ["192.0.2.1"])
    expect_refused(statement)
  })
}

// ## Testing addresses

fn verdict(checked: Reply) -> Text { checked.text_at("verdict") }

fn outcome(checked: Reply) -> (Text, Int) { (verdict(checked), checked.int_at("lookups")) }

test "a customer gets a verdict and its explanation" {
  with_server(() => {
    load("shop.example", "include:mailer.example -all")
    load("mailer.example", "include:pool.example")
    load("pool.example", "ip4:192.0.2.0/24 ip6:2001:db8::/32")

    reply = add_customer("ann").get("/domains/SHOP.example/check?ip=192.0.2.7")
    expect outcome(reply) == ("pass", 2)
    expect reply.text_at("reason").ends_with("then ip4:192.0.2.0/24 in pool.example.")
    expect reply.json_at("steps.1")
      == `{"domain":"mailer.example","depth":1,"entry":"include:pool.example","lookup":2,"outcome":"matched"}`

    expect verdict(check("shop.example", "2001:db8::1")) == "pass"
    expect verdict(check("shop.example", "::ffff:192.0.2.7")) == "pass"
    expect verdict(check("shop.example", "192.0.3.0")) == "fail"
    expect check("shop.example", "192.0.2").status() == 400
    expect check("other.example", "192.0.2.7").status() == 404
  })
}

test "verdicts follow the lists as they're edited, looped and deleted" {
  with_server(() => {
    load("shop.example", "include:old.example -all")
    load("new.example", "ip4:192.0.2.1")
    expect verdict(check("shop.example", "192.0.2.1")) == "permerror"

    load("shop.example", "include:new.example -all")
    expect verdict(check("shop.example", "192.0.2.1")) == "pass"

    load("new.example", "include:shop.example ip4:192.0.2.1")
    expect verdict(check("shop.example", "192.0.2.1")) == "permerror"

    load("new.example", "-all")
    expect verdict(check("shop.example", "192.0.2.1")) == "fail"
    expect admin().delete("/domains/new.example").status() == 200
    expect verdict(check("shop.example", "192.0.2.1")) == "permerror"
  })
}

fn load_real_records() {
  load_host("shop.example", ["192.0.2.10", "2001:db8::10"], ["mail.shop.example"])
  load_host("mail.shop.example", ["192.0.2.25"])
  load_host("sup.example", ["198.51.100.7"])
  load("sup.example", "a/24 -all")
  load("shop.example", "a mx include:sup.example ~all")
  load("brand.example", "redirect=shop.example ip4:203.0.113.1")
}

fn check(domain: Str, ip: Str) -> Reply { admin().get("/domains/{domain}/check?ip={ip}") }

test "a and mx match their hosts' addresses, for one lookup each" {
  with_server(() => {
    load_real_records()
    for (ip, expected, count) in [
      ("192.0.2.10", "pass", 1),
      ("2001:db8::10", "pass", 1),
      ("192.0.2.25", "pass", 2),
      ("198.51.100.200", "pass", 4),
      ("192.0.2.11", "softfail", 4),
      ("2001:db8::11", "softfail", 4),
    ] {
      expect outcome(check("shop.example", ip)) == (expected, count)
    }

    by_mx = check("shop.example", "192.0.2.25")
    expect by_mx.text_at("reason")
      == "The address matches mx in shop.example, by the host mail.shop.example."
    expect by_mx.json_at("steps.1")
      == `{"domain":"shop.example","depth":0,"entry":"mx","lookup":2,"outcome":"matched"}`
    expect admin().get("/domains/shop.example").int_at("usage.lookups") == 4
  })
}

test "a redirect is tried last, and its target's steps follow it" {
  with_server(() => {
    load_real_records()
    expect admin().get("/domains/brand.example").text_at("record")
      == "v=spf1 ip4:203.0.113.1 redirect=shop.example"
    expect outcome(check("brand.example", "203.0.113.1")) == ("pass", 0)
    expect outcome(check("brand.example", "192.0.2.10")) == ("pass", 2)

    late = check("brand.example", "192.0.2.11")
    expect outcome(late) == ("softfail", 5)
    expect json.decode<List<trace.Step>>(late.json_at("steps"))
        .map(step => (step.entry, step.depth, step.lookup))
      == [
        ("ip4:203.0.113.1", 0, none),
        ("redirect=shop.example", 0, 1),
        ("a", 1, 2),
        ("mx", 1, 3),
        ("include:sup.example", 1, 4),
        ("a/24", 2, 5),
        ("-all", 2, none),
        ("~all", 1, none),
      ]
  })
}

test "one mail host that isn't loaded is an error for every sender who reaches the mx" {
  with_server(() => {
    load_real_records()
    load_host("shop.example", [], ["mail.shop.example", "spare.shop.example"])
    failed = check("shop.example", "192.0.2.25")
    expect outcome(failed) == ("permerror", 2)
    expect failed.text_at("reason")
      == "No host is loaded for spare.shop.example, which is reached by mx in shop.example."
    expect admin().get("/domains/brand.example").json_at("missing_hosts")
      == `["spare.shop.example"]`
    expect preview("new.example", "a:z.example a:shop.example mx -all a:unused.example")
        .json_at("missing_hosts")
      == `["new.example","z.example"]`
  })
}

// ## Counting lookups

fn includes(domain: Str, count: Int) -> Text { "include:{domain} ".repeat(count) }

test "a domain's summary has its count, and the lists that are still to be loaded" {
  with_server(() => {
    load("shop.example", "{includes("mailer.example", 5)} -all include:unused.example")
    before = add_customer("ann").get("/domains/shop.example")
    expect before.json_at("missing") == `["mailer.example"]` and before.int_at("usage.lookups") == 1

    load("mailer.example", "include:pool.example")
    load("pool.example", "ip4:192.0.2.0/24")
    expect admin().get("/domains/shop.example").json_at("usage")
      == `{"lookups":10,"is_over_limit":false,"costliest_address":"0.0.0.0"}`

    load("mailer.example", includes("pool.example", 2))
    expect admin().get("/domains/shop.example").json_at("usage")
      == `{"lookups":15,"is_over_limit":true,"costliest_address":"0.0.0.0"}`
    expect verdict(check("shop.example", "0.0.0.0")) == "permerror"

    load("pool.example", "include:shop.example")
    looped = admin().get("/domains/shop.example")
    expect looped.json_at("usage.lookups") == "null" and looped.json_at("missing") == "[]"
  })
}

// ## Warnings

fn preview(domain: Str, terms: Str) -> Reply {
  admin().post("/domains/{domain}/preview", record_body(terms))
}

fn pushed_over(reply: Reply) -> List<Text> {
  List.filled_by(reply.int_at("pushed_over.size"), i => reply.text_at("pushed_over.{i}.domain"))
}

test "an edit warns of just the domains that it pushes over, and a preview saves nothing" {
  with_server(() => {
    load("leaf.example", "-all")
    load("mailer.example", "-all")
    load("agency.example", "include:mailer.example")
    load("direct.example", "{includes("leaf.example", 9)} include:mailer.example")
    load("nested.example", includes("agency.example", 4))
    load("roomy.example", includes("mailer.example", 5))
    load("unrelated.example", includes("leaf.example", 10))
    load("already.example", includes("mailer.example", 11))

    warned = preview("mailer.example", "include:leaf.example -all")
    expect pushed_over(warned) == ["direct.example", "nested.example"]
    expect warned.int_at("pushed_over.1.before.lookups") == 8
    expect warned.int_at("pushed_over.1.after.lookups") == 12
    expect verdict(check("direct.example", "192.0.2.1")) == "neutral"

    expect put_list("mailer.example", "include:leaf.example -all").body == warned.body
    expect verdict(check("direct.example", "192.0.2.1")) == "permerror"
    expect add_customer("ann").post("/domains/leaf.example/preview", record_body("")).status()
      == 403
  })
}

test "a warning counts up to 30 lookups, and a domain's summary goes further" {
  with_server(() => {
    for domain in ["leaf.example", "mid.example"] { load(domain, "-all") }
    load("c30.example", "include:mid.example -all")
    load("c31.example", "include:mid.example include:leaf.example -all")

    warned = put_list("mid.example", "{includes("leaf.example", 29)} -all")
    expect pushed_over(warned) == ["c30.example", "c31.example", "mid.example"]
    for i, (before, after) in [("1", "30"), ("2", "null"), ("0", "29")] {
      expect warned.json_at("pushed_over.{i}.before.lookups") == before
      expect warned.json_at("pushed_over.{i}.after.lookups") == after
      expect warned.json_at("pushed_over.{i}.after.is_over_limit") == "true"
    }

    expect admin().get("/domains/c31.example").int_at("usage.lookups") == 31
  })
}

test "a first copy of a list warns too, of its own domain and of those that waited for it" {
  with_server(() => {
    expect put_list("shop.example", "include:mailer.example").json_at("missing")
      == `["mailer.example"]`
    first = put_list("mailer.example", "include:mailer.example")
    expect pushed_over(first) == ["mailer.example", "shop.example"]
    expect first.json_at("pushed_over.0.before") == "null"
  })
}

test "an IPv4-mapped address is counted as it's checked, so it can't hide a warning" {
  with_server(() => {
    load("leaf.example", "-all")
    load("mailer.example", "-ip6:::ffff:0:0/96 all")
    loaded = put_list("shop.example", "include:mailer.example {includes("leaf.example", 10)}")
    expect check("shop.example", "::ffff:0.0.0.0").int_at("lookups") == 1
    expect admin().get("/domains/shop.example").int_at("usage.lookups") == 1
    expect pushed_over(loaded).is_empty()
    expect pushed_over(put_list("mailer.example", "-all")) == ["shop.example"]
  })
}

test "when two edits at once push a domain over only together, one of them warns" {
  with_server(() => {
    suppliers = ["one.example", "two.example"]
    for domain in ["leaf.example", "one.example", "two.example"] { load(domain, "-all") }
    load("shop.example", "include:one.example include:two.example")

    replies = at_once(i => put_list(suppliers[i], includes("leaf.example", 5)))
    expect replies.flat_map(reply => pushed_over(reply)) == ["shop.example"]
  })
}

test "a retried edit keeps its warning, even if a reply is lost" {
  with_server(() => {
    staff = admin().with_header("idempotency-key", "k")
    body = record_body("include:shop.example")
    _ = simulate(only: [:lost_reply], () => staff.put("/domains/shop.example", body))
    expect pushed_over(staff.put("/domains/shop.example", body)) == ["shop.example"]
  })
}

test "an edit stops looking for customers once there are too many to warn of, and is saved" {
  set_time_limit(120s)
  customers: Sql = """
    alter table policy disable trigger user;
    alter table policy_host disable trigger user;
    insert into policy (domain, record)
    select to_hex(i) || '.b', 'v=spf1 a:a.b' from generate_series(0, 250000) as i;
    insert into policy_host select domain, 'a.b', false from policy
    """
  with_server_and_rows(customers, () => {
    with db.Pool = db.new_pool(), db.Db = test_db.of_scene() {
      expect db.snapshot(tx => storage.host_users(edit tx, "a.b")).size == storage.too_many_lists
    }

    reply = put_host("a.b", ["192.0.2.1"])
    expect reply.json_at("pushed_over") == "null" and reply.json_at("broken") == "null"
    expect verdict(check("0.b", "192.0.2.1")) == "pass"
  })
}

// ## Broken domains

fn broken(reply: Reply) -> List<Text> { json.decode<List<Text>>(reply.json_at("broken")) }

fn load_customers_of_sup() {
  load("sup.example", "ip4:192.0.2.1 -all")
  load("shop.example", "include:sup.example -all")
  load("top.example", "include:shop.example -all")
  load("safe.example", "ip4:0.0.0.0/0 ip6:::/0 include:sup.example")
  load("old.example", "include:gone.example include:sup.example -all")
  load("empty.example", "-all")
  load("ten.example", "{includes("empty.example", 9)} include:sup.example -all")
}

test "a mistyped include names just the domains whose senders it newly sends to a missing list" {
  with_server(() => {
    load_customers_of_sup()
    terms = "ip4:192.0.2.1 include:typo.example -all"
    warned = preview("sup.example", terms)
    expect broken(warned) == ["shop.example", "sup.example", "top.example"]
    expect warned.json_at("missing") == `["typo.example"]`
      and pushed_over(warned) == ["ten.example"]
    expect put_list("sup.example", terms).body == warned.body
  })
}

test "a redirect that's missing or loops is warned of, unless the list has all" {
  with_server(() => {
    expect put_list("brand.example", "redirect=gone.example -all").json_at("missing") == "[]"
    expect outcome(check("brand.example", "192.0.2.1")) == ("fail", 0)

    mistyped = put_list("brand.example", "redirect=gone.example")
    expect mistyped.json_at("missing") == `["gone.example"]`
      and broken(mistyped) == ["brand.example"]
    expect outcome(check("brand.example", "192.0.2.1")) == ("permerror", 1)

    expect pushed_over(put_list("brand.example", "redirect=brand.example")) == ["brand.example"]
    expect outcome(check("brand.example", "192.0.2.1")) == ("permerror", 11)
  })
}

test "a deletion names the domains that it breaks, and a first load can name its own" {
  with_server(() => {
    load_customers_of_sup()
    deleted = admin().delete("/domains/sup.example")
    expect deleted.status() == 200
    expect deleted.body == `{"broken":["shop.example","ten.example","top.example"]}`
    expect admin().delete("/domains/sup.example").status() == 404
    expect broken(put_list("sup.example", "ip4:192.0.2.1 -all")).is_empty()
    expect broken(put_list("new.example", "include:typo.example")) == ["new.example"]
  })
}

test "one sender is enough to break a domain, but an IPv4-mapped address isn't a sender" {
  with_server(() => {
    load("mailer.example", "-ip6:::ffff:0:0/96 all")
    load("shop.example", "include:mailer.example include:gone.example")
    expect broken(put_list("mailer.example", "-ip6:::ffff:0:0/96 -ip6:::1:0:0:0 all"))
      == ["shop.example"]
  })
}

test "when two changes at once break a domain only together, one of them names it" {
  with_server(() => {
    load("one.example", "all")
    load("two.example", "-all")
    load("shop.example", "include:one.example include:two.example")

    replies = at_once(i => {
      if i == 0 { put_list("one.example", "-all") } else { admin().delete("/domains/two.example") }
    })

    expect replies.flat_map(reply => broken(reply)) == ["shop.example"]
  })
}

test "a retried deletion still names the domains that it broke" {
  with_server(() => {
    load("sup.example", "-all")
    load("shop.example", "include:sup.example")
    staff = admin().with_header("idempotency-key", "k")
    for _ in 0..2 {
      expect broken(staff.delete("/domains/sup.example")) == ["shop.example"]
    }
  })
}

// ## Warnings for hosts

test "deleting a host names the domains that it breaks, and leaves its list" {
  with_server(() => {
    load_real_records()
    deleted = admin().delete("/hosts/mail.shop.example")
    expect deleted.status() == 200 and deleted.body == `{"broken":["brand.example","shop.example"]}`
    shown = admin().get("/domains/shop.example")
    expect shown.json_at("missing") == "[]"
      and shown.json_at("missing_hosts") == `["mail.shop.example"]`
    expect shorten_shop(admin()).status() == 409
    expect verdict(check("shop.example", "192.0.2.10")) == "pass"
    expect outcome(check("shop.example", "198.51.100.200")) == ("permerror", 2)

    expect admin().put("/hosts/mail.shop.example", `{}`).status() == 200
    expect outcome(check("shop.example", "192.0.2.25")) == ("softfail", 4)
    expect broken(admin().delete("/hosts/sup.example"))
      == ["brand.example", "shop.example", "sup.example"]
    expect admin().get("/domains/sup.example").status() == 200
  })
}

test "a host's first copy can push a domain over, and a preview saves nothing" {
  with_server(() => {
    first = put_list("long.example", "{"a:h.example ".repeat(11)} -all")
    expect first.json_at("missing_hosts") == `["h.example"]`
    expect broken(first) == ["long.example"] and pushed_over(first).is_empty()

    warned = admin().post("/hosts/h.example/preview", host_body(["192.0.2.1"]))
    expect broken(warned).is_empty() and pushed_over(warned) == ["long.example"]
    expect warned.int_at("pushed_over.0.before.lookups") == 1
    expect warned.int_at("pushed_over.0.after.lookups") == 11
    expect admin().get("/hosts/h.example").status() == 404

    expect put_host("h.example", ["192.0.2.1"]).body == warned.body
    expect outcome(check("long.example", "192.0.2.1")) == ("pass", 1)
    expect outcome(check("long.example", "192.0.2.2")) == ("permerror", 11)
  })
}

test "a new mail host only breaks the domains that use mx, and only if it isn't loaded" {
  with_server(() => {
    load_real_records()
    load("web.example", "a:shop.example -all")
    load_host("spare.example", [])
    expect broken(put_host("shop.example", [], ["spare.example", "shop.example"])).is_empty()
    expect broken(put_host("shop.example", [], ["typo.example"]))
      == ["brand.example", "shop.example"]
  })
}

test "when a host and a list change at once, and break a domain only together, one names it" {
  with_server(() => {
    load("one.example", "all")
    load_host("two.example", [])
    load("shop.example", "include:one.example a:two.example")

    replies = at_once(i => {
      if i == 0 { put_list("one.example", "-all") } else { admin().delete("/hosts/two.example") }
    })

    expect replies.flat_map(reply => broken(reply)) == ["shop.example"]
  })
}

test "a name's host and its list are deleted apart, and only a retry gets the first reply" {
  with_server(() => {
    load_host("both.example", ["192.0.2.1"])
    load("both.example", "ip4:192.0.2.2 -all")
    load("ua.example", "a:both.example -all")
    load("ui.example", "include:both.example -all")

    staff = admin().with_header("idempotency-key", "k")
    for _ in 0..2 {
      expect broken(staff.delete("/hosts/both.example")) == ["ua.example"]
    }

    expect admin().delete("/hosts/both.example").status() == 404
    expect broken(admin().delete("/domains/both.example")) == ["ui.example"]
  })
}

test "a retried change to a host keeps its warning" {
  with_server(() => {
    load_real_records()
    staff = admin().with_header("idempotency-key", "k")
    for _ in 0..2 {
      expect broken(staff.put("/hosts/shop.example", host_body([], ["typo.example"])))
        == ["brand.example", "shop.example"]
    }
  })
}

test "the database refuses host links that don't match the record" {
  statement: sql.Statement = each(
    "delete from policy_host where is_mx",
    "insert into policy_host values ('shop.example', 'unused.example', false)",
    "update policy_host set is_mx = true where host = 'all.example'",
    "insert into policy (domain, record) values ('new.example', 'v=spf1 ~a//64')",
  )
  with_server(() => {
    load("shop.example", "a ?a/24 -mx//64 a:all.example/8 ~all a:unused.example")
    expect_refused(statement)
    expect test_db.rows("select host, is_mx::text from policy_host order by 1, 2")
      == [["all.example", "false"], ["shop.example", "false"], ["shop.example", "true"]]
  })
}

// ## Shortened lists

// shop.example needs eleven lookups, and mailer.example has eight of them.
fn load_long_shop() {
  load("pool.example", "-ip4:192.0.2.0/25 ip4:192.0.2.0/24 -all")
  load("mailer.example", "{includes("pool.example", 7)} ~all")
  load("office.example", "ip4:198.51.100.1")
  load("shop.example", "include:mailer.example {includes("office.example", 3)} -all")
}

fn shorten_shop(client: TestClient, body: Str = `{}`) -> Reply {
  client.post("/domains/shop.example/shortenings", body)
}

test "a shortened list fits, and gives the verdicts that the limit was hiding" {
  with_server(() => {
    load_long_shop()
    ann = add_customer("ann")
    expect verdict(check("shop.example", "192.0.2.1")) == "permerror"

    made = shorten_shop(ann)
    terms = "ip4:192.0.2.128/25 {includes("office.example", 3)}-all"
    expect made.status() == 201 and made.text_at("record") == "v=spf1 {terms}"
    expect made.json_at("written_out") == `["include:mailer.example"]`
    expect write_out_shop(ann).text_at("record")
      == "v=spf1 ip4:192.0.2.128/25 ip4:198.51.100.1 -all"
    expect shorten_shop(ann, `{"max_lookups":11}`).status() == 400

    load("shop.example", terms)
    expect verdict(check("shop.example", "192.0.2.1")) == "fail"
    expect verdict(check("shop.example", "192.0.2.128")) == "pass"
  })
}

test "a list isn't shortened if an include is missing or loops, or the result is too long" {
  with_server(() => {
    ann = add_customer("ann")
    expect shorten_shop(ann).status() == 404

    load("shop.example", "include:mailer.example")
    refused = shorten_shop(ann)
    expect refused.status() == 409 and refused.text_at("code") == "missing_list"
    expect refused.text_at("domain") == "mailer.example"

    load("mailer.example", "include:shop.example")
    expect shorten_shop(ann).text_at("code") == "endless_include"

    holes = List.filled_by(40, i => "-ip6:2001:{i + 1}::1").join(" ")
    load("mailer.example", "{holes} all")
    expect write_out_shop(ann).text_at("code") == "too_long"
    expect ann.get("/shortenings").int_at("items.size") == 0
  })
}

test "a loop of redirects is blamed on the list's own target" {
  with_server(() => {
    load("l1.example", "redirect=l2.example")
    load("l2.example", "redirect=l1.example")
    refused = admin().post("/domains/l1.example/shortenings", `{}`)
    expect refused.status() == 409 and refused.text_at("code") == "endless_include"
    expect refused.text_at("domain") == "l2.example"
  })
}

test "an include that's too long to write out is kept, if others can go instead" {
  with_server(() => {
    load_long_shop()
    load("shop.example", "include:mailer.example {includes("office.example", 5)} -all")
    holes = List.filled_by(40, i => "-ip6:2001:{i + 1}::1").join(" ")
    load("pool.example", "{holes} ip6:2001::/16")
    made = shorten_shop(admin())
    expect made.status() == 201
    expect made.text_at("record") == "v=spf1 include:mailer.example ip4:198.51.100.1 -all"
  })
}

test "a repeated shortening gets its first reply until that list is deleted" {
  with_server(() => {
    load_long_shop()
    ann = add_customer("ann")
    keyed = ann.with_header("idempotency-key", "k")
    expect shorten_shop(keyed).body == shorten_shop(keyed).body
    expect ann.delete("/shortenings/1").status() == 204

    repeated = shorten_shop(keyed)
    expect repeated.status() == 409 and repeated.text_at("code") == "already_done"
  })
}

test "staff see every shortened list, and a customer only their own" {
  with_server(() => {
    load_long_shop()
    (ann, bo) = (add_customer("ann"), add_customer("bo"))
    path = "/shortenings/{shorten_shop(ann).int_at("id")}"
    expect admin().get("/shortenings").int_at("items.size") == 1
      and admin().get(path).status() == 200
    expect bo.get("/shortenings").int_at("items.size") == 0 and bo.get(path).status() == 404
    expect bo.delete(path).status() == 404 and ann.delete(path).status() == 204
    expect ann.get(path).status() == 404
  })
}

test "staff can't delete a customer's shortened list, and their refresh of it is their own" {
  with_server(() => {
    load("own.example", "ip4:192.0.2.0 ip4:192.0.2.1 -all")
    ann = add_customer("ann")
    id = ann.post("/domains/own.example/shortenings", `{}`).int_at("id")
    expect admin().delete("/shortenings/{id}").status() == 404

    fresh = admin().post("/shortenings/{id}/refresh", "")
    expect fresh.status() == 201 and fresh.text_at("record") == "v=spf1 ip4:192.0.2.0/31 -all"
    expect ann.get("/shortenings/{fresh.int_at("id")}").status() == 404
    page = ann.get("/shortenings")
    expect page.int_at("items.size") == 1 and page.int_at("items.0.id") == id
  })
}

test "two requests at once can't both take an account's last place" {
  nearly_full: Sql = """
    insert into shortening (account_id, domain, original, record, max_lookups, written_out, copied, copied_revisions)
    select 1, 'old.example', 'v=spf1', 'v=spf1', 10, array[]::text[], array['old.example'], array[1]
    from generate_series(1, 999)
    """
  with_server_and_rows(nearly_full, () => {
    load("shop.example", "-all")
    expect at_once(_ => shorten_shop(admin())).map(reply => reply.status()).sorted() == [201, 409]
    expect shorten_shop(add_customer("ann")).status() == 201
  })
}

// ## Staleness

// The copied lists that have changed, as JSON.
fn changed(id: Int) -> Text { changes(id).0 }

// The copied lists that have changed, and the copied hosts.
fn changes(id: Int) -> (Text, Text) {
  reply = admin().get("/shortenings/{id}")
  is_stale = reply.int_at("changed.size") > 0 or reply.int_at("changed_hosts.size") > 0
  expect reply.json_at("is_stale") == "{is_stale}"
  for wanted in [true, false] {
    listed = admin().get("/shortenings?is_stale={wanted}").contains("\"id\":{id},")
    expect listed == (wanted == is_stale)
  }

  (reply.json_at("changed"), reply.json_at("changed_hosts"))
}

test "a shortened list goes stale when a list that it copied is edited or deleted" {
  domain = each("shop.example", "mailer.example", "pool.example")
  is_deleted = each(false, true)
  with_server(() => {
    load_long_shop()
    made = shorten_shop(add_customer("ann"))
    expect made.json_at("copied") == `["mailer.example","pool.example","shop.example"]`
    id = made.int_at("id")
    expect changed(id) == "[]"

    earlier = terms_of(admin().get("/domains/{domain}").text_at("record"))
    if is_deleted { _ = admin().delete("/domains/{domain}") } else { load(domain, "?all") }
    expect changed(id) == json.encode([domain])

    // Putting the list back is another change.
    load(domain, earlier)
    expect changed(id) == json.encode([domain])
  })
}

test "it stays fresh through a reload, an edit to a kept include, and its own publication" {
  with_server(() => {
    load_long_shop()
    made = shorten_shop(admin())
    id = made.int_at("id")
    load_long_shop()
    load("office.example", "ip4:198.51.100.2")
    publish(made)
    expect changed(id) == "[]"

    load("pool.example", "-all")
    expect changed(id) == `["pool.example"]`
  })
}

test "publishing a stale list doesn't hide the edit that it overwrites" {
  is_deleted = each(false, true)
  with_server(() => {
    load_long_shop()
    made = shorten_shop(admin())
    id = made.int_at("id")
    if is_deleted {
      _ = admin().delete("/domains/shop.example")
    } else {
      load("shop.example", "ip4:203.0.113.1 include:mailer.example -all")
    }

    publish(made)
    expect changed(id) == `["shop.example"]`

    // The domain's list no longer names its suppliers, so a refresh still needs the original.
    fresh = admin().post("/shortenings/{id}/refresh", "")
    expect fresh.text_at("original") == made.text_at("original")
    expect changed(fresh.int_at("id")) == "[]"
  })
}

test "a list that was published before previous revisions were kept is still fresh" {
  old_rows: Sql = """
    insert into policy values ('shop.example', 'v=spf1 -all', 7);
    insert into shortening (account_id, domain, original, record, max_lookups, written_out, copied, copied_revisions)
    values (1, 'shop.example', 'v=spf1 -all all', 'v=spf1 -all', 10, array[]::text[], array['shop.example'], array[6])
    """
  with_upgraded_server(:before_previous_revisions, old_rows, () => {
    expect changed(1) == "[]"
    expect admin().get("/domains").json_at("items.0")
      == `{"domain":"shop.example","record":"v=spf1 -all","revision":7}`
  })
}

test "a supplier's list has changed even if it's now the same as the shortened one" {
  with_server(() => {
    load_long_shop()
    made = shorten_shop(admin())
    load("pool.example", terms_of(made.text_at("record")))
    expect changed(made.int_at("id")) == `["pool.example"]`
  })
}

test "a list that's edited while it's being copied is never shown as fresh" {
  with_server(() => {
    load_long_shop()
    _ = at_once(i => {
      if i == 0 { shorten_shop(admin()) } else { put_list("pool.example", "ip4:203.0.113.1") }
    })

    made = admin().get("/shortenings/1")
    has_edit = made.text_at("record").contains("203.0.113.1")
    expect made.json_at("is_stale") == "{not has_edit}"
  })
}

test "a refresh starts from the original, even once the shortened list has replaced it" {
  with_server(() => {
    load_long_shop()
    ann = add_customer("ann")
    made = write_out_shop(ann)
    id = made.int_at("id")
    publish(made)
    load("pool.example", "ip4:203.0.113.1")

    fresh = ann.post("/shortenings/{id}/refresh", "")
    expect fresh.text_at("record") == "v=spf1 ip4:203.0.113.1 ip4:198.51.100.1 -all"
    expect fresh.text_at("original") == made.text_at("original")
    expect changed(fresh.int_at("id")) == "[]" and changed(id) == `["pool.example"]`
    expect add_customer("bo").post("/shortenings/{id}/refresh", "").status() == 404

    load("shop.example", "include:office.example ~all")
    expect ann.post("/shortenings/{id}/refresh", "").text_at("record")
      == "v=spf1 ip4:198.51.100.1 ~all"
    _ = admin().delete("/domains/shop.example")
    expect ann.post("/shortenings/{id}/refresh", "").status() == 404
  })
}

test "a refresh still follows the suppliers once a later shortened list is published" {
  with_server(() => {
    load_long_shop()
    ann = add_customer("ann")
    refresh = "/shortenings/{write_out_shop(ann).int_at("id")}/refresh"
    load("pool.example", "ip4:203.0.113.1")
    publish(ann.post(refresh, ""))
    load("pool.example", "ip4:203.0.113.2")
    expect ann.post(refresh, "").text_at("record") == "v=spf1 ip4:203.0.113.2 ip4:198.51.100.1 -all"
  })
}

test "a refresh starts from the domain's original, even if another customer's list was published" {
  with_server(() => {
    load_long_shop()
    (ann, bo) = (add_customer("ann"), add_customer("bo"))
    id = shorten_shop(bo).int_at("id")
    made = write_out_shop(ann)
    publish(made)
    expect bo.post("/shortenings/{id}/refresh", "").text_at("original") == made.text_at("original")
  })
}

test "a shortened list shows when an include that it kept has outgrown the limit" {
  with_server(() => {
    load_long_shop()
    path = "/shortenings/{shorten_shop(admin()).int_at("id")}"
    expect admin().get(path).int_at("usage.lookups") == 3

    load("office.example", includes("pool.example", 3))
    grown = admin().get(path)
    expect grown.int_at("usage.lookups") == 12 and grown.json_at("usage.is_over_limit") == "true"
  })
}

test "the database refuses an edit that keeps its revision" {
  with_server(() => {
    load("shop.example", "-all")
    expect_refused("update policy set record = 'v=spf1 all'")
    expect verdict(check("shop.example", "192.0.2.1")) == "fail"
  })
}

test "the database refuses links that don't match the record" {
  statement: sql.Statement = each(
    "delete from policy_include",
    "insert into policy_include values ('shop.example', 'unused.example')",
    "insert into policy (domain, record) values ('new.example', 'v=spf1 redirect=shop.example')",
    "update policy_include set included = 'other.example'",
    "update policy set record = 'v=spf1 include:other.example', revision = revision + 1",
    "insert into policy (domain, record) values ('new.example', 'v=spf1 ~include:shop.example')",
  )
  with_server(() => {
    load("shop.example", "?include:all.example include:all.example ~all include:unused.example")
    expect_refused(statement)
    expect test_db.rows("select * from policy_include") == [["shop.example", "all.example"]]
    expect admin().get("/domains").int_at("items.size") == 1
  })
}

// ## Published lists

fn write_out_shop(client: TestClient) -> Reply { shorten_shop(client, `{"max_lookups":0}`) }

fn publish(made: Reply) {
  load(made.text_at("domain"), terms_of(made.text_at("record")))
}

// As JSON, since it may be null.
fn original_of(domain: Str) -> Text { admin().get("/domains/{domain}").json_at("original") }

// The supplier moves once the customer's list is published. Returns that list's path.
fn publish_and_move(customer: TestClient) -> Text {
  load("sup.example", "ip4:192.0.2.1 -all")
  load("shop.example", "include:sup.example -all")
  made = write_out_shop(customer)
  publish(made)
  load("sup.example", "ip4:192.0.2.2 -all")
  "/shortenings/{made.int_at("id")}"
}

test "anyone who shortens a published list follows its suppliers" {
  with_server(() => {
    path = publish_and_move(add_customer("ann"))
    bo = add_customer("bo")
    made = write_out_shop(bo)
    expect made.text_at("record") == "v=spf1 ip4:192.0.2.2 -all"
    expect made.text_at("original") == "v=spf1 include:sup.example -all"
    expect made.json_at("written_out") == `["include:sup.example"]`
    expect made.json_at("copied") == `["shop.example","sup.example"]`
    expect changed(made.int_at("id")) == "[]"
    expect bo.get("/domains/shop.example").text_at("original") == made.text_at("original")
    expect bo.get(path).status() == 404 and bo.delete(path).status() == 404

    load("sup.example", "ip4:192.0.2.3 -all")
    expect changed(made.int_at("id")) == `["sup.example"]`
  })
}

test "a customer's refresh follows the suppliers once staff have published their own" {
  is_deleted = each(false, true)
  with_server(() => {
    ann = add_customer("ann")
    path = publish_and_move(ann)
    theirs = admin().post("{path}/refresh", "")
    publish(theirs)
    load("sup.example", "ip4:192.0.2.3 -all")
    if is_deleted {
      expect admin().delete("/shortenings/{theirs.int_at("id")}").status() == 204
    }

    expect ann.post("{path}/refresh", "").text_at("record") == "v=spf1 ip4:192.0.2.3 -all"
  })
}

test "an original outlasts its shortened list and a reload, but not an edit" {
  with_server(() => {
    ann = add_customer("ann")
    expect ann.delete(publish_and_move(ann)).status() == 204
    load("shop.example", "ip4:192.0.2.1 -all")
    expect original_of("shop.example") == `"v=spf1 include:sup.example -all"`
    checked = ann.get("/domains/shop.example/check?ip=192.0.2.1")
    expect outcome(checked) == ("pass", 0)

    load("shop.example", "ip4:192.0.2.1 ip4:198.51.100.7 -all")
    expect original_of("shop.example") == "null"
    made = write_out_shop(ann)
    expect made.text_at("record") == "v=spf1 ip4:192.0.2.1 ip4:198.51.100.7 -all"
    expect made.json_at("copied") == `["shop.example"]`
  })
}

test "of several shortened lists with the published record, the latest gives the original" {
  with_server(() => {
    for supplier in ["sup.example", "twin.example"] {
      load(supplier, "ip4:192.0.2.1 -all")
      load("shop.example", "include:{supplier} -all")
      expect write_out_shop(admin()).status() == 201
    }

    expect original_of("shop.example") == "null"
    load("shop.example", "ip4:192.0.2.1 -all")
    expect original_of("shop.example") == `"v=spf1 include:twin.example -all"`
    expect admin().post("/shortenings/1/refresh", "").text_at("original")
      == "v=spf1 include:twin.example -all"

    _ = admin().delete("/domains/shop.example")
    load("shop.example", "-all")
    expect original_of("shop.example") == "null"
  })
}

test "a list isn't published by another domain's shortened list, or one that changed nothing" {
  with_server(() => {
    _ = publish_and_move(admin())
    load("copy.example", "ip4:192.0.2.1 -all")
    expect original_of("copy.example") == "null"

    unchanged = admin().post("/domains/copy.example/shortenings", `{}`)
    load("copy.example", "-all")
    publish(unchanged)
    expect original_of("copy.example") == "null"
  })
}

test "a list that was published before originals were kept has its original" {
  old_rows: Sql = """
    insert into policy values
      ('sup.example', 'v=spf1 ip4:192.0.2.2 -all', 1, 0),
      ('shop.example', 'v=spf1 ip4:192.0.2.1 -all', 3, 2),
      ('copy.example', 'v=spf1 ip4:192.0.2.1 -all', 4, 0);
    insert into shortening (account_id, domain, original, record, max_lookups, written_out, copied, copied_revisions)
    select 1, 'shop.example', original, record, 0, array[]::text[], array['shop.example'], array[revision]
    from (values
      ('v=spf1 include:twin.example -all', 'v=spf1 ip4:192.0.2.1 -all', 2),
      ('v=spf1 include:sup.example -all', 'v=spf1 ip4:192.0.2.1 -all', 2),
      ('v=spf1 include:other.example -all', 'v=spf1 ip4:192.0.2.9 -all', 2),
      ('v=spf1 ip4:192.0.2.1 -all', 'v=spf1 ip4:192.0.2.1 -all', 3)) as made (original, record, revision)
    """
  with_upgraded_server(:before_originals, old_rows, () => {
    expect original_of("shop.example") == `"v=spf1 include:sup.example -all"`
    expect original_of("copy.example") == "null"
    expect changed(2) == "[]" and changed(4) == "[]"
    expect admin().post("/shortenings/4/refresh", "").text_at("record")
      == "v=spf1 ip4:192.0.2.2 -all"
  })
}

// ## Loads that aren't publications

const with_news: Str = "v=spf1 ip4:192.0.2.0/24 include:news.example -all"
const without_news: Str = "v=spf1 ip4:192.0.2.0/24 -all"

// The shop's list without its supplier happens to equal the customer's shortened one.
fn shorten_news_away(customer: TestClient) {
  load("news.example", "ip4:192.0.2.64/26 -all")
  load("shop.example", terms_of(with_news))
  expect write_out_shop(customer).text_at("record") == without_news
}

// Loads the list without the supplier, and returns the original that the shop then has.
fn load_without_news(publish: Bool?) -> Text? {
  var fields = json.object().put("record", without_news)
  if publish is some(given) { fields = fields.put("publish", given) }
  body = fields.finish()

  previewed = admin().post("/domains/shop.example/preview", body)
  reply = admin().put("/domains/shop.example", body)
  expect reply.status() == 200 and reply.body == previewed.body
  expect reply.json_at("original") == original_of("shop.example")
  json.decode<Text?>(reply.json_at("original"))
}

test "a supplier that's removed with publish false doesn't come back" {
  with_server(() => {
    ann = add_customer("ann")
    shorten_news_away(ann)
    expect load_without_news(false) is none and changed(1) == `["shop.example"]`
    expect load_without_news(none) is none

    load("news.example", "ip4:203.0.113.0/24 -all")
    expect ann.post("/shortenings/1/refresh", "").text_at("record") == without_news
    expect shorten_shop(ann).text_at("record") == without_news
  })
}

test "loading the same record with publish false drops its original, as one change" {
  publish: Bool? = each(none, true)
  with_server(() => {
    ann = add_customer("ann")
    shorten_news_away(ann)
    expect load_without_news(publish) == with_news and changed(1) == "[]"
    expect shorten_shop(ann).text_at("record") == with_news

    expect load_without_news(false) is none
    expect changed(1) == `["shop.example"]` and changed(2) == `["shop.example"]`
    expect shorten_shop(ann).text_at("record") == without_news and changed(3) == "[]"
    expect load_without_news(false) is none and changed(3) == "[]"
  })
}

test "a preview shows the original and saves nothing, and publish has to be true or false" {
  with_server(() => {
    shorten_news_away(add_customer("ann"))
    expect preview("shop.example", "ip4:192.0.2.0/24 -all").text_at("original") == with_news
    for value in [`"no"`, "0", "null"] {
      body = "\{\"record\":\"{without_news}\",\"publish\":{value}}"
      expect admin().post("/domains/shop.example/preview", body).status() == 400
      expect admin().put("/domains/shop.example", body).status() == 400
    }

    expect original_of("shop.example") == "null" and changed(1) == "[]"
  })
}

test "a shortening that races with dropping the original is stale if it started from that" {
  with_server(() => {
    shorten_news_away(admin())
    expect load_without_news(true) == with_news
    body = json.object().put("record", without_news).put("publish", false).finish()
    _ = at_once(i => {
      if i == 0 { write_out_shop(admin()) } else { admin().put("/domains/shop.example", body) }
    })

    made = admin().get("/shortenings/2")
    expect made.json_at("is_stale") == "{made.text_at("original") == with_news}"
  })
}

test "a retried publication gets its first reply, even once the lists are gone" {
  with_server(() => {
    shorten_news_away(admin())
    staff = admin().with_header("idempotency-key", "k")
    body = json.object().put("record", without_news).finish()
    first = staff.put("/domains/shop.example", body)
    expect first.text_at("original") == with_news
    for path in ["/shortenings/1", "/domains/shop.example"] { _ = admin().delete(path) }
    expect staff.put("/domains/shop.example", body).body == first.body
  })
}

test "the database refuses to drop an original and keep the revision" {
  with_server(() => {
    _ = publish_and_move(admin())
    expect_refused("update policy set original = null")
    expect original_of("shop.example") == `"v=spf1 include:sup.example -all"`
  })
}

// ## Merged blocks

fn load_overlapping_suppliers() {
  load_host("shop.example", ["192.0.2.10"], ["m1.shop.example", "m2.shop.example"])
  load_host("m1.shop.example", ["203.0.113.24"])
  load_host("m2.shop.example", ["203.0.113.25"])
  load("crm.example", "ip4:198.51.100.0/25 ip4:192.0.2.0/24 -all")
  load("news.example", "ip4:198.51.100.128/25 ip4:192.0.2.64/26 -all")
  load(
    "shop.example",
    "a mx ip4:203.0.113.26 ip4:203.0.113.27 include:crm.example include:news.example ~all",
  )
}

test "a shortened list's blocks are merged, and a refresh merges them afresh" {
  with_server(() => {
    load_overlapping_suppliers()
    made = write_out_shop(admin())
    expect made.text_at("record")
      == "v=spf1 ip4:192.0.2.0/24 ip4:203.0.113.24/30 ip4:198.51.100.0/24 ~all"
    expect made.json_at("written_out") == `["a","mx","include:crm.example","include:news.example"]`
    expect made.json_at("copied") == `["crm.example","news.example","shop.example"]`
    expect made.json_at("copied_hosts") == `["m1.shop.example","m2.shop.example","shop.example"]`

    publish(made)
    load("crm.example", "ip4:198.51.100.0/25 -all")
    expect admin().post("/shortenings/1/refresh", "").text_at("record")
      == "v=spf1 ip4:192.0.2.10 ip4:203.0.113.24/30 ip4:198.51.100.0/24 ip4:192.0.2.64/26 ~all"
    expect admin().get("/shortenings/1").text_at("record") == made.text_at("record")
  })
}

test "a list is saved as it's written, and merged even if no term is written out" {
  with_server(() => {
    load_overlapping_suppliers()
    terms =
      "include:crm.example ip4:203.0.113.0 ip4:203.0.113.2 ip4:203.0.113.1 ip4:203.0.113.3 -all"
    load("own.example", terms)
    expect admin().get("/domains/own.example").text_at("record") == "v=spf1 {terms}"

    made = admin().post("/domains/own.example/shortenings", `{}`)
    expect made.text_at("record") == "v=spf1 include:crm.example ip4:203.0.113.0/30 -all"
    expect made.json_at("written_out") == "[]"

    publish(made)
    expect original_of("own.example") == "\"v=spf1 {terms}\"" and changed(1) == "[]"
  })
}

test "the limit on a shortened record's size applies once it's merged" {
  with_server(() => {
    for odd, name in ["even.example", "odd.example"] {
      load(name, List.filled_by(2048, i => "ip4:10.0.{i / 128}.{i % 128 * 2 + odd}").join(" "))
    }

    load("both.example", "include:even.example include:odd.example -all")
    expect admin().post("/domains/both.example/shortenings", `{"max_lookups":0}`).text_at("record")
      == "v=spf1 ip4:10.0.0.0/20 -all"
  })
}

test "allowing a lookup doesn't get a list refused that fits with none" {
  set_time_limit(120s)
  with_server(() => {
    for first in 0..4 {
      terms = List.filled_by(2048, i => "ip4:10.0.{i / 64}.{i % 64 * 4 + first}")
      load("q{first}.example", terms.join(" "))
    }

    four = List.filled_by(4, i => "include:q{i}.example")
    load("four.example", "{four.join(" ")} -all")
    path = "/domains/four.example/shortenings"
    for made in [
      admin().post(path, `{"max_lookups":1}`),
      admin().post("/shortenings/1/refresh", ""),
    ] {
      expect made.status() == 201 and made.text_at("record") == "v=spf1 ip4:10.0.0.0/19 -all"
      expect made.int_at("max_lookups") == 1 and made.json_at("written_out") == json.encode(four)
      expect made.int_at("copied.size") == 5
    }

    expect admin().post(path, `{"max_lookups":2}`).text_at("record").size == 37_425
    expect admin().post(path, `{"max_lookups":3}`).text_at("record").size == 31_300
  })
}

// ## Shortened lists that copy hosts

const all_three_hosts: Str = `["mail.shop.example","shop.example","sup.example"]`

test "a shortened list goes stale when a host that it copied moves, and a refresh follows it" {
  with_server(() => {
    load_real_records()
    made = write_out_shop(admin())
    expect made.text_at("record")
      == "v=spf1 ip4:192.0.2.10 ip6:2001:db8::10 ip4:192.0.2.25 ip4:198.51.100.0/24 ~all"
    expect made.json_at("written_out") == `["a","mx","include:sup.example"]`
    expect made.json_at("copied") == `["shop.example","sup.example"]`
    expect made.json_at("copied_hosts") == all_three_hosts

    kept = shorten_shop(admin())
    expect kept.text_at("record") == "v=spf1 a mx include:sup.example ~all"
    expect kept.json_at("copied_hosts") == "[]"

    load_host("shop.example", ["2001:db8::10", "192.0.2.10"], ["mail.shop.example"])
    expect changes(1) == ("[]", "[]") and changes(2) == ("[]", "[]")
    load_host("mail.shop.example", ["192.0.2.26"])
    expect changes(1) == ("[]", `["mail.shop.example"]`) and changes(2) == ("[]", "[]")

    publish(made)
    expect admin().post("/shortenings/1/refresh", "").text_at("record")
      == made.text_at("record").replace("192.0.2.25", "192.0.2.26")
  })
}

test "a redirect is written out with all that it leads to" {
  with_server(() => {
    load_real_records()
    made = admin().post("/domains/brand.example/shortenings", `{"max_lookups":0}`)
    expect made.json_at("written_out") == `["redirect=shop.example"]`
    expect made.json_at("copied") == `["brand.example","shop.example","sup.example"]`
    expect made.json_at("copied_hosts") == all_three_hosts

    publish(made)
    for ip in ["203.0.113.1", "192.0.2.25", "198.51.100.200"] {
      expect outcome(check("brand.example", ip)) == ("pass", 0)
    }

    expect outcome(check("brand.example", "192.0.2.11")) == ("softfail", 0)
  })
}

test "it stays stale once a copied host is put back, and no other host makes it so" {
  is_deleted = each(false, true)
  with_server(() => {
    load_real_records()
    load("shop.example", "a -all")
    expect write_out_shop(admin()).json_at("copied_hosts") == `["shop.example"]`
    load_host("mail.shop.example", [])
    expect changes(1) == ("[]", "[]")

    if is_deleted {
      _ = admin().delete("/hosts/shop.example")
    } else {
      load_host("shop.example", [])
    }

    expect changes(1) == ("[]", `["shop.example"]`)
    load_host("shop.example", ["192.0.2.10", "2001:db8::10"], ["mail.shop.example"])
    expect changes(1) == ("[]", `["shop.example"]`)
  })
}

test "a kept term whose host is deleted shows as missing, and the list isn't shortened again" {
  with_server(() => {
    load_real_records()
    _ = shorten_shop(admin())
    _ = admin().delete("/hosts/mail.shop.example")
    expect admin().get("/shortenings/1").json_at("missing_hosts") == `["mail.shop.example"]`
    expect changes(1) == ("[]", "[]")

    refused = shorten_shop(admin())
    expect refused.status() == 409 and refused.text_at("code") == "missing_host"
    expect refused.text_at("host") == "mail.shop.example"
  })
}

test "a host that's edited while it's being copied is never shown as fresh" {
  with_server(() => {
    load_real_records()
    _ = at_once(i => {
      if i == 0 { write_out_shop(admin()) } else { put_host("mail.shop.example", ["203.0.113.1"]) }
    })

    made = admin().get("/shortenings/1")
    has_edit = made.text_at("record").contains("203.0.113.1")
    expect made.json_at("is_stale") == "{not has_edit}"
  })
}

test "lists that were shortened before there were hosts keep their staleness" {
  old_rows: Sql = """
    with linked as (insert into policy_include values ('shop.example', 'sup.example'))
    insert into policy values
      ('sup.example', 'v=spf1 ip4:192.0.2.2 -all', 3, 1),
      ('shop.example', 'v=spf1 include:sup.example -all', 2, 0);
    insert into shortening (account_id, domain, original, record, max_lookups, written_out, copied, copied_revisions)
    select 1, 'shop.example', 'v=spf1 include:sup.example -all', record, 0, array['include:sup.example'],
      array['shop.example', 'sup.example'], array[2, revision]
    from (values ('v=spf1 ip4:192.0.2.1 -all', 1), ('v=spf1 ip4:192.0.2.2 -all', 3)) as made (record, revision)
    """
  with_upgraded_server(:before_redirects_and_hosts, old_rows, () => {
    load_host("sup.example", ["192.0.2.9"])
    expect changes(1) == (`["sup.example"]`, "[]") and changes(2) == ("[]", "[]")
    expect admin().get("/shortenings/2").json_at("copied_hosts") == "[]"
    expect outcome(check("shop.example", "192.0.2.2")) == ("pass", 1)
  })
}

// ## Drawn runs

// Few drawn lists can be shortened, so a run starts with some that are. d0.test is at the limit.
fn start_run(has_host_terms: Bool) -> Run {
  var run = Run.new(admin(), add_customer("ann"), add_customer("bo"))
  for name in 0..4 {
    machine = model.Machine { addresses: [(name == 1, name + 4)], mx: [name, name / 2] }
    run.load_host(model.domain(name), machine.host())
  }

  run.load("d4.test", "v=spf1 ip4:10.0.0.4")
  run.load("d3.test", "v=spf1 -ip4:10.0.0.1 ip4:10.0.0.0/30 ~all include:d4.test")
  run.load("d2.test", "v=spf1 include:d3.test ip6:2001:db8::2")
  run.load("d1.test", "v=spf1 include:d2.test -all")
  run.load("d0.test", "v=spf1 {includes("d1.test", 3)} ~include:d4.test -all")
  run.shorten("d0.test", 1, caller: 1)
  run.shorten("d2.test", 0, caller: 2)
  run.shorten("d0.test", 0, caller: runs.staff_account)
  if has_host_terms {
    run.load("d3.test", "v=spf1 -a:d0.test/31 ip4:10.0.0.0/30 ~all")
    run.load("d1.test", "v=spf1 mx:d3.test redirect=d2.test")
    run.load("d0.test", "v=spf1 ~a mx {includes("d1.test", 1)} ?a:d2.test//127 redirect=d2.test")
    run.shorten("d0.test", 1, caller: 1)
    run.shorten("d1.test", 1, caller: 2)
  }

  run
}

// These are what impact.fetched_lists_are_enough requires of the queries.
fn expect_right_lists_fetched(run: Run, domain: Str) {
  with db.Pool = db.new_pool(), db.Db = test_db.of_scene() {
    expect db.snapshot(tx => storage.fetch(edit tx, [:list(domain)])).zone.lists.keys().sorted()
      == run.reached_from([domain]).filter(other => run.is_loaded(other))
    expect db.snapshot(tx => storage.fetch(edit tx, [:list(domain)])).zone.hosts.keys().sorted()
      == run.hosts_of(domain).filter(name => run.has_host(name))
    expect db
        .snapshot(tx => storage.dependents(edit tx, storage.host_users(edit tx, domain)))
        .sorted()
      == List.filled_by(5, model.domain).filter(other => run.hosts_of(other).has(domain))
    expect db.snapshot(tx => storage.dependents(edit tx, [domain])).sorted()
      == List.filled_by(5, model.domain).filter(other => run.reached_from([other]).has(domain))
  }
}

test "warnings, verdicts and staleness agree with a model that has every list and host" (
  actions: [Action; 20],
  has_host_terms: Bool,
) {
  set_time_limit(120s)
  with_server(() => {
    var run = start_run(has_host_terms)
    for at, action in actions {
      run.act(action)
      run.expect_no_change_forgotten()
      run.expect_same_staleness()
      run.expect_same_list(model.domain(at % 5))
    }

    for name in 0..5 { expect_right_lists_fetched(run, model.domain(name)) }
  })
}

// ## Access

fn set_up_customer(name: Str) -> Customer {
  customer = add_customer(name)
  load("shop.example", "-all")
  _ = preview("shop.example", "all")
  _ = customer.get("/domains/shop.example/check?ip=192.0.2.1")
  load("mailer.example", "-all")
  _ = customer.get("/domains?after={customer.get("/domains?limit=1").text_at("next")}")
  _ = admin().delete("/domains/mailer.example")
  load("mailer.example", "-all")
  for host in ["shop.example", "mail.example", "old.example"] { load_host(host, ["192.0.2.1"]) }
  _ = admin().delete("/hosts/old.example")
  full_host = host_body(["192.0.2.1", "192.0.2.2"], ["mail.example", "shop.example"])
  _ = admin().put("/hosts/shop.example", full_host)
  _ = admin().post("/hosts/shop.example/preview", full_host)
  _ = customer.get("/hosts?after={customer.get("/hosts?limit=1").text_at("next")}")
  for _ in 0..2 { _ = shorten_shop(customer) }
  _ = customer.get("/shortenings?after={customer.get("/shortenings?limit=1").text_at("next")}")
  Customer {
    people: [customer],
    staff: [admin()],
    staff_only: [
      "/accounts/*",
      "PUT DELETE /domains/:domain",
      "/domains/:domain/preview",
      "PUT DELETE /hosts/:name",
      "/hosts/:name/preview",
    ],
    never_changes: [
      ([customer], "select * from policy"),
      ([customer], "select * from host"),
      ([customer], "select id, role, token_hash::text from account"),
    ],
  }
}

// This finds each route by itself, and fails if one customer can see or change another's data.
test "each route keeps customers apart" {
  set_time_limit(5m)
  access_test.run(
    with_server,
    set_up_customer,
    [
      :shared("GET /domains"),
      :shared("GET /domains/:domain"),
      :shared("GET /domains/:domain/check"),
      :shared("GET /hosts"),
      :shared("GET /hosts/:name"),
      :shared_input("POST /domains/:domain/shortenings", "domain"),
    ],
    read_rows: test_db.rows,
  )
}

test "another customer can't tell which list was shortened, or how" {
  set_time_limit(5m)
  two_worlds.run(with_server, worlds => {
    load_long_shop()
    (ann, bo) = (add_customer("ann"), add_customer("bo"))
    _ = shorten_shop(bo)
    _ = worlds.secretly_either(
      owner: ann,
      outsiders: [bo, anonymous()],
      () => shorten_shop(ann),
      () => ann.post("/domains/mailer.example/shortenings", `{"max_lookups":0}`),
    )
    load("shop.example", "-all")  // Hers is now stale in just one world.
    worlds.also_get(["/shortenings?limit=1", "/shortenings?is_stale=true"])
  })
}

// Ids come from one counter, so the routes that give out a new one show how many there have been.
test "only a new id of their own tells another customer that a list was shortened" {
  set_time_limit(5m)
  two_worlds.run(
    with_server,
    worlds => {
      load_long_shop()
      (ann, bo) = (add_customer("ann"), add_customer("bo"))
      _ = worlds.secretly(owner: ann, outsiders: [bo, anonymous()], () => shorten_shop(ann))
      worlds.also_get(["/shortenings?limit=1", "/shortenings?is_stale=false"])
    },
    except: ["POST /domains/:domain/shortenings"],
  )
}
