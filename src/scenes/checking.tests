// Testing an address against a list, and counting a list's lookups.
import json
import keys { KeyChecks }
import server/scenarios
import ../main { fake_keys, with_server }
import ../trace
import ./api { add_customer, admin, check, includes, load, load_host, outcome, preview, verdict }
import ./shops { load_real_records }

with scenarios
with Keys, KeyChecks = fake_keys()

test "a customer gets a verdict and its explanation" {
  with_server(() => {
    load("shop.example", "include:mailer.example -all")
    load("mailer.example", "include:pool.example")
    load("pool.example", "ip4:192.0.2.0/24 ip6:2001:db8::/32")

    reply = add_customer("ann").get("/domains/SHOP.example/check?ip=192.0.2.7")
    expect outcome(reply) == ("pass", 2)
    expect reply.text_at("reason").ends_with("then ip4:192.0.2.0/24 in pool.example.")
    expect reply.json_at("steps.1")
      == `{"domain":"mailer.example","depth":1,"entry":"include:pool.example","lookup":2,"outcome":"matched"}`

    expect verdict(check("shop.example", "2001:db8::1")) == "pass"
    expect verdict(check("shop.example", "::ffff:192.0.2.7")) == "pass"
    expect verdict(check("shop.example", "192.0.3.0")) == "fail"
    expect check("shop.example", "192.0.2").status() == 400
    expect check("other.example", "192.0.2.7").status() == 404
  })
}

test "verdicts follow the lists as they're edited, looped and deleted" {
  with_server(() => {
    load("shop.example", "include:old.example -all")
    load("new.example", "ip4:192.0.2.1")
    expect verdict(check("shop.example", "192.0.2.1")) == "permerror"

    load("shop.example", "include:new.example -all")
    expect verdict(check("shop.example", "192.0.2.1")) == "pass"

    load("new.example", "include:shop.example ip4:192.0.2.1")
    expect verdict(check("shop.example", "192.0.2.1")) == "permerror"

    load("new.example", "-all")
    expect verdict(check("shop.example", "192.0.2.1")) == "fail"
    expect admin().delete("/domains/new.example").status() == 200
    expect verdict(check("shop.example", "192.0.2.1")) == "permerror"
  })
}

test "a and mx match their hosts' addresses, for one lookup each" {
  with_server(() => {
    load_real_records()
    for (ip, expected, count) in [
      ("192.0.2.10", "pass", 1),
      ("2001:db8::10", "pass", 1),
      ("192.0.2.25", "pass", 2),
      ("198.51.100.200", "pass", 4),
      ("192.0.2.11", "softfail", 4),
      ("2001:db8::11", "softfail", 4),
    ] {
      expect outcome(check("shop.example", ip)) == (expected, count)
    }

    by_mx = check("shop.example", "192.0.2.25")
    expect by_mx.text_at("reason")
      == "The address matches mx in shop.example, by the host mail.shop.example."
    expect by_mx.json_at("steps.1")
      == `{"domain":"shop.example","depth":0,"entry":"mx","lookup":2,"outcome":"matched"}`
    expect admin().get("/domains/shop.example").int_at("usage.lookups") == 4
  })
}

test "a redirect is tried last, and its target's steps follow it" {
  with_server(() => {
    load_real_records()
    expect admin().get("/domains/brand.example").text_at("record")
      == "v=spf1 ip4:203.0.113.1 redirect=shop.example"
    expect outcome(check("brand.example", "203.0.113.1")) == ("pass", 0)
    expect outcome(check("brand.example", "192.0.2.10")) == ("pass", 2)

    late = check("brand.example", "192.0.2.11")
    expect outcome(late) == ("softfail", 5)
    expect json.decode<List<trace.Step>>(late.json_at("steps"))
        .map(step => (step.entry, step.depth, step.lookup))
      == [
        ("ip4:203.0.113.1", 0, none),
        ("redirect=shop.example", 0, 1),
        ("a", 1, 2),
        ("mx", 1, 3),
        ("include:sup.example", 1, 4),
        ("a/24", 2, 5),
        ("-all", 2, none),
        ("~all", 1, none),
      ]
  })
}

test "one mail host that isn't loaded is an error for every sender who reaches the mx" {
  with_server(() => {
    load_real_records()
    load_host("shop.example", [], ["mail.shop.example", "spare.shop.example"])
    failed = check("shop.example", "192.0.2.25")
    expect outcome(failed) == ("permerror", 2)
    expect failed.text_at("reason")
      == "No host is loaded for spare.shop.example, which is reached by mx in shop.example."
    expect admin().get("/domains/brand.example").json_at("missing_hosts")
      == `["spare.shop.example"]`
    expect preview("new.example", "a:z.example a:shop.example mx -all a:unused.example")
        .json_at("missing_hosts")
      == `["new.example","z.example"]`
  })
}

test "a domain's summary has its count, and the lists that are still to be loaded" {
  with_server(() => {
    load("shop.example", "{includes("mailer.example", 5)} -all include:unused.example")
    before = add_customer("ann").get("/domains/shop.example")
    expect before.json_at("missing") == `["mailer.example"]` and before.int_at("usage.lookups") == 1

    load("mailer.example", "include:pool.example")
    load("pool.example", "ip4:192.0.2.0/24")
    expect admin().get("/domains/shop.example").json_at("usage")
      == `{"lookups":10,"is_over_limit":false,"costliest_address":"0.0.0.0"}`

    load("mailer.example", includes("pool.example", 2))
    expect admin().get("/domains/shop.example").json_at("usage")
      == `{"lookups":15,"is_over_limit":true,"costliest_address":"0.0.0.0"}`
    expect verdict(check("shop.example", "0.0.0.0")) == "permerror"

    load("pool.example", "include:shop.example")
    looped = admin().get("/domains/shop.example")
    expect looped.json_at("usage.lookups") == "null" and looped.json_at("missing") == "[]"
  })
}
