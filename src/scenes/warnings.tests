// The domains that a change to a list or a host pushes over the limit, or breaks.
import keys { KeyChecks }
import sql
import server/db
import server/scenarios
import server/test_db
import ../main { fake_keys, with_server, with_server_and_rows }
import ../storage
import ./api {
  add_customer, admin, at_once, broken, check, host_body, includes, load, load_host, outcome,
  preview, pushed_over, put_host, put_list, record_body, shorten_shop, verdict,
}
import ./shops { load_real_records }

with scenarios
with Keys, KeyChecks = fake_keys()

fn load_customers_of_sup() {
  load("sup.example", "ip4:192.0.2.1 -all")
  load("shop.example", "include:sup.example -all")
  load("top.example", "include:shop.example -all")
  load("safe.example", "ip4:0.0.0.0/0 ip6:::/0 include:sup.example")
  load("old.example", "include:gone.example include:sup.example -all")
  load("empty.example", "-all")
  load("ten.example", "{includes("empty.example", 9)} include:sup.example -all")
}

// ## Pushed over

test "an edit warns of just the domains that it pushes over, and a preview saves nothing" {
  with_server(() => {
    load("leaf.example", "-all")
    load("mailer.example", "-all")
    load("agency.example", "include:mailer.example")
    load("direct.example", "{includes("leaf.example", 9)} include:mailer.example")
    load("nested.example", includes("agency.example", 4))
    load("roomy.example", includes("mailer.example", 5))
    load("unrelated.example", includes("leaf.example", 10))
    load("already.example", includes("mailer.example", 11))

    warned = preview("mailer.example", "include:leaf.example -all")
    expect pushed_over(warned) == ["direct.example", "nested.example"]
    expect warned.int_at("pushed_over.1.before.lookups") == 8
    expect warned.int_at("pushed_over.1.after.lookups") == 12
    expect verdict(check("direct.example", "192.0.2.1")) == "neutral"

    expect put_list("mailer.example", "include:leaf.example -all").body == warned.body
    expect verdict(check("direct.example", "192.0.2.1")) == "permerror"
    expect add_customer("ann").post("/domains/leaf.example/preview", record_body("")).status()
      == 403
  })
}

test "a warning counts up to 30 lookups, and a domain's summary goes further" {
  with_server(() => {
    for domain in ["leaf.example", "mid.example"] { load(domain, "-all") }
    load("c30.example", "include:mid.example -all")
    load("c31.example", "include:mid.example include:leaf.example -all")

    warned = put_list("mid.example", "{includes("leaf.example", 29)} -all")
    expect pushed_over(warned) == ["c30.example", "c31.example", "mid.example"]
    for i, (before, after) in [("1", "30"), ("2", "null"), ("0", "29")] {
      expect warned.json_at("pushed_over.{i}.before.lookups") == before
      expect warned.json_at("pushed_over.{i}.after.lookups") == after
      expect warned.json_at("pushed_over.{i}.after.is_over_limit") == "true"
    }

    expect admin().get("/domains/c31.example").int_at("usage.lookups") == 31
  })
}

test "a first copy of a list warns too, of its own domain and of those that waited for it" {
  with_server(() => {
    expect put_list("shop.example", "include:mailer.example").json_at("missing")
      == `["mailer.example"]`
    first = put_list("mailer.example", "include:mailer.example")
    expect pushed_over(first) == ["mailer.example", "shop.example"]
    expect first.json_at("pushed_over.0.before") == "null"
  })
}

test "a host's first copy can push a domain over, and a preview saves nothing" {
  with_server(() => {
    first = put_list("long.example", "{"a:h.example ".repeat(11)} -all")
    expect first.json_at("missing_hosts") == `["h.example"]`
    expect broken(first) == ["long.example"] and pushed_over(first).is_empty()

    warned = admin().post("/hosts/h.example/preview", host_body(["192.0.2.1"]))
    expect broken(warned).is_empty() and pushed_over(warned) == ["long.example"]
    expect warned.int_at("pushed_over.0.before.lookups") == 1
    expect warned.int_at("pushed_over.0.after.lookups") == 11
    expect admin().get("/hosts/h.example").status() == 404

    expect put_host("h.example", ["192.0.2.1"]).body == warned.body
    expect outcome(check("long.example", "192.0.2.1")) == ("pass", 1)
    expect outcome(check("long.example", "192.0.2.2")) == ("permerror", 11)
  })
}

test "an IPv4-mapped address is counted as it's checked, so it can't hide a warning" {
  with_server(() => {
    load("leaf.example", "-all")
    load("mailer.example", "-ip6:::ffff:0:0/96 all")
    loaded = put_list("shop.example", "include:mailer.example {includes("leaf.example", 10)}")
    expect check("shop.example", "::ffff:0.0.0.0").int_at("lookups") == 1
    expect admin().get("/domains/shop.example").int_at("usage.lookups") == 1
    expect pushed_over(loaded).is_empty()
    expect pushed_over(put_list("mailer.example", "-all")) == ["shop.example"]
  })
}

test "an edit stops looking for customers once there are too many to warn of, and is saved" {
  set_time_limit(120s)
  customers: Sql = """
    alter table policy disable trigger user;
    alter table policy_host disable trigger user;
    insert into policy (domain, record)
    select to_hex(i) || '.b', 'v=spf1 a:a.b' from generate_series(0, 250000) as i;
    insert into policy_host select domain, 'a.b', false from policy
    """
  with_server_and_rows(customers, () => {
    with db.Pool = db.new_pool(), db.Db = test_db.of_scene() {
      expect db.snapshot(tx => storage.host_users(edit tx, "a.b")).size == storage.too_many_lists
    }

    reply = put_host("a.b", ["192.0.2.1"])
    expect reply.json_at("pushed_over") == "null" and reply.json_at("broken") == "null"
    expect verdict(check("0.b", "192.0.2.1")) == "pass"
  })
}

// ## Broken

test "a mistyped include names just the domains whose senders it newly sends to a missing list" {
  with_server(() => {
    load_customers_of_sup()
    terms = "ip4:192.0.2.1 include:typo.example -all"
    warned = preview("sup.example", terms)
    expect broken(warned) == ["shop.example", "sup.example", "top.example"]
    expect warned.json_at("missing") == `["typo.example"]`
      and pushed_over(warned) == ["ten.example"]
    expect put_list("sup.example", terms).body == warned.body
  })
}

test "a redirect that's missing or loops is warned of, unless the list has all" {
  with_server(() => {
    expect put_list("brand.example", "redirect=gone.example -all").json_at("missing") == "[]"
    expect outcome(check("brand.example", "192.0.2.1")) == ("fail", 0)

    mistyped = put_list("brand.example", "redirect=gone.example")
    expect mistyped.json_at("missing") == `["gone.example"]`
      and broken(mistyped) == ["brand.example"]
    expect outcome(check("brand.example", "192.0.2.1")) == ("permerror", 1)

    expect pushed_over(put_list("brand.example", "redirect=brand.example")) == ["brand.example"]
    expect outcome(check("brand.example", "192.0.2.1")) == ("permerror", 11)
  })
}

test "a deletion names the domains that it breaks, and a first load can name its own" {
  with_server(() => {
    load_customers_of_sup()
    deleted = admin().delete("/domains/sup.example")
    expect deleted.status() == 200
    expect deleted.body == `{"broken":["shop.example","ten.example","top.example"]}`
    expect admin().delete("/domains/sup.example").status() == 404
    expect broken(put_list("sup.example", "ip4:192.0.2.1 -all")).is_empty()
    expect broken(put_list("new.example", "include:typo.example")) == ["new.example"]
  })
}

test "one sender is enough to break a domain, but an IPv4-mapped address isn't a sender" {
  with_server(() => {
    load("mailer.example", "-ip6:::ffff:0:0/96 all")
    load("shop.example", "include:mailer.example include:gone.example")
    expect broken(put_list("mailer.example", "-ip6:::ffff:0:0/96 -ip6:::1:0:0:0 all"))
      == ["shop.example"]
  })
}

test "deleting a host names the domains that it breaks, and leaves its list" {
  with_server(() => {
    load_real_records()
    deleted = admin().delete("/hosts/mail.shop.example")
    expect deleted.status() == 200 and deleted.body == `{"broken":["brand.example","shop.example"]}`
    shown = admin().get("/domains/shop.example")
    expect shown.json_at("missing") == "[]"
      and shown.json_at("missing_hosts") == `["mail.shop.example"]`
    expect shorten_shop(admin()).status() == 409
    expect verdict(check("shop.example", "192.0.2.10")) == "pass"
    expect outcome(check("shop.example", "198.51.100.200")) == ("permerror", 2)

    expect admin().put("/hosts/mail.shop.example", `{}`).status() == 200
    expect outcome(check("shop.example", "192.0.2.25")) == ("softfail", 4)
    expect broken(admin().delete("/hosts/sup.example"))
      == ["brand.example", "shop.example", "sup.example"]
    expect admin().get("/domains/sup.example").status() == 200
  })
}

test "a new mail host only breaks the domains that use mx, and only if it isn't loaded" {
  with_server(() => {
    load_real_records()
    load("web.example", "a:shop.example -all")
    load_host("spare.example", [])
    expect broken(put_host("shop.example", [], ["spare.example", "shop.example"])).is_empty()
    expect broken(put_host("shop.example", [], ["typo.example"]))
      == ["brand.example", "shop.example"]
  })
}

// ## Changes at once

test "when two edits at once push a domain over only together, one of them warns" {
  with_server(() => {
    suppliers = ["one.example", "two.example"]
    for domain in ["leaf.example", "one.example", "two.example"] { load(domain, "-all") }
    load("shop.example", "include:one.example include:two.example")

    replies = at_once(i => put_list(suppliers[i], includes("leaf.example", 5)))
    expect replies.flat_map(reply => pushed_over(reply)) == ["shop.example"]
  })
}

test "when two changes at once break a domain only together, one of them names it" {
  with_server(() => {
    load("one.example", "all")
    load("two.example", "-all")
    load("shop.example", "include:one.example include:two.example")

    replies = at_once(i => {
      if i == 0 { put_list("one.example", "-all") } else { admin().delete("/domains/two.example") }
    })

    expect replies.flat_map(reply => broken(reply)) == ["shop.example"]
  })
}

test "when a host and a list change at once, and break a domain only together, one names it" {
  with_server(() => {
    load("one.example", "all")
    load_host("two.example", [])
    load("shop.example", "include:one.example a:two.example")

    replies = at_once(i => {
      if i == 0 { put_list("one.example", "-all") } else { admin().delete("/hosts/two.example") }
    })

    expect replies.flat_map(reply => broken(reply)) == ["shop.example"]
  })
}

// ## Retries

test "a retried edit keeps its warning, even if a reply is lost" {
  with_server(() => {
    staff = admin().with_header("idempotency-key", "k")
    body = record_body("include:shop.example")
    _ = simulate(only: [:lost_reply], () => staff.put("/domains/shop.example", body))
    expect pushed_over(staff.put("/domains/shop.example", body)) == ["shop.example"]
  })
}

test "a retried deletion still names the domains that it broke" {
  with_server(() => {
    load("sup.example", "-all")
    load("shop.example", "include:sup.example")
    staff = admin().with_header("idempotency-key", "k")
    for _ in 0..2 {
      expect broken(staff.delete("/domains/sup.example")) == ["shop.example"]
    }
  })
}

test "a retried change to a host keeps its warning" {
  with_server(() => {
    load_real_records()
    staff = admin().with_header("idempotency-key", "k")
    for _ in 0..2 {
      expect broken(staff.put("/hosts/shop.example", host_body([], ["typo.example"])))
        == ["brand.example", "shop.example"]
    }
  })
}

test "a name's host and its list are deleted apart, and only a retry gets the first reply" {
  with_server(() => {
    load_host("both.example", ["192.0.2.1"])
    load("both.example", "ip4:192.0.2.2 -all")
    load("ua.example", "a:both.example -all")
    load("ui.example", "include:both.example -all")

    staff = admin().with_header("idempotency-key", "k")
    for _ in 0..2 {
      expect broken(staff.delete("/hosts/both.example")) == ["ua.example"]
    }

    expect admin().delete("/hosts/both.example").status() == 404
    expect broken(admin().delete("/domains/both.example")) == ["ui.example"]
  })
}
