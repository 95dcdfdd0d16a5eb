// Loading and deleting lists and hosts, and refusing bad ones.
import json
import keys { KeyChecks }
import server/scenarios
import ../main { fake_keys, with_server }
import ./api {
  add_customer, admin, check, host_body, load, load_host, preview_and_put, put_host, put_list,
  record_body, verdict,
}

with scenarios
with Keys, KeyChecks = fake_keys()

fn expect_bad_record(record: Str) {
  for reply in preview_and_put("shop.example", record) {
    expect reply.status() == 400 and reply.text_at("code") == "bad_record"
  }

  expect admin().get("/domains/shop.example").status() == 404
}

// ## Lists

test "only staff load and delete lists" {
  with_server(() => {
    ann = add_customer("ann")
    load("Shop.Example.", "+IP4:192.0.2.1/32 -all")
    expect ann.put("/domains/shop.example", record_body("all")).status() == 403
    expect ann.delete("/domains/shop.example").status() == 403

    listed = ann.get("/domains")
    expect listed.text_at("items.0.domain") == "shop.example"
    expect listed.text_at("items.0.record") == "v=spf1 ip4:192.0.2.1 -all"

    expect admin().delete("/domains/shop.example").status() == 200
    expect admin().delete("/domains/shop.example").status() == 404
    expect ann.get("/domains").int_at("items.size") == 0
  })
}

test "a list gets a new revision only when it changes" {
  with_server(() => {
    revisions = ["all", "+ALL", "-all"].map(terms => {
      load("shop.example", terms)
      admin().get("/domains").int_at("items.0.revision")
    })

    expect revisions[0] == revisions[1] < revisions[2]
  })
}

test "a record can be loaded as DNS tools print it" {
  with_server(() => {
    printed = `"v=spf1 MX:Mail.Example./24//64 ip4:192.0." "2.1 exp=why.%{d} -all"`
    for reply in preview_and_put("shop.example", printed) {
      expect reply.text_at("record") == "v=spf1 mx:mail.example/24//64 ip4:192.0.2.1 -all"
    }

    for reply in preview_and_put("shop.example", `"v=spf1 -all`) { expect reply.status() == 400 }
    for terms in [
      "ptr",
      "exists:x.example",
      `a:%{d}.example`,
      "a/33",
      "a//129",
      "-redirect=x.example",
      "redirect=x.example redirect=y.example",
    ] {
      expect put_list("shop.example", terms).status() == 400
    }
  })
}

// ## Hosts

test "only staff load and delete hosts, and a name's host is apart from its list" {
  with_server(() => {
    ann = add_customer("ann")
    load("shop.example", "-all")
    expect ann.get("/hosts/shop.example").status() == 404
    load_host("Shop.Example.", ["192.0.2.10"])
    expect admin().put("/hosts/bare.example", `{}`).status() == 200
    expect ann.put("/hosts/shop.example", `{}`).status() == 403
    expect ann.post("/hosts/shop.example/preview", `{}`).status() == 403
    expect ann.delete("/hosts/shop.example").status() == 403

    first = ann.get("/hosts?limit=1")
    expect first.json_at("items") == `[{"name":"bare.example","addresses":[],"mx":[],"revision":2}]`
    expect ann.get("/hosts?after={first.text_at("next")}").json_at("items.0")
      == ann.get("/hosts/shop.example").body
    expect ann.get("/domains/bare.example").status() == 404

    expect admin().delete("/hosts/shop.example").status() == 200
    expect admin().delete("/hosts/shop.example").status() == 404
    expect ann.get("/hosts/shop.example").status() == 404
    expect ann.get("/domains/shop.example").status() == 200
  })
}

test "a host is saved sorted, without repeats, and gets a new revision only when it changes" {
  with_server(() => {
    listed = ["2001:DB8:0::1", "192.0.2.10", "::1", "192.0.2.9", "2001:db8::1"]
    load_host("shop.example", listed, ["b.example", "A.Example.", "a.example"])
    shown = admin().get("/hosts/shop.example")
    expect shown.json_at("addresses") == `["192.0.2.9","192.0.2.10","::1","2001:db8::1"]`
    expect shown.json_at("mx") == `["a.example","b.example"]`

    load_host("shop.example", listed.reversed(), ["a.example", "b.example"])
    expect admin().get("/hosts/shop.example").body == shown.body
    load_host("shop.example", listed, ["a.example"])
    expect admin().get("/hosts/shop.example").int_at("revision") > shown.int_at("revision")
  })
}

// ## Refusals

test "a list that can't be traced or published is refused" {
  with_server(() => {
    refused = put_list("shop.example", "ptr -all")
    expect refused.status() == 400 and refused.text_at("term") == "ptr"
    expect refused.text_at("code") == "bad_record"
    expect refused.text_at("error")
      == "only ip4, ip6, a, mx, include, redirect and all can be traced"
    expect put_list("shop.example", "ip4:192.0.2.1 ".repeat(4300)).text_at("code") == "too_long"
    expect put_list("no-dot", "-all").status() == 404
    expect admin().get("/domains").int_at("items.size") == 0
  })
}

test "separate records aren't joined, and no stray character hides a term" {
  with_server(() => {
    for record in [
      "\"v=spf1 a mx\"\n\"google-site-verification=abc\"\n",
      "\"v=spf1 a mx\"\n\"v=spf1 include:b.example -all\"",
      "\"v=spf1 redirect=_spf.example.com\"\n\"8f3kq2\"",
      "v=spf1 a mx\nv=spf1 include:z.example -all",
      "v=spf1 ip4:192.0.2.1 exp=x.example\u{a0}-all",
      "\"v=spf1 a\"\t\" mx\"",
      "v=spf1 exp=x.example\u{0}-all",
    ] {
      expect_bad_record(record)
    }

    for record in ["\"v=spf1 a m\" \"x -all\"\n", "\t v=spf1 a  mx -all\r\n"] {
      for reply in preview_and_put("shop.example", record) {
        expect reply.text_at("record") == "v=spf1 a mx -all"
      }
    }
  })
}

test "a record that receivers reject for a name or a second exp is refused" {
  with_server(() => {
    for terms in [
      "ip4:192.0.2.1 a:192.0.2.2 -all",
      "a:192.0.2.2",
      "a:192.0.2.0/24",
      "mx:192.0.2.1",
      "include:1.2.3.4",
      "redirect=example.123",
      "include:-a.b-",
      "a:x.a_b",
      "exp=a.example EXP=b.example",
    ] {
      expect_bad_record("v=spf1 {terms}")
    }

    names = "include:_spf.3m.example a:1.2.3.4.example mx:mail.xn--p1ai a:mail.x1"
    expect put_list("shop.example", "{names} exp=a.example -all").text_at("record")
      == "v=spf1 {names} -all"
  })
}

test "of several faults, a stray character is named first, then a malformed term, then the earliest" {
  with_server(() => {
    for (record, term) in [
      ("v=spf1 a:192.0.2.2 ptr", "ptr"),
      ("v=spf1 ptr a\tmx", "a\tmx"),
      ("v=spf1 exp=a.example a:x.123 EXP=b.example", "a:x.123"),
      ("v=spf1 exp=a.example EXP=b.example a:x.123", "EXP=b.example"),
      (`"v=spf1 a:x.1" "23 -all"`, "a:x.123"),
      ("v=spf1 redirect=x.123 a:y.123", "redirect=x.123"),
      ("v=spf1 +A:X.123./32", "+A:X.123./32"),
    ] {
      for reply in preview_and_put("shop.example", record) {
        expect reply.status() == 400 and reply.text_at("code") == "bad_record"
        expect reply.text_at("term") == term
      }
    }
  })
}

test "a record's size is that of its saved spelling, and a bad term is found first" {
  with_server(() => {
    too_long = "v=spf1{" a".repeat(29_998)}"
    for reply in preview_and_put("shop.example", too_long) {
      expect reply.status() == 422 and reply.text_at("code") == "too_long"
    }

    for reply in preview_and_put("shop.example", "{too_long} a:x.123") {
      expect reply.status() == 400 and reply.text_at("code") == "bad_record"
    }

    for reply in preview_and_put("shop.example", "v=spf1{" +a".repeat(21_000)}") {
      expect reply.status() == 200 and reply.text_at("record").size == 42_006
    }
  })
}

test "a host with a bad value, or too many, is refused" {
  with_server(() => {
    for address in ["192.0.2.0/24", "::ffff:192.0.2.1", "::ffff:c000:201", "fe80::1%eth0", ""] {
      expect put_host("shop.example", [address]).status() == 400
    }

    expect put_host("shop.example", [], ["no-dot"]).status() == 400
    expect put_host("no-dot", []).status() == 404
    for (address_count, mx_count, status) in [(501, 0, 400), (0, 11, 400), (500, 10, 200)] {
      expect admin().get("/hosts").int_at("items.size") == 0
      body = json.object()
        .put("addresses", List.filled_by(address_count, i => "2001:db8::{i}"))
        .put("mx", List.filled_by(mx_count, i => "m{i}.example"))
      expect admin().put("/hosts/shop.example", body.finish()).status() == status
    }
  })
}

test "a mail host's name has to be one that receivers accept, but a name in a path needn't" {
  with_server(() => {
    body = host_body([], ["mail.example", "192.0.2.1"])
    for reply in [
      admin().post("/hosts/a.example/preview", body),
      admin().put("/hosts/a.example", body),
    ] {
      expect reply.status() == 400 and reply.text_at("code") == "bad_host"
      expect reply.text_at("mx") == "192.0.2.1"
    }

    expect admin().get("/hosts/a.example").status() == 404
    load_host("192.0.2.2", ["192.0.2.2"])
    load("192.0.2.2", "a -all")
    expect verdict(check("192.0.2.2", "192.0.2.2")) == "pass"
  })
}

test "a bad name in the path is found before a bad record or mail host" {
  with_server(() => {
    for reply in preview_and_put("no-dot", "v=spf1 ptr") { expect reply.status() == 404 }
    body = host_body([], ["192.0.2.1"])
    expect admin().post("/hosts/no-dot/preview", body).status() == 404
    expect admin().put("/hosts/no-dot", body).status() == 404
  })
}
