// Asking for a shortened list, and the record that it has.
import json
import keys { KeyChecks }
import sql
import server/scenarios
import ../main { fake_keys, with_server, with_server_and_rows }
import ./api {
  add_customer, admin, at_once, changed, changes, check, includes, load, load_host, original_of,
  outcome, publish, shorten_shop, verdict, write_out_shop,
}
import ./shops { all_three_hosts, load_long_shop, load_real_records }

with scenarios
with Keys, KeyChecks = fake_keys()

fn load_overlapping_suppliers() {
  load_host("shop.example", ["192.0.2.10"], ["m1.shop.example", "m2.shop.example"])
  load_host("m1.shop.example", ["203.0.113.24"])
  load_host("m2.shop.example", ["203.0.113.25"])
  load("crm.example", "ip4:198.51.100.0/25 ip4:192.0.2.0/24 -all")
  load("news.example", "ip4:198.51.100.128/25 ip4:192.0.2.64/26 -all")
  load(
    "shop.example",
    "a mx ip4:203.0.113.26 ip4:203.0.113.27 include:crm.example include:news.example ~all",
  )
}

// ## Records

test "a shortened list fits, and gives the verdicts that the limit was hiding" {
  with_server(() => {
    load_long_shop()
    ann = add_customer("ann")
    expect verdict(check("shop.example", "192.0.2.1")) == "permerror"

    made = shorten_shop(ann)
    terms = "ip4:192.0.2.128/25 {includes("office.example", 3)}-all"
    expect made.status() == 201 and made.text_at("record") == "v=spf1 {terms}"
    expect made.json_at("written_out") == `["include:mailer.example"]`
    expect write_out_shop(ann).text_at("record")
      == "v=spf1 ip4:192.0.2.128/25 ip4:198.51.100.1 -all"
    expect shorten_shop(ann, `{"max_lookups":11}`).status() == 400

    load("shop.example", terms)
    expect verdict(check("shop.example", "192.0.2.1")) == "fail"
    expect verdict(check("shop.example", "192.0.2.128")) == "pass"
  })
}

test "a redirect is written out with all that it leads to" {
  with_server(() => {
    load_real_records()
    made = admin().post("/domains/brand.example/shortenings", `{"max_lookups":0}`)
    expect made.json_at("written_out") == `["redirect=shop.example"]`
    expect made.json_at("copied") == `["brand.example","shop.example","sup.example"]`
    expect made.json_at("copied_hosts") == all_three_hosts

    publish(made)
    for ip in ["203.0.113.1", "192.0.2.25", "198.51.100.200"] {
      expect outcome(check("brand.example", ip)) == ("pass", 0)
    }

    expect outcome(check("brand.example", "192.0.2.11")) == ("softfail", 0)
  })
}

test "an include that's too long to write out is kept, if others can go instead" {
  with_server(() => {
    load_long_shop()
    load("shop.example", "include:mailer.example {includes("office.example", 5)} -all")
    holes = List.filled_by(40, i => "-ip6:2001:{i + 1}::1").join(" ")
    load("pool.example", "{holes} ip6:2001::/16")
    made = shorten_shop(admin())
    expect made.status() == 201
    expect made.text_at("record") == "v=spf1 include:mailer.example ip4:198.51.100.1 -all"
  })
}

test "a shortened list shows when an include that it kept has outgrown the limit" {
  with_server(() => {
    load_long_shop()
    path = "/shortenings/{shorten_shop(admin()).int_at("id")}"
    expect admin().get(path).int_at("usage.lookups") == 3

    load("office.example", includes("pool.example", 3))
    grown = admin().get(path)
    expect grown.int_at("usage.lookups") == 12 and grown.json_at("usage.is_over_limit") == "true"
  })
}

// ## Merged blocks

test "a shortened list's blocks are merged, and a refresh merges them afresh" {
  with_server(() => {
    load_overlapping_suppliers()
    made = write_out_shop(admin())
    expect made.text_at("record")
      == "v=spf1 ip4:192.0.2.0/24 ip4:203.0.113.24/30 ip4:198.51.100.0/24 ~all"
    expect made.json_at("written_out") == `["a","mx","include:crm.example","include:news.example"]`
    expect made.json_at("copied") == `["crm.example","news.example","shop.example"]`
    expect made.json_at("copied_hosts") == `["m1.shop.example","m2.shop.example","shop.example"]`

    publish(made)
    load("crm.example", "ip4:198.51.100.0/25 -all")
    expect admin().post("/shortenings/1/refresh", "").text_at("record")
      == "v=spf1 ip4:192.0.2.10 ip4:203.0.113.24/30 ip4:198.51.100.0/24 ip4:192.0.2.64/26 ~all"
    expect admin().get("/shortenings/1").text_at("record") == made.text_at("record")
  })
}

test "a list is saved as it's written, and merged even if no term is written out" {
  with_server(() => {
    load_overlapping_suppliers()
    terms =
      "include:crm.example ip4:203.0.113.0 ip4:203.0.113.2 ip4:203.0.113.1 ip4:203.0.113.3 -all"
    load("own.example", terms)
    expect admin().get("/domains/own.example").text_at("record") == "v=spf1 {terms}"

    made = admin().post("/domains/own.example/shortenings", `{}`)
    expect made.text_at("record") == "v=spf1 include:crm.example ip4:203.0.113.0/30 -all"
    expect made.json_at("written_out") == "[]"

    publish(made)
    expect original_of("own.example") == "\"v=spf1 {terms}\"" and changed(1) == "[]"
  })
}

test "the limit on a shortened record's size applies once it's merged" {
  with_server(() => {
    for odd, name in ["even.example", "odd.example"] {
      load(name, List.filled_by(2048, i => "ip4:10.0.{i / 128}.{i % 128 * 2 + odd}").join(" "))
    }

    load("both.example", "include:even.example include:odd.example -all")
    expect admin().post("/domains/both.example/shortenings", `{"max_lookups":0}`).text_at("record")
      == "v=spf1 ip4:10.0.0.0/20 -all"
  })
}

test "allowing a lookup doesn't get a list refused that fits with none" {
  set_time_limit(120s)
  with_server(() => {
    for first in 0..4 {
      terms = List.filled_by(2048, i => "ip4:10.0.{i / 64}.{i % 64 * 4 + first}")
      load("q{first}.example", terms.join(" "))
    }

    four = List.filled_by(4, i => "include:q{i}.example")
    load("four.example", "{four.join(" ")} -all")
    path = "/domains/four.example/shortenings"
    for made in [
      admin().post(path, `{"max_lookups":1}`),
      admin().post("/shortenings/1/refresh", ""),
    ] {
      expect made.status() == 201 and made.text_at("record") == "v=spf1 ip4:10.0.0.0/19 -all"
      expect made.int_at("max_lookups") == 1 and made.json_at("written_out") == json.encode(four)
      expect made.int_at("copied.size") == 5
    }

    expect admin().post(path, `{"max_lookups":2}`).text_at("record").size == 37_425
    expect admin().post(path, `{"max_lookups":3}`).text_at("record").size == 31_300
  })
}

// ## Refusals

test "a list isn't shortened if an include is missing or loops, or the result is too long" {
  with_server(() => {
    ann = add_customer("ann")
    expect shorten_shop(ann).status() == 404

    load("shop.example", "include:mailer.example")
    refused = shorten_shop(ann)
    expect refused.status() == 409 and refused.text_at("code") == "missing_list"
    expect refused.text_at("domain") == "mailer.example"

    load("mailer.example", "include:shop.example")
    expect shorten_shop(ann).text_at("code") == "endless_include"

    holes = List.filled_by(40, i => "-ip6:2001:{i + 1}::1").join(" ")
    load("mailer.example", "{holes} all")
    expect write_out_shop(ann).text_at("code") == "too_long"
    expect ann.get("/shortenings").int_at("items.size") == 0
  })
}

test "a loop of redirects is blamed on the list's own target" {
  with_server(() => {
    load("l1.example", "redirect=l2.example")
    load("l2.example", "redirect=l1.example")
    refused = admin().post("/domains/l1.example/shortenings", `{}`)
    expect refused.status() == 409 and refused.text_at("code") == "endless_include"
    expect refused.text_at("domain") == "l2.example"
  })
}

test "a kept term whose host is deleted shows as missing, and the list isn't shortened again" {
  with_server(() => {
    load_real_records()
    _ = shorten_shop(admin())
    _ = admin().delete("/hosts/mail.shop.example")
    expect admin().get("/shortenings/1").json_at("missing_hosts") == `["mail.shop.example"]`
    expect changes(1) == ("[]", "[]")

    refused = shorten_shop(admin())
    expect refused.status() == 409 and refused.text_at("code") == "missing_host"
    expect refused.text_at("host") == "mail.shop.example"
  })
}

// ## Owners

test "staff see every shortened list, and a customer only their own" {
  with_server(() => {
    load_long_shop()
    (ann, bo) = (add_customer("ann"), add_customer("bo"))
    path = "/shortenings/{shorten_shop(ann).int_at("id")}"
    expect admin().get("/shortenings").int_at("items.size") == 1
      and admin().get(path).status() == 200
    expect bo.get("/shortenings").int_at("items.size") == 0 and bo.get(path).status() == 404
    expect bo.delete(path).status() == 404 and ann.delete(path).status() == 204
    expect ann.get(path).status() == 404
  })
}

test "staff can't delete a customer's shortened list, and their refresh of it is their own" {
  with_server(() => {
    load("own.example", "ip4:192.0.2.0 ip4:192.0.2.1 -all")
    ann = add_customer("ann")
    id = ann.post("/domains/own.example/shortenings", `{}`).int_at("id")
    expect admin().delete("/shortenings/{id}").status() == 404

    fresh = admin().post("/shortenings/{id}/refresh", "")
    expect fresh.status() == 201 and fresh.text_at("record") == "v=spf1 ip4:192.0.2.0/31 -all"
    expect ann.get("/shortenings/{fresh.int_at("id")}").status() == 404
    page = ann.get("/shortenings")
    expect page.int_at("items.size") == 1 and page.int_at("items.0.id") == id
  })
}

test "two requests at once can't both take an account's last place" {
  nearly_full: Sql = """
    insert into shortening (account_id, domain, original, record, max_lookups, written_out, copied, copied_revisions)
    select 1, 'old.example', 'v=spf1', 'v=spf1', 10, array[]::text[], array['old.example'], array[1]
    from generate_series(1, 999)
    """
  with_server_and_rows(nearly_full, () => {
    load("shop.example", "-all")
    expect at_once(_ => shorten_shop(admin())).map(reply => reply.status()).sorted() == [201, 409]
    expect shorten_shop(add_customer("ann")).status() == 201
  })
}

test "a repeated shortening gets its first reply until that list is deleted" {
  with_server(() => {
    load_long_shop()
    ann = add_customer("ann")
    keyed = ann.with_header("idempotency-key", "k")
    expect shorten_shop(keyed).body == shorten_shop(keyed).body
    expect ann.delete("/shortenings/1").status() == 204

    repeated = shorten_shop(keyed)
    expect repeated.status() == 409 and repeated.text_at("code") == "already_done"
  })
}
