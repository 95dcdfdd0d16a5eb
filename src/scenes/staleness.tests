// When a shortened list goes stale, and when it doesn't.
import json
import keys { KeyChecks }
import server/scenarios
import ../main { fake_keys, with_server }
import ./api {
  add_customer, admin, at_once, changed, changes, load, load_host, publish, put_host, put_list,
  shorten_shop, terms_of, write_out_shop,
}
import ./shops { all_three_hosts, load_long_shop, load_real_records }

with scenarios
with Keys, KeyChecks = fake_keys()

// ## Copied lists

test "a shortened list goes stale when a list that it copied is edited or deleted" {
  domain = each("shop.example", "mailer.example", "pool.example")
  is_deleted = each(false, true)
  with_server(() => {
    load_long_shop()
    made = shorten_shop(add_customer("ann"))
    expect made.json_at("copied") == `["mailer.example","pool.example","shop.example"]`
    id = made.int_at("id")
    expect changed(id) == "[]"

    earlier = terms_of(admin().get("/domains/{domain}").text_at("record"))
    if is_deleted { _ = admin().delete("/domains/{domain}") } else { load(domain, "?all") }
    expect changed(id) == json.encode([domain])

    // Putting the list back is another change.
    load(domain, earlier)
    expect changed(id) == json.encode([domain])
  })
}

test "it stays fresh through a reload, an edit to a kept include, and its own publication" {
  with_server(() => {
    load_long_shop()
    made = shorten_shop(admin())
    id = made.int_at("id")
    load_long_shop()
    load("office.example", "ip4:198.51.100.2")
    publish(made)
    expect changed(id) == "[]"

    load("pool.example", "-all")
    expect changed(id) == `["pool.example"]`
  })
}

test "publishing a stale list doesn't hide the edit that it overwrites" {
  is_deleted = each(false, true)
  with_server(() => {
    load_long_shop()
    made = shorten_shop(admin())
    id = made.int_at("id")
    if is_deleted {
      _ = admin().delete("/domains/shop.example")
    } else {
      load("shop.example", "ip4:203.0.113.1 include:mailer.example -all")
    }

    publish(made)
    expect changed(id) == `["shop.example"]`

    // The domain's list no longer names its suppliers, so a refresh still needs the original.
    fresh = admin().post("/shortenings/{id}/refresh", "")
    expect fresh.text_at("original") == made.text_at("original")
    expect changed(fresh.int_at("id")) == "[]"
  })
}

test "a supplier's list has changed even if it's now the same as the shortened one" {
  with_server(() => {
    load_long_shop()
    made = shorten_shop(admin())
    load("pool.example", terms_of(made.text_at("record")))
    expect changed(made.int_at("id")) == `["pool.example"]`
  })
}

// ## Copied hosts

test "a shortened list goes stale when a host that it copied moves, and a refresh follows it" {
  with_server(() => {
    load_real_records()
    made = write_out_shop(admin())
    expect made.text_at("record")
      == "v=spf1 ip4:192.0.2.10 ip6:2001:db8::10 ip4:192.0.2.25 ip4:198.51.100.0/24 ~all"
    expect made.json_at("written_out") == `["a","mx","include:sup.example"]`
    expect made.json_at("copied") == `["shop.example","sup.example"]`
    expect made.json_at("copied_hosts") == all_three_hosts

    kept = shorten_shop(admin())
    expect kept.text_at("record") == "v=spf1 a mx include:sup.example ~all"
    expect kept.json_at("copied_hosts") == "[]"

    load_host("shop.example", ["2001:db8::10", "192.0.2.10"], ["mail.shop.example"])
    expect changes(1) == ("[]", "[]") and changes(2) == ("[]", "[]")
    load_host("mail.shop.example", ["192.0.2.26"])
    expect changes(1) == ("[]", `["mail.shop.example"]`) and changes(2) == ("[]", "[]")

    publish(made)
    expect admin().post("/shortenings/1/refresh", "").text_at("record")
      == made.text_at("record").replace("192.0.2.25", "192.0.2.26")
  })
}

test "it stays stale once a copied host is put back, and no other host makes it so" {
  is_deleted = each(false, true)
  with_server(() => {
    load_real_records()
    load("shop.example", "a -all")
    expect write_out_shop(admin()).json_at("copied_hosts") == `["shop.example"]`
    load_host("mail.shop.example", [])
    expect changes(1) == ("[]", "[]")

    if is_deleted {
      _ = admin().delete("/hosts/shop.example")
    } else {
      load_host("shop.example", [])
    }

    expect changes(1) == ("[]", `["shop.example"]`)
    load_host("shop.example", ["192.0.2.10", "2001:db8::10"], ["mail.shop.example"])
    expect changes(1) == ("[]", `["shop.example"]`)
  })
}

// ## Changes while it is being made

test "a list that's edited while it's being copied is never shown as fresh" {
  with_server(() => {
    load_long_shop()
    _ = at_once(i => {
      if i == 0 { shorten_shop(admin()) } else { put_list("pool.example", "ip4:203.0.113.1") }
    })

    made = admin().get("/shortenings/1")
    has_edit = made.text_at("record").contains("203.0.113.1")
    expect made.json_at("is_stale") == "{not has_edit}"
  })
}

test "a host that's edited while it's being copied is never shown as fresh" {
  with_server(() => {
    load_real_records()
    _ = at_once(i => {
      if i == 0 { write_out_shop(admin()) } else { put_host("mail.shop.example", ["203.0.113.1"]) }
    })

    made = admin().get("/shortenings/1")
    has_edit = made.text_at("record").contains("203.0.113.1")
    expect made.json_at("is_stale") == "{not has_edit}"
  })
}
