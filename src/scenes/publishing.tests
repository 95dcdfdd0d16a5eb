// Publishing a shortened list, and the original that later ones start from.
import json
import keys { KeyChecks }
import server/scenarios { TestClient }
import ../main { fake_keys, with_server }
import ./api {
  add_customer, admin, at_once, changed, load, original_of, outcome, preview, publish, shorten_shop,
  terms_of, write_out_shop,
}
import ./shops { load_long_shop, publish_and_move }

with scenarios
with Keys, KeyChecks = fake_keys()

const with_news: Str = "v=spf1 ip4:192.0.2.0/24 include:news.example -all"

const without_news: Str = "v=spf1 ip4:192.0.2.0/24 -all"

// The shop's list without its supplier happens to equal the customer's shortened one.
fn shorten_news_away(customer: TestClient) {
  load("news.example", "ip4:192.0.2.64/26 -all")
  load("shop.example", terms_of(with_news))
  expect write_out_shop(customer).text_at("record") == without_news
}

// Loads the list without the supplier, and returns the original that the shop then has.
fn load_without_news(publish: Bool?) -> Text? {
  var fields = json.object().put("record", without_news)
  if publish is some(given) { fields = fields.put("publish", given) }
  body = fields.finish()

  previewed = admin().post("/domains/shop.example/preview", body)
  reply = admin().put("/domains/shop.example", body)
  expect reply.status() == 200 and reply.body == previewed.body
  expect reply.json_at("original") == original_of("shop.example")
  json.decode<Text?>(reply.json_at("original"))
}

// ## Originals

test "an original outlasts its shortened list and a reload, but not an edit" {
  with_server(() => {
    ann = add_customer("ann")
    expect ann.delete(publish_and_move(ann)).status() == 204
    load("shop.example", "ip4:192.0.2.1 -all")
    expect original_of("shop.example") == `"v=spf1 include:sup.example -all"`
    checked = ann.get("/domains/shop.example/check?ip=192.0.2.1")
    expect outcome(checked) == ("pass", 0)

    load("shop.example", "ip4:192.0.2.1 ip4:198.51.100.7 -all")
    expect original_of("shop.example") == "null"
    made = write_out_shop(ann)
    expect made.text_at("record") == "v=spf1 ip4:192.0.2.1 ip4:198.51.100.7 -all"
    expect made.json_at("copied") == `["shop.example"]`
  })
}

test "of several shortened lists with the published record, the latest gives the original" {
  with_server(() => {
    for supplier in ["sup.example", "twin.example"] {
      load(supplier, "ip4:192.0.2.1 -all")
      load("shop.example", "include:{supplier} -all")
      expect write_out_shop(admin()).status() == 201
    }

    expect original_of("shop.example") == "null"
    load("shop.example", "ip4:192.0.2.1 -all")
    expect original_of("shop.example") == `"v=spf1 include:twin.example -all"`
    expect admin().post("/shortenings/1/refresh", "").text_at("original")
      == "v=spf1 include:twin.example -all"

    _ = admin().delete("/domains/shop.example")
    load("shop.example", "-all")
    expect original_of("shop.example") == "null"
  })
}

test "a list isn't published by another domain's shortened list, or one that changed nothing" {
  with_server(() => {
    _ = publish_and_move(admin())
    load("copy.example", "ip4:192.0.2.1 -all")
    expect original_of("copy.example") == "null"

    unchanged = admin().post("/domains/copy.example/shortenings", `{}`)
    load("copy.example", "-all")
    publish(unchanged)
    expect original_of("copy.example") == "null"
  })
}

test "a retried publication gets its first reply, even once the lists are gone" {
  with_server(() => {
    shorten_news_away(admin())
    staff = admin().with_header("idempotency-key", "k")
    body = json.object().put("record", without_news).finish()
    first = staff.put("/domains/shop.example", body)
    expect first.text_at("original") == with_news
    for path in ["/shortenings/1", "/domains/shop.example"] { _ = admin().delete(path) }
    expect staff.put("/domains/shop.example", body).body == first.body
  })
}

// ## Shortening a published list

test "anyone who shortens a published list follows its suppliers" {
  with_server(() => {
    path = publish_and_move(add_customer("ann"))
    bo = add_customer("bo")
    made = write_out_shop(bo)
    expect made.text_at("record") == "v=spf1 ip4:192.0.2.2 -all"
    expect made.text_at("original") == "v=spf1 include:sup.example -all"
    expect made.json_at("written_out") == `["include:sup.example"]`
    expect made.json_at("copied") == `["shop.example","sup.example"]`
    expect changed(made.int_at("id")) == "[]"
    expect bo.get("/domains/shop.example").text_at("original") == made.text_at("original")
    expect bo.get(path).status() == 404 and bo.delete(path).status() == 404

    load("sup.example", "ip4:192.0.2.3 -all")
    expect changed(made.int_at("id")) == `["sup.example"]`
  })
}

test "a refresh starts from the original, even once the shortened list has replaced it" {
  with_server(() => {
    load_long_shop()
    ann = add_customer("ann")
    made = write_out_shop(ann)
    id = made.int_at("id")
    publish(made)
    load("pool.example", "ip4:203.0.113.1")

    fresh = ann.post("/shortenings/{id}/refresh", "")
    expect fresh.text_at("record") == "v=spf1 ip4:203.0.113.1 ip4:198.51.100.1 -all"
    expect fresh.text_at("original") == made.text_at("original")
    expect changed(fresh.int_at("id")) == "[]" and changed(id) == `["pool.example"]`
    expect add_customer("bo").post("/shortenings/{id}/refresh", "").status() == 404

    load("shop.example", "include:office.example ~all")
    expect ann.post("/shortenings/{id}/refresh", "").text_at("record")
      == "v=spf1 ip4:198.51.100.1 ~all"
    _ = admin().delete("/domains/shop.example")
    expect ann.post("/shortenings/{id}/refresh", "").status() == 404
  })
}

test "a refresh still follows the suppliers once a later shortened list is published" {
  with_server(() => {
    load_long_shop()
    ann = add_customer("ann")
    refresh = "/shortenings/{write_out_shop(ann).int_at("id")}/refresh"
    load("pool.example", "ip4:203.0.113.1")
    publish(ann.post(refresh, ""))
    load("pool.example", "ip4:203.0.113.2")
    expect ann.post(refresh, "").text_at("record") == "v=spf1 ip4:203.0.113.2 ip4:198.51.100.1 -all"
  })
}

test "a refresh starts from the domain's original, even if another customer's list was published" {
  with_server(() => {
    load_long_shop()
    (ann, bo) = (add_customer("ann"), add_customer("bo"))
    id = shorten_shop(bo).int_at("id")
    made = write_out_shop(ann)
    publish(made)
    expect bo.post("/shortenings/{id}/refresh", "").text_at("original") == made.text_at("original")
  })
}

test "a customer's refresh follows the suppliers once staff have published their own" {
  is_deleted = each(false, true)
  with_server(() => {
    ann = add_customer("ann")
    path = publish_and_move(ann)
    theirs = admin().post("{path}/refresh", "")
    publish(theirs)
    load("sup.example", "ip4:192.0.2.3 -all")
    if is_deleted {
      expect admin().delete("/shortenings/{theirs.int_at("id")}").status() == 204
    }

    expect ann.post("{path}/refresh", "").text_at("record") == "v=spf1 ip4:192.0.2.3 -all"
  })
}

// ## Loads that aren't publications

test "a supplier that's removed with publish false doesn't come back" {
  with_server(() => {
    ann = add_customer("ann")
    shorten_news_away(ann)
    expect load_without_news(false) is none and changed(1) == `["shop.example"]`
    expect load_without_news(none) is none

    load("news.example", "ip4:203.0.113.0/24 -all")
    expect ann.post("/shortenings/1/refresh", "").text_at("record") == without_news
    expect shorten_shop(ann).text_at("record") == without_news
  })
}

test "loading the same record with publish false drops its original, as one change" {
  publish: Bool? = each(none, true)
  with_server(() => {
    ann = add_customer("ann")
    shorten_news_away(ann)
    expect load_without_news(publish) == with_news and changed(1) == "[]"
    expect shorten_shop(ann).text_at("record") == with_news

    expect load_without_news(false) is none
    expect changed(1) == `["shop.example"]` and changed(2) == `["shop.example"]`
    expect shorten_shop(ann).text_at("record") == without_news and changed(3) == "[]"
    expect load_without_news(false) is none and changed(3) == "[]"
  })
}

test "a preview shows the original and saves nothing, and publish has to be true or false" {
  with_server(() => {
    shorten_news_away(add_customer("ann"))
    expect preview("shop.example", "ip4:192.0.2.0/24 -all").text_at("original") == with_news
    for value in [`"no"`, "0", "null"] {
      body = "\{\"record\":\"{without_news}\",\"publish\":{value}}"
      expect admin().post("/domains/shop.example/preview", body).status() == 400
      expect admin().put("/domains/shop.example", body).status() == 400
    }

    expect original_of("shop.example") == "null" and changed(1) == "[]"
  })
}

test "a shortening that races with dropping the original is stale if it started from that" {
  with_server(() => {
    shorten_news_away(admin())
    expect load_without_news(true) == with_news
    body = json.object().put("record", without_news).put("publish", false).finish()
    _ = at_once(i => {
      if i == 0 { write_out_shop(admin()) } else { admin().put("/domains/shop.example", body) }
    })

    made = admin().get("/shortenings/2")
    expect made.json_at("is_stale") == "{made.text_at("original") == with_news}"
  })
}
