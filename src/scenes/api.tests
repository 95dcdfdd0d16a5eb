// The clients and calls that the scenes share.
import json
import tasks
import server/scenarios { Reply, TestClient, as_user }
import ../main { admin_token }

// ## Clients

pub fn with_token(name: Str, token: Str) -> TestClient {
  as_user(name).with_header("authorization", "Bearer {token}")
}

pub fn admin() -> TestClient { with_token("admin", admin_token) }

pub fn add_customer(name: Str) -> TestClient { add_account(name, "customer") }

pub fn add_staff(name: Str) -> TestClient { add_account(name, "staff") }

pub fn add_account(name: Str, role: Str) -> TestClient {
  body = json.object().text("name", name).text("role", role).finish()
  id = admin().post("/accounts", body).int_at("id")
  with_token(name, admin().post("/accounts/{id}/token", "").text_at("token"))
}

// Makes two calls together. The test is run again with their steps in other orders.
pub fn at_once(call: concurrent fn(Int) -> Reply) -> List<Reply> {
  // These open several database connections. Without them, the two calls never overlap.
  _ = tasks.map_index(8, _ => admin().get("/domains"))
  simulate(only: [], () => tasks.map_index(2, i => call(i)))
}

// ## Lists

pub fn terms_of(record: Str) -> Str { record.trim_prefix("v=spf1 ") }

pub fn record_body(terms: Str) -> Text { json.object().put("record", "v=spf1 {terms}").finish() }

pub fn put_list(domain: Str, terms: Str) -> Reply {
  admin().put("/domains/{domain}", record_body(terms))
}

pub fn load(domain: Str, terms: Str) { expect put_list(domain, terms).status() == 200 }

pub fn preview(domain: Str, terms: Str) -> Reply {
  admin().post("/domains/{domain}/preview", record_body(terms))
}

// A preview and a load of the same record, in that order.
pub fn preview_and_put(domain: Str, record: Str) -> List<Reply> {
  body = json.object().put("record", record).finish()
  [admin().post("/domains/{domain}/preview", body), admin().put("/domains/{domain}", body)]
}

pub fn includes(domain: Str, count: Int) -> Text { "include:{domain} ".repeat(count) }

pub fn check(domain: Str, ip: Str) -> Reply { admin().get("/domains/{domain}/check?ip={ip}") }

// As JSON, since it may be null.
pub fn original_of(domain: Str) -> Text { admin().get("/domains/{domain}").json_at("original") }

// ## Hosts

pub fn host_body(addresses: [Str], mx: [Str] = []) -> Text {
  json.object().put("addresses", addresses).put("mx", mx).finish()
}

pub fn put_host(name: Str, addresses: [Str], mx: [Str] = []) -> Reply {
  admin().put("/hosts/{name}", host_body(addresses, mx))
}

pub fn load_host(name: Str, addresses: [Str], mx: [Str] = []) {
  expect put_host(name, addresses, mx).status() == 200
}

// ## Shortened lists

pub fn shorten_shop(client: TestClient, body: Str = `{}`) -> Reply {
  client.post("/domains/shop.example/shortenings", body)
}

pub fn write_out_shop(client: TestClient) -> Reply { shorten_shop(client, `{"max_lookups":0}`) }

pub fn publish(made: Reply) {
  load(made.text_at("domain"), terms_of(made.text_at("record")))
}

// The copied lists that have changed, as JSON.
pub fn changed(id: Int) -> Text { changes(id).0 }

// The copied lists that have changed, and the copied hosts.
pub fn changes(id: Int) -> (Text, Text) {
  reply = admin().get("/shortenings/{id}")
  is_stale = reply.int_at("changed.size") > 0 or reply.int_at("changed_hosts.size") > 0
  expect reply.json_at("is_stale") == "{is_stale}"
  for wanted in [true, false] {
    listed = admin().get("/shortenings?is_stale={wanted}").contains("\"id\":{id},")
    expect listed == (wanted == is_stale)
  }

  (reply.json_at("changed"), reply.json_at("changed_hosts"))
}

// ## Reading replies

pub fn verdict(checked: Reply) -> Text { checked.text_at("verdict") }

pub fn outcome(checked: Reply) -> (Text, Int) { (verdict(checked), checked.int_at("lookups")) }

pub fn pushed_over(reply: Reply) -> List<Text> {
  List.filled_by(reply.int_at("pushed_over.size"), i => reply.text_at("pushed_over.{i}.domain"))
}

pub fn broken(reply: Reply) -> List<Text> { json.decode<List<Text>>(reply.json_at("broken")) }
