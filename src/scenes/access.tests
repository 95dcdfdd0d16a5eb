// Who may sign in and use each route, and what one customer can learn of another.
import keys { KeyChecks }
import server/access_test { Customer }
import server/scenarios { TestClient, anonymous }
import server/test_db
import server/two_worlds
import ../main { fake_keys, with_server }
import ./api {
  add_customer, add_staff, admin, host_body, load, load_host, preview, shorten_shop, with_token,
}
import ./shops { load_long_shop }

with scenarios
with Keys, KeyChecks = fake_keys()

// ## Tokens

test "only staff hand out tokens, and a new token ends the last one" {
  with_server(() => {
    ann = add_customer("ann")
    expect ann.get("/domains").status() == 200 and anonymous().get("/domains").status() == 401
    expect ann.post("/accounts/2/token", "").status() == 403
    expect admin().post("/accounts/2/token", "").status() == 201
    expect ann.get("/domains").status() == 401
  })
}

test "nobody can issue a token for the admin's account" {
  with_server(() => {
    sam = add_staff("sam")
    for staff in [admin(), sam] { expect staff.post("/accounts/1/token", "").status() == 409 }
    expect add_customer("ann").post("/accounts/1/token", "").status() == 403
    expect admin().get("/domains").status() == 200
    expect sam.post("/accounts/3/token", "").status() == 201
    expect sam.post("/accounts/4/token", "").status() == 404
  })
}

test "once ADMIN_TOKEN changes, no earlier token acts as the admin" {
  id = each("0", "1", "01", "+1", "2", "3")
  is_by_admin = each(true, false)
  with_server(() => {
    load("shop.example", "-all")
    sam = add_staff("sam")
    var holders: List<TestClient> = [admin(), sam, add_customer("ann")]
    reply = (if is_by_admin { admin() } else { sam }).post("/accounts/{id}/token", "")
    if reply.status() == 201 { holders.push(with_token("holder", reply.text_at("token"))) }

    // Only its owner can delete a shortened list.
    path = "/shortenings/{shorten_shop(admin()).int_at("id")}"
    Keys.put("ADMIN_TOKEN", "the admin's next token")
    scenarios.start([])
    for holder in holders { _ = holder.delete(path) }
    expect with_token("admin", "the admin's next token").delete(path).status() == 204
  })
}

// ## Customers

fn set_up_customer(name: Str) -> Customer {
  customer = add_customer(name)
  load("shop.example", "-all")
  _ = preview("shop.example", "all")
  _ = customer.get("/domains/shop.example/check?ip=192.0.2.1")
  load("mailer.example", "-all")
  _ = customer.get("/domains?after={customer.get("/domains?limit=1").text_at("next")}")
  _ = admin().delete("/domains/mailer.example")
  load("mailer.example", "-all")
  for host in ["shop.example", "mail.example", "old.example"] { load_host(host, ["192.0.2.1"]) }
  _ = admin().delete("/hosts/old.example")
  full_host = host_body(["192.0.2.1", "192.0.2.2"], ["mail.example", "shop.example"])
  _ = admin().put("/hosts/shop.example", full_host)
  _ = admin().post("/hosts/shop.example/preview", full_host)
  _ = customer.get("/hosts?after={customer.get("/hosts?limit=1").text_at("next")}")
  for _ in 0..2 { _ = shorten_shop(customer) }
  _ = customer.get("/shortenings?after={customer.get("/shortenings?limit=1").text_at("next")}")
  Customer {
    people: [customer],
    staff: [admin()],
    staff_only: [
      "/accounts/*",
      "PUT DELETE /domains/:domain",
      "/domains/:domain/preview",
      "PUT DELETE /hosts/:name",
      "/hosts/:name/preview",
    ],
    never_changes: [
      ([customer], "select * from policy"),
      ([customer], "select * from host"),
      ([customer], "select id, role, token_hash::text from account"),
    ],
  }
}

// This finds each route by itself, and fails if one customer can see or change another's data.
test "each route keeps customers apart" {
  set_time_limit(5m)
  access_test.run(
    with_server,
    set_up_customer,
    [
      :shared("GET /domains"),
      :shared("GET /domains/:domain"),
      :shared("GET /domains/:domain/check"),
      :shared("GET /hosts"),
      :shared("GET /hosts/:name"),
      :shared_input("POST /domains/:domain/shortenings", "domain"),
    ],
    read_rows: test_db.rows,
  )
}

test "another customer can't tell which list was shortened, or how" {
  set_time_limit(5m)
  two_worlds.run(with_server, worlds => {
    load_long_shop()
    (ann, bo) = (add_customer("ann"), add_customer("bo"))
    _ = shorten_shop(bo)
    _ = worlds.secretly_either(
      owner: ann,
      outsiders: [bo, anonymous()],
      () => shorten_shop(ann),
      () => ann.post("/domains/mailer.example/shortenings", `{"max_lookups":0}`),
    )
    load("shop.example", "-all")  // Hers is now stale in just one world.
    worlds.also_get(["/shortenings?limit=1", "/shortenings?is_stale=true"])
  })
}

// Ids come from one counter, so the routes that give out a new one show how many there have been.
test "only a new id of their own tells another customer that a list was shortened" {
  set_time_limit(5m)
  two_worlds.run(
    with_server,
    worlds => {
      load_long_shop()
      (ann, bo) = (add_customer("ann"), add_customer("bo"))
      _ = worlds.secretly(owner: ann, outsiders: [bo, anonymous()], () => shorten_shop(ann))
      worlds.also_get(["/shortenings?limit=1", "/shortenings?is_stale=false"])
    },
    except: ["POST /domains/:domain/shortenings"],
  )
}
