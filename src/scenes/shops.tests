// Lists and hosts that several scenes start from.
import server/scenarios { TestClient }
import ./api { includes, load, load_host, publish, write_out_shop }

// shop.example uses a, mx and include, and brand.example redirects to it.
pub fn load_real_records() {
  load_host("shop.example", ["192.0.2.10", "2001:db8::10"], ["mail.shop.example"])
  load_host("mail.shop.example", ["192.0.2.25"])
  load_host("sup.example", ["198.51.100.7"])
  load("sup.example", "a/24 -all")
  load("shop.example", "a mx include:sup.example ~all")
  load("brand.example", "redirect=shop.example ip4:203.0.113.1")
}

// The hosts that those records lead to, as JSON.
pub const all_three_hosts: Str = `["mail.shop.example","shop.example","sup.example"]`

// shop.example needs eleven lookups, and mailer.example has eight of them.
pub fn load_long_shop() {
  load("pool.example", "-ip4:192.0.2.0/25 ip4:192.0.2.0/24 -all")
  load("mailer.example", "{includes("pool.example", 7)} ~all")
  load("office.example", "ip4:198.51.100.1")
  load("shop.example", "include:mailer.example {includes("office.example", 3)} -all")
}

// The supplier moves once the customer's list is published. Returns that list's path.
pub fn publish_and_move(customer: TestClient) -> Text {
  load("sup.example", "ip4:192.0.2.1 -all")
  load("shop.example", "include:sup.example -all")
  made = write_out_shop(customer)
  publish(made)
  load("sup.example", "ip4:192.0.2.2 -all")
  "/shortenings/{made.int_at("id")}"
}
