import ./model { World }
import ./samples { ip, zone_of }

fn peak_of(lists: [(Str, Str)]) -> Peak {
  zone = zone_of(lists)
  var effort = work.untimed()
  peak(zone, "a.test", zone.lists["a.test"], 1_000, edit effort)
}

test "each repeat of an include costs all of its lookups again" {
  lists = [
    ("a.test", "include:b.test include:b.test include:c.test -all"),
    ("b.test", "include:c.test include:c.test"),
    ("c.test", "ip4:10.0.0.0/8 -all"),
  ]
  expect peak_of(lists).lookups == 7
}

test "an include that no address reaches costs nothing" {
  terms = each("-all", "ip4:0.0.0.0/1 -ip4:128.0.0.0/1 ip6:::/0")
  expect peak_of([("a.test", "{terms} include:a.test"[..])]).lookups == 0
}

test "the costliest address may be a single one" {
  lists = [("a.test", "include:b.test include:b.test"), ("b.test", "-ip6:2001:db8::1 all")]
  expect peak_of(lists) == Peak { lookups: 2, address: ip("2001:db8::1") }
}

test "the senders on either side of the IPv4-mapped addresses are counted" {
  sender = each("::fffe:ffff:ffff", "::1:0:0:0")
  terms = "-ip6:::ffff:0:0/96 -ip6:{sender} all"
  lists = [("a.test", "include:b.test include:b.test"), ("b.test", terms[..])]
  expect peak_of(lists) == Peak { lookups: 2, address: ip(sender) }
}

test "counting stops on a loop" {
  expect peak_of([("a.test", "include:a.test")]).lookups == 1_001
}

test "a survey stops when its effort is spent" {
  zone = zone_of([("a.test", "include:a.test")])
  var effort = work.untimed(100)
  expect peak(zone, "a.test", zone.lists["a.test"], 1_000, edit effort) fails work.TooMuchWork {}
}

test "the count agrees with trying every sender on the model" (world: World) {
  zone = world.zone()
  var effort = work.untimed()
  expect peak(zone, "d0.test", zone.lists["d0.test"], 50, edit effort).lookups
    == world.most_lookups(0, 50)
}

test "a missing list is found if a sender can skip enough lookups to reach it" {
  (terms, is_found) = each(("ip4:10.0.0.1", false), ("-ip4:10.0.0.1", true))
  zone = zone_of([
    ("a.test", "include:b.test include:gone.test"),
    ("b.test", "{terms} {"include:c.test ".repeat(9)}"[..]),
    ("c.test", "-all"),
  ])
  var effort = work.untimed()
  expect finds_missing(zone, "a.test", zone.lists["a.test"], edit effort) == is_found
}

test "a missing list that's past the limit for everyone is ruled out without trying each address" {
  hosts = List.filled_by(200, i => "ip4:10.0.{i}.1").join(" ")
  zone = zone_of([
    ("a.test", "{"include:b.test ".repeat(5)} include:gone.test"[..]),
    ("b.test", "{hosts} include:c.test ~all"[..]),
    ("c.test", "-all"),
  ])
  var effort = work.untimed(2_000)
  expect not finds_missing(zone, "a.test", zone.lists["a.test"], edit effort)
}
