import ./samples { zone_of }
import ./sent

fn written(term: Str, lists: [(Str, Str)]) -> Text {
  var effort = work.untimed()
  part = part_for(zone_of(lists), "a.test", sent.read_record("v=spf1 {term}")[0], edit effort)
  part.written.map(entry => entry.term()).join(" ")
}

test "nested lists are joined into the fewest blocks, under the include's own qualifier" {
  lists = [
    ("b.test", "ip6:2001:db8::/32 ip4:10.0.1.0/24 include:c.test ~all"),
    ("c.test", "ip4:10.0.0.0/24 ip4:10.0.0.7 -all"),
  ]
  expect written("~include:b.test", lists) == "~ip4:10.0.0.0/23 ~ip6:2001:db8::/32"
}

test "what a list refuses is left out, and not refused" {
  expect written("include:b.test", [("b.test", "-ip4:10.0.0.5 ip4:10.0.0.0/29 -all")])
    == "ip4:10.0.0.0/30 ip4:10.0.0.4 ip4:10.0.0.6/31"
}

test "a list may pass everyone, or nobody" {
  expect written("include:b.test", [("b.test", "all")]) == "ip4:0.0.0.0/0 ip6:::/0"
  expect written("include:b.test", [("b.test", "-all")]) == ""
}

test "an include that can end in an error isn't written out" {
  expect written("include:b.test", [
    ("b.test", "ip4:10.0.0.1 include:c.test"),
  ]) fails Unwritable.missing(:list("c.test"))
  expect written("include:b.test", [
    ("b.test", "ip4:10.0.0.1 include:b.test"),
  ]) fails Unwritable.endless("b.test")
}

test "a redirect is written out with each verdict, and then its target's all" {
  lists = [
    ("b.test", "-ip4:10.0.0.1 ip4:10.0.0.0/30 redirect=c.test"),
    ("c.test", "?ip6:2001:db8::1 ~ip4:10.0.0.9 ~all"),
    ("d.test", "-ip4:10.0.0.1"),
  ]
  expect written("redirect=b.test", lists)
    == "ip4:10.0.0.0 -ip4:10.0.0.1 ip4:10.0.0.2/31 ?ip6:2001:db8::1 ~all"
  expect written("redirect=d.test", lists) == "-ip4:10.0.0.1"
}

test "a redirect that can end in an error isn't written out" {
  expect written("redirect=b.test", []) fails Unwritable.missing(:list("b.test"))
  expect written("redirect=b.test", [("b.test", "redirect=b.test")]) fails Unwritable.endless(
    "b.test"
  )
}
