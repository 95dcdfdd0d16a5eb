import ./sent

// What the first term could be merged into.
fn around_first(terms: Str) -> Text {
  nodes = nodes_of(sent.read_record("v=spf1 {terms}"))
  ancestors(nodes, 0).map(at => nodes[at].entry.term()).join(" ")
}

test "a block leads to the wholes that it's half of, and to the blocks that it's inside" {
  expect around_first("ip4:10.0.0.2 ip4:10.0.0.0/24 a ip4:10.0.0.0/31 ip4:10.0.1.0/24 ip4:10.0.0.3")
    == "ip4:10.0.0.2/31 ip4:10.0.0.0/30 ip4:10.0.0.0/24 ip4:10.0.0.0/23"
}

test "a whole that's also an entry is one node" {
  expect around_first("ip4:10.0.0.3 ip4:10.0.0.2 ip4:10.0.0.2/31 ip4:10.0.0.0/31")
    == "ip4:10.0.0.2/31 ip4:10.0.0.0/30"
}

test "neighbors that aren't halves, other qualifiers, the other family and all are left apart" {
  expect around_first("ip4:10.0.0.1 ip4:10.0.0.2") == ""
  expect around_first("ip4:10.0.0.0 ip4:10.0.0.2/31") == ""
  expect around_first("ip4:10.0.0.0 ~ip4:10.0.0.1 -ip4:10.0.0.0/8") == ""
  expect around_first("ip4:0.0.0.0/0 ip6:::/0 all") == ""
  expect around_first("ip6:::ffff:10.0.0.0 ip4:10.0.0.1 ip4:10.0.0.0/8") == ""
}
