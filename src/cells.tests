import ./sent

fn block_of(entry: Entry) -> Block {
  :block(block) = entry.target else panic("not a block")
  block
}

// The first address that keeps `term` from following the `earlier` terms.
fn obstacle_to(term: Str, earlier: Str, later: Str, hint: Size? = none) -> Text {
  entries = sent.read_record("v=spf1 {earlier} {later}")
  at = earlier.words().count()
  var cells = Cells.of(entries)
  for entry in entries[..at] { cells.settle(block_of(entry)) }

  moved = sent.read_record("v=spf1 {term}")[0]
  stop = entries.find_where(entry => entry.target is not :block(_)) else entries.size
  cell = cells.obstacle(entries, moved.qualifier, block_of(moved), Place { at, stop }, hint)
    else return "none"
  "{cells.starts[cell]}"
}

test "a block can't move ahead of one that gives some of its addresses another verdict" {
  later = "ip4:10.0.0.0/25 -ip4:10.0.0.200 ip4:10.0.0.128/25"
  expect obstacle_to("ip4:10.0.0.0/24", "", later) == "10.0.0.200"
  expect obstacle_to("ip4:10.0.0.0/24", "", later, hint: 4) == "10.0.0.200"
  expect obstacle_to("ip4:10.0.0.0/24", "", later.replace("10.0.0.200", "10.0.1.0")) == "none"
}

test "a block can't move ahead of a lookup that some of its addresses reach" {
  expect obstacle_to("ip6:::/0", "", "ip6:::/1 mx ip6:8000::/1") == "8000::"
  expect obstacle_to("ip6:::/0", "", "ip6:::/1 ip6:8000::/1 mx") == "none"
}

test "addresses that an earlier block decides are never in the way" {
  expect obstacle_to("ip4:10.0.0.0/31", "?ip4:10.0.0.1", "ip4:10.0.0.0 a -ip4:10.0.0.0/8") == "none"
}
