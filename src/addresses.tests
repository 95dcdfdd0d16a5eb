import ./samples { ip }

test "the last IPv4 address is next to the first IPv6 one" {
  expect next(ip("255.255.255.255")) == ip("::") and previous(ip("::")) == ip("255.255.255.255")
  expect next(ip("::ffff:ffff:ffff:ffff")) == ip("0:0:0:1::")
}

test "a block has just its network's addresses" (base: Addr, bits: u8, other: Addr) {
  network = Net.new(base, bits) else return
  block = Block.of(network)
  var probes: List<Addr> = [base, other, block.first, block.last]
  if block.first != lowest { probes.push(previous(block.first)) }
  if block.last != highest { probes.push(next(block.last)) }
  for probe in probes {
    expect block.contains(probe) == network.contains_exact(probe)
  }

  expect not block.is_all() and Block.all().contains(other)
}

test "blocks follow on from each other, and no two could be one" (a: Addr, b: Addr) {
  (first, last) = if is_before(b, a) { (b, a) } else { (a, b) }
  blocks = blocks_between(first, last)
  expect blocks[0].first == first and blocks[blocks.size - 1].last == last
  for i in 1..blocks.size {
    expect blocks[i].first == next(blocks[i - 1].last)
    network = blocks[i - 1].network else panic("it's a network")
    if Net.new(network.first, network.prefix_length - 1) is some(wider) {
      expect wider.first != network.first or is_before(last, wider.last())
    }
  }
}

test "a network is made of its two halves, in order, and of no other two blocks" (
  base: Addr,
  bits: u8,
  other: Addr,
) {
  whole = Block.of(Net.new(base, bits) else return)
  lower = Block.of(Net.new(whole.first, Int(bits) + 1) else return)
  upper = Block.of(Net.new(whole.last, Int(bits) + 1) else return)
  expect whole.holds(lower) and whole.holds(whole) and not upper.holds(whole)
  expect Block.of_halves(lower, upper) == whole and Block.of_halves(upper, lower) is none

  stranger = Block.of(Net.new(other, Int(bits) + 1) else return)
  expect (Block.of_halves(lower, stranger) is none) == (stranger != upper)
}
