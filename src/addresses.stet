// IP addresses as points on one line, with all of IPv4 before all of IPv6, and blocks of them.
import addr { Addr, Net }

part proofs/addresses

pub const lowest: Addr = :v4(0)
pub const highest: Addr = :v6(u64.max_value(), u64.max_value())

pub spec fn position(address: Addr) -> Int {
  match address {
    :v4(number) => Int(number)
    :v6(high, low) => (1 << 32) + high * (1 << 64) + low
  }
}

pub spec fn is_between(address: Addr, first: Addr, last: Addr) -> Bool {
  position(first) <= position(address) <= position(last)
}

pub fn is_before(a: Addr, b: Addr) -> Bool {
  claim result == (position(a) < position(b))

  match (a, b) {
    (:v4(x), :v4(y)) => x < y
    (:v4(_), :v6(_, _)) => true
    (:v6(_, _), :v4(_)) => false
    (:v6(x_high, x_low), :v6(y_high, y_low)) => (x_high, x_low) < (y_high, y_low)
  }
}

pub fn earlier(a: Addr, b: Addr) -> Addr {
  if is_before(b, a) { b } else { a }
}

pub fn next(address: Addr) -> Addr {
  require address != highest
  claim position(result) == position(address) + 1

  match address {
    :v4(number) if number == u32.max_value() => :v6(0, 0)
    :v4(number) => :v4(number + 1)
    :v6(high, low) if low == u64.max_value() => :v6(high + 1, 0)
    :v6(high, low) => :v6(high, low + 1)
  }
}

pub fn previous(address: Addr) -> Addr {
  require address != lowest
  claim position(result) == position(address) - 1

  match address {
    :v4(number) => :v4(number - 1)
    :v6(0, 0) => :v4(u32.max_value())
    :v6(high, 0) => :v6(high - 1, u64.max_value())
    :v6(high, low) => :v6(high, low - 1)
  }
}

// The addresses that one entry can name: a network, or else every address.
pub type Block { pub readonly first: Addr, pub readonly last: Addr, pub readonly network: Net? }
  claim if @network is some(network) {
    is_masked(network) and @first == network.first and @last == network.last()
  } else {
    @first == lowest and @last == highest
  }

// No bit is set after the prefix, which is so of every network that's parsed or made by Net.new.
pub spec fn is_masked(network: Net) -> Bool {
  addr.is_network_start(network.first, network.prefix_length)
}

// Verdicts here go by `first` and `last`. A receiver only has the network, and compares its leading
// bits with the address's.
pub proof fn block_is_its_network(block: Block, address: Addr) {
  claim is_between(address, block.first, block.last) == match block.network {
    some(network) => addr.shares_prefix(network.first, network.prefix_length, address)
    none => true
  }

  network = block.network else return
  bits = network.prefix_length
  match (network.first, address) {
    // std compares an IPv4 address as the last 32 bits of 128.
    (:v4(first), :v4(number)) => prefix_is_range(0, u64(first), 0, u64(number), 96 + bits)
    // The prover can find this case by itself, but it holds for the same reason.
    (:v6(first_high, first_low), :v6(high, low)) =>
      prefix_is_range(first_high, first_low, high, low, bits)
    else => {}
  }
}

pub fn Block.all() -> Block { Block { first: lowest, last: highest, network: none } }

pub fn Block.of(network: Net) -> Block {
  proved require is_masked(network)

  Block { first: network.first, last: network.last(), network }
}

pub fn Block.is_all(self) -> Bool { @first == lowest and @last == highest }

pub fn Block.contains(self, address: Addr) -> Bool {
  claim result == is_between(address, @first, @last)

  not is_before(address, @first) and not is_before(@last, address)
}

pub fn Block.holds(self, inner: Block) -> Bool {
  not is_before(inner.first, @first) and not is_before(@last, inner.last)
}

// The network that has just these two halves, if there is one.
pub fn Block.of_halves(lower: Block, upper: Block) -> Block? {
  claim if result is some(whole) {
    not whole.is_all() and whole.holds(lower) and whole.holds(upper) and every address: Addr {
      is_between(address, whole.first, whole.last)
        == (is_between(address, lower.first, lower.last)
          or is_between(address, upper.first, upper.last))
    }
  }

  network = try lower.network
  whole = Block.of(try Net.new(network.first, network.prefix_length - 1))
  proof block_is_its_network(lower, lower.first)
  proof block_is_its_network(upper, upper.first)
  are_neighbors = lower.last != highest and next(lower.last) == upper.first
  if are_neighbors and whole.first == lower.first and whole.last == upper.last {
    whole
  } else {
    none
  }
}

// How far to widen an address, as a prefix length for each family.
pub type Ip4Length = Int where 0 <= it <= 32
pub type Ip6Length = Int where 0 <= it <= 128
pub data Lengths { ip4: Ip4Length = 32, ip6: Ip6Length = 128 }

pub spec fn Lengths.joins(self, a: Addr, b: Addr) -> Bool {
  addr.shares_prefix(a, if a is :v4(_) { @ip4 } else { @ip6 }, b)
}

pub fn Lengths.widen(self, address: Addr) -> Block {
  claim every other: Addr {
    is_between(other, result.first, result.last) == @joins(address, other)
  }

  bits: Int = if address is :v4(_) { @ip4 } else { @ip6 }
  block = Block.of(Net.new(address, bits) else panic("the length suits the family"))
  prove every other: Addr {
    is_between(other, block.first, block.last) == addr.shares_prefix(block.first, bits, other)
  } by {
    block_is_its_network(block, other)
  }

  block
}

pub spec fn covers(blocks: [Block], address: Addr) -> Bool {
  any block in blocks { is_between(address, block.first, block.last) }
}

// The fewest networks that have just these addresses, in order.
pub fn blocks_between(first: Addr, last: Addr) -> List<Block> {
  require not is_before(last, first)
  claim every address: Addr { covers(result, address) == is_between(address, first, last) }

  var blocks = List<Block>(), at = first
  loop {
    decreases position(last) - position(at)
    invariant is_between(at, first, last)
    invariant every address: Addr {
      covers(blocks, address) == (position(first) <= position(address) < position(at))
    }

    block = widest_block(at, last)
    blocks.push(block)
    if block.last == last { return blocks }
    at = next(block.last)
  }
}

fn widest_block(first: Addr, limit: Addr) -> Block {
  proved require position(first) <= position(limit)
  claim never panics
  claim result.first == first and is_between(result.last, first, limit)

  for bits in 0..=128 {
    block = Block.of(Net.new(first, bits) else break)
    prove if bits == (if first is :v4(_) { 32 } else { 128 }) {
      block.first == first and block.last == first
    }

    if block.first == first and block.contains(first) and not is_before(limit, block.last) {
      return block
    }
  }

  panic("a single address is a network")
}
