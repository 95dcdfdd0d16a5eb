// A copy of what DNS says about a host: its addresses, and the names of its mail hosts.
import addr { Addr }
import ./addresses { Lengths, highest, is_before, is_between, position }
import ./policy { Domain }

pub const max_addresses = 500
pub const max_mail_hosts = 10

// Both are sorted, without repeats, so equal hosts are saved alike.
pub type Host { pub readonly addresses: List<Addr>, pub readonly mx: List<Domain> }
  claim every i in 0..@addresses.size, j in i..@addresses.size {
    position(@addresses[i]) <= position(@addresses[j])
  }

pub fn Host.new(take listed: List<Addr>, take mx: List<Domain>) -> Host {
  claim every address: Addr { result.addresses.has(address) == (old listed).has(address) }
  claim every name: Domain { result.mx.has(name) == (old mx).has(name) }

  listed.sort_with((a, b) => is_before(a, b))
  listed.dedup()
  mx.sort()
  mx.dedup()
  Host { addresses: listed, mx }
}

pub spec fn Host.matches(self, lengths: Lengths, sender: Addr) -> Bool {
  any address in @addresses { lengths.joins(address, sender) }
}

// Unless a term asks for whole blocks, it never lets in a neighbor of the host.
pub proof fn plain_term_is_exact(host: Host, sender: Addr) {
  claim host.matches(Lengths {}, sender) == host.addresses.has(sender)
}

// The answer for one sender, and for each after it up to `last`.
pub data Stretch { is_match: Bool, last: Addr }

pub fn Host.stretch(self, lengths: Lengths, sender: Addr) -> Stretch {
  claim is_between(sender, sender, result.last)
  claim every other: Addr {
    if is_between(other, sender, result.last) { @matches(lengths, other) == result.is_match }
  }

  block = lengths.widen(sender)
  at = @addresses.partition_point(address => is_before(address, block.first))
  prove is_between(sender, block.first, block.last)

  // The host's addresses before the sender's block can't match it, or anyone after it.
  prove every i in 0..at, other: Addr {
    if position(sender) <= position(other) { not lengths.joins(@addresses[i], other) }
  } by {
    if lengths.joins(@addresses[i], other) {
      addresses.joins_between(lengths, @addresses[i], sender, other)
    }
  }

  next = @addresses.get(at) else return Stretch { is_match: false, last: highest }
  if block.contains(next) { return Stretch { is_match: true, last: block.last } }

  first = lengths.widen(next).first
  prove position(sender) < position(first) <= position(next) by {
    addresses.joins_both_ways(lengths, next, sender)
  }

  // And the rest can't match anyone before the first one's block.
  prove every i in at..@addresses.size, other: Addr {
    if position(other) < position(first) { not lengths.joins(@addresses[i], other) }
  } by {
    if lengths.joins(@addresses[i], other) {
      addresses.joins_between(lengths, @addresses[i], next, other)
    }
  }

  Stretch { is_match: false, last: addresses.previous(first) }
}
