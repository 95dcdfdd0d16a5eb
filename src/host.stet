// A copy of what DNS says about a host: its addresses, and the names of its mail hosts.
import addr { Addr }
import ./addresses { Lengths, highest, is_before, is_between, position }
import ./policy { Domain }

pub const max_addresses = 500
pub const max_mail_hosts = 10

// Both are sorted, without repeats, so equal hosts are saved alike.
pub type Host { pub readonly addresses: List<Addr>, pub readonly mx: List<Domain> }
  claim every i in 0..@addresses.size, j in i..@addresses.size {
    position(@addresses[i]) <= position(@addresses[j])
  }

pub fn Host.new(take listed: List<Addr>, take mx: List<Domain>) -> Host {
  listed.sort_with((a, b) => is_before(a, b))
  listed.dedup()
  mx.sort()
  mx.dedup()
  Host { addresses: listed, mx }
}

pub spec fn Host.matches(self, lengths: Lengths, sender: Addr) -> Bool {
  any address in @addresses { lengths.joins(address, sender) }
}

// The answer for one sender, and for each after it up to `last`.
pub data Stretch { is_match: Bool, last: Addr }

pub fn Host.stretch(self, lengths: Lengths, sender: Addr) -> Stretch {
  claim is_between(sender, sender, result.last)
  claim every other: Addr {
    if is_between(other, sender, result.last) { @matches(lengths, other) == result.is_match }
  }

  block = lengths.widen(sender)
  at = @addresses.partition_point(address => is_before(address, block.first))
  next = @addresses.get(at) else return Stretch { is_match: false, last: highest }
  if block.contains(next) { return Stretch { is_match: true, last: block.last } }
  Stretch { is_match: false, last: addresses.previous(lengths.widen(next).first) }
}
