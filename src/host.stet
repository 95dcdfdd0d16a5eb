// A copy of what DNS says about a host: its addresses, and the names of its mail hosts.
import addr { Addr }
import ./addresses
import ./policy { Domain }

pub const max_addresses = 500
pub const max_mail_hosts = 10

// Both are sorted, without repeats, so equal hosts are saved alike.
pub type Host { pub readonly addresses: List<Addr>, pub readonly mx: List<Domain> }

pub fn Host.new(take listed: List<Addr>, take mx: List<Domain>) -> Host {
  listed.sort_with((a, b) => addresses.is_before(a, b))
  listed.dedup()
  mx.sort()
  mx.dedup()
  Host { addresses: listed, mx }
}
