// Zones for the tests of other modules.
import addr { Addr }
import ./lookups { Zone }
import ./policy

pub fn ip(text: Str) -> Addr { addr.parse(text) else panic("not an address") }

pub fn zone_of(lists: [(Str, Str)]) -> Zone {
  var zone = Zone {}
  for (domain, terms) in lists { zone.lists[domain] = policy.parse("v=spf1 {terms}") }
  zone
}
