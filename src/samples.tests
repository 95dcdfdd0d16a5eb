// Zones for the tests of other modules.
import addr { Addr }
import ./policy { Zone }

pub fn ip(text: Str) -> Addr { addr.parse(text) else panic("not an address") }

pub fn zone_of(lists: [(Str, Str)]) -> Zone {
  var zone = Zone()
  for (domain, terms) in lists { zone[domain] = policy.parse("v=spf1 {terms}") }
  zone
}
