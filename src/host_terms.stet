// Tries an `a` or an `mx` on the hosts that are loaded.
import addr { Addr }
import ./addresses { highest, is_between }
import ./lookups { Lookup, Zone }
import ./policy { HostTerm, Qualifier }
import ./receiver { End, host_end }

// The hosts whose addresses a term matches, or else the first that it needs and isn't loaded.
pub type Sources = loaded(List<Text>) | missing(Lookup)

pub fn sources(zone: Zone, domain: Text, term: HostTerm) -> Sources {
  claim every qualifier: Qualifier, address: Addr {
    host_end(zone, domain, qualifier, term, address) == match result {
      :missing(lookup) => :missing(lookup)
      :loaded(names) if any_matches(zone, names, term, address) => :matched(qualifier)
      :loaded(_) => :unmatched
    }
  }

  name: Text = term.name else domain
  if not term.is_mx {
    return if zone.hosts.has(name) { :loaded([name]) } else { :missing(:a(name)) }
  }

  named = zone.hosts.get(name) else return :missing(:mx(name))
  if named.mx.find_where(each => not zone.hosts.has(each)) is some(at) {
    return :missing(:a(named.mx[at]))
  }

  :loaded(named.mx.map(each => Text(each)))
}

spec fn any_matches(zone: Zone, names: [Text], term: HostTerm, address: Addr) -> Bool {
  any name in names {
    zone.hosts.get(name) is some(found) and found.matches(term.lengths, address)
  }
}

// How the term ends for one sender, and for each after it up to `last`. `host` is the first that
// matches that sender.
pub data Answer { end: End, last: Addr, host: Text? = none }

pub fn answer(
  zone: Zone,
  domain: Text,
  qualifier: Qualifier,
  term: HostTerm,
  sender: Addr,
) -> Answer {
  claim is_between(sender, sender, result.last)
  claim every other: Addr {
    if is_between(other, sender, result.last) {
      result.end == host_end(zone, domain, qualifier, term, other)
    }
  }

  names = match take sources(zone, domain, term) {
    :loaded(found) => found
    :missing(lookup) => return Answer { end: :missing(lookup), last: highest }
  }

  var last = highest
  for at, name in names {
    invariant is_between(sender, sender, last)
    invariant every i in 0..at, other: Addr {
      if is_between(other, sender, last) {
        not (zone.hosts.get(names[i]) is some(found) and found.matches(term.lengths, other))
      }
    }

    stretch = zone.hosts[name].stretch(term.lengths, sender)
    if stretch.is_match {
      return Answer { end: :matched(qualifier), last: stretch.last, host: name }
    }

    last = addresses.earlier(last, stretch.last)
  }

  Answer { end: :unmatched, last }
}
