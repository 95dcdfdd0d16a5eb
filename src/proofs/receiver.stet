part of receiver

pub proof fn host_only_inside(
  zone: Zone,
  other: Zone,
  is_inside: fn(Lookup) -> Bool,
  domain: Text,
  qualifier: Qualifier,
  term: HostTerm,
  address: Addr,
) {
  require is_closed(zone, is_inside) and is_inside(lookups.host_lookup(domain, term))
  require every lookup: Lookup {
    if is_inside(lookup) and zone.has(lookup) { agree_on(zone, other, lookup) }
  }

  claim host_end(other, domain, qualifier, term, address)
      == host_end(zone, domain, qualifier, term, address)
    or (host_end(zone, domain, qualifier, term, address) is :missing(lookup)
      and is_inside(lookup)
      and other.has(lookup)
      and not zone.has(lookup))

  name: Text = term.name else domain
  if not term.is_mx { return }
  mx = zone.hosts.get(name)?.mx else return
  prove agree_on(zone, other, :mx(name))
  prove every i in 0..mx.size {
    is_inside(:a(mx[i]))
      and if zone.hosts.has(mx[i]) { other.hosts.get(mx[i]) == zone.hosts.get(mx[i]) }
  } by {
    prove lookups.leads_to(zone, :mx(name), :a(mx[i]))
    prove if zone.has(:a(mx[i])) { agree_on(zone, other, :a(mx[i])) }
  }
}
