part of impact

// Whether a domain is over the limit, or ends at something missing, only depends on what its list
// leads to.
proof fn stands_alike(zone: Zone, other: Zone, is_inside: fn(Lookup) -> Bool, domain: Text) {
  require is_inside(:list(domain)) and is_closed(zone, is_inside)
  require every lookup: Lookup {
    if is_inside(lookup) { agree_on(zone, other, lookup) }
  }

  claim if zone.lists.get(domain) is some(list) {
    is_over_limit(other, domain, list) == is_over_limit(zone, domain, list)
      and ends_at_missing(other, domain, list) == ends_at_missing(zone, domain, list)
  }

  list = zone.lists.get(domain) else return
  prove every address: Addr {
    reading(other, domain, list, address, 10) == reading(zone, domain, list, address, 10)
  } by {
    receiver.reads_only_inside(zone, other, is_inside, domain, list, address, 10)
  }
}
