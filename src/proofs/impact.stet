part of impact

// Whether a domain is over the limit, or ends at a missing list, only depends on the lists that its
// own leads to.
proof fn stands_alike(zone: Zone, other: Zone, is_inside: fn(Text) -> Bool, domain: Text) {
  require is_inside(domain) and policy.is_closed(zone, is_inside)
  require every name: Text {
    if is_inside(name) { other.get(name) == zone.get(name) }
  }

  claim if zone.get(domain) is some(list) {
    is_over_limit(other, domain, list) == is_over_limit(zone, domain, list)
      and ends_at_missing(other, domain, list) == ends_at_missing(zone, domain, list)
  }

  list = zone.get(domain) else return
  prove every address: Addr {
    reading(other, domain, list, address, 10) == reading(zone, domain, list, address, 10)
  } by {
    receiver.reads_only_inside(zone, other, is_inside, domain, list, address, 10)
  }
}
