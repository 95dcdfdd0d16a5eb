part of lookups

spec fn all_loaded(zone: Zone) -> [Lookup] {
  zone.lists.keys().map(domain => Lookup.list(domain))
    + zone.hosts.keys().map(name => Lookup.a(name))
    + zone.hosts.keys().map(name => Lookup.mx(name))
}

spec fn count_outside(loaded: [Lookup], found: Set<Lookup>) -> Int {
  loaded.count(lookup => not found.has(lookup))
}

proof fn fewer_are_outside(
  loaded: [Lookup],
  before: Set<Lookup>,
  after: Set<Lookup>,
  added: Lookup,
) {
  require every lookup in before { after.has(lookup) }
  require after.has(added) and not before.has(added)
  claim count_outside(loaded, after) + Int(loaded.has(added)) <= count_outside(loaded, before)
}
