import ./samples { zone_of }

test "a host's mail hosts are followed only from mx, and only for their addresses" {
  var zone = zone_of([("a.test", "include:b.test")])
  zone.hosts["a.test"] = Host.new([], ["b.test", "c.test"])
  zone.hosts["b.test"] = Host.new([], ["d.test"])
  expect reachable(zone, Set.of([Lookup.a("a.test")])).keys() == [:a("a.test")]
  expect Names.of(reachable(zone, Set.of([Lookup.mx("a.test")])).keys())
    == Names { lists: [], hosts: ["a.test", "b.test", "c.test"] }

  // A host doesn't stand in for the list of the same name.
  expect missing(zone, "a.test", zone.lists["a.test"])
    == Missing { missing: ["b.test"], missing_hosts: [] }
}
