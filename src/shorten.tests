import ./model { Machine, Terms, World }
import ./receiver { verdict_of }
import ./samples { zone_of }
import ./sent
import ./survey

const suppliers: List<(Str, Str)> = [
  ("tiny.test", "ip4:10.0.0.1 -all"),
  ("wide.test", "ip4:10.1.0.0/16 ip4:10.3.0.0/16 -all"),
  ("deep.test", "include:tiny.test include:wide.test ip4:10.5.0.0/16"),
]

fn shortened(terms: Str, allowance: Allowance) -> Text {
  var effort = work.untimed()
  original = sent.read_record("v=spf1 {terms}")
  found = shorten(zone_of(suppliers), "a.test", original, allowance, edit effort)
  policy.format(found.entries).trim_prefix("v=spf1 ")
}

test "as few includes as will do are written out, and then the shortest" {
  terms = "include:wide.test include:deep.test ~include:tiny.test -all"
  expect shortened(terms, 5) == terms
  expect shortened(terms, 4) == "include:wide.test include:deep.test ~ip4:10.0.0.1 -all"
  expect shortened(terms, 3)
    == "include:wide.test ip4:10.0.0.1 ip4:10.1.0.0/16 ip4:10.3.0.0/16 ip4:10.5.0.0/16 ~include:tiny.test -all"
}

test "the term that saves the most goes first, then the one with the fewest blocks, then the earliest" {
  terms =
    "include:wide.test ~include:tiny.test ?include:tiny.test include:deep.test -include:tiny.test"
  var effort = work.untimed()
  found = shorten(zone_of(suppliers), "a.test", sent.read_record("v=spf1 {terms}"), 2, edit effort)
  expect policy.format(found.written_out)
    == "v=spf1 ~include:tiny.test ?include:tiny.test include:deep.test"
}

test "repeated blocks, and entries after all, are dropped" {
  expect shortened("-include:tiny.test include:tiny.test ~all include:absent.test", 0)
    == "-ip4:10.0.0.1 ~all"
}

test "repeats are dropped before merging, and so are those that merging makes" {
  expect shortened("-ip4:10.0.0.0 ip4:10.0.0.0 ip4:10.0.0.1", 0) == "-ip4:10.0.0.0 ip4:10.0.0.1"
  expect shortened("ip4:10.0.0.0 include:tiny.test -ip4:10.0.0.0/31", 0) == "ip4:10.0.0.0/31"
}

test "blocks with nothing to merge are left as they are" {
  terms = each(
    "ip4:203.0.113.1 ip4:203.0.113.2 -all",
    "ip4:192.0.2.0/25 ~ip4:192.0.2.128/25 -all",
    "-ip4:192.0.2.1 -all",
  )
  expect shortened(terms, 10) == terms
}

test "blocks merge across a term that's written out, but not across one that's kept" {
  terms = "ip4:10.1.0.0/16 -include:tiny.test ip4:10.0.0.0/16 ip4:10.2.0.0/15"
  expect shortened(terms, 1) == terms
  expect shortened(terms, 0) == terms.replace("include:tiny.test", "ip4:10.0.0.1")
  expect shortened(terms.replace("-include", "include"), 0) == "ip4:10.0.0.0/14"
}

test "a redirect is kept or written out as an include is, and dropped if it's ignored" {
  expect shortened("redirect=tiny.test include:deep.test", 1)
    == "ip4:10.0.0.1 ip4:10.1.0.0/16 ip4:10.3.0.0/16 ip4:10.5.0.0/16 redirect=tiny.test"
  expect shortened("redirect=tiny.test include:deep.test", 3)
    == "include:deep.test ip4:10.0.0.1 -all"
  expect shortened("redirect=absent.test ~all", 10) == "~all"
}

test "a shortened list, read from its text, agrees with the model that has no limit" (
  world: World,
  allowance: Allowance,
) {
  var zone = world.zone(), effort = work.untimed()
  found = shorten(
    zone,
    "d0.test",
    zone.lists["d0.test"],
    allowance,
    edit effort,
  ) catch write_out.Unwritable(_) {
    expect world.has_term_with_error(0)
    return
  }

  expect not world.has_term_with_error(0)
  expect found.written_out.is_empty() == (world.cost_of_terms(0) <= allowance)

  short = policy.parse_saved(policy.format(found.entries))
  for sender in model.senders() {
    outcome = survey.probe(zone, "d0.test", short, sender.address(), 10, edit effort).outcome
    expect verdict_of(outcome.end).name == world.answer(0, sender, model.no_limit).verdict
    expect outcome.lookups <= allowance
  }
}

test "an edit to a list or a host that wasn't copied leaves the shortened list right" (
  world: World,
  allowance: Allowance,
  terms: Terms,
  machine: Machine,
) {
  zone = world.zone()
  var effort = work.untimed()
  found = shorten(
    zone,
    "d0.test",
    zone.lists["d0.test"],
    allowance,
    edit effort,
  ) catch write_out.Unwritable(_) {
    return
  }

  for name in 0..4 {
    var edited = copy world
    if name > 0 and not found.copied.lists.has(model.domain(name)) { edited.lists[name] = terms }
    if not found.copied.hosts.has(model.domain(name)) { edited.hosts[name] = machine }
    edited_zone = edited.zone()
    for sender in model.senders() {
      span = survey.probe(
        edited_zone,
        "d0.test",
        found.entries,
        sender.address(),
        model.no_limit,
        edit effort,
      )
      expect verdict_of(span.outcome.end).name == edited.answer(0, sender, model.no_limit).verdict
    }
  }
}
