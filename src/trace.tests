import ./model { World }
import ./receiver { Verdict, verdict_of }
import ./samples { ip, zone_of }

fn trace_of(lists: [(Str, Str)], address: Str) -> Trace {
  trace(zone_of(lists), "a.test", ip(address))
}

fn verdict(lists: [(Str, Str)], address: Str) -> Verdict {
  verdict_of(trace_of(lists, address).outcome.end)
}

test "the first entry that matches decides" {
  lists = [("a.test", "-ip4:10.0.0.1 ~ip4:10.0.0.0/30 ip4:10.0.0.0/8 ?ip6:::/0")]
  expect verdict(lists, "10.0.0.1") == :fail and verdict(lists, "10.0.0.3") == :softfail
  expect verdict(lists, "10.0.0.4") == :pass and verdict(lists, "::1") == :neutral
  expect verdict(lists, "11.0.0.0") == :neutral
  expect trace_of(lists, "11.0.0.0").reason == "No entry of a.test matches the address."
}

test "an include matches only what its list passes, and gives its own verdict" {
  lists = [("a.test", "~include:b.test all"), ("b.test", "-ip4:10.0.0.1 ip4:10.0.0.0/8 -all")]
  expect verdict(lists, "10.0.0.2") == :softfail
  expect verdict(lists, "10.0.0.1") == :pass and verdict(lists, "11.0.0.0") == :pass
}

test "a trace has each entry that was tried, and the reason leaves out dead ends" {
  found = trace_of(
    [
      ("a.test", "include:b.test include:c.test -all"),
      ("b.test", "-all"),
      ("c.test", "include:b.test ip4:10.0.0.0/8"),
    ],
    "10.0.0.1",
  )
  expect found.steps == [
    Step { domain: "a.test", depth: 0, entry: "include:b.test", lookup: 1, outcome: :no_match },
    Step { domain: "b.test", depth: 1, entry: "-all", lookup: none, outcome: :matched },
    Step { domain: "a.test", depth: 0, entry: "include:c.test", lookup: 2, outcome: :matched },
    Step { domain: "c.test", depth: 1, entry: "include:b.test", lookup: 3, outcome: :no_match },
    Step { domain: "b.test", depth: 2, entry: "-all", lookup: none, outcome: :matched },
    Step { domain: "c.test", depth: 1, entry: "ip4:10.0.0.0/8", lookup: none, outcome: :matched },
  ]
  expect found.reason
    == "The address matches include:c.test in a.test, then ip4:10.0.0.0/8 in c.test."
}

test "repeats are counted, and the eleventh lookup is an error" {
  terms = "{"include:b.test ".repeat(10)} ip4:10.0.0.1 include:b.test all"
  lists = [("a.test", terms[..]), ("b.test", "-all")]
  expect trace_of(lists, "10.0.0.1").outcome == Outcome { end: :matched(:pass), lookups: 10 }

  late = trace_of(lists, "10.0.0.2")
  expect late.outcome == Outcome { end: :gave_up, lookups: 11 }
  expect late.reason
    == "Receivers give up after 10 lookups, and another is needed for include:b.test in a.test."
}

test "a loop is an error only for the addresses that go round it" {
  lists = [("a.test", "include:b.test"), ("b.test", "ip4:10.0.0.1 include:a.test")]
  expect verdict(lists, "10.0.0.1") == :pass and verdict(lists, "10.0.0.2") == :permerror
  expect trace_of(lists, "10.0.0.2").reason
    == "Receivers give up after 10 lookups, and a.test includes itself."
}

test "a list that isn't loaded is an error once it's reached" {
  lists = [("a.test", "ip4:10.0.0.1 include:b.test all")]
  expect verdict(lists, "10.0.0.1") == :pass and verdict(lists, "10.0.0.2") == :permerror
  expect trace_of(lists, "10.0.0.2").reason
    == "No list is loaded for b.test, which is reached by include:b.test in a.test."
}

test "a redirect gives its target's verdict, whatever that is" {
  lists = [
    ("a.test", "redirect=b.test ?ip4:10.0.0.1"),
    ("b.test", "ip4:10.0.0.0/30 ~ip4:10.0.0.0/8"),
  ]
  expect verdict(lists, "10.0.0.1") == :neutral and verdict(lists, "10.0.0.2") == :pass
  expect verdict(lists, "10.0.0.4") == :softfail and verdict(lists, "11.0.0.0") == :neutral
  expect trace_of(lists, "10.0.0.4").reason
    == "The address matches redirect=b.test in a.test, then ~ip4:10.0.0.0/8 in b.test."
}

test "an included list's redirect only decides for that list" {
  lists = [
    ("a.test", "include:b.test ~all"),
    ("b.test", "redirect=c.test"),
    ("c.test", "ip4:10.0.0.1 -all"),
  ]
  expect verdict(lists, "10.0.0.1") == :pass and verdict(lists, "10.0.0.2") == :softfail
}

test "verdicts and counts agree with the model" (world: World) {
  zone = world.zone()
  for sender in model.senders() {
    found = trace(zone, "d0.test", sender.address())
    expected = world.answer(0, sender, 10)
    expect verdict_of(found.outcome.end).name == expected.verdict
    expect found.outcome.lookups == expected.lookups
    expect found.steps.filter_map(step => step.lookup)
      == List.filled_by(expected.lookups, i => i + 1)
  }
}

test "a reason names the path that the model took" (world: World) {
  zone = world.zone()
  for sender in model.senders() {
    answer = world.answer(0, sender, 10)
    names = answer.path.map(place => model.domain(place.name))
    route = List
      .filled_by(names.size, i => "{zone.lists[names[i]][answer.path[i].at].term()} in {names[i]}")
      .join(", then ")
    expected: Text = if names.is_empty() {
      "No entry of d0.test matches the address."
    } else if answer.host is some(name) and answer.verdict != "permerror" {
      "The address matches {route}, by the host {model.domain(name)}."
    } else if answer.host is some(name) {
      "No host is loaded for {model.domain(name)}, which is reached by {route}."
    } else if answer.verdict != "permerror" {
      "The address matches {route}."
    } else if answer.lookups <= 10 {
      "No list is loaded for d4.test, which is reached by {route}."
    } else if names.first_where(name => names.count(other => other == name) > 1) is some(name) {
      "Receivers give up after 10 lookups, and {name} includes itself."
    } else {
      "Receivers give up after 10 lookups, and another is needed for {route}."
    }

    expect trace(zone, "d0.test", sender.address()).reason == expected
  }
}
