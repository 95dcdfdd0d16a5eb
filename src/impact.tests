import ./model { Machine, Name, Terms, World }

test "warnings agree with the model" (world: World, name: Name, terms: Terms, machine: Machine) {
  if name == 4 { return }
  var edited = copy world
  if each(true, false) { edited.lists[name] = terms } else { edited.hosts[name] = machine }

  var effort = work.untimed()
  expected = [0, 1, 2, 3].filter(
    other => world.most_lookups(other, 10) <= 10 and edited.most_lookups(other, 10) > 10
  )
  expect warnings(world.zone(), edited.zone(), edit effort).map(warning => warning.domain)
    == expected.map(other => model.domain(other))
}

// An error that comes within the limit is a list or a host that isn't loaded.
fn World.ends_at_missing(self, name: Int) -> Bool {
  model.senders()
    .map(sender => @answer(name, sender, 10))
    .any(answer => answer.verdict == "permerror" and answer.lookups <= 10)
}

test "broken domains agree with the model" (
  world: World,
  name: Name,
  terms: Terms,
  machine: Machine,
) {
  if name == 4 { return }
  var edited = copy world
  if each(true, false) { edited.lists[name] = terms } else { edited.hosts[name] = machine }

  var effort = work.untimed()
  expected =
    [0, 1, 2, 3].filter(other => edited.ends_at_missing(other) and not world.ends_at_missing(other))
  expect broken(world.zone(), edited.zone(), edit effort)
    == expected.map(other => model.domain(other))
}

// Lets a survey go on this many times.
data Patience { answers: u8, asked: Int = 0 }

Patience is Timing {
  fn may_go_on(edit self) -> Bool {
    @asked += 1
    @asked <= @answers
  }

  fn restart(edit self) { @asked = 0 }
}

test "a warning that's told to stop gives no answer, rather than part of one" (
  world: World,
  edited: World,
  answers: u8,
) {
  (before, after) = (world.zone(), edited.zone())
  var untimed = work.untimed(), timed = work.timed(Patience { answers })
  whole = (warnings(before, after, edit untimed), broken(before, after, edit untimed))
  found = (
    warnings(before, after, edit timed),
    broken(before, after, edit timed),
  ) catch work.TooMuchWork(_) {
    expect timed.timing.asked == Int(answers) + 1
    return
  }

  expect found == whole and 8 <= timed.timing.asked <= answers
}
