import ./model { Machine, Name, Terms, World }

test "warnings agree with the model" (world: World, name: Name, terms: Terms, machine: Machine) {
  if name == 4 { return }
  var edited = copy world
  if each(true, false) { edited.lists[name] = terms } else { edited.hosts[name] = machine }

  var effort = Effort.new()
  expected = [0, 1, 2, 3].filter(
    other => world.most_lookups(other, 10) <= 10 and edited.most_lookups(other, 10) > 10
  )
  expect warnings(world.zone(), edited.zone(), edit effort).map(warning => warning.domain)
    == expected.map(other => model.domain(other))
}

// An error that comes within the limit is a list or a host that isn't loaded.
fn World.ends_at_missing(self, name: Int) -> Bool {
  model.senders()
    .map(sender => @answer(name, sender, 10))
    .any(answer => answer.verdict == "permerror" and answer.lookups <= 10)
}

test "broken domains agree with the model" (
  world: World,
  name: Name,
  terms: Terms,
  machine: Machine,
) {
  if name == 4 { return }
  var edited = copy world
  if each(true, false) { edited.lists[name] = terms } else { edited.hosts[name] = machine }

  var effort = Effort.new()
  expected =
    [0, 1, 2, 3].filter(other => edited.ends_at_missing(other) and not world.ends_at_missing(other))
  expect broken(world.zone(), edited.zone(), edit effort)
    == expected.map(other => model.domain(other))
}

test "a warning that's told to stop gives no answer, rather than part of one" (
  world: World,
  edited: World,
  answers: u8,
) {
  (before, after) = (world.zone(), edited.zone())
  var effort = Effort.new(), asked = 0
  whole = (warnings(before, after, edit effort), broken(before, after, edit effort))
  found = (
    warnings(before, after, edit effort, () => {
      asked += 1
      asked <= answers
    }),
    broken(before, after, edit effort, () => {
      asked += 1
      asked <= answers
    }),
  ) catch survey.TooMuchWork(_) {
    expect asked == Int(answers) + 1
    return
  }

  expect found == whole and 8 <= asked <= answers
}
