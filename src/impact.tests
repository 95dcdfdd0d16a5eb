import ./model { Name, Terms, World }

test "warnings agree with the model" (world: World, name: Name, terms: Terms) {
  if name == 4 { return }
  var edited = copy world
  edited.lists[name] = terms

  var effort = Effort.new()
  expected = [0, 1, 2, 3].filter(
    other => world.most_lookups(other, 10) <= 10 and edited.most_lookups(other, 10) > 10
  )
  expect warnings(world.zone(), edited.zone(), edit effort).map(warning => warning.domain)
    == expected.map(other => model.domain(other))
}
