import ./world { World }

test "sites on one server share a group, and new groups are spread among the crawlers" {
  var world = World()
  world.place("a", "1")
  world.place("b", "2")
  world.place("c", "1")
  expect world.groups() == "a c, b"
  expect world.state.group_of("a").crawler == "east"
  expect world.state.group_of("b").crawler == "west"
}

test "a site on two servers merges their groups into the larger, at the slower pace" {
  var world = World()
  world.place("a", "1")
  world.place("b", "2")
  world.place("c", "2")
  world.change((state, tx) => {
    state.edit_group(state.site("a").group, group => group.learn(:trouble, tx.now))
  })

  world.place("d", "1 2")
  expect world.groups() == "a b c d"
  expect world.state.group_of("a").crawler == "west"
  expect world.state.group_of("b").pace.limit == 30
}
