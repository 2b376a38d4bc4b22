import ./world { World }

test "sites on one server share a group, and new groups are spread among the crawlers" {
  var world = World()
  world.place("a", "1")
  world.place("b", "2")
  world.place("c", "1")
  expect world.groups() == "a c, b"
  expect world.state.group_of("a").crawler == "east"
  expect world.state.group_of("b").crawler == "west"
}

test "a site on two servers merges their groups into the larger, at the slower pace" {
  var world = World()
  world.place("a", "1")
  world.place("b", "2")
  world.place("c", "2")
  world.trouble("a")
  world.place("d", "1 2")
  expect world.groups() == "a b c d"
  expect world.state.group_of("a").crawler == "west"
  expect world.state.group_of("b").pace.limit == 30
}

test "a group splits when the site that connected it moves, and each part stays slow" {
  var world = World()
  world.place("a", "1")
  world.place("b", "2")
  world.place("bridge", "1 2")
  world.trouble("a")
  world.place("bridge", "3")
  expect world.groups() == "a, b, bridge"
  expect world.state.group_of(each("a", "b", "bridge")).pace.limit == 30
}

test "the sites that one leaves behind don't get the slowdown of where it goes" {
  var world = World()
  world.place("a", "1")
  world.place("mover", "1")
  world.place("b", "2")
  world.trouble("b")
  world.place("mover", "2")
  expect world.groups() == "a, b mover"
  expect world.state.group_of("a").pace.limit == 60
  expect world.state.group_of("mover").pace.limit == 30
}

type Few = Int where 0 <= it < 6
type FewServers = List<Few> where it.size <= 3

// Labels each site with the lowest site that it's connected to.
fn plain_labels(servers: Map<Few, FewServers>) -> Map<Few, Few> {
  var labels = Map.of(servers.keys(), site => (site, site))
  for _ in 0..servers.size {
    for a, a_servers in servers {
      for b, b_servers in servers {
        if a_servers.any(server => b_servers.has(server)) { labels[a] = min(labels[a], labels[b]) }
      }
    }
  }

  labels
}

test "after any moves, the groups are just the connected sites" (moves: List<(Few, FewServers)>) {
  var world = World(), model = Map<Few, FewServers>()
  for (site, servers) in moves {
    world.place("{site}", Set.of(servers).map(server => "{server}").join(" "))
    model[site] = servers

    labels = plain_labels(model)
    expect world.state.groups.size() == Set.of(labels.values()).size
    for a, a_label in labels {
      for b, b_label in labels {
        are_together = world.state.site("{a}").group == world.state.site("{b}").group
        expect are_together == (a_label == b_label)
      }
    }
  }
}

fn State.sites_in(self, id: Str) -> List<Text> { @sites.all_with_key(it => it.group, id).keys() }

test "a move leaves a group alone unless it changes its sites or gives it a server" (
  moves: List<(Few, FewServers)>,
) {
  var world = World()
  for (site, servers) in moves {
    world.now += 1m
    for name in world.state.sites.all().keys() { _ = world.instruct(name) }
    before = copy world.state
    world.place("{site}", Set.of(servers).map(server => "{server}").join(" "))

    for (id, was) in before.groups.all().to_list() {
      sites = before.sites_in(id)
      new_id = world.state.site(sites[0]).group
      if world.state.sites_in(new_id) != sites { continue }
      gains_server = sites.has("{site}") and servers.any(n => before.group_on("{n}") is none)
      expect new_id == id
      expect gains_server or world.state.group(id) == was
    }
  }
}
