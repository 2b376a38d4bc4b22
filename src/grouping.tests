import ./pace { Limit }
import ./world { World, server_names }

test "sites on one server share a group, and new groups are spread among the crawlers" {
  var world = World()
  world.place("a", ["1"])
  world.place("b", ["2"])
  world.place("c", ["1"])
  expect world.groups() == "a c, b"
  expect world.state.group_of("a").crawler == "east"
  expect world.state.group_of("b").crawler == "west"
}

test "a site on two servers merges their groups into the larger, at the slower pace" {
  var world = World()
  world.place("a", ["1"])
  world.place("b", ["2"])
  world.place("c", ["2"])
  world.trouble("a")
  world.place("d", ["1", "2"])
  expect world.groups() == "a b c d"
  expect world.state.group_of("a").crawler == "west"
  expect world.state.group_of("b").pace.limit == 30
}

test "a group splits when the site that connected it moves, and each part stays slow" {
  var world = World()
  world.place("a", ["1"])
  world.place("b", ["2"])
  world.place("bridge", ["1", "2"])
  world.trouble("a")
  world.place("bridge", ["3"])
  expect world.groups() == "a, b, bridge"
  expect world.state.group_of(each("a", "b", "bridge")).pace.limit == 30
}

test "the sites that one leaves behind don't get the slowdown of where it goes" {
  var world = World()
  world.place("a", ["1"])
  world.place("mover", ["1"])
  world.place("b", ["2"])
  world.trouble("b")
  world.place("mover", ["2"])
  expect world.groups() == "a, b mover"
  expect world.state.group_of("a").pace.limit == 60
  expect world.state.group_of("mover").pace.limit == 30
}

test "a cut group is held again by more trouble, but only halved after a new instruction" {
  var world = World()
  world.place("a", ["1"])
  world.trouble("a")
  world.now += 5m
  world.trouble("a")
  pace = world.state.group_of("a").pace
  expect pace.limit == 30 and pace.steady_until == world.now + 10m
  expect world.instruct("a") == "a=30"
  world.trouble("a")
  expect world.state.group_of("a").pace.limit == 15
}

test "the parts of a cut group count as cut, even on a server that's unknown or vacant" {
  var world = World()
  world.place("gone", ["vacant"])
  world.place("gone", [])
  world.place("a", ["1"])
  world.place("b", ["2"])
  world.place("bridge", ["1", "2"])
  world.trouble("a")
  servers: List<Text> = each(["1"], ["1", "unknown"], ["unknown"], ["vacant"])
  world.place("bridge", servers)
  for site in ["a", "b", "bridge"] {
    world.trouble(site)
    expect world.state.group_of(site).pace.limit == 30
  }
}

test "a merged group counts as cut only if all its parts did" {
  (is_a_cut, is_c_cut, expected) = each((true, false, 15), (false, true, 15), (true, true, 30))
  var world = World()
  for site in ["a1", "a2"] { world.place(site, ["A"]) }
  for site in ["c1", "c2", "c3"] { world.place(site, ["C"]) }
  for site in ["a1", "c1"] { _ = world.instruct(site) }
  if is_a_cut { world.trouble("a1") }
  if is_c_cut { world.trouble("c1") }
  world.place("new", ["A", "C"])
  expect world.state.group_of("new").pace.limit == 30
  world.trouble("new")
  expect world.state.group_of("new").pace.limit == expected
}

type Few = Int where 0 <= it < 6
type FewServers = List<Few> where it.size <= 3

// Labels each site with the lowest site that it's connected to.
fn plain_labels(servers: Map<Few, FewServers>) -> Map<Few, Few> {
  var labels = Map.of(servers.keys(), site => (site, site))
  for _ in 0..servers.size {
    for a, a_servers in servers {
      for b, b_servers in servers {
        if a_servers.any(server => b_servers.has(server)) { labels[a] = min(labels[a], labels[b]) }
      }
    }
  }

  labels
}

// A move to none removes the site.
test "after any moves, the groups are just the connected sites" (moves: List<(Few, FewServers?)>) {
  var world = World(), model = Map<Few, FewServers>()
  for (site, destination) in moves {
    if destination is some(servers) {
      world.place("{site}", server_names(servers))
      model[site] = servers
    } else if model.swap_remove(site) is not none {
      world.remove("{site}")
    }

    labels = plain_labels(model)
    expect world.state.sites.size() == model.size
    expect world.state.groups.size() == Set.of(labels.values()).size
    for a, a_label in labels {
      for b, b_label in labels {
        are_together = world.state.site("{a}").group == world.state.site("{b}").group
        expect are_together == (a_label == b_label)
      }
    }
  }
}

fn State.sites_in(self, id: Str) -> List<Text> { @sites.all_with_key(it => it.group, id).keys() }

test "a move leaves a group alone unless it changes its sites or gives it a server" (
  moves: List<(Few, FewServers)>,
) {
  var world = World()
  for (site, servers) in moves {
    world.now += 1m
    for name in world.state.sites.all().keys() { _ = world.instruct(name) }
    before = copy world.state
    world.place("{site}", server_names(servers))

    for (id, was) in before.groups.all().to_list() {
      sites = before.sites_in(id)
      new_id = world.state.site(sites[0]).group
      if world.state.sites_in(new_id) != sites { continue }
      gains_server = sites.has("{site}") and servers.any(n => before.group_on("{n}") is none)
      expect new_id == id
      expect gains_server or world.state.group(id) == was
    }
  }
}

type Crowd = Int where 0 <= it <= 20
type FewLinks = List<FewServers> where it.size <= 2

// Each server has a crowd of sites, and a few more sites link servers, one of which is "mover".
fn crowded_world(crowds: [Crowd; 6], links: FewLinks, was_on: [Bool; 6], limit: Limit) -> World {
  var world = World()
  for server, crowd in crowds {
    for i in 0..crowd { world.place("{server}-{i}", ["{server}"]) }
  }

  for i, servers in links { world.place("link-{i}", server_names(servers)) }

  old_servers = List.filled_by(6, n => n).filter(n => was_on[n])
  world.place("mover", server_names(old_servers))
  world.set_limits(limit)
  world
}

// A test above shows that the groups are the connected sites, so this one can read the parts from
// them.
test "after any move, each part has its share of the limit" (
  crowds: [Crowd; 6],
  links: FewLinks,
  was_on: [Bool; 6],
  moves_to: FewServers,
  limit: Limit,
) {
  var world = crowded_world(crowds, links, was_on, limit)
  old_id = world.state.site("mover").group
  stays = moves_to.any(n => world.state.group_on("{n}") == old_id)
  brings_new_server = moves_to.any(n => world.state.group_on("{n}") is none)
  counted = world.state.sites_in(old_id).filter(site => stays or site != "mover")
  world.place("mover", server_names(moves_to))

  for id in world.state.groups.all().keys() {
    sites = world.state.sites_in(id)
    part = sites.count(site => counted.has(site))
    var expected: Int = limit
    while part > 0 and expected > 60 and (expected - 1) * counted.size >= limit * part {
      expected -= 1
    }

    if brings_new_server and sites.has("mover") { expected = min(expected, 60) }
    expect world.state.group(id).pace.limit == expected
  }
}

test "a removal leaves other sites as a report of no addresses does, and other groups alone" (
  crowds: [Crowd; 6],
  links: FewLinks,
  was_on: [Bool; 6],
  limit: Limit,
) {
  var world = crowded_world(crowds, links, was_on, limit)
  world.now += 1m
  for id in world.state.groups.all().keys() { _ = world.instruct(world.state.sites_in(id)[0]) }
  before = copy world.state
  old_id = before.site("mover").group
  var reported = copy world
  reported.place("mover", [])
  world.remove("mover")

  (state, expected) = (world.state, reported.state)
  expect state.sites.all().keys() == before.sites.all().keys().filter(name => name != "mover")
  expect state.groups.size() == expected.groups.size() - 1
  expect state.vacancies.all().to_list() == expected.vacancies.all().to_list()
  expect state.groups.has(old_id) == (before.site_count(old_id) > 1)
  for (name, site) in state.sites.all().to_list() {
    expect state.group(site.group) == expected.group_of(name)
    expect state.sites_in(site.group) == expected.sites_in(expected.site(name).group)
    expect (site.group == old_id) == (expected.site(name).group == old_id)
    if before.site(name).group != old_id {
      expect site == before.site(name) and state.group_of(name) == before.group_of(name)
    }
  }
}
