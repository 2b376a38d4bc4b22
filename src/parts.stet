// Finds the parts that a group falls into when a site stops connecting them.
import ./state { State }
import ./validity { group_id, has_one_group_per_server, is_on }

// Returns whether none of these sites shares a server with a site outside them.
pub spec fn stands_alone(state: State, part: [Text]) -> Bool {
  every a: Text, b: Text, server: Text {
    if part.has(a) and is_on(state, a, server) and is_on(state, b, server) { part.has(b) }
  }
}

pub spec fn all_in_group(state: State, names: [Text], id: Text?) -> Bool {
  every name in names { group_id(state, name) == id }
}

// `starts` has a site from each part, and may have several from one. Returns the sites of every
// part but the largest.
//
// It searches a little way from each start, and then further, until just one search is unfinished.
// So a small part can leave a huge group without a visit to all of that group's sites.
pub fn smaller_parts(state: State, starts: [Text], first_budget: Int = 16) -> List<List<Text>> {
  spec id = group_id(state, starts.last() else "")
  spec is_one_group = has_one_group_per_server(state) and all_in_group(state, starts, id)

  claim every part in result { stands_alone(state, part) }
  claim if is_one_group {
    every part in result { all_in_group(state, part, id) }
  }

  var parts = List<List<Text>>(), unfinished = copy starts, budget = first_budget
  while unfinished.size > 1 {
    invariant if is_one_group {
      all_in_group(state, unfinished, id) and every part in parts { all_in_group(state, part, id) }
    }

    var seen = Set<Text>()
    for start in replace(edit unfinished, []) {
      reached = connected_sites(state, start, budget)
      meets_earlier_search = seen.has_any(reached)
      seen.add_all(reached)
      if meets_earlier_search { continue }
      if reached.size < budget { parts.push(reached.keys()) } else { unfinished.push(start) }
    }

    budget *= 4
  }

  if unfinished.is_empty() and parts.find_max_by(part => part.size) is some(largest) {
    parts.remove(largest)
  }

  parts
}

// Drops the smaller parts that will be joined to the largest again, once these sites of their group
// are connected. Searching with that connection in place could take a visit to the whole group.
pub fn drop_reconnected(edit parts: List<List<Text>>, sites: [Text]) {
  claim every part in parts { (old parts).has(part) }

  reaches_largest = sites.any(site => not parts.any(part => part.has(site)))
  if reaches_largest { parts.retain(part => not sites.any(site => part.has(site))) }
}

// Returns `start` and the sites that shared servers connect it to, stopping at `budget` of them.
fn connected_sites(state: State, start: Str, budget: Int) -> Set<Text> {
  require budget > 1
  claim if result.size < budget { stands_alone(state, result.keys()) }
  claim if has_one_group_per_server(state) {
    all_in_group(state, result.keys(), group_id(state, start))
  }

  var to_visit: List<Text> = [start]
  var reached = Set.of(to_visit), visited_servers = Set<Text>()
  while to_visit.pop() is some(name) {
    invariant stays_in_group(state, start, reached, to_visit)
    invariant covers_sites(state, reached, visited_servers)
    invariant covers_servers(state, reached, visited_servers, to_visit, none)

    servers = state.site(name).servers
    for done, server in servers {
      invariant reached.has(name) and stays_in_group(state, start, reached, to_visit)
      invariant covers_sites(state, reached, visited_servers)
      invariant covers_servers(state, reached, visited_servers, to_visit, name)
      invariant every i in 0..done { visited_servers.has(servers[i]) }

      if visited_servers.has(server) { continue }
      visited_servers.add(server)
      for row in state.sites.all_with_key(it => it.server, server) {
        invariant reached.has(name) and stays_in_group(state, start, reached, to_visit)
        invariant covers_servers(state, reached, visited_servers, to_visit, name)
        invariant every site: Text, visited: Text {
          if visited_servers.has(visited) and is_on(state, site, visited) {
            reached.has(site) or visited == server and _rest.rows_left().has(site)
          }
        }

        neighbor = row.key()
        if reached.has(neighbor) { continue }
        reached.add(neighbor)
        if reached.size == budget { return reached }
        to_visit.push(neighbor)
      }
    }
  }

  reached
}

spec fn stays_in_group(state: State, start: Str, reached: Set<Text>, to_visit: [Text]) -> Bool {
  (every site in to_visit { reached.has(site) }) and every site: Text {
    if has_one_group_per_server(state) and reached.has(site) {
      group_id(state, site) == group_id(state, start)
    }
  }
}

// Returns whether all the sites on the visited servers have been reached.
spec fn covers_sites(state: State, reached: Set<Text>, visited: Set<Text>) -> Bool {
  every site: Text, server: Text {
    if visited.has(server) and is_on(state, site, server) { reached.has(site) }
  }
}

// Returns whether all the servers of the sites that are finished with have been visited.
spec fn covers_servers(
  state: State,
  reached: Set<Text>,
  visited: Set<Text>,
  to_visit: [Text],
  current: Text?,
) -> Bool {
  every site: Text, server: Text {
    if reached.has(site) and is_on(state, site, server) {
      visited.has(server) or to_visit.has(site) or current == site
    }
  }
}
