// Finds the parts that a group falls into when a site stops connecting them.
import ./state { State }

// `starts` has a site from each part, and may have several from one. Returns the sites of every
// part but the largest.
//
// It searches a little way from each start, and then further, until just one search is unfinished.
// So a small part can leave a huge group without a visit to all of that group's sites.
pub fn smaller_parts(state: State, starts: [Text], first_budget: Int = 16) -> List<List<Text>> {
  var parts = List<List<Text>>(), unfinished = copy starts, budget = first_budget
  while unfinished.size > 1 {
    var seen = Set<Text>()
    for start in replace(edit unfinished, []) {
      reached = connected_sites(state, start, budget)
      meets_earlier_search = seen.has_any(reached)
      seen.add_all(reached)
      if meets_earlier_search { continue }
      if reached.size < budget { parts.push(reached.keys()) } else { unfinished.push(start) }
    }

    budget *= 4
  }

  if unfinished.is_empty() and parts.find_max_by(part => part.size) is some(largest) {
    parts.remove(largest)
  }

  parts
}

// Returns `start` and the sites that shared servers connect it to, stopping at `budget` of them.
fn connected_sites(state: State, start: Str, budget: Int) -> Set<Text> {
  require budget > 1

  var to_visit: List<Text> = [start]
  var reached = Set.of(to_visit), visited_servers = Set<Text>()
  while to_visit.pop() is some(name) {
    for server in state.site(name).servers {
      if visited_servers.has(server) { continue }
      visited_servers.add(server)
      for row in state.sites.all_with_key(it => it.server, server) {
        neighbor = row.key()
        if reached.has(neighbor) { continue }
        reached.add(neighbor)
        if reached.size == budget { return reached }
        to_visit.push(neighbor)
      }
    }
  }

  reached
}
