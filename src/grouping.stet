// Keeps the sites that share servers in one group.
import server/saved_state { Tx }
import ./group { Group }
import ./parts { smaller_parts }
import ./site { Site }
import ./state { State }
import ./vacancies { occupy, vacate }

spec fn groups_only_slow(before: State, after: State) -> Bool {
  every id: Text {
    if before.groups.row(id) is some(was) and after.groups.row(id) is some(group) {
      group.is_slowed_from(was)
    }
  }
}

spec fn keeps_groups(before: State, after: State) -> Bool {
  every id: Text {
    if before.groups.row(id) is not none { after.groups.row(id) is not none }
  }
}

// Records that the site is on these servers, and no longer on any others. Returns whether that
// merged groups.
pub fn place(edit state: State, edit tx: Tx, name: Str, servers: List<Text>) -> Bool {
  claim groups_only_slow(old state, state)

  if state.sites.get(name) is some(site) {
    if site.servers == servers { return false }

    // This comes first, so that the sites left behind never merge with those on the new servers.
    leave(edit state, edit tx, name, site.servers.filter(server => not servers.has(server)))
  }

  join(edit state, edit tx, name, servers)
}

// Takes the site off the servers, and splits its group if it was what held that together.
fn leave(edit state: State, edit tx: Tx, name: Str, left_servers: [Text]) {
  claim groups_only_slow(old state, state) and keeps_groups(old state, state)

  var site = state.site(name)
  site.servers.retain(server => not left_servers.has(server))
  state.sites.put(name, site)

  var starts = List<Text>()
  for server in left_servers {
    match state.first_site_on(server) {
      some(neighbor) => starts.push(neighbor)
      none => vacate(edit state, server, site.group, tx.now)
    }
  }

  starts.push(name)
  for part in smaller_parts(state, starts) {
    // Each part starts as a copy of the group, and so has its crawler, its pace and its wait.
    state.edit_group(site.group, group => group.withdraw())
    id = tx.new_id()
    state.groups.insert(id, state.group(site.group))
    move_sites(edit state, part, id)
  }
}

// Puts the site on the servers, and merges all the groups that it connects. Returns whether there
// were several.
fn join(edit state: State, edit tx: Tx, name: Str, servers: List<Text>) -> Bool {
  claim groups_only_slow(old state, state)

  var ids = List<Text>()
  if state.sites.get(name) is some(site) { ids.push(site.group) }
  for server in servers {
    if state.group_on(server) is some(id) { ids.push_unique(id) }
  }

  // The largest group keeps its id and its crawler, so that the fewest sites have to change.
  kept_id = ids.max_by(id => state.site_count(id)) else start_group(edit state, edit tx)
  var kept = state.group(kept_id)
  spec start = state
  for server in servers {
    invariant identical(state.groups, start.groups) and kept.is_slowed_from(start.group(kept_id))

    if state.group_on(server) is none { occupy(edit state, server, kept_id, edit kept, tx.now) }
  }

  for id in ids {
    invariant groups_only_slow(old state, state) and kept.is_slowed_from(start.group(kept_id))

    if id == kept_id { continue }
    kept.absorb(state.group(id), tx.now)
    move_sites(edit state, state.sites.all_with_key(it => it.group, id).keys(), kept_id)
    state.groups.remove(id)
  }

  state.groups.put(kept_id, kept)
  state.sites.put(name, Site { group: kept_id, servers })
  ids.size > 1
}

fn start_group(edit state: State, edit tx: Tx) -> Text {
  crawler = state.least_busy_crawler() else panic("the crawler that's reporting is active")
  id = tx.new_id()
  state.groups.insert(id, Group(crawler, tx.now))
  id
}

fn move_sites(edit state: State, names: [Text], group_id: Str) {
  for name in names {
    state.sites.put(name, Site { ..state.site(name), group: group_id })
  }
}
