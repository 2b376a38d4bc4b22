// Takes a site off servers, and splits the group that it was holding together.
import server/saved_state { Tx }
import ./changes {
  groups_only_slow, has_same_servers, has_same_troubles, keeps_groups, leaves_other_groups,
  only_splits, sites_only_slow,
}
import ./pace { limit_for_part }
import ./parts { all_in_group, drop_reconnected, smaller_parts }
import ./state { State }
import ./vacancies { vacate }
import ./validity { group_id, is_grouped, is_valid, rates_are_for_members }

// Takes the site off all but its next servers, and splits its group unless those hold it together.
// Returns the ids of the groups that its group has become, starting with the old id.
pub fn leave(edit state: State, edit tx: Tx, name: Str, next_servers: [Text]) -> List<Text> {
  claim groups_only_slow(old state, state) and keeps_groups(old state, state)
  claim if is_grouped(old state) { is_grouped(state) and sites_only_slow(old state, state) }
  claim if is_valid(old state) { rates_are_for_members(state) }
  claim result.first() == group_id(old state, name)
  claim only_splits(old state, state) and has_same_troubles(old state, state)
  claim if is_grouped(old state) {
    leaves_other_groups(old state, state, (old state).site(name).group)
  }

  claim every other: Text {
    (state.sites.row(other) is none) == ((old state).sites.row(other) is none)
  }

  var site = state.site(name)
  left_servers = site.servers.filter(server => not next_servers.has(server))
  site.servers.retain(server => not left_servers.has(server))
  state.sites.put(name, site)

  var starts = List<Text>()
  for server in left_servers {
    invariant if is_grouped(old state) { all_in_group(state, starts, site.group) }

    match state.first_site_on(server) {
      some(neighbor) => starts.push(neighbor)
      none => vacate(edit state, server, name, tx.now)
    }
  }

  starts.push(name)
  var parts = smaller_parts(state, starts)
  drop_reconnected(edit parts, sites_to_connect(state, name, next_servers))
  if parts.is_empty() { return [site.group] }

  var ids: List<Text> = [site.group]
  spec unsplit = state
  for part in parts {
    invariant has_same_servers(unsplit, state) and has_same_troubles(old state, state)
    invariant only_splits(old state, state) and keeps_groups(old state, state)
    invariant groups_only_slow(old state, state)
    invariant if is_grouped(old state) { is_grouped(state) and sites_only_slow(old state, state) }
    invariant if is_valid(old state) { rates_are_for_members(state) }
    invariant if is_grouped(old state) { leaves_other_groups(old state, state, site.group) }
    invariant ids.first() == site.group
    invariant every id in ids { id == site.group or (old state).groups.row(id) is none }

    prove if is_grouped(old state) { all_in_group(unsplit, part, site.group) }

    // Each part starts as a copy of the group, and so has its crawler, its pace and its wait.
    state.edit_group(site.group, group => group.withdraw())
    id = tx.new_id()
    state.groups.insert(id, state.group(site.group))
    state.move_sites(part, id)
    ids.push(id)
  }

  share_limit(edit state, ids, name, next_servers)
  ids
}

// Lowers the limit of each group that a split has left, to suit its number of sites.
fn share_limit(edit state: State, ids: [Text], name: Str, next_servers: [Text]) {
  claim identical(state, State { ..old state, groups: state.groups })
  claim groups_only_slow(old state, state) and keeps_groups(old state, state)
  claim every id: Text {
    ids.has(id) or state.groups.row(id) == (old state).groups.row(id)
  }

  // A site that leaves all of the old group's servers is alone in its group, which isn't a part.
  stays = next_servers.any(server => state.group_on(server) is some(id) and ids.has(id))
  counted = ids.filter(id => stays or id != state.site(name).group)
  whole = counted.sum(id => state.site_count(id))

  // The site is about to join these again, so they count as one part.
  rejoined = state.connected_groups(name, next_servers).filter(id => ids.has(id))
  rejoined_size = rejoined.sum(id => state.site_count(id))
  for id in counted {
    size = if rejoined.has(id) { rejoined_size } else { state.site_count(id) }
    state.edit_group(id, group => group.lower_limit(limit_for_part(group.pace.limit, size, whole)))
  }
}

// Returns the site, and one from each of these servers that its group is already on.
fn sites_to_connect(state: State, name: Str, servers: [Text]) -> List<Text> {
  id = state.site(name).group
  var sites = servers.filter_map(server => state.first_site_on(server))
  sites.retain(site => state.site(site).group == id)
  sites.push(name)
  sites
}
