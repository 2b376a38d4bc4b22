// Keeps the sites that share servers in one group.
import server/http
import server/saved_state { Tx }
import ./group { Group }
import ./pace { Limit, limit_for_part, max_limit }
import ./parts { all_in_group, drop_reconnected, smaller_parts }
import ./removals { forget_if_due }
import ./rules { no_site_is_hurried }
import ./site { RemovedSite, Site }
import ./state { State }
import ./turns { back_of_line }
import ./vacancies { Arrival, occupy, vacate }
import ./validity {
  group_id, group_row, is_grouped, is_on, is_valid, latest_group, latest_site,
  rates_are_for_members,
}

// A merge or a split rewrites every site on its smaller side, which may be a whole large host.
pub const route_options = http.Options { cpu: 20s, memory: 2 << 30 }

// Returns whether no group is faster than it was, or has any new rates.
spec fn groups_only_slow(before: State, after: State) -> Bool {
  every id: Text {
    if after.groups.row(id) is some(group) {
      match before.groups.row(id) {
        some(was) => group.is_slowed_from(was)
        none => group.shares.is_empty()
      }
    }
  }
}

// Returns whether every site has all of its slowdown and its wait, whichever group it's now in.
spec fn sites_only_slow(before: State, after: State) -> Bool {
  every name: Text {
    if group_row(before, name) is some(was) {
      group_row(after, name) is some(group) and group.inherits_from(was)
    }
  }
}

// Returns whether the sites that have changed groups have all gone to new ones.
spec fn only_splits(before: State, after: State) -> Bool {
  every name: Text {
    if group_id(before, name) is some(was) {
      group_id(after, name) is some(id) and (id == was or before.groups.row(id) is none)
    }
  }
}

spec fn keeps_groups(before: State, after: State) -> Bool {
  every id: Text {
    if before.groups.row(id) is not none { after.groups.row(id) is not none }
  }
}

spec fn has_same_servers(before: State, after: State) -> Bool {
  every name: Text {
    after.sites.row(name)?.servers == before.sites.row(name)?.servers
  }
}

// Returns whether each site has just the own limit and the pause that it had, if any.
spec fn has_same_troubles(before: State, after: State) -> Bool {
  every name: Text {
    after.sites.row(name)?.suspect == before.sites.row(name)?.suspect
      and after.sites.row(name)?.paused_until == before.sites.row(name)?.paused_until
  }
}

// The same, counting the removed sites that aren't forgotten.
spec fn has_same_latest_troubles(before: State, after: State, now: Moment) -> Bool {
  every name: Text {
    latest_site(after, name, now)?.suspect == latest_site(before, name, now)?.suspect
      and latest_site(after, name, now)?.paused_until
        == latest_site(before, name, now)?.paused_until
  }
}

// Returns whether every group but this one is as it was, and has just the sites that it had.
spec fn leaves_other_groups(before: State, after: State, own: Text) -> Bool {
  every id: Text {
    if id != own and before.groups.row(id) is some(was) {
      after.groups.row(id) == was and every name: Text {
        (group_id(after, name) == id) == (group_id(before, name) == id)
      }
    }
  }
}

// What a site's new servers mean for a healthy visit in the same report. `top_limit` is the most
// that its group may start at on those that had no sites.
pub data Placement { has_merged: Bool = false, top_limit: Limit = max_limit }

// Records that the site is on these servers, and no longer on any others.
pub fn place(edit state: State, edit tx: Tx, name: Str, servers: List<Text>) -> Placement {
  claim groups_only_slow(old state, state)
  claim if is_grouped(old state) { is_grouped(state) and sites_only_slow(old state, state) }
  claim if is_valid(old state) { is_valid(state) }
  claim if (old state).sites.row(name)?.servers == servers { identical(state, old state) }
  claim if not result.has_merged { only_splits(old state, state) }
  claim has_same_latest_troubles(old state, state, old tx.now)
  claim state.sites.row(name)?.servers == servers
  claim state.removed_sites.differs_only_at((old state).removed_sites, name)
  claim every other: Text {
    if other != name {
      (state.sites.row(other) is none) == ((old state).sites.row(other) is none)
    }
  }

  claim if (old state).sites.row(name) is none
      and latest_group(old state, name, old tx.now) is some(was) {
    group_row(state, name) is some(group) and group.is_as_gentle_as(was)
  }

  if state.sites.get(name) is some(site) {
    if site.servers == servers { return Placement {} }

    // This comes first, so that the sites left behind never merge with those on the new servers.
    parts = leave(edit state, edit tx, name, servers)
    return join(edit state, edit tx, name, servers, parts)
  }

  forget_if_due(edit state, name, tx.now)
  placement = join(edit state, edit tx, name, servers, parts: [])
  restore(edit state, name, tx.now)
  placement
}

// Takes the site off its servers, and then out of the sites, along with the group that's left to
// it.
pub fn remove(edit state: State, edit tx: Tx, name: Str) {
  claim state.sites.row(name) is none and state.removed_sites.row(name) is not none
  claim state.removed_sites.differs_only_at((old state).removed_sites, name)
  claim if is_grouped(old state) {
    leaves_other_groups(old state, state, (old state).site(name).group)
  }

  claim if is_valid(old state) {
    is_valid(state) and no_site_is_hurried(old state, state, old tx.now)
  }

  claim groups_only_slow(old state, state)
    and has_same_latest_troubles(old state, state, old tx.now)

  if not state.site(name).servers.is_empty() { _ = leave(edit state, edit tx, name, []) }
  site = state.site(name)
  var group = state.group(site.group)
  group.withdraw()
  state.removed_sites.put(name, RemovedSite { site, group, removed_at: tx.now })
  state.sites.remove(name)
  if state.site_count(site.group) != 0 { panic("a site with no servers is alone in its group") }
  state.groups.remove(site.group)
}

// If the site has just joined as a new one but was removed before, gives it back what slowed it.
fn restore(edit state: State, name: Str, now: Moment) {
  removed = state.removed_sites.get(name) else return
  joined = state.site(name)
  state.sites.put(name, Site { ..removed.site, group: joined.group, servers: joined.servers })
  state.edit_group(joined.group, group => group.absorb(removed.group, now))
  state.removed_sites.remove(name)
}

// Takes the site off all but its next servers, and splits its group unless those hold it together.
// Returns the ids of the parts.
fn leave(edit state: State, edit tx: Tx, name: Str, next_servers: [Text]) -> List<Text> {
  claim groups_only_slow(old state, state) and keeps_groups(old state, state)
  claim if is_grouped(old state) { is_grouped(state) and sites_only_slow(old state, state) }
  claim if is_valid(old state) { rates_are_for_members(state) }
  claim only_splits(old state, state) and has_same_troubles(old state, state)
  claim if is_grouped(old state) {
    leaves_other_groups(old state, state, (old state).site(name).group)
  }

  claim every other: Text {
    (state.sites.row(other) is none) == ((old state).sites.row(other) is none)
  }

  var site = state.site(name)
  left_servers = site.servers.filter(server => not next_servers.has(server))
  site.servers.retain(server => not left_servers.has(server))
  state.sites.put(name, site)

  var starts = List<Text>()
  for server in left_servers {
    invariant if is_grouped(old state) { all_in_group(state, starts, site.group) }

    match state.first_site_on(server) {
      some(neighbor) => starts.push(neighbor)
      none => vacate(edit state, server, name, tx.now)
    }
  }

  starts.push(name)
  var parts = smaller_parts(state, starts)
  drop_reconnected(edit parts, sites_to_connect(state, name, next_servers))
  if parts.is_empty() { return [site.group] }

  var ids: List<Text> = [site.group]
  spec unsplit = state
  for part in parts {
    invariant has_same_servers(unsplit, state) and has_same_troubles(old state, state)
    invariant only_splits(old state, state) and keeps_groups(old state, state)
    invariant groups_only_slow(old state, state)
    invariant if is_grouped(old state) { is_grouped(state) and sites_only_slow(old state, state) }
    invariant if is_valid(old state) { rates_are_for_members(state) }
    invariant if is_grouped(old state) { leaves_other_groups(old state, state, site.group) }
    invariant every id in ids { id == site.group or (old state).groups.row(id) is none }

    prove if is_grouped(old state) { all_in_group(unsplit, part, site.group) }

    // Each part starts as a copy of the group, and so has its crawler, its pace and its wait.
    state.edit_group(site.group, group => group.withdraw())
    id = tx.new_id()
    state.groups.insert(id, state.group(site.group))
    move_sites(edit state, part, id)
    ids.push(id)
  }

  share_limit(edit state, ids, name, next_servers)
  ids
}

// Lowers the limit of each group that a split has left, to suit its number of sites.
fn share_limit(edit state: State, ids: [Text], name: Str, next_servers: [Text]) {
  claim identical(state, State { ..old state, groups: state.groups })
  claim groups_only_slow(old state, state) and keeps_groups(old state, state)
  claim every id: Text {
    ids.has(id) or state.groups.row(id) == (old state).groups.row(id)
  }

  // A site that leaves all of the old group's servers is alone in its group, which isn't a part.
  stays = next_servers.any(server => state.group_on(server) is some(id) and ids.has(id))
  counted = ids.filter(id => stays or id != state.site(name).group)
  whole = counted.sum(id => state.site_count(id))

  // The site is about to join these again, so they count as one part.
  rejoined = connected_groups(state, name, next_servers).filter(id => ids.has(id))
  rejoined_size = rejoined.sum(id => state.site_count(id))
  for id in counted {
    size = if rejoined.has(id) { rejoined_size } else { state.site_count(id) }
    state.edit_group(id, group => group.lower_limit(limit_for_part(group.pace.limit, size, whole)))
  }
}

// Returns the site, and one from each of these servers that its group is already on.
fn sites_to_connect(state: State, name: Str, servers: [Text]) -> List<Text> {
  id = state.site(name).group
  var sites = servers.filter_map(server => state.first_site_on(server))
  sites.retain(site => state.site(site).group == id)
  sites.push(name)
  sites
}

// Puts the site on the servers, and merges all the groups that it connects. `parts` has the ids
// that `leave` returned, if any.
fn join(
  edit state: State,
  edit tx: Tx,
  name: Str,
  servers: List<Text>,
  parts: [Text],
) -> Placement {
  claim groups_only_slow(old state, state)
  claim if is_grouped(old state) { is_grouped(state) and sites_only_slow(old state, state) }
  claim has_same_troubles(old state, state)
  claim if rates_are_for_members(old state) { rates_are_for_members(state) }
  claim every other: Text {
    if not result.has_merged and group_id(old state, other) is some(id) {
      group_id(state, other) == id
    }
  }

  claim state.sites.row(name)?.servers == servers
  claim every other: Text {
    if other != name {
      (state.sites.row(other) is none) == ((old state).sites.row(other) is none)
    }
  }

  ids = connected_groups(state, name, servers)

  // The largest group keeps its id and its crawler, so that the fewest sites have to change.
  kept_id = ids.max_by(id => state.site_count(id)) else start_group(edit state, edit tx, name)
  var kept = state.group(kept_id)
  spec start = state
  arrival = Arrival { site: name, groups: ids, parts }
  var top_limit: Limit = max_limit
  for server in servers {
    if state.group_on(server) is not none { continue }
    top_limit = min(top_limit, occupy(edit state, server, arrival, edit kept, tx.now))
  }

  for done, id in ids {
    invariant has_same_servers(old state, state) and has_same_troubles(old state, state)
    invariant has_moved_sites(old state, state, ids[..done], kept_id)
    invariant has_absorbed(old state, state, ids[..done], kept)
    invariant groups_only_slow(old state, state) and kept.is_slowed_from(start.group(kept_id))

    if id == kept_id { continue }
    kept.merge(state.group(id), tx.now)
    move_sites(edit state, state.sites.all_with_key(it => it.group, id).keys(), kept_id)
    state.groups.remove(id)
  }

  state.groups.put(kept_id, kept)
  site = state.sites.get(name) else Site {
    group: kept_id,
    servers: [],
    waiting_since: back_of_line(state, kept_id) else tx.now,
  }

  state.sites.put(name, Site { ..site, group: kept_id, servers })
  Placement { has_merged: ids.size > 1, top_limit }
}

// Returns whether the sites of these groups, and no others, have gone to the one that's kept.
spec fn has_moved_sites(before: State, after: State, ids: [Text], kept_id: Text) -> Bool {
  every name: Text {
    group_id(after, name)
      == if group_id(before, name) is some(id) and ids.has(id) {
        some(kept_id)
      } else {
        group_id(before, name)
      }
  }
}

// Returns whether `kept` has the slowdowns and waits of these groups, and the others are unchanged.
spec fn has_absorbed(before: State, after: State, ids: [Text], kept: Group) -> Bool {
  every id: Text {
    if before.groups.row(id) is some(was) {
      if ids.has(id) { kept.inherits_from(was) } else { after.groups.row(id) == was }
    }
  }
}

// Returns the ids of the site's own group, and of those on the servers.
fn connected_groups(state: State, name: Str, servers: [Text]) -> List<Text> {
  claim if group_id(state, name) is some(id) { result.has(id) }
  claim every other: Text, server: Text {
    if is_grouped(state) and servers.has(server) and is_on(state, other, server) {
      group_id(state, other) is some(id) and result.has(id)
    }
  }

  var ids = List<Text>()
  if state.sites.get(name) is some(site) { ids.push(site.group) }
  for server in servers {
    if state.group_on(server) is some(id) { ids.push_unique(id) }
  }

  ids
}

fn start_group(edit state: State, edit tx: Tx, site: Str) -> Text {
  crawler = state.least_busy_crawler() else panic("the crawler that's reporting is active")
  is_cut = state.removed_sites.get(site) is some(removed) and removed.group.is_cut
  id = tx.new_id()
  state.groups.insert(id, Group(crawler, tx.now, is_cut))
  id
}

fn move_sites(edit state: State, names: [Text], id: Str) {
  claim identical(state, State { ..old state, sites: state.sites })
  claim every name: Text {
    group_id(state, name) == if names.has(name) { some(id) } else { group_id(old state, name) }
  }

  claim every name in names { group_id(old state, name) is not none }
  claim has_same_servers(old state, state) and has_same_troubles(old state, state)

  for name in names {
    state.sites.put(name, Site { ..state.site(name), group: id })
  }
}
