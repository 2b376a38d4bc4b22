// Keeps the sites that share servers in one group.
import server/http
import server/saved_state { Tx }
import ./changes {
  groups_only_slow, has_same_latest_troubles, has_same_troubles, only_splits, sites_only_slow,
}
import ./group { Group }
import ./merges { merge_groups, surviving_group }
import ./removals { forget_if_due, restore }
import ./site { Site }
import ./splits { leave }
import ./state { State }
import ./turns { back_of_line }
import ./vacancies { Arrival, occupy }
import ./validity {
  group_id, group_row, is_grouped, is_unconnected, is_valid, latest_group, rates_are_for_members,
}

// A merge or a split rewrites every site on its smaller side, which may be a whole large host.
pub const route_options = http.Options { cpu: 20s, memory: 2 << 30 }

// What a report's addresses did to its site's group.
pub type Placement =
  | same_group
  // The same, but the group already has the highest limit that its new servers allow it for now.
  | same_group_without_room
  // The site is new, or has split off into a group with another id.
  | other_group
  | merged

// Records that the site is on these servers, and no longer on any others.
pub fn place(edit state: State, edit tx: Tx, name: Str, servers: List<Text>) -> Placement {
  claim groups_only_slow(old state, state)
  claim if is_grouped(old state) { is_grouped(state) and sites_only_slow(old state, state) }
  claim if is_valid(old state) { is_valid(state) }
  claim if (old state).sites.row(name)?.servers == servers { identical(state, old state) }
  claim if result is not :merged { only_splits(old state, state) }
  claim if result is :same_group | :same_group_without_room {
    group_id(state, name) == group_id(old state, name)
  }

  claim has_same_latest_troubles(old state, state, old tx.now)
  claim state.sites.row(name)?.servers == servers
  claim state.removed_sites.differs_only_at((old state).removed_sites, name)
  claim every other: Text {
    if other != name {
      (state.sites.row(other) is none) == ((old state).sites.row(other) is none)
    }
  }

  claim if (old state).sites.row(name) is none
      and latest_group(old state, name, old tx.now) is some(was) {
    group_row(state, name) is some(group) and group.is_as_gentle_as(was)
  }

  if state.sites.get(name) is some(site) {
    if site.servers == servers { return :same_group }

    // This comes first, so that the sites left behind never merge with those on the new servers.
    former_ids = leave(edit state, edit tx, name, servers)
    return join(edit state, edit tx, name, servers, former_ids)
  }

  forget_if_due(edit state, name, tx.now)
  starts_group = servers.all(server => state.first_site_on(server) is none)
  prove if starts_group { is_unconnected(state, name, servers) }
  placement = join(edit state, edit tx, name, servers, former_ids: [])
  restore(edit state, name, starts_group, tx.now)
  placement
}

// Puts the site on the servers, and merges all the groups that it connects. `former_ids` is what
// `leave` returned, and is empty for a new site.
fn join(
  edit state: State,
  edit tx: Tx,
  name: Str,
  servers: List<Text>,
  former_ids: [Text],
) -> Placement {
  claim groups_only_slow(old state, state)
  claim if is_grouped(old state) { is_grouped(state) and sites_only_slow(old state, state) }
  claim has_same_troubles(old state, state)
  claim if rates_are_for_members(old state) { rates_are_for_members(state) }
  claim every other: Text {
    if result is not :merged and group_id(old state, other) is some(id) {
      group_id(state, other) == id
    }
  }

  claim state.sites.row(name)?.servers == servers
  claim every other: Text {
    if other != name {
      (state.sites.row(other) is none) == ((old state).sites.row(other) is none)
    }
  }

  claim if result is :same_group | :same_group_without_room {
    group_id(state, name) == former_ids.first()
  }

  claim if is_unconnected(old state, name, servers) {
    result is not :merged
      and group_id(state, name) is some(id)
      and (old state).groups.row(id) is none
  }

  ids = state.connected_groups(name, servers)
  kept_id = surviving_group(state, ids) else start_group(edit state, edit tx)
  var kept = state.group(kept_id)
  arrival = Arrival { site: name, connected_ids: ids, former_ids }
  has_room = occupy(edit state, servers, arrival, edit kept, tx.now)
  merge_groups(edit state, ids, kept_id, kept, tx.now)
  put_in_group(edit state, name, servers, kept_id, tx.now)

  if ids.size > 1 { return :merged }
  if former_ids.first() != kept_id { return :other_group }
  if has_room { :same_group } else { :same_group_without_room }
}

fn start_group(edit state: State, edit tx: Tx) -> Text {
  crawler = state.least_busy_crawler() else panic("the crawler that's reporting is active")
  id = tx.new_id()
  state.groups.insert(id, Group(crawler, tx.now))
  id
}

// A new site joins the back of its group's line, and any other keeps its place.
fn put_in_group(edit state: State, name: Str, servers: List<Text>, id: Str, now: Moment) {
  site = state.sites.get(name)
    else Site { group: id, servers: [], waiting_since: back_of_line(state, id) else now }
  state.sites.put(name, Site { ..site, group: id, servers })
}
