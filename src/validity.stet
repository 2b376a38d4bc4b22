// What's true of all the stored data. A new store starts out that way, and `State.rules` proves
// that every change keeps it so. None of this runs.
import ./group { Group }
import ./removals { RemovedSite }
import ./site { Site }
import ./state { State }

pub spec fn is_on(state: State, name: Str, server: Str) -> Bool {
  state.sites.row(name) is some(site) and site.servers.has(server)
}

pub spec fn group_id(state: State, name: Str) -> Text? { state.sites.row(name)?.group }

pub spec fn group_row(state: State, name: Str) -> Group? {
  id = group_id(state, name) else return none
  state.groups.row(id)
}

// Returns what's kept of a site that was removed less than a week ago.
spec fn recent_removal(state: State, name: Str, now: Moment) -> RemovedSite? {
  removed = state.removed_sites.row(name) else return none
  if removed.removed_at is some(then) and now - then >= 24h * 7 { none } else { removed }
}

// Returns the site, even if it was removed in the last week.
pub spec fn latest_site(state: State, name: Str, now: Moment) -> Site? {
  state.sites.row(name) else recent_removal(state, name, now)?.site
}

// Returns the site's group, or the one that it had if it was removed in the last week.
pub spec fn latest_group(state: State, name: Str, now: Moment) -> Group? {
  if state.sites.row(name) is none {
    recent_removal(state, name, now)?.group
  } else {
    group_row(state, name)
  }
}

// Returns whether the site is new, and would be the only one on these servers.
pub spec fn is_unconnected(state: State, name: Str, servers: [Text]) -> Bool {
  state.sites.row(name) is none and every other: Text, server: Text {
    if servers.has(server) { not is_on(state, other, server) }
  }
}

pub spec fn has_one_group_per_server(state: State) -> Bool {
  every a: Text, b: Text, server: Text {
    if is_on(state, a, server) and is_on(state, b, server) {
      group_id(state, a) == group_id(state, b)
    }
  }
}

pub spec fn is_grouped(state: State) -> Bool {
  has_one_group_per_server(state) and every name: Text {
    if group_id(state, name) is some(id) { state.groups.row(id) is not none }
  }
}

// So no site is in the instructions of two groups.
pub spec fn rates_are_for_members(state: State) -> Bool {
  every id: Text {
    if state.groups.row(id) is some(group) {
      every share in group.shares { group_id(state, share.site) == id }
    }
  }
}

// Returns whether the group's instruction has no site twice, and none above what its owner allows.
pub spec fn suits_owners(state: State, group: Group) -> Bool {
  group.shares.all_distinct(share => share.site) and every share in group.shares {
    share.visits <= state.wishes_for(share.site).allowed_visits(group.instruction_start())
  }
}

pub spec fn all_suit_owners(state: State) -> Bool {
  every id: Text {
    if state.groups.row(id) is some(group) { suits_owners(state, group) }
  }
}

// Returns whether an instruction that starts at this time may give the site this many visits.
// Adding a minute to both sides only matters in a Moment's last minute, where sums are clamped.
pub spec fn suits_site(site: Site, visits: Int, starts: Moment) -> Bool {
  (if site.suspect is some(suspect) { visits <= suspect.pace.limit })
    and if site.paused_until is some(end) { visits == 0 or end + 1m <= starts + 1m }
}

pub spec fn all_suit_sites(state: State) -> Bool {
  every id: Text {
    if state.groups.row(id) is some(group) {
      every share in group.shares {
        if state.sites.row(share.site) is some(site) {
          suits_site(site, share.visits, group.instruction_start())
        }
      }
    }
  }
}

// So a key that's registered later finds no instruction waiting for it.
spec fn rates_are_for_issued_keys(state: State) -> Bool {
  every id: Text {
    if state.groups.row(id) is some(group) and not group.shares.is_empty() {
      state.crawlers.row(group.crawler) is some(crawler) and group.key_number <= crawler.key_number
    }
  }
}

// So a removed site is in no group, and by `rates_are_for_members` in no instruction.
spec fn removed_sites_are_gone(state: State) -> Bool {
  every name: Text {
    if state.removed_sites.row(name) is some(removed) {
      state.sites.row(name) is none and removed.group.shares.is_empty()
    }
  }
}

pub spec fn is_valid(state: State) -> Bool {
  is_grouped(state)
    and rates_are_for_members(state)
    and all_suit_owners(state)
    and all_suit_sites(state)
    and rates_are_for_issued_keys(state)
    and removed_sites_are_gone(state)
}

pub proof fn new_state_is_valid() { claim is_valid(State {}) }
