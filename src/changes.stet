// The terms in which claims compare the data before a change with the data after it. None of this
// runs.
import ./state { State }
import ./validity { group_id, group_row, latest_site }

// Returns whether no group is faster than it was, or has any new rates.
pub spec fn groups_only_slow(before: State, after: State) -> Bool {
  every id: Text {
    if after.groups.row(id) is some(group) {
      match before.groups.row(id) {
        some(was) => group.is_slowed_from(was)
        none => group.shares.is_empty()
      }
    }
  }
}

// Returns whether every site has all of its slowdown and its wait, whichever group it's now in.
pub spec fn sites_only_slow(before: State, after: State) -> Bool {
  every name: Text {
    if group_row(before, name) is some(was) {
      group_row(after, name) is some(group) and group.inherits_from(was)
    }
  }
}

// Returns whether the sites that have changed groups have all gone to new ones.
pub spec fn only_splits(before: State, after: State) -> Bool {
  every name: Text {
    if group_id(before, name) is some(was) {
      group_id(after, name) is some(id) and (id == was or before.groups.row(id) is none)
    }
  }
}

pub spec fn keeps_groups(before: State, after: State) -> Bool {
  every id: Text {
    if before.groups.row(id) is not none { after.groups.row(id) is not none }
  }
}

pub spec fn has_same_servers(before: State, after: State) -> Bool {
  every name: Text {
    after.sites.row(name)?.servers == before.sites.row(name)?.servers
  }
}

// Returns whether each site has just the own limit and the pause that it had, if any.
pub spec fn has_same_troubles(before: State, after: State) -> Bool {
  every name: Text {
    after.sites.row(name)?.suspect == before.sites.row(name)?.suspect
      and after.sites.row(name)?.paused_until == before.sites.row(name)?.paused_until
  }
}

// The same, counting the removed sites that aren't forgotten.
pub spec fn has_same_latest_troubles(before: State, after: State, now: Moment) -> Bool {
  every name: Text {
    latest_site(after, name, now)?.suspect == latest_site(before, name, now)?.suspect
      and latest_site(after, name, now)?.paused_until
        == latest_site(before, name, now)?.paused_until
  }
}

// Returns whether every group but this one is as it was, and has just the sites that it had.
pub spec fn leaves_other_groups(before: State, after: State, own: Text) -> Bool {
  every id: Text {
    if id != own and before.groups.row(id) is some(was) {
      after.groups.row(id) == was and every name: Text {
        (group_id(after, name) == id) == (group_id(before, name) == id)
      }
    }
  }
}

// Returns whether every group is as it was, apart from this site's rate.
pub spec fn only_changes_rate_of(before: State, after: State, name: Str) -> Bool {
  every id: Text {
    if before.groups.row(id) is some(was) {
      after.groups.row(id) is some(group)
        and group.differs_only_in_shares(was)
        and every i, share in was.shares { share.site == name or group.shares.get(i) == share }
    }
  }
}

// Returns whether the sites are as they were, apart from their turns and what suspects were given.
pub spec fn only_notes_turns_and_visits(before: State, after: State) -> Bool {
  every name: Text {
    (was, site) = (before.sites.row(name), after.sites.row(name))
    site?.group == was?.group
      and site?.servers == was?.servers
      and site?.paused_until == was?.paused_until
      and site?.suspect?.pace.limit == was?.suspect?.pace.limit
      and site?.suspect?.pace.steady_until == was?.suspect?.pace.steady_until
      and site?.suspect?.latest_trouble == was?.suspect?.latest_trouble
  }
}

// Returns whether each group is as it was, or was free and has an instruction that starts now.
pub spec fn only_renews(before: State, after: State, now: Moment) -> Bool {
  every id: Text {
    after.groups.row(id) == before.groups.row(id)
      or before.groups.row(id) is some(was)
        and now >= was.busy_until
        and after.groups.row(id)?.busy_until == now + 1m
  }
}
