// What a visit's outcome does to its site, and to that site's group.
import ./grouping { Placement }
import ./rules { sites_recover_slowly }
import ./site { Site }
import ./state { State }
import ./suspect { Suspect }
import ./validity { group_row, is_grouped, is_valid }

// The store only counts rows up to 1 << 50.
pub spec fn has_few_suspects(state: State, id: Text) -> Bool {
  2 * min(state.sites.rows_with(it => it.suspect_in, id).size(), 1 << 50)
    <= min(state.sites.rows_with(it => it.group, id).size(), 1 << 50)
}

// Trouble is put down to the site alone if it's already a suspect, like at most half its group.
fn spares_group(state: State, site: Site) -> Bool {
  claim result == (site.suspect is not none and has_few_suspects(state, site.group))

  site.suspect is not none and state.suspect_count(site.group) <= state.site_count(site.group) / 2
}

// Returns whether no rows have changed but the site's and its group's, and the site hasn't moved.
spec fn only_touches(before: State, after: State, name: Str) -> Bool {
  was = before.sites.row(name) else return false
  identical(after, State { ..before, sites: after.sites, groups: after.groups })
    and after.sites.differs_only_at(before.sites, name)
    and after.groups.differs_only_at(before.groups, was.group)
    and after.sites.row(name) is some(site)
    and site.group == was.group
    and site.servers == was.servers
}

// Trouble counts whoever reports it, since it may come late from a crawler that has lost the group.
pub fn record_trouble(edit state: State, name: Str, retry_after: Duration, now: Moment) {
  spec id = (old state).site(name).group
  spec was = (old state).site(name).suspect
  spec is_spared = was is not none and has_few_suspects(old state, id)

  claim only_touches(old state, state, name) and sites_recover_slowly(old state, state, now)
  claim if is_grouped(old state) { is_grouped(state) }
  claim if is_valid(old state) { is_valid(state) }
  claim group_row(old state, name) is some(before)
    and group_row(state, name) is some(after)
    and if is_spared {
      after.differs_only_in_shares(before)
        and after.only_lowers(before, name)
        and after.counted_toward_rise() == before.counted_toward_rise()
    } else {
      after.keeps_or_withdraws(before)
        and after.is_as_gentle_as(before)
        and after.is_cut_from(before, now)
    }

  claim state.sites.row(name)?.suspect is some(suspect)
    and suspect.latest_trouble >= now
    and (if was is some(earlier) { suspect.pace.is_no_faster_than(earlier.pace) })
    and if was?.pace.last_given() is some(given) { suspect.pace.limit <= max(given / 2, 1) }
  claim if retry_after > 0s {
    state.sites.row(name)?.paused_until is some(end) and end >= now + min(retry_after, 24h)
  }

  var site = state.site(name)
  var group = state.group(site.group)
  if not spares_group(state, site) { group.cut(now) }
  if edit site.suspect is some(suspect) {
    suspect.slow_down(now)
  } else {
    site.suspect = Suspect(group.pace.limit, state.site_count(site.group), now)
  }

  site.pause(retry_after, now)

  // If the clock was set back, the instruction in force may seem to start after the pause.
  group.cap_suspect(name, site.allowed_visits(min(group.instruction_start(), now)))
  state.groups.put(site.group, group)
  state.sites.put(name, site)
}

// A healthy visit may raise its group's limit, and raise a suspect's own or clear it. Beyond the
// conditions here, `Pace.recover` only raises a limit that's all assigned and is no longer held.
pub fn record_healthy(
  edit state: State,
  name: Str,
  crawler: Str,
  placement: Placement,
  now: Moment,
) {
  claim only_touches(old state, state, name) and sites_recover_slowly(old state, state, now)
  claim if is_valid(old state) { is_valid(state) }
  claim group_row(old state, name) is some(before)
    and group_row(state, name) is some(after)
    and after.keeps_or_withdraws(before)
    and after.shares == before.shares
    and after.pace.steady_until >= before.pace.steady_until
    and if after.pace.limit > before.pace.limit {
      before.crawler == crawler
        and after.counted_toward_rise() >= before.pace.limit
        and placement is :same_group
    }

  claim if placement is :other_group | :merged { identical(state, old state) }

  var site = state.site(name)
  group = state.group(site.group)
  if group.crawler != crawler { return }

  // Sites that have just joined a group weren't visited at its pace, so it may not be safe.
  if placement is :other_group | :merged { return }

  may_raise = not state.has_replaced_key(group)
  if may_raise and placement is :same_group {
    state.edit_group(site.group, stored => stored.recover(now))
  }

  edit suspect = site.suspect else return
  if suspect.can_be_cleared(now) {
    site.suspect = none
  } else if may_raise {
    suspect.recover(group.assigned_to(name), now)
  }

  state.sites.put(name, site)
}
