// Decides which sites an instruction covers, and holds each to its owner's wishes and own limit.
import ./pace { Limit }
import ./shares { Allowance, Share }
import ./site { Site }
import ./state { State }
import ./validity { group_id, is_valid, suits_site }

spec fn may_visit(state: State, id: Str, name: Str, now: Moment) -> Bool {
  site = state.sites.row(name) else return false
  site.group == id
    and site.servers.size > 0
    and not site.is_paused(now)
    and state.wishes_for(name).allowed_visits(now) > 0
}

// Returns whether the sites are as they were, apart from their turns and what suspects were given.
pub spec fn only_notes_visits(before: State, after: State) -> Bool {
  every name: Text {
    (was, site) = (before.sites.row(name), after.sites.row(name))
    site?.group == was?.group
      and site?.servers == was?.servers
      and site?.paused_until == was?.paused_until
      and site?.suspect?.pace.limit == was?.suspect?.pace.limit
      and site?.suspect?.pace.steady_until == was?.suspect?.pace.steady_until
      and site?.suspect?.latest_trouble == was?.suspect?.latest_trouble
  }
}

// Returns whether each group is as it was, or was free and has an instruction that starts now.
pub spec fn only_renews(before: State, after: State, now: Moment) -> Bool {
  every id: Text {
    after.groups.row(id) == before.groups.row(id)
      or before.groups.row(id) is some(was)
        and now >= was.busy_until
        and after.groups.row(id)?.busy_until == now + 1m
  }
}

// Gives the group a new instruction, if its last one is over.
pub fn renew_instruction(edit state: State, id: Str, now: Moment) {
  claim only_notes_visits(old state, state) and only_renews(old state, state, now)
  claim if is_valid(old state) { is_valid(state) }
  claim if not (old state).group(id).is_busy(now) and state.group(id).is_busy(now) {
    every share in state.group(id).shares {
      share.visits <= state.wishes_for(share.site).allowed_visits(now)
    }
  }

  // A group that's free gets some visits, if it has a site that may be visited.
  claim every name: Text {
    if may_visit(old state, id, name, now)
        and (old state).groups.row(id) is some(was)
        and now >= was.busy_until {
      state.groups.row(id) is some(renewed)
        and renewed.busy_until == now + 1m
        and renewed.key_number == state.crawlers.row(renewed.crawler)?.key_number
        and renewed.shares.sum(share => share.visits) > 0
    }
  }

  var group = state.group(id)
  if group.is_busy(now) { return }
  var allowances = next_sites(state, id, group.last_served, group.pace.limit + 1, now)
  if allowances.is_empty() { return }
  is_scarce = allowances.size > group.pace.limit
  if is_scarce {
    keep_first_in_line(state, id, edit allowances, group.pace.limit, now)
  }

  group.instruct(allowances, state.crawler(group.crawler).key_number, now)
  prove every i in 0..group.shares.size {
    state.sites.row(group.shares[i].site) is some(site)
      and suits_site(site, group.shares[i].visits, now)
  }

  state.groups.put(id, group)
  prove if is_valid(old state) { is_valid(state) }
  if state.suspect_count(id) > 0 { note_given(edit state, state.group(id).shares) }
  if is_scarce { send_to_back(edit state, state.group(id).shares, now) }
}

// Returns whether these are different sites of the group, each with a ceiling that suits it.
spec fn are_allowed(state: State, id: Str, allowances: [Allowance], now: Moment) -> Bool {
  allowances.all_distinct(allowance => allowance.site) and every allowance in allowances {
    0 < allowance.ceiling <= state.wishes_for(allowance.site).allowed_visits(now)
      and state.sites.row(allowance.site) is some(site)
      and site.group == id
      and suits_site(site, allowance.ceiling, now)
  }
}

// Leaves `count` sites that have waited longest, given more than that from `next_sites`.
fn keep_first_in_line(
  state: State,
  id: Str,
  edit allowances: List<Allowance>,
  count: Limit,
  now: Moment,
) {
  require allowances.size > count
  claim allowances.size == count
  claim if are_allowed(state, id, old allowances, now) { are_allowed(state, id, allowances, now) }

  // Sites that share the front of the line, as all do at first, carry on in order of name.
  allowances.truncate(count)
  front = front_of_line(state, id)
  if allowances.any(allowance => state.site(allowance.site).waiting_since != front) {
    allowances = longest_waiting(state, id, count, now)
  }
}

fn front_of_line(state: State, id: Str) -> Moment? {
  state.sites.all_by(it => it.line).under(id).limit(1).values().first()?.waiting_since
}

pub fn back_of_line(state: State, id: Str) -> Moment? {
  state.sites.all_by(it => it.line).under(id).reversed().limit(1).values().first()?.waiting_since
}

// These times are later than any other in the group, even if the clock was set back, since a group
// waits out the instructions of all its sites.
fn send_to_back(edit state: State, shares: [Share], now: Moment) {
  claim identical(state, State { ..old state, sites: state.sites })
  claim only_notes_visits(old state, state)
  claim if is_valid(old state) { is_valid(state) }

  for i, share in shares {
    waiting_since = now + 1us * (i + 1)
    state.sites.put(share.site, Site { ..state.site(share.site), waiting_since })
  }
}

// A suspect remembers its share as it's first given, since the group's copy may be lowered or lost.
fn note_given(edit state: State, shares: [Share]) {
  claim identical(state, State { ..old state, sites: state.sites })
  claim only_notes_visits(old state, state)
  claim if is_valid(old state) { is_valid(state) }

  for share in shares {
    var site = state.site(share.site)
    edit suspect = site.suspect else continue
    suspect.note_given(share.visits)
    state.sites.put(share.site, site)
  }
}

// Returns up to `count` of the group's sites that may be visited. They go in order of name,
// starting after `last_served` and wrapping around.
fn next_sites(
  state: State,
  id: Str,
  last_served: Text,
  count: Int,
  now: Moment,
) -> List<Allowance> {
  claim result.all_distinct(allowance => allowance.site)
  claim every allowance in result {
    group_id(state, allowance.site) == id and allowance.ceiling > 0
  }

  claim every name: Text {
    if count > 0 and may_visit(state, id, name, now) { result.size > 0 }
  }

  claim every allowance in result {
    allowance.ceiling <= state.wishes_for(allowance.site).allowed_visits(now)
  }

  claim every allowance in result {
    state.sites.row(allowance.site) is some(site) and suits_site(site, allowance.ceiling, now)
  }

  var allowances = List<Allowance>()
  for pass, has_wrapped in [false, true] {
    invariant allowances.all_distinct(allowance => allowance.site)
    invariant every allowance in allowances {
      pass == 2 or pass == 1 and allowance.site > last_served
    }

    invariant every name: Text {
      if allowances.is_empty() and may_visit(state, id, name, now) {
        pass == 0 or pass == 1 and name <= last_served
      }
    }

    members = state.sites.all_with_key(it => it.group, id)
    rows = if has_wrapped { members.through(last_served) } else { members.after(last_served) }
    for row in rows {
      invariant allowances.all_distinct(allowance => allowance.site)
      invariant every allowance in allowances { not _rest.rows_left().has(allowance.site) }
      invariant every allowance in allowances { has_wrapped or allowance.site > last_served }
      invariant every name: Text {
        if allowances.is_empty() and may_visit(state, id, name, now) {
          _rest.rows_left().has(name) or not has_wrapped and name <= last_served
        }
      }

      if allowances.size == count { return allowances }
      allowances.push(allowance_for(state, row.key(), row.value(), now) else continue)
    }
  }

  allowances
}

// Returns the first `count` sites in the group's line that may be visited. The others keep their
// places.
fn longest_waiting(state: State, id: Str, count: Limit, now: Moment) -> List<Allowance> {
  claim result.size == count and are_allowed(state, id, result, now)

  var allowances = List<Allowance>(), chosen = Set<Text>()
  for row in state.sites.all_by(it => it.line).under(id) {
    invariant are_allowed(state, id, allowances, now)
    invariant every allowance in allowances { chosen.has(allowance.site) }

    name = row.key()
    site = state.site(name)
    allowance = allowance_for(state, name, site, now) else continue

    // A proof can't see which rows an ordered walk of these indexes gives.
    if site.group != id or chosen.has(name) { panic("a group's line has each of its sites once") }

    chosen.add(name)
    allowances.push(allowance)
    if allowances.size == count { return allowances }
  }

  panic("the group has that many sites that may be visited")
}

// Returns none if the site may not be visited.
fn allowance_for(state: State, name: Str, site: Site, now: Moment) -> Allowance? {
  ceiling = min(state.wishes_for(name).allowed_visits(now), site.allowed_visits(now))
  if ceiling == 0 or site.servers.is_empty() { none } else { Allowance { site: name, ceiling } }
}
