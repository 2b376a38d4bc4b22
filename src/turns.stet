// Decides which sites an instruction covers, and holds each to its owner's wishes and own limit.
import ./changes { only_notes_turns_and_visits }
import ./group { Group }
import ./pace { Limit }
import ./shares { Allowance, Share }
import ./site { Site }
import ./state { State }
import ./validity { group_id, is_valid, suits_site }

pub spec fn may_visit(state: State, id: Str, name: Str, now: Moment) -> Bool {
  site = state.sites.row(name) else return false
  site.group == id
    and site.servers.size > 0
    and not site.is_paused(now)
    and state.wishes_for(name).allowed_visits(now) > 0
}

// Returns whether these are different sites of the group, each with a ceiling that suits it.
spec fn are_allowed(state: State, id: Str, allowances: [Allowance], now: Moment) -> Bool {
  allowances.all_distinct(allowance => allowance.site) and every allowance in allowances {
    0 < allowance.ceiling <= state.wishes_for(allowance.site).allowed_visits(now)
      and state.sites.row(allowance.site) is some(site)
      and site.group == id
      and suits_site(site, allowance.ceiling, now)
  }
}

// The sites of a group's next instruction. If visits are scarce, other sites have to wait.
pub data Turn { allowances: List<Allowance>, is_scarce: Bool }

// Chooses among the sites that may be visited, by one of two orders:
// - If there's a visit for each, they all go, by name from the group's `last_served`. Nobody waits,
//   so the line needn't be rewritten.
// - Otherwise the first in the group's line go, by their `waiting_since`. But if the next by name
//   are all tied at the front of the line, as they are in a new group or in old data, they go. The
//   line would break that tie by starting again from the first name.
pub fn next_turn(state: State, id: Str, group: Group, now: Moment) -> Turn {
  claim are_allowed(state, id, result.allowances, now)
  claim if result.is_scarce { result.allowances.size == group.pace.limit }
  claim every name: Text {
    if may_visit(state, id, name, now) { result.allowances.size > 0 }
  }

  // Finding one more site than there are visits shows that they're scarce, without counting all.
  limit = group.pace.limit
  var by_name = next_by_name(state, id, group.last_served, limit + 1, now)
  if by_name.size <= limit { return Turn { allowances: by_name, is_scarce: false } }

  by_name.truncate(limit)
  if are_tied_at_front(state, id, by_name) { return Turn { allowances: by_name, is_scarce: true } }
  Turn { allowances: longest_waiting(state, id, limit, now), is_scarce: true }
}

// Returns up to `count` of the group's sites that may be visited. They go in order of name,
// starting after `last_served` and wrapping around.
fn next_by_name(
  state: State,
  id: Str,
  last_served: Text,
  count: Int,
  now: Moment,
) -> List<Allowance> {
  claim result.all_distinct(allowance => allowance.site)
  claim every allowance in result {
    group_id(state, allowance.site) == id and allowance.ceiling > 0
  }

  claim every name: Text {
    if count > 0 and may_visit(state, id, name, now) { result.size > 0 }
  }

  claim every allowance in result {
    allowance.ceiling <= state.wishes_for(allowance.site).allowed_visits(now)
  }

  claim every allowance in result {
    state.sites.row(allowance.site) is some(site) and suits_site(site, allowance.ceiling, now)
  }

  var allowances = List<Allowance>()
  for pass, has_wrapped in [false, true] {
    invariant allowances.all_distinct(allowance => allowance.site)
    invariant every allowance in allowances {
      pass == 2 or pass == 1 and allowance.site > last_served
    }

    invariant every name: Text {
      if allowances.is_empty() and may_visit(state, id, name, now) {
        pass == 0 or pass == 1 and name <= last_served
      }
    }

    members = state.sites.all_with_key(it => it.group, id)
    rows = if has_wrapped { members.through(last_served) } else { members.after(last_served) }

    // The two passes divide the group between them.
    prove every name: Text {
      rows.rows_left().has(name)
        == (group_id(state, name) == id and (name <= last_served) == has_wrapped)
    }

    for row in rows {
      invariant allowances.all_distinct(allowance => allowance.site)
      invariant every allowance in allowances { not _rest.rows_left().has(allowance.site) }
      invariant every allowance in allowances { has_wrapped or allowance.site > last_served }
      invariant every name: Text {
        if allowances.is_empty() and may_visit(state, id, name, now) {
          _rest.rows_left().has(name) or not has_wrapped and name <= last_served
        }
      }

      if allowances.size == count { return allowances }
      allowances.push(allowance_for(state, row.key(), row.value(), now) else continue)
    }
  }

  allowances
}

// Returns the first `count` sites in the group's line that may be visited. The others keep their
// places.
fn longest_waiting(state: State, id: Str, count: Limit, now: Moment) -> List<Allowance> {
  claim result.size == count and are_allowed(state, id, result, now)

  var allowances = List<Allowance>(), chosen = Set<Text>()
  for row in state.sites.all_by(it => it.line).under(id) {
    invariant are_allowed(state, id, allowances, now)
    invariant every allowance in allowances { chosen.has(allowance.site) }

    name = row.key()
    site = state.site(name)
    allowance = allowance_for(state, name, site, now) else continue

    // A proof can't see which rows an ordered walk of these indexes gives.
    if site.group != id or chosen.has(name) { panic("a group's line has each of its sites once") }

    chosen.add(name)
    allowances.push(allowance)
    if allowances.size == count { return allowances }
  }

  panic("the group has that many sites that may be visited")
}

// Returns none if the site may not be visited.
fn allowance_for(state: State, name: Str, site: Site, now: Moment) -> Allowance? {
  ceiling = min(state.wishes_for(name).allowed_visits(now), site.allowed_visits(now))
  if ceiling == 0 or site.servers.is_empty() { none } else { Allowance { site: name, ceiling } }
}

fn are_tied_at_front(state: State, id: Str, allowances: [Allowance]) -> Bool {
  front = front_of_line(state, id)
  allowances.all(allowance => state.site(allowance.site).waiting_since == front)
}

fn front_of_line(state: State, id: Str) -> Moment? {
  state.sites.all_by(it => it.line).under(id).limit(1).values().first()?.waiting_since
}

pub fn back_of_line(state: State, id: Str) -> Moment? {
  state.sites.all_by(it => it.line).under(id).reversed().limit(1).values().first()?.waiting_since
}

// Sends the sites of a scarce turn to the back of the line. Their times are later than any other in
// the group, even if the clock was set back, since a group waits out all its sites' instructions.
pub fn send_to_back(edit state: State, shares: [Share], now: Moment) {
  claim identical(state, State { ..old state, sites: state.sites })
  claim only_notes_turns_and_visits(old state, state)
  claim if is_valid(old state) { is_valid(state) }

  for i, share in shares {
    // A Moment's smallest step keeps them in this order, and behind any site that came just now.
    waiting_since = now + 1us * (i + 1)
    state.sites.put(share.site, Site { ..state.site(share.site), waiting_since })
  }
}
