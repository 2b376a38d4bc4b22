// Chooses the sites that a group's next instruction covers.
import ./pace { max_limit }
import ./shares { Allowance }
import ./state { State }

// Gives the group a new instruction, if its last one is over.
pub fn renew_instruction(edit state: State, id: Str, now: Moment) {
  var group = state.group(id)
  if group.is_busy(now) { return }
  group.instruct(next_sites(state, id, group.last_served, group.pace.limit), now)
  state.groups.put(id, group)
}

// Returns up to `count` of the group's sites that may be visited. They go in order of name,
// starting after `last_served` and wrapping around.
fn next_sites(state: State, id: Str, last_served: Text, count: Int) -> List<Allowance> {
  var allowances = List<Allowance>()
  for has_wrapped in [false, true] {
    members = state.sites.all_with_key(it => it.group, id)
    rows = if has_wrapped { members.through(last_served) } else { members.after(last_served) }
    for row in rows {
      if allowances.size == count { return allowances }
      if row.value().servers.is_empty() { continue }
      allowances.push(Allowance { site: row.key(), ceiling: max_limit })
    }
  }

  allowances
}
