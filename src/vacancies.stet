// Remembers how a server was treated after its last site has left, in case another turns up there.
import server/http
import server/jobs
import server/saved_state { Tx }
import server/store
import ./group { Group }
import ./pace { Limit, limit_for_part, max_limit, starting_limit }
import ./state { State, database }

const memory = 24h * 7

// A group can be too large to list for each server that it leaves.
const max_names = 8

// How many sites a group had, and some of their names, starting with the one that left the server.
pub data Members { count: Int, names: List<Text> } where count > 0

// This describes the server's group as it was when the server fell vacant. Old data has no
// `members`, and only then does `group_id` say which group that was, since ids don't follow sites.
pub data Vacancy { group_id: Text, group: Group, forget_at: Moment, members: Members? = none }

// Returns its last site's share of the limit, or the least that can have been.
fn Vacancy.share(self) -> Limit {
  members = @members else return min(@group.pace.limit, starting_limit)
  limit_for_part(@group.pace.limit, 1, members.count)
}

// A site that's moving onto a server.
pub data Arrival {
  site: Text,
  // The groups that are about to be one with it.
  connected_ids: List<Text>,
  // The groups that were one with it until this move.
  former_ids: List<Text>,
}

fn Arrival.comes_from_old_group(self, state: State, vacancy: Vacancy) -> Bool {
  ids = @connected_ids + @former_ids
  members = vacancy.members else return ids.has(vacancy.group_id)
  members.names.any(name => is_in(state, name, ids))
}

fn Arrival.brings_back_whole(self, state: State, vacancy: Vacancy) -> Bool {
  members = vacancy.members else return @connected_ids.has(vacancy.group_id)
  count = @connected_ids.sum(id => state.site_count(id))
    + if state.sites.has(@site) { 0 } else { 1 }
  count >= members.count
    and members.names.all(name => name == @site or is_in(state, name, @connected_ids))
}

fn is_in(state: State, name: Str, group_ids: [Text]) -> Bool {
  state.sites.get(name) is some(site) and group_ids.has(site.group)
}

pub data VacancyIndexes { expiry: store.Due }

pub VacancyIndexes is store.Indexes<Text, Vacancy> {
  fn add_keys(edit self, _server: Text, vacancy: Vacancy) { @expiry.add(vacancy.forget_at) }
}

pub fn vacate(edit state: State, server: Str, last_site: Str, now: Moment) {
  group_id = state.site(last_site).group
  var group = state.group(group_id)
  group.withdraw()
  var names: List<Text> = [last_site]
  for name in state.sites.all_with_key(it => it.group, group_id).limit(max_names).keys() {
    if names.size < max_names { names.push_unique(name) }
  }

  members = Members { count: state.site_count(group_id), names }
  state.vacancies.put(server, Vacancy { group_id, group, forget_at: now + memory, members })
}

// Slows a group to suit those of the servers that it's moving onto which have no sites. Returns
// whether they all leave room for a healthy visit in the same report to raise its limit.
pub fn occupy(
  edit state: State,
  servers: [Text],
  arrival: Arrival,
  edit group: Group,
  now: Moment,
) -> Bool {
  claim every occupy_server(_, _, _, _, _) returned most {
    if result { group.pace.limit < most }
  }

  var top_limit: Limit = max_limit
  for server in servers {
    if state.first_site_on(server) is not none { continue }
    top_limit = min(top_limit, occupy_server(edit state, server, arrival, edit group, now))
  }

  group.pace.limit < top_limit
}

// Slows a group to suit a server that it's moving onto, which has no sites. Returns the most that a
// healthy visit in the same report may raise its limit to.
fn occupy_server(
  edit state: State,
  server: Str,
  arrival: Arrival,
  edit group: Group,
  now: Moment,
) -> Limit {
  claim group.pace.limit <= result
  claim match (old state).vacancies.row(server) {
    some(vacancy) => group.pace.limit <= vacancy.group.pace.limit + 1
      and (result <= vacancy.share() + 1 or arrival.brings_back_whole(old state, vacancy))
    none => result <= 60
  }

  // A cut still goes by what the group's own sites were given.
  claim group.pace.last_given() == (old group).pace.last_given()
    and group.is_cut == old group.is_cut

  // A pace that was learned on other servers says nothing about what an unknown one can take.
  vacancy = state.vacancies.get(server) else {
    group.lower_limit(starting_limit)
    return starting_limit
  }

  state.vacancies.remove(server)

  // Sites that return already have the wait and the hold, and keep one step of what they've learned
  // since. If they took their old pace back, then a host whose address rotates would never recover.
  if arrival.brings_back_whole(state, vacancy) {
    group.lower_limit(one_above(vacancy.group.pace.limit))
    return max_limit
  }

  is_returning = arrival.comes_from_old_group(state, vacancy)
  if not is_returning {
    group.adopt_slowdown(vacancy.group.with_nothing_given(), now)
  }

  top_limit = if is_returning { one_above(vacancy.share()) } else { vacancy.share() }
  group.lower_limit(top_limit)
  top_limit
}

fn one_above(limit: Limit) -> Limit { min(limit + 1, max_limit) }

pub fn add_job(edit router: http.Router<Text>) {
  router.background(() => {
    jobs.when_due(database, state => state.vacancies.times(it => it.expiry), forget)
  })
}

fn forget(edit state: State, edit _tx: Tx, server: Str) { state.vacancies.remove(server) }
