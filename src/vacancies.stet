// Remembers how a server was treated after its last site has left, in case another turns up there.
import server/http
import server/jobs
import server/saved_state { Tx }
import server/store
import ./group { Group }
import ./pace { max_limit }
import ./state { State, database }

const memory = 24h * 7

// `group` is the server's group as it was when the server fell vacant.
pub data Vacancy { group_id: Text, group: Group, forget_at: Moment }

pub data VacancyIndexes { expiry: store.Due }

pub VacancyIndexes is store.Indexes<Text, Vacancy> {
  fn add_keys(edit self, _server: Text, vacancy: Vacancy) { @expiry.add(vacancy.forget_at) }
}

pub fn vacate(edit state: State, server: Str, group_id: Str, now: Moment) {
  var group = state.group(group_id)
  group.withdraw()
  state.vacancies.put(server, Vacancy { group_id, group, forget_at: now + memory })
}

// Slows a group to suit a server that it's moving onto, which has no sites.
pub fn occupy(edit state: State, server: Str, group_id: Str, edit group: Group, now: Moment) {
  claim group.pace.limit <= match (old state).vacancies.row(server) {
    some(vacancy) => vacancy.group.pace.limit + 1
    none => 60
  }

  // A pace that was learned on other servers says nothing about what an unknown one can take.
  vacancy = state.vacancies.get(server) else return group.absorb(Group(group.crawler, now), now)
  state.vacancies.remove(server)
  if vacancy.group_id != group_id { return group.absorb(vacancy.group, now) }

  // A group that returns keeps one step of what it has learned since. If it took its old pace back,
  // then a site whose address rotates would never recover.
  group.lower_limit(min(vacancy.group.pace.limit + 1, max_limit))
}

pub fn add_job(edit router: http.Router<Text>) {
  router.background(() => {
    jobs.when_due(database, state => state.vacancies.times(it => it.expiry), forget)
  })
}

fn forget(edit state: State, edit _tx: Tx, server: Str) { state.vacancies.remove(server) }
