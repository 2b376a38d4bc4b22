// Forgets a removed site a week after its latest removal. Its owner and its wishes stay.
import server/http
import server/jobs
import server/rules
import server/saved_state { Tx }
import ./site { RemovedSite }
import ./state { State, database }

// Other writers wait for each batch.
const batch_size = 1_000

pub fn add_job(edit router: http.Router<Text>) {
  router.background(() => {
    jobs.when_due(database, state => state.removed_sites.times(it => it.expiry), forget_on_time)
  })
}

fn forget_on_time(edit state: State, edit tx: Tx, name: Str) {
  forget_if_due(edit state, name, tx.now)
}

// The job may run late, so a report calls this too.
pub fn forget_if_due(edit state: State, name: Str, now: Moment) {
  if state.removed_sites.get(name) is some(removed) and removed.is_forgotten(now) {
    state.removed_sites.remove(name)
  }
}

// Old data doesn't say when its sites were removed, so their week starts when it's first opened.
pub fn date_old_removals() {
  for batch in undated_removals(database.state()).chunks(batch_size) {
    database.change(rules.no_caller(), (state, tx) => {
      tx.allow_when_full()
      date_removals(edit state, batch, tx.now)
    })
  }
}

fn undated_removals(state: State) -> List<Text> {
  var names = List<Text>()
  for row in state.removed_sites.all() {
    if row.value().removed_at is none { names.push(row.key()) }
  }

  names
}

fn date_removals(edit state: State, names: [Text], now: Moment) {
  claim identical(state, State { ..old state, removed_sites: state.removed_sites })
  claim every name: Text {
    (was, removed) = ((old state).removed_sites.row(name), state.removed_sites.row(name))
    removed == was
      or was is some(undated)
        and undated.removed_at is none
        and removed == RemovedSite { ..undated, removed_at: now }
  }

  for name in names {
    if state.removed_sites.get(name) is some(removed) and removed.removed_at is none {
      state.removed_sites.put(name, RemovedSite { ..removed, removed_at: now })
    }
  }
}
