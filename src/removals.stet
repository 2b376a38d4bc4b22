// Removes a site, restores it if it's reported again, and otherwise forgets it after a week. Its
// owner and its wishes stay throughout.
import server/http
import server/jobs
import server/rules as store_rules
import server/saved_state { Tx }
import server/store
import ./changes { groups_only_slow, has_same_latest_troubles, leaves_other_groups }
import ./group { Group }
import ./rules { no_site_is_hurried }
import ./site { Site }
import ./splits { leave }
import ./state { State, database }
import ./validity { is_grouped, is_valid }

const removal_memory = 24h * 7

// Other writers wait for each batch.
const batch_size = 1_000

// What's kept of a removed site, so that it can't shed a slowdown, a wait or a pause by coming
// back. `group` is the one that it was left alone in, which is no longer among the groups.
// `removed_at` is only none in old data that's being opened.
pub data RemovedSite { site: Site, group: Group, removed_at: Moment? = none }

pub fn RemovedSite.is_forgotten(self, now: Moment) -> Bool {
  @removed_at is some(then) and now - then >= removal_memory
}

pub data RemovedSiteIndexes { expiry: store.Due }

pub RemovedSiteIndexes is store.Indexes<Text, RemovedSite> {
  fn add_keys(edit self, _name: Text, removed: RemovedSite) {
    if removed.removed_at is some(then) { @expiry.add(then + removal_memory) }
  }
}

// Takes the site off its servers, and then out of the sites, along with the group that's left to
// it.
pub fn remove(edit state: State, edit tx: Tx, name: Str) {
  claim state.sites.row(name) is none and state.removed_sites.row(name) is not none
  claim state.removed_sites.differs_only_at((old state).removed_sites, name)
  claim if is_grouped(old state) {
    leaves_other_groups(old state, state, (old state).site(name).group)
  }

  claim if is_valid(old state) {
    is_valid(state) and no_site_is_hurried(old state, state, old tx.now)
  }

  claim groups_only_slow(old state, state)
    and has_same_latest_troubles(old state, state, old tx.now)

  if not state.site(name).servers.is_empty() { _ = leave(edit state, edit tx, name, []) }
  site = state.site(name)
  var group = state.group(site.group)
  group.withdraw()
  state.removed_sites.put(name, RemovedSite { site, group, removed_at: tx.now })
  state.sites.remove(name)
  if state.site_count(site.group) != 0 { panic("a site with no servers is alone in its group") }
  state.groups.remove(site.group)
}

// If the site has just joined a group as a new one but was removed before, gives it back what
// slowed it: its own limit and pause, and its old group's slowdown and wait.
pub fn restore(edit state: State, name: Str, has_started_group: Bool, now: Moment) {
  removed = state.removed_sites.get(name) else return
  joined = state.site(name)
  state.sites.put(name, Site { ..removed.site, group: joined.group, servers: joined.servers })
  state.edit_group(joined.group, group => {
    group.adopt_slowdown(removed.group, now)

    // Otherwise, trouble could halve its limit twice for one instruction.
    if has_started_group and removed.group.is_cut { group.mark_as_cut() }
  })

  state.removed_sites.remove(name)
}

pub fn add_job(edit router: http.Router<Text>) {
  router.background(() => {
    jobs.when_due(database, state => state.removed_sites.times(it => it.expiry), forget_on_time)
  })
}

fn forget_on_time(edit state: State, edit tx: Tx, name: Str) {
  forget_if_due(edit state, name, tx.now)
}

// The job may run late, so a report calls this too.
pub fn forget_if_due(edit state: State, name: Str, now: Moment) {
  if state.removed_sites.get(name) is some(removed) and removed.is_forgotten(now) {
    state.removed_sites.remove(name)
  }
}

// Old data doesn't say when its sites were removed, so their week starts when it's first opened.
pub fn date_old_removals() {
  for batch in undated_removals(database.state()).chunks(batch_size) {
    database.change(store_rules.no_caller(), (state, tx) => {
      tx.allow_when_full()
      date_removals(edit state, batch, tx.now)
    })
  }
}

fn undated_removals(state: State) -> List<Text> {
  var names = List<Text>()
  for row in state.removed_sites.all() {
    if row.value().removed_at is none { names.push(row.key()) }
  }

  names
}

fn date_removals(edit state: State, names: [Text], now: Moment) {
  claim identical(state, State { ..old state, removed_sites: state.removed_sites })
  claim every name: Text {
    (was, removed) = ((old state).removed_sites.row(name), state.removed_sites.row(name))
    removed == was
      or was is some(undated)
        and undated.removed_at is none
        and removed == RemovedSite { ..undated, removed_at: now }
  }

  for name in names {
    if state.removed_sites.get(name) is some(removed) and removed.removed_at is none {
      state.removed_sites.put(name, RemovedSite { ..removed, removed_at: now })
    }
  }
}
