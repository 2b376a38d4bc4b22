// The rules that every change has to follow, whichever route or job made it. `State.rules` has them
// all proved. It also runs those that aren't spec functions, and doesn't save a change that breaks
// one of them. The three that are spec functions never run.
import ./access { operator_role, owns }
import ./group { Group }
import ./shares { Share }
import ./site { Site }
import ./state { State }
import ./validity {
  all_suit_owners, group_id, is_grouped, is_on, latest_group, latest_site, suits_owners,
}

pub fn one_group_per_server(before: State, after: State) -> Bool {
  claim if is_grouped(after) { result }

  after.sites.all_new_values(
    before.sites,
    site => (site.group, site.servers),
    ((id, servers)) => servers.all(server => has_only_group(after, server, id)),
  )
}

// Returns whether all the sites on the server are in this group.
fn has_only_group(state: State, server: Str, id: Str) -> Bool {
  spec is_so = every name: Text {
    if is_on(state, name, server) { group_id(state, name) == id }
  }

  claim if is_so { result }

  spec on_server = state.sites.rows_with(it => it.server, server)
  spec in_group = state.sites.rows_with(it => it.server_and_group, (server, id))
  prove if is_so { on_server.size() == in_group.size() } by { prove on_server == in_group }

  state.sites.count_by(it => it.server, server)
    == state.sites.count_by(it => it.server_and_group, (server, id))
}

pub fn groups_exist(before: State, after: State) -> Bool {
  claim if is_grouped(after) { result }

  after.sites.all_new_values(before.sites, site => site.group, id => after.groups.has(id))
    and after.groups.all_changes(before.groups, (id, _, _) => {
      after.groups.has(id) or after.site_count(id) == 0
    })
}

pub fn sites_keep_slowdown(before: State, after: State, now: Moment) -> Bool {
  after.sites.all_changes(before.sites, (name, old_site, new_site) => {
    // A site that stays in its group is covered by the rules on groups.
    old_site?.group == new_site?.group or keeps_slowdown(before, after, name, now)
  })
    and after.removed_sites.all_changes(before.removed_sites, (name, _, _) => {
      keeps_slowdown(before, after, name, now)
    })
}

fn keeps_slowdown(before: State, after: State, site: Str, now: Moment) -> Bool {
  was = before.latest_group_of(site, now) else return true
  after.latest_group_of(site, now) is some(group) and group.is_as_gentle_as(was)
}

pub fn rates_obey_owners(before: State, after: State) -> Bool {
  claim if all_suit_owners(after) { result }

  after.groups.all_new_values(before.groups, group => group, group => obeys_wishes(after, group))
    and after.wishes.all_changes(before.wishes, (site, _, _) => {
      not after.sites.has(site) or obeys_wishes(after, after.group_of(site))
    })
}

pub fn only_owners_change_wishes(before: State, after: State, user_id: Str) -> Bool {
  after.wishes.all_changes(before.wishes, (site, _, _) => owns(before, user_id, site))
}

// `sites_keep_slowdown` lets a site go nowhere else but to this table. Anyone may edit an undated
// row, whose site is already removed, because `date_old_removals` does so with no caller.
pub fn only_operators_remove_sites(before: State, after: State, role: Int) -> Bool {
  role == operator_role
    or after.removed_sites.all_changes(before.removed_sites, (_, was, removed) => {
      removed is none or was is some(undated) and undated.removed_at is none
    })
}

// So no removed site is forgotten early, or kept for good.
pub fn removals_are_dated(before: State, after: State, now: Moment) -> Bool {
  after.removed_sites.all_changes(before.removed_sites, (_, _, removed) => {
    removed is none or removed?.removed_at == now
  })
}

pub fn groups_wait(before: State, after: State, now: Moment) -> Bool {
  after.groups.all_changes(before.groups, (_, old_group, new_group) => {
    waits_out_instruction(old_group else return true, new_group else return true, now)
  })
}

pub fn groups_recover_slowly(before: State, after: State, now: Moment) -> Bool {
  after.groups.all_changes(before.groups, (_, old_group, new_group) => {
    (was, group) = (old_group else return true, new_group else return true)
    recovers_slowly(was, group, now)
      and not (group.pace.limit > was.pace.limit and after.has_replaced_key(group))
  })
}

// This says what the rules on waiting and slowdowns are for, from a site's side and without them.
// No site goes to another crawler at a faster pace, or is given a rate by another crawler or
// instruction while its old one may still be followed. Nor after a removal of less than a week.
pub spec fn no_site_is_hurried(before: State, after: State, now: Moment) -> Bool {
  every name: Text {
    if latest_group(before, name, now) is some(was) {
      latest_group(after, name, now) is some(group) and is_patient_with(name, was, group, now)
    }
  }
}

spec fn is_patient_with(site: Str, was: Group, group: Group, now: Moment) -> Bool {
  has_moved = group.crawler != was.crawler
  has_early_rate = now < was.busy_until and any share in group.shares { share.site == site }
  group.busy_until >= was.busy_until
    and group.pace.steady_until >= was.pace.steady_until
    and not (has_moved and group.pace.limit > was.pace.limit)
    and not (has_early_rate and (has_moved or group.busy_until != was.busy_until))
}

// No pause is shortened, and a suspect's own limit is only lifted slowly, and never by a move or a
// removal of less than a week.
pub spec fn sites_recover_slowly(before: State, after: State, now: Moment) -> Bool {
  every name: Text {
    if latest_site(before, name, now) is some(was) {
      latest_site(after, name, now) is some(site)
        and keeps_pause(was, site)
        and keeps_own_limit(was, site, now)
    }
  }
}

spec fn keeps_pause(was: Site, site: Site) -> Bool {
  if was.paused_until is some(old_end) { site.paused_until is some(end) and end >= old_end }
}

spec fn keeps_own_limit(was: Site, site: Site, now: Moment) -> Bool {
  before = was.suspect else return true
  stays = site.group == was.group
  after = site.suspect else return stays and before.had_room and now >= before.latest_trouble + 1h
  takes_one_step = after.pace.limit == before.pace.limit + 1
    and now >= before.pace.steady_until
    and after.pace.steady_until >= now + 1m
  after.latest_trouble >= before.latest_trouble
    and (after.pace.is_no_faster_than(before.pace) or stays and takes_one_step)
}

// Returns the hash of the key that may be sent the group's instruction, if there is one.
pub spec fn recipient(state: State, id: Str) -> Text? {
  group = state.groups.row(id) else return none
  crawler = state.crawlers.row(group.crawler) else return none
  if group.shares.is_empty() or group.key_number != crawler.key_number {
    none
  } else {
    crawler.key_hash
  }
}

// Only a new instruction gains a recipient, so none is ever sent to two keys.
pub spec fn no_instruction_changes_keys(before: State, after: State, now: Moment) -> Bool {
  every id: Text {
    if recipient(after, id) is some(key) and recipient(before, id) != key {
      before.groups.row(id) is some(was)
        and now >= was.busy_until
        and after.groups.row(id)?.busy_until == now + 1m
    }
  }
}

fn obeys_wishes(state: State, group: Group) -> Bool {
  claim if suits_owners(state, group) { result }

  var totals = Map<Text, Int>()
  for done, share in group.shares {
    invariant if suits_owners(state, group) {
      every site, visits in totals {
        any i in 0..done {
          group.shares[i].site == site and group.shares[i].visits == visits
        }
      }
    }

    totals.get_or_insert(share.site, 0) += share.visits
  }

  starts = group.instruction_start()
  totals.all((site, visits) => visits <= state.wishes_for(site).allowed_visits(starts))
}

// An instruction's rates can only fall, and no other crawler is given them. The next one starts
// when it's given, which is after that one has ended.
fn waits_out_instruction(before: Group, after: Group, now: Moment) -> Bool {
  claim if after.keeps_or_withdraws(before) { result }
  claim every site: Text {
    if after.only_lowers(before, site) { result }
  }

  claim if result { after.busy_until >= before.busy_until }
  claim if result and now < before.busy_until {
    every i, share in after.shares {
      after.crawler == before.crawler
        and after.busy_until == before.busy_until
        and before.shares.get(i) is some(was)
        and share.site == was.site
        and share.visits <= was.visits
    }
  }

  if after.shares.is_empty() { return after.busy_until >= before.busy_until }
  if now >= before.busy_until and after.busy_until == now + 1m { return true }
  if after.crawler != before.crawler or after.busy_until != before.busy_until { return false }
  for i, share in after.shares {
    Share { site, visits } = before.shares.get(i) else return false
    if share.site != site or share.visits > visits { return false }
  }

  true
}

// A limit only rises if all of it is assigned, or was until trouble that its group was spared. Nor
// does it rise in the change that moves its group to another crawler.
fn recovers_slowly(before: Group, after: Group, now: Moment) -> Bool {
  claim if after.pace.is_no_faster_than(before.pace) { result }
  claim if result { after.pace.limit <= before.pace.limit + 1 }
  claim if result { after.pace.steady_until >= before.pace.steady_until }
  claim if result and after.pace.limit > before.pace.limit {
    after.crawler == before.crawler
      and after.shares.sum(share => share.visits) + after.spared_visits >= before.pace.limit
      and before.pace.steady_until <= now
      and now + 1m <= after.pace.steady_until
  }

  if after.pace.is_no_faster_than(before.pace) { return true }
  after.crawler == before.crawler
    and after.counted_toward_rise() >= before.pace.limit
    and now >= before.pace.steady_until
    and after.pace.limit == before.pace.limit + 1
    and after.pace.steady_until >= now + 1m
}
