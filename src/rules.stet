// The rules that every change has to follow, whichever route or job made it. A change that breaks
// one isn't saved.
import server/saved_state { Tx }
import ./access { owns }
import ./group { Group }
import ./shares { Share }
import ./state { State }

pub fn enforce(before: State, after: State, edit tx: Tx) {
  // A new table won't compile until it's listed here. Give it a rule, or write `name: _`.
  State { crawlers: _, sites, groups, vacancies: _, owners: _, wishes } = after

  one_group_per_server = sites.all_new_values(
    before.sites,
    site => site,
    site => {
      site.servers.all(server => {
        sites.count_by(it => it.server, server)
          == sites.count_by(it => it.server_and_group, (server, site.group))
      })
    },
  )
  tx.guard_rule("sites that share a server are in one group", one_group_per_server)

  groups_exist = sites.all_new_values(before.sites, site => site.group, id => groups.has(id))
    and groups.all_changes(before.groups, (id, _, _) => groups.has(id) or after.site_count(id) == 0)
  tx.guard_rule("every site is in a group", groups_exist)
  if not groups_exist { return }  // The other rules rely on this one.

  keeps_slowdown = sites.all_changes(before.sites, (name, old_site, new_site) => {
    // A site that stays in its group is covered by the rules on groups.
    old_site is none
      or old_site?.group == new_site?.group
      or new_site is not none and after.group_of(name).is_as_gentle_as(before.group_of(name))
  })

  tx.guard_rule("a site keeps its slowdown and its wait wherever it goes", keeps_slowdown)

  obeys_owners = groups.all_new_values(
    before.groups,
    group => group,
    group => obeys_wishes(after, group),
  )
    and wishes.all_changes(before.wishes, (site, _, _) => {
      not sites.has(site) or obeys_wishes(after, after.group_of(site))
    })

  tx.guard_rule("no site is assigned more than its owner allows", obeys_owners)
}

// `State.rules` applies the next three itself, since that's where a rule is proved of every change.
pub fn only_owners_change_wishes(before: State, after: State, user_id: Str) -> Bool {
  after.wishes.all_changes(before.wishes, (site, _, _) => owns(before, user_id, site))
}

pub fn groups_wait(before: State, after: State, now: Moment) -> Bool {
  after.groups.all_changes(before.groups, (_, old_group, new_group) => {
    waits_out_instruction(old_group else return true, new_group else return true, now)
  })
}

pub fn groups_recover_slowly(before: State, after: State, now: Moment) -> Bool {
  after.groups.all_changes(before.groups, (_, old_group, new_group) => {
    recovers_slowly(old_group else return true, new_group else return true, now)
  })
}

fn obeys_wishes(state: State, group: Group) -> Bool {
  var totals = Map<Text, Int>()
  for share in group.shares { totals.get_or_insert(share.site, 0) += share.visits }
  starts = group.instruction_start()
  totals.all((site, visits) => visits <= state.wishes_for(site).allowed_visits(starts))
}

// An instruction's rates can only fall, and no other crawler is given them. The next one starts
// when it's given, which is after that one has ended.
fn waits_out_instruction(before: Group, after: Group, now: Moment) -> Bool {
  claim if result { after.busy_until >= before.busy_until }
  claim if result and now < before.busy_until {
    every i, share in after.shares {
      after.crawler == before.crawler
        and after.busy_until == before.busy_until
        and before.shares.get(i) is some(was)
        and share.site == was.site
        and share.visits <= was.visits
    }
  }

  if after.shares.is_empty() { return after.busy_until >= before.busy_until }
  if now >= before.busy_until and after.busy_until == now + 1m { return true }
  if after.crawler != before.crawler or after.busy_until != before.busy_until { return false }
  for i, share in after.shares {
    Share { site, visits } = before.shares.get(i) else return false
    if share.site != site or share.visits > visits { return false }
  }

  true
}

// A pace doesn't come back at all in the change that moves its group to another crawler.
fn recovers_slowly(before: Group, after: Group, now: Moment) -> Bool {
  claim if result { after.pace.limit <= before.pace.limit + 1 }
  claim if result { after.pace.steady_until >= before.pace.steady_until }
  claim if result and after.pace.limit > before.pace.limit {
    after.crawler == before.crawler
      and before.pace.steady_until <= now
      and now + 1m <= after.pace.steady_until
  }

  if after.pace.is_no_faster_than(before.pace) { return true }
  after.crawler == before.crawler
    and now >= before.pace.steady_until
    and after.pace.limit == before.pace.limit + 1
    and after.pace.steady_until >= now + 1m
}
