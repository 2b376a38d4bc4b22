// These break each rule on purpose. No route does, so nothing else would notice a weakened rule.
import server/saved_state
import ./access
import ./fixtures { noon }
import ./pace { Rate }
import ./removals
import ./shares { Allowance }
import ./state { Crawler, Owner }
import ./wishes { Wishes }
import ./world { World }

// Returns the rule that a change breaks, where the sites a and b are on the servers 1 and 2, and
// a has an instruction.
fn broken_by(change: fn(edit State)) -> Text? {
  var world = World()
  world.place("a", ["1"])
  world.place("b", ["2"])
  _ = world.instruct("a")
  world.try_change("crawler:east", (state, _) => change(edit state))
}

test "a site can't join a server without joining its group" {
  expect broken_by(state => _ = state.sites.update("a", site => site.servers.push("2")))
    == "sites that share a server are in one group"
}

test "a site can't lose its group" {
  rule = "every site is in a group"
  expect broken_by(state => state.groups.remove(state.site("a").group)) == rule
  expect broken_by(state => _ = state.sites.update("a", site => { site.group = "gone" })) == rule
}

test "a site can't shed its slowdown by changing groups" {
  var world = World()
  world.place("a", ["1"])
  world.trouble("a")
  broken = world.try_change("crawler:east", (state, tx) => {
    state.groups.insert("fresh", Group("east", tx.now))
    _ = state.sites.update("a", site => { site.group = "fresh" })
  })

  expect broken == "a site keeps its slowdown and its wait wherever it goes"
}

test "a site can't shed its wait by changing groups, or by being forgotten" {
  rule = "a site keeps its slowdown and its wait wherever it goes"
  expect broken_by(state => state.sites.put("a", state.site("b"))) == rule
  expect broken_by(state => state.sites.remove("a")) == rule
}

test "a removed site can't be forgotten within a week, or come back without its slowdown" {
  var world = World()
  world.place("a", ["1"])
  world.place("b", ["2"])
  world.trouble("a")
  world.remove("a")
  world.now += each(0s, 24h * 7 - 1s)
  comes_back = each(false, true)
  broken = world.try_change("crawler:east", (state, _) => {
    state.removed_sites.remove("a")
    if comes_back { state.sites.put("a", state.site("b")) }
  })

  expect broken == "a site keeps its slowdown and its wait wherever it goes"
}

test "a removal can't be undated or backdated, and only an operator can renew it" {
  var world = World()
  world.place("a", ["1"])
  world.remove("a")
  for removed_at in [none, some(noon - 1h)] {
    broken = world.try_change("ops", (state, _) => {
      _ = state.removed_sites.update("a", removed => { removed.removed_at = removed_at })
    })

    expect broken == "a removed site's week starts when it's removed"
  }

  renewed = world.try_change("crawler:east", (state, tx) => {
    _ = state.removed_sites.update("a", removed => { removed.removed_at = tx.now })
  })

  expect renewed == "only an operator removes a site"
}

test "a crawler, an owner or a job can't remove a site" {
  var world = World()
  world.place("a", ["1"])
  (user_id, role) = each(("crawler:east", access.crawler_role), ("owner:ann", 0), ("", 0))
  var after = copy world.state, tx = saved_state.fake_tx(user_id, world.now + 1ms, role)
  removals.remove(edit after, edit tx, "a")
  saved_state.run_rules(world.state, after, edit tx)
  expect tx.broken_rule is some(rule) and "{rule.text()}" == "only an operator removes a site"
}

fn broken_by_group_edit(change: fn(edit Group)) -> Text? {
  broken_by(state => state.edit_group(state.site("a").group, change))
}

test "an instruction can't be forgotten or replaced early" {
  rule = "a group waits out its old instruction"
  allowance = Allowance { site: "a", ceiling: 1 }
  expect broken_by_group_edit(group => { group = Group("west", noon + 1s) }) == rule
  expect broken_by_group_edit(group => group.instruct([allowance], 0, noon + 1h)) == rule
}

test "a pace can't rise early" {
  expect broken_by_group_edit(group => group.recover(noon + 1h)) == "a pace only comes back slowly"
}

// Returns a crawler's group with a limit of 60, which was given these rates when `at` came.
fn instructed(crawler: Str, rates: List<(Text, Rate)>, at: Moment = noon) -> Group {
  var group = Group(crawler, noon)
  group.instruct(rates.map(((site, ceiling)) => Allowance { site, ceiling }), 0, at)
  group
}

test "an instruction can't pass to another crawler, who gets a new one once it's over" {
  east = instructed("east", [("a", 5)])
  expect not waits_out_instruction(east, instructed("west", [("a", 5)]), each(noon, noon + 1m))
  for now in [noon + 59_999ms, noon + 1m] {
    west = instructed("west", [("a", 5)], now)
    expect waits_out_instruction(east, west, now) == (now == noon + 1m)
  }
}

test "a rate in force can fall, but can't rise, be repeated or go to another site" {
  before = instructed("east", [("a", 5), ("b", 5)])
  expect waits_out_instruction(before, instructed("east", [("a", 5), ("b", 4)]), noon)

  after = each(
    instructed("east", [("a", 4), ("b", 6)]),
    instructed("east", [("a", 5), ("a", 5)]),
    instructed("east", [("a", 5), ("c", 5)]),
    instructed("east", [("a", 5), ("b", 5), ("c", 1)]),
  )

  expect not waits_out_instruction(before, after, noon)
}

// Uses the whole limit, and shows that it's safe.
fn Group.raise(edit self, now: Moment) {
  @instruct([Allowance { site: "a", ceiling: 600 }], 0, now)
  @recover(now)
}

test "a limit rises by one, is then held for a minute, and can't rise as its group moves" {
  before = Group("east", noon)
  var after = copy before
  after.raise(noon + 1m)
  expect after.pace.limit == 61 and recovers_slowly(before, after, noon + 1m)
  expect not recovers_slowly(before, after, noon + each(59_999ms, 60_001ms))
  expect not recovers_slowly(Group("west", noon), after, noon + 1m)

  after.raise(noon + 2m)
  expect after.pace.limit == 62 and not recovers_slowly(before, after, noon + 2m)
}

test "a limit can't rise unless all of it is assigned" {
  before = Group("east", noon)
  var after = copy before
  after.raise(noon + 1m)
  if each(false, true) { after.withdraw() } else { after.cap("a", 59) }
  expect not recovers_slowly(before, after, noon + 1m)
}

test "a limit can't rise on an instruction whose key has been replaced" {
  var world = World()
  world.place("a", ["1"])
  world.now += 1m
  _ = world.instruct("a")
  world.state.crawlers.put("east", Crawler { key_hash: "new", key_number: 1 })
  broken = world.try_change("crawler:east:1", (state, tx) => {
    state.edit_group(state.site("a").group, group => group.recover(tx.now))
  })

  expect broken == "a pace only comes back slowly"
}

test "a rate can't be left or set above a ceiling" {
  rule = "no site is assigned more than its owner allows"
  expect broken_by(state => state.wishes.put("a", Wishes { ceiling: 59 })) == rule

  var world = World()
  world.place("a", ["1"])
  world.wish("a", Wishes { quiet_hours: [12] })
  broken = world.try_change("crawler:east", (state, tx) => {
    allowance = Allowance { site: "a", ceiling: 1 }
    state.edit_group(state.site("a").group, group => group.instruct([allowance], 0, tx.now))
  })

  expect broken == rule
}

test "a site that's listed twice is held to its ceiling in total" {
  var world = World()
  world.wish("a", Wishes { ceiling: 9 })
  expect obeys_wishes(world.state, instructed("east", [("a", 5), ("a", 4)]))
  expect not obeys_wishes(world.state, instructed("east", [("a", 5), ("a", 5)]))
}

test "a crawler can't set a site's wishes" {
  expect broken_by(state => state.wishes.put("b", Wishes { ceiling: 1 }))
    == "only a site's owner changes its wishes"
}

test "an owner can't set or remove another's wishes, even by taking the site in the same change" {
  var world = World()
  world.wish("a", Wishes { ceiling: 1 })
  world.state.owners.put("b", Owner { key_hash: "bo" })
  (takes_site, removes) = (each(false, true), each(false, true))
  broken = world.try_change("owner:bo", (state, _) => {
    if takes_site { state.owners.put("a", Owner { key_hash: "bo" }) }
    if removes { state.wishes.remove("a") } else { state.wishes.put("a", Wishes {}) }
  })

  expect broken == "only a site's owner changes its wishes"
}
