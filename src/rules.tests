// These break each rule on purpose. No route does, so nothing else would notice a weakened rule.
import ./shares { Allowance }
import ./wishes { Wishes }
import ./world { World, noon }

// Returns the rule that a change breaks, where the sites a and b are on the servers 1 and 2, and
// a has an instruction.
fn broken_by(change: fn(edit State)) -> Text? {
  var world = World()
  world.place("a", "1")
  world.place("b", "2")
  _ = world.instruct("a")
  world.try_change("crawler:east", (state, _) => change(edit state))
}

test "a site can't join a server without joining its group" {
  expect broken_by(state => _ = state.sites.update("a", site => site.servers.push("2")))
    == "sites that share a server are in one group"
}

test "a site can't lose its group" {
  rule = "every site is in a group"
  expect broken_by(state => state.groups.remove(state.site("a").group)) == rule
  expect broken_by(state => _ = state.sites.update("a", site => { site.group = "gone" })) == rule
}

test "a site can't shed its slowdown by changing groups" {
  var world = World()
  world.place("a", "1")
  world.trouble("a")
  broken = world.try_change("crawler:east", (state, tx) => {
    state.groups.insert("fresh", Group("east", tx.now))
    _ = state.sites.update("a", site => { site.group = "fresh" })
  })

  expect broken == "a site keeps its slowdown and its wait wherever it goes"
}

fn broken_by_group_edit(change: fn(edit Group)) -> Text? {
  broken_by(state => state.edit_group(state.site("a").group, change))
}

test "an instruction can't be forgotten or replaced early" {
  rule = "a group waits out its old instruction"
  allowance = Allowance { site: "a", ceiling: 1 }
  expect broken_by_group_edit(group => { group = Group("west", noon + 1s) }) == rule
  expect broken_by_group_edit(group => group.instruct([allowance], noon + 1h)) == rule
}

test "a pace can't rise early" {
  expect broken_by_group_edit(group => group.learn(:healthy, noon + 1h))
    == "a pace only comes back slowly"
}

test "a rate can't be left or set above a ceiling" {
  rule = "no site is assigned more than its owner allows"
  expect broken_by(state => state.wishes.put("a", Wishes { ceiling: 59 })) == rule

  var world = World()
  world.place("a", "1")
  world.wish("a", Wishes { quiet_hours: [12] })
  broken = world.try_change("crawler:east", (state, tx) => {
    allowance = Allowance { site: "a", ceiling: 1 }
    state.edit_group(state.site("a").group, group => group.instruct([allowance], tx.now))
  })

  expect broken == rule
}

test "a crawler can't set a site's wishes" {
  expect broken_by(state => state.wishes.put("b", Wishes { ceiling: 1 }))
    == "only a site's owner changes its wishes"
}
