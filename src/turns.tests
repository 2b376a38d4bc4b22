import ./world { World }

test "sites take turns when there are more of them than visits" {
  var world = World()
  world.place("e", "1")
  world.halve("e", times: 4)
  for site in ["a", "b", "c", "d"] { world.place(site, "1") }
  for expected in ["a=1 b=1 c=1", "d=1 e=1 a=1", "b=1 c=1 d=1"] {
    expect world.instruct("a") == expected
    world.now += 1m
  }
}

test "a site that has no address gets no visits" {
  var world = World()
  world.place("a", "1")
  world.place("a", "")
  expect world.instruct("a") == ""
}

test "a new site waits for the next instruction, and doesn't disturb this one" {
  var world = World()
  world.place("a", "1")
  expect world.instruct("a") == "a=60"
  world.place("b", "1")
  expect world.instruct("a") == "a=60"
  world.now += 1m
  expect world.instruct("a") == "b=30 a=30"
}

test "both parts of a split wait out the old instruction" {
  var world = World()
  world.place("a", "1")
  world.place("b", "1")
  expect world.instruct("a") == "a=30 b=30"
  world.place("b", "2")
  expect world.instruct("a") == "" and world.instruct("b") == ""
  world.now += 1m
  expect world.instruct("a") == "a=60" and world.instruct("b") == "b=60"
}

test "a ceiling lowers a rate at once, and the other sites get what it leaves next time" {
  var world = World()
  world.place("a", "1")
  world.place("b", "1")
  expect world.instruct("a") == "a=30 b=30"
  world.wish("a", Wishes { ceiling: 5 })
  expect world.instruct("a") == "a=5 b=30"
  world.wish("a", Wishes { ceiling: 10 })
  expect world.instruct("a") == "a=5 b=30"
  world.now += 1m
  expect world.instruct("a") == "a=10 b=50"
}

test "quiet hours follow a site to another server" {
  var world = World()
  world.wish("a", Wishes { quiet_hours: [12] })
  world.place("a", "1")
  expect world.instruct("a") == ""
  world.place("b", "2")
  world.place("a", "2")
  expect world.instruct("a") == "b=60"
  world.now += 1h
  expect world.instruct("a") == "a=30 b=30"
}

test "quiet hours apply to the instruction in force" {
  var world = World()
  world.place("a", "1")
  world.place("b", "1")
  expect world.instruct("a") == "a=30 b=30"
  world.wish("a", Wishes { quiet_hours: [12] })
  expect world.instruct("a") == "a=0 b=30"
}

test "a healthy group reaches 600 visits a minute, shared among all its sites" {
  site_count = each(1, 100)
  var world = World()
  for site in 0..site_count { world.place("{site}", "1") }
  for _ in 60..=600 {
    world.now += 1m
    _ = world.instruct("0")
    world.learn("0", :healthy)
  }

  shares = world.state.group_of("0").shares
  expect shares.size == site_count and shares.all(share => share.visits == 600 / site_count)
}
