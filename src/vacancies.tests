import server/scenarios { day, move_clock, wait }
import ./scene { locate, new_crawler, operator, report_refusal, with_server }
import ./world { World }

test "a server keeps its slowdown and its wait after its last site has left" {
  var world = World()
  world.place("a", "1")
  world.trouble("a")
  expect world.instruct("a") == "a=30"
  world.place("a", "2")
  world.place("b", "1")
  expect world.groups() == "a, b"
  expect world.instruct("b") == ""
  world.now += 1m
  expect world.instruct("b") == "b=30"
}

test "a site that alternates between two servers speeds up, until it moves to an unknown one" {
  var world = World()
  world.place("a", "0 1")
  for minute in 0..10 {
    world.now += 1m
    world.place("a", "{minute % 2}")
    expect world.instruct("a") == "a={60 + minute}"
    world.learn("a", :healthy)
  }

  world.place("a", "2")
  expect world.state.group_of("a").pace.limit == 60
}

test "a site whose address rotates still recovers, however often it does" {
  moves_per_minute = each(1, 2, 7)
  var world = World()
  world.place("a", "0 1 2")
  world.trouble("a")
  for move in 0..90 * moves_per_minute {
    world.place("a", "{move % 3}")
    if move % moves_per_minute == 0 { world.thrive("a") }
  }

  expect world.state.group_of("a").pace.limit > 60
}

test "a site that returns to a struggling server doesn't bring the pace of the one it was on" {
  var world = World()
  world.place("a", "small")
  world.halve("a", times: 6)
  expect world.instruct("a") == "a=1"

  world.place("a", "large")
  world.thrive("a", minutes: 620)
  expect world.instruct("a") == "a=600"

  world.place("a", "small")
  expect world.instruct("a") == ""
  world.now += 1m
  expect world.instruct("a") == "a=2"
}

test "a vacant server is forgotten after a week" with scenarios {
  with_server(() => {
    east = new_crawler("east")
    _ = locate(east, "a.example", ["192.0.2.1", "192.0.2.2"])
    _ = report_refusal(east, "a.example")
    _ = locate(east, "a.example", [])

    move_clock(day * 6)
    wait(5s)
    _ = locate(east, "b.example", ["192.0.2.1"])
    expect operator().get("/sites/b.example").int_at("limit") == 30

    move_clock(day)
    wait(5s)
    _ = locate(east, "c.example", ["192.0.2.2"])
    expect operator().get("/sites/c.example").int_at("limit") == 60
  })
}
