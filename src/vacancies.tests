import server/scenarios { TestClient, day, move_clock, wait }
import ./fixtures { server_a, server_b, server_c }
import ./scene {
  add_sites, bring_to, crawler_of, delete_site, limit_of, locate, new_crawler, new_owner,
  report_refusal, set_ceiling, visits, with_server,
}
import ./world { World }

test "a server keeps its slowdown and its wait after its last site has left" {
  var world = World()
  world.place("a", ["1"])
  world.trouble("a")
  expect world.instruct("a") == "a=30"
  world.place("a", ["2"])
  world.place("b", ["1"])
  expect world.groups() == "a, b"
  expect world.instruct("b") == ""
  world.now += 1m
  expect world.instruct("b") == "b=30"
}

test "a site that alternates between two servers speeds up, until it moves to an unknown one" {
  var world = World()
  world.place("a", ["0", "1"])
  for minute in 0..10 {
    world.now += 1m
    world.place("a", ["{minute % 2}"])
    expect world.instruct("a") == "a={60 + minute}"
    world.recover("a")
  }

  world.place("a", ["2"])
  expect world.state.group_of("a").pace.limit == 60
}

test "a site whose address rotates still recovers, however often it does" {
  moves_per_minute = each(1, 2, 7)
  var world = World()
  world.place("a", ["0", "1", "2"])
  world.trouble("a")
  for move in 0..90 * moves_per_minute {
    world.place("a", ["{move % 3}"])
    if move % moves_per_minute == 0 { world.thrive("a") }
  }

  expect world.state.group_of("a").pace.limit > 60
}

test "a site that returns to a struggling server doesn't bring the pace of the one it was on" {
  var world = World()
  world.place("a", ["small"])
  world.halve("a", times: 6)
  expect world.instruct("a") == "a=1"

  world.place("a", ["large"])
  world.thrive("a", minutes: 620)
  expect world.instruct("a") == "a=600"

  world.place("a", ["small"])
  expect world.instruct("a") == ""
  world.now += 1m
  expect world.instruct("a") == "a=2"
}

test "a vacant server is forgotten after a week" with scenarios {
  with_server(() => {
    east = new_crawler("east")
    _ = locate(east, "a", [server_a, server_b])
    _ = report_refusal(east, "a")
    _ = locate(east, "a", [])

    move_clock(day * 6)
    wait(5s)
    _ = locate(east, "b", [server_a])
    expect limit_of("b") == 30

    move_clock(day)
    wait(5s)
    _ = locate(east, "c", [server_b])
    expect limit_of("c") == 60
  })
}

// Returns the crawler of 100 sites at 600 on A. One of them, m, was given 6 and has just left B.
fn after_leaving_small_server() -> TestClient {
  east = new_crawler("east")
  _ = locate(east, "z", [server_c])
  bring_to(east, "z", 600)
  _ = locate(east, "m", [server_a, server_b])
  bring_to(east, "m", 600)
  add_sites(east, "a", 99, server_a)
  expect visits(east).ends_with(" m=6 z=600")
  _ = locate(east, "m", [server_a])
  east
}

test "a site that goes back alone to a small server doesn't bring its host's limit" with scenarios {
  with_server(() => {
    east = after_leaving_small_server()
    _ = locate(east, "m", [server_b])
    expect limit_of("m") == 61 and limit_of("a0") == 600
    move_clock(1m)
    expect visits(east).contains(" m=61 ")
  })
}

test "another group gets no more on a vacant server than its last site's share" with scenarios {
  with_server(() => {
    _ = locate(after_leaving_small_server(), "z", [server_b])
    expect limit_of("z") == 60
  })
}

test "a group that comes back whole to a small server keeps its limit" with scenarios {
  with_server(() => {
    _ = locate(after_leaving_small_server(), "m", [server_a, server_b])
    expect limit_of("m") == 600
  })
}

// Returns the crawler of a, b, c and m at 600 on A, and of z at 600 on C. m has just left B.
fn after_leaving_quarter_share() -> TestClient {
  east = crawler_of("a b c", on_c: "z")
  _ = locate(east, "m", [server_a, server_b])
  for site in ["m", "z"] { bring_to(east, site, 600) }
  _ = locate(east, "m", [server_a])
  east
}

test "a stranger gets a vacant server's share, and its former site one more" with scenarios {
  (site, expected) = each(("z", 150), ("m", 151))
  with_server(() => {
    _ = locate(after_leaving_quarter_share(), site, [server_b])
    expect (limit_of(site), limit_of("a")) == (expected, 600)
  })
}

test "a group that has lost a site to a removal doesn't come back whole" with scenarios {
  with_server(() => {
    east = after_leaving_quarter_share()
    expect delete_site("c") == 204
    _ = locate(east, "m", [server_a, server_b])
    expect (limit_of("a"), limit_of("m")) == (151, 151)
  })
}

test "a healthy visit in the same report takes no group past a vacant server's share"
    with scenarios {
  with_server(() => {
    east = new_crawler("east")
    _ = locate(east, "x", [server_b])
    _ = locate(east, "x", [])
    _ = locate(east, "z", [server_c])
    move_clock(1m)
    expect visits(east) == "z=60"
    moved = east.post("/reports", `{"site":"z.example","addresses":["192.0.2.2"],"response_ms":80}`)
    expect moved.int_at("limit") == 60
    expect east.post("/reports", `{"site":"z.example","response_ms":80}`).int_at("limit") == 61
  })
}

// Returns a world with twenty sites at 600 on server 1, where m has just left server 2.
fn large_group() -> World {
  var world = World()
  for i in 10..29 { world.place("a{i}", ["1"]) }
  world.place("m", ["1", "2"])
  world.set_limits(600)
  world.place("m", ["1"])
  world
}

test "a large group isn't whole without one of its sites, even one that wasn't named" {
  var world = large_group()
  world.place(each("a10", "a28"), [])
  world.place("m", ["1", "2"])
  expect world.state.group_of("m").pace.limit == 61
}

test "a group is still whole when it has merged into a larger one, or its site was removed" {
  var world = large_group()
  if each(false, true) {
    for i in 0..30 { world.place("c{i}", ["3"]) }
    world.set_limits(600)
    world.place("a10", ["1", "3"])
  } else {
    world.remove("m")
  }

  world.place("m", ["1", "2"])
  expect world.state.group_of("m").pace.limit == 600
}

test "a vacant server in old data has a share of 60, and knows its group by its id" {
  (servers, expected): (List<Text>, Int) = each((["1", "2"], 600), (["2"], 61))
  var world = large_group()
  expect world.state.vacancies.update("2", vacancy => { vacancy.members = none })
  world.place("m", servers)
  expect world.state.group_of("m").pace.limit == expected
}

// Has x given these visits on B, and leave it for three days.
fn leave_for_three_days(crawler: TestClient, given: Int) {
  _ = locate(crawler, "x", [server_b])
  expect visits(crawler) == "x={given}"
  _ = locate(crawler, "x", [])
  move_clock(day * 3)
}

test "a cut halves what its own site was given, not a vacant server's former one" with scenarios {
  with_server(() => {
    east = new_crawler("east")
    leave_for_three_days(east, given: 60)
    set_ceiling(new_owner("ann", "a"), "a", 10)
    _ = locate(east, "a", [server_a])
    expect visits(east) == "a=10"
    _ = locate(east, "a", [server_a, server_b])
    refused = report_refusal(east, "a")
    expect (refused.int_at("limit"), refused.int_at("own_limit")) == (5, 5)
    move_clock(1m)
    expect visits(east) == "a=5"
  })
}

test "a former site's ceiling doesn't deepen a new site's cut" with scenarios {
  with_server(() => {
    east = new_crawler("east")
    set_ceiling(new_owner("ann", "x"), "x", 2)
    leave_for_three_days(east, given: 2)
    _ = locate(east, "new", [server_b])
    expect limit_of("new") == 60
    expect report_refusal(east, "new").int_at("limit") == 30
  })
}

test "a former site's refusal still slows a new one" with scenarios {
  with_server(() => {
    east = new_crawler("east")
    _ = locate(east, "x", [server_b])
    _ = report_refusal(east, "x")
    leave_for_three_days(east, given: 30)
    _ = locate(east, "new", [server_b])
    expect limit_of("new") == 30
  })
}
