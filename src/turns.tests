import server/scenarios { TestClient, move_clock }
import ./fixtures { server_a, server_b }
import ./scene {
  add_sites, go_to, instructions_for, locate, new_crawler, new_owner, report_refusal, set_ceiling,
  visits, with_server,
}
import ./world { World }

test "sites take turns when there are more of them than visits" {
  var world = World()
  world.place("e", ["1"])
  world.halve("e", times: 4)
  for site in ["a", "b", "c", "d"] { world.place(site, ["1"]) }
  for expected in ["a=1 b=1 c=1", "d=1 e=1 a=1", "b=1 c=1 d=1"] {
    expect world.instruct("a") == expected
    world.now += 1m
  }
}

test "sites from old data carry on from where their group had got to" {
  var world = World()
  for site in ["a", "b", "c", "d", "e"] { world.place(site, ["1"]) }
  world.set_limits(2)
  expect world.instruct("a") == "b=1 c=1"
  for name in world.state.sites.all().keys() {
    _ = world.state.sites.update(name, site => { site.waiting_since = Moment.epoch() })
  }

  for expected in ["d=1 e=1", "a=1 b=1", "c=1 d=1", "e=1 a=1"] {
    world.now += 1m
    expect world.instruct("a") == expected
  }
}

test "a stream of new sites doesn't keep the others from their turns" {
  var world = World()
  for site in ["a", "b"] { world.place(site, ["1"]) }
  world.set_limits(1)
  var served = List<Text>()
  for minute in 0..8 {
    served.push(world.instruct("a"))
    world.place("new{minute}", ["1"])
    world.now += 1m
  }

  expect served.count(rates => rates == "a=1") >= 2 and served.count(rates => rates == "b=1") >= 2
}

test "a site that has no address gets no visits" {
  var world = World()
  world.place("a", ["1"])
  world.place("a", [])
  expect world.instruct("a") == ""
}

test "a new site waits for the next instruction, and doesn't disturb this one" {
  var world = World()
  world.place("a", ["1"])
  expect world.instruct("a") == "a=60"
  world.place("b", ["1"])
  expect world.instruct("a") == "a=60"
  world.now += 1m
  expect world.instruct("a") == "b=30 a=30"
}

test "both parts of a split wait out the old instruction" {
  var world = World()
  world.place("a", ["1"])
  world.place("b", ["1"])
  expect world.instruct("a") == "a=30 b=30"
  world.place("b", ["2"])
  expect world.instruct("a") == "" and world.instruct("b") == ""
  world.now += 1m
  expect world.instruct("a") == "a=60" and world.instruct("b") == "b=60"
}

test "a healthy group reaches 600 visits a minute, shared among all its sites" {
  site_count = each(1, 100)
  var world = World()
  for site in 0..site_count { world.place("{site}", ["1"]) }
  for _ in 60..=600 {
    world.now += 1m
    _ = world.instruct("0")
    world.recover("0")
  }

  shares = world.state.group_of("0").shares
  expect shares.size == site_count and shares.all(share => share.visits == 600 / site_count)
}

test "a turn counts even if its instruction is withdrawn" with scenarios {
  sites: List<Text> = List.filled_by(90, i => "s{i.zero_pad(2)}")
  one_each: List<Text> = sites.map(site => "{site}=1")
  with_server(() => {
    east = new_crawler("east")
    for site in sites { _ = locate(east, site, [server_a]) }
    go_to(0s)
    expect visits(east) == one_each[..60].join(" ")
    go_to(1s)
    _ = report_refusal(east, "s00")
    expect visits(east) == ""
    go_to(1m)
    expect visits(east) == one_each[60..].join(" ")
  })
}

// Fetches the crawler's one instruction, and returns the site's rate if it has that site.
fn rate_of(crawler: TestClient, site: Str) -> Int? {
  [instruction] = instructions_for(crawler) else panic("there isn't one instruction")
  instruction.sites.first_where(share => share.site == site)?.visits
}

test "a site keeps its place in line while it can't be visited" with scenarios {
  with_server(() => {
    (east, ann) = (new_crawler("east"), new_owner("ann", "s0"))
    add_sites(east, "s", 150, server_a)
    set_ceiling(ann, "s0", 0)
    for minute in 0..5 {
      go_to(1m * minute)
      expect rate_of(east, "s0") is none
    }

    expect ann.put("/sites/s0.example/wishes", `{}`).status() == 200
    go_to(5m)
    expect rate_of(east, "s0") == 1
    go_to(6m)
    expect rate_of(east, "s0") is none
  })
}

// Puts the blogs on A and the shops on B. In each minute, `move` reports m, and the crawler asks
// for instructions. Returns the number of visits that each blog and each shop was given.
fn visits_over(minutes: Int, blogs: Int, shops: Int, move: fn(TestClient, Int)) -> List<Int> {
  east = new_crawler("east")
  var totals = Map<Text, Int>()
  for (prefix, count, server) in [("blog", blogs, server_a), ("shop", shops, server_b)] {
    for i in 0..count {
      site: Text = "{prefix}{i.zero_pad(3)}"
      _ = locate(east, site, [server])
      totals[site] = 0
    }
  }

  for minute in 0..minutes {
    move(east, minute)
    for sent in instructions_for(east) {
      for share in sent.sites {
        if edit totals.get(share.site) is some(total) { total += share.visits }
      }
    }

    move_clock(1m)
  }

  totals.values()
}

test "turns carry on when two hosts merge and split every minute" with scenarios {
  with_server(() => {
    totals = visits_over(30, blogs: 100, shops: 90, (east, _) => {
      _ = locate(east, "m", [server_a, server_b])
      _ = locate(east, "m", [server_a])
    })

    expect totals.count(total => total < 15) == 0
  })
}

test "turns carry on when two large hosts are one for five minutes in every ten" with scenarios {
  set_time_limit(120s)
  with_server(() => {
    totals = visits_over(120, blogs: 1_500, shops: 1_000, (east, minute) => {
      _ = locate(east, "m", if minute % 10 < 5 { [server_a, server_b] } else { [server_a] })
    })

    expect totals.count(total => total == 0) == 0
  })
}
