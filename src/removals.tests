// Removing a site, and reporting it again.
import tasks
import server/scenarios { TestClient, anonymous, day, kill, main_host, move_clock, start, wait }
import ./fixtures { server_a, server_c, server_d }
import ./world { World }
import ./scene {
  add_sites, bring_to, crawler_of, delete_site, limit_of, locate, new_crawler, new_owner, operator,
  report_refusal, set_ceiling, shown, visits, with_server,
}

with scenarios

// Returns a field of each item in one of the operator's lists.
fn listed(path: Str, field: Str) -> List<Text> {
  reply = operator().get(path)
  List.filled_by(
    reply.int_at("items.size"),
    i => reply.json_at("items.{i}.{field}").trim_chars("\""),
  )
}

test "a removed site is gone from its group and its instructions, even after a restart" {
  with_server(() => {
    east = crawler_of("a b c")
    id = shown("a").text_at("group")
    expect delete_site("a") == 204
    for _ in 0..2 {
      expect shown("a").status() == 404 and delete_site("a") == 404
      expect listed("/groups", "id") == [id] and listed("/groups", "sites") == ["2"]
      expect listed("/groups/{id}/sites", "site") == ["b.example", "c.example"]
      expect visits(east) == "b=30 c=30"
      kill()
      start([])
    }
  })
}

test "a removal withdraws its own group's instruction, and no other" {
  with_server(() => {
    east = crawler_of("a b c", "d e")
    first = east.post("/instructions", "")
    of_c = if first.text_at("items.0.sites.0.site") == "d.example" { 0 } else { 1 }
    move_clock(10s)
    expect delete_site("a") == 204
    move_clock(10s)
    second = east.post("/instructions", "")
    expect second.int_at("items.size") == 1
    expect second.json_at("items.0") == first.json_at("items.{of_c}")
    move_clock(40s)
    expect visits(east) == "b=30 c=30 d=30 e=30"
  })
}

test "a repeat under an idempotency key leaves out just the instruction that had a removed site" {
  with_server(() => {
    retrying = crawler_of("a b", "c").with_header("idempotency-key", "fetch-1")
    first = retrying.post("/instructions", "")
    move_clock(1m)
    expect retrying.post("/instructions", "").body == first.body
    expect visits(retrying) == "a=30 b=30 c=60"
    expect delete_site("a") == 204
    repeat = retrying.post("/instructions", "")
    expect visits(retrying) == "c=60" and first.body.contains(repeat.json_at("items.0"))
  })
}

test "a report that's repeated under an idempotency key doesn't bring back a removed site" {
  report = `{"site":"a.example","addresses":["192.0.2.1"]}`
  with_server(() => {
    east = new_crawler("east")
    retrying = east.with_header("idempotency-key", "report-1")
    first = retrying.post("/reports", report)
    expect delete_site("a") == 204
    repeat = retrying.post("/reports", report)
    expect repeat.status() == 200 and repeat.body == first.body and shown("a").status() == 404

    expect east.with_header("idempotency-key", "report-2").post("/reports", report).status() == 200
    expect shown("a").status() == 200
  })
}

test "removing the site that connects a group splits it, and shares out its limit" {
  with_server(() => {
    east = crawler_of("a b c", "d")
    id = locate(east, "m", [server_a, server_c])
    bring_to(east, "m", 600)
    expect delete_site("m") == 204
    expect listed("/groups", "limit").sorted() == ["150", "450"]
    expect listed("/groups/{id}/sites", "site") == ["a.example", "b.example", "c.example"]
    expect (limit_of("a"), limit_of("d")) == (450, 150)
  })
}

test "a site that was alone takes its group with it, so its crawler gets the next one" {
  with_server(() => {
    (east, _) = (new_crawler("east"), new_crawler("west"))
    of_a = locate(east, "a", [server_a])
    of_b = locate(east, "b", [server_c])
    expect (shown("a").text_at("crawler"), shown("b").text_at("crawler")) == ("east", "west")
    expect delete_site("b") == 204
    expect listed("/groups", "id") == [of_a] and operator().get("/groups/{of_b}").status() == 404
    expect listed("/crawlers", "name") == ["east", "west"]
    expect listed("/crawlers", "groups") == ["1", "0"]
    _ = locate(east, "c", [server_d])
    expect shown("c").text_at("crawler") == "west"
  })
}

test "a name that doesn't resolve can be removed" {
  with_server(() => {
    _ = locate(new_crawler("east"), "a", [])
    expect delete_site("a") == 204
    expect listed("/groups", "id") == [] and listed("/crawlers", "groups") == ["0"]
  })
}

test "a removed site is unknown until its addresses are reported again" {
  with_server(() => {
    east = crawler_of("a b")
    id = shown("b").text_at("group")
    expect delete_site("a") == 204
    for body in [`{"site":"a.example","response_ms":80}`, `{"site":"a.example","refused":true}`] {
      refused = east.post("/reports", body)
      expect refused.status() == 409 and refused.contains("unknown_site")
    }

    added = east.post("/reports", `{"site":"a.example","addresses":["192.0.2.1"]}`)
    expect added.status() == 200 and added.text_at("group") == id and added.int_at("limit") == 60
    expect visits(east) == "a=30 b=30"
  })
}

test "only an operator removes a site, and only one that was reported" {
  with_server(() => {
    east = crawler_of("a")
    for (caller, status) in [(east, 403), (new_owner("ann", "a"), 403), (anonymous(), 401)] {
      for path in ["/sites/a.example", "/sites/never.example"] {
        refusal = caller.delete(path)
        expect refusal.status() == status and refusal.body == caller.get(path).body
      }
    }

    expect shown("a").status() == 200 and delete_site("never") == 404 and delete_site("A") == 404
  })
}

test "a removed suspect isn't counted, but comes back with its own limit and its pause" {
  server = each(server_a, server_d)
  with_server(() => {
    east = crawler_of("a b c")
    paused = east.post("/reports", `{"site":"a.example","refused":true,"retry_after_s":300}`)
    expect paused.int_at("own_limit") == 10
    expect delete_site("a") == 204 and listed("/groups", "suspects") == ["0"]

    kill()
    start([])
    id = locate(east, "a", [server])
    expect operator().get("/groups/{id}").int_at("suspects") == 1
    expect shown("a").json_at("paused_until") == paused.json_at("paused_until")
    expect visits(east) == "b=15 c=15"
    move_clock(5m)
    expect visits(east).starts_with("a=10 ")
  })
}

test "a removed site's owner and wishes stay, and apply when it comes back" {
  with_server(() => {
    (east, ann) = (crawler_of("a"), new_owner("ann", "a"))
    set_ceiling(ann, "a", 7)
    expect delete_site("a") == 204
    expect ann.get("/sites/a.example/wishes").int_at("ceiling") == 7
    set_ceiling(ann, "a", 5)
    expect shown("a").status() == 404
    _ = locate(east, "a", [server_a])
    expect visits(east) == "a=5"
  })
}

test "a removed site's server keeps its slowdown and its wait" {
  with_server(() => {
    east = crawler_of("a")
    _ = report_refusal(east, "a")
    expect visits(east) == "a=30" and delete_site("a") == 204
    _ = locate(east, "b", [server_a])
    expect visits(east) == ""
    move_clock(1m)
    expect visits(east) == "b=30"
  })
}

test "a pause that races with two removals is kept just if it was accepted" {
  with_server(() => {
    east = crawler_of("a b")
    refusal = `{"site":"a.example","refused":true,"retry_after_s":300}`
    (removals, report) = simulate(
      only: [],
      () => tasks.all(
        () => tasks.map_index(2, _ => delete_site("a")),
        () => east.post("/reports", refusal),
      ),
    )

    expect removals.sorted() == [204, 404] and report.status() is 200 | 409
    _ = locate(east, "a", [server_a])
    expect visits(east) == if report.status() == 200 { "b=30" } else { "a=30 b=30" }
  })
}

test "a site can be removed when the disk is full" {
  with_server(() => {
    east = crawler_of("a b")
    main_host().edit_disk(disk => { disk.free_bytes = 0 })
    expect east.post("/reports", `{"site":"c.example","addresses":[]}`).status() == 507
    expect delete_site("a") == 204 and shown("a").status() == 404
  })
}

// Returns the crawler of twenty sites on A, at 600.
fn crawler_of_fast_host() -> TestClient {
  east = new_crawler("east")
  add_sites(east, "a", 20, server_a)
  bring_to(east, "a0", 600)
  east
}

test "a removed site is forgotten after a week, but its owner and wishes aren't" {
  (days, limit, rate) = each((8, 600, 5), (6, 60, 3))
  with_server(() => {
    (east, ann) = (crawler_of_fast_host(), new_owner("ann", "d"))
    set_ceiling(ann, "d", 5)
    _ = locate(east, "d", [])
    expect delete_site("d") == 204
    move_clock(day * days)
    kill()
    start([])
    _ = locate(east, "d", [server_a])
    expect limit_of("d") == limit and visits(east).ends_with(" d={rate}")
    set_ceiling(ann, "d", 4)
  })
}

test "a site's week starts at its latest removal" {
  with_server(() => {
    east = crawler_of("a b")
    _ = report_refusal(east, "a")
    for (days, own_limit) in [(6, "15"), (6, "15"), (7, "null")] {
      expect delete_site("a") == 204
      move_clock(day * days)
      _ = locate(east, "a", [server_a])
      expect shown("a").json_at("own_limit") == own_limit
    }
  })
}

test "a forgotten site leaves the store, so setting the clock back doesn't bring back its pace" {
  with_server(() => {
    east = crawler_of("a")
    _ = report_refusal(east, "a")
    expect delete_site("a") == 204
    move_clock(day * 7)
    wait(2m)
    move_clock(day * -1)
    _ = locate(east, "a", [server_c])
    expect limit_of("a") == 60
  })
}

test "a removed site leaves no group of its own, and splits the one that it connected" {
  var world = World()
  world.place("a", ["1"])
  world.place("b", ["2"])
  world.place("bridge", ["1", "2"])
  world.place("dead", [])
  for site in ["bridge", "dead"] { world.remove(site) }
  expect world.groups() == "a, b" and world.state.sites.size() == 2
}

test "a removed site comes back with its slowdown and its wait, wherever that is" {
  var world = World()
  world.place("a", ["1"])
  if each(false, true) { world.place("neighbor", ["1"]) }
  world.place("b", ["2"])
  world.trouble("a")
  _ = world.instruct("a")
  world.remove("a")
  servers: List<Text> = each(["1"], ["2"], ["unknown"])
  world.place("a", servers)
  expect world.state.group_of("a").pace.limit == 30 and world.instruct("a") == ""
  world.now += 1m
  expect world.instruct("a") != ""
}

test "a group that a removed site starts is a new one, with a new one's crawler and limit" {
  var world = World()
  world.place("a", ["1"])
  world.thrive("a", minutes: 5)
  world.remove("a")
  world.place("b", ["2"])
  world.place("a", ["1"])
  group = world.state.group_of("a")
  expect group.crawler == "west" and group.pace.limit == 60
}

test "a site's return doesn't let trouble halve a limit twice for one instruction" {
  var world = World()
  world.place("a", ["1"])
  if each(false, true) {
    world.trouble("a")
    world.remove("a")
  } else {
    world.place("b", ["1"])
    world.remove("a")
    world.trouble("b")
  }

  world.place("a", ["1"])
  world.trouble("a")
  expect world.state.group_of("a").pace.limit == 30
}

test "the week of a site that was removed in old data starts when that's opened" {
  (away, expected) = each((day * 7 - 1s, 30), (day * 7, 60))
  var world = World()
  for site in ["old", "recent"] {
    world.place(site, [])
    world.trouble(site)
    world.remove(site)
  }

  _ = world.state.removed_sites.update("old", removed => { removed.removed_at = none })
  world.now += day * 365
  undated = undated_removals(world.state)
  world.change((state, tx) => date_removals(edit state, undated, tx.now))
  expect undated == ["old"] and undated_removals(world.state) == []

  world.now += away
  world.place("old", ["1"])
  expect world.state.group_of("old").pace.limit == expected
}
