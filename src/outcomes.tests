// What trouble does to a site and its neighbors, through the real routes.
import json
import server/scenarios { Reply, TestClient, kill, start }
import ./fixtures { noon, server_a, server_c }
import ./scene {
  crawler_of, go_to, locate, new_crawler, new_owner, operator, replace_key, report_refusal,
  report_retry_after, report_visit, set_ceiling, shown, visits, with_server,
}

with scenarios

// Returns the crawler of these sites, who fetched instructions at noon.
fn instructed_at_noon(on_a: Str, on_c: Str = "") -> TestClient {
  east = crawler_of(on_a, on_c)
  _ = rates_at(east, 0s)
  east
}

// Fetches the crawler's instructions at this time, and returns their rates, as in "a=30 b=30".
fn rates_at(crawler: TestClient, since_noon: Duration) -> Text {
  go_to(since_noon)
  visits(crawler)
}

// Returns the group's limit and the site's own.
fn limits_in(reply: Reply) -> (Int, Int?) {
  (reply.int_at("limit"), json.decode<Int?>(reply.json_at("own_limit")))
}

fn limits_of(site: Str) -> (Int, Int?) { limits_in(shown(site)) }

fn suspects_around(site: Str) -> Int {
  operator().get("/groups/{shown(site).text_at("group")}").int_at("suspects")
}

fn limits_after_refusal(crawler: TestClient, site: Str) -> (Int, Int?) {
  limits_in(report_refusal(crawler, "{site}"))
}

fn limits_after_visit(crawler: TestClient, site: Str) -> (Int, Int?) {
  limits_in(report_visit(crawler, site))
}

test "a hiccup at five of twenty sites cuts their group once, and makes them suspects" {
  with_server(() => {
    east = instructed_at_noon(List.filled_by(20, i => "s{i}").join(" "))
    go_to(10s)
    for i in 0..5 { expect limits_after_refusal(east, "s{i}") == (30, 2) }
    expect rates_at(east, 11s) == "" and suspects_around("s0") == 5
    for i in 0..20 {
      expect limits_of("s{i}") == (30, if i < 5 { some(2) } else { none })
    }

    rates = rates_at(east, 1m)
    expect rates.count("=2") == 10 and rates.count("=1") == 10
    expect limits_in(report_visit(east, "s5", response_ms: 2_000)) == (15, 1)
  })
}

// Returns the crawler of a, b and c, on server A, after a has refused at 12:00:10 and at 12:01:10.
fn after_repeated_refusals(on_c: Str = "") -> TestClient {
  east = instructed_at_noon("a b c", on_c)
  go_to(10s)
  expect limits_after_refusal(east, "a") == (30, 10)
  expect rates_at(east, 1m).starts_with("a=10 b=10 c=10")
  go_to(1m + 10s)
  expect limits_after_refusal(east, "a") == (30, 5)
  east
}

test "more trouble at a suspect slows only that site, and its group recovers meanwhile" {
  with_server(() => {
    east = after_repeated_refusals()
    expect limits_after_refusal(east, "a") == (30, 5)
    expect rates_at(east, 1m + 11s) == "a=5 b=10 c=10"
    expect rates_at(east, 10m) == "a=5 b=13 c=12"
    go_to(10m + 10s)
    expect limits_after_visit(east, "b") == (31, none)
  })
}

test "an own limit rises from ten minutes after trouble, and stays while it holds its site back" {
  with_server(() => {
    east = after_repeated_refusals()
    expect rates_at(east, 11m) == "a=5 b=13 c=12"
    go_to(11m + 9s)
    expect limits_after_visit(east, "a").1 == 5
    go_to(11m + 10s)
    expect limits_after_visit(east, "a").1 == 6
    expect rates_at(east, 62m) == "a=6 b=13 c=12"
    for _ in 0..2 { expect limits_after_visit(east, "a").1 == 7 }
  })
}

// Goes on from a's repeated refusals. Its owner sets a ceiling of 3, which it's given at 13:00:00.
fn after_low_ceiling(on_c: Str = "") -> TestClient {
  east = after_repeated_refusals(on_c)
  owner = new_owner("ann", "a")
  set_ceiling(owner, "a", 3)
  expect rates_at(east, 1h).starts_with("a=3 ")
  east
}

test "an hour after its trouble, a suspect that was given less than its own limit is cleared" {
  with_server(() => {
    east = after_low_ceiling()
    go_to(61m + 9s)
    expect limits_after_visit(east, "a").1 == 5
    expect rates_at(east, each(61m + 10s, 62m)).starts_with("a=3 ")
    expect limits_after_visit(new_crawler("west"), "a").1 == 5
    expect limits_after_visit(east, "a").1 is none and suspects_around("a") == 0
  })
}

test "a report that moves a suspect to another group, or merges groups, doesn't clear it" {
  addresses: List<Text> = each([server_c], [server_a, server_c], ["192.0.2.9"])
  with_server(() => {
    east = after_low_ceiling(on_c: "d")
    go_to(62m)
    body = json.object().put("site", "a.example").put("addresses", addresses).put("response_ms", 80)
    expect limits_in(east.post("/reports", body.finish())).1 == 5
    expect limits_after_visit(east, "a").1 is none
  })
}

test "an own limit doesn't rise on an instruction whose key has been replaced" {
  with_server(() => {
    _ = rates_at(after_repeated_refusals(), 12m)
    new_key = replace_key("east")
    expect limits_after_visit(new_key, "a") == (30, 5)
    _ = rates_at(new_key, 13m)
    expect limits_after_visit(new_key, "a") == (31, 6)
  })
}

test "a suspect's trouble cuts the group once more than half of its sites are suspects" {
  with_server(() => {
    east = instructed_at_noon("a b c d")
    for minute in 1..=540 {
      _ = rates_at(east, 61s * minute)
      _ = limits_after_visit(east, "a")
    }

    expect rates_at(east, 10h) == "a=150 b=150 c=150 d=150"
    for site in ["a", "b"] { expect limits_after_refusal(east, site) == (300, 75) }
    expect rates_at(east, 10h + 1m) == "a=75 b=75 c=75 d=75"
    expect limits_after_refusal(east, "a") == (300, 37)
    expect limits_after_refusal(east, "c") == (150, 38)
    expect rates_at(east, 10h + 2m) == "a=37 b=38 c=38 d=37"
    expect limits_after_refusal(east, "a") == (75, 18) and suspects_around("a") == 3
  })
}

test "a suspect that moves is counted in its new group, and brings its old group's pace" {
  with_server(() => {
    east = after_repeated_refusals(on_c: "d e f g h")
    go_to(1m + 20s)
    _ = locate(east, "a", [server_c])
    expect limits_of("a") == (30, 5) and suspects_around("d") == 1
    expect limits_of("b") == (30, none) and suspects_around("b") == 0
    expect rates_at(east, 2m) == "a=5 b=15 c=15 d=5 e=5 f=5 g=5 h=5"
  })
}

test "suspects are counted after the report's addresses are applied" {
  (on_a, on_c, expected) = each(("a", "c d", (30, 15)), ("a b c", "", (15, 5)))
  with_server(() => {
    east = instructed_at_noon(on_a, on_c)
    _ = limits_after_refusal(east, "a")
    _ = rates_at(east, 1m)
    moved = east.post("/reports", `{"site":"a.example","addresses":["192.0.2.3"],"refused":true}`)
    expect limits_in(moved) == (expected.0, some(expected.1))
  })
}

test "a site that's alone falls and rises with its group" {
  with_server(() => {
    east = instructed_at_noon("a")
    expect limits_after_refusal(east, "a") == (30, 30)
    expect rates_at(east, 1m) == "a=30"
    go_to(1m + 10s)
    expect limits_after_refusal(east, "a") == (15, 15)
    expect rates_at(east, 11m + 10s) == "a=15"
    expect limits_after_visit(new_crawler("west"), "a") == (15, 15)
    expect limits_after_visit(east, "a") == (16, 16)

    // Neither rises again until the 16 have been assigned.
    go_to(13m)
    expect limits_after_visit(east, "a") == (16, 16)
  })
}

test "a merged group is halved again, unless both its parts were cut" {
  (is_c_cut, expected) = each((false, 15), (true, 30))
  with_server(() => {
    east = instructed_at_noon("a1 a2", on_c: "c1 c2 c3")
    expect limits_after_refusal(east, "a1").0 == 30
    if is_c_cut { _ = limits_after_refusal(east, "c1") }
    _ = locate(east, "new", [server_a, server_c])
    expect limits_of("new") == (30, none)
    expect limits_after_refusal(east, "new").0 == expected
    expect limits_of("a1") == (expected, 15)
  })
}

test "an operator's lists show suspects" {
  with_server(() => {
    _ = limits_after_refusal(instructed_at_noon("a b"), "a")
    groups = operator().get("/groups")
    expect groups.int_at("items.0.suspects") == 1
    sites = operator().get("/groups/{groups.text_at("items.0.id")}/sites")
    expect sites.int_at("items.0.own_limit") == 15 and sites.json_at("items.1.own_limit") == "null"
  })
}

test "a suspect keeps its own limit when it moves, and the others get what it leaves" {
  with_server(() => {
    east = instructed_at_noon("a b c", on_c: "d")
    for _ in 0..2 { expect limits_after_refusal(east, "a") == (30, 10) }
    _ = locate(east, "a", [server_c])
    expect rates_at(east, 1m) == "a=10 b=15 c=15 d=20"
  })
}

// Returns how long after noon the site's pause ends, in whole seconds.
fn pause_in(reply: Reply) -> Duration? {
  end = try json.decode<Moment?>(reply.json_at("paused_until"))
  Duration.from_seconds((end - noon).seconds())
}

test "a pause isn't shortened, outlasts a crash and a new crawler, and lasts at most a day" {
  with_server(() => {
    east = instructed_at_noon("a b c")
    go_to(10s)
    expect pause_in(report_retry_after(east, "a", 300)) == 5m + 10s
    go_to(20s)
    expect pause_in(report_retry_after(east, "a", 5)) == 5m + 10s

    kill()
    start([])
    (west, id) = (new_crawler("west"), shown("a").text_at("group"))
    expect operator().put("/groups/{id}/crawler", `{"crawler":"west"}`).status() == 200
    expect rates_at(west, 5m + 9s) == "b=15 c=15" and pause_in(shown("a")) == 5m + 10s
    expect rates_at(west, 6m + 9s) == "a=10 b=10 c=10" and pause_in(shown("a")) is none
    expect pause_in(report_retry_after(west, "a", each(1_000_000, 4_294_967_295))) == 24h + 6m + 9s
  })
}

test "a pause that's out of range, or comes without a refusal, changes nothing" {
  with_server(() => {
    east = instructed_at_noon("a b c")
    before = shown("a").body
    for body in [
      `{"site":"a.example","refused":true,"retry_after_s":-1}`,
      `{"site":"a.example","refused":true,"retry_after_s":1.5}`,
      `{"site":"a.example","refused":true,"retry_after_s":4294967296}`,
      `{"site":"a.example","refused":false,"retry_after_s":0}`,
      `{"site":"a.example","addresses":[],"response_ms":2000,"retry_after_s":5}`,
    ] {
      expect east.post("/reports", body).status() == 400
    }

    expect shown("a").body == before and rates_at(east, 10s) == "a=20 b=20 c=20"
  })
}

test "any pause but one of 0 stops a rate in force, even if the clock was set back" {
  (seconds, expected) = each((0, "a=5 b=10 c=10"), (1, "a=0 b=10 c=10"))
  with_server(() => {
    east = after_repeated_refusals()
    go_to(each(1m + 20s, 30s))
    expect (pause_in(report_retry_after(east, "a", seconds)) is none) == (seconds == 0)
    expect rates_at(east, 1m + 30s) == expected
  })
}

test "a pause goes on after its suspect is cleared, and follows the site to another host" {
  with_server(() => {
    east = after_low_ceiling(on_c: "d")
    expect pause_in(report_retry_after(east, "a", 7_200)) == 3h
    go_to(2h)
    expect limits_after_visit(east, "a") == (31, none)
    _ = locate(east, "a", [server_c])
    expect rates_at(east, 2h + 1m) == "b=16 c=15 d=31" and pause_in(shown("a")) == 3h
  })
}
