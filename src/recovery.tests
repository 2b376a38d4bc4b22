// A healthy host's limit comes back after one refusal, through the real routes.
import json
import server/scenarios { TestClient }
import ./fixtures { server_a, server_b }
import ./scene {
  add_sites, go_to, limit_of, locate, new_crawler, new_owner, report_refusal, visits, with_server,
}

with scenarios

fn visit(crawler: TestClient, site: Str) {
  body = json.object().put("site", "{site}.example").put("response_ms", 80)
  expect crawler.post("/reports", body.finish()).status() == 200
}

fn ask_to_wait(crawler: TestClient, site: Str, seconds: Int) {
  body = json.object().put("site", "{site}.example").put("refused", true)
  expect crawler.post("/reports", body.put("retry_after_s", seconds).finish()).status() == 200
}

test "one site's Retry-After doesn't stop its neighbors' recovery" {
  (seconds, rate_in_force) = each((30, "s0=0 "), (0, "s0=1 "))
  with_server(() => {
    east = new_crawler("east")
    add_sites(east, "s", 20, server_a)
    var limits = List<Int>()
    for minute in 0..=120 {
      go_to(1m * minute)
      _ = visits(east)
      ask_to_wait(east, "s0", seconds)
      visit(east, "s1")
      limits.push(limit_of("s1"))
      expect minute == 0 or visits(east).starts_with(rate_in_force)
    }

    expect (limits[9], limits[15], limits[120]) == (30, 36, 141)
  })
}

test "an instruction that an owner lowers raises no limit, before or after spared trouble" {
  is_before = each(false, true)
  with_server(() => {
    (east, ann) = (new_crawler("east"), new_owner("ann", "s2"))
    add_sites(east, "s", 3, server_a)
    ask_to_wait(east, "s0", 0)
    go_to(0s)
    expect visits(east) == "s0=10 s1=10 s2=10"
    if not is_before { ask_to_wait(east, "s0", 30) }
    expect ann.put("/sites/s2.example/wishes", `{"ceiling":9}`).status() == 200
    if is_before { ask_to_wait(east, "s0", 30) }
    visit(east, "s1")
    expect limit_of("s1") == 30

    go_to(1m)
    _ = visits(east)
    visit(east, "s1")
    expect limit_of("s1") == 31
  })
}

test "two sites whose shared address alternates recover" {
  with_server(() => {
    (east, sites) = (new_crawler("east"), ["shop", "www.shop"])
    for site in sites { _ = locate(east, "{site}", [server_a]) }
    go_to(0s)
    _ = report_refusal(east, "shop")
    var limits: List<Int> = [limit_of("shop")]
    for step in 1..=240 {
      go_to(30s * step)
      server: Text = if step % 2 == 1 { server_b } else { server_a }
      for site in sites { _ = locate(east, "{site}", [server]) }
      _ = visits(east)
      for site in sites { visit(east, site) }
      limits.push(limit_of("shop"))
    }

    expect limits[..20].all(limit => limit == 30)
    expect limits[30] is 35 | 36 and limits[240] is 140 | 141
  })
}

test "a host that gains an unknown server each minute recovers, as far as 60" {
  with_server(() => {
    east = new_crawler("east")
    for site in ["a", "b", "c"] { _ = locate(east, "{site}", [server_a]) }
    go_to(0s)
    _ = report_refusal(east, "a")
    var limits: List<Int> = [limit_of("a")], rates = ""
    for minute in 1..=120 {
      go_to(1m * minute)
      _ = locate(east, "c", [server_a, "198.51.100.{minute}"])
      rates = visits(east)
      visit(east, "b")
      limits.push(limit_of("a"))
    }

    expect (limits[9], limits[15]) == (30, 36)
    expect rates == "a=10 b=25 c=25"
  })
}

test "a healthy visit in the report that adds an unknown server raises a limit, but not past 60" {
  (refuses, expected) = each((true, 31), (false, 60))
  with_server(() => {
    east = new_crawler("east")
    _ = locate(east, "a", [server_a])
    if refuses { _ = report_refusal(east, "a") }
    go_to(0s)
    _ = visits(east)
    body = `{"site":"a.example","addresses":["192.0.2.1","192.0.2.2"],"response_ms":80}`
    expect east.post("/reports", body).int_at("limit") == expected
  })
}
