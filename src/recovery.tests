// A healthy host's limit comes back after one refusal, through the real routes.
import server/scenarios
import ./fixtures { server_a, server_b }
import ./scene {
  add_sites, crawler_of, go_to, limit_of, locate, new_crawler, new_owner, report_refusal,
  report_retry_after, report_visit, set_ceiling, visits, with_server,
}

with scenarios

test "one site's Retry-After doesn't stop its neighbors' recovery" {
  (seconds, rate_in_force) = each((30, "s0=0 "), (0, "s0=1 "))
  with_server(() => {
    east = new_crawler("east")
    add_sites(east, "s", 20, server_a)
    var limits = List<Int>()
    for minute in 0..=120 {
      go_to(1m * minute)
      _ = visits(east)
      _ = report_retry_after(east, "s0", seconds)
      _ = report_visit(east, "s1")
      limits.push(limit_of("s1"))
      expect minute == 0 or visits(east).starts_with(rate_in_force)
    }

    expect (limits[9], limits[15], limits[120]) == (30, 36, 141)
  })
}

test "an instruction that an owner lowers raises no limit, before or after spared trouble" {
  is_before = each(false, true)
  with_server(() => {
    (east, ann) = (new_crawler("east"), new_owner("ann", "s2"))
    add_sites(east, "s", 3, server_a)
    _ = report_retry_after(east, "s0", 0)
    go_to(0s)
    expect visits(east) == "s0=10 s1=10 s2=10"
    if not is_before { _ = report_retry_after(east, "s0", 30) }
    set_ceiling(ann, "s2", 9)
    if is_before { _ = report_retry_after(east, "s0", 30) }
    _ = report_visit(east, "s1")
    expect limit_of("s1") == 30

    go_to(1m)
    _ = visits(east)
    _ = report_visit(east, "s1")
    expect limit_of("s1") == 31
  })
}

test "wishes only stop a rise if they allow less than spared trouble has left" {
  (ceiling, expected) = each((5, 31), (4, 30))
  with_server(() => {
    (east, ann) = (crawler_of("a b c"), new_owner("ann", "a"))
    go_to(0s)
    _ = report_refusal(east, "a")
    go_to(10m)
    expect visits(east) == "a=10 b=10 c=10"
    _ = report_refusal(east, "a")
    expect visits(east) == "a=5 b=10 c=10"
    set_ceiling(ann, "a", ceiling)
    expect report_visit(east, "b").int_at("limit") == expected
  })
}

test "two sites whose shared address alternates recover" {
  with_server(() => {
    (east, sites) = (new_crawler("east"), ["shop", "www.shop"])
    for site in sites { _ = locate(east, "{site}", [server_a]) }
    go_to(0s)
    _ = report_refusal(east, "shop")
    var limits: List<Int> = [limit_of("shop")]
    for step in 1..=240 {
      go_to(30s * step)
      server: Text = if step % 2 == 1 { server_b } else { server_a }
      for site in sites { _ = locate(east, "{site}", [server]) }
      _ = visits(east)
      for site in sites { _ = report_visit(east, site) }
      limits.push(limit_of("shop"))
    }

    expect limits[..20].all(limit => limit == 30)
    expect limits[30] is 35 | 36 and limits[240] is 140 | 141
  })
}

test "a host that gains an unknown server each minute recovers, as far as 60" {
  with_server(() => {
    east = new_crawler("east")
    for site in ["a", "b", "c"] { _ = locate(east, "{site}", [server_a]) }
    go_to(0s)
    _ = report_refusal(east, "a")
    var limits: List<Int> = [limit_of("a")], rates = ""
    for minute in 1..=120 {
      go_to(1m * minute)
      _ = locate(east, "c", [server_a, "198.51.100.{minute}"])
      rates = visits(east)
      _ = report_visit(east, "b")
      limits.push(limit_of("a"))
    }

    expect (limits[9], limits[15]) == (30, 36)
    expect rates == "a=10 b=25 c=25"
  })
}

test "a healthy visit in the report that adds an unknown server raises a limit, but not past 60" {
  (refuses, expected) = each((true, 31), (false, 60))
  with_server(() => {
    east = new_crawler("east")
    _ = locate(east, "a", [server_a])
    if refuses { _ = report_refusal(east, "a") }
    go_to(0s)
    _ = visits(east)
    body = `{"site":"a.example","addresses":["192.0.2.1","192.0.2.2"],"response_ms":80}`
    expect east.post("/reports", body).int_at("limit") == expected
  })
}
