// What each part's limit is after a split, through the real routes.
import json
import server/scenarios { TestClient, move_clock }
import ./fixtures { server_a, server_b, server_c, server_d }
import ./scene {
  add_sites, bring_to, instructions_for, limit_of, locate, new_crawler, operator, with_server,
}

with scenarios

// Returns the crawler of a group that has these many sites on A and on B, and a bridge on both.
fn bridged_group(on_a: Int, on_b: Int, limit: Int) -> TestClient {
  east = new_crawler("east")
  _ = locate(east, "bridge", [server_a, server_b])
  bring_to(east, "bridge", limit)
  add_sites(east, "a", on_a, server_a)
  add_sites(east, "b", on_b, server_b)
  east
}

// Fetches the crawler's instructions, and returns what each adds up to.
fn totals(crawler: TestClient) -> List<Int> {
  instructions_for(crawler).map(instruction => instruction.total())
}

test "a small server that's split off gets 60, and the rest get their share" {
  (limit, large, small) = each((600, 594, 60), (63, 63, 60), (30, 30, 30))
  with_server(() => {
    east = bridged_group(98, 1, limit)
    expect totals(east) == [limit]
    _ = locate(east, "bridge", [server_a])
    expect (limit_of("a0"), limit_of("bridge"), limit_of("b0")) == (large, large, small)
    expect totals(east) == []
    move_clock(1m)
    expect totals(east) == [large, small]
  })
}

test "shares are rounded up, and trouble in the same report halves the site's part's" {
  (refused, expected) = each((false, 343), (true, 171))
  with_server(() => {
    east = bridged_group(3, 3, 600)
    expect totals(east) == [600]
    addresses: List<Text> = [server_a]
    report = json.object().put("site", "bridge.example").put("addresses", addresses)
    expect east.post("/reports", report.put("refused", refused).finish()).status() == 200
    expect (limit_of("a0"), limit_of("b0")) == (expected, 258)
  })
}

test "a site that leaves all of its group's servers isn't counted, and keeps the old limit" {
  with_server(() => {
    east = bridged_group(3, 3, 600)
    _ = locate(east, "bridge", [])
    expect (limit_of("a0"), limit_of("b0"), limit_of("bridge")) == (300, 300, 600)
    expect totals(east) == [300, 300]
  })
}

test "a site counts in the part that it moves to, and the parts that it connects count as one" {
  with_server(() => {
    east = new_crawler("east")
    _ = locate(east, "bridge", [server_a, server_b, server_c, server_d])
    bring_to(east, "bridge", 600)
    add_sites(east, "a", 6, server_a)
    add_sites(east, "b", 2, server_b)
    _ = locate(east, "c0", [server_c, server_d])
    _ = locate(east, "bridge", [server_a, server_b, server_c])

    _ = locate(east, "bridge", [server_b, server_d])
    expect (limit_of("a0"), limit_of("b0"), limit_of("c0")) == (360, 240, 240)
  })
}

test "sites that stay connected keep their limit when one leaves" {
  with_server(() => {
    east = new_crawler("east")
    add_sites(east, "a", 10, server_a)
    bring_to(east, "a0", 600)
    add_sites(east, "c", 10, server_c)
    bring_to(east, "c0", 500)
    _ = locate(east, "a0", [server_c])
    expect (limit_of("a1"), limit_of("a0"), limit_of("c0")) == (600, 500, 500)
  })
}

test "a part that merges with another group brings its share, counted without that group" {
  with_server(() => {
    east = bridged_group(98, 1, 600)
    add_sites(east, "c", 5, server_c)
    bring_to(east, "c0", 600)
    id = locate(east, "bridge", [server_b, server_c])
    expect operator().get("/groups/{id}").int_at("sites") == 7
    expect (limit_of("a0"), limit_of("b0"), limit_of("c0")) == (588, 60, 60)
  })
}
