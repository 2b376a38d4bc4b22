import server/scenarios { move_clock, power_loss, start }
import ./fixtures { noon, server_a, server_b }
import ./group { Group }
import ./scene { locate, new_crawler, report_refusal, visits, with_server }
import ./site { Site }
import ./state { Crawler }

with scenarios

test "a crawler is told of its own groups, and asking again gets it nothing more" {
  with_server(() => {
    (east, west) = (new_crawler("east"), new_crawler("west"))
    _ = locate(east, "a", [server_a])
    _ = locate(east, "b", [server_a])
    _ = locate(east, "c", [server_b])
    expect visits(east) == "a=30 b=30"
    expect visits(west) == "c=60"

    first = east.post("/instructions", "").body
    power_loss()
    start([])
    move_clock(30s)
    expect east.post("/instructions", "").body == first
  })
}

test "instructions come in pages" {
  with_server(() => {
    east = new_crawler("east")
    for i in 0..3 { _ = locate(east, "s{i}", ["192.0.2.{i}"]) }
    first = east.post("/instructions?limit=2", "")
    second = east.post("/instructions?limit=2&from={first.text_at("next")}", "")
    expect first.int_at("items.size") == 2
    expect second.text_at("items.0.sites.0.site") == "s2.example"
    expect second.json_at("next") == "null"
  })
}

test "trouble withdraws the instruction, and only the group's crawler can show a recovery" {
  with_server(() => {
    (east, west) = (new_crawler("east"), new_crawler("west"))
    healthy = `{"site":"a.example","response_ms":80}`
    _ = locate(east, "a", [server_a])
    expect visits(east) == "a=60"
    _ = report_refusal(east, "a")
    expect visits(east) == ""

    move_clock(9m)
    expect visits(east) == "a=30"
    expect east.post("/reports", healthy).int_at("limit") == 30

    move_clock(1m)
    expect west.post("/reports", healthy).int_at("limit") == 30
    for _ in 0..2 { expect east.post("/reports", healthy).int_at("limit") == 31 }
    expect visits(east) == "a=31"
  })
}

test "a page ends early once it has 2,000 sites, and the next goes on from there" {
  var state = State {}
  state.crawlers.put("east", Crawler { key_hash: "east" })
  for group in 10..50 {
    state.groups.put("{group}", Group("east", noon))
    for site in 0..60 {
      state.sites.put("{group}-{site}", Site { group: "{group}", servers: ["{group}"] })
    }
  }

  first = issue_page(edit state, "east", PageWanted {}, noon)
  expect first.items.size == 34 and first.next == "44"
  second = issue_page(edit state, "east", PageWanted { from: "44" }, noon)
  expect second.items.size == 6 and second.next is none
}
