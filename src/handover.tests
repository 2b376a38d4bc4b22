import server/scenarios { main_host, wait }
import ./fixtures { server_a }
import ./scene { locate, new_crawler, operator, report_refusal, shown, visits, with_server }
import ./state { Crawler }
import ./world { World }

test "a retired crawler's groups go to the next that there is, still slowed" with scenarios {
  with_server(() => {
    east = new_crawler("east")
    _ = locate(east, "a", [server_a])
    _ = report_refusal(east, "a")
    expect visits(east) == "a=30"
    expect operator().delete("/crawlers/east").status() == 204

    wait(25s)
    west = new_crawler("west")
    wait(25s)
    expect shown("a").text_at("crawler") == "west"
    expect visits(west) == ""
    wait(10s)
    expect visits(west) == "a=30"
  })
}

test "a crawler that's registered again keeps the groups that were waiting" with scenarios {
  with_server(() => {
    _ = locate(new_crawler("east"), "a", [server_a])
    expect operator().delete("/crawlers/east").status() == 204
    wait(1s)
    (east, _) = (new_crawler("east"), new_crawler("west"))
    wait(1m)
    expect visits(east) == "a=60"
    wait(1s)
    expect visits(east) == "a=60"
  })
}

test "groups are still handed over when the store is full" with scenarios {
  with_server(() => {
    (east, _) = (new_crawler("east"), new_crawler("west"))
    _ = locate(east, "a", [server_a])
    main_host().edit_disk(disk => { disk.free_bytes = 0 })
    expect east.post("/reports", `{"site":"b.example","addresses":[]}`).status() == 507
    expect operator().delete("/crawlers/east").status() == 204
    wait(5s)
    expect shown("a").text_at("crawler") == "west"
  })
}

test "a large territory is handed over in batches" {
  var world = World()
  for i in 0..500 { world.place("{i}", ["{i}"]) }
  world.state.crawlers.put("east", Crawler { key_hash: none })
  for groups_left in [50, 0] {
    world.change((state, tx) => hand_over_batch(edit state, edit tx, "east"))
    expect world.state.group_count("east") == groups_left
    expect (world.state.crawlers.get("east")?.next_handover is none) == (groups_left == 0)
  }
}
