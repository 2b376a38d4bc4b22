import server/scenarios { wait }
import ./scene { locate, new_crawler, operator, report_refusal, visits, with_server }
import ./state { Crawler }
import ./world { World }

test "a retired crawler's groups go to the next that there is, still slowed" with scenarios {
  with_server(() => {
    east = new_crawler("east")
    _ = locate(east, "a.example", ["192.0.2.1"])
    _ = report_refusal(east, "a.example")
    expect visits(east) == "a.example=30"
    expect operator().delete("/crawlers/east").status() == 204

    wait(25s)
    west = new_crawler("west")
    wait(25s)
    expect operator().get("/sites/a.example").text_at("crawler") == "west"
    expect visits(west) == ""
    wait(10s)
    expect visits(west) == "a.example=30"
  })
}

test "a large territory is handed over in batches" {
  var world = World()
  for i in 0..500 { world.place("{i}", "{i}") }
  world.state.crawlers.put("east", Crawler { key_hash: none })
  for groups_left in [50, 0] {
    world.change((state, tx) => hand_over_batch(edit state, edit tx, "east"))
    expect world.state.group_count("east") == groups_left
    expect (world.state.crawlers.get("east")?.next_handover is none) == (groups_left == 0)
  }
}
