import server/scenarios { kill, main_host, move_clock, start }
import ./fixtures { server_a, server_b }
import ./scene {
  limit_of, locate, new_crawler, operator, report_refusal, shown, visits, with_server,
}

with scenarios

test "trouble at one site slows all that share its server, and that outlasts a crash" {
  with_server(() => {
    (east, west) = (new_crawler("east"), new_crawler("west"))
    group = locate(east, "a", [server_a])
    expect locate(west, "b", ["::ffff:192.0.2.1"]) == group
    expect locate(east, "c", [server_b]) != group

    expect east.post("/reports", `{"site":"a.example","response_ms":1999}`).int_at("limit") == 60
    expect east.post("/reports", `{"site":"a.example","response_ms":2000}`).int_at("limit") == 30
    _ = visits(east)
    expect report_refusal(west, "b").int_at("limit") == 15

    kill()
    start([])
    expect limit_of("b") == 15
    expect limit_of("c") == 60
  })
}

test "a report is refused unless it's from a crawler and makes sense" {
  with_server(() => {
    east = new_crawler("east")
    refusal = `{"site":"a.example","refused":true}`
    expect operator().post("/reports", refusal).status() == 403
    expect east.post("/reports", refusal).status() == 409
    expect east.post("/reports", `{"site":"A.example","addresses":[]}`).status() == 400
    expect east.post("/reports", `{"site":"a.example","addresses":["192.0.2"]}`).status() == 400
    expect east.post("/reports", `{"site":"a.example","response_ms":-1}`).status() == 400
    too_many: List<Text> = List.filled_by(33, i => "192.0.2.{i}")
    crowded = json.object().put("site", "a.example").put("addresses", too_many).finish()
    expect east.post("/reports", crowded).status() == 400
    expect operator().get("/groups").int_at("items.size") == 0
  })
}

test "the report that takes a site to another group doesn't also raise its pace" {
  with_server(() => {
    east = new_crawler("east")
    _ = locate(east, "a", [server_a])
    for site in ["b", "c"] { _ = locate(east, site, [server_b]) }
    _ = visits(east)

    move_clock(1h)
    moved = east.post("/reports", `{"site":"a.example","addresses":["192.0.2.2"],"response_ms":1}`)
    expect moved.status() == 200 and moved.int_at("limit") == 60
  })
}

test "the report that merges another group into a site's own doesn't also raise its pace" {
  with_server(() => {
    east = new_crawler("east")
    for site in ["a", "b"] { _ = locate(east, site, [server_a]) }
    _ = locate(east, "c", [server_b])
    _ = visits(east)

    move_clock(1h)
    report = `{"site":"a.example","addresses":["192.0.2.1","192.0.2.2"],"response_ms":1}`
    merged = east.post("/reports", report)
    expect merged.status() == 200 and merged.int_at("limit") == 60
    expect shown("c").text_at("group") == merged.text_at("group")
    expect east.post("/reports", report).int_at("limit") == 60
    _ = visits(east)
    expect east.post("/reports", report).int_at("limit") == 61
  })
}

test "a report can change a site's address and raise its pace, if it stays in its group" {
  with_server(() => {
    east = new_crawler("east")
    _ = locate(east, "a", [server_a])
    _ = visits(east)
    _ = locate(east, "a", [])

    move_clock(1h)
    back = east.post("/reports", `{"site":"a.example","addresses":["192.0.2.1"],"response_ms":1}`)
    expect back.status() == 200 and back.int_at("limit") == 61
  })
}

test "a site that moves between its group's servers leaves the group's id and instruction alone" {
  with_server(() => {
    east = new_crawler("east")
    group = locate(east, "a", [server_a])
    _ = locate(east, "b", [server_a, server_b])
    expect visits(east) == "a=30 b=30"

    expect locate(east, "a", [server_b]) == group
    expect visits(east) == "a=30 b=30"
  })
}

test "healthy reports don't undo a slowdown that no instruction has tried" {
  with_server(() => {
    east = new_crawler("east")
    _ = locate(east, "a", [server_a])
    expect visits(east) == "a=60"
    for _ in 0..6 {
      move_clock(1m)
      _ = visits(east)
      _ = report_refusal(east, "a")
    }

    // These come late, from visits that were made before the trouble.
    for _ in 0..40 {
      move_clock(1m)
      _ = east.post("/reports", `{"site":"a.example","response_ms":80}`)
    }

    expect visits(east) == "a=1"
  })
}

test "trouble is still recorded when the store is full" {
  with_server(() => {
    east = new_crawler("east")
    _ = locate(east, "a", [server_a])
    _ = locate(east, "c", [server_b])
    main_host().edit_disk(disk => { disk.free_bytes = 0 })
    expect east.post("/reports", `{"site":"b.example","addresses":["192.0.2.1"]}`).status() == 507
    expect report_refusal(east, "a").int_at("limit") == 30
    pause = `{"site":"a.example","refused":true,"retry_after_s":600}`
    expect east.post("/reports", pause).status() == 200
    first_report = `{"site":"b.example","addresses":["192.0.2.1","192.0.2.2"],"response_ms":2000}`
    expect east.post("/reports", first_report).int_at("limit") == 15

    kill()
    start([])
    expect limit_of("b") == 15
    expect shown("a").json_at("paused_until") != "null"
  })
}
