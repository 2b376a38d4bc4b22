import sha256
import tasks
import server/scenarios {
  TestClient, anonymous, as_user, checkpoint, kill, move_clock, start, wait,
}
import ./fixtures { server_a }
import ./owner_files { OwnerFiles }
import ./scene { with_server }

with scenarios

test "an operator registers a crawler once, and that outlasts a crash" {
  with_server(() => {
    expect anonymous().post("/crawlers", `{"name":"east"}`).status() == 401
    expect scene.register("East side").status() == 400
    expect scene.register("east").text_at("key").size >= 32

    kill()
    start([])
    expect scene.register("east").status() == 409
  })
}

test "a retired crawler's key stops working, even if its name is registered again" {
  with_server(() => {
    east = scene.new_crawler("east")
    expect east.get("/crawlers").status() == 403
    expect scene.operator().delete("/crawlers/west").status() == 404
    expect scene.operator().delete("/crawlers/east").status() == 204
    expect scene.operator().get("/crawlers").json_at("items.0.retired") == "true"
    expect east.get("/crawlers").status() == 401

    expect scene.new_crawler("east").get("/crawlers").status() == 403
    expect east.get("/crawlers").status() == 401
  })
}

test "a crawler that's retired while its report is under way changes nothing" {
  with_server(() => {
    east = if each(false, true) {
      new_crawler_that_owns("east", "b")
    } else {
      scene.new_crawler("east")
    }

    // The library turns away a body that takes seconds, before `check_caller` can see it.
    slow_east = east.with_slow_body(400ms)
    (late, _) = tasks.all(
      () => slow_east.post("/reports", `{"site":"a.example","addresses":["192.0.2.1"]}`),
      () => {
        wait(100ms)
        scene.operator().delete("/crawlers/east")
      },
    )

    expect late.status() == 401 and late.text_at("error") == "key_revoked"
    expect scene.operator().get("/groups").int_at("items.size") == 0
  })
}

// Anyone may publish any fingerprint, so a crawler's key can also be a site's owner.
fn new_crawler_that_owns(name: Str, site: Str) -> TestClient {
  key = scene.register(name).text_at("key")
  client = as_user(name).with_header("authorization", "Bearer {key}")
  fingerprint = codec.hex(sha256.sha256(key))
  OwnerFiles.fetch.answer_next(:found(fingerprint))
  expect scene.claim_site(site, scene.OwnerKey { client, fingerprint }).status() == 204
  client
}

// Fetches every page of the crawler's instructions, and returns the visits in each.
fn all_visits(crawler: TestClient) -> List<Int> {
  var visits = List<Int>(), from = ""
  loop {
    page = scene.page_in(crawler.post("/instructions?limit=200&from={from}", ""))
    visits += page.items.map(instruction => instruction.sites[0].visits)
    from = page.next else return visits
  }
}

fn now() -> Moment { Moment.from_ms(checkpoint().at) }

test "a new key waits out all of the old key's instructions, even through a crash" {
  with_server(() => {
    old_key = scene.new_crawler("east")
    for i in 0..1_000 { _ = scene.locate(old_key, "s{i}", ["2001:db8:{i}::1"]) }

    first_sent = now()
    expect all_visits(old_key) == List.filled(1_000, 60)
    last_sent = now()

    move_clock(10s)
    new_key = scene.replace_key("east")
    move_clock(1s)
    expect all_visits(new_key).size == 0

    kill()
    start([])
    move_clock(first_sent + 59s - now())
    expect all_visits(new_key).size == 0
    move_clock(last_sent + 1m - now())
    expect all_visits(new_key) == List.filled(1_000, 60)
  })
}

test "a registration that's refused leaves the key its instruction" {
  with_server(() => {
    east = scene.new_crawler("east")
    _ = scene.locate(east, "a", [server_a])
    first = east.post("/instructions", "")
    expect first.int_at("items.size") == 1 and scene.register("east").status() == 409
    expect east.post("/instructions", "").body == first.body
  })
}

test "an old key's instruction raises no limit, and the group keeps its limit and its hold" {
  healthy = `{"site":"a.example","response_ms":80}`
  with_server(() => {
    first = scene.new_crawler("east")
    _ = scene.locate(first, "a", [server_a])
    _ = scene.report_refusal(first, "a")

    second = scene.replace_key("east")
    move_clock(9m)
    expect scene.visits(second) == "a=30"
    expect second.post("/reports", healthy).int_at("limit") == 30

    third = scene.replace_key("east")
    move_clock(1m)
    expect third.post("/reports", healthy).int_at("limit") == 30
    expect scene.visits(third) == "a=30"
    expect third.post("/reports", healthy).int_at("limit") == 31
  })
}

test "a new key that repeats the old key's request isn't sent the old key's reply" {
  with_server(() => {
    east = scene.new_crawler("east")
    _ = scene.locate(east, "a", [server_a])
    expect scene.visits(east.with_header("idempotency-key", "fetch-1")) == "a=60"
    expect scene.visits(scene.replace_key("east").with_header("idempotency-key", "fetch-1")) == ""
  })
}
