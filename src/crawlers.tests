import sha256
import tasks
import server/scenarios { TestClient, anonymous, as_user, kill, start, wait }
import ./owner_files { OwnerFiles }
import ./scene { with_server }

with scenarios

test "an operator registers a crawler once, and that outlasts a crash" {
  with_server(() => {
    expect anonymous().post("/crawlers", `{"name":"east"}`).status() == 401
    expect scene.register("East side").status() == 400
    expect scene.register("east").text_at("key").size >= 32

    kill()
    start([])
    expect scene.register("east").status() == 409
  })
}

test "a retired crawler's key stops working, even if its name is registered again" {
  with_server(() => {
    east = scene.new_crawler("east")
    expect east.get("/crawlers").status() == 403
    expect scene.operator().delete("/crawlers/west").status() == 404
    expect scene.operator().delete("/crawlers/east").status() == 204
    expect scene.operator().get("/crawlers").json_at("items.0.retired") == "true"
    expect east.get("/crawlers").status() == 401

    expect scene.new_crawler("east").get("/crawlers").status() == 403
    expect east.get("/crawlers").status() == 401
  })
}

test "a crawler that's retired while its report is under way changes nothing" {
  with_server(() => {
    east = if each(false, true) {
      new_crawler_that_owns("east", "b.example")
    } else {
      scene.new_crawler("east")
    }

    // The library turns away a body that takes seconds, before `check_caller` can see it.
    slow_east = east.with_slow_body(400ms)
    (late, _) = tasks.all(
      () => slow_east.post("/reports", `{"site":"a.example","addresses":["192.0.2.1"]}`),
      () => {
        wait(100ms)
        scene.operator().delete("/crawlers/east")
      },
    )

    expect late.status() == 401 and late.text_at("error") == "key_revoked"
    expect scene.operator().get("/groups").int_at("items.size") == 0
  })
}

// Anyone may publish any fingerprint, so a crawler's key can also be a site's owner.
fn new_crawler_that_owns(name: Str, site: Str) -> TestClient {
  key = scene.register(name).text_at("key")
  client = as_user(name).with_header("authorization", "Bearer {key}")
  fingerprint = codec.hex(sha256.sha256(key))
  OwnerFiles.fetch.answer_next(:found(fingerprint))
  expect scene.claim_site(site, scene.OwnerKey { client, fingerprint }).status() == 204
  client
}
