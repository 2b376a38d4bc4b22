import server/scenarios { anonymous, kill, start }
import ./scene { with_server }

with scenarios

test "an operator registers a crawler once, and that outlasts a crash" {
  with_server(() => {
    expect anonymous().post("/crawlers", `{"name":"east"}`).status() == 401
    expect scene.register("East side").status() == 400
    expect scene.register("east").text_at("key").size >= 32

    kill()
    start([])
    expect scene.register("east").status() == 409
  })
}

test "a retired crawler's key stops working, even if its name is registered again" {
  with_server(() => {
    east = scene.new_crawler("east")
    expect east.get("/crawlers").status() == 403
    expect scene.operator().delete("/crawlers/west").status() == 404
    expect scene.operator().delete("/crawlers/east").status() == 204
    expect scene.operator().get("/crawlers").json_at("items.0.retired") == "true"
    expect east.get("/crawlers").status() == 401

    expect scene.new_crawler("east").get("/crawlers").status() == 403
    expect east.get("/crawlers").status() == 401
  })
}
