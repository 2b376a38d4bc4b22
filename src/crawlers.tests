import server/scenarios { anonymous, kill, start }
import ./scene { with_server }

with scenarios

test "an operator registers a crawler once, and that outlasts a crash" {
  with_server(() => {
    expect anonymous().post("/crawlers", `{"name":"east"}`).status() == 401
    expect scene.register("East side").status() == 400
    expect scene.register("east").text_at("key").size >= 32

    kill()
    start([])
    expect scene.register("east").status() == 409
  })
}
