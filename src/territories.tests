import server/scenarios { kill, move_clock, start }
import ./fixtures { server_a }
import ./scene { locate, new_crawler, operator, report_refusal, visits, with_server }

with scenarios

test "an operator pages through a group's sites" {
  with_server(() => {
    east = new_crawler("east")
    id = locate(east, "a", [server_a])
    _ = locate(east, "b", [server_a])
    expect operator().get("/groups").text_at("items.0.id") == id
    expect operator().get("/groups/{id}").int_at("sites") == 2

    first = operator().get("/groups/{id}/sites?limit=1")
    second = operator().get("/groups/{id}/sites?from={first.text_at("next")}")
    expect first.text_at("items.0.site") == "a.example"
    expect second.text_at("items.0.site") == "b.example" and second.json_at("next") == "null"

    for path in ["/groups/none", "/groups/none/sites", "/sites/c.example"] {
      expect operator().get(path).status() == 404
    }
  })
}

test "a moved group keeps its slowdown and waits out the old instruction, even through a crash" {
  with_server(() => {
    (east, west) = (new_crawler("east"), new_crawler("west"))
    id = locate(east, "a", [server_a])
    _ = report_refusal(east, "a")
    expect visits(east) == "a=30"
    expect operator().put("/groups/{id}/crawler", `{"crawler":"west"}`).status() == 200

    kill()
    start([])
    move_clock(55s)
    expect visits(east) == "" and visits(west) == ""
    move_clock(5s)
    expect visits(east) == "" and visits(west) == "a=30"
  })
}

test "a group only moves to an active crawler" {
  with_server(() => {
    id = locate(new_crawler("east"), "a", [server_a])
    expect operator().put("/groups/none/crawler", `{"crawler":"east"}`).status() == 404
    expect operator().put("/groups/{id}/crawler", `{"crawler":"west"}`).status() == 409
    _ = new_crawler("west")
    expect operator().delete("/crawlers/west").status() == 204
    expect operator().put("/groups/{id}/crawler", `{"crawler":"west"}`).status() == 409
  })
}
