import server/scenarios
import ./scene { locate, new_crawler, operator, with_server }

with scenarios

test "an operator pages through a group's sites" {
  with_server(() => {
    east = new_crawler("east")
    id = locate(east, "a.example", ["192.0.2.1"])
    _ = locate(east, "b.example", ["192.0.2.1"])
    expect operator().get("/groups").text_at("items.0.id") == id
    expect operator().get("/groups/{id}").int_at("sites") == 2

    first = operator().get("/groups/{id}/sites?limit=1")
    second = operator().get("/groups/{id}/sites?from={first.text_at("next")}")
    expect first.text_at("items.0.site") == "a.example"
    expect second.text_at("items.0.site") == "b.example" and second.json_at("next") == "null"

    for path in ["/groups/none", "/groups/none/sites", "/sites/c.example"] {
      expect operator().get(path).status() == 404
    }
  })
}
