// Tests of the whole service, with crashes, races and generated requests.
import json
import tasks
import server/access_test { Customer }
import server/request_search
import server/scenarios { checkpoint, move_clock }
import ./fixtures { server_a }
import ./scene {
  locate, new_crawler, new_owner, operator, page_in, report_refusal, visits, with_server,
}

with scenarios

test "whatever fails, two crawlers never hold instructions for a moving group at once" {
  with_server(() => {
    crawlers = [new_crawler("east"), new_crawler("west")]
    id = locate(crawlers[0], "a", [server_a])
    _ = report_refusal(crawlers[0], "a")

    (during, _) = simulate(
      () => tasks.all(
        () => tasks.map_index(2, i => crawlers[i].post("/instructions", "")),
        () => operator().put("/groups/{id}/crawler", `{"crawler":"west"}`),
      )
    )

    expect operator().put("/groups/{id}/crawler", `{"crawler":"west"}`).status() == 200
    if instruction_times(during[0]) is some((_, east_ends)) {
      for reply in [during[1], crawlers[1].post("/instructions", "")] {
        if instruction_times(reply) is some((west_starts, _)) { expect west_starts >= east_ends }
      }
    }

    // This is over a minute away if the fault set the clock back.
    free_at = json.decode<Moment>(operator().get("/groups/{id}").json_at("busy_until"))
    move_clock(max(free_at - Moment.from_ms(checkpoint().at), 0s))
    expect visits(crawlers[0]) == "" and visits(crawlers[1]) == "a=30"
  })
}

test "a key that's replaced while it fetches never shares an instruction with the new key" {
  with_server(() => {
    old_key = new_crawler("east")
    _ = locate(old_key, "a", [server_a])
    (old_reply, new_reply) = simulate(
      only: [],
      () => tasks.all(
        () => old_key.post("/instructions", ""),
        () => scene.replace_key("east").post("/instructions", ""),
      ),
    )

    expect (instruction_times(old_reply) is none) != (instruction_times(new_reply) is none)
  })
}

// Returns when the instruction in a reply starts and ends, if one arrived.
fn instruction_times(reply: scenarios.Reply) -> (Moment, Moment)? {
  if reply.end is not :status(200) { return none }
  page_in(reply).items.first().map(instruction => (instruction.starts, instruction.ends))
}

test "crawlers that find a server at the same time make one group, and their trouble cuts it once" {
  with_server(() => {
    crawlers = [new_crawler("east"), new_crawler("west"), new_crawler("north")]
    _ = simulate(only: [], () => tasks.map_index(3, i => {
      _ = locate(crawlers[i], "s{i}", [server_a])
      report_refusal(crawlers[i], "s{i}")
    }))

    groups = operator().get("/groups")
    expect groups.int_at("items.size") == 1 and groups.int_at("items.0.limit") == 30
  })
}

test "of the pauses that crawlers report at the same time, the longest stands" {
  with_server(() => {
    crawlers = [new_crawler("east"), new_crawler("west"), new_crawler("north")]
    for site in ["a", "b"] { _ = locate(crawlers[0], site, [server_a]) }
    _ = simulate(only: [], () => tasks.map_index(3, i => {
      refusal = json.object().put("site", "a.example").put("refused", true)
      crawlers[i].post("/reports", refusal.put("retry_after_s", 300 * i).finish())
    }))

    move_clock(9m)
    expect visits(crawlers[0]) == "b=30"
    move_clock(1m)
    expect visits(crawlers[0]) == "a=15 b=15"
  })
}

// Each customer is the owner of a site on one shared server.
fn set_up_customer(name: Str) -> Customer {
  site: Text = "{name}.example"
  crawler_name = if name == access_test.names[0] { "east" } else { "west" }
  (crawler, owner) = (new_crawler(crawler_name), new_owner("{name}-owner", name))
  id = locate(crawler, name, [server_a])
  destination = json.object().put("crawler", crawler_name).finish()
  expect operator().put("/groups/{id}/crawler", destination).status() == 200
  expect owner.put("/sites/{site}/wishes", `{"ceiling":7,"quiet_hours":[3]}`).status() == 200
  refusal = json.object().put("site", site).put("refused", true).put("retry_after_s", 0).finish()
  no_refusal = json.object().put("site", site).put("refused", false).finish()
  for body in [refusal, no_refusal] { expect crawler.post("/reports", body).status() == 200 }
  _ = visits(crawler)
  Customer {
    people: [owner],
    staff: [operator(), crawler],
    staff_only: ["/crawlers/*", "/groups/*", "/sites/:site", "/reports", "/instructions"],
  }
}

test "each route keeps owners apart" {
  set_time_limit(5m)

  // Anyone may ask for a verification, and the site's file decides. owners.tests covers that.
  access_test.run(with_server, set_up_customer, [:untested("PUT /sites/:site/owner")])
}

fn set_up_everyone(name: Str) -> Customer {
  customer = set_up_customer(name)
  Customer { people: customer.staff + customer.people }
}

test "no sequence of requests breaks a rule" (seed: request_search.Seed) {
  request_search.run(with_server, seed, set_up_everyone, except: [
    "POST /owner-keys",
    "PUT /sites/:site/owner",
  ])
}
