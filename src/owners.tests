import tasks
import server/scenarios { anonymous, kill, move_clock, start, wait }
import server/two_worlds
import ./fixtures { server_a }
import ./scene {
  claim_site, crawler_of, go_to, instructions_for, locate, new_crawler, new_owner, new_owner_key,
  operator, visits, with_server,
}
import ./world { World }

// `files` has each site's owner file.
shared data FakeSites { files: Map<Text, Text> = Map() }

FakeSites is OwnerFiles {
  fn fetch(self, site: SiteName) -> OwnerFiles.fetch {
    :found(@files.get(site) else return :unreadable)
  }
}

with scenarios, OwnerFiles = FakeSites {}

test "a key signs nobody in until its fingerprint is on the site" {
  with_server(() => {
    ann = new_owner_key("ann")
    OwnerFiles.files["b.example"] = ann.fingerprint
    expect claim_site("a", ann).status() == 403
    OwnerFiles.files["a.example"] = "A visitor wrote: {ann.fingerprint}"
    expect claim_site("a", ann).status() == 403
    expect ann.client.get("/groups").status() == 401

    OwnerFiles.files["a.example"] = "{ann.fingerprint}\n"
    expect claim_site("a", ann).status() == 204
    expect ann.client.get("/groups").status() == 403
    expect ann.client.post("/instructions", "").status() == 403
  })
}

test "a new owner replaces the old one" {
  with_server(() => {
    ann = new_owner("ann", "a")
    _ = new_owner("bo", "a")
    expect ann.get("/groups").status() == 401
  })
}

test "an owner's ceiling and quiet hours reach the crawler, and outlast a crash" {
  with_server(() => {  // It's just after 09:00.
    (east, ann) = (new_crawler("east"), new_owner("ann", "a"))
    _ = locate(east, "a", [server_a])
    _ = locate(east, "b", [server_a])
    expect visits(east) == "a=30 b=30"
    expect ann.put("/sites/a.example/wishes", `{"ceiling":5,"quiet_hours":[10]}`).status() == 200
    expect visits(east) == "a=5 b=30"

    kill()
    start([])
    move_clock(1h)
    expect visits(east) == "b=60"
    move_clock(1h)
    expect visits(east) == "a=5 b=55"
  })
}

test "a ceiling lowers a rate at once, and the other sites get what it leaves next time" {
  var world = World()
  world.place("a", ["1"])
  world.place("b", ["1"])
  expect world.instruct("a") == "a=30 b=30"
  world.wish("a", Wishes { ceiling: 5 })
  expect world.instruct("a") == "a=5 b=30"
  world.wish("a", Wishes { ceiling: 10 })
  expect world.instruct("a") == "a=5 b=30"
  world.now += 1m
  expect world.instruct("a") == "a=10 b=50"
}

test "quiet hours follow a site to another server" {
  var world = World()
  world.wish("a", Wishes { quiet_hours: [12] })
  world.place("a", ["1"])
  expect world.instruct("a") == ""
  world.place("b", ["2"])
  world.place("a", ["2"])
  expect world.instruct("a") == "b=60"
  world.now += 1h
  expect world.instruct("a") == "a=30 b=30"
}

test "quiet hours apply to the instruction in force" {
  var world = World()
  world.place("a", ["1"])
  world.place("b", ["1"])
  expect world.instruct("a") == "a=30 b=30"
  world.wish("a", Wishes { quiet_hours: [12] })
  expect world.instruct("a") == "a=0 b=30"
}

test "setting wishes replaces both of them" {
  with_server(() => {
    (east, ann, path) = (crawler_of("a"), new_owner("ann", "a"), "/sites/a.example/wishes")
    go_to(0s)
    expect ann.put(path, `{"ceiling":5,"quiet_hours":[12]}`).status() == 200
    expect instructions_for(east).is_empty()

    go_to(1m)
    expect ann.put(path, `{"ceiling":7}`).status() == 200
    expect ann.get(path).body == `{"ceiling":7,"quiet_hours":[]}` and visits(east) == "a=7"

    go_to(2m)
    expect ann.put(path, `{"quiet_hours":[3]}`).status() == 200
    expect ann.get(path).body == `{"ceiling":600,"quiet_hours":[3]}` and visits(east) == "a=60"
  })
}

test "wishes belong to a site's present owner, and an operator may only read them" {
  with_server(() => {
    path = "/sites/a.example/wishes"
    (ann, bo) = (new_owner("ann", "a"), new_owner("bo", "b"))
    expect ann.put(path, `{"ceiling":5}`).status() == 200
    for bad in [`{"ceiling":-1}`, `{"ceiling":601}`, `{"quiet_hours":[24]}`] {
      expect ann.put(path, bad).status() == 400
    }

    for other in [bo, new_crawler("east"), operator()] {
      expect other.put(path, `{}`).status() == 403
    }

    expect bo.get(path).status() == 403
    expect operator().get(path).int_at("ceiling") == 5

    expect new_owner("cy", "a").get(path).int_at("ceiling") == 5
    expect ann.put(path, `{}`).status() == 401
  })
}

test "a neighbor can't tell what an owner has asked for" {
  two_worlds.run(with_server, worlds => {
    (ann, bo) = (new_owner("ann", "a"), new_owner("bo", "b"))
    east = new_crawler("east")
    for site in ["a", "b"] { _ = locate(east, site, [server_a]) }
    _ = worlds.secretly(
      owner: ann,
      outsiders: [bo, anonymous()],
      () => ann.put("/sites/a.example/wishes", `{"ceiling":5,"quiet_hours":[3]}`),
    )

    _ = visits(east)
    worlds.also_get(["/sites/a.example/wishes", "/sites/b.example/wishes"])
  })
}

test "a stranger can't have the service flood a site, or call an address" {
  with_server(() => {
    stranger = new_owner_key("stranger")
    ownership = json.object().put("fingerprint", stranger.fingerprint).finish()
    expect anonymous().put("/sites/127.0.0.1/owner", ownership).status() == 404
    for _ in 0..20 { _ = claim_site("a", stranger) }
    expect claim_site("a", stranger).status() == 429
    expect 0 < OwnerFiles.fetch.calls.size <= 10
  })
}

data SlowSite { file: Text }

SlowSite is OwnerFiles {
  fn fetch(self, _site: SiteName) -> OwnerFiles.fetch {
    wait(5s)
    :found(@file)
  }
}

const old_fingerprint: Text = "0".repeat(64)

test "a slow read of the old file doesn't undo a new owner"
    with OwnerFiles = SlowSite { file: old_fingerprint } {
  with_server(() => {
    old_key = scene.OwnerKey { client: anonymous(), fingerprint: old_fingerprint }
    (late, _) = tasks.all(
      () => claim_site("a", old_key),
      () => {
        wait(1s)
        new_owner("bo", "a")
      },
    )

    expect late.status() == 409
  })
}

test "an owner who asks twice at once is verified both times"
    with OwnerFiles = SlowSite { file: old_fingerprint } {
  with_server(() => {
    key = scene.OwnerKey { client: anonymous(), fingerprint: old_fingerprint }
    expect tasks.map_index(2, _ => claim_site("a", key).status()) == [204, 204]
  })
}

type Delay = Int where 0 <= it <= 8
data Attempt { delay: Delay, is_published: Bool }
type FewAttempts = List<Attempt> where it.size <= 4

test "while a site's file stays the same, it alone decides, however requests overlap" (
  attempts: FewAttempts,
  has_owner: Bool,
) with OwnerFiles = SlowSite { file: old_fingerprint } {
  with_server(() => {
    if has_owner { _ = new_owner("bo", "a") }
    _ = tasks.map(attempts, attempt => {
      wait(Duration.from_seconds(attempt.delay))
      fingerprint = if attempt.is_published { old_fingerprint } else { "1".repeat(64) }
      reply = claim_site("a", scene.OwnerKey { client: anonymous(), fingerprint })
      expect reply.status() == if attempt.is_published { 204 } else { 403 }
    })
  })
}
