import tasks
import server/scenarios { anonymous, wait }
import ./scene { claim_site, new_owner, new_owner_key, with_server }

// `files` has each site's owner file.
shared data FakeSites { files: Map<Text, Text> = Map() }

FakeSites is OwnerFiles {
  fn fetch(self, site: SiteName) -> OwnerFiles.fetch {
    :found(@files.get(site) else return :unreadable)
  }
}

with scenarios, OwnerFiles = FakeSites {}

test "a key signs nobody in until its fingerprint is on the site" {
  with_server(() => {
    ann = new_owner_key("ann")
    OwnerFiles.files["b.example"] = ann.fingerprint
    expect claim_site("a.example", ann).status() == 403
    OwnerFiles.files["a.example"] = "A visitor wrote: {ann.fingerprint}"
    expect claim_site("a.example", ann).status() == 403
    expect ann.client.get("/groups").status() == 401

    OwnerFiles.files["a.example"] = "{ann.fingerprint}\n"
    expect claim_site("a.example", ann).status() == 204
    expect ann.client.get("/groups").status() == 403
    expect ann.client.post("/instructions", "").status() == 403
  })
}

test "a new owner replaces the old one" {
  with_server(() => {
    ann = new_owner("ann", "a.example")
    _ = new_owner("bo", "a.example")
    expect ann.get("/groups").status() == 401
  })
}

test "a stranger can't have the service flood a site, or call an address" {
  with_server(() => {
    stranger = new_owner_key("stranger")
    expect claim_site("127.0.0.1", stranger).status() == 404
    for _ in 0..20 { _ = claim_site("a.example", stranger) }
    expect claim_site("a.example", stranger).status() == 429
    expect 0 < OwnerFiles.fetch.calls.size <= 10
  })
}

data SlowSite { file: Text }

SlowSite is OwnerFiles {
  fn fetch(self, _site: SiteName) -> OwnerFiles.fetch {
    wait(5s)
    :found(@file)
  }
}

const old_fingerprint: Text = "0".repeat(64)

test "a slow read of the old file doesn't undo a new owner"
    with OwnerFiles = SlowSite { file: old_fingerprint } {
  with_server(() => {
    old_key = scene.OwnerKey { client: anonymous(), fingerprint: old_fingerprint }
    (late, _) = tasks.all(
      () => claim_site("a.example", old_key),
      () => {
        wait(1s)
        new_owner("bo", "a.example")
      },
    )

    expect late.status() == 409
  })
}
