// The routes by which someone shows that they own a site. They get a key, and publish its hash on
// the site, so nothing is stored for a stranger until that has been seen.
import codec
import error
import json { Json }
import server/auth
import server/http { Anyone, Request, Response }
import server/rate
import server/rules
import server/verbs { Verbs }
import ./owner_files { OwnerFiles }
import ./site { SiteName }
import ./state { Owner, database }

// Each verification is a visit to a site, so strangers can't ask for many.
type Attempts {}
Attempts is http.Limit { rate = rate.Rate { name: "owner attempts", n: 10, per: 1m } }

pub fn add_routes(edit router: http.Router<Text>) {
  router.write("POST /owner-keys", new_key)
  router.with(http.Options { time_limit: 20s }, routes => {
    routes.write("PUT /sites/:site/owner", verify)
  })
}

const hex_digits = ascii_set("0123456789abcdef")

type KeyHash = Text
  where it.size == 64 and it.skip(0, hex_digits) == 64, "must be 64 lower-case hex digits"

data Ownership is Json { fingerprint: KeyHash }

fn new_key(_: Anyone<Attempts>) -> Response {
  key = auth.new_token()
  http.json_of(201, Ownership { fingerprint: codec.hex(key.hash) }).with_token("key", key)
}

fn verify(_: Anyone<Attempts>, request: Request, site: SiteName, claimed: Ownership) -> Response {
  earlier_owner = database.state().owners.get(site)
  if not is_published(site, claimed.fingerprint) {
    fail error.new(
      403,
      "The site's /.well-known/crawler-owner.txt couldn't be read, or doesn't hold this fingerprint.",
      code: "not_verified",
    )
  }

  database.write(request, rules.no_caller(), (state, _) => {
    // A slow read of the old file mustn't undo a new owner's verification.
    if state.owners.get(site) != earlier_owner { fail error.conflict(code: "owner_changed") }
    state.owners.put(site, Owner { key_hash: claimed.fingerprint })
    http.empty(204)
  })
}

fn is_published(site: SiteName, fingerprint: Str) -> Bool {
  OwnerFiles.fetch(site) is :found(text) and text.trim() == fingerprint
}
