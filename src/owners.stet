// The routes for sites' owners. An owner gets a key, and publishes its hash on the site. Nothing is
// stored for a stranger until that has been seen, and then the key can set the site's wishes.
import codec
import error
import json { Json }
import server/auth
import server/http { Anyone, Request, Response, SignedIn }
import server/rate
import server/rules
import server/verbs { Verbs }
import ./access
import ./changes { only_changes_rate_of }
import ./owner_files { OwnerFiles }
import ./site { SiteName }
import ./state { Owner, State, database }
import ./validity { is_valid }
import ./wishes { Wishes }

// Each verification is a visit to a site, so strangers can't ask for many.
type Attempts {}
Attempts is http.Limit { rate = rate.Rate { name: "owner attempts", n: 10, per: 1m } }

pub fn add_routes(edit router: http.Router<Text>) {
  router.write("POST /owner-keys", new_key)
  router.with(http.Options { time_limit: 20s }, routes => {
    routes.write("PUT /sites/:site/owner", verify)
  })

  router.read("GET /sites/:site/wishes", show_wishes)

  // allow(mass-assignment): every field of Wishes is the owner's to set.
  router.write("PUT /sites/:site/wishes", set_wishes)
}

const hex_digits = ascii_set("0123456789abcdef")

type KeyHash = Text
  where it.size == 64 and it.skip(0, hex_digits) == 64, "must be 64 lower-case hex digits"

data Ownership is Json { fingerprint: KeyHash }

fn new_key(_: Anyone<Attempts>) -> Response {
  key = auth.new_token()
  http.json_of(201, Ownership { fingerprint: codec.hex(key.hash) }).with_token("key", key)
}

fn verify(_: Anyone<Attempts>, request: Request, site: SiteName, claimed: Ownership) -> Response {
  earlier_owner = database.state().owners.get(site)
  if not is_published(site, claimed.fingerprint) {
    fail error.new(
      403,
      "The site's /.well-known/crawler-owner.txt is unreadable, or doesn't hold this fingerprint.",
      code: "not_verified",
    )
  }

  database.write(request, rules.no_caller(), (state, _) => {
    // A slow read of the old file mustn't undo a new owner's verification.
    (owner, verified) = (state.owners.get(site), Owner { key_hash: claimed.fingerprint })
    if owner != earlier_owner and owner != verified { fail error.conflict(code: "owner_changed") }
    state.owners.put(site, verified)
    http.empty(204)
  })
}

fn is_published(site: SiteName, fingerprint: Str) -> Bool {
  OwnerFiles.fetch(site) is :found(text) and text.trim() == fingerprint
}

fn show_wishes(caller: SignedIn<Text>, request: Request, site: SiteName) -> Wishes {
  database.read(request, state => access.visible_wishes(state, caller.id, caller.role, site))
}

fn set_wishes(
  caller: SignedIn<Text>,
  request: Request,
  site: SiteName,
  wishes: Wishes,
) -> Response {
  claim before apply_wishes(_, name, saved) { name == site and saved == wishes }

  database.write(request, caller, (state, tx) => {
    access.require_owner(state, tx.user_id, site)
    apply_wishes(edit state, site, wishes)
    http.json_of(200, wishes)
  })
}

// The wishes also apply to the instruction that's in force. Its other sites keep their rates.
pub fn apply_wishes(edit state: State, name: Str, wishes: Wishes) {
  claim state.wishes.row(name) == wishes and state.wishes.differs_only_at((old state).wishes, name)
  claim if is_valid(old state) { is_valid(state) }
  claim only_changes_rate_of(old state, state, name)

  state.wishes.put(name, wishes)
  site = state.sites.get(name) else return
  state.edit_group(site.group, group => {
    group.cap(name, wishes.allowed_visits(group.instruction_start()))
  })
}
