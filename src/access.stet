// Who is calling, and what they may do.
import codec
import error
import server/auth
import server/config
import server/http { SignedIn }
import server/verbs
import ./state { State, database }
import ./wishes { Wishes }

// These roles aren't ranks. An operator can't act as a crawler.
const owner_role = 0
pub const crawler_role = 1
pub const operator_role = 2

// These prefixes keep each kind of caller's ids apart.
const crawler_prefix = "crawler:"
const owner_prefix = "owner:"

pub fn sign_in(operators: config.Tokens, request: http.SignInRequest) -> auth.SignIn<Text> {
  if auth.verify_token(request.bearer(), operators) is some(proof) {
    return auth.by_proof(proof, operator_role)
  }

  auth.by_hash(request.bearer(), hash => {
    (id, role) = holder_of(database.state(), codec.hex(hash)) else return :unknown
    :found(id, role)
  })
}

// Returns the id and the role that a key signs in with.
pub fn holder_of(state: State, key_hash: Str) -> (Text, Int)? {
  if state.crawlers.find(it => it.key_hash, key_hash) is some((name, crawler)) {
    return (crawler_id(name, crawler.key_number), crawler_role)
  }

  if state.is_owner_key(key_hash) { ("{owner_prefix}{key_hash}", owner_role) } else { none }
}

// Replies to idempotency keys are stored by the caller's id, so each of a crawler's keys needs its
// own, or it could be sent an earlier key's instructions. Key 0 has the id that crawlers had before
// keys were numbered, so that the replies stored for them then are still found.
fn crawler_id(name: Str, key_number: Int) -> Text {
  if key_number == 0 { "{crawler_prefix}{name}" } else { "{crawler_prefix}{name}:{key_number}" }
}

pub type Operator = http.Staff<Text>

pub check AsCrawler { pub readonly caller: SignedIn<Text>, pub readonly name: Text }

pub AsCrawler is verbs.Caller<Text> {
  checks = ["crawler"]

  fn admit(take by: SignedIn<Text>, _given: (), edit _tx: verbs.NoDatabase) -> AsCrawler {
    if by.role != crawler_role { fail error.forbidden(code: "crawlers_only") }
    name_and_number = by.id.strip_prefix(crawler_prefix) else panic("sign_in adds the prefix")
    name: Text = name_and_number.cut(':').0
    AsCrawler { caller: by, name }
  }
}

// `Operator` has already refused anyone else, but a proof about a change only knows the role it
// tests.
pub fn require_operator(role: Int) {
  if role != operator_role { fail error.forbidden() }
}

pub fn owns(state: State, user_id: Str, site: Str) -> Bool {
  state.owners.get(site) is some(owner) and user_id == "{owner_prefix}{owner.key_hash}"
}

pub fn require_owner(state: State, user_id: Str, site: Str) {
  if not owns(state, user_id, site) { fail error.forbidden(code: "not_the_owner") }
}

pub fn visible_wishes(state: State, user_id: Str, role: Int, site: Str) -> Wishes {
  if role != operator_role { require_owner(state, user_id, site) }
  state.wishes_for(site)
}
