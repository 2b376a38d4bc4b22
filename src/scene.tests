// Helpers for the tests that run the real server on a simulated network, disk and clock. They all
// call a site by a short name, so "a" is a.example.
import json { Json }
import server/scenarios { Reply, TestClient, anonymous, as_user, move_clock }
import ./fixtures { noon, server_a, server_c }
import ./main
import ./owner_files { OwnerFiles }

const operator_token = "an-operator-token-for-tests"

pub fn with_server(scene: fn()) {
  scenarios.run(main.main, settings: ["OPERATOR_TOKENS=ops:{operator_token}"], scene)
}

// A request's time varies by a few ms. So this runs 12 ms a minute late, which keeps a step from
// arriving just before the end of an instruction or a hold that it's meant to follow.
pub fn go_to(since_noon: Duration) {
  move_clock(noon + since_noon + since_noon / 5_000 - Clock.now())
}

pub fn operator() -> TestClient {
  as_user("ops").with_header("authorization", "Bearer {operator_token}")
}

pub fn register(name: Str) -> Reply {
  operator().post("/crawlers", json.object().put("name", name).finish())
}

pub fn new_crawler(name: Str) -> TestClient {
  as_user(name).with_header("authorization", "Bearer {register(name).text_at("key")}")
}

// Retires the crawler and registers it again, and returns a client that has the new key.
pub fn replace_key(name: Str) -> TestClient {
  expect operator().delete("/crawlers/{name}").status() == 204
  new_crawler(name)
}

// Fails the test unless the report is accepted.
fn send_report(crawler: TestClient, body: Str) -> Reply {
  reply = crawler.post("/reports", body)
  expect reply.status() == 200
  reply
}

// Reports the site's addresses, and returns the id of its group.
pub fn locate(crawler: TestClient, site: Str, addresses: List<Text>) -> Text {
  body = json.object().put("site", "{site}.example").put("addresses", addresses).finish()
  send_report(crawler, body).text_at("group")
}

// Adds sites such as a0.example and a1.example.
pub fn add_sites(crawler: TestClient, prefix: Str, count: Int, server: Str) {
  for i in 0..count { _ = locate(crawler, "{prefix}{i}", [server]) }
}

// Puts these sites on A and on C, and returns their crawler.
pub fn crawler_of(on_a: Str, on_c: Str = "") -> TestClient {
  east = new_crawler("east")
  for site in on_a.words() { _ = locate(east, "{site}", [server_a]) }
  for site in on_c.words() { _ = locate(east, "{site}", [server_c]) }
  east
}

pub fn report_visit(crawler: TestClient, site: Str, response_ms: Int = 80) -> Reply {
  body = json.object().put("site", "{site}.example").put("response_ms", response_ms)
  send_report(crawler, body.finish())
}

pub fn report_refusal(crawler: TestClient, site: Str) -> Reply {
  send_report(crawler, json.object().put("site", "{site}.example").put("refused", true).finish())
}

pub fn report_retry_after(crawler: TestClient, site: Str, seconds: Int) -> Reply {
  body = json.object().put("site", "{site}.example").put("refused", true)
  send_report(crawler, body.put("retry_after_s", seconds).finish())
}

// These aren't the service's own types, so that a test fails if the format of a reply changes.
pub data SentShare { site: Text, visits: Int }
pub data SentInstruction { limit: Int, starts: Moment, ends: Moment, sites: List<SentShare> }
pub data SentPage is Json { items: List<SentInstruction>, next: Text? }

pub fn SentInstruction.total(self) -> Int { @sites.sum(share => share.visits) }

// Returns the page of instructions in a reply, with its sites' short names.
pub fn page_in(reply: Reply) -> SentPage {
  var page = json.decode<SentPage>(reply.body) catch _ { panic("the reply isn't a page") }
  for edit instruction in page.items {
    for edit share in instruction.sites {
      share.site = share.site.strip_suffix(".example") else panic("a site's whole name is sent")
    }
  }

  page
}

// Fetches the first page of the crawler's instructions.
pub fn instructions_for(crawler: TestClient) -> List<SentInstruction> {
  page_in(crawler.post("/instructions", "")).items
}

// Fetches the crawler's instructions, and returns their rates, as in "a=30 b=30".
pub fn visits(crawler: TestClient) -> Text {
  shares = instructions_for(crawler).flat_map(instruction => instruction.sites)
  shares.map(share => "{share.site}={share.visits}").sorted().join(" ")
}

// Returns the site as an operator sees it.
pub fn shown(site: Str) -> Reply { operator().get("/sites/{site}.example") }

pub fn limit_of(site: Str) -> Int { shown(site).int_at("limit") }

// Returns the reply's status.
pub fn delete_site(site: Str) -> Int { operator().delete("/sites/{site}.example").status() }

pub fn bring_to(crawler: TestClient, site: Str, limit: Int) {
  while limit_of(site) > limit { _ = report_refusal(crawler, "{site}") }
  for _ in limit_of(site)..limit {
    move_clock(1m)
    _ = crawler.post("/instructions", "")
    _ = report_visit(crawler, site)
  }

  expect limit_of(site) == limit
  move_clock(1m)
}

pub data OwnerKey { client: TestClient, fingerprint: Text }

pub fn new_owner_key(name: Str) -> OwnerKey {
  reply = anonymous().post("/owner-keys", "")
  OwnerKey {
    client: as_user(name).with_header("authorization", "Bearer {reply.text_at("key")}"),
    fingerprint: reply.text_at("fingerprint"),
  }
}

pub fn claim_site(site: Str, key: OwnerKey) -> Reply {
  body = json.object().put("fingerprint", key.fingerprint).finish()
  anonymous().put("/sites/{site}.example/owner", body)
}

pub fn new_owner(name: Str, site: Str) -> TestClient {
  key = new_owner_key(name)
  OwnerFiles.fetch.answer_next(:found(key.fingerprint))
  expect claim_site(site, key).status() == 204
  key.client
}

pub fn set_ceiling(owner: TestClient, site: Str, ceiling: Int) {
  wishes = json.object().put("ceiling", ceiling).finish()
  expect owner.put("/sites/{site}.example/wishes", wishes).status() == 200
}
