// Runs the built server with the largest reports that it takes: two hosts of 15,000 sites, each
// with the longest name and 16 addresses, which a site with 32 addresses merges and then splits.
// That site merges them again, and is removed. Then it fetches a full page of instructions in which
// every site is a suspect and is taking its turn, and repeats that request after removing one.
import exec
import json { Json }
import settings
import tasks
import web

const sites_per_host = 15_000
const operator_token = "an-operator-token-for-tests"

data Registered is Json { key: Text }
data Group { sites: Int, limit: Int }
data Groups is Json { items: List<Group> }
data Share { site: Text, visits: Int }
data Instruction { sites: List<Share> }
data Instructions is Json { items: List<Instruction> }

// Starts the server, and waits until it says that it's ready.
fn start() -> exec.Child {
  program = settings.program("PROGRAM") else panic("PROGRAM isn't set")
  options = exec.Start {
    output: :pipe,
    env: [exec.Variable { name: "OPERATOR_TOKENS", value: "ops:{operator_token}" }],
    overrides: exec.any_environment(),
  }

  :started(server) = exec.start(program, options) else panic("the server didn't start")
  if Exec.stream(server, :output)?.next() is none { panic("the server didn't start") }
  server
}

fn longest_name(host: Int, number: Int) -> Text {
  "{"a.".repeat(120)}h{host}-{number.zero_pad(6)}.com"
}

fn addresses_of(host: Int) -> List<Text> { List.filled_by(16, i => "2001:db8:{host}:{i}::1") }

fn report(crawler: web.Client, site: Str, addresses: List<Text>, refused: Bool = false) {
  body = json.object().put("site", site).put("addresses", addresses).put("refused", refused)
  _ = crawler.post("/reports", :json(body.finish()))
}

fn instructions(crawler: web.Client) -> List<Instruction> {
  crawler.post("/instructions?limit=200", :empty).parse_json<Instructions>().items
}

fn remove(operator: web.Client, site: Str) {
  _ = operator.request("/sites/{site}", web.Request { method: "DELETE" })
}

fn require_groups(operator: web.Client, expected: List<Group>) {
  if operator.get_json<Groups>("/groups").items != expected { panic("the groups are wrong") }
}

fn main() {
  url = settings.url("URL") else panic("URL isn't set")
  var server = start()
  operator = web.Client {
    site: web.site(url),
    auth: web.bearer_from_secret(copy operator_token, url),
  }

  key = operator.post_json<Registered>("/crawlers", `{"name":"east"}`).key
  crawler = web.Client { site: web.site(url), auth: web.bearer_from_secret(copy key, url) }

  for host in [1, 2] {
    names = List.filled_by(sites_per_host, number => longest_name(host, number))
    _ = tasks.map(names, max_tasks: 16, name => report(crawler, name, addresses_of(host)))
  }

  report(crawler, "bridge.example", addresses_of(1) + addresses_of(2), refused: true)
  require_groups(operator, [Group { sites: 2 * sites_per_host + 1, limit: 30 }])
  [instruction] = instructions(crawler) else panic("there isn't one instruction")
  if instruction.sites.sum(share => share.visits) != 30 { panic("the rates aren't the limit") }

  // The slowdown and the wait are really on the disk.
  _ = exec.stop(server, :kill, 0s)
  server = start()
  report(crawler, "bridge.example", addresses_of(1))
  require_groups(operator, [
    Group { sites: sites_per_host + 1, limit: 30 },
    Group { sites: sites_per_host, limit: 30 },
  ])
  if not instructions(crawler).is_empty() { panic("the old instruction wasn't waited out") }

  report(crawler, "bridge.example", addresses_of(1) + addresses_of(2))
  remove(operator, "bridge.example")
  _ = exec.stop(server, :kill, 0s)
  server = start()
  require_groups(operator, List.filled(2, Group { sites: sites_per_host, limit: 30 }))

  _ = tasks.map_index(70, host => {
    addresses = addresses_of(100 + host) + addresses_of(200 + host)
    for number in 0..31 {
      report(crawler, longest_name(3, 31 * host + number), addresses, refused: true)
    }
  })

  retrying = web.Client { ..crawler, headers: [("idempotency-key", "full-page")] }
  page = instructions(retrying)
  if page.sum(sent => sent.sites.size) != 2_010 { panic("the page isn't full") }
  remove(operator, page[0].sites[0].site)
  if instructions(retrying) != page[1..] { panic("the repeat is wrong") }

  if exec.stop(server, :term, 10s) is not :exited(0) { panic("the server didn't stop cleanly") }
}
