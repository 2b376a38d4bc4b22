// Plays any history of valid requests through the real routes, and judges it only by the replies.
// The proofs would all hold of a server that refused those requests, or sent no instructions.
import json
import server/scenarios { TestClient, move_clock, power_loss, start }
import ./scene {
  SentInstruction, SentShare, delete_site, instructions_for, new_crawler, new_owner, operator,
  set_ceiling, shown, with_server,
}

type Few = Int where 0 <= it < 4
type FewServers = List<Few> where it.size <= 3
type Crawler = east | west
type Visit = healthy | refused | not_made

type Step =
  | report(Crawler, site: Few, servers: FewServers, visit: Visit)
  | move(site: Few, to: Crawler)
  | remove(site: Few)
  | replace_key(Crawler)
  | set_ceiling(Few)
  | wait_half_a_minute
  | lose_power

type Steps = List<Step> where it.size <= 12

data Sent { crawler: Crawler, starts: Moment, ends: Moment, rate: SentShare }

const owned_site = "s0"

data History {
  crawlers: List<TestClient>,
  owner: TestClient,
  ceiling: Int = 600,
  // A removed site isn't here.
  servers: Map<Text, FewServers> = Map(),
  sent: List<Sent> = [],
  // How many times each crawler's key has been replaced.
  replacements: List<Int> = [0, 0],
  // The key that was sent each site's instruction, by when that ends.
  holders: Map<(Text, Moment), (Crawler, Int)> = Map(),
}

fn History.take_step(edit self, step: Step) {
  match step {
    :report(crawler, site, servers, visit) => @report(crawler, "s{site}", servers, visit)
    :move(site, to) => if @servers.has("s{site}") {
      id = shown("s{site}").text_at("group")
      destination = json.object().put("crawler", to.name).finish()
      expect operator().put("/groups/{id}/crawler", destination).text_at("crawler") == to.name
    }
    :remove(site) => {
      status = if @servers.swap_remove("s{site}") is none { 404 } else { 204 }
      expect delete_site("s{site}") == status
    }
    :replace_key(crawler) => {
      @crawlers[Int(crawler)] = scene.replace_key(crawler.name)
      @replacements[Int(crawler)] += 1
    }
    :set_ceiling(ceiling) => {
      set_ceiling(@owner, owned_site, ceiling)
      @ceiling = ceiling
    }
    :wait_half_a_minute => move_clock(30s)
    :lose_power => {
      power_loss()
      start([])
    }
  }
}

fn History.report(edit self, crawler: Crawler, site: Str, servers: FewServers, visit: Visit) {
  addresses: List<Text> = servers.map(server => "192.0.2.{server}")
  var body = json.object().put("site", "{site}.example").put("addresses", addresses)
  if visit is not :not_made {
    body = body.put("response_ms", 80).put("refused", visit is :refused)
  }

  expect @crawlers[Int(crawler)].post("/reports", body.finish()).status() == 200
  @servers[site] = servers
}

fn History.fetch(edit self, crawler: Crawler, client: TestClient) -> List<SentInstruction> {
  instructions = instructions_for(client)
  key = (crawler, @replacements[Int(crawler)])
  for instruction in instructions {
    for rate in instruction.sites {
      expect @servers.has(rate.site)
      expect @holders.get_or_insert((rate.site, instruction.ends), key) == key
    }
  }

  instructions
}

fn History.fetch_all(edit self) {
  for crawler in Crawler.all {
    client = @crawlers[Int(crawler)]

    // A repeat gets a stored reply, whose rates may be out of date but are still for just one key.
    _ = @fetch(crawler, client.with_header("idempotency-key", "always-the-same"))
    for SentInstruction { limit, starts, ends, sites } in @fetch(crawler, client) {
      expect ends - starts == 1m and sites.sum(rate => rate.visits) <= limit
      for rate in sites { @receive(Sent { crawler, starts, ends, rate }) }
    }
  }
}

fn History.receive(edit self, new: Sent) {
  expect new.rate.site != owned_site or new.rate.visits <= @ceiling
  for earlier in @sent {
    if earlier.rate.site != new.rate.site or new.starts >= earlier.ends { continue }
    expect new.crawler == earlier.crawler and new.ends == earlier.ends
    expect new.rate.visits <= earlier.rate.visits
  }

  @sent.push(new)
}

test "valid requests are taken, no site has two rates at once, and none is starved" (steps: Steps)
    with scenarios {
  with_server(() => {
    var history = History {
      crawlers: Crawler.all.map(crawler => new_crawler(crawler.name)),
      owner: new_owner("ann", owned_site),
    }

    // Each group starts out ready for a raise, which random steps would seldom reach.
    for site in 0..4 { history.report(:east, "s{site}", [site], :not_made) }
    history.fetch_all()
    move_clock(1m)

    for step in steps {
      history.take_step(step)
      history.fetch_all()
    }

    // Even at one visit a minute, four minutes give each site a turn.
    already_sent = history.sent.size
    for _ in 0..4 {
      move_clock(1m)
      history.fetch_all()
    }

    for site, servers in history.servers {
      is_visited =
        history.sent[already_sent..].any(sent => sent.rate.site == site and sent.rate.visits > 0)
      expect is_visited == (servers.size > 0 and (site != owned_site or history.ceiling > 0))
    }
  })
}
