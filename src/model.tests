// Compares any history of reports and removals with a plain model of cuts, suspects and pauses.
// There are two hosts, each with one server, and with one site that never leaves it.
import addr
import ./reports { Report, record }
import ./wishes { Wishes }
import ./world { World }

type SiteNumber = Int where 0 <= it < 5
type HostNumber = Int where 0 <= it < 2
type Ceiling = Int where 0 <= it <= 12

table Span   | seconds: u32 {
  no_time    | 0
  moment     | 20
  minute     | 60
  hold       | 600
  hour       | 3_600
  over_a_day | 90_000
  six_days   | 518_400
  week       | 604_800
}

type Visit = healthy | healthy_by_stranger | slow | refused(retry_after: Span) | not_made

type Step =
  | report(SiteNumber, moves: Bool, visit: Visit)
  | fetch_and_visit(wait: Span, site: SiteNumber, visit: Visit)
  | remove(SiteNumber)
  | set_ceiling(SiteNumber, ceiling: Ceiling)
  | wait(Span)

data Host {
  limit: Int = 60,
  held_until: Moment,
  is_cut: Bool = false,
  // These describe its latest instruction.
  ends: Moment,
  first_total: Int = 0,
  rates: Map<Text, Int> = Map(),
  // Whether it gave out all of the present limit, and no owner has lowered it.
  tests_limit: Bool = false,
}

data Given { visits: Int, allowed: Int }
data Suspect { limit: Int, troubled_at: Moment, raised_at: Moment? = none, given: Given? = none }

data Model {
  world: World,
  hosts: List<Host> = [],
  homes: Map<Text, HostNumber> = Map(),
  // The host that each removed site was on, as it was then, and when that was. It has no home.
  removed: Map<Text, (HostNumber, Host, Moment)> = Map(),
  suspects: Map<Text, Suspect> = Map(),
  pauses: List<(Text, Moment)> = [],
}

fn name_of(site: Int) -> Text { "s{site}.example" }

fn server_of(host: Int) -> Text { "192.0.2.{host}" }

fn Model.new() -> Model {
  var model = Model { world: World() }
  for site in 0..5 {
    model.world.place(name_of(site), [server_of(site % 2)])
    model.homes[name_of(site)] = site % 2
    now = model.world.now
    if site < 2 { model.hosts.push(Host { held_until: now + 1m, ends: now }) }
  }

  model
}

fn Model.sites_on(self, host: Int) -> List<Text> {
  @homes.keys().filter(name => @homes[name] == host)
}

fn Model.latest_home(self, name: Text) -> HostNumber { @removed.get(name)?.0 else @homes[name] }

fn Model.report(edit self, site: SiteNumber, moves: Bool, visit: Visit) {
  name = name_of(site)
  home = if moves { 1 - @latest_home(name) } else { @latest_home(name) }
  report = Report {
    site: name,
    addresses: [addr.parse(server_of(home)) else panic("it's an address")],
    response_ms: match visit {
      :not_made => none
      :slow => 2_000
      else => 80
    },
    refused: visit is :refused(_),
    retry_after_s: if visit is :refused(span) { span.seconds } else { none },
  }

  neighbor = name_of(@latest_home(name))
  crawler: Text = if visit is :healthy {
    @world.state.group_of(neighbor).crawler
  } else {
    "stranger"
  }

  @world.change((state, tx) => record(edit state, edit tx, crawler, report) catch _ {
    panic("the site is known")
  })

  returns = @removed.has(name)
  if @removed.swap_remove(name) is some((_, left, removed_at)) {
    if @world.now < removed_at + 24h * 7 {
      @arrive(name, home, left)
    } else {
      @homes[name] = home
      _ = @suspects.swap_remove(name)
    }
  } else if moves {
    @move(name, home)
  }

  match visit {
    :healthy => if not moves and not returns { @healthy(name) }
    :slow => @trouble(name, :no_time)
    :refused(span) => @trouble(name, span)
    :healthy_by_stranger | :not_made => {}
  }
}

fn Model.move(edit self, name: Text, home: HostNumber) {
  @hosts[@homes[name]].rates = Map()
  left = copy @hosts[@homes[name]]

  // On a tie, the mover's group is the one that's kept, and it has no instruction.
  if @sites_on(home).size == 1 { @hosts[home].rates = Map() }
  @hosts[home].is_cut = @hosts[home].is_cut and left.is_cut
  @arrive(name, home, left)
}

fn Model.remove(edit self, name: Text) {
  home = @homes.swap_remove(name) else return
  @world.remove(name)
  @hosts[home].rates = Map()
  @removed[name] = (home, @hosts[home], @world.now)
}

fn Model.arrive(edit self, name: Text, home: HostNumber, left: Host) {
  now = @world.now
  @homes[name] = home
  edit host = @hosts[home]
  if left.limit < host.limit or now < left.ends or now >= host.ends { host.rates = Map() }
  host.limit = min(host.limit, left.limit)
  host.held_until = max(host.held_until, left.held_until)
  host.ends = max(host.ends, left.ends)
  host.first_total = max(host.first_total, left.first_total)
}

fn Model.trouble(edit self, name: Text, retry_after: Span) {
  (sites, now) = (@sites_on(@homes[name]), @world.now)
  edit host = @hosts[@homes[name]]
  if not @suspects.has(name) or 2 * sites.count(site => @suspects.has(site)) > sites.size {
    used = if host.first_total > 0 { min(host.limit, host.first_total) } else { host.limit }
    if not host.is_cut { host.limit = max(used / 2, 1) }
    host = Host { ..host, is_cut: true, held_until: now + 10m, rates: Map() }
  }

  new = Suspect { limit: host.limit.ceil_div(sites.size), troubled_at: now }
  edit suspect = @suspects.get_or_insert(name, new)
  suspect.troubled_at = now
  if suspect.given is some(given) { suspect.limit = max(given.visits / 2, 1) }
  if edit host.rates.get(name) is some(rate) {
    rate = if retry_after is :no_time { min(rate, suspect.limit) } else { 0 }
  }

  @pauses.push((name, now + min(Duration.from_seconds(retry_after.seconds), 24h)))
}

fn Model.healthy(edit self, name: Text) {
  now = @world.now
  edit host = @hosts[@homes[name]]
  if now >= host.held_until and host.tests_limit and not host.rates.is_empty() {
    host = Host {
      ..host,
      limit: min(host.limit + 1, 600),
      held_until: now + 1m,
      tests_limit: false,
    }
  }

  edit suspect = @suspects.get(name) else return
  if now >= suspect.troubled_at + 1h
      and suspect.given is some(last)
      and last.visits < last.allowed {
    _ = @suspects.swap_remove(name)
  } else if now >= suspect.troubled_at + 10m
      and not (suspect.raised_at is some(raised) and now < raised + 1m)
      and host.rates.get(name) == suspect.limit {
    suspect = Suspect { ..suspect, limit: min(suspect.limit + 1, 600), raised_at: now }
  }
}

fn Model.allowed(self, name: Text) -> Int {
  if @pauses.any(((site, end)) => site == name and @world.now < end) { return 0 }
  min(@world.state.wishes_for(name).ceiling, @suspects.get(name)?.limit else 600)
}

// This takes the real rates once it has checked them. Other tests cover how a limit is divided.
fn Model.fetch(edit self, home: HostNumber) {
  _ = @world.instruct(name_of(home))
  total = min(@sites_on(home).sum(name => @allowed(name)), @hosts[home].limit)
  if @world.now < @hosts[home].ends or total == 0 { return }

  rates = @real_rates(name_of(home))
  expect rates.values().sum() == total
  for name, visits in rates {
    expect 0 < visits <= @allowed(name)
    edit suspect = @suspects.get(name) else continue
    suspect.given = Given { visits, allowed: suspect.limit }
  }

  edit host = @hosts[home]
  host = Host { ..host, is_cut: false, ends: @world.now + 1m, first_total: total, rates }
  host.tests_limit = total == host.limit
}

fn Model.real_rates(self, name: Str) -> Map<Text, Int> {
  Map.of(@world.state.group_of(name).shares, share => (share.site, Int(share.visits)))
}

fn Model.take_step(edit self, step: Step) {
  match step {
    :report(site, moves, visit) => @report(site, moves and site >= 2, visit)
    :fetch_and_visit(wait, site, visit) => {
      @take_step(:wait(wait))
      @fetch(@latest_home(name_of(site)))
      @report(site, moves: false, visit)
    }
    :remove(site) => if site >= 2 { @remove(name_of(site)) }
    :set_ceiling(site, ceiling) => {
      name = name_of(site)
      @world.wish(name, Wishes { ceiling })
      edit host = @hosts[@latest_home(name)]
      if host.rates.get(name) is some(rate) and rate > ceiling {
        host.rates[name] = ceiling
        host.tests_limit = false
      }
    }
    :wait(span) => @world.now += Duration.from_seconds(span.seconds)
  }
}

test "limits, rates and suspects match a plain model" (steps: List<Step>) {
  var model = Model()
  for step in steps {
    model.take_step(step)
    state = model.world.state
    expect state.sites.size() == model.homes.size and state.groups.size() == 2
    for name, home in model.homes {
      site = state.site(name)
      expect state.group(site.group).pace.limit == model.hosts[home].limit
      expect model.real_rates(name) == model.hosts[home].rates
      expect site.suspect?.pace.limit == model.suspects.get(name)?.limit
      expect state.suspect_count(site.group)
        == model.sites_on(home).count(other => model.suspects.has(other))
    }
  }
}
