// Looks at any history from the hosting provider's side. It keeps every instruction that was ever
// given, and supposes that no crawler hears of a withdrawal.
import ./wishes { Wishes }
import ./world { World }

type Few = Int where 0 <= it < 4
type FewServers = List<Few> where it.size <= 2
type Seconds = Int where 0 <= it <= 90

type Step =
  | place(Few, FewServers)
  | remove_and_place(Few, away: Seconds, FewServers)
  | trouble(Few)
  | healthy(Few)
  | thrive(Few, minutes: Few)
  | move(Few, to_east: Bool)
  | set_ceiling(Few, ceiling: Few)
  | fetch(Few)
  | wait(Seconds)

// `targets` has the names of sites and of their servers.
data Given { at: Moment, targets: Set<Text>, visits: Int }
data Complaint { at: Moment, targets: Set<Text>, most_visits: Int }

data History {
  world: World,
  given: List<Given> = [],
  complaints: List<Complaint> = [],
  // The limit that each server was last under.
  limits: Map<Text, Int> = Map(),
}

fn History.take_step(edit self, step: Step) {
  match step {
    :place(site, servers) => @world.place("{site}", Set.of(servers).map(n => "server{n}"))
    :remove_and_place(site, away, servers) => {
      @world.remove("{site}")
      @take_step(:wait(away))
      for other in @world.state.sites.all().keys() { @fetch(other) }
      @take_step(:place(site, servers))
    }
    :trouble(site) => @complain("{site}")
    :healthy(site) => @world.recover("{site}")
    :thrive(site, minutes) => for _ in 0..minutes {
      @take_step(:wait(60))
      @take_step(:fetch(site))
      @take_step(:healthy(site))
    }
    :move(site, to_east) => @world.change((state, _) => {
      crawler = if to_east { "east" } else { "west" }
      state.edit_group(state.site("{site}").group, group => group.move_to(crawler))
    })
    :set_ceiling(site, ceiling) => @world.wish("{site}", Wishes { ceiling })
    :fetch(site) => @fetch("{site}")
    :wait(seconds) => @world.now += Duration.from_seconds(seconds)
  }

  @check_limits()
}

// A server's limit starts at no more than 60 and never jumps, whichever sites come and go.
fn History.check_limits(edit self) {
  for site in @world.state.sites.all().values() {
    limit = @world.state.group(site.group).pace.limit
    for server in site.servers {
      expect limit <= (@limits.get(server).map(last => last + 1) else 60)
      @limits[server] = limit
    }
  }
}

fn History.targets_of(self, sites: [Text]) -> Set<Text> {
  Set.of(sites.flat_map(site => @world.state.site(site).servers + [site]))
}

fn History.complain(edit self, site: Text) {
  group = @world.state.group_of(site)
  most_visits = if group.is_cut { group.pace.limit } else { max(group.pace.limit / 2, 1) }
  @world.trouble(site)
  @complaints.push(Complaint { at: @world.now, targets: @targets_of([site]), most_visits })
}

fn History.fetch(edit self, site: Str) {
  _ = @world.instruct(site)
  group = @world.state.group_of(site)
  if group.busy_until != @world.now + 1m { return }  // There's no new instruction.

  new = Given {
    at: @world.now,
    targets: @targets_of(group.shares.map(share => share.site)),
    visits: group.shares.sum(share => Int(share.visits)),
  }

  for share in group.shares {
    expect share.visits <= @world.state.wishes_for(share.site).ceiling
  }

  for earlier in @given {
    if earlier.targets.has_any(new.targets) { expect new.at >= earlier.at + 1m }
  }

  for complaint in @complaints {
    if complaint.targets.has_any(new.targets) and new.at < complaint.at + 10m {
      expect new.visits <= complaint.most_visits
    }
  }

  @given.push(new)
}

test "no site or server is under two instructions, or escapes a slowdown" (steps: List<Step>) {
  var history = History { world: World() }
  for site in 0..4 { history.take_step(:place(site, [site / 2])) }
  for step in steps { history.take_step(step) }
  for site in 0..4 { history.take_step(:fetch(site)) }
}
