// Compares what sites get on a vacant server with a plain model, which remembers all of the sites
// that were in its group.
import ./pace { Limit }
import ./world { World, server_names }

type SiteNumber = Int where 0 <= it < 5
type ServerNumber = Int where 0 <= it < 4
type Servers = List<ServerNumber> where it.size <= 2

type Step = place(SiteNumber, Servers) | also_on(SiteNumber, ServerNumber) | remove(SiteNumber)

data Left { sites: Set<Text>, limit: Int }

fn Left.share(self) -> Int { max(@limit.ceil_div(@sites.size), min(@limit, 60)) }

data Model { world: World, vacant: Map<Text, Left> = Map() }

fn Model.servers_of(self, site: Str) -> List<Text> { @world.state.sites.get(site)?.servers else [] }

fn Model.sites_with(self, site: Str) -> Set<Text> {
  found = @world.state.sites.get(site) else return Set.of([copy site])
  Set.of(@world.state.sites.all_with_key(it => it.group, found.group).keys())
}

// A site that has no `servers` is removed.
fn Model.move(edit self, site: Text, servers: List<Text>?) {
  before = copy self
  if servers is some(names) { @world.place(site, names) } else { @world.remove(site) }

  for server in before.servers_of(site) {
    if @world.state.group_on(server) is not none { continue }
    limit = before.world.state.group_of(site).pace.limit
    @vacant[server] = Left { sites: before.sites_with(site), limit }
  }

  for server in @servers_of(site) {
    left = @vacant.swap_remove(server) else continue
    (sites, limit) = (@sites_with(site), @world.state.group_of(site).pace.limit)
    is_stranger = not (sites.has_any(left.sites) or before.sites_with(site).has_any(left.sites))
    most = if sites.has_all(left.sites) {
      left.limit + 1
    } else if is_stranger {
      left.share()
    } else {
      left.share() + 1
    }

    expect limit <= most

    // If gaining this server is all that happened, nothing else can have lowered the limit.
    if before.world.state.sites.has(site)
        and sites == before.sites_with(site)
        and @servers_of(site) == before.servers_of(site) + [server] {
      expect limit == min(before.world.state.group_of(site).pace.limit, most)
    }
  }
}

fn Model.take_step(edit self, step: Step) {
  match step {
    :place(site, servers) => @move("{site}", server_names(servers))
    :also_on(site, server) => {
      var servers = @servers_of("{site}")
      servers.push_unique("{server}")
      @move("{site}", servers)
    }
    :remove(site) => if @world.state.sites.has("{site}") { @move("{site}", none) }
  }
}

test "a vacant server gets at most its share, or its old limit if its whole group is back" (
  steps: List<(Step, Limit)>,
) {
  var model = Model { world: World() }
  for site in 0..4 { model.take_step(:place(site, [0])) }
  model.take_step(:place(4, [0, 1]))
  for (step, slack) in steps {
    model.world.set_limits(601 - slack)
    model.take_step(step)
  }
}
