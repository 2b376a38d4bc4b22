// A healthy host's limit, minute by minute, whatever happens to its addresses.
import ./pace { Limit }
import ./world { World }

type SiteCount = Int where 1 <= it <= 4
type Few = Int where 0 <= it < 4

type Change =
  | all_move(to: Few, first_site: Few)
  | gains_unknown_server(site: Few)
  | new_site_with_own_server

type Changes = List<Change> where it.size <= 3
type Minutes = List<Changes> where it.size <= 16

data Host {
  world: World,
  sites: List<Text>,
  server: Int = 0,
  unknown_servers: Int = 0,
  limit: Int,
  // The limit that it had when it last left each server.
  left_at: Map<Int, Int> = Map(),
}

fn Host.add_unknown_server(edit self, site: Text) {
  @unknown_servers += 1
  @world.place(site, ["{@server}", "unknown{@unknown_servers}"])
  @sites.push_unique(site)
  @limit = min(@limit, 60)
}

fn Host.change(edit self, change: Change) {
  match change {
    :all_move(to, first_site) => if to != @server {
      for i in 0..@sites.size {
        @world.place(@sites[(first_site + i) % @sites.size], ["{to}"])
      }

      @left_at[@server] = @limit
      @server = to
      @limit = min(@limit, @left_at.get(to).map(limit => limit + 1) else 60)
    }
    :gains_unknown_server(site) => @add_unknown_server(@sites[site % @sites.size])
    :new_site_with_own_server => @add_unknown_server("{@sites.size}")
  }
}

test "a healthy host gains just one visit each minute, however its addresses change" (
  site_count: SiteCount,
  limit: Limit,
  minutes: Minutes,
) {
  // The host is on server 0, and has had the same limit on server 1.
  var world = World()
  sites: List<Text> = List.filled_by(site_count, i => "{i}")
  for server in ["1", "0"] {
    for site in sites { world.place(site, [server]) }
    world.set_limits(limit)
  }

  var host = Host { world, sites, limit }
  host.left_at[1] = limit
  for changes in minutes {
    host.world.now += 1m
    for change in changes { host.change(change) }
    _ = host.world.instruct("0")
    for _ in 0..2 { host.world.recover("0") }
    host.limit = min(host.limit + 1, 600)
    expect host.world.state.group_of("0").pace.limit == host.limit
  }
}
