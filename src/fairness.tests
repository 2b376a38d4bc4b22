// Looks at any history from the side of a site that's waiting for its turn.
import ./wishes { Wishes }
import ./world { World, server_names }

type SiteNumber = Int where 0 <= it < 7
type ServerNumber = Int where 0 <= it < 3
type Servers = List<ServerNumber> where it.size <= 2
type Scarce = Int where 1 <= it <= 3

type Step =
  | place(SiteNumber, Servers)
  | remove(SiteNumber)
  | allow_visits(SiteNumber, Bool)
  | fetch_all

type Steps = List<Step> where it.size <= 8

// `went_first` has the sites that have been given a turn instead of each one, since its own.
data History { world: World, went_first: Map<Text, Set<Text>> = Map() }

fn History.take_step(edit self, step: Step) {
  match step {
    :place(site, servers) => @world.place("{site}", server_names(servers))
    :remove(site) => if @world.state.sites.has("{site}") { @world.remove("{site}") }
    :allow_visits(site, allows) =>
      @world.wish("{site}", Wishes { ceiling: if allows { 9 } else { 0 } })
    :fetch_all => {
      @world.now += 1m
      for id in @world.state.groups.all().keys() { @fetch(id) }
    }
  }
}

fn History.fetch(edit self, id: Str) {
  members = @world.state.sites.all_with_key(it => it.group, id).keys()
  wanting = members.filter(name => {
    @world.state.wishes_for(name).ceiling > 0 and not @world.state.site(name).servers.is_empty()
  })

  _ = @world.instruct(members[0])
  group = @world.state.group(id)
  served = Set.of(group.shares_in_force(@world.now).map(share => share.site))
  expect served.size == min(wanting.size, group.pace.limit)
  for name in wanting {
    edit ahead = @went_first.get_or_insert(name, Set())
    if served.has(name) {
      ahead = Set()
    } else {
      expect not ahead.has_any(served)
      ahead.add_all(served)
    }
  }
}

// The steps are repeated, since it takes a regular pattern to keep a site waiting.
test "no site goes twice ahead of one that's waiting, however groups merge and split" (
  steps: Steps,
  limit: Scarce,
) {
  var history = History { world: World() }
  for site in 0..7 { history.take_step(:place(site, [site % 2])) }
  history.world.set_limits(limit)
  for _ in 0..6 {
    for step in steps { history.take_step(step) }
    history.take_step(:fetch_all)
  }
}
