// Helpers for the tests that work on a State, with no server.
import server/saved_state { Tx }
import ./access
import ./fixtures { noon }
import ./group { Group }
import ./grouping
import ./owners { apply_wishes }
import ./pace { Limit }
import ./removals
import ./renewals { renew_instruction }
import ./shares { Allowance }
import ./state { Crawler, Owner, State }
import ./wishes { Wishes }

pub data World { state: State, now: Moment }

pub fn World.new() -> World {
  var state = State {}
  for name in ["east", "west"] { state.crawlers.put(name, Crawler { key_hash: name }) }
  World { state, now: noon }
}

// Makes a change as the store would. If it breaks a rule, this returns the rule and saves nothing.
pub fn World.try_change(edit self, user_id: Str, change: fn(edit State, edit Tx)) -> Text? {
  @now += 1ms  // Two fake changes at one moment would make the same ids.
  role = if user_id == "ops" { access.operator_role } else { 0 }
  var after = copy @state, tx = saved_state.fake_tx(user_id, @now, role)
  change(edit after, edit tx)
  saved_state.run_rules(@state, after, edit tx)
  if tx.broken_rule is some(rule) { return "{rule.text()}" }
  @state = after
  none
}

pub fn World.change(edit self, change: fn(edit State, edit Tx)) {
  expect @try_change("crawler:east", change) == none
}

// Returns a server's name for each of these generated numbers, without repeats.
pub fn server_names(numbers: [Int]) -> List<Text> { Set.of(numbers).map(number => "{number}") }

pub fn World.place(edit self, site: Str, servers: List<Text>) {
  @change((state, tx) => _ = grouping.place(edit state, edit tx, site, servers))
}

pub fn World.remove(edit self, site: Str) {
  expect @try_change("ops", (state, tx) => removals.remove(edit state, edit tx, site)) == none
}

// Cuts the site's group as trouble would, but makes no suspect.
pub fn World.trouble(edit self, site: Str) {
  @change((state, tx) => state.edit_group(state.site(site).group, group => group.cut(tx.now)))
}

// Lets the site's group recover as a healthy visit would.
pub fn World.recover(edit self, site: Str) {
  @change((state, tx) => state.edit_group(state.site(site).group, group => group.recover(tx.now)))
}

// Halves the limit of the site's group this many times, with an instruction before each.
pub fn World.halve(edit self, site: Str, times: Int) {
  for _ in 0..times {
    _ = @instruct(site)
    @now += 1m
    @trouble(site)
  }
}

// Asks for an instruction for the site's group, and returns the rates in force, as in "a=30 b=30".
pub fn World.instruct(edit self, site: Str) -> Text {
  @change((state, tx) => renew_instruction(edit state, state.site(site).group, tx.now))
  @state.group_of(site).shares_in_force(@now).map(share => "{share.site}={share.visits}").join(" ")
}

// Gives the site's group an instruction and a healthy visit in each minute.
pub fn World.thrive(edit self, site: Str, minutes: Int = 1) {
  for _ in 0..minutes {
    @now += 1m
    _ = @instruct(site)
    @recover(site)
  }
}

const at_top_limit = thriving_group()

fn thriving_group() -> Group {
  var now = Moment.epoch()
  var group = Group("east", now)
  while group.pace.limit < 600 {
    now += 1m
    group.instruct([Allowance { site: "a", ceiling: 600 }], 0, now)
    group.recover(now)
  }

  group.withdraw()
  group
}

// Puts every group at this limit, with no instruction, wait or hold.
pub fn World.set_limits(edit self, limit: Limit) {
  var group = copy at_top_limit
  group.lower_limit(limit)
  for id in @state.groups.all().keys() { @state.groups.put(id, group) }
}

pub fn World.wish(edit self, site: Str, wishes: Wishes) {
  @state.owners.put(site, Owner { key_hash: "ann" })
  expect @try_change("owner:ann", (state, _) => apply_wishes(edit state, site, wishes)) == none
}

// Returns the sites of each group, as in "a b, c".
pub fn World.groups(self) -> Text {
  ids = @state.groups.all().keys()
  ids.map(id => @state.sites.all_with_key(it => it.group, id).keys().join(" ")).sorted().join(", ")
}
