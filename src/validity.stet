// What's true of all the stored data. A new store starts out that way, and `State.rules` proves
// that every change keeps it so. None of this runs.
import ./group { Group }
import ./state { State }

pub spec fn is_on(state: State, name: Str, server: Str) -> Bool {
  state.sites.row(name) is some(site) and site.servers.has(server)
}

pub spec fn group_id(state: State, name: Str) -> Text? { state.sites.row(name)?.group }

pub spec fn group_row(state: State, name: Str) -> Group? {
  id = group_id(state, name) else return none
  state.groups.row(id)
}

pub spec fn has_one_group_per_server(state: State) -> Bool {
  every a: Text, b: Text, server: Text {
    if is_on(state, a, server) and is_on(state, b, server) {
      group_id(state, a) == group_id(state, b)
    }
  }
}

pub spec fn is_grouped(state: State) -> Bool {
  has_one_group_per_server(state) and every name: Text {
    if group_id(state, name) is some(id) { state.groups.row(id) is not none }
  }
}

pub spec fn is_valid(state: State) -> Bool { is_grouped(state) }

pub proof fn new_state_is_valid() { claim is_valid(State {}) }
