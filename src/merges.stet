// Makes one group of those that a site connects.
import ./changes { groups_only_slow, has_same_servers, has_same_troubles }
import ./group { Group }
import ./state { State }
import ./validity { group_id }

// The largest group keeps its id and its crawler, so that the fewest sites have to change.
pub fn surviving_group(state: State, ids: [Text]) -> Text? {
  ids.max_by(id => state.site_count(id))
}

// Merges these groups into `kept`, and stores that under `kept_id`.
pub fn merge_groups(edit state: State, ids: [Text], kept_id: Text, take kept: Group, now: Moment) {
  proved require state.groups.row(kept_id) is some(stored) and kept.is_slowed_from(stored)

  for done, id in ids {
    invariant has_same_servers(old state, state) and has_same_troubles(old state, state)
    invariant has_moved_sites(old state, state, ids[..done], kept_id)
    invariant has_inherited(old state, state, ids[..done], kept)
    invariant groups_only_slow(old state, state) and kept.is_slowed_from(old kept)

    if id == kept_id { continue }
    kept.merge(state.group(id), now)
    state.move_sites(state.sites.all_with_key(it => it.group, id).keys(), kept_id)
    state.groups.remove(id)
  }

  state.groups.put(kept_id, kept)
}

// Returns whether the sites of these groups, and no others, have gone to the one that's kept.
spec fn has_moved_sites(before: State, after: State, ids: [Text], kept_id: Text) -> Bool {
  every name: Text {
    group_id(after, name)
      == if group_id(before, name) is some(id) and ids.has(id) {
        some(kept_id)
      } else {
        group_id(before, name)
      }
  }
}

// Returns whether `kept` has the slowdowns and waits of these groups, and the others are unchanged.
spec fn has_inherited(before: State, after: State, ids: [Text], kept: Group) -> Bool {
  every id: Text {
    if before.groups.row(id) is some(was) {
      if ids.has(id) { kept.inherits_from(was) } else { after.groups.row(id) == was }
    }
  }
}
