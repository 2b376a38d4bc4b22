// Makes a group's next instruction, and has its sites remember what they need to of it.
import ./changes { only_notes_turns_and_visits, only_renews }
import ./shares { Share }
import ./state { State }
import ./turns { may_visit, next_turn, send_to_back }
import ./validity { is_valid, suits_site }

// Gives the group a new instruction, if its last one is over.
pub fn renew_instruction(edit state: State, id: Str, now: Moment) {
  claim only_notes_turns_and_visits(old state, state) and only_renews(old state, state, now)
  claim if is_valid(old state) { is_valid(state) }
  claim if not (old state).group(id).is_busy(now) and state.group(id).is_busy(now) {
    every share in state.group(id).shares {
      share.visits <= state.wishes_for(share.site).allowed_visits(now)
    }
  }

  // A group that's free gets some visits, if it has a site that may be visited.
  claim every name: Text {
    if may_visit(old state, id, name, now)
        and (old state).groups.row(id) is some(was)
        and now >= was.busy_until {
      state.groups.row(id) is some(renewed)
        and renewed.busy_until == now + 1m
        and renewed.key_number == state.crawlers.row(renewed.crawler)?.key_number
        and renewed.shares.sum(share => share.visits) > 0
    }
  }

  var group = state.group(id)
  if group.is_busy(now) { return }
  turn = next_turn(state, id, group, now)
  if turn.allowances.is_empty() { return }
  group.instruct(turn.allowances, state.crawler(group.crawler).key_number, now)
  prove every i in 0..group.shares.size {
    state.sites.row(group.shares[i].site) is some(site)
      and suits_site(site, group.shares[i].visits, now)
  }

  state.groups.put(id, group)
  prove if is_valid(old state) { is_valid(state) }
  if state.suspect_count(id) > 0 { note_given(edit state, state.group(id).shares) }
  if turn.is_scarce { send_to_back(edit state, state.group(id).shares, now) }
}

// A suspect remembers its share as it's first given, since the group's copy may be lowered or lost.
fn note_given(edit state: State, shares: [Share]) {
  claim identical(state, State { ..old state, sites: state.sites })
  claim only_notes_turns_and_visits(old state, state)
  claim if is_valid(old state) { is_valid(state) }

  for share in shares {
    var site = state.site(share.site)
    edit suspect = site.suspect else continue
    suspect.note_given(share.visits)
    state.sites.put(share.site, site)
  }
}
