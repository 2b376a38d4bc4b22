// What a visit's outcome does to its site, and to that site's group.
import ./site { Site }
import ./state { State }
import ./suspect { Suspect }

// Trouble is put down to the site alone if it's already a suspect, like at most half its group.
fn spares_group(state: State, site: Site) -> Bool {
  site.suspect is not none and state.suspect_count(site.group) <= state.site_count(site.group) / 2
}

// Trouble counts whoever reports it, since it may come late from a crawler that has lost the group.
pub fn record_trouble(edit state: State, name: Str, retry_after: Duration, now: Moment) {
  var site = state.site(name)
  var group = state.group(site.group)
  if not spares_group(state, site) { group.learn(:trouble, now) }
  if edit site.suspect is some(suspect) {
    suspect.slow_down(now)
  } else {
    site.suspect = Suspect(group.pace.limit, state.site_count(site.group), now)
  }

  site.pause(retry_after, now)

  // If the clock was set back, the instruction in force may seem to start after the pause.
  group.cap(name, site.allowed_visits(min(group.instruction_start(), now)))
  state.groups.put(site.group, group)
  state.sites.put(name, site)
}

pub fn record_healthy(edit state: State, name: Str, crawler: Str, now: Moment) {
  var site = state.site(name)
  group = state.group(site.group)
  if group.crawler != crawler { return }
  may_raise = not state.has_replaced_key(group)
  if may_raise {
    state.edit_group(site.group, stored => stored.learn(:healthy, now))
  }

  edit suspect = site.suspect else return
  if suspect.can_be_cleared(now) {
    site.suspect = none
  } else if may_raise {
    suspect.recover(group.assigned_to(name), now)
  }

  state.sites.put(name, site)
}
