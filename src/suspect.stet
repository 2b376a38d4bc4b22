// A site that has had trouble, and so has a limit of its own.
import server/store
import ./pace { Limit, Pace, Rate }

const wait_to_clear = 1h

pub type Suspect {
  // Its `last_given` only covers the site's time as a suspect.
  pub readonly pace: Pace,
  // Whether that was less than its limit at the time, so that the limit wasn't holding it back.
  pub readonly had_room: Bool,
  pub readonly latest_trouble: Moment,
}
  claim @pace.steady_until >= @latest_trouble + 10m

pub Suspect is store.Row

// A suspect starts with an even share of its group's limit.
pub fn Suspect.new(group_limit: Limit, site_count: Int, now: Moment) -> Suspect {
  require site_count > 0
  claim (result.pace.limit - 1) * site_count < group_limit <= result.pace.limit * site_count
  claim result.pace.last_given() is none and not result.had_room and result.latest_trouble == now

  var pace = Pace(now, limit: group_limit.ceil_div(site_count))
  pace.hold(now)
  Suspect { pace, had_room: false, latest_trouble: now }
}

pub fn Suspect.note_given(edit self, visits: Rate) {
  @pace.note_given(visits)
  @had_room = visits < @pace.limit
}

// This halves what was given and not the limit, so that one instruction's trouble only counts once.
pub fn Suspect.slow_down(edit self, now: Moment) {
  if @pace.last_given() is some(given) { @pace.lower_limit(max(given / 2, 1)) }
  @pace.hold(now)
  @latest_trouble = max(@latest_trouble, now)
}

pub fn Suspect.recover(edit self, assigned: Rate, now: Moment) { @pace.recover(assigned, now) }

pub fn Suspect.can_be_cleared(self, now: Moment) -> Bool {
  @had_room and now >= @latest_trouble + wait_to_clear
}
