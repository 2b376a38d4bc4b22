// How fast a group or a suspect may be visited. Trouble halves the limit, which then creeps back.
import server/store

pub const max_limit = 600
pub const starting_limit = 60
const wait_after_trouble = 10m
const wait_between_raises = 1m
const slow_response = 2s

// These count visits in a minute. A limit is never 0, since only visits can show a recovery.
pub type Rate = Int where 0 <= it <= max_limit
pub type Limit = Int where 1 <= it <= max_limit

pub type Pace {
  pub readonly limit: Limit,
  // This is how `last_given` is stored.
  given_or_zero: Rate,
  // The limit doesn't rise before this.
  pub readonly steady_until: Moment,
}

pub Pace is store.Row { given_or_zero as "in_use" }

pub fn Pace.new(now: Moment, limit: Limit = starting_limit) -> Pace {
  Pace { limit, given_or_zero: 0, steady_until: now + wait_between_raises }
}

pub type Outcome = healthy | trouble

// Returns none if the crawler made no visit.
pub fn outcome_of(is_refused: Bool, response_time: Duration?) -> Outcome? {
  claim (result == :trouble) == (is_refused or response_time is some(time) and time >= 2s)
  claim (result is none) == (not is_refused and response_time is none)

  if is_refused { return :trouble }
  if (try response_time) >= slow_response { :trouble } else { :healthy }
}

// Returns what the latest instruction gave when it was made, even if it has since been lowered,
// withdrawn or ended. Returns none if nothing has been given.
pub fn Pace.last_given(self) -> Limit? {
  claim (result else 0) == @given_or_zero

  Limit.of(@given_or_zero)
}

pub fn Pace.note_given(edit self, visits: Rate) { @given_or_zero = visits }

pub fn Pace.forget_given(edit self) { @given_or_zero = 0 }

pub fn Pace.lower_limit(edit self, limit: Limit) { @limit = min(@limit, limit) }

// Ceilings can keep what's given so far below the limit that halving the limit would slow nothing.
pub fn Pace.slow_down(edit self, now: Moment) {
  claim @limit == 1 or 2 * @limit <= old @limit
  claim if (old self).last_given() is some(given) { @limit == 1 or 2 * @limit <= given }
  claim @steady_until >= now + 10m and @steady_until >= old @steady_until

  troubling_rate = min(@limit, @last_given() else @limit)
  @limit = max(troubling_rate / 2, 1)
  @hold(now)
}

pub fn Pace.hold(edit self, now: Moment) {
  @steady_until = max(@steady_until, now + wait_after_trouble)
}

// A healthy visit says nothing about a limit that isn't all assigned, so that one stays as it is.
// The caller says how many visits count as assigned.
pub fn Pace.recover(edit self, counted_toward_rise: Int, now: Moment) {
  claim if now >= old @steady_until and counted_toward_rise >= old @limit and old @limit < 600 {
    @limit == old @limit + 1 and @steady_until == now + 1m
  } else {
    self == old self
  }

  if now < @steady_until or counted_toward_rise < @limit or @limit == max_limit { return }
  @limit += 1
  @steady_until = now + wait_between_raises
}

pub fn Pace.is_no_faster_than(self, other: Pace) -> Bool {
  @limit <= other.limit and @steady_until >= other.steady_until
}

pub fn slower_of(a: Pace, b: Pace) -> Pace {
  claim result.is_no_faster_than(a) and result.is_no_faster_than(b)
  claim result.limit == a.limit or result.limit == b.limit
  claim result.steady_until == a.steady_until or result.steady_until == b.steady_until

  // Trouble halves what was last given, and a side that was idle mustn't hide the other's.
  claim result.given_or_zero >= a.given_or_zero and result.given_or_zero >= b.given_or_zero
  claim result.given_or_zero == a.given_or_zero or result.given_or_zero == b.given_or_zero

  Pace {
    limit: min(a.limit, b.limit),
    given_or_zero: max(a.given_or_zero, b.given_or_zero),
    steady_until: max(a.steady_until, b.steady_until),
  }
}

// Returns the limit after a split, for `part` of the `whole` number of sites that shared `limit`.
pub fn limit_for_part(limit: Limit, part: Int, whole: Int) -> Limit {
  require 0 < part <= whole
  claim min(limit, 60) <= result <= limit

  // It covers the part's share, and is only above 60 if one visit less wouldn't.
  claim result * whole >= limit * part
  claim result <= 60 or (result - 1) * whole < limit * part

  max((limit * part).ceil_div(whole), min(limit, starting_limit))
}
