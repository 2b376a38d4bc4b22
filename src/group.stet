// A group of sites that share servers: who crawls it, how fast, and what that crawler was told.
import server/store
import ./pace { Limit, Pace, Rate, slower_of }
import ./shares { Allowance, Share, divide, is_even }

// Rates count visits in a minute, so a share is also all the visits that one instruction allows.
pub const instruction_time = 1m

pub type Group {
  pub readonly crawler: Text,
  pub readonly pace: Pace,
  // The rates of the instruction that ends at `busy_until`. There are none if it was withdrawn.
  pub readonly shares: List<Share>,
  // Until this time, some crawler may be following an instruction, even one that was withdrawn.
  pub readonly busy_until: Moment,
  // The last site in the latest instruction. `next_turn` says when the next one starts after it.
  pub readonly last_served: Text,
  // Which of the crawler's keys the instruction is for. It counts as withdrawn once that key is
  // replaced. A crawler may have too many groups for one change to clear all their shares.
  pub readonly key_number: Int = 0,
  // Whether trouble has halved the limit since the latest instruction.
  pub readonly is_cut: Bool = false,
  // What trouble that the group was spared has taken from `shares`.
  pub readonly spared_visits: Rate = 0,
}
  claim @shares.sum(share => share.visits) + @spared_visits <= @pace.limit
  claim @spared_visits == 0 or not @shares.is_empty()
  claim not @is_cut or @shares.is_empty()

pub Group is store.Row

pub fn Group.new(crawler: Str, now: Moment) -> Group {
  Group { crawler, pace: Pace(now), shares: [], busy_until: now, last_served: "" }
}

pub fn Group.is_busy(self, now: Moment) -> Bool { now < @busy_until }

pub fn Group.instruction_start(self) -> Moment { @busy_until - instruction_time }

// Returns what the latest instruction's rates add up to now, after any lowering or withdrawal.
pub fn Group.assigned(self) -> Int {
  claim result == @shares.sum(share => share.visits)

  @shares.sum(share => Int(share.visits))
}

// The limit only rises when this has reached it. Trouble that the group is spared lowers what's
// assigned, but not this.
pub fn Group.counted_toward_rise(self) -> Int {
  claim result == @shares.sum(share => share.visits) + @spared_visits

  @assigned() + @spared_visits
}

pub fn Group.assigned_to(self, site: Str) -> Rate {
  @shares.first_where(share => share.site == site)?.visits else 0
}

pub fn Group.shares_in_force(self, now: Moment) -> List<Share> {
  if @is_busy(now) { @shares } else { [] }
}

// Returns whether this group has all of the other's slowdown, and waits out its instructions.
pub fn Group.is_as_gentle_as(self, other: Group) -> Bool {
  @pace.is_no_faster_than(other.pace) and @busy_until >= other.busy_until
}

// The same, and trouble that would have halved the other's limit will halve this one's.
pub spec fn Group.inherits_from(self, other: Group) -> Bool {
  @is_as_gentle_as(other) and (other.is_cut or not @is_cut)
}

pub spec fn Group.differs_only_in_shares(self, other: Group) -> Bool {
  @crawler == other.crawler
    and @pace == other.pace
    and @busy_until == other.busy_until
    and @last_served == other.last_served
    and @key_number == other.key_number
    and @is_cut == other.is_cut
}

// Returns whether this has the other's crawler and wait, and either its instruction or none.
pub spec fn Group.keeps_or_withdraws(self, other: Group) -> Bool {
  @crawler == other.crawler
    and @key_number == other.key_number
    and @busy_until >= other.busy_until
    and (@shares.is_empty() or @shares == other.shares and @busy_until == other.busy_until)
}

// Returns whether this has the other's instruction, except that this site's rate may be lower.
pub spec fn Group.only_lowers(self, other: Group, site: Str) -> Bool {
  @crawler == other.crawler
    and @key_number == other.key_number
    and @busy_until == other.busy_until
    and @shares.size == other.shares.size
    and every i, was in other.shares {
      @shares[i].site == was.site
        and if was.site == site {
          @shares[i].visits <= was.visits
        } else {
          @shares[i].visits == was.visits
        }
    }
}

// Returns whether the rates are withdrawn, and the limit is held for ten minutes, and halved unless
// the other's was already cut.
pub spec fn Group.is_cut_from(self, other: Group?, now: Moment) -> Bool {
  @shares.is_empty()
    and @pace.steady_until >= now + 10m
    and if other is some(was) {
      @pace.limit <= if was.is_cut { was.pace.limit } else { max(was.pace.limit / 2, 1) }
    }
}

pub spec fn Group.is_slowed_from(self, other: Group) -> Bool {
  @keeps_or_withdraws(other) and @inherits_from(other)
}

// Starts a new instruction, unless the last one isn't over or there's no site to visit.
pub fn Group.instruct(edit self, allowances: [Allowance], key_number: Int, now: Moment) {
  spec starts_one = now >= (old @busy_until) and not allowances.is_empty()

  claim if not starts_one { self == old self }
  claim @crawler == old @crawler
  claim if starts_one {
    @key_number == key_number and not @is_cut and @spared_visits == 0
  }

  claim @pace.limit == old @pace.limit and @pace.steady_until == old @pace.steady_until
  claim if starts_one {
    @busy_until == now + 1m and @shares.size == allowances.size and every i in 0..@shares.size {
      @shares[i].site == allowances[i].site and @shares[i].visits <= allowances[i].ceiling
    }
  }

  // It assigns the whole limit, unless every site is at its ceiling.
  claim if starts_one {
    (@pace.last_given() else 0) == @shares.sum(share => share.visits)
  }

  claim if starts_one and @pace.last_given() != @pace.limit {
    every i in 0..@shares.size { @shares[i].visits == allowances[i].ceiling }
  }

  // No site is starved for another.
  claim if starts_one { is_even(@shares, allowances) }

  if @is_busy(now) { return }
  last = allowances.last() else return
  @is_cut = false
  @spared_visits = 0
  @shares = divide(@pace.limit, allowances)
  @pace.note_given(@assigned())
  @busy_until = now + instruction_time
  @last_served = last.site
  @key_number = key_number
}

// The crawler may not hear of this, so the group stays busy until the instruction would have ended.
pub fn Group.withdraw(edit self) {
  claim @shares.is_empty() and @differs_only_in_shares(old self)

  @shares = []
  @spared_visits = 0
}

pub fn Group.cap(edit self, site: Str, ceiling: Rate) {
  claim every share in @shares {
    if share.site == site { share.visits <= ceiling }
  }

  // Nothing changes but a rate of this site's that was over the ceiling.
  claim @differs_only_in_shares(old self) and @shares.size == old @shares.size
  claim @spared_visits == old @spared_visits
  claim every i, was in old @shares {
    @shares[i].site == was.site
      and @shares[i].visits == if was.site == site { min(was.visits, ceiling) } else { was.visits }
  }

  for edit share in @shares {
    if share.site == site { share.visits = min(share.visits, ceiling) }
  }
}

// Caps a site for its own trouble, which doesn't stop the group's limit from rising.
pub fn Group.cap_suspect(edit self, site: Str, ceiling: Rate) {
  claim @counted_toward_rise() == (old self).counted_toward_rise()

  assigned_before = @assigned()
  @cap(site, ceiling)
  @spared_visits += assigned_before - @assigned()
}

pub fn Group.lower_limit(edit self, limit: Limit) {
  claim @pace.limit == min(old @pace.limit, limit) and @is_slowed_from(old self)

  if limit < @pace.limit { @withdraw() }
  @pace.lower_limit(limit)
}

// Until its next instruction, trouble won't halve its limit.
pub fn Group.mark_as_cut(edit self) {
  claim @is_cut and @shares.is_empty() and @keeps_or_withdraws(old self) and @pace == old @pace

  @withdraw()
  @is_cut = true
}

// Slows the group for trouble. Its limit is only halved once for each instruction.
pub fn Group.cut(edit self, now: Moment) {
  claim @crawler == old @crawler and @busy_until == old @busy_until
  claim @shares.is_empty() and @is_cut and @pace.steady_until >= now + 10m
  claim if old @is_cut {
    @pace.limit == old @pace.limit
  } else {
    @pace.limit <= max(old @pace.limit / 2, 1)
  }

  claim if not old @is_cut and (old @pace).last_given() is some(given) {
    @pace.limit <= max(given / 2, 1)
  }

  @withdraw()
  if @is_cut { @pace.hold(now) } else { @pace.slow_down(now) }
  @is_cut = true
}

// Raises the limit for a healthy visit, if it's ready to rise.
pub fn Group.recover(edit self, now: Moment) {
  claim @crawler == old @crawler and @busy_until == old @busy_until
  claim @shares == old @shares and @is_cut == old @is_cut
  claim if @pace != old @pace {
    now >= old @pace.steady_until
      and @counted_toward_rise() == old @pace.limit
      and @pace.limit == old @pace.limit + 1
      and @pace.steady_until == now + 1m
  }

  @pace.recover(@counted_toward_rise(), now)
}

pub fn Group.move_to(edit self, crawler: Str) {
  claim @crawler == crawler and @pace == old @pace and @busy_until == old @busy_until
  claim if crawler != old @crawler { @shares.is_empty() } else { self == old self }

  if crawler != @crawler { @withdraw() }
  @crawler = crawler
}

// Returns the group with no record of what its sites were given, for a cut to go by.
pub fn Group.with_nothing_given(self) -> Group {
  var group = copy self
  group.withdraw()
  group.pace.forget_given()
  group
}

// Takes on another group's slowdown and wait, and stays cut if it was. Use it for a group that's
// only remembered, by a vacant server or a removed site. For one that still has sites, use `merge`.
pub fn Group.adopt_slowdown(edit self, other: Group, now: Moment) {
  claim @is_as_gentle_as(old self) and @is_as_gentle_as(other)
  claim @crawler == old @crawler and @pace == slower_of(old @pace, other.pace)
  claim @is_cut == old @is_cut
  claim @busy_until == old @busy_until or @busy_until == other.busy_until
  claim @shares.is_empty()
    or @shares == old @shares and @busy_until == old @busy_until and now >= other.busy_until

  // Our instruction only stands if it still fits, and has the servers to itself.
  if other.pace.limit < @pace.limit or other.is_busy(now) or not @is_busy(now) { @withdraw() }
  @pace = slower_of(@pace, other.pace)
  @busy_until = max(@busy_until, other.busy_until)
}

// Becomes one with a group whose sites are joining it. The result only counts as cut if both did,
// so that trouble still halves the limit if it would have halved either's.
pub fn Group.merge(edit self, other: Group, now: Moment) {
  @adopt_slowdown(other, now)
  @is_cut = @is_cut and other.is_cut
}
