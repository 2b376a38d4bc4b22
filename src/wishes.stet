// What a site's owner has asked for.
import json { Json }
import time { Hour }
import ./group { instruction_time }
import ./pace { Rate, max_limit }

type Hours = List<Hour> where it.size <= 24

// The hours are in UTC, and 22 lasts from 22:00 until 23:00.
pub data Wishes { ceiling: Rate = max_limit, quiet_hours: Hours = [] }
pub Wishes is Json

// Returns the most visits that an instruction which starts at this time may give the site.
pub fn Wishes.allowed_visits(self, starts: Moment) -> Rate {
  claim result <= @ceiling
  claim result == @ceiling
    or @quiet_hours.has(hour_of(starts))
    or @quiet_hours.has(hour_of(starts + 1m - 1us))
  claim every moment: Moment {
    if starts <= moment < starts + 1m and @quiet_hours.has(hour_of(moment)) { result == 0 }
  }

  last_moment = starts + instruction_time - 1us
  if @is_quiet(starts) or @is_quiet(last_moment) { 0 } else { @ceiling }
}

fn Wishes.is_quiet(self, moment: Moment) -> Bool { @quiet_hours.has(hour_of(moment)) }

fn hour_of(moment: Moment) -> Hour { moment.micros().floor_div(1h.micros()).floor_mod(24) }
