import ./fixtures { noon }

const lunch_break = Wishes { ceiling: 5, quiet_hours: [12] }

expect lunch_break.allowed_visits(each(noon - 1m, noon + 1h)) == 5
expect lunch_break.allowed_visits(each(noon - 59_999ms, noon, noon + 1h - 1ms, noon + 24h)) == 0
expect Wishes { quiet_hours: [0] }.allowed_visits(noon + 12h - 30s) == 0

test "hours agree with the calendar" (seconds: u32) {
  moment = Moment.from_seconds(seconds)
  expect hour_of(moment) == time.time_of_day(moment).hour
}
