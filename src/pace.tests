import ./fixtures { noon }

expect outcome_of(false, none) is none
expect outcome_of(false, 1999ms) == :healthy
expect outcome_of(false, 2s) == :trouble
expect outcome_of(true, none) == :trouble
expect outcome_of(true, 5ms) == :trouble

test "each cut halves the limit, down to one visit a minute" {
  var pace = Pace(noon)
  for expected in [30, 15, 7, 3, 1, 1] {
    pace.slow_down(noon)
    expect pace.limit == expected
  }
}

test "trouble under a low ceiling halves the rate in use" {
  var pace = Pace(noon)
  pace.note_given(10)
  pace.slow_down(noon)
  expect pace.limit == 5
}

// Returns the limit after this many minutes at full use, with a healthy visit in every second.
fn limit_after(take pace: Pace, minutes: Int) -> Limit {
  for second in 0..=minutes * 60 {
    pace.recover(pace.limit, noon + Duration.from_seconds(second))
  }

  pace.limit
}

test "one refusal takes most of an hour to recover from" {
  var pace = Pace(noon)
  pace.slow_down(noon)
  expect limit_after(pace, 9) == 30
  expect limit_after(pace, 10) == 31
  expect limit_after(pace, 39) == 60
  expect limit_after(pace, 24 * 60) == 600
}

test "a limit that isn't reached doesn't rise" {
  var pace = Pace(noon)
  pace.recover(59, noon + 1h)
  expect pace.limit == 60
}
