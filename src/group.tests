import ./fixtures { noon }

fn Group.instruct_for(edit self, site: Str, now: Moment) {
  @instruct([Allowance { site, ceiling: 600 }], 0, now)
}

fn Group.visits_at(self, now: Moment) -> Int {
  @shares_in_force(now).sum(share => Int(share.visits))
}

test "an instruction lasts a minute, and isn't replaced in that time" {
  var group = Group("east", noon)
  group.instruct_for("a.example", noon)
  group.instruct_for("b.example", noon + 59s)
  expect group.shares_in_force(noon + 59s) == [Share { site: "a.example", visits: 60 }]
  expect group.visits_at(noon + 1m) == 0
}

test "a new crawler waits for the old instruction, and then goes at the slower pace" {
  var group = Group("east", noon)
  group.cut(noon)
  group.instruct_for("a.example", noon)
  group.move_to("west")
  group.instruct_for("a.example", noon + 59s)
  expect group.visits_at(noon + 59s) == 0
  group.instruct_for("a.example", noon + 1m)
  expect group.visits_at(noon + 1m) == 30
}

test "a merge withdraws the instruction if the other group has one too" {
  var group = Group("east", noon), other = Group("west", noon)
  group.instruct_for("a.example", noon + 10s)
  group.adopt_slowdown(other, noon + 20s)
  expect group.visits_at(noon + 20s) == 60

  other.instruct_for("b.example", noon)
  group.adopt_slowdown(other, noon + 20s)
  expect group.visits_at(noon + 20s) == 0
  expect group.busy_until == noon + 70s
}

test "trouble after a merge halves the rate that the busier side was using" {
  (ours, theirs, expected) = each((10, 0, 5), (0, 10, 5), (10, 40, 20), (40, 10, 20), (0, 0, 30))
  var group = Group("east", noon), other = Group("west", noon)
  group.instruct([Allowance { site: "a.example", ceiling: ours }], 0, noon)
  other.instruct([Allowance { site: "b.example", ceiling: theirs }], 0, noon)
  group.adopt_slowdown(other, noon)
  group.cut(noon)
  expect group.pace.limit == expected
}
