fn visits(limit: Limit, ceilings: [Rate]) -> List<Int> {
  divide(limit, ceilings.map(ceiling => Allowance { site: "a.example", ceiling }))
    .map(share => Int(share.visits))
}

expect visits(60, []) == []
expect visits(60, [600]) == [60]
expect visits(10, [600, 600, 600]) == [4, 3, 3]
expect visits(60, [5, 600, 0, 600]) == [5, 28, 0, 27]
expect visits(60, [5, 7]) == [5, 7]

test "only its ceiling puts a site more than one visit behind" (
  limit: Limit,
  ceilings: List<Rate>,
) {
  given = visits(limit, ceilings)
  most = given.max() else return
  for i, ceiling in ceilings { expect given[i] == ceiling or given[i] >= most - 1 }
}
