// Divides a group's limit among its sites.
import json { Json }
import ./pace { Limit, Rate }

// The most that a site may be given.
pub data Allowance { site: Text, ceiling: Rate }

pub data Share { site: Text, visits: Rate }
pub Share is Json

// Deals the visits out one at a time, so what a ceiling leaves unused goes to the other sites.
pub fn divide(limit: Limit, allowances: [Allowance]) -> List<Share> {
  claim result.size == allowances.size
  claim result.sum(share => share.visits) <= limit
  claim every i in 0..result.size {
    result[i].site == allowances[i].site and result[i].visits <= allowances[i].ceiling
  }

  // Visits are only left over if no site can take another.
  claim result.sum(share => share.visits) == limit
    or every i in 0..result.size { result[i].visits == allowances[i].ceiling }

  var shares = allowances.map(allowance => Share { site: allowance.site, visits: 0 })
  var left: Int = limit
  loop {
    invariant shares.sum(share => share.visits) + left == limit

    left_before_round = left
    for i, allowance in allowances {
      if left == 0 { return shares }
      if shares[i].visits < allowance.ceiling {
        shares[i].visits += 1
        left -= 1
      }
    }

    if left == left_before_round { return shares }
  }
}
