// Divides a group's limit among its sites.
import json { Json }
import ./pace { Limit, Rate }

// The most that a site may be given.
pub data Allowance { site: Text, ceiling: Rate }

pub data Share { site: Text, visits: Rate }
pub Share is Json

// Only its ceiling puts a site more than one visit behind another.
pub spec fn is_even(shares: [Share], allowances: [Allowance]) -> Bool {
  shares.size == allowances.size and every i in 0..shares.size, j in 0..shares.size {
    shares[i].visits == allowances[i].ceiling or shares[i].visits >= shares[j].visits - 1
  }
}

// Deals the visits out one at a time, so what a ceiling leaves unused goes to the other sites.
pub fn divide(limit: Limit, allowances: [Allowance]) -> List<Share> {
  claim result.size == allowances.size
  claim result.sum(share => share.visits) <= limit
  claim every i in 0..result.size {
    result[i].site == allowances[i].site and result[i].visits <= allowances[i].ceiling
  }

  // Visits are only left over if no site can take another.
  claim result.sum(share => share.visits) == limit
    or every i in 0..result.size { result[i].visits == allowances[i].ceiling }
  claim is_even(result, allowances)

  var shares = allowances.map(allowance => Share { site: allowance.site, visits: 0 })
  var left: Int = limit
  spec var rounds = 0
  loop {
    invariant shares.sum(share => share.visits) + left == limit

    // Each round has given one visit to every site that could take it.
    invariant every k in 0..shares.size { shares[k].visits == min(rounds, allowances[k].ceiling) }

    left_before_round = left
    for i, allowance in allowances {
      invariant every k in 0..shares.size {
        shares[k].visits == min(if k < i { rounds + 1 } else { rounds }, allowances[k].ceiling)
      }

      if left == 0 { return shares }
      if shares[i].visits < allowance.ceiling {
        shares[i].visits += 1
        left -= 1
      }
    }

    if left == left_before_round { return shares }
    spec rounds += 1
  }
}
