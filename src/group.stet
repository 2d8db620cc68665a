// Sets of shares, and the part of the field that they come to.
//
// A name that ends in `_spec` is only for claims, and never runs.
import ./division { Share }
import ./fraction { Fraction, Sum, sum_of, total }

pub const max_shares = 6

// A set of shares, with one bit for each.
pub type Group = Int where 0 <= it < 1 << max_shares

pub fn has_share(group: Group, share: Size) -> Bool { (group >> share) & 1 == 1 }

fn with_share(group: Group, share: Int) -> Group {
  require 0 <= share < max_shares
  claim every other in 0..max_shares {
    has_share(result, other) == (other == share or has_share(group, other))
  }

  group | (1 << share)
}

pub fn group_of(numbers: [Int]) -> Group {
  require every number in numbers { 0 <= number < max_shares }
  claim result == group_of_spec(numbers)

  var group: Group = 0
  for number in numbers { group = with_share(group, number) }

  group
}

pub spec fn group_of_spec(numbers: [Int]) -> Group {
  claim every share in 0..max_shares { has_share(result, share) == numbers.has(share) }

  last = numbers.last() else return 0
  earlier = group_of_spec(numbers[..numbers.size - 1])
  if 0 <= last < max_shares { with_share(earlier, last) } else { earlier }
}

// The group's shares, in the order that they were listed.
pub fn members(group: Group, shares: [Share]) -> List<Share> {
  require shares.size <= max_shares
  claim result == members_spec(group, shares)

  var found = List<Share>()
  for at, share in shares {
    if has_share(group, at) { found.push(share) }
  }

  found
}

pub spec fn members_spec(group: Group, shares: [Share]) -> [Share] {
  require shares.size <= max_shares
  claim result.size <= shares.size

  last = shares.last() else return []
  earlier = members_spec(group, shares[..shares.size - 1])
  if has_share(group, shares.size - 1) { earlier + [last] } else { earlier }
}

pub spec fn part_for(shares: [Share]) -> Sum { sum_of(shares.map(share => share.part)) }

pub fn total_part(shares: [Share]) -> Fraction {
  claim result.top() * part_for(shares).bottom == part_for(shares).top * result.bottom()

  total(shares.map(share => share.part))
}

pub type Shares = List<Share>
  where 1 <= it.size <= max_shares,
    makes_a_whole(it),
    every at, share in it {
      every earlier in it[..at] { earlier.grower != share.grower }
    }

fn makes_a_whole(shares: [Share]) -> Bool {
  claim result == (part_for(shares).top == part_for(shares).bottom)

  total_part(shares).equals(Fraction.of(1))
}
