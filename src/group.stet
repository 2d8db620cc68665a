// Sets of shares, and the part of the field that they come to.
import ./division { Share }
import ./fraction { Fraction, Sum, sum_of, total }

pub const max_shares = 6

// A set of shares, with one bit for each.
pub type Group = Int where 0 <= it < 1 << max_shares

pub fn has_share(group: Group, share: Size) -> Bool { (group >> share) & 1 == 1 }

pub fn group_of(numbers: [Int]) -> Group {
  var group: Group = 0
  for number in numbers { group = group | (1 << number) }
  group
}

// The group's shares, in the order that they were listed.
pub fn members(group: Group, shares: [Share]) -> List<Share> {
  claim result == members_of(group, shares)

  var found = List<Share>()
  for at, share in shares {
    invariant found == members_of(group, shares[..at])

    if has_share(group, at) { found.push(share) }
  }

  found
}

pub spec fn members_of(group: Group, shares: [Share]) -> [Share] {
  require shares.size <= max_shares
  claim result.size <= shares.size

  last = shares.last() else return []
  earlier = members_of(group, shares[..shares.size - 1])
  if has_share(group, shares.size - 1) { earlier + [last] } else { earlier }
}

pub spec fn part_for(shares: [Share]) -> Sum { sum_of(shares.map(share => share.part)) }

pub fn total_part(shares: [Share]) -> Fraction {
  claim result.top() * part_for(shares).bottom == part_for(shares).top * result.bottom()

  total(shares.map(share => share.part))
}
