// The order that settles a tie between divisions whose shortages are the same all the way down.
import ./direction { Direction }
import ./division { Division, Plot, Share }

// The directions and the shares, in the order that the growers gave them.
pub data Listing { directions: List<Direction>, shares: List<Share> }

pub spec fn rank<T: Exact>(items: [T], item: T) -> Int { items.find(item) else items.size }

// By direction as listed, and then by the first plot that differs.
pub spec fn comes_before(listing: Listing, one: Division, other: Division) -> Bool {
  first = rank(listing.directions, one.direction())
  second = rank(listing.directions, other.direction())
  if first != second { return first < second }

  any at in 0..min(one.plots.size, other.plots.size) {
    goes_first(listing, one.plots[at], other.plots[at])
      and every earlier in 0..at { are_alike(listing, one.plots[earlier], other.plots[earlier]) }
  }
}

// Plots go by share as listed, and then by the position of the far fence.
pub spec fn goes_first(listing: Listing, one: Plot, other: Plot) -> Bool {
  (first, second) = (rank(listing.shares, one.share), rank(listing.shares, other.share))
  first < second or (first == second and one.to.position.value() < other.to.position.value())
}

pub spec fn are_alike(listing: Listing, one: Plot, other: Plot) -> Bool {
  not goes_first(listing, one, other) and not goes_first(listing, other, one)
}

pub proof fn coming_before_carries_over(listing: Listing, a: Division, b: Division, c: Division) {
  claim if comes_before(listing, a, b) and comes_before(listing, b, c) {
    comes_before(listing, a, c)
  }
}

pub fn Listing.puts_first(self, one: Division, other: Division) -> Bool {
  claim result == comes_before(self, one, other)

  by_direction = compare_in(@directions, one.plots[0].from.direction, other.plots[0].from.direction)
  if by_direction != 0 { return by_direction < 0 }

  for at in 0..min(one.plots.size, other.plots.size) {
    invariant every earlier in 0..at { are_alike(self, one.plots[earlier], other.plots[earlier]) }

    by_share = compare_in(@shares, one.plots[at].share, other.plots[at].share)
    if by_share != 0 { return by_share < 0 }
    by_position = one.plots[at].to.position.compare(other.plots[at].to.position)
    if by_position != 0 { return by_position < 0 }
  }

  false
}

// Below zero if `one` is listed first, and above zero if `other` is.
fn compare_in<T: Equal>(items: [T], one: T, other: T) -> Int {
  (items.find(one) else items.size) - (items.find(other) else items.size)
}
