// Lists of shortages, with one for each grower, and which of two lists is fairer. An exact share is
// 0, and a surplus is below zero.
import ./fraction { Fraction, at_most, at_most_is_transitive, is_same }

part proofs/fairness

// The same shortages, from the worst down.
pub spec fn worst_first(shortages: [Fraction]) -> [Fraction] {
  claim result.size == shortages.size and is_permutation(result, shortages)
  claim never_rises(result)

  last = shortages.last() else return []
  earlier = worst_first(shortages[..shortages.size - 1])
  place = earlier.find_where(each => not at_most(last, each)) else earlier.size
  earlier[..place] + [last] + earlier[place..]
}

pub spec fn never_rises(shortages: [Fraction]) -> Bool {
  every second in 0..shortages.size {
    every first in 0..second { at_most(shortages[second], shortages[first]) }
  }
}

pub fn sort_worst_first(take shortages: List<Fraction>) -> List<Fraction> {
  claim result == worst_first(old shortages)

  var sorted = List<Fraction>()
  for at, shortage in take shortages {
    invariant sorted == worst_first((old shortages)[..at])

    place = sorted.find_where(each => each.is_below(shortage)) else sorted.size
    prove place == (sorted.find_where(each => not at_most(shortage, each)) else sorted.size)
    sorted.insert(place, shortage)
  }

  sorted
}

// The lists have the same amount at each of their first `count` places.
spec fn agree_until(one: [Fraction], other: [Fraction], count: Int) -> Bool {
  count <= one.size and count <= other.size and every at in 0..count { is_same(one[at], other[at]) }
}

pub spec fn are_equally_fair(one: [Fraction], other: [Fraction]) -> Bool {
  one.size == other.size and agree_until(one, other, one.size)
}

// At the first place where the lists differ, `one` has the smaller number.
pub spec fn does_better(one: [Fraction], other: [Fraction]) -> Bool {
  any at in 0..min(one.size, other.size) {
    agree_until(one, other, at) and not at_most(other[at], one[at])
  }
}

pub spec fn is_as_fair(one: [Fraction], other: [Fraction]) -> Bool {
  does_better(one, other) or are_equally_fair(one, other)
}

// Both lists run from the worst shortage down.
pub fn is_fairer(one: [Fraction], other: [Fraction]) -> Bool {
  require one.size == other.size
  claim result == does_better(one, other)
  claim result or is_as_fair(other, one)

  for at, shortage in one {
    if shortage.is_below(other[at]) { return true }
    if other[at].is_below(shortage) { return false }
  }

  false
}

// How many growers are short by `amount` or more.
spec fn count_short_by(shortages: [Fraction], amount: Fraction) -> Int {
  shortages.count(shortage => at_most(amount, shortage))
}

// If `other` leaves fewer growers short by some amount, it leaves more of them short by a larger
// one. The lists may be in any order.
pub spec fn leaves_nobody_needlessly_short(one: [Fraction], other: [Fraction]) -> Bool {
  every amount: Fraction {
    if count_short_by(other, amount) < count_short_by(one, amount) {
      any larger: Fraction {
        not at_most(larger, amount) and count_short_by(one, larger) < count_short_by(other, larger)
      }
    }
  }
}
