// Why the rule puts lists of shortages in one order, which begins with their worst.
part of fairness

pub proof fn the_worst_comes_first(shortages: [Fraction]) {
  require shortages.size > 0
  claim shortages.has(worst_first(shortages)[0])
  claim every shortage in shortages { at_most(shortage, worst_first(shortages)[0]) }
}

// Two comparisons in a row make one, however the amounts are written.
proof fn order_is_kept(a: Fraction, b: Fraction, c: Fraction) {
  claim if is_same(a, b) and is_same(b, c) { is_same(a, c) }
  claim if not at_most(b, a) and at_most(b, c) { not at_most(c, a) }
  claim if at_most(a, b) and not at_most(c, b) { not at_most(c, a) }
}

pub proof fn doing_better_carries_over(a: [Fraction], b: [Fraction], c: [Fraction]) {
  require is_as_fair(a, b) and is_as_fair(b, c)
  claim is_as_fair(a, c)
  claim if does_better(a, b) or does_better(b, c) { does_better(a, c) }

  prove every at in 0..min(a.size, min(b.size, c.size)) {
    (if is_same(a[at], b[at]) and is_same(b[at], c[at]) { is_same(a[at], c[at]) })
      and (if not at_most(b[at], a[at]) and at_most(b[at], c[at]) { not at_most(c[at], a[at]) })
      and (if at_most(a[at], b[at]) and not at_most(c[at], b[at]) { not at_most(c[at], a[at]) })
  }
}

// In a list that never rises, those who are short by `amount` or more stand at the front.
proof fn the_short_stand_first(sorted: [Fraction], amount: Fraction) {
  require never_rises(sorted)
  claim every at, shortage in sorted {
    at_most(amount, shortage) == (at < count_short_by(sorted, amount))
  }

  if sorted.last() is some(last) {
    earlier = sorted[..sorted.size - 1]
    the_short_stand_first(earlier, amount)
    prove every at, shortage in earlier { at_most(amount, shortage) or not at_most(amount, last) }
  }
}

proof fn a_fair_list_spares_whom_it_can(one: [Fraction], other: [Fraction], amount: Fraction) {
  require never_rises(one) and never_rises(other) and is_as_fair(one, other)
  require count_short_by(other, amount) < count_short_by(one, amount)
  claim any larger in other {
    not at_most(larger, amount) and count_short_by(one, larger) < count_short_by(other, larger)
  }

  // At this place `one` has a grower who is short by `amount`, and `other` has none.
  spared = count_short_by(other, amount)
  the_short_stand_first(one, amount)
  the_short_stand_first(other, amount)
  if spared < other.size { order_is_kept(other[spared], amount, one[spared]) }
  prove does_better(one, other)

  // So `one` does better at an earlier place.
  prove every at in 0..min(one.size, other.size) {
    if agree_until(one, other, at) and not at_most(other[at], one[at]) {
      not at_most(other[at], amount)
        and count_short_by(one, other[at]) < count_short_by(other, other[at])
    }
  } by {
    the_short_stand_first(one, other[at])
    the_short_stand_first(other, other[at])
  }
}

pub proof fn the_fairer_leaves_nobody_needlessly_short(one: [Fraction], other: [Fraction]) {
  claim if is_as_fair(worst_first(one), worst_first(other)) {
    leaves_nobody_needlessly_short(one, other)
  }

  if is_as_fair(worst_first(one), worst_first(other)) {
    prove every amount: Fraction {
      if count_short_by(other, amount) < count_short_by(one, amount) {
        any larger: Fraction {
          not at_most(larger, amount)
            and count_short_by(one, larger) < count_short_by(other, larger)
        }
      }
    } by {
      if count_short_by(other, amount) < count_short_by(one, amount) {
        a_fair_list_spares_whom_it_can(worst_first(one), worst_first(other), amount)
      }
    }
  }
}
