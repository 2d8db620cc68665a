// Why the rule puts lists of shortages in one order, which begins with their worst.
part of fairness

pub proof fn the_worst_comes_first(shortages: [Fraction]) {
  require shortages.size > 0
  claim shortages.has(worst_first(shortages)[0])
  claim every shortage in shortages { at_most(shortage, worst_first(shortages)[0]) }

  permutation_has_same_items(worst_first(shortages), shortages)
}

// Comparing two amounts gives the same answer however each is written.
proof fn order_is_kept(a: Fraction, b: Fraction, c: Fraction) {
  claim if is_same(a, b) and is_same(b, c) { is_same(a, c) }
  claim if not at_most(b, a) and at_most(b, c) { not at_most(c, a) }
  claim if at_most(a, b) and not at_most(c, b) { not at_most(c, a) }

  at_most_is_transitive(a, b, c)
  at_most_is_transitive(c, b, a)
  at_most_is_transitive(b, c, a)
  at_most_is_transitive(c, a, b)
}

pub proof fn doing_better_carries_over(a: [Fraction], b: [Fraction], c: [Fraction]) {
  require does_better(a, b) and is_as_fair(b, c)
  claim does_better(a, c)

  prove every at in 0..min(a.size, min(b.size, c.size)) {
    (if is_same(a[at], b[at]) and is_same(b[at], c[at]) { is_same(a[at], c[at]) })
      and (if not at_most(b[at], a[at]) and at_most(b[at], c[at]) { not at_most(c[at], a[at]) })
      and (if at_most(a[at], b[at]) and not at_most(c[at], b[at]) { not at_most(c[at], a[at]) })
  } by {
    order_is_kept(a[at], b[at], c[at])
  }
}
