// Picks the winner among the divisions that are tried, and counts them. Each is either entered,
// with all of its fences placed, or given up before that.
import ./division { BrokenRule, Division, is_valid, the_worst_counts_first }
import ./fairness { does_better, doing_better_carries_over, is_as_fair, is_fairer }
import ./fraction { Fraction, at_most }
import ./precedence { Listing, comes_before, coming_before_carries_over }

// Why a division that was tried isn't valid. One that's given up has `no_land` or `no_room`.
pub type Rejection = no_land | in_pieces | no_access | no_room

table rejection_for(rule: BrokenRule) -> Rejection {
  :no_land   => :no_land
  :in_pieces => :in_pieces
  :no_access => :no_access
}

pub type Contest {
  pub readonly listing: Listing,
  pub readonly winner: Division? = none,
  pub readonly valid_count: Size = 0,
  record: List<Fraction> = [],  // The winner's shortages, from the worst down.
  rejections: Map<Rejection, Int> = Map(),
  pub readonly entered: ProofOnly<List<Division>> = proof_only([]),
}
  // The winner is a valid division that was entered.
  claim if @winner is some(best) { is_valid(best) and @entered.has(best) }
  claim @record == if @winner is some(best) { best.shortages() } else { [] }

  // If any valid division was entered there's a winner, and its worst shortage is no larger.
  claim every division in @entered {
    if is_valid(division) {
      @winner is some(best) and at_most(best.worst(), division.worst())
    }
  }

  // The winner does better at the first place where their shortages differ, if there is one.
  claim if @winner is some(best) {
    every division in @entered {
      if is_valid(division) { is_as_fair(best.shortages(), division.shortages()) }
    }
  }

  // A tie goes by the listing: every valid division that comes before the winner is strictly worse.
  claim if @winner is some(best) {
    every division in @entered {
      if is_valid(division) and comes_before(@listing, division, best) {
        does_better(best.shortages(), division.shortages())
      }
    }
  }

  claim @valid_count == @entered.count(division => is_valid(division))

spec fn holds_off(listing: Listing, best: Division, rival: Division) -> Bool {
  does_better(best.shortages(), rival.shortages())
    or (is_as_fair(best.shortages(), rival.shortages()) and not comes_before(listing, rival, best))
}

pub fn Contest.new(take listing: Listing) -> Contest { Contest { listing } }

pub fn Contest.enter(edit self, take division: Division) {
  claim @entered == old @entered + [old division] and @listing == old @listing

  @entered = proof_only(@entered + [division])
  if division.broken_rule() is some(rule) {
    @rejections.increment(rejection_for(rule))
    return
  }

  @valid_count += 1
  proof if @winner is some(best) { the_worst_counts_first(best, division) }

  // Most divisions lose on their worst shortage alone, and that's seen without sorting anything.
  if @record.first() is some(worst) and division.plots.any(plot => worst.is_below(plot.shortage)) {
    return
  }

  shortages = division.list_shortages()
  if @winner is some(best) and not is_fairer(shortages, @record) {
    if not @listing.puts_first(division, best) or is_fairer(@record, shortages) { return }
  }

  prove every earlier in old @entered {
    if is_valid(earlier) {
      holds_off(@listing, division, earlier) and at_most(division.worst(), earlier.worst())
    }
  } by {
    // It beats the old winner, and so it beats everything that the old winner did.
    if is_valid(earlier) and @winner is some(best) {
      doing_better_carries_over(shortages, @record, earlier.shortages())
      coming_before_carries_over(@listing, earlier, division, best)
    }

    the_worst_counts_first(division, earlier)
  }

  @record = shortages
  @winner = division
}

// Counts one division that was given up before all of its fences were placed.
pub fn Contest.give_up(edit self, reason: Rejection) {
  claim @entered == old @entered and @listing == old @listing

  @rejections.increment(reason)
}

pub fn Contest.rejected_count(self, reason: Rejection) -> Int { @rejections.get(reason) else 0 }

// This is the number that's printed. Unlike `entered`, it includes those that were given up.
pub fn Contest.tried_count(self) -> Int {
  @valid_count + Rejection.all.sum(reason => @rejected_count(reason))
}
