// Picks the winner among the divisions that are tried.
import ./division { Division, Rejection, is_valid }
import ./fraction { at_most, at_most_is_transitive }

pub type Contest {
  pub readonly winner: Division? = none,
  pub readonly valid_count: Size = 0,
  rejections: Map<Rejection, Int> = Map(),
  pub readonly tried: ProofOnly<List<Division>> = proof_only([]),
}
  // The winner is a valid division that was tried.
  claim if @winner is some(best) { is_valid(best) and @tried.has(best) }

  // If any valid division was tried there's a winner, and its worst shortage is no larger.
  claim every division in @tried {
    if is_valid(division) {
      @winner is some(best) and at_most(best.worst(), division.worst())
    }
  }

  // On a tie the first one tried wins: every valid division before the winner is strictly worse.
  claim if @winner is some(best) {
    @tried.find(best) is some(place) and every earlier in @tried[..place] {
      if is_valid(earlier) { not at_most(earlier.worst(), best.worst()) }
    }
  }

  claim @valid_count == @tried.count(division => is_valid(division))

pub fn Contest.new() -> Contest { Contest {} }

pub fn Contest.enter(edit self, take division: Division) {
  claim @tried == old @tried + [old division]

  @tried = proof_only(@tried + [division])
  if division.rejection() is some(reason) {
    @rejections.increment(reason)
    return
  }

  @valid_count += 1
  if @winner is some(best) {
    (shortage, record) = (division.worst_shortage(), best.worst_shortage())
    if not shortage.is_below(record) { return }

    prove every earlier in old @tried {
      if is_valid(earlier) { not at_most(earlier.worst(), shortage) }
    } by {
      // It beats the old winner, and so it beats everything that the old winner did.
      at_most_is_transitive(record, earlier.worst(), shortage)
    }
  }

  @winner = division
}

pub fn Contest.rejected_count(self, reason: Rejection) -> Int { @rejections.get(reason) else 0 }
