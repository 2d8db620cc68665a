// Picks the winner among the divisions that are tried.
import ./division { Division, Rejection }

pub type Contest {
  pub readonly winner: Division? = none,
  pub readonly valid_count: Size = 0,
  rejections: Map<Rejection, Int> = Map(),
}

pub fn Contest.new() -> Contest { Contest {} }

// On a tie, the division that was entered first stays the winner.
pub fn Contest.enter(edit self, take division: Division) {
  if division.rejection() is some(reason) {
    @rejections.increment(reason)
    return
  }

  @valid_count += 1
  if @winner is some(best) and not division.worst_shortage().is_below(best.worst_shortage()) {
    return
  }

  @winner = division
}

pub fn Contest.rejected_count(self, reason: Rejection) -> Int { @rejections.get(reason) else 0 }
