// All that float_model.tests and exact_model.tests share. Each has its own `Land`, `Parcel` and
// `Outcome`, and works them out in its own way, so that one slip can't change both.

// A site in plain numbers. The keeper is a share's number.
pub data Site { points: List<(Int, Int)>, keeper: Int? }

// The shares' numbers in order across the field, and the positions of the lines around them.
pub data Layout { normal: (Int, Int), order: List<Int>, lines: List<Int> }

// Of two equally fair layouts in one direction, the one with the smaller of these wins.
fn Layout.precedence(self) -> List<(Int, Int)> {
  List.filled_by(@order.size, at => (@order[at], @lines[at + 1]))
}

// Whether it wins a tie with a layout that was found earlier, perhaps in an earlier direction.
pub fn Layout.wins_tie(self, earlier: Layout) -> Bool {
  @normal == earlier.normal and @precedence() < earlier.precedence()
}

// Every order of the items.
pub fn orders(items: [Int]) -> List<List<Int>> {
  if items.is_empty() { return [[]] }
  var found = List<List<Int>>()
  for at, item in items {
    var rest = copy items
    _ = rest.remove(at)
    for order in orders(rest) { found.push(order + [item]) }
  }

  found
}
