import random
import ./fixtures { direction_of, site_of, small, whole }

const ann: List<Share> = [Share { grower: "Ann", part: Fraction.of(1, 2) }]

fn upright(all: [Site], clearance: Fraction = Fraction.of(0)) -> Obstacles {
  Obstacles(Sites { all, clearance }, direction_of(0, 1))
}

// The positions from 0 to 12 that are left to a fence that has Ann behind it.
fn Obstacles.unbarred(self) -> List<Int> {
  List.filled_by(13, at => at).filter(position => not @is_barred(whole(position), ann))
}

test "a fence may not touch a site or pass between its points" {
  expect upright([]).unbarred().size == 13
  expect upright([site_of([(9, 1), (3, 4), (5, 0)]), site_of([(11, 7)])]).unbarred()
    == [0, 1, 2, 10, 12]
}

test "a fence may stand at exactly the clearance, but no nearer" {
  well = [site_of([(6, 0)])]
  expect upright(well, Fraction.of(4)).unbarred() == [0, 1, 2, 10, 11, 12]
  expect upright(well, Fraction.of(4_000_001, 1_000_000)).unbarred() == [0, 1, 11, 12]
}

test "the clearance is measured square to a slanting fence" {
  expect margin_for(Fraction.of(2), direction_of(3, 4)) == whole(10)
  expect margin_for(Fraction.of(7071, 10_000), direction_of(1, 1)) == whole(1)
  expect margin_for(Fraction.of(7072, 10_000), direction_of(1, 1)) == whole(2)
}

test "a kept site has to be on its keeper's side" {
  expect upright([site_of([(9, 0)], "Ann")]).unbarred() == [10, 11, 12]
  expect upright([site_of([(3, 0)], "Bo")]).unbarred() == [0, 1, 2]
}

test "the nearest unbarred positions are those that a walk would come to" (seed: u64) {
  var rng = random.new(seed), all = List<Site>()
  for _ in 0..rng.below(6) {
    keeper: Text? = match rng.below(6) {
      0 => "Ann"
      1 => "Bo"
      else => none
    }

    x = rng.below(30)
    all.push(site_of([(x, 0), (x + rng.below(5), 1)], keeper))
  }

  obstacles = upright(all, Fraction.of(rng.below(5), 2))
  open = List.filled_by(60, at => at - 10).filter(at => not obstacles.is_barred(whole(at), ann))
  for start in -5..45 {
    expect obstacles.nearest_below(whole(start), ann).map(found => small(found))
      == open.filter(position => position <= start).max()
    expect obstacles.nearest_above(whole(start), ann).map(found => small(found))
      == open.filter(position => position >= start).min()
  }
}
