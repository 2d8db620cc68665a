import ./fixtures { direction_of, field_of, triangle, whole }
import ./fraction { Fraction }

test "each share has its own plot for each pair of positions, however often it's asked for" {
  field = field_of(triangle, [0])
  var surveyor = Surveyor(
    Sweep(field, direction_of(0, 1)),
    Terms { field_area: field.area, least_frontage: Fraction.of(0) },
    [
      Share { grower: "Ann", part: Fraction.of(1, 3) },
      Share { grower: "Bo", part: Fraction.of(2, 3) },
    ],
  )

  for (share, shortages) in [(0, "-2 -5; 3 0"), (1, "1 -2; 6 3"), (0, "-2 -5; 3 0")] {
    rows = surveyor.choices(share, [whole(0), whole(2)], [whole(2), whole(4)])
    expect rows.map(row => row.map(plot => "{plot.shortage}").join(" ")).join("; ") == shortages
  }
}
