import ./fixtures { direction_of, division_of, field_of, triangle }

test "a number is always written exactly" {
  expect exact_figure(Fraction.of(0)) == "0"
  expect exact_figure(Fraction.of(200, 2)) == "100"
  expect exact_figure(Fraction.of(-5, 2)) == "-2.5"
  expect exact_figure(Fraction.of(1, 20)) == "0.05"
  expect exact_figure(Fraction.of(4, 6)) == "2/3 ≈ 0.67"
  expect exact_figure(Fraction.of(-1, 8)) == "-1/8 ≈ -0.13"
  expect exact_figure(Fraction.of(1, 1000)) == "1/1000 ≈ 0.00"
}

test "a number just below zero rounds to plain zero" {
  expect exact_figure(Fraction.of(-1, 1000)) == "-1/1000 ≈ 0.00"
}

test "a rounded number is the nearest hundredth, with a minus only if that's below zero" (
  top: i16,
  bottom: u16,
) {
  rounded = exact_figure(Fraction.of(top, Int(bottom) + 1)).cut_text(" ≈ ").1 else return
  hundredths = rounded.replace(".", "").to_int() else panic("`{rounded}` isn't a decimal")
  expect hundredths == Int(top).mul_div(100, Int(bottom) + 1, :half_up)
  expect rounded.starts_with("-") == (hundredths < 0)
}

test "a number reads back as the same value" (top: u32, bottom: u8) {
  value = Fraction.of(top, Int(bottom) + 1)
  expect Fraction.parse(exact_figure(value).cut(' ').0) is some(back) and back.equals(value)
}

test "a plain decimal has two places, and no minus if it rounds to zero" {
  for (top, bottom, expected) in [
    (0, 1, "0.00"),
    (7200, 1, "7200.00"),
    (-5, 2, "-2.50"),
    (-1, 200, "-0.01"),
    (-1, 201, "0.00"),
    (1999, 200, "10.00"),
  ] {
    expect figure_in(:decimal, Fraction.of(top, bottom)) == expected
  }
}

test "each kind of direction has its formula and its sides" {
  for (x, y, formula, back, front) in [
    (0, 1, "x", "west", "east"),
    (1, 0, "y", "south", "north"),
    (1, 1, "x - y", "north-west", "south-east"),
    (-3, 2, "2x + 3y", "south-west", "north-east"),
  ] {
    expect position_formula(direction_of(x, y)) == formula
    expect sides(direction_of(x, y)) == (back, front)
  }
}

test "a division with a slanting fence is described in full" {
  field = field_of(triangle, [0, 1])
  expect describe(division_of(field, direction_of(1, 1), [-3, 1, 6]), field.area, [], :exact) == """
    Field area: 9

    Grower  Share  Agreed area  Area         Surplus or shortage  Road frontage
    Ann     1/2    4.5          29/6 ≈ 4.83  surplus 1/3 ≈ 0.33   ≈ 3.98
    Bo      1/2    4.5          25/6 ≈ 4.17  shortage 1/3 ≈ 0.33  ≈ 8.73

    Fence 1, on the line x - y = 1
      between Ann to the north-west and Bo to the south-east
      from (1, 0) to (8/3 ≈ 2.67, 5/3 ≈ 1.67)

    Worst shortage: 1/3 ≈ 0.33

    """
}
