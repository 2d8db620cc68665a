type Denominator = Int where 1 <= it <= 1000

fn shown(text: Str) -> Text? { Fraction.parse(text).map(value => "{value}") }

test "a half, a third and a sixth make one" {
  expect total([Fraction.of(1, 2), Fraction.of(1, 3), Fraction.of(1, 6)]).equals(Fraction.of(1))
}

test "fractions are written in lowest terms" {
  expect "{Fraction.of(6, 4)} {Fraction.of(-6, 3)} {Fraction.of(0, 7)}" == "3/2 -2 0"
}

test "whole numbers, fractions and decimals are read exactly" {
  expect shown("12") == "12"
  expect shown("2/6") == "1/3"
  expect shown("1.05") == "21/20"
  expect shown("1/100000000000000000000000") == "1/100000000000000000000000"
}

test "text that isn't a whole number, a fraction or a decimal is refused" {
  expect shown(each("", "1/0", "/2", "1/", "1/2/3", "-1", "+1", "1.", ".5", "1.5/2", "1e3")) is none
}

test "what's written reads back the same" (top: u32, bottom: Denominator) {
  value = Fraction.of(top, bottom)
  expect Fraction.parse("{value}") is some(back) and back.equals(value)
}

test "floor rounds down, even below zero" (top: i32, bottom: Denominator) {
  expect Fraction.of(top, bottom).floor().to_int() == Int(top).floor_div(bottom)
}
