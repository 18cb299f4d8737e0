fn roundings(digits: Digits, exponent: Int) -> Text {
  all = Number { digits, exponent }.roundings()
  all.map(rounding => "{rounding.number.digits}e{rounding.number.exponent}").join(" ")
}

test "a number may be cut off or rounded to the nearest, at every place" {
  expect roundings(473, -2) == "473e-2 47e-1 4e0 5e0"
  expect roundings(1278, 3) == "1278e3 127e4 128e4 12e5 13e5 1e6"
}

test "a tie goes both ways, and a nine carries" {
  expect roundings(45, -1) == "45e-1 4e0 5e0"
  expect roundings(997, -2) == "997e-2 99e-1 100e-1 9e0 10e0 1e1"
}

test "a first digit that rounds up to ten is also one of the next unit" {
  expect roundings(95, 4) == "95e4 9e5 10e5 1e6"
  expect roundings(949, 3) == "949e3 94e4 95e4 9e5"
  expect roundings(9, 5) == "9e5"
}

test "only a fraction loses its first digit" {
  expect roundings(6, -1) == "6e-1 0e0 1e0"
  expect roundings(6, 0) == "6e0"
  expect roundings(0, -1) == "0e-1 0e0"
}

test "a very long number keeps its size and its first eighteen digits" {
  var number = Number {}
  for _ in 0..20 { number.push_whole(9) }
  number.push_decimal(9)
  expect number == Number { digits: 999_999_999_999_999_999, exponent: 2 }
  expect roundings(number.digits, 2).ends_with("9e19 10e19 1e20")
}

test "the powers of ten are right" {
  places = each(0..=18)
  expect power_of_ten(places) == 10.pow(places)
}
