fn readings(text: Str) -> Text {
  var all = List<Reading>(), from: Size = 0
  while next_start(text, from) is some(start) {
    all.append(readings_at(text, start))
    from = start + 1
  }

  all.map(reading => "{reading.number.digits}e{reading.number.exponent}").join(" ")
}

fn can_be(text: Str, expected: Str) -> Bool { readings(text).split(' ').has(expected) }

test "a decimal point joins its two sides" {
  expect readings("up 4.70%.") == "470e-2"
  expect readings("in 2026. then") == "2026e0"
  expect readings("by .47") == "47e-2 47e0"
}

test "a comma may group digits, start the decimals or part two numbers" {
  expect readings("1,234") == "1e0 1234e-3 1234e0 234e0"
  expect readings("4,7") == "4e0 47e-1 7e0"
  expect readings("2026,4.7,12") == "2026e0 47e-1 12e0"
}

test "every usual way to group digits is read" {
  text = each(
    "1234567.8",
    "1,234,567.8",
    "1, 234, 567.8",
    "1.234.567,8",
    "1 234 567,8",
    "1 234 567.8",
    "1'234'567.8",
    "1_234_567.8",
    "12,34,567.8",
    "in 2026 1 234 567.8 99",
    "7,1,234,567.8,100",
  )
  expect can_be(text, "12345678e-1")
}

test "digits that aren't grouped in a usual way aren't joined" {
  expect readings("12 34") == "12e0 34e0"
  expect readings("1 2345") == "1e0 2345e0"
  expect readings("2026 100") == "2026e0 100e0"
}

test "a scale or an exponent multiplies the number" {
  text = each("$1.2 million", "1.2m", "a 1.2-million rise", "1,2 mn", "1.2e6", "1.2e+06", "12 lakh")
  expect can_be(text, "12e5")
  expect can_be("4.7e-2", "47e-3")
  expect readings("1.2 months") == "12e-1"
  expect readings("3e") == "3e0"
}

test "each scale has its own power of ten" {
  (words, power) = each(
    ("thousand k udolu", 3),
    ("lakh lakhs", 5),
    ("million m mn mil milioni", 6),
    ("crore crores", 7),
    ("billion b bn bilioni", 9),
    ("trillion tn", 12),
  )
  for word in words.words() { expect readings("7 {word}") == "7e{power} 7e0" }
}

table Piece | text: Str {
  zero      | "0"
  one       | "1"
  group     | "234"
  long      | "99999999999999999999"
  dot       | "."
  comma     | ","
  space     | " "
  exponent  | "e"
  minus     | "-"
  scale     | "m"
  accent    | "é"
}

test "whatever surrounds a number that stands apart, it's read" (
  before: List<Piece>,
  after: List<Piece>,
) {
  (left, right) = (before.map(piece => piece.text), after.map(piece => piece.text))
  expect can_be("{left.join("")} 56,789.1 {right.join("")}", "567891e-1")
}
