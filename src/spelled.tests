fn readings(text: Str) -> Text {
  readings_in(text).map(reading => "{reading.number.digits}e{reading.number.exponent}").join(" ")
}

fn can_be(text: Str, expected: Str) -> Bool { readings(text).split(' ').has(expected) }

test "whole numbers" {
  expect readings("twenty-three boats") == "20e0 23e0 3e0"
  expect readings("one two") == "1e0 2e0"
  expect readings("a million") == "1000000e0"
  expect can_be("twelve hundred", "1200e0")
  expect can_be("one million two hundred thirty-four thousand and sixty-seven", "1234067e0")
  expect can_be("between two hundred and three hundred", "300e0")
}

const small = """
  zero one two three four five six seven eight nine ten eleven twelve thirteen fourteen fifteen
  sixteen seventeen eighteen nineteen
  """

const tens = "twenty thirty forty fifty sixty seventy eighty ninety"

fn nth(names: Str, n: Int) -> Str { names.words().get(n) else panic("there are that many names") }

fn in_words(n: Int, joiner: Str) -> Text {
  for (name, power) in [
    ("trillion", 12),
    ("billion", 9),
    ("million", 6),
    ("thousand", 3),
    ("hundred", 2),
  ] {
    unit = 10.pow(power)
    if n < unit { continue }

    head = "{in_words(n / unit, joiner)} {name}"
    return if n % unit == 0 { head } else { "{head}{joiner}{in_words(n % unit, joiner)}" }
  }

  if n < 20 { return nth(small, n) }
  if n % 10 == 0 { return nth(tens, n / 10 - 2) }
  "{nth(tens, n / 10 - 2)}-{nth(small, n % 10)}"
}

test "every number below a thousand is read from its words" {
  for n in 0..1000 { expect can_be(in_words(n, " and "), "{n}e0") }
}

type Group = Int where 0 <= it <= 999

test "so is a large number" (groups: [Group; 5], says_and: Bool) {
  var n = 0
  for group in groups { n = n * 1000 + group }
  expect can_be(in_words(n, if says_and { " and " } else { " " }), "{n}e0")
}

test "decimals" {
  expect readings("four point seven three per cent") == "473e-2"
  expect readings("nought point six") == "6e-1"
  expect readings("one point two million") == "12e5 12e-1"
  expect readings("a four point plan") == "4e0"
}

test "halves" {
  expect can_be("one and a half billion", "15e8")
  expect can_be("four and a half per cent", "45e-1")
  expect can_be("half a million", "5e5")
  expect readings("the first half") == ""
}

test "other words aren't numbers" { expect readings("a tenant, someone, a café é often") == "" }

table Piece | text: Str {
  article   | "a "
  zero      | "zero "
  nine      | "nine "
  ninety    | "ninety-"
  hundred   | "hundred "
  thousand  | "thousand "
  trillion  | "trillion "
  point     | "point "
  joiner    | "and "
  accent    | "é"
}

test "whatever words surround a number that stands apart, it's read" (
  before: List<Piece>,
  after: List<Piece>,
) {
  (left, right) = (before.map(piece => piece.text), after.map(piece => piece.text))
  expect can_be("{left.join("")}: four point seven, {right.join("")}", "47e-1")
}
