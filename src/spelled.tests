fn readings(text: Str) -> Text {
  readings_in(text).map(reading => "{reading.number.digits}e{reading.number.exponent}").join(" ")
}

fn can_be(text: Str, expected: Str) -> Bool { readings(text).split(' ').has(expected) }

test "whole numbers" {
  expect readings("twenty-three boats") == "20e0 23e0 3e0"
  expect readings("one two") == "1e0 2e0"
  expect readings("a million") == "1000000e0"
  expect can_be("twelve hundred", "1200e0")
  expect can_be("one thousand million and a half", "10005e5")
  expect can_be("one thousand two hundred million", "1200000000e0")
  expect can_be("one million two hundred thirty-four thousand and sixty-seven", "1234067e0")
  expect can_be("between two hundred and three hundred", "300e0")
}

const small = """
  zero one two three four five six seven eight nine ten eleven twelve thirteen fourteen fifteen
  sixteen seventeen eighteen nineteen
  """

const tens = "twenty thirty forty fifty sixty seventy eighty ninety"

fn nth(names: Str, n: Int) -> Str { names.words().get(n) else panic("there are that many names") }

// `joiner` follows "hundred", and `after_scale` follows each larger scale.
fn in_words(n: Int, joiner: Str, after_scale: Str) -> Text {
  for (name, power) in [
    ("trillion", 12),
    ("billion", 9),
    ("million", 6),
    ("thousand", 3),
    ("hundred", 2),
  ] {
    unit = 10.pow(power)
    if n < unit { continue }

    head = "{in_words(n / unit, joiner, after_scale)} {name}"
    if n % unit == 0 { return head }
    gap = if power == 2 { joiner } else { after_scale }
    return "{head}{gap}{in_words(n % unit, joiner, after_scale)}"
  }

  if n < 20 { return nth(small, n) }
  if n % 10 == 0 { return nth(tens, n / 10 - 2) }
  "{nth(tens, n / 10 - 2)}-{nth(small, n % 10)}"
}

test "every number below a thousand is read from its words" {
  for n in 0..1000 { expect can_be(in_words(n, " and ", " "), "{n}e0") }
}

type Group = Int where 0 <= it <= 999

test "so is a large number" (groups: [Group; 5], says_and: Bool) {
  var n = 0
  for group in groups { n = n * 1000 + group }
  after_scale = each(" ", " and ", ", ", ", and ")
  expect can_be(in_words(n, if says_and { " and " } else { " " }, after_scale), "{n}e0")
}

test "a large number is read with any of its groups in digits" (
  groups: [Group; 5],
  is_in_digits: [Bool; 5],
) {
  var n = 0, parts = List<Text>()
  for at, scale in [" trillion", " billion", " million", " thousand", ""] {
    group = groups[at]
    n = n * 1000 + group
    if group == 0 { continue }

    parts.push("{if is_in_digits[at] { "{group}" } else { in_words(group, " and ", " ") }}{scale}")
  }

  // One group in digits is an ordinary numeral.
  if parts.size < 2 { return }

  expect can_be("up {parts.join(each(" ", " and ", ", ", ", and ", "-"))} now", "{n}e0")
}

test "so is one with short scales, Indian ones or a comma for its thousands" {
  text = each(
    "1m 234k 567",
    "12 lakh 34 thousand 567",
    "1 million 234,567",
    "a million 234 thousand 567",
  )
  expect can_be(text, "1234567e0")
}

test "digits that aren't a smaller part aren't added" {
  text = each("1 million", "1 million 2027", "1.2 million 300", "1 million: 234")
  expect readings_in(text).is_empty()
}

fn has_value(text: Str, value: Number) -> Bool {
  readings_in(text).any(reading => {
    exponent = min(reading.number.exponent, value.exponent)
    reading.number.digits * 10.pow(reading.number.exponent - exponent)
      == value.digits * 10.pow(value.exponent - exponent)
  })
}

type Hundredths = Int where 0 <= it <= 99

// The ways to say the two digits after a point.
fn decimals_in_words(n: Hundredths) -> List<Text> {
  var all = ["zero", "nought", "oh"].map(zero => {
    [n / 10, n % 10].map(digit => Text(if digit == 0 { zero } else { nth(small, digit) })).join(" ")
  })

  if n >= 10 { all.push(in_words(n, " ", " ")) }
  all
}

test "a number is read at its value, however its fraction is said" (whole: Group, n: Hundredths) {
  name = in_words(whole, " and ", " ")
  var said: List<(Text, Number)> = [
    ("{name} and a half", Number { digits: whole * 10 + 5, exponent: -1 }),
    ("{name} and a half million", Number { digits: whole * 10 + 5, exponent: 5 }),
    (
      "{in_words(whole + 1, " ", " ")} million and a half",
      Number { digits: whole * 10 + 15, exponent: 5 },
    ),
  ]

  for decimals in decimals_in_words(n) {
    said.push(("{name} point {decimals}", Number { digits: whole * 100 + n, exponent: -2 }))
    said.push(("{name} point {decimals} million", Number { digits: whole * 100 + n, exponent: 4 }))
    said.push(("point {decimals}", Number { digits: n, exponent: -2 }))
  }

  for (text, value) in said {
    expect has_value("up {text} now", value)
    expect has_value("up {text.replace(" ", "-")} now", value)
  }
}

test "a number is read after words that could begin another" (n: Group) {
  before = each("at one point", "at that point", "at one point,", "one thousand,", "ten and")
  expect can_be("{before} {in_words(n, " and ", " ")} came", "{n}e0")
}

test "decimals" {
  expect readings("four point seven three per cent") == "473e-2"
  expect readings("nought point six") == "6e-1"
  expect readings("one point two million") == "12e5 12e-1"
  expect readings("a four point plan") == "4e0"
}

test "halves" {
  expect can_be("one and a half billion", "15e8")
  expect can_be("four and a half per cent", "45e-1")
  expect can_be("half a million", "5e5")
  expect readings("the first half") == ""
}

test "quarters are read before each scale, with or without \"of a\" and hyphens" {
  (quarters, hundredths) = each(
    ("a quarter", 25),
    ("one quarter", 25),
    ("the quarter", 25),
    ("three quarters", 75),
    ("three quarter", 75),
  )
  (scale, power) = each(("thousand", 3), ("lakh", 5), ("million", 6), ("billion", 9))
  spaced = "up {quarters}{each(" ", " of a ")}{scale} now"
  text = each(spaced, spaced.replace(" ", "-"))
  expect has_value(text, Number { digits: hundredths, exponent: power - 2 })
  expect not has_value(text, Number { digits: 100 - hundredths, exponent: power - 2 })
}

test "before a scale, a half is read wherever a quarter is" {
  before = each("a ", "one ", "the ", "", "two and a ", "two and one ")
  spaced = "up {before}PART{each(" ", " of a ")}{each("thousand", "lakh", "million", "bn")} now"
  text = each(spaced, spaced.replace(" ", "-"))
  quarters = readings_in(text.replace("PART", "quarter")).filter(it => it.number.digits % 100 == 25)
  expect not quarters.is_empty()
  for quarter in quarters {
    half = Number { ..quarter.number, digits: quarter.number.digits + 25 }
    expect has_value(text.replace("PART", "half"), half)
  }
}

test "with no scale, a half isn't a number" {
  text = each("a half", "one half", "half of a year", "in that half, millions came")
  expect readings(text) == readings(text.replace("half", "month"))
}

test "quarters are added to any whole number" (whole: Group) {
  name = in_words(whole + 1, " and ", " ")
  for (quarters, hundredths) in [("a quarter", 25), ("one quarter", 25), ("three quarters", 75)] {
    number = Number { digits: (whole + 1) * 100 + hundredths, exponent: -2 }
    for (text, power) in [
      ("{name} and {quarters}", 0),
      ("{name} and {quarters} million", 6),
      ("{name} and {quarters} of a million", 6),
      ("{name} million and {quarters}", 6),
    ] {
      expect has_value("up {text} now", number.scaled(power))
      expect has_value("up {text.replace(" ", "-")} now", number.scaled(power))
    }
  }
}

test "the words of a quarter are still read as the numbers that they are" {
  expect can_be("three quarters of a million", each("3e0", "1000000e0"))
  expect can_be("twenty and three quarters", each("20e0", "23e0", "3e0"))
}

test "elsewhere a quarter isn't a number" {
  text = each(
    "a quarter",
    "for three quarters",
    "a quarter of a year",
    "in the third quarter a million came",
    "that quarter, millions came",
    "between quarter one and quarter two",
    "two quarters of a million",
  )
  expect readings(text) == readings(text.replace("quarter", "month"))
}

test "the largest number in words has room for a fraction" {
  groups = ["trillion", "billion", ""].map(scale => "ninety-nine hundred ninety-nine {scale}")
  expect can_be("{groups.join(" ")}and three quarters", "100089990000099997e-1")
}

test "other words aren't numbers" { expect readings("a tenant, someone, a café é often") == "" }

table Piece | text: Str {
  article   | "a "
  zero      | "zero "
  nine      | "nine "
  ninety    | "ninety-"
  hundred   | "hundred "
  thousand  | "thousand "
  billion   | "billion, "
  trillion  | "trillion "
  half      | "and a half "
  quarter   | "quarter "
  quarters  | "and three quarters "
  of_a      | "of a "
  point     | "point "
  joiner    | "and "
  digits    | "999 "
  grouped   | "999,"
  accent    | "é"
}

test "whatever words surround a number that stands apart, it's read" (
  before: List<Piece>,
  after: List<Piece>,
) {
  (left, right) = (before.map(piece => piece.text), after.map(piece => piece.text))
  expect can_be("{left.join("")}: four point seven, {right.join("")}", "47e-1")
}
