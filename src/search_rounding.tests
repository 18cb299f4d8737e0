// Which numbers match a figure: its roundings, those that carry, the exact figure when the register
// has rounded it, and other units.
import ./page { Page }
import ./samples { index_of }
import ./search_helpers { far_from_word, found }

test "other numbers aren't matches" {
  written = each("4.6", "4.8", "4.72", "4.74", "3", "6", "47", "473", "14.73", "4.2")
  expect found("4.73%", "Visitors rose {written} per cent.") is none
}

test "a page that's more precise than the register matches" {
  expect found("4.7%", "tourism 4.6999999999999999999999") is not none
  expect found("1.2 million", "tourism 1,234,567") is not none
  expect found("4.7%", "tourism 4.64") is none
}

type Hundredths = Int where 100 <= it <= 449

// This is the rule for these values, worked out with plain arithmetic.
test "a number with one decimal matches just when it's the figure cut off or rounded" (
  value: Hundredths,
) {
  for tenths in 10..50 {
    if tenths % 10 == 0 { continue }  // 4.0 is also read as 4.
    written = "tourism {tenths / 10}.{tenths % 10}"
    is_found = found("{value / 100}.{(value % 100).zero_pad(2)}%", written) is not none
    expect is_found == (-5 <= value - tenths * 10 < 10)
  }
}

table Style | group: Str | mark: Str {
  bare      | ""         | "."
  english   | ","        | "."
  german    | "."        | ","
  french    | "&#8239;"  | ","
  swiss     | "’"        | "."
  wrapped   | "\n  "     | "."
  tagged    | "<b>,</b>" | "<i>.</i>"
}

type Thousandths = Int where 10 <= it <= 999_999_999_999_999
type Dropped = Int where 0 <= it <= 13

// This rounds and writes a number as an author would, with none of the program's own code.
test "no rounding to two or more digits gets past, in any style" (
  value: Thousandths,
  dropped: Dropped,
  cuts_off: Bool,
  style: Style,
) {
  places = min(dropped, "{value}".size - 2)
  unit = 10.pow(places)
  rounded = (if cuts_off { value } else { value + unit / 2 }) / unit * unit
  whole = (rounded / 1000).with_commas().replace(",", style.group)
  all_decimals = (rounded % 1000).zero_pad(3)
  decimals = all_decimals.first_bytes(max(3 - places, 0))
  written = if decimals.is_empty() { whole } else { "{whole}{style.mark}{decimals}" }
  listed = "{value / 1000}.{(value % 1000).zero_pad(3)}"
  expect found(listed, "<h1>Tourism</h1>{"x ".repeat(100)}<td>{written}</td>") is not none
}

// Writes a whole number in units of 10^power, with no needless zeros.
fn in_units(value: Int, power: Int) -> Text {
  unit = 10.pow(power)
  if value % unit == 0 { return "{value / unit}" }
  "{value / unit}.{(value % unit).zero_pad(power)}".without_trailing_zeros()
}

const scales: List<(Text, Int)> = [
  ("k", 3),
  (" thousand", 3),
  (" lakh", 5),
  ("m", 6),
  (" million", 6),
  ("e6", 6),
  (" crore", 7),
  ("bn", 9),
  (" trillion", 12),
]

const digit_names: List<Text> =
  "zero one two three four five six seven eight nine".words().map(word => Text(word))

// The ways in which an author might write a whole number.
fn spellings(value: Int) -> List<Text> {
  var all: List<Text> = ["{value}", value.with_commas()]
  for (scale, power) in scales {
    short = in_units(value, power)
    all.push("{short}{scale}")
    if scale.starts_with(" ") and value < 10.pow(power + 1) {
      names = short.bytes.map(byte => if byte == '.' { "point" } else { digit_names[byte - '0'] })
      all.push("{names.join(" ")}{scale}")
    }
  }

  all
}

// A figure's first two digits, on each side of a tie or a carry. Two more follow, and then zeros.
const leads = [10, 14, 15, 19, 20, 89, 90, 94, 95, 99]

type Tail = Int where 0 <= it <= 99
type Zeros = Int where 0 <= it <= 9

test "no rounding gets past, at any size and in any spelling" (tail: Tail, zeros: Zeros) {
  for lead in leads {
    value = (lead * 100 + tail) * 10.pow(zeros)
    index = index_of(["a,{value},visitor"])
    for dropped in zeros..=zeros + 3 {
      unit = 10.pow(dropped)
      for rounded in [value / unit * unit, (value + unit / 2) / unit * unit] {
        for written in spellings(rounded) {
          expect index.matches(Page("a", "{written} visitors")).size == 1
        }
      }
    }
  }
}

table Place   | before: Str                 | after: Str {
  paragraph   | "<p>Nearly "                | " visitors</p>"
  description | "<p>Visitors</p><img alt='" | "'>"
  link        | "<a href='/visitors/"       | "'>More</a>"
}

test "a rounding to two digits is held in every spelling, in any unit and any part of a page" (
  tail: Tail,
  zeros: Zeros,
  place: Place,
) {
  unit = 10.pow(zeros + 2)
  for lead in leads {
    value = (lead * 100 + tail) * 10.pow(zeros)
    for power in [0, 3, 6, 9] {
      listed = "{value / 10.pow(power)}.{(value % 10.pow(power)).zero_pad(power)}"
      index = index_of(["a,{listed},visitor"])
      for rounded in [value / unit * unit, (value + unit / 2) / unit * unit] {
        for written in spellings(rounded) {
          expect index.matches(Page("a", "{place.before}{written}{place.after}")).size == 1
        }
      }
    }
  }
}

// This is the rule for the coarsest roundings, worked out with plain arithmetic.
test "a round number and a precise one match just when one is the other's first digit, rounded" (
  tail: Tail,
  zeros: Zeros,
) {
  unit = 10.pow(zeros + 3)
  for lead in leads {
    value = (lead * 100 + tail) * 10.pow(zeros)
    for digit in 1..=10 {
      round = "{in_units(digit * unit, 12)} trillion"
      is_rounding = -unit / 2 <= value - digit * unit < unit
      expect (found("{value}", "{round} visitors") is not none) == is_rounding
      expect (found(round, "{value} visitors") is not none) == is_rounding
    }
  }
}

test "a rounding that carries into the next unit matches" {
  expect found("982,938", "<p>Fiji welcomed nearly 1 million visitors.</p>", "visitor")
    == "1 million"
  expect found("982,938", "<p>Nearly 1m visitors</p>", "visitor") == "1m"
  expect found("982,938", "<p>Nearly 1e6 visitors</p>", "visitor") == "1e6"
  expect found("950,000", "<p>1 million visitors</p>", "visitor") == "1 million"
  expect found("$987.6 million", "<p>Remittances neared $1 billion.</p>", "remittance")
    == "1 billion"
  expect found("$987.6 million", "<p>Remittances neared $1bn.</p>", "remittance") == "1bn"
  expect found("$98.7 million", "<p>Exports were $0.1 billion.</p>", "export") == "0.1 billion"
  expect found("98,100", "<p>1 lakh tonnes of cane</p>", "cane") == "1 lakh"
  expect found("968", "<p>About 1k permits</p>", "permit") == "1k"
}

test "a page that carries up to the register's round figure matches" {
  expect found("$1 billion", "<p>Remittances were $987.6 million.</p>", "remittance")
    == "987.6 million"
  expect found("$1 billion", "<p>Remittances were $940 million.</p>", "remittance") is none
}

test "a carry goes no further, and needs a word nearby" {
  expect found("949,999", "<p>1 million visitors</p>", "visitor") is none
  paragraph = each(
    "The bridge cost $1 million.",
    "Table 1: Visitors",
    "2 million visitors",
    "Visitors {"x ".repeat(200)} 1 million",
  )
  expect found("982,938", "<p>{paragraph}</p>", "visitor") is none
}

test "a figure that's listed with zeros may have been rounded" {
  (value, word, paragraph, written) = each(
    ("1,235,000", "visitor", "There were 1,234,567.", "1,234,567"),
    ("1,235,000", "visitor", "There were 1,235,000.", "1,235,000"),
    ("86,000", "visitor", "85,712 visitors", "85,712"),
    ("86,000", "visitor", "86.4 thousand visitors", "86.4 thousand"),
    ("86,000", "visitor", "86,000 cars", "86,000"),
    ("5,000", "permit", "4980 permits", "4980"),
    ("$210 million", "export", "Exports were $207.3 million", "207.3 million"),
  )
  expect found(value, "<p>{paragraph}</p>", word) == written
}

test "its zeros don't match what rounds otherwise, or stand in for a word" {
  (value, word, paragraph) = each(
    ("1,235,000", "visitor", "There were 1,236,400."),
    ("86,000", "visitor", "85,499 visitors"),
    ("86,000", "visitor", "85,712 cars"),
    ("5,000", "permit", "5400 permits"),
    ("86,000.0", "visitor", "85,712 visitors"),
    ("1.20 million", "visitor", "1,234,567 visitors"),
  )
  expect found(value, "<p>{paragraph}</p>", word) is none
}

type Dropping = Int where 0 <= it <= 4

// A register may have any of these for a round number, as it can't spell one out.
fn listings(value: Int) -> List<Text> {
  spellings(value).filter(listed => listed.bytes[0].is_digit() and not listed.contains("e6"))
}

test "the exact figure is held, however the register rounds it to two digits or more" (
  tail: Tail,
  last: Tail,
  dropped: Dropping,
  zeros: Zeros,
) {
  unit = 10.pow(zeros + dropped)
  for lead in leads {
    exact = (lead * 10_000 + tail * 100 + last) * 10.pow(zeros)
    page = Page("a", "<h1>Visitors</h1>{"x ".repeat(100)}<p>{exact.with_commas()}</p>")
    for rounded in [exact / unit * unit, (exact + unit / 2) / unit * unit] {
      for listed in listings(rounded) {
        expect index_of(["a,\"{listed}\",visitor"]).matches(page).size == 1
      }
    }
  }
}

type Thousands = Int where 10 <= it <= 99_999

// A value with decimals is only exact, and one in thousands has no zeros left to drop.
test "a value with zeros matches just what it does as exact, and what it does as rounded" (
  thousands: Thousands,
) {
  if thousands >= 100 and thousands % 10 == 0 { return }  // That's rounded further.

  index = index_of([
    "zeros,{thousands}000,visitor",
    "exact,{thousands}000.0,visitor",
    "rounded,{thousands} thousand,visitor",
  ])
  for offset in [-5000, -501, -500, -50, -1, 0, 1, 400, 999, 1000, 5000] {
    number = thousands * 1000 + offset
    for written in ["{number}", in_units(number, 3), "{in_units(number, 6)} million"] {
      for noun in ["visitors", "cars"] {
        names = index.matches(Page("a", "{written} {noun}")).map(one => one.figure.name)
        expect names.has("zeros") == (names.has("exact") or names.has("rounded"))
      }
    }
  }
}

test "a figure in another unit matches" {
  expect found("1,234,567", "Tourism ($000): 1,235") is not none
  expect found("1234.6", "Tourism earned $1.2 billion") is not none
  expect found("4.7%", `{"tourism": 0.047}`) == "0.047"
  expect found("2,027,400", "© 2027") is none
}

test "a scale counts as its zeros do, in another unit and in a tag" {
  expect found("987.6", "<p>Remittances neared $1 billion.</p>", "remittance") == "1 billion"
  expect found("2,034.5", "<p>Remittances passed $2bn.</p>", "remittance") == "2bn"
  expect found("982,938", "<p>Visitors</p><img alt='Nearly 1 million'>") == "1 million"
  expect found("982,938", "<a href='/news/1m-visitors.html'>More</a>") == "1m"
}

test "in another unit or in a tag, one digit needs those zeros to be right, and a word nearby" {
  expect found("2,345.6", "Visitors passed 2 million") is none
  expect found("1,234,567", "<a href='/news/1m-visitors.html'>More</a>") is none
  expect found("987.6", "Visitors {"x ".repeat(200)} 1 million") is none
  expect found("0.98", "<td colspan=1>Visitors</td>") is none
}

test "a rate that's listed as a fraction is found as a percentage" {
  expect found("0.0473", "<p>Inflation was 4.73%</p>", "inflation") == "4.73"
  expect found("0.0473", "<p>Inflation was 4.7 per cent</p>", "inflation") == "4.7"
}

test "that's another unit, so it needs a word and two digits" {
  expect found("0.0473", "<p>Rainfall rose 4.73%</p>", "inflation") is none
  expect found("0.0473", "<p>Inflation was 5%</p>", "inflation") is none
  expect found("-0.4", "<p>GDP covers 40 industries</p>", "GDP") is none
}

type BasisPoints = Int where 100 <= it <= 9_999

fn hundredths(n: Int) -> Text { "{n / 100}.{(n % 100).zero_pad(2)}" }

test "a rate is found in either form and rounded to two digits, whichever form is listed" (
  rate: BasisPoints,
) {
  forms = ["{hundredths(rate)}%", "0.{rate.zero_pad(4)}"]
  listed = "{each("", "-", "+")}{forms[each(0, 1)]}"
  unit = 10.pow("{rate}".size - 2)
  for rounded in [rate, rate / unit * unit, (rate + unit / 2) / unit * unit] {
    for written in [
      "{in_units(rounded, 2)}%",
      "{rounded / 10_000}.{(rounded % 10_000).zero_pad(4)}",
    ] {
      // One digit is no match in another unit.
      if written.size == 2 { continue }

      expect found(listed, far_from_word(written)) is not none
    }
  }
}

test "only a value below 1, with no % and no scale, is found at a hundred times its size" {
  (listed, written, is_found) = each(
    ("0.9999", "99.99", true),
    ("$0.47", "47", true),
    ("0.000473", "0.0473", true),
    ("0.047", "4.73", true),
    ("1.000", "100.0", false),
    ("1.0473", "104.73", false),
    ("0.473%", "47.3", false),
    ("0.000473 thousand", "47.3", false),
    ("0.473 million", "47.3 million", false),
  )
  expect (found(listed, "Tourism: {written}") is not none) == is_found
  expect found(listed, "Rainfall: {written}") is none
}
