// Decimal numbers that remember how precisely they were written, and the ways to round them.

// Digits after the eighteenth are dropped. No statistic is that precise, and the rest fit an Int.
const digits_limit = 1_000_000_000_000_000_000

type Digits = Int where 0 <= it <= digits_limit

// The value is digits × 10^exponent. So 4.70 is (470, -2), and 1.2 million is (12, 5).
pub data Number { digits: Digits = 0, exponent: Int = 0 }

pub data Rounding {
  number: Number,
  is_exact: Bool,  // It only dropped zeros, if anything.
}

// Appends a digit before the decimal point.
pub fn Number.push_whole(edit self, digit: Int) {
  require 0 <= digit <= 9

  if @digits < digits_limit / 10 { @digits = @digits * 10 + digit } else { @exponent += 1 }
}

// Appends a digit after the decimal point.
pub fn Number.push_decimal(edit self, digit: Int) {
  require 0 <= digit <= 9

  if @digits < digits_limit / 10 {
    @digits = @digits * 10 + digit
    @exponent -= 1
  }
}

// Multiplies by 10^power.
pub fn Number.scaled(self, power: Int) -> Number { Number { ..self, exponent: @exponent + power } }

// Turns 20 hundreds into 2 thousand. No scale stands for a zero after the point, as in 2.0.
pub fn Number.with_zero_as_scale(self) -> Number? {
  if @digits % 10 != 0 or @exponent < 0 { return none }
  Number { digits: @digits / 10, exponent: @exponent + 1 }
}

// Leading zeros don't count, but zero itself has one digit.
pub fn Number.significant_digits(self) -> Int {
  var count = 1, rest = Int(@digits)
  while rest >= 10 {
    rest /= 10
    count += 1
  }

  count
}

type Places = Int where 0 <= it <= 18

table power_of_ten(places: Places) -> Digits {
  0    => 1
  1    => 10
  2    => 100
  3    => 1_000
  4    => 10_000
  5    => 100_000
  6    => 1_000_000
  7    => 10_000_000
  8    => 100_000_000
  9    => 1_000_000_000
  10   => 10_000_000_000
  11   => 100_000_000_000
  12   => 1_000_000_000_000
  13   => 10_000_000_000_000
  14   => 100_000_000_000_000
  15   => 1_000_000_000_000_000
  16   => 10_000_000_000_000_000
  17   => 100_000_000_000_000_000
  else => 1_000_000_000_000_000_000
}

// Returns the digits with their last places cut off, and rounded to the nearest. A tie that's
// rounded down is the first of those, so every rule for ties is covered.
fn shorten(digits: Digits, places: Places) -> (Digits, Digits) {
  // Whatever is within half a unit of the true value is one of the two.
  claim every short: Int {
    if 2 * (short * power_of_ten(places) - digits).abs() <= power_of_ten(places) {
      short == result.0 or short == result.1
    }
  }

  // The first is the "more than 1.2 million" of 1,278,000, and the second is never far off.
  claim 0 <= digits - result.0 * power_of_ten(places) < power_of_ten(places)
  claim 2 * (result.1 * power_of_ten(places) - digits).abs() <= power_of_ten(places)

  unit = power_of_ten(places)
  (digits / unit, (digits + unit / 2) / unit)
}

// Calls `visit` with the number itself, and then with each shorter way to state it.
pub fn Number.each_rounding(self, visit: fn(Rounding)) {
  count = @significant_digits()
  for places in 0..=min(count, 18) {
    exponent = @exponent + places

    // People write 0.6 as 1, and 0.04 as 0.0, but nobody rounds 6 to 10. A first digit that has
    // carried is another matter: 10 hundreds are also 1 thousand.
    if places == count and exponent > 0 {
      if shorten(@digits, places - 1).1 == 10 {
        visit(Rounding { number: Number { digits: 1, exponent }, is_exact: false })
      }

      return
    }

    (cut, nearest) = shorten(@digits, places)
    is_exact = cut * power_of_ten(places) == @digits
    visit(Rounding { number: Number { digits: cut, exponent }, is_exact })
    if nearest != cut {
      visit(Rounding { number: Number { digits: nearest, exponent }, is_exact: false })
    }
  }
}

// The words that multiply the number before them, in English, iTaukei and Hindi.
pub table scale_of(word: Str) -> Int? {
  "thousand" or "k" or "udolu"          => 3
  "lakh" or "lakhs"                     => 5
  "million" or "m" or "mn" or "mil" or "milioni" => 6
  "crore" or "crores"                   => 7
  "billion" or "b" or "bn" or "bilioni" => 9
  "trillion" or "tn"                    => 12
  else                                  => none
}
