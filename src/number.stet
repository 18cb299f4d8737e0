// Decimal numbers that remember how precisely they were written, and the ways to round them.

// Digits after the eighteenth are dropped. No statistic is that precise, and the rest fit an Int.
const digits_limit = 1_000_000_000_000_000_000

type Digits = Int where 0 <= it <= digits_limit

// The value is digits × 10^exponent. So 4.70 is (470, -2), and 1.2 million is (12, 5).
pub data Number { digits: Digits = 0, exponent: Int = 0 }

pub data Rounding {
  number: Number,
  is_exact: Bool,  // It only dropped zeros, if anything.
}

// Appends a digit before the decimal point.
pub fn Number.push_whole(edit self, digit: Int) {
  require 0 <= digit <= 9

  if @digits < digits_limit / 10 { @digits = @digits * 10 + digit } else { @exponent += 1 }
}

// Appends a digit after the decimal point.
pub fn Number.push_decimal(edit self, digit: Int) {
  require 0 <= digit <= 9

  if @digits < digits_limit / 10 {
    @digits = @digits * 10 + digit
    @exponent -= 1
  }
}

// Multiplies by 10^power.
pub fn Number.scaled(self, power: Int) -> Number { Number { ..self, exponent: @exponent + power } }

// Turns 20 hundreds into 2 thousand. No scale stands for a zero after the point, as in 2.0.
pub fn Number.with_zero_as_scale(self) -> Number? {
  if @digits % 10 != 0 or @exponent < 0 { return none }
  Number { digits: @digits / 10, exponent: @exponent + 1 }
}

// Drops the last zeros, but keeps two digits. So 86,000 is 86 thousand, and 5,000 is 5.0 thousand.
pub fn Number.trimmed(self) -> Number {
  claim every short: Number { @trims_to(short) == (short == result) }

  var number = self
  while number.digits >= 100 and number.digits % 10 == 0 {
    invariant every short: Number { @trims_to(short) == number.trims_to(short) }

    number = Number { digits: number.digits / 10, exponent: number.exponent + 1 }
  }

  number
}

// Leading zeros don't count, but zero itself has one digit.
pub fn Number.significant_digits(self) -> Int {
  claim 1 <= result <= 19
  claim 10.power(result - 1) <= max(@digits, 1) < 10.power(result)

  var count = 1, rest = Int(@digits)
  while rest >= 10 {
    invariant rest * 10.power(count - 1) <= @digits < (rest + 1) * 10.power(count - 1)

    rest /= 10
    count += 1
  }

  count
}

// Whether it has decimals and is below 1.
pub fn Number.is_fraction(self) -> Bool {
  claim result == (@exponent < 0 and @digits < 10.power(-@exponent))

  @exponent <= -@significant_digits()
}

type Places = Int where 0 <= it <= 18

table power_of_ten(places: Places) -> Digits {
  0    => 1
  1    => 10
  2    => 100
  3    => 1_000
  4    => 10_000
  5    => 100_000
  6    => 1_000_000
  7    => 10_000_000
  8    => 100_000_000
  9    => 1_000_000_000
  10   => 10_000_000_000
  11   => 100_000_000_000
  12   => 1_000_000_000_000
  13   => 10_000_000_000_000
  14   => 100_000_000_000_000
  15   => 1_000_000_000_000_000
  16   => 10_000_000_000_000_000
  17   => 100_000_000_000_000_000
  else => 1_000_000_000_000_000_000
}

proof fn table_is_right(places: Places) { claim power_of_ten(places) == 10.power(places) }

// Returns the digits with their last places cut off, and rounded to the nearest. A tie that's
// rounded down is the first of those, so every rule for ties is covered.
fn shorten(digits: Digits, places: Places) -> (Digits, Digits) {
  // Whatever is within half a unit of the true value is one of the two.
  claim every short: Int {
    if 2 * (short * power_of_ten(places) - digits).abs() <= power_of_ten(places) {
      short == result.0 or short == result.1
    }
  }

  // The first is the "more than 1.2 million" of 1,278,000, and the second is never far off.
  claim 0 <= digits - result.0 * power_of_ten(places) < power_of_ten(places)
  claim 2 * (result.1 * power_of_ten(places) - digits).abs() <= power_of_ten(places)

  unit = power_of_ten(places)
  (digits / unit, (digits + unit / 2) / unit)
}

// What one unit in the last place of `short` is worth, in units of this number's last place.
spec fn Number.unit_of(self, short: Number) -> Int { 10.power(short.exponent - @exponent) }

// Whether `short` is this number with nothing but zeros dropped, if anything.
pub spec fn Number.is_exactly(self, short: Number) -> Bool {
  @exponent <= short.exponent and short.digits * @unit_of(short) == @digits
}

// Whether `short` is this number with all the zeros dropped that can be, while it keeps two digits.
pub spec fn Number.trims_to(self, short: Number) -> Bool {
  @is_exactly(short)
    and (short.digits >= 10 or short == self)
    and (short.digits < 100 or short.digits % 10 != 0)
}

// Whether `short` is this number cut off or rounded to the nearest, and no more coarsely than
// NOTES.md allows. Only a fraction loses its first digit, unless that digit carries.
pub spec fn Number.rounds_to(self, short: Number) -> Bool {
  unit = @unit_of(short)
  is_close = -unit <= 2 * (@digits - short.digits * unit) < 2 * unit
  keeps_a_digit = unit <= max(@digits, 1)
  is_fraction = unit <= 10 * max(@digits, 1) and short.exponent <= 0
  carries = short.digits == 1 and 95 * unit <= 100 * @digits
  0 <= short.exponent - @exponent <= 18 and is_close and (keeps_a_digit or is_fraction or carries)
}

// Returns the number itself, and then each shorter way to state it.
pub fn Number.roundings(self) -> List<Rounding> {
  claim every short: Number {
    if @rounds_to(short) {
      any rounding in result { rounding.number == short }
    }
  }

  claim every rounding in result {
    @rounds_to(rounding.number) and rounding.is_exact == @is_exactly(rounding.number)
  }

  count = @significant_digits()
  var roundings = List<Rounding>()
  roundings.reserve(2 * count + 1)
  for places in 0..=min(count, 18) {
    invariant every short: Number {
      if @rounds_to(short) and short.exponent < @exponent + places {
        any rounding in roundings { rounding.number == short }
      }
    }

    invariant every rounding in roundings {
      @rounds_to(rounding.number) and rounding.is_exact == @is_exactly(rounding.number)
    }

    proof table_is_right(places)
    exponent = @exponent + places

    // People write 0.6 as 1, and 0.04 as 0.0, but nobody rounds 6 to 10. A first digit that has
    // carried is another matter: 10 hundreds are also 1 thousand.
    if places == count and exponent > 0 {
      proof table_is_right(places - 1)
      if shorten(@digits, places - 1).1 == 10 {
        roundings.push(Rounding { number: Number { digits: 1, exponent }, is_exact: false })
      }

      continue
    }

    (cut, nearest) = shorten(@digits, places)
    is_exact = cut * power_of_ten(places) == @digits
    roundings.push(Rounding { number: Number { digits: cut, exponent }, is_exact })
    if nearest != cut {
      roundings.push(Rounding { number: Number { digits: nearest, exponent }, is_exact: false })
    }
  }

  roundings
}

// The words that multiply the number before them, in English, iTaukei and Hindi.
pub table scale_of(word: Str) -> Int? {
  "thousand" or "k" or "udolu"          => 3
  "lakh" or "lakhs"                     => 5
  "million" or "m" or "mn" or "mil" or "milioni" => 6
  "crore" or "crores"                   => 7
  "billion" or "b" or "bn" or "bilioni" => 9
  "trillion" or "tn"                    => 12
  else                                  => none
}
