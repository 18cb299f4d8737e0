// What counts as a match, as README.md's table gives it. None of this runs. The search is proved
// against it, so it mustn't share the search's own tables.
import ./number { Number }
import ./register { Value }

// What's around a number on a page, as far as one figure is concerned.
pub data Surroundings { has_word_on_page: Bool, has_word_nearby: Bool, is_markup: Bool }

// A number on a page, or a rounding of it.
pub data Sighting { number: Number, is_exact: Bool, around: Surroundings }

// Whether a number that's written on a page gives away a value in the register.
pub spec fn gives_away(written: Number, around: Surroundings, value: Value) -> Bool {
  any number: Number {
    written.rounds_to(number)
      and Sighting { number, is_exact: written.is_exactly(number), around }.is_of(value)
  }
}

// A value with no decimals is also tried as rounded, so 86,000 counts as 86 thousand too.
pub spec fn Sighting.is_of(self, value: Value) -> Bool {
  @is_in_any_unit(value, value.number)
    or (not value.has_decimals and any rounded: Number {
      value.number.trims_to(rounded) and @is_in_any_unit(value, rounded)
    })
}

// `listed` is the value's number, with or without its zeros.
pub spec fn Sighting.is_in_any_unit(self, value: Value, listed: Number) -> Bool {
  any scaled: Number {
    power = scaled.exponent - listed.exponent
    scaled.digits == listed.digits and is_unit(value, power) and @is_rounding_of(scaled, power == 0)
  }
}

// The register's unit, a fraction for a percentage, or else thousands, millions or billions. A bare
// fraction may also be a percentage.
pub spec fn is_unit(value: Value, power: Int) -> Bool {
  if value.suffix is :percent { return power == 0 or power == -2 }

  number = value.number
  is_fraction = number.exponent < 0 and number.digits < 10.power(-number.exponent)
  (power % 3 == 0 and -9 <= power <= 9) or (power == 2 and value.suffix is :bare and is_fraction)
}

pub spec fn Sighting.is_rounding_of(self, value: Number, is_own_unit: Bool) -> Bool {
  any short: Number {
    value.rounds_to(short) and @counts_as(short, value, is_own_unit)
  }
}

// Whether this counts as `short`, which is a rounding of `value`.
pub spec fn Sighting.counts_as(self, short: Number, value: Number, is_own_unit: Bool) -> Bool {
  has_context = if short.digits >= 10_000 {
    true
  } else if short.digits >= 1_000 {
    is_own_unit or @around.has_word_on_page
  } else if short.digits >= 10 {
    @around.has_word_on_page
  } else {
    is_own_unit
      and not @around.is_markup
      and if value.is_exactly(short) { @around.has_word_on_page } else { @around.has_word_nearby }
  }

  // With a word nearby, "2 million" counts wherever "2,000,000" shares two digits.
  has_scale_for_zero = 1 <= @number.digits <= 9
    and short.digits == 10 * @number.digits
    and 0 <= short.exponent
    and @number.exponent == short.exponent + 1

  // Either the page has rounded the figure or the register has, but not both.
  (@number == short and (@is_exact or short == value) and has_context)
    or (has_scale_for_zero and @is_exact and @around.has_word_nearby)
}

// The rest checks the table itself against NOTES.md's rules, by what numbers are worth.

// 1,000,000 is as much as 1 million, and 4.70 as 4.7.
spec fn is_as_much(a: Number, b: Number) -> Bool { a.is_exactly(b) or b.is_exactly(a) }

// Whether `rounded` keeps at least this many of the value's digits, cut off or to the nearest.
spec fn is_rounded(value: Number, rounded: Number, min_digits: Int) -> Bool {
  unit = 10.power(rounded.exponent - value.exponent)
  error = value.digits - rounded.digits * unit
  value.exponent <= rounded.exponent
    and unit * 10.power(min_digits - 1) <= value.digits
    and (0 <= error < unit or 2 * error.abs() <= unit)
}

// Rule 4: beside one of its words, no rounding of a figure gets past, however it's spelled.
pub proof fn no_rounding_gets_past(value: Value, rounded: Number, written: Number) {
  require is_rounded(value.number, rounded, 1), is_as_much(written, rounded)

  spec in_prose = Surroundings { has_word_on_page: true, has_word_nearby: true, is_markup: false }
  claim gives_away(written, in_prose, value)

  both_round_to_the_shorter(value.number, rounded, written)
}

// Rule 4: a rounding that keeps two digits is also held in any unit and in a tag, unless it's then
// spelled as one digit with no scale.
pub proof fn no_spelling_gets_past(
  value: Value,
  scaled: Number,
  rounded: Number,
  written: Number,
  is_markup: Bool,
) {
  require scaled.digits == value.number.digits,
    is_unit(value, scaled.exponent - value.number.exponent)
  require is_rounded(scaled, rounded, 2), is_as_much(written, rounded)
  require written.digits >= 10 or written.exponent > 0

  spec beside_word = Surroundings { has_word_on_page: true, has_word_nearby: true, is_markup }
  claim gives_away(written, beside_word, value)

  short = shorter_of(written, rounded)
  both_round_to_the_shorter(scaled, rounded, written)
  prove rounded.digits >= 10

  // "2 million" counts by way of 20 hundred thousand, which is a rounding too.
  if short.digits < 10 {
    with_zero = Number { digits: 10 * short.digits, exponent: short.exponent - 1 }
    zeros_may_be_dropped(scaled, rounded, with_zero)
  }
}

// Rule 5: with none of a figure's words around, a short number doesn't hold up a page.
pub proof fn short_numbers_need_a_word(value: Value, written: Number, is_markup: Bool) {
  require written.digits < 1_000

  spec alone = Surroundings { has_word_on_page: false, has_word_nearby: false, is_markup }
  claim not gives_away(written, alone, value)
}

// Rule 4: with one of its words on the page, the exact figure is a match, even if the register has
// rounded it to two digits or more, and then written it out with zeros.
pub proof fn exact_figure_is_held(value: Value, exact: Number, rounded: Number, is_markup: Bool) {
  require is_rounded(exact, rounded, 2), rounded.exponent <= 1_000_000
  require value.number == rounded or (not value.has_decimals and value.number.is_exactly(rounded))

  spec far_from_word = Surroundings { has_word_on_page: true, has_word_nearby: false, is_markup }
  claim gives_away(exact, far_from_word, value)

  prove rounded.digits >= 10
  if value.number == rounded {
    zeros_may_be_dropped(exact, rounded, rounded)
  } else {
    // The value's zeros are dropped at least as far as it was rounded, which leaves a rounding too.
    can_be_trimmed(rounded)
    prove every short: Number {
      if rounded.trims_to(short) {
        exact.rounds_to(short) and short.rounds_to(short) and value.number.trims_to(short)
      }
    } by {
      if rounded.trims_to(short) {
        zeros_may_be_dropped(exact, rounded, short)
        power_of_sum(
          10,
          rounded.exponent - value.number.exponent,
          short.exponent - rounded.exponent,
        )
      }
    }
  }
}

proof fn can_be_trimmed(number: Number) {
  require number.exponent + number.digits <= Int.max_value()
  claim any short: Number { number.trims_to(short) }
  decreases number.digits

  if number.digits >= 100 and number.digits % 10 == 0 {
    shorter = Number { digits: number.digits / 10, exponent: number.exponent + 1 }
    can_be_trimmed(shorter)
  }
}

spec fn shorter_of(a: Number, b: Number) -> Number {
  if a.is_exactly(b) { b } else { a }
}

proof fn both_round_to_the_shorter(value: Number, rounded: Number, written: Number) {
  require is_rounded(value, rounded, 1), is_as_much(written, rounded)

  spec short = shorter_of(written, rounded)
  claim value.rounds_to(short), written.rounds_to(short), written.is_exactly(short)

  zeros_may_be_dropped(value, rounded, short)
}

proof fn zeros_may_be_dropped(value: Number, rounded: Number, short: Number) {
  require is_rounded(value, rounded, 1), rounded.is_exactly(short)
  claim value.rounds_to(short)

  places = rounded.exponent - value.exponent
  zeros = short.exponent - rounded.exponent
  power_of_sum(10, places, zeros)
  has_few_places(places + zeros)
}

proof fn has_few_places(places: Int) {
  require 10.power(places) < 10.power(19)
  claim places <= 18
}
