// What counts as a match, as README.md's table gives it. None of this runs. The search is proved
// against it, so it mustn't share the search's own tables.
import ./number { Number }
import ./register { Value }

// What's around a number on a page, as far as one figure is concerned.
pub data Surroundings { has_word_on_page: Bool, has_word_nearby: Bool, is_markup: Bool }

// A number on a page, or a rounding of it.
pub data Sighting { number: Number, is_exact: Bool, around: Surroundings }

// Whether a number that's written on a page gives away a value in the register.
pub spec fn gives_away(written: Number, around: Surroundings, value: Value) -> Bool {
  any number: Number {
    written.rounds_to(number)
      and Sighting { number, is_exact: written.is_exactly(number), around }.is_of(value)
  }
}

pub spec fn Sighting.is_of(self, value: Value) -> Bool {
  any scaled: Number {
    power = scaled.exponent - value.number.exponent
    scaled.digits == value.number.digits
      and is_unit(value, power)
      and @is_rounding_of(scaled, power == 0)
  }
}

// The register's unit, a fraction for a percentage, or else thousands, millions or billions.
pub spec fn is_unit(value: Value, power: Int) -> Bool {
  if value.is_percentage { power == 0 or power == -2 } else { power % 3 == 0 and -9 <= power <= 9 }
}

pub spec fn Sighting.is_rounding_of(self, value: Number, is_own_unit: Bool) -> Bool {
  any short: Number {
    value.rounds_to(short) and @counts_as(short, value, is_own_unit)
  }
}

// Whether this counts as `short`, which is a rounding of `value`.
pub spec fn Sighting.counts_as(self, short: Number, value: Number, is_own_unit: Bool) -> Bool {
  has_context = if short.digits >= 10_000 {
    true
  } else if short.digits >= 1_000 {
    is_own_unit or @around.has_word_on_page
  } else if short.digits >= 10 {
    @around.has_word_on_page
  } else {
    is_own_unit
      and not @around.is_markup
      and if value.is_exactly(short) { @around.has_word_on_page } else { @around.has_word_nearby }
  }

  // With a word nearby, "2 million" counts wherever "2,000,000" shares two digits.
  has_scale_for_zero = 1 <= @number.digits <= 9
    and short.digits == 10 * @number.digits
    and 0 <= short.exponent
    and @number.exponent == short.exponent + 1

  // Either the page has rounded the figure or the register has, but not both.
  (@number == short and (@is_exact or short == value) and has_context)
    or (has_scale_for_zero and @is_exact and @around.has_word_nearby)
}
