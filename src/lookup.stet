// The table in which a page's numbers are looked up, with each way to write each figure.
import ./matching { Sighting }
import ./number { Number, Rounding }
import ./register { Value }

// How a number on a page comes from a figure's value.
type Form = listed | rounded | rescaled

// Where one of the figure's words has to be for the number to count.
pub type Context = none_needed | on_page | nearby

// The fewer digits two numbers share, the likelier it's by chance.
table context_for(form: Form, shared_digits: Int) -> Context? {
  :rescaled | 1     => none
  :rescaled | 2..=4 => :on_page
  :rounded  | 1     => :nearby
  _         | 1..=3 => :on_page
  _         | _     => :none_needed
}

// One way that a figure might be written.
pub data Entry {
  figure: Size,
  shared_digits: Int,
  context: Context,
  has_every_digit: Bool,  // If so, a more precise number that rounds to this one matches too.
  counts_in_markup: Bool,
}

pub spec fn Entry.accepts(self, sighting: Sighting) -> Bool {
  (sighting.is_exact or @has_every_digit)
    and (not sighting.around.is_markup or @counts_in_markup)
    and match @context {
      :none_needed => true
      :on_page => sighting.around.has_word_on_page
      :nearby => sighting.around.has_word_nearby
    }
}

pub type Entries = Map<Number, List<Entry>>

// Whether looking the sighting up leads to the figure at this position in the register.
pub spec fn leads_to(entries: Entries, sighting: Sighting, position: Int) -> Bool {
  entries.get(sighting.number) is some(listed)
    and any entry in listed { entry.figure == position and entry.accepts(sighting) }
}

// Whether the new sightings now lead to this figure too, and nothing else has changed.
spec fn adds(was: Entries, now: Entries, position: Int, is_new: fn(Sighting) -> Bool) -> Bool {
  every sighting: Sighting {
    every other: Size {
      leads_to(now, sighting, other)
        == (leads_to(was, sighting, other) or (other == position and is_new(sighting)))
    }
  }
}

// 1,235,000 may be exact, or it may be 1,234,567 rounded.
pub fn add_entries(edit entries: Entries, position: Size, value: Value) {
  claim adds(old entries, entries, position, sighting => sighting.is_of(value))

  add_units(edit entries, position, value, value.number)
  if value.has_decimals { return }

  rounded = value.number.trimmed()
  if rounded != value.number { add_units(edit entries, position, value, rounded) }
}

// A table often gives its unit only in a heading, such as "$000", and a data file or the register
// may have 0.047 for 4.7%.
fn add_units(edit entries: Entries, position: Size, value: Value, listed: Number) {
  claim adds(old entries, entries, position, sighting => sighting.is_in_any_unit(value, listed))

  powers: [Int] = match value.suffix {
    :percent => [0, -2]
    :bare if value.number.is_fraction() => [0, 2, -9, -6, -3, 3, 6, 9]
    else => [0, -9, -6, -3, 3, 6, 9]
  }

  prove every power: Int { powers.has(power) == matching.is_unit(value, power) }
  for done, power in powers {
    invariant adds(old entries, entries, position, sighting => any scaled: Number {
      shift = scaled.exponent - listed.exponent
      scaled.digits == listed.digits
        and powers[..done].has(shift)
        and sighting.is_rounding_of(scaled, shift == 0)
    })

    add_roundings(edit entries, position, listed.scaled(power), power == 0)
  }
}

fn add_roundings(edit entries: Entries, position: Size, value: Number, is_own_unit: Bool) {
  claim adds(
    old entries,
    entries,
    position,
    sighting => sighting.is_rounding_of(value, is_own_unit),
  )

  roundings = value.roundings()
  for done, rounding in roundings {
    invariant adds(old entries, entries, position, sighting => any short in roundings[..done] {
      sighting.counts_as(short.number, value, is_own_unit)
    })

    add_rounding(edit entries, position, rounding, value, is_own_unit)
  }
}

fn add_rounding(
  edit entries: Entries,
  position: Size,
  rounding: Rounding,
  value: Number,
  is_own_unit: Bool,
) {
  proved require rounding.is_exact == value.is_exactly(rounding.number)
  claim adds(
    old entries,
    entries,
    position,
    sighting => sighting.counts_as(rounding.number, value, is_own_unit),
  )

  form: Form = if not is_own_unit {
    :rescaled
  } else if rounding.is_exact {
    :listed
  } else {
    :rounded
  }

  shared_digits = rounding.number.significant_digits()
  context = context_for(form, shared_digits) else return
  entry = Entry {
    figure: position,
    shared_digits,
    context,
    has_every_digit: rounding.number == value,
    counts_in_markup: shared_digits > 1,
  }

  add_entry(edit entries, rounding.number, entry)

  // One digit is no match in another unit or in markup. But with a word beside it, "2 million"
  // has to count wherever "2,000,000" does.
  if shared_digits == 2 and rounding.number.with_zero_as_scale() is some(short) {
    one_digit = Entry { ..entry, shared_digits: 1, context: :nearby, has_every_digit: false }
    add_entry(edit entries, short, one_digit)
  }
}

fn add_entry(edit entries: Entries, number: Number, entry: Entry) {
  claim adds(
    old entries,
    entries,
    entry.figure,
    sighting => sighting.number == number and entry.accepts(sighting),
  )

  entries.get_or_insert(number, []).push(entry)
}
