// Finds the register's figures in a page.
import extra/multi_search
import ./matching { Sighting }
import ./number { Number, Rounding }
import ./numerals { Reading }
import ./page { Page, Passage }
import ./register { Figure, Value }
import ./spelled

pub data Match {
  figure: Figure,
  written: Text,  // the number as the page has it
  excerpt: Text,  // the same, with the text around it
}

// How a number on a page comes from a figure's value.
type Form = listed | rounded | rescaled

// Where one of the figure's words has to be for the number to count.
type Context = none_needed | on_page | nearby

// The fewer digits two numbers share, the likelier it's by chance.
table context_for(form: Form, shared_digits: Int) -> Context? {
  :rescaled | 1     => none
  :rescaled | 2..=4 => :on_page
  :rounded  | 1     => :nearby
  _         | 1..=3 => :on_page
  _         | _     => :none_needed
}

const nearby_bytes = 100
const excerpt_bytes = 60

// One way that a figure might be written.
data Entry {
  figure: Size,
  shared_digits: Int,
  context: Context,
  has_every_digit: Bool,  // If so, a more precise number that rounds to this one matches too.
  counts_in_markup: Bool,
}

spec fn Entry.accepts(self, sighting: Sighting) -> Bool {
  (sighting.is_exact or @has_every_digit)
    and (not sighting.around.is_markup or @counts_in_markup)
    and match @context {
      :none_needed => true
      :on_page => sighting.around.has_word_on_page
      :nearby => sighting.around.has_word_nearby
    }
}

type Entries = Map<Number, List<Entry>>

// Whether looking the sighting up leads to the figure at this position in the register.
spec fn leads_to(entries: Entries, sighting: Sighting, position: Int) -> Bool {
  entries.get(sighting.number) is some(listed)
    and any entry in listed { entry.figure == position and entry.accepts(sighting) }
}

// Whether the new sightings now lead to this figure too, and nothing else has changed.
spec fn adds(was: Entries, now: Entries, position: Int, is_new: fn(Sighting) -> Bool) -> Bool {
  every sighting: Sighting {
    every other: Size {
      leads_to(now, sighting, other)
        == (leads_to(was, sighting, other) or (other == position and is_new(sighting)))
    }
  }
}

pub type Index {
  pub readonly figures: List<Figure>,
  entries: Entries,
  words: multi_search.Searcher,
  figure_of_word: List<Size>,
}
  // The entries cover every way to write each figure, and nothing else.
  claim every sighting: Sighting {
    every position, figure in @figures {
      leads_to(@entries, sighting, position) == sighting.is_of(figure.value)
    }
  }

pub fn Index.new(take figures: List<Figure>) -> Index {
  claim result.figures == figures

  var entries: Entries = Map(), words = List<[u8]>(), figure_of_word = List<Size>()
  for position, figure in figures {
    invariant every sighting: Sighting {
      every other, listed in figures {
        leads_to(entries, sighting, other) == (other < position and sighting.is_of(listed.value))
      }
    }

    add_entries(edit entries, position, figure.value)
    for word in figure.words {
      words.push(word.bytes)
      figure_of_word.push(position)
    }
  }

  searcher = multi_search.compile(words, :overlapping, ignore_case: true)
    else panic("no word is empty, and a register is far below a gigabyte")
  Index { figures, entries, words: searcher, figure_of_word }
}

// A table often gives its unit only in a heading, such as "$000", and a data file has 0.047 for
// 4.7%.
fn add_entries(edit entries: Entries, position: Size, value: Value) {
  claim adds(old entries, entries, position, sighting => sighting.is_of(value))

  powers: [Int] = if value.is_percentage { [0, -2] } else { [0, -9, -6, -3, 3, 6, 9] }
  prove every power: Int { powers.has(power) == matching.is_unit(value, power) }
  for done, power in powers {
    invariant adds(old entries, entries, position, sighting => any scaled: Number {
      shift = scaled.exponent - value.number.exponent
      scaled.digits == value.number.digits
        and powers[..done].has(shift)
        and sighting.is_rounding_of(scaled, shift == 0)
    })

    add_roundings(edit entries, position, value.number.scaled(power), power == 0)
  }
}

fn add_roundings(edit entries: Entries, position: Size, value: Number, is_own_unit: Bool) {
  claim adds(
    old entries,
    entries,
    position,
    sighting => sighting.is_rounding_of(value, is_own_unit),
  )

  roundings = value.roundings()
  for done, rounding in roundings {
    invariant adds(old entries, entries, position, sighting => any short in roundings[..done] {
      sighting.counts_as(short.number, value, is_own_unit)
    })

    add_rounding(edit entries, position, rounding, value, is_own_unit)
  }
}

fn add_rounding(
  edit entries: Entries,
  position: Size,
  rounding: Rounding,
  value: Number,
  is_own_unit: Bool,
) {
  proved require rounding.is_exact == value.is_exactly(rounding.number)
  claim adds(
    old entries,
    entries,
    position,
    sighting => sighting.counts_as(rounding.number, value, is_own_unit),
  )

  form: Form = if not is_own_unit {
    :rescaled
  } else if rounding.is_exact {
    :listed
  } else {
    :rounded
  }

  shared_digits = rounding.number.significant_digits()
  context = context_for(form, shared_digits) else return
  entry = Entry {
    figure: position,
    shared_digits,
    context,
    has_every_digit: rounding.number == value,
    counts_in_markup: shared_digits > 1,
  }

  add_entry(edit entries, rounding.number, entry)

  // One digit is no match in another unit or in markup. But with a word beside it, "2 million"
  // has to count wherever "2,000,000" does.
  if shared_digits == 2 and rounding.number.with_zero_as_scale() is some(short) {
    one_digit = Entry { ..entry, shared_digits: 1, context: :nearby, has_every_digit: false }
    add_entry(edit entries, short, one_digit)
  }
}

fn add_entry(edit entries: Entries, number: Number, entry: Entry) {
  claim adds(
    old entries,
    entries,
    entry.figure,
    sighting => sighting.number == number and entry.accepts(sighting),
  )

  entries.get_or_insert(number, []).push(entry)
}

// Returns the closest match for each figure that's in the page, released or not.
pub fn Index.matches(self, page: Page) -> List<Match> {
  var search = Search { index: self, mentioned: @mentioned_in(page) }
  for passage in page.passages {
    lower = passage.text.lower_ascii()
    var from: Size = 0
    while numerals.next_start(lower, from) is some(start) {
      for reading in numerals.readings_at(lower, start) { search.consider(passage, reading) }
      from = start + 1
    }

    for reading in spelled.readings_in(lower) { search.consider(passage, reading) }
  }

  search.found.values().map(found => found.closest)
}

// Says of each figure whether the page has any of its words.
fn Index.mentioned_in(self, page: Page) -> List<Bool> {
  var mentioned = List.filled(@figures.size, false)
  for passage in page.passages {
    @words.each_end(passage.text, (_, word) => { mentioned[@figure_of_word[word]] = true })
  }

  mentioned
}

type Search { index: read Index, mentioned: List<Bool>, found: Map<Size, Found> = Map() }
data Found { shared_digits: Int, closest: Match }

fn Search.consider(edit self, passage: Passage, reading: Reading) {
  index = @index
  for rounding in reading.number.roundings() {
    for entry in index.entries.get(rounding.number) else continue {
      if @counts(entry, rounding, passage, reading) { @record(entry, passage.text, reading) }
    }
  }
}

fn Search.counts(
  self,
  entry: Entry,
  rounding: Rounding,
  passage: Passage,
  reading: Reading,
) -> Bool {
  if not rounding.is_exact and not entry.has_every_digit { return false }
  if passage.is_markup and not entry.counts_in_markup { return false }

  words = @index.figures[entry.figure].words
  needs_word = entry.context is not :none_needed and not words.is_empty()
  if needs_word and not @mentioned[entry.figure] { return false }
  if @found.get(entry.figure) is some(best) and best.shared_digits >= entry.shared_digits {
    return false
  }

  if not needs_word or entry.context is :on_page { return true }

  window = around(passage.text, reading, nearby_bytes).lower_ascii()
  words.any(word => window.contains(word))
}

fn Search.record(edit self, entry: Entry, text: Str, reading: Reading) {
  closest = Match {
    figure: @index.figures[entry.figure],
    written: text[reading.start..reading.end],
    excerpt: around(text, reading, excerpt_bytes).trim(),
  }

  @found[entry.figure] = Found { shared_digits: entry.shared_digits, closest }
}

// Returns the reading's text, with up to `margin` bytes on each side.
fn around(text: Str, reading: Reading, margin: Size) -> Str {
  before = text[..reading.start].last_bytes(margin)
  after = text[reading.end..].first_bytes(margin)
  text[reading.start - before.size..reading.end + after.size]
}
