// Finds the register's figures in a page.
import extra/multi_search
import ./matching { Sighting, Surroundings }
import ./number { Number, Rounding }
import ./numerals { Reading }
import ./page { Page, Passage }
import ./register { Figure, Value }
import ./spelled

pub data Match {
  figure: Figure,
  written: Text,  // the number as the page has it
  excerpt: Text,  // the same, with the text around it
}

// How a number on a page comes from a figure's value.
type Form = listed | rounded | rescaled

// Where one of the figure's words has to be for the number to count.
type Context = none_needed | on_page | nearby

// The fewer digits two numbers share, the likelier it's by chance.
table context_for(form: Form, shared_digits: Int) -> Context? {
  :rescaled | 1     => none
  :rescaled | 2..=4 => :on_page
  :rounded  | 1     => :nearby
  _         | 1..=3 => :on_page
  _         | _     => :none_needed
}

const nearby_bytes = 100
const excerpt_bytes = 60

// One way that a figure might be written.
data Entry {
  figure: Size,
  shared_digits: Int,
  context: Context,
  has_every_digit: Bool,  // If so, a more precise number that rounds to this one matches too.
  counts_in_markup: Bool,
}

spec fn Entry.accepts(self, sighting: Sighting) -> Bool {
  (sighting.is_exact or @has_every_digit)
    and (not sighting.around.is_markup or @counts_in_markup)
    and match @context {
      :none_needed => true
      :on_page => sighting.around.has_word_on_page
      :nearby => sighting.around.has_word_nearby
    }
}

type Entries = Map<Number, List<Entry>>

// Whether looking the sighting up leads to the figure at this position in the register.
spec fn leads_to(entries: Entries, sighting: Sighting, position: Int) -> Bool {
  entries.get(sighting.number) is some(listed)
    and any entry in listed { entry.figure == position and entry.accepts(sighting) }
}

// Whether the new sightings now lead to this figure too, and nothing else has changed.
spec fn adds(was: Entries, now: Entries, position: Int, is_new: fn(Sighting) -> Bool) -> Bool {
  every sighting: Sighting {
    every other: Size {
      leads_to(now, sighting, other)
        == (leads_to(was, sighting, other) or (other == position and is_new(sighting)))
    }
  }
}

pub type Index {
  pub readonly figures: List<Figure>,
  entries: Entries,
  words: multi_search.Searcher,
  figure_of_word: List<Size>,
}
  // The entries cover every way to write each figure, and nothing else.
  claim every sighting: Sighting {
    every position, figure in @figures {
      leads_to(@entries, sighting, position) == sighting.is_of(figure.value)
    }
  }

pub fn Index.new(take figures: List<Figure>) -> Index {
  claim result.figures == figures

  var entries: Entries = Map(), words = List<[u8]>(), figure_of_word = List<Size>()
  for position, figure in figures {
    invariant every sighting: Sighting {
      every other, listed in figures {
        leads_to(entries, sighting, other) == (other < position and sighting.is_of(listed.value))
      }
    }

    add_entries(edit entries, position, figure.value)
    for word in figure.words {
      words.push(word.bytes)
      figure_of_word.push(position)
    }
  }

  searcher = multi_search.compile(words, :overlapping, ignore_case: true)
    else panic("no word is empty, and a register is far below a gigabyte")
  Index { figures, entries, words: searcher, figure_of_word }
}

// A table often gives its unit only in a heading, such as "$000", and a data file has 0.047 for
// 4.7%.
fn add_entries(edit entries: Entries, position: Size, value: Value) {
  claim adds(old entries, entries, position, sighting => sighting.is_of(value))

  powers: [Int] = if value.is_percentage { [0, -2] } else { [0, -9, -6, -3, 3, 6, 9] }
  prove every power: Int { powers.has(power) == matching.is_unit(value, power) }
  for done, power in powers {
    invariant adds(old entries, entries, position, sighting => any scaled: Number {
      shift = scaled.exponent - value.number.exponent
      scaled.digits == value.number.digits
        and powers[..done].has(shift)
        and sighting.is_rounding_of(scaled, shift == 0)
    })

    add_roundings(edit entries, position, value.number.scaled(power), power == 0)
  }
}

fn add_roundings(edit entries: Entries, position: Size, value: Number, is_own_unit: Bool) {
  claim adds(
    old entries,
    entries,
    position,
    sighting => sighting.is_rounding_of(value, is_own_unit),
  )

  roundings = value.roundings()
  for done, rounding in roundings {
    invariant adds(old entries, entries, position, sighting => any short in roundings[..done] {
      sighting.counts_as(short.number, value, is_own_unit)
    })

    add_rounding(edit entries, position, rounding, value, is_own_unit)
  }
}

fn add_rounding(
  edit entries: Entries,
  position: Size,
  rounding: Rounding,
  value: Number,
  is_own_unit: Bool,
) {
  proved require rounding.is_exact == value.is_exactly(rounding.number)
  claim adds(
    old entries,
    entries,
    position,
    sighting => sighting.counts_as(rounding.number, value, is_own_unit),
  )

  form: Form = if not is_own_unit {
    :rescaled
  } else if rounding.is_exact {
    :listed
  } else {
    :rounded
  }

  shared_digits = rounding.number.significant_digits()
  context = context_for(form, shared_digits) else return
  entry = Entry {
    figure: position,
    shared_digits,
    context,
    has_every_digit: rounding.number == value,
    counts_in_markup: shared_digits > 1,
  }

  add_entry(edit entries, rounding.number, entry)

  // One digit is no match in another unit or in markup. But with a word beside it, "2 million"
  // has to count wherever "2,000,000" does.
  if shared_digits == 2 and rounding.number.with_zero_as_scale() is some(short) {
    one_digit = Entry { ..entry, shared_digits: 1, context: :nearby, has_every_digit: false }
    add_entry(edit entries, short, one_digit)
  }
}

fn add_entry(edit entries: Entries, number: Number, entry: Entry) {
  claim adds(
    old entries,
    entries,
    entry.figure,
    sighting => sighting.number == number and entry.accepts(sighting),
  )

  entries.get_or_insert(number, []).push(entry)
}

// Whether some number in the page gives away the figure at this position in the register.
pub spec fn Index.is_in(self, page: Page, position: Int) -> Bool {
  @figures.get(position) is some(figure)
    and @mentioned_in(page) returns _
    and any passage in page.passages {
      shows(passage, figure, @mentioned_in(page).get(position) == true)
    }
}

spec fn shows(passage: Passage, figure: Figure, is_mentioned: Bool) -> Bool {
  shows_in_digits(passage, passage.text.size, figure, is_mentioned)
    or (spelled.readings_in(passage.text.lower_ascii()) returns _
      and any reading in spelled.readings_in(passage.text.lower_ascii()) {
        reveals(passage, reading, figure, is_mentioned)
      })
}

// This only covers the numbers that start before `end`.
spec fn shows_in_digits(passage: Passage, end: Int, figure: Figure, is_mentioned: Bool) -> Bool {
  lower = passage.text.lower_ascii()
  any start in 0..end {
    numerals.is_start(lower, start)
      and numerals.readings_at(lower, start) returns _
      and any reading in numerals.readings_at(lower, start) {
        reveals(passage, reading, figure, is_mentioned)
      }
  }
}

spec fn reveals(passage: Passage, reading: Reading, figure: Figure, is_mentioned: Bool) -> Bool {
  matching.gives_away(
    reading.number,
    surroundings(passage, reading, figure, is_mentioned),
    figure.value,
  )
}

// A figure that's listed with no words never needs any.
spec fn surroundings(
  passage: Passage,
  reading: Reading,
  figure: Figure,
  is_mentioned: Bool,
) -> Surroundings {
  is_near = has_word_near(passage.text, reading, figure.words) returns _
    and has_word_near(passage.text, reading, figure.words)
  Surroundings {
    has_word_on_page: figure.words.is_empty() or is_mentioned,
    has_word_nearby: figure.words.is_empty() or (is_mentioned and is_near),
    is_markup: passage.is_markup,
  }
}

// Returns the closest match for each figure that's in the page, released or not.
pub fn Index.matches(self, page: Page) -> List<Match> {
  // No figure is missed, and none is made up.
  claim every position, figure in @figures {
    if @is_in(page, position) {
      any found in result { found.figure == figure }
    }
  }

  claim every found in result {
    any position, figure in @figures { found.figure == figure and @is_in(page, position) }
  }

  var search = Search { index: self, mentioned: @mentioned_in(page) }
  for done, passage in page.passages {
    invariant identical(search.index, self) and search.mentioned == @mentioned_in(page)
    invariant every position, figure in @figures {
      search.found.has(position) == any earlier in page.passages[..done] {
        shows(earlier, figure, search.mentioned.get(position) == true)
      }
    }

    search.scan(passage)
  }

  search.found.values().map(found => found.closest)
}

// Says of each figure whether the page has any of its words.
fn Index.mentioned_in(self, page: Page) -> List<Bool> {
  var mentioned = List.filled(@figures.size, false)
  for passage in page.passages {
    @words.each_end(passage.text, (_, word) => { mentioned[@figure_of_word[word]] = true })
  }

  mentioned
}

type Search { index: read Index, mentioned: List<Bool>, found: Map<Size, Found> = Map() }
  claim every position, found in @found { @index.figures.get(position) == found.closest.figure }

data Found { shared_digits: Int, closest: Match }

// Whether this is the earlier search, having also found just the figures that pass the test.
spec fn Search.extends(self, earlier: Search, is_new: fn(Figure, Bool) -> Bool) -> Bool {
  identical(@index, earlier.index)
    and @mentioned == earlier.mentioned
    and every position, figure in @index.figures {
      @found.has(position)
        == (earlier.found.has(position) or is_new(figure, @mentioned.get(position) == true))
    }
}

fn Search.scan(edit self, passage: Passage) {
  claim @extends(old self, (figure, is_mentioned) => shows(passage, figure, is_mentioned))

  lower = passage.text.lower_ascii()
  var from: Size = 0
  while numerals.next_start(lower, from) is some(start) {
    invariant from <= lower.size
    invariant @extends(old self, (figure, is_mentioned) => {
      shows_in_digits(passage, from, figure, is_mentioned)
    })

    @consider_all(passage, numerals.readings_at(lower, start))
    from = start + 1
  }

  @consider_all(passage, spelled.readings_in(lower))
}

fn Search.consider_all(edit self, passage: Passage, readings: [Reading]) {
  claim @extends(old self, (figure, is_mentioned) => any reading in readings {
    reveals(passage, reading, figure, is_mentioned)
  })

  for done, reading in readings {
    invariant @extends(old self, (figure, is_mentioned) => any earlier in readings[..done] {
      reveals(passage, earlier, figure, is_mentioned)
    })

    @consider(passage, reading)
  }
}

fn Search.consider(edit self, passage: Passage, reading: Reading) {
  claim @extends(old self, (figure, is_mentioned) => {
    reveals(passage, reading, figure, is_mentioned)
  })

  roundings = reading.number.roundings()
  for done, rounding in roundings {
    invariant @extends(old self, (figure, is_mentioned) => any earlier in roundings[..done] {
      sighting_of(earlier, surroundings(passage, reading, figure, is_mentioned)).is_of(figure.value)
    })

    @look_up(rounding, passage, reading)
  }
}

spec fn sighting_of(rounding: Rounding, context: Surroundings) -> Sighting {
  Sighting { number: rounding.number, is_exact: rounding.is_exact, around: context }
}

fn Search.look_up(edit self, rounding: Rounding, passage: Passage, reading: Reading) {
  claim @extends(old self, (figure, is_mentioned) => {
    sighting_of(rounding, surroundings(passage, reading, figure, is_mentioned)).is_of(figure.value)
  })

  index = @index
  entries = index.entries.get(rounding.number) else return
  for done, entry in entries {
    invariant identical(@index, old @index) and @mentioned == old @mentioned
    invariant every position, figure in index.figures {
      sighting = sighting_of(
        rounding,
        surroundings(passage, reading, figure, @mentioned.get(position) == true),
      )
      is_new = any earlier in entries[..done] {
        earlier.figure == position and earlier.accepts(sighting)
      }

      @found.has(position) == ((old @found).has(position) or is_new)
    }

    if @counts(entry, rounding, passage, reading) { @record(entry, passage.text, reading) }
  }
}

fn Search.counts(
  self,
  entry: Entry,
  rounding: Rounding,
  passage: Passage,
  reading: Reading,
) -> Bool {
  if not rounding.is_exact and not entry.has_every_digit { return false }
  if passage.is_markup and not entry.counts_in_markup { return false }

  words = @index.figures[entry.figure].words
  needs_word = entry.context is not :none_needed and not words.is_empty()
  if needs_word and not @mentioned[entry.figure] { return false }
  if @found.get(entry.figure) is some(best) and best.shared_digits >= entry.shared_digits {
    return false
  }

  not needs_word or entry.context is :on_page or has_word_near(passage.text, reading, words)
}

fn has_word_near(text: Str, reading: Reading, words: [Text]) -> Bool {
  window = around(text, reading, nearby_bytes).lower_ascii()
  words.any(word => window.contains(word))
}

fn Search.record(edit self, entry: Entry, text: Str, reading: Reading) {
  closest = Match {
    figure: @index.figures[entry.figure],
    written: text[reading.start..reading.end],
    excerpt: around(text, reading, excerpt_bytes).trim(),
  }

  @found[entry.figure] = Found { shared_digits: entry.shared_digits, closest }
}

// Returns the reading's text, with up to `margin` bytes on each side.
fn around(text: Str, reading: Reading, margin: Size) -> Str {
  before = text[..reading.start].last_bytes(margin)
  after = text[reading.end..].first_bytes(margin)
  text[reading.start - before.size..reading.end + after.size]
}
