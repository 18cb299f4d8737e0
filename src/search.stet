// Finds the register's figures in a page.
import extra/multi_search
import ./lookup { Entries, Entry }
import ./matching { Sighting, Surroundings }
import ./number { Rounding }
import ./numerals
import ./occurrences { Hit, Hits }
import ./page { Page, Passage }
import ./phrases
import ./reading { Reading }
import ./register { Figure }
import ./spelled

pub data Match { figure: Figure, hits: Hits }

const nearby_bytes = 100

pub type Index {
  pub readonly figures: List<Figure>,
  entries: Entries,
  words: multi_search.Searcher,
  figure_of_word: List<Size>,
}
  // The entries cover every way to write each figure, and nothing else.
  claim every sighting: Sighting {
    every position, figure in @figures {
      lookup.leads_to(@entries, sighting, position) == sighting.is_of(figure.value)
    }
  }

pub fn Index.new(take figures: List<Figure>) -> Index {
  claim result.figures == figures

  var entries: Entries = Map(), words = List<[u8]>(), figure_of_word = List<Size>()
  for position, figure in figures {
    invariant every sighting: Sighting {
      every other, listed in figures {
        lookup.leads_to(entries, sighting, other)
          == (other < position and sighting.is_of(listed.value))
      }
    }

    lookup.add_entries(edit entries, position, figure.value)
    for word in figure.words {
      words.push(word.bytes)
      figure_of_word.push(position)
    }
  }

  searcher = multi_search.compile(words, :overlapping, ignore_case: false)
    else panic("no word is empty, and a register is far below a gigabyte")
  Index { figures, entries, words: searcher, figure_of_word }
}

// Whether some number in the page gives away the figure at this position in the register.
pub spec fn Index.is_in(self, page: Page, position: Int) -> Bool {
  @figures.get(position) is some(figure)
    and @mentioned_in(page) returns _
    and any passage in page.passages {
      shows(passage, figure, @mentioned_in(page).get(position) == true)
    }
}

spec fn shows(passage: Passage, figure: Figure, is_mentioned: Bool) -> Bool {
  shows_in_digits(passage, passage.text.size, figure, is_mentioned)
    or (spelled.readings_in(passage.text.lower_ascii()) returns _
      and any reading in spelled.readings_in(passage.text.lower_ascii()) {
        reveals(passage, reading, figure, is_mentioned)
      })
}

// This only covers the numbers that start before `end`.
spec fn shows_in_digits(passage: Passage, end: Int, figure: Figure, is_mentioned: Bool) -> Bool {
  lower = passage.text.lower_ascii()
  any start in 0..end {
    numerals.is_start(lower, start)
      and numerals.readings_at(lower, start) returns _
      and any reading in numerals.readings_at(lower, start) {
        reveals(passage, reading, figure, is_mentioned)
      }
  }
}

spec fn reveals(passage: Passage, reading: Reading, figure: Figure, is_mentioned: Bool) -> Bool {
  matching.gives_away(
    reading.number,
    surroundings(passage, reading, figure, is_mentioned),
    figure.value,
  )
}

// A figure that's listed with no words never needs any.
spec fn surroundings(
  passage: Passage,
  reading: Reading,
  figure: Figure,
  is_mentioned: Bool,
) -> Surroundings {
  is_near = words_around(passage.text, reading) returns _
    and has_any(words_around(passage.text, reading), figure.words)
  Surroundings {
    has_word_on_page: figure.words.is_empty() or is_mentioned,
    has_word_nearby: figure.words.is_empty() or (is_mentioned and is_near),
    is_markup: passage.is_markup,
  }
}

// Returns a match for each figure that's in the page, released or not.
pub fn Index.matches(self, page: Page) -> List<Match> {
  // No figure is missed, and none is made up.
  claim every position, figure in @figures {
    if @is_in(page, position) {
      any found in result { found.figure == figure }
    }
  }

  claim every found in result {
    any position, figure in @figures { found.figure == figure and @is_in(page, position) }
  }

  var search = Search { index: self, mentioned: @mentioned_in(page) }
  for done, passage in page.passages {
    invariant every position, figure in @figures {
      search.found.has(position) == any earlier in page.passages[..done] {
        shows(earlier, figure, search.mentioned.get(position) == true)
      }
    }

    search.scan(done, passage)
  }

  search.found.map((position, hits) => Match { figure: @figures[position], hits })
}

// Says of each figure whether the page has any of its words.
fn Index.mentioned_in(self, page: Page) -> List<Bool> {
  var mentioned = List.filled(@figures.size, false)
  for passage in page.passages {
    text = phrases.as_words(passage.text)
    @words.each_end(text, (_, word) => { mentioned[@figure_of_word[word]] = true })
  }

  mentioned
}

type Search {
  index: read Index,
  mentioned: List<Bool>,
  passage: Size = 0,  // the position of the one that's being scanned
  found: Map<Size, Hits> = Map(),
}
  claim every position, _ in @found { position < @index.figures.size }

// Whether this is the earlier search, having also found just the figures that pass the test.
spec fn Search.extends(self, earlier: Search, is_new: fn(Figure, Bool) -> Bool) -> Bool {
  identical(@index, earlier.index)
    and @mentioned == earlier.mentioned
    and every position, figure in @index.figures {
      @found.has(position)
        == (earlier.found.has(position) or is_new(figure, @mentioned.get(position) == true))
    }
}

fn Search.scan(edit self, position: Size, passage: Passage) {
  claim @extends(old self, (figure, is_mentioned) => shows(passage, figure, is_mentioned))

  @passage = position
  lower = passage.text.lower_ascii()
  var from: Size = 0
  while numerals.next_start(lower, from) is some(start) {
    invariant from <= lower.size
    invariant @extends(old self, (figure, is_mentioned) => {
      shows_in_digits(passage, from, figure, is_mentioned)
    })

    @consider_all(passage, numerals.readings_at(lower, start))
    from = start + 1
  }

  @consider_all(passage, spelled.readings_in(lower))
}

fn Search.consider_all(edit self, passage: Passage, readings: [Reading]) {
  claim @extends(old self, (figure, is_mentioned) => any reading in readings {
    reveals(passage, reading, figure, is_mentioned)
  })

  for reading in readings { @consider(passage, reading) }
}

fn Search.consider(edit self, passage: Passage, reading: Reading) {
  claim @extends(old self, (figure, is_mentioned) => {
    reveals(passage, reading, figure, is_mentioned)
  })

  roundings = reading.number.roundings()
  for done, rounding in roundings {
    invariant @extends(old self, (figure, is_mentioned) => any earlier in roundings[..done] {
      sighting_of(earlier, surroundings(passage, reading, figure, is_mentioned)).is_of(figure.value)
    })

    @look_up(rounding, passage, reading)
  }
}

spec fn sighting_of(rounding: Rounding, context: Surroundings) -> Sighting {
  Sighting { number: rounding.number, is_exact: rounding.is_exact, around: context }
}

fn Search.look_up(edit self, rounding: Rounding, passage: Passage, reading: Reading) {
  claim @extends(old self, (figure, is_mentioned) => {
    sighting_of(rounding, surroundings(passage, reading, figure, is_mentioned)).is_of(figure.value)
  })

  index = @index
  entries = index.entries.get(rounding.number) else return

  // Many figures may round to one digit, so the words around it are gathered once for them all.
  needs_window = entries.any(entry => entry.context is :nearby and @mentioned[entry.figure])
  window = if needs_window { words_around(passage.text, reading) } else { "" }
  for done, entry in entries {
    invariant every position, figure in index.figures {
      sighting = sighting_of(
        rounding,
        surroundings(passage, reading, figure, @mentioned.get(position) == true),
      )
      is_new = any earlier in entries[..done] {
        earlier.figure == position and earlier.accepts(sighting)
      }

      @found.has(position) == ((old @found).has(position) or is_new)
    }

    if @counts(entry, rounding, passage, reading, window) { @record(entry, reading) }
  }
}

fn Search.counts(
  self,
  entry: Entry,
  rounding: Rounding,
  passage: Passage,
  reading: Reading,
  window: Str,
) -> Bool {
  if not rounding.is_exact and not entry.has_every_digit { return false }
  if passage.is_markup and not entry.counts_in_markup { return false }

  words = @index.figures[entry.figure].words
  needs_word = entry.context is not :none_needed and not words.is_empty()
  if needs_word and not @mentioned[entry.figure] { return false }
  if @found.get(entry.figure) is some(hits) and not hits.has_room_for(@hit(entry, reading)) {
    return false
  }

  not needs_word or entry.context is :on_page or has_any(window, words)
}

fn words_around(text: Str, reading: Reading) -> Text {
  phrases.as_words(reading.with_margin(text, nearby_bytes))
}

fn has_any(window: Str, words: [Text]) -> Bool { words.any(word => window.contains(word)) }

fn Search.hit(self, entry: Entry, reading: Reading) -> Hit {
  Hit { passage: @passage, reading, shared_digits: entry.shared_digits }
}

fn Search.record(edit self, entry: Entry, reading: Reading) {
  require entry.figure < @index.figures.size

  hit = @hit(entry, reading)
  @found.get_or_insert(entry.figure, Hits.new()).add(hit)
}
