// Finds the register's figures in a page.
import extra/multi_search
import ./number { Number, Rounding }
import ./numerals { Reading }
import ./page { Page, Passage }
import ./register { Figure }
import ./spelled

pub data Match {
  figure: Figure,
  written: Text,  // the number as the page has it
  excerpt: Text,  // the same, with the text around it
}

// How a number on a page comes from a figure's value.
type Form = listed | rounded | rescaled

// Where one of the figure's words has to be for the number to count.
type Context = none_needed | on_page | nearby

// The fewer digits two numbers share, the likelier it's by chance.
table context_for(form: Form, shared_digits: Int) -> Context? {
  :rescaled | 1     => none
  :rescaled | 2..=4 => :on_page
  :rounded  | 1     => :nearby
  _         | 1..=3 => :on_page
  _         | _     => :none_needed
}

const nearby_bytes = 100
const excerpt_bytes = 60

// One way that a figure might be written.
data Entry {
  figure: Size,
  shared_digits: Int,
  context: Context,
  has_every_digit: Bool,  // If so, a more precise number that rounds to this one matches too.
  counts_in_markup: Bool,
}

pub type Index {
  pub readonly figures: List<Figure>,
  entries: Map<Number, List<Entry>>,
  words: multi_search.Searcher,
  figure_of_word: List<Size>,
}

pub fn Index.new(take figures: List<Figure>) -> Index {
  claim result.figures == figures

  var entries = Map<Number, List<Entry>>(), words = List<[u8]>(), figure_of_word = List<Size>()
  for position, figure in figures {
    add_entries(edit entries, position, figure)
    for word in figure.words {
      words.push(word.bytes)
      figure_of_word.push(position)
    }
  }

  searcher = multi_search.compile(words, :overlapping, ignore_case: true)
    else panic("no word is empty, and a register is far below a gigabyte")
  Index { figures, entries, words: searcher, figure_of_word }
}

// A table often gives its unit only in a heading, such as "$000", and a data file has 0.047 for
// 4.7%.
fn add_entries(edit entries: Map<Number, List<Entry>>, position: Size, figure: Figure) {
  value = figure.value.number
  powers: [Int] = if figure.value.is_percentage { [0, -2] } else { [0, -9, -6, -3, 3, 6, 9] }
  for power in powers {
    scaled = value.scaled(power)
    for rounding in scaled.roundings() {
      form: Form = if power != 0 {
        :rescaled
      } else if rounding.is_exact {
        :listed
      } else {
        :rounded
      }

      shared_digits = rounding.number.significant_digits()
      context = context_for(form, shared_digits) else continue
      entry = Entry {
        figure: position,
        shared_digits,
        context,
        has_every_digit: rounding.number == scaled,
        counts_in_markup: shared_digits > 1,
      }

      entries.get_or_insert(rounding.number, []).push(entry)

      // One digit is no match in another unit or in markup. But with a word beside it, "2 million"
      // has to count wherever "2,000,000" does.
      if shared_digits == 2 and rounding.number.with_zero_as_scale() is some(short) {
        one_digit = Entry { ..entry, shared_digits: 1, context: :nearby, has_every_digit: false }
        entries.get_or_insert(short, []).push(one_digit)
      }
    }
  }
}

// Returns the closest match for each figure that's in the page, released or not.
pub fn Index.matches(self, page: Page) -> List<Match> {
  var search = Search { index: self, mentioned: @mentioned_in(page) }
  for passage in page.passages {
    lower = passage.text.lower_ascii()
    var from: Size = 0
    while numerals.next_start(lower, from) is some(start) {
      for reading in numerals.readings_at(lower, start) { search.consider(passage, reading) }
      from = start + 1
    }

    for reading in spelled.readings_in(lower) { search.consider(passage, reading) }
  }

  search.found.values().map(found => found.closest)
}

// Says of each figure whether the page has any of its words.
fn Index.mentioned_in(self, page: Page) -> List<Bool> {
  var mentioned = List.filled(@figures.size, false)
  for passage in page.passages {
    @words.each_end(passage.text, (_, word) => { mentioned[@figure_of_word[word]] = true })
  }

  mentioned
}

type Search { index: read Index, mentioned: List<Bool>, found: Map<Size, Found> = Map() }
data Found { shared_digits: Int, closest: Match }

fn Search.consider(edit self, passage: Passage, reading: Reading) {
  index = @index
  for rounding in reading.number.roundings() {
    for entry in index.entries.get(rounding.number) else continue {
      if @counts(entry, rounding, passage, reading) { @record(entry, passage.text, reading) }
    }
  }
}

fn Search.counts(
  self,
  entry: Entry,
  rounding: Rounding,
  passage: Passage,
  reading: Reading,
) -> Bool {
  if not rounding.is_exact and not entry.has_every_digit { return false }
  if passage.is_markup and not entry.counts_in_markup { return false }

  words = @index.figures[entry.figure].words
  needs_word = entry.context is not :none_needed and not words.is_empty()
  if needs_word and not @mentioned[entry.figure] { return false }
  if @found.get(entry.figure) is some(best) and best.shared_digits >= entry.shared_digits {
    return false
  }

  if not needs_word or entry.context is :on_page { return true }

  window = around(passage.text, reading, nearby_bytes).lower_ascii()
  words.any(word => window.contains(word))
}

fn Search.record(edit self, entry: Entry, text: Str, reading: Reading) {
  closest = Match {
    figure: @index.figures[entry.figure],
    written: text[reading.start..reading.end],
    excerpt: around(text, reading, excerpt_bytes).trim(),
  }

  @found[entry.figure] = Found { shared_digits: entry.shared_digits, closest }
}

// Returns the reading's text, with up to `margin` bytes on each side.
fn around(text: Str, reading: Reading, margin: Size) -> Str {
  before = text[..reading.start].last_bytes(margin)
  after = text[reading.end..].first_bytes(margin)
  text[reading.start - before.size..reading.end + after.size]
}
