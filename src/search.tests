// When a number needs one of its figure's words, and how those are listed and found. The other
// search_*.tests cover how numbers are written, the kinds of file, and roundings and units.
import ./samples { index_of }
import ./search_helpers { closest, found }

test "four digits count anywhere, and fewer need a word on the page" {
  far = "x ".repeat(200)
  expect found("47.31", "47.31") == "47.31"
  expect found("47.31", "47.3") is none
  expect found("47.31", "TOURISM {far} 47.3") == "47.3"
  expect found("47.31", "47", name: "tourism/index.html") == "47"
}

test "a rounding to one digit needs a word nearby, and markup doesn't count" {
  far = "x ".repeat(200)
  expect found("4.7%", "<p>Visitors rose about 5%</p>") == "5"
  expect found("4.7%", "Visitors {far} 5") is none
  expect found("4.7%", "<h5 colspan=5>Visitors</h5>") is none
  expect found("5.0%", "Visitors {far} 5") == "5"
}

test "a figure with no words needs none" {
  expect index_of(["a,4.7,"]).matches(Page("a", "5")).size == 1
  expect index_of([]).matches(Page("a", "5")).is_empty()
}

test "each figure gets its closest match, even if they share a value and a word" {
  index = index_of(["a,4.73,price", "b,4.73,price", "c,9.9,price"])
  page = Page("a", "Prices rose about 5%, or 4.73% to be exact.")
  matches = index.matches(page)
  expect matches.map(one => "{one.figure.name} {closest(one, page).written}")
    == ["a 4.73", "b 4.73"]
  expect closest(matches[0], page).excerpt == "Prices rose about 5%, or 4.73% to be exact."
}

test "a word is nearby if it's all within 100 bytes, on either side" {
  gap = each(1, 92, 93, 94)
  filler = ":".repeat(gap)
  source = each("VISITOR{filler}5", "5{filler}VISITOR")
  expect (found("4.7%", source) is not none) == (gap + "VISITOR".size <= 100)
}

test "a word is nearby across the edge of a tag or a comment" {
  source = each(
    "<p>Visitors: <img alt='up about 5%'></p>",
    "<p>Visitors: TBC <!-- up about 5% --></p>",
    "<visitors>5</visitors>",
  )
  expect found("4.7%", source) == "5"
}

table Spot    | before: Str    | after: Str  | is_content: Bool {
  paragraph   | "<p>"          | "</p>"      | true
  comment     | "<!-- "        | " -->"      | true
  script      | "<script>"     | "</script>" | true
  description | "<img alt='"   | "'>"        | true
  data_value  | "<i data-a='"  | "'></i>"    | true
  observation | "<o A_VALUE='" | "'/>"       | true
  class       | "<i class='"   | "'></i>"    | false
  link        | "<a href='/"   | "'></a>"    | false
  tag_name    | "<x-"          | "/>"        | false
}

test "one digit counts just when it's in the content and a word is near, wherever each is" {
  (word_spot, number_spot) = (each(Spot.all), each(Spot.all))
  word = "{word_spot.before}visitors{word_spot.after}"
  number = "{number_spot.before}{each("5", "five")}{number_spot.after}"
  is_near = each(true, false)
  between = if is_near { "" } else { "<p>{"x ".repeat(60)}</p>" }
  source = each("{word}{between}{number}", "{number}{between}{word}")
  expect (found("4.7%", source) is not none) == (is_near and number_spot.is_content)
}

// Words that are made of these often overlap, or are inside one another.
table Syllable | text: Str {
  a            | "a"
  ab           | "ab"
  capitals     | "BA"
  hindi        | "\u{915}"
}

type Syllables = List<Syllable> where 1 <= it.size <= 3

fn joined(syllables: [Syllable]) -> Text { syllables.map(syllable => syllable.text).join("") }

test "a figure's words are found just where a plain search finds them" (
  words: List<(Syllables, Syllables)>,
  name: Syllables,
  body: List<Syllable>,
) {
  index = index_of(words.map(((first, second)) => "a,1,{joined(first)};{joined(second)}"))
  text = "{joined(name)} {joined(body)}".lower_ascii()
  expected = words.map(((first, second)) => {
    text.contains(joined(first).lower_ascii()) or text.contains(joined(second).lower_ascii())
  })

  expect index.mentioned_in(Page(joined(name), joined(body))) == expected
}

test "a phrase is found however its words are joined" {
  index = index_of(["a,4.73,{each("consumer price", "consumer-price")}"])
  phrase = each("Consumer\n prices", "consumer-price", "consumer_price", "consumerPrice")
  expect index.matches(Page("a", "{phrase}: 4.7")).size == 1
}

test "a phrase that has both a hyphen and a space is found as it's listed" {
  paragraph = "Year-on-year inflation was 4.73%."
  expect found("4.73%", "<p>{paragraph}</p>", "year-on-year inflation") == "4.73"
  expect found("4.73%", "<p>Nonfood prices rose 4.73%.</p>", "non-food prices") == "4.73"
}

test "a word that's on a line of its own in the register's cell is found" {
  expect found("4.73%", "<p>Inflation was 4.73%.</p>", "\"inflation\nconsumer price\"") == "4.73"
}

table Joiner | text: Str {
  space      | " "
  hyphen     | "-"
  underscore | "_"
  dash       | " – "
  no_break   | "\u{a0}"
}

data PhrasePart { word: Syllables, in_register: Joiner, on_page: Joiner }
type Phrase = List<PhrasePart> where 1 <= it.size <= 5

// The page has one digit, so the phrase has to be found both on the page and nearby.
test "a phrase is found whatever joins each of its words, wherever it is in its cell" (
  phrase: Phrase,
) {
  listed = phrase.map(part => "{joined(part.word)}{part.in_register.text}").join("")
  written = phrase.map(part => "{joined(part.word)}{part.on_page.text}").join("")
  between = each(";", ", ", "\n", "\r\n")
  cell = "\"first{between}{listed}end{between}last\""
  expect found("4.73%", "<p>{written}end: 5</p>", cell) == "5"
  expect found("4.73%", "<p>{written}other: 5</p>", cell) is none
}

fn as_cell(text: Str) -> Text { "\"{text.replace("\"", "\"\"")}\"" }

test "punctuation in the register doesn't switch a word off" {
  words = each(
    "“inflation”; “consumer price”",
    "\"inflation\"",
    "• inflation\n• consumer price",
    "prices; inflation.",
    "inflation / prices",
    "inflation|prices",
    "inflation\tprices",
    "inflation\rprices",
    "N/A",
  )
  expect found("4.73%", "<p>Inflation was 4.73%.</p>", as_cell(words)) == "4.73"
  expect (found("4.73%", "<p>The wall is 4.73 metres high.</p>", as_cell(words)) is none)
    == (words != "N/A")
}

// Word's bullet is U+F0B7, from its Symbol font.
const marks = "\"'“”‘’„«»‹›()[]\{}<>•◦▪●‣·*-–—>#.…:!?¿†✓→ \u{a0}\u{200b}\u{f0b7}".char_list()

const partings = [
  ";",
  ",",
  "/",
  "|",
  "\t",
  "\n",
  "\r",
  "\r\n",
  "\u{b}",
  "\u{c}",
  "\u{85}",
  "\u{2028}",
  "\u{2029}",
  "\u{ff0f}",
]

type Marks = List<u8> where it.size <= 3
data Pasted { before: Marks, after: Marks, parting: u8 }

fn typed(drawn: Marks) -> Text { drawn.map(n => "{marks[Int(n) % marks.size]}").join("") }

test "a list's words are the same whatever is pasted around and between them" (list: [Pasted; 3]) {
  var cell = ""
  for at, phrase in ["inflation", "consumer price", "cpi"] {
    item = list[at]
    parting = partings[Int(item.parting) % partings.size]
    cell.add("{typed(item.before)}{phrase}{typed(item.after)}{parting}")
  }

  plain = index_of(["a,4.73%,inflation;consumer price;cpi"])
  expect index_of(["a,4.73%,{as_cell(cell)}"]).figures[0].words == plain.figures[0].words
}

test "punctuation inside a phrase may be on the page or not" {
  (words, paragraph) = each(
    ("U.S. dollar", "The U.S. dollar rose 4.73%."),
    ("“core” inflation", "The “core” inflation was 4.73%."),
    ("“core” inflation", "Core inflation was 4.73%."),
  )
  expect found("4.73%", "<p>{paragraph}</p>", words) == "4.73"
}

test "a sign can be a word, and a cell that has only punctuation lists none" {
  (words, paragraph, is_found) = each(
    ("%; inflation", "It was 4.73%.", true),
    ("%; inflation", "It was 4.73 metres.", false),
    ("•\tinflation", "• It was 4.73 metres.", false),
    ("US$", "It was US$4.73.", true),
    ("US$", "The bus is 4.73 metres long.", false),
    ("“”", "It was 4.73 metres.", true),
    (" (n/a) ", "4.73", true),
  )
  expect (found("4.73%", "<p>{paragraph}</p>", words) is not none) == is_found
}

// A word is found by its letters, so any that's part of a typed one is found wherever that would
// be.
test "ignoring punctuation never loses a word that a page has as it's typed" (
  parts: List<(Marks, Syllables?, u8)>,
) {
  cell = parts
    .map(((before, word, parting)) => {
      "{typed(before)}{joined(word else [])}{partings[Int(parting) % partings.size]}"
    })
    .join("")
  figure = index_of(["a,4.73%,{as_cell(cell)}"]).figures[0]
  expect figure.words.is_empty() or figure.old_record_words.all(word => has_any(word, figure.words))
}
