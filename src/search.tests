import ./occurrences { Locator, Occurrence }
import ./samples { Encoding, index_of }

fn Match.closest(self, page: Page) -> Occurrence {
  var locator = Locator(page)
  locator.locate(@hits).shown[0]
}

// Returns how a page writes the register's one figure, if it has it.
fn found(value: Str, source: Str, words: Str = "visitor;tourism", name: Str = "a") -> Text? {
  page = Page(name, source)
  matches = index_of(["a,\"{value}\",{words}"]).matches(page)
  (try matches.first()).closest(page).written
}

// With the word so far off, it takes two digits to match.
fn far_from_word(source: Str) -> Text { "Tourism {"x ".repeat(100)} {source}" }

test "a figure is found however it's written" {
  written = each(
    "1234567",
    "1,234,567",
    "1.234.567",
    "1 234 567",
    "12,34,567",
    "1,234,600",
    "1,235,000",
    "1200000.0",
    "1.23 Million",
    "1,2m",
    "1.234567E+06",
    "12.3 lakh",
    "1 million",
    "one point two million",
    "1,234,567.25",
  )
  expect found("1,234,567", "<p>Visitors reached {written} this year.</p>") is not none
  expect found("1,234,567", "Visitors: 1,234,567.") == "1,234,567"
}

test "a figure that's spelled out with commas is found in full" {
  written = "One million, two hundred and thirty-four thousand, five hundred and sixty-seven"
  expect found("1,234,567", "{written} came.") == written
}

test "so is one with decimals or a half, as people say them" {
  (value, written) = each(
    ("4.73%", "four point seventy-three"),
    ("4.05%", "four point oh five"),
    ("0.73%", "point seven three"),
    ("4.5%", "four-and-a-half"),
    ("1,512,000", "a million and a half"),
  )
  expect found(value, far_from_word(written)) == written
}

test "the idiom \"at one point\" doesn't hide the number after it" {
  expect found("512", "At one point five hundred visitors waited.") is not none
}

test "a figure is found wherever it's hidden" {
  source = each(
    "<p>Visitors: 4<b>.</b>7</p>",
    "<p>Visitors: &#52;&#46;&#55;</p>",
    "<p>Visitors: 4.\u{200b}7</p>",
    "<p>Visitors: ४.७</p>",
    "<p>Visitors</p><!-- 4.7 -->",
    "<p>Visitors</p><img alt='4.7'>",
    "<p>Visitors</p><a href='?q=up%204%2E7'>",
    "<script>visitors = [3.1,4.7,2.0]</script>",
    "year,visitors\n2026,4.7\n",
  )
  expect found("4.7%", source) == "4.7"
  expect found("4.7%", "\0", name: "visitors-up-4.7.png") == "4.7"
}

test "a figure is found in a news feed's copy of a page, and after a script's line break" {
  feed = "<rss><description>&lt;p&gt;1&amp;nbsp;234&amp;nbsp;567&lt;/p&gt;</description></rss>"
  expect found("1,234,567", feed) == "1 234 567"
  expect found("4.7%", `{"text": "Visitors:\nfour point seven"}`) == "four point seven"
}

test "what only looks like a tag in CDATA doesn't hide the text after it" {
  opening = each("<target,", "<a href='", "<style>", "<!--", "<script>")
  expect found("4.7%", "<item><![CDATA[Visitors {opening} up about 5%]]></item>") == "5"
}

test "a style element in an XML file doesn't hide a figure" {
  source = each(
    `<kml><Document><Style id="a"/><Placemark><name>Unemployment was 6%</name></Placemark></Document></kml>`,
    `<Workbook><Styles><Style ss:ID="s1"/></Styles><Row><Cell><Data>Unemployment</Data></Cell><Cell><Data>6</Data></Cell></Row></Workbook>`,
    `<html><head><style type="text/css"/></head><body><p>Unemployment was 6%.</p></body></html>`,
    `<record><abstract><style face="normal">Unemployment was 6%.</style></abstract></record>`,
  )
  expect index_of(["a,6%,unemployment"]).matches(Page("a", source)).size == 1
  expect found("78,412", "<doc><style/><p>We had 78,<b>412</b> arrivals.</p></doc>") == "78,412"
}

// HTML has rules of its own for what's in each of these but the first.
type ElementName = item | style | script | title | textarea | iframe | xmp | noembed | noframes
type Elements = List<(ElementName, Contents)> where it.size <= 6

table Contents | after_name: Str {
  closed       | " id='a'/>"
  empty        | "></NAME>"
  child        | "><font/></NAME>"
  sheet        | ">a \{ top: 0 }</NAME>"
}

test "a figure is found in an XML file, whatever the elements before and around it are called" (
  earlier: Elements,
  parent: ElementName,
  is_upper: Bool,
) {
  (value, text) = each(
    ("6%", "Visitors rose 6%."),
    ("6%", "\{Note: draft} Visitors rose 6%."),
    ("6%", "Visitors rose 6% \{note}"),
    ("6%", "<a>Visitors</a><b>6</b>"),
    ("78,412", "We had 78,<b>412</b> arrivals."),
  )
  others =
    earlier.map(((name, contents)) => "<NAME{contents.after_name}".replace("NAME", name.name))
  source = "<doc>{others.join("")}<{parent.name} face='normal'>{text}</{parent.name}></doc>"
  expect found(value, if is_upper { source.upper_ascii() } else { source }) is not none
}

test "one digit in a real style sheet isn't a match" {
  sheet = each(
    `td { width: 6% }`,
    `<!-- td { width: 6% } -->`,
    `/*<![CDATA[*/ td { color: red } /*]]>*/ tr > td { width: 6%; };`,
    `@media (width < 60em) { td { width: 6% } }`,
    `@import "6.css";`,
    `/* 6 columns */`,
    `td::after { content: "</b>"; width: 6% } tr {}`,
    `td { width: 6%`,
  )
  tag = each("<style>", `<STYLE type="text/css" media="print">`)
  before = each("<html><head>", "", "<svg><desc>", "<style/>")
  source = "{before}{tag}{sheet}</style></head><body><h1>Unemployment</h1></body></html>"
  expect index_of(["a,6%,unemployment"]).matches(Page("a", source)).is_empty()
}

type Wrapper = feed | cdata | json_file | cautious_json | script | frame | chart_label

fn escaped(text: Str) -> Text {
  text.replace("&", "&amp;").replace("<", "&lt;").replace(">", "&gt;").replace("\"", "&quot;")
}

fn quoted(text: Str) -> Text {
  body = text.replace(`\`, `\\`).replace(`"`, `\"`).replace("/", `\/`).replace("\n", `\n`)
  "\"{body.replace("\u{a0}", `\u00a0`)}\""
}

fn Wrapper.around(self, text: Str) -> Text {
  match self {
    :feed => "<rss><description>{escaped(text)}</description></rss>"
    :cdata => "<rss><![CDATA[{text.replace("]]>", "]]]]><![CDATA[>")}]]></rss>"
    :json_file => "[{quoted(text)}]"
    :cautious_json => "[{quoted(text).replace("<", `\u003c`).replace("&", `\u0026`)}]"
    :script => "<script>show({quoted(text)})</script>"
    :frame => "<iframe srcdoc=\"{escaped(text)}\"></iframe>"
    :chart_label => "<div data-label=\"{escaped(text)}\"></div>"
  }
}

test "a figure that's found in a page is found when that's quoted in another, or two" {
  source = each(
    "<p>1&nbsp;234&nbsp;567</p>",
    "<p>1,2<b class=\"x\">34,5</b>67</p>",
    "1\u{a0}234\u{a0}567",
    "1\n234\n567",
  )
  once = each(Wrapper.all).around(source)
  twice = each(Wrapper.all).around(once)
  for page in [source, once, twice] { expect found("1,234,567", page) is not none }
}

test "a bullet in a Windows-1252 file keeps two numbers apart" {
  bytes = concat(["2026", [u8(0x95)], "982,938"])
  expect index_of(["a,982938,visitor"]).matches(Page("a", bytes)).size == 1
}

table Row | text: Str {
  blank   | ""
  even    | "Feb,61003"
  odd     | "Jan,9900"
  quoted  | "“Fiji’s” – …"
  hindi   | "शेष दश, श"
  chinese | "游客人数"
}

type Rows = List<(Row, Encoding)> where it.size <= 3

test "a figure in any row of a UTF-16 file is found, however each row is encoded" (
  before: Rows,
  after: Rows,
  is_big_endian: Bool,
) {
  (value, row) =
    each(("78,412", "Mar,78412"), ("78,412", "78,<b>412</b>"), ("6%", "Mar\t6"), ("6%", "6"))
  line_end = each("\r\n", "\n")
  first: Encoding = if is_big_endian { :utf16_be } else { :utf16_le }
  bytes = concat([
    first.file_of("visitors{line_end}"),
    before.flat_map(((other, encoding)) => encoding.encode("{other.text}{line_end}")),
    each(Encoding.all).encode("{row}{line_end}"),
    after.flat_map(((other, encoding)) => encoding.encode("{other.text}{line_end}")),
  ])
  page = Page("a", bytes)
  expect page.is_opaque or index_of(["a,\"{value}\",visitor"]).matches(page).size == 1
}

// In UTF-16, one byte of श is a 6.
test "a file that's all UTF-16 and has no figure is clear" (rows: List<Row>) {
  text = "visitors\n{rows.map(row => row.text).join(each(" ", "\n", "\r\n"))}\n"
  page = Page("a", each(Encoding.utf16_le, :utf16_be).file_of(text))
  expect not page.is_opaque and index_of(["a,6%,visitor"]).matches(page).is_empty()
}

test "a figure with smaller decimals is found beside its year" {
  card = "<div>Visitors <span>2027</span><span>47<small>.31</small></span></div>"
  expect found("47.31", card) == "47.31"
}

test "a figure is found with tags at any of its separators, whatever numbers it touches" (
  has_tag: [Bool; 6],
) {
  tags = has_tag.map(has => if has { "<b>" } else { "" })
  written = "1{tags[0]},{tags[1]}234{tags[2]},{tags[3]}567{tags[4]}.{tags[5]}8"
  before = each("", "<span>2027</span>", "<span>२०२७</span>", "Q1<!---->")
  after = each("", "<sup>1</sup>", "<span>2027</span>")
  expect found("1,234,567.8", "{before}<span>{written}</span>{after}") is some(number)
    and number.starts_with("1,234,567.8")
}

test "a figure that's parted by LaTeX, RTF, Markdown or an Arabic comma needs no word" {
  written = each(`78\,412`, `78{,}412`, `78\~412`, "78,**412**", "٧٨،٤١٢")
  expect found("78,412", "We had {written} arrivals.") is not none
  expect found("78,412", "We had 78 ships and 412 boats.") is none
}

test "nor does one that's parted by its scales" {
  written = "1 million 234 thousand 567"
  expect found("1,234,567", "We had {written} arrivals.") == written
  expect found("1,234,567", "We had 1 million arrivals.") is none
}

// What LaTeX, RTF, Markdown and Arabic may have between a number's groups, by what each shows as.
const shown_as_comma = [
  ",",
  "،",
  `{,}`,
  `,\!`,
  ",**",
  "**,",
  "**,**",
  ",*",
  ",_",
  "__,",
  ",`",
  ",~~",
]

const shown_as_space = [" ", `\,`, `\;`, `\:`, `\ `, `\~`, "~", `{\,}`, " **", "** **"]
const shown_as_point = [".", `{.}`, `\.`, ".**", "*."]

type Tenths = Int where 100_000 <= it <= 9_999_999_999
type Choices = [u8; 3]

fn choose(choices: [Str], n: u8) -> Str { choices[Int(n) % choices.size] }

test "a figure is read in full whatever marks are at each separator, in any kind of file" (
  value: Tenths,
  picks: Choices,
) {
  separators = each(shown_as_comma[..], shown_as_space[..])
  var number = ""
  for at, group in (value / 10).with_commas().split(',') {
    if at > 0 { number.add(choose(separators, picks[at - 1])) }
    number.add(group)
  }

  number.add("{choose(shown_as_point, picks[2])}{value % 10}")
  source = each(number, "<p>{number}</p>", quoted(number))
  expect found("{value / 10}.{value % 10}", source) is some(written)
    and written.bytes.filter(byte => byte.is_digit()) == "{value}".bytes
}

test "marks that stand between two numbers don't join them" {
  source =
    each("78*412", "78 * 412", "* 78\n* 412", `\frac{78}{412}`, "**78** | **412**", `78 \\ 412`)
  expect found("78,412", source) is none
}

test "other numbers aren't matches" {
  written = each("4.6", "4.8", "4.72", "4.74", "3", "6", "47", "473", "14.73", "4.2")
  expect found("4.73%", "Visitors rose {written} per cent.") is none
}

test "a page that's more precise than the register matches" {
  expect found("4.7%", "tourism 4.6999999999999999999999") is not none
  expect found("1.2 million", "tourism 1,234,567") is not none
  expect found("4.7%", "tourism 4.64") is none
}

test "a figure in another unit matches" {
  expect found("1,234,567", "Tourism ($000): 1,235") is not none
  expect found("1234.6", "Tourism earned $1.2 billion") is not none
  expect found("4.7%", `{"tourism": 0.047}`) == "0.047"
  expect found("2,027,400", "© 2027") is none
}

test "four digits count anywhere, and fewer need a word on the page" {
  far = "x ".repeat(200)
  expect found("47.31", "47.31") == "47.31"
  expect found("47.31", "47.3") is none
  expect found("47.31", "TOURISM {far} 47.3") == "47.3"
  expect found("47.31", "47", name: "tourism/index.html") == "47"
}

test "a rounding to one digit needs a word nearby, and markup doesn't count" {
  far = "x ".repeat(200)
  expect found("4.7%", "<p>Visitors rose about 5%</p>") == "5"
  expect found("4.7%", "Visitors {far} 5") is none
  expect found("4.7%", "<h5 colspan=5>Visitors</h5>") is none
  expect found("5.0%", "Visitors {far} 5") == "5"
}

test "a word is nearby across the edge of a tag or a comment" {
  source = each(
    "<p>Visitors: <img alt='up about 5%'></p>",
    "<p>Visitors: TBC <!-- up about 5% --></p>",
    "<visitors>5</visitors>",
  )
  expect found("4.7%", source) == "5"
}

table Spot    | before: Str    | after: Str  | is_content: Bool {
  paragraph   | "<p>"          | "</p>"      | true
  comment     | "<!-- "        | " -->"      | true
  script      | "<script>"     | "</script>" | true
  description | "<img alt='"   | "'>"        | true
  data_value  | "<i data-a='"  | "'></i>"    | true
  observation | "<o A_VALUE='" | "'/>"       | true
  class       | "<i class='"   | "'></i>"    | false
  link        | "<a href='/"   | "'></a>"    | false
  tag_name    | "<x-"          | "/>"        | false
}

test "one digit counts just when it's in the content and a word is near, wherever each is" {
  (word_spot, number_spot) = (each(Spot.all), each(Spot.all))
  word = "{word_spot.before}visitors{word_spot.after}"
  number = "{number_spot.before}{each("5", "five")}{number_spot.after}"
  is_near = each(true, false)
  between = if is_near { "" } else { "<p>{"x ".repeat(60)}</p>" }
  source = each("{word}{between}{number}", "{number}{between}{word}")
  expect (found("4.7%", source) is not none) == (is_near and number_spot.is_content)
}

test "a word is nearby if it's all within 100 bytes, on either side" {
  gap = each(1, 92, 93, 94)
  filler = ":".repeat(gap)
  source = each("VISITOR{filler}5", "5{filler}VISITOR")
  expect (found("4.7%", source) is not none) == (gap + "VISITOR".size <= 100)
}

// Words that are made of these often overlap, or are inside one another.
table Syllable | text: Str {
  a            | "a"
  ab           | "ab"
  capitals     | "BA"
  hindi        | "\u{915}"
}

type Syllables = List<Syllable> where 1 <= it.size <= 3

fn joined(syllables: [Syllable]) -> Text { syllables.map(syllable => syllable.text).join("") }

test "a figure's words are found just where a plain search finds them" (
  words: List<(Syllables, Syllables)>,
  name: Syllables,
  body: List<Syllable>,
) {
  index = index_of(words.map(((first, second)) => "a,1,{joined(first)};{joined(second)}"))
  text = "{joined(name)} {joined(body)}".lower_ascii()
  expected = words.map(((first, second)) => {
    text.contains(joined(first).lower_ascii()) or text.contains(joined(second).lower_ascii())
  })

  expect index.mentioned_in(Page(joined(name), joined(body))) == expected
}

test "a rounding that carries into the next unit matches" {
  expect found("982,938", "<p>Fiji welcomed nearly 1 million visitors.</p>", "visitor")
    == "1 million"
  expect found("982,938", "<p>Nearly 1m visitors</p>", "visitor") == "1m"
  expect found("982,938", "<p>Nearly 1e6 visitors</p>", "visitor") == "1e6"
  expect found("950,000", "<p>1 million visitors</p>", "visitor") == "1 million"
  expect found("$987.6 million", "<p>Remittances neared $1 billion.</p>", "remittance")
    == "1 billion"
  expect found("$987.6 million", "<p>Remittances neared $1bn.</p>", "remittance") == "1bn"
  expect found("$98.7 million", "<p>Exports were $0.1 billion.</p>", "export") == "0.1 billion"
  expect found("98,100", "<p>1 lakh tonnes of cane</p>", "cane") == "1 lakh"
  expect found("968", "<p>About 1k permits</p>", "permit") == "1k"
}

test "a page that carries up to the register's round figure matches" {
  expect found("$1 billion", "<p>Remittances were $987.6 million.</p>", "remittance")
    == "987.6 million"
  expect found("$1 billion", "<p>Remittances were $940 million.</p>", "remittance") is none
}

test "a carry goes no further, and needs a word nearby" {
  expect found("949,999", "<p>1 million visitors</p>", "visitor") is none
  paragraph = each(
    "The bridge cost $1 million.",
    "Table 1: Visitors",
    "2 million visitors",
    "Visitors {"x ".repeat(200)} 1 million",
  )
  expect found("982,938", "<p>{paragraph}</p>", "visitor") is none
}

test "a scale counts as its zeros do, in another unit and in a tag" {
  expect found("987.6", "<p>Remittances neared $1 billion.</p>", "remittance") == "1 billion"
  expect found("2,034.5", "<p>Remittances passed $2bn.</p>", "remittance") == "2bn"
  expect found("982,938", "<p>Visitors</p><img alt='Nearly 1 million'>") == "1 million"
  expect found("982,938", "<a href='/news/1m-visitors.html'>More</a>") == "1m"
}

test "in another unit or in a tag, one digit needs those zeros to be right, and a word nearby" {
  expect found("2,345.6", "Visitors passed 2 million") is none
  expect found("1,234,567", "<a href='/news/1m-visitors.html'>More</a>") is none
  expect found("987.6", "Visitors {"x ".repeat(200)} 1 million") is none
  expect found("0.98", "<td colspan=1>Visitors</td>") is none
}

test "a phrase is found however its words are joined" {
  index = index_of(["a,4.73,{each("consumer price", "consumer-price")}"])
  phrase = each("Consumer\n prices", "consumer-price", "consumer_price", "consumerPrice")
  expect index.matches(Page("a", "{phrase}: 4.7")).size == 1
}

test "a phrase that has both a hyphen and a space is found as it's listed" {
  paragraph = "Year-on-year inflation was 4.73%."
  expect found("4.73%", "<p>{paragraph}</p>", "year-on-year inflation") == "4.73"
  expect found("4.73%", "<p>Nonfood prices rose 4.73%.</p>", "non-food prices") == "4.73"
}

test "a word that's on a line of its own in the register's cell is found" {
  expect found("4.73%", "<p>Inflation was 4.73%.</p>", "\"inflation\nconsumer price\"") == "4.73"
}

fn as_cell(text: Str) -> Text { "\"{text.replace("\"", "\"\"")}\"" }

test "punctuation in the register doesn't switch a word off" {
  words = each(
    "“inflation”; “consumer price”",
    "\"inflation\"",
    "• inflation\n• consumer price",
    "prices; inflation.",
    "inflation / prices",
    "inflation|prices",
    "inflation\tprices",
    "inflation\rprices",
    "N/A",
  )
  expect found("4.73%", "<p>Inflation was 4.73%.</p>", as_cell(words)) == "4.73"
  expect (found("4.73%", "<p>The wall is 4.73 metres high.</p>", as_cell(words)) is none)
    == (words != "N/A")
}

// Word's bullet is U+F0B7, from its Symbol font.
const marks = "\"'“”‘’„«»‹›()[]\{}<>•◦▪●‣·*-–—>#.…:!?¿†✓→ \u{a0}\u{200b}\u{f0b7}".char_list()

const partings = [
  ";",
  ",",
  "/",
  "|",
  "\t",
  "\n",
  "\r",
  "\r\n",
  "\u{b}",
  "\u{c}",
  "\u{85}",
  "\u{2028}",
  "\u{2029}",
  "\u{ff0f}",
]

type Marks = List<u8> where it.size <= 3
data Pasted { before: Marks, after: Marks, parting: u8 }

fn typed(drawn: Marks) -> Text { drawn.map(n => "{marks[Int(n) % marks.size]}").join("") }

test "a list's words are the same whatever is pasted around and between them" (list: [Pasted; 3]) {
  var cell = ""
  for at, phrase in ["inflation", "consumer price", "cpi"] {
    item = list[at]
    parting = partings[Int(item.parting) % partings.size]
    cell.add("{typed(item.before)}{phrase}{typed(item.after)}{parting}")
  }

  plain = index_of(["a,4.73%,inflation;consumer price;cpi"])
  expect index_of(["a,4.73%,{as_cell(cell)}"]).figures[0].words == plain.figures[0].words
}

test "punctuation inside a phrase may be on the page or not" {
  (words, paragraph) = each(
    ("U.S. dollar", "The U.S. dollar rose 4.73%."),
    ("“core” inflation", "The “core” inflation was 4.73%."),
    ("“core” inflation", "Core inflation was 4.73%."),
  )
  expect found("4.73%", "<p>{paragraph}</p>", words) == "4.73"
}

test "a sign can be a word, and a cell that has only punctuation lists none" {
  (words, paragraph, is_found) = each(
    ("%; inflation", "It was 4.73%.", true),
    ("%; inflation", "It was 4.73 metres.", false),
    ("•\tinflation", "• It was 4.73 metres.", false),
    ("US$", "It was US$4.73.", true),
    ("US$", "The bus is 4.73 metres long.", false),
    ("“”", "It was 4.73 metres.", true),
    (" (n/a) ", "4.73", true),
  )
  expect (found("4.73%", "<p>{paragraph}</p>", words) is not none) == is_found
}

// A word is found by its letters, so any that's part of a typed one is found wherever that would
// be.
test "ignoring punctuation never loses a word that a page has as it's typed" (
  parts: List<(Marks, Syllables?, u8)>,
) {
  cell = parts
    .map(((before, word, parting)) => {
      "{typed(before)}{joined(word else [])}{partings[Int(parting) % partings.size]}"
    })
    .join("")
  figure = index_of(["a,4.73%,{as_cell(cell)}"]).figures[0]
  expect figure.words.is_empty() or figure.typed_words.all(word => has_any(word, figure.words))
}

table Joiner | text: Str {
  space      | " "
  hyphen     | "-"
  underscore | "_"
  dash       | " – "
  no_break   | "\u{a0}"
}

data PhrasePart { word: Syllables, in_register: Joiner, on_page: Joiner }
type Phrase = List<PhrasePart> where 1 <= it.size <= 5

// The page has one digit, so the phrase has to be found both on the page and nearby.
test "a phrase is found whatever joins each of its words, wherever it is in its cell" (
  phrase: Phrase,
) {
  listed = phrase.map(part => "{joined(part.word)}{part.in_register.text}").join("")
  written = phrase.map(part => "{joined(part.word)}{part.on_page.text}").join("")
  between = each(";", ", ", "\n", "\r\n")
  cell = "\"first{between}{listed}end{between}last\""
  expect found("4.73%", "<p>{written}end: 5</p>", cell) == "5"
  expect found("4.73%", "<p>{written}other: 5</p>", cell) is none
}

test "a figure with no words needs none" {
  expect index_of(["a,4.7,"]).matches(Page("a", "5")).size == 1
  expect index_of([]).matches(Page("a", "5")).is_empty()
}

test "zero and falls are figures too" {
  expect found("0.0%", "Visitors: 0.0%") == "0.0"
  expect found("-4.7%", "Visitors fell 4.7%") == "4.7"
}

test "each figure gets its closest match, even if they share a value and a word" {
  index = index_of(["a,4.73,price", "b,4.73,price", "c,9.9,price"])
  page = Page("a", "Prices rose about 5%, or 4.73% to be exact.")
  matches = index.matches(page)
  expect matches.map(one => "{one.figure.name} {one.closest(page).written}") == ["a 4.73", "b 4.73"]
  expect matches[0].closest(page).excerpt == "Prices rose about 5%, or 4.73% to be exact."
}

table Style | group: Str | mark: Str {
  bare      | ""         | "."
  english   | ","        | "."
  german    | "."        | ","
  french    | "&#8239;"  | ","
  swiss     | "’"        | "."
  wrapped   | "\n  "     | "."
  tagged    | "<b>,</b>" | "<i>.</i>"
}

type Thousandths = Int where 10 <= it <= 999_999_999_999_999
type Dropped = Int where 0 <= it <= 13

// This rounds and writes a number as an author would, with none of the program's own code.
test "no rounding to two or more digits gets past, in any style" (
  value: Thousandths,
  dropped: Dropped,
  cuts_off: Bool,
  style: Style,
) {
  places = min(dropped, "{value}".size - 2)
  unit = 10.pow(places)
  rounded = (if cuts_off { value } else { value + unit / 2 }) / unit * unit
  whole = (rounded / 1000).with_commas().replace(",", style.group)
  all_decimals = (rounded % 1000).zero_pad(3)
  decimals = all_decimals.first_bytes(max(3 - places, 0))
  written = if decimals.is_empty() { whole } else { "{whole}{style.mark}{decimals}" }
  listed = "{value / 1000}.{(value % 1000).zero_pad(3)}"
  expect found(listed, "<h1>Tourism</h1>{"x ".repeat(100)}<td>{written}</td>") is not none
}

// Writes a whole number in units of 10^power, with no needless zeros.
fn in_units(value: Int, power: Int) -> Text {
  unit = 10.pow(power)
  if value % unit == 0 { return "{value / unit}" }
  "{value / unit}.{(value % unit).zero_pad(power)}".without_trailing_zeros()
}

const scales: List<(Text, Int)> = [
  ("k", 3),
  (" thousand", 3),
  (" lakh", 5),
  ("m", 6),
  (" million", 6),
  ("e6", 6),
  (" crore", 7),
  ("bn", 9),
  (" trillion", 12),
]

const digit_names: List<Text> =
  "zero one two three four five six seven eight nine".words().map(word => Text(word))

// The ways in which an author might write a whole number.
fn spellings(value: Int) -> List<Text> {
  var all: List<Text> = ["{value}", value.with_commas()]
  for (scale, power) in scales {
    short = in_units(value, power)
    all.push("{short}{scale}")
    if scale.starts_with(" ") and value < 10.pow(power + 1) {
      names = short.bytes.map(byte => if byte == '.' { "point" } else { digit_names[byte - '0'] })
      all.push("{names.join(" ")}{scale}")
    }
  }

  all
}

// A figure's first two digits, on each side of a tie or a carry. Two more follow, and then zeros.
const leads = [10, 14, 15, 19, 20, 89, 90, 94, 95, 99]

type Tail = Int where 0 <= it <= 99
type Zeros = Int where 0 <= it <= 9

test "no rounding gets past, at any size and in any spelling" (tail: Tail, zeros: Zeros) {
  for lead in leads {
    value = (lead * 100 + tail) * 10.pow(zeros)
    index = index_of(["a,{value},visitor"])
    for dropped in zeros..=zeros + 3 {
      unit = 10.pow(dropped)
      for rounded in [value / unit * unit, (value + unit / 2) / unit * unit] {
        for written in spellings(rounded) {
          expect index.matches(Page("a", "{written} visitors")).size == 1
        }
      }
    }
  }
}

table Place   | before: Str                 | after: Str {
  paragraph   | "<p>Nearly "                | " visitors</p>"
  description | "<p>Visitors</p><img alt='" | "'>"
  link        | "<a href='/visitors/"       | "'>More</a>"
}

test "a rounding to two digits is held in every spelling, in any unit and any part of a page" (
  tail: Tail,
  zeros: Zeros,
  place: Place,
) {
  unit = 10.pow(zeros + 2)
  for lead in leads {
    value = (lead * 100 + tail) * 10.pow(zeros)
    for power in [0, 3, 6, 9] {
      listed = "{value / 10.pow(power)}.{(value % 10.pow(power)).zero_pad(power)}"
      index = index_of(["a,{listed},visitor"])
      for rounded in [value / unit * unit, (value + unit / 2) / unit * unit] {
        for written in spellings(rounded) {
          expect index.matches(Page("a", "{place.before}{written}{place.after}")).size == 1
        }
      }
    }
  }
}

// This is the rule for the coarsest roundings, worked out with plain arithmetic.
test "a round number and a precise one match just when one is the other's first digit, rounded" (
  tail: Tail,
  zeros: Zeros,
) {
  unit = 10.pow(zeros + 3)
  for lead in leads {
    value = (lead * 100 + tail) * 10.pow(zeros)
    for digit in 1..=10 {
      round = "{in_units(digit * unit, 12)} trillion"
      is_rounding = -unit / 2 <= value - digit * unit < unit
      expect (found("{value}", "{round} visitors") is not none) == is_rounding
      expect (found(round, "{value} visitors") is not none) == is_rounding
    }
  }
}

type Hundredths = Int where 100 <= it <= 449

// This is the rule for these values, worked out with plain arithmetic.
test "a number with one decimal matches just when it's the figure cut off or rounded" (
  value: Hundredths,
) {
  for tenths in 10..50 {
    if tenths % 10 == 0 { continue }  // 4.0 is also read as 4.
    written = "tourism {tenths / 10}.{tenths % 10}"
    is_found = found("{value / 100}.{(value % 100).zero_pad(2)}%", written) is not none
    expect is_found == (-5 <= value - tenths * 10 < 10)
  }
}

test "whatever else is in a page, a figure at its end is found" (before: Text) {
  // Binary files aren't searched.
  source = "{before.replace("\0", "").replace("%PDF-", "")} 1,234,567"
  expect found("1,234,567", source) is not none
}

test "a figure that's listed with zeros may have been rounded" {
  (value, word, paragraph, written) = each(
    ("1,235,000", "visitor", "There were 1,234,567.", "1,234,567"),
    ("1,235,000", "visitor", "There were 1,235,000.", "1,235,000"),
    ("86,000", "visitor", "85,712 visitors", "85,712"),
    ("86,000", "visitor", "86.4 thousand visitors", "86.4 thousand"),
    ("86,000", "visitor", "86,000 cars", "86,000"),
    ("5,000", "permit", "4980 permits", "4980"),
    ("$210 million", "export", "Exports were $207.3 million", "207.3 million"),
  )
  expect found(value, "<p>{paragraph}</p>", word) == written
}

test "its zeros don't match what rounds otherwise, or stand in for a word" {
  (value, word, paragraph) = each(
    ("1,235,000", "visitor", "There were 1,236,400."),
    ("86,000", "visitor", "85,499 visitors"),
    ("86,000", "visitor", "85,712 cars"),
    ("5,000", "permit", "5400 permits"),
    ("86,000.0", "visitor", "85,712 visitors"),
    ("1.20 million", "visitor", "1,234,567 visitors"),
  )
  expect found(value, "<p>{paragraph}</p>", word) is none
}

type Dropping = Int where 0 <= it <= 4

// A register may have any of these for a round number, as it can't spell one out.
fn listings(value: Int) -> List<Text> {
  spellings(value).filter(listed => listed.bytes[0].is_digit() and not listed.contains("e6"))
}

test "the exact figure is held, however the register rounds it to two digits or more" (
  tail: Tail,
  last: Tail,
  dropped: Dropping,
  zeros: Zeros,
) {
  unit = 10.pow(zeros + dropped)
  for lead in leads {
    exact = (lead * 10_000 + tail * 100 + last) * 10.pow(zeros)
    page = Page("a", "<h1>Visitors</h1>{"x ".repeat(100)}<p>{exact.with_commas()}</p>")
    for rounded in [exact / unit * unit, (exact + unit / 2) / unit * unit] {
      for listed in listings(rounded) {
        expect index_of(["a,\"{listed}\",visitor"]).matches(page).size == 1
      }
    }
  }
}

type Thousands = Int where 10 <= it <= 99_999

// A value with decimals is only exact, and one in thousands has no zeros left to drop.
test "a value with zeros matches just what it does as exact, and what it does as rounded" (
  thousands: Thousands,
) {
  if thousands >= 100 and thousands % 10 == 0 { return }  // That's rounded further.

  index = index_of([
    "zeros,{thousands}000,visitor",
    "exact,{thousands}000.0,visitor",
    "rounded,{thousands} thousand,visitor",
  ])
  for offset in [-5000, -501, -500, -50, -1, 0, 1, 400, 999, 1000, 5000] {
    number = thousands * 1000 + offset
    for written in ["{number}", in_units(number, 3), "{in_units(number, 6)} million"] {
      for noun in ["visitors", "cars"] {
        names = index.matches(Page("a", "{written} {noun}")).map(one => one.figure.name)
        expect names.has("zeros") == (names.has("exact") or names.has("rounded"))
      }
    }
  }
}

test "a rate that's listed as a fraction is found as a percentage" {
  expect found("0.0473", "<p>Inflation was 4.73%</p>", "inflation") == "4.73"
  expect found("0.0473", "<p>Inflation was 4.7 per cent</p>", "inflation") == "4.7"
}

test "that's another unit, so it needs a word and two digits" {
  expect found("0.0473", "<p>Rainfall rose 4.73%</p>", "inflation") is none
  expect found("0.0473", "<p>Inflation was 5%</p>", "inflation") is none
  expect found("-0.4", "<p>GDP covers 40 industries</p>", "GDP") is none
}

type BasisPoints = Int where 100 <= it <= 9_999

fn hundredths(n: Int) -> Text { "{n / 100}.{(n % 100).zero_pad(2)}" }

test "a rate is found in either form and rounded to two digits, whichever form is listed" (
  rate: BasisPoints,
) {
  forms = ["{hundredths(rate)}%", "0.{rate.zero_pad(4)}"]
  listed = "{each("", "-", "+")}{forms[each(0, 1)]}"
  unit = 10.pow("{rate}".size - 2)
  for rounded in [rate, rate / unit * unit, (rate + unit / 2) / unit * unit] {
    for written in [
      "{in_units(rounded, 2)}%",
      "{rounded / 10_000}.{(rounded % 10_000).zero_pad(4)}",
    ] {
      // One digit is no match in another unit.
      if written.size == 2 { continue }

      expect found(listed, far_from_word(written)) is not none
    }
  }
}

test "only a value below 1, with no % and no scale, is found at a hundred times its size" {
  (listed, written, is_found) = each(
    ("0.9999", "99.99", true),
    ("$0.47", "47", true),
    ("0.000473", "0.0473", true),
    ("0.047", "4.73", true),
    ("1.000", "100.0", false),
    ("1.0473", "104.73", false),
    ("0.473%", "47.3", false),
    ("0.000473 thousand", "47.3", false),
    ("0.473 million", "47.3 million", false),
  )
  expect (found(listed, "Tourism: {written}") is not none) == is_found
  expect found(listed, "Rainfall: {written}") is none
}

test "a whole number is found in a data file's value, and not in its other attributes" {
  index = index_of(["a,5.0%,inflation"])
  data_file = `<Series INDICATOR="inflation"><Obs TIME_PERIOD="2031-03" OBS_VALUE="5"/></Series>`
  expect index.matches(Page("a.xml", data_file)).size == 1
  expect index.matches(Page("a.xml", data_file.replace("OBS_VALUE", "DECIMALS"))).is_empty()
  expect index.matches(Page("a.html", "<td colspan=5>Inflation</td>")).is_empty()
}

test "an attribute counts as `value` does just when its name ends in that" {
  (name, ends_in_value) = each(
    ("OBS_VALUE", true),
    ("ObsValue", true),
    ("obs-value", true),
    ("sdmx:VALUE", true),
    ("VALUE_TYPE", false),
    ("values", false),
  )
  (listed, content) =
    each(("5.0%", "5"), ("4.7%", "about five"), ("1,234,567", escaped("<p>1,2<b>34,5</b>67</p>")))
  between = each("", "<p>{"x ".repeat(60)}</p>")
  source = "<visitors>{between}<obs NAME=\"{content}\"/>"
  like = if ends_in_value { "value" } else { "class" }
  expect found(listed, source.replace("NAME", name)) == found(listed, source.replace("NAME", like))
}

test "such an attribute's digits don't push a word away from a number" {
  tag = "<obs OBS_VALUE=\"{"8".repeat(each(1, 200))}\"/>"
  expect found("4.7%", "<img alt='Visitors'>{tag}{":".repeat(75)}5") == "5"
}

test "a figure that's said in quarters is found" {
  (value, written) = each(
    ("251,300", "A quarter of a million"),
    ("251,300", "a quarter-million"),
    ("748,900", "Three quarters of a million"),
  )
  expect found(value, "<p>{written} visitors</p>", "visitor") == written
  expect found("4.25%", "<h1>Tourism</h1>{"x ".repeat(100)}It grew by four and a quarter per cent.")
    == "four and a quarter"
}

test "a figure that's said as a half is found" {
  expect found("502,000", "<p>a half-million visitors</p>", "visitor") == "a half-million"
  expect found("502,000", "<p>half of a million visitors</p>", "visitor") == "half of a million"
  expect found("502,000", "<p>Visitors rose in the first half</p>", "visitor") is none
}

test "the year's quarters aren't numbers" {
  expect found("748,900", "<p>Visitors rose for three quarters</p>", "visitor") is none
  expect found("251,300", "<p>Visitors rose in a quarter of the year</p>", "visitor") is none
}

table Said       | words: Str       | decimals: Str {
  half           | "a half"         | ".5"
  quarter        | "a quarter"      | ".25"
  one_quarter    | "one quarter"    | ".25"
  three_quarters | "three quarters" | ".75"
}

type Whole = Int where 1 <= it <= 999_999

test "a fraction in words is added to a whole number in digits" (whole: Whole, said: Said) {
  (scale_before, scale_after) = each(("", ""), ("", " million"), (" million", ""))
  spaced = "{whole.with_commas()}{scale_before} and {said.words}{scale_after}"
  written = each(spaced, spaced.replace(" ", "-"))
  listed = "{whole}{said.decimals}{scale_before}{scale_after}"
  expect found(listed, far_from_word(written)) == written
}

test "a fraction sign is found after a space" {
  source = "<h1>GDP</h1>{"x ".repeat(100)}<p>It grew by 4 ½ per cent.</p>"
  expect index_of(["a,4.5%,GDP"]).matches(Page("a", source)).size == 1
}

test "a fraction sign joins its number across any space, however each is typed" {
  (sign, decimals) = each(
    ("¼", ".25"),
    ("½", ".5"),
    ("¾", ".75"),
    ("&frac12;", ".5"),
    (`\u00bd`, ".5"),
    ("<sup>½</sup>", ".5"),
  )
  gap = each("", " ", "  ", "\n ", "&nbsp;", "\u{202f}", " \u{200b}", "%20", "</b> ")
  whole = each("4", "४")
  expect found("4{decimals}%", far_from_word("<b>{whole}{gap}{sign}%")) == "4{decimals}"
  expect found("4{decimals} million", far_from_word("{whole}{gap}{sign} million")) is not none
}

test "the number and the sign still count apart" {
  expect found("0.25%", far_from_word("In 2026 ¼ per cent")) == ".25"
  expect found("1,234,567", far_from_word("1.234.567 ½")) == "1.234.567"
}

test "parts in two cells, on two lines or after a decimal aren't joined" {
  (value, source) = each(
    ("4.5%", "<td>4</td><td>½</td>"),
    ("4.5%", "4<br>½"),
    ("4.5%", "4, ½"),
    ("4.5%", "4 .5"),
    ("4.73%", "<td>4</td><td>.73</td>"),
    ("982,938", "2026.982,938"),
  )
  expect found(value, far_from_word(source)) is none
  expect found("1,234,567", far_from_word("1,234,<br>567")) == "1,234"  // That's in thousands.
}
