// The ways to write a number: with separators, with tags or markup inside it, in words, and with
// fractions.
import ./page { Page }
import ./samples { index_of }
import ./search_helpers { far_from_word, found, quoted }

test "a figure is found however it's written" {
  written = each(
    "1234567",
    "1,234,567",
    "1.234.567",
    "1 234 567",
    "12,34,567",
    "1,234,600",
    "1,235,000",
    "1200000.0",
    "1.23 Million",
    "1,2m",
    "1.234567E+06",
    "12.3 lakh",
    "1 million",
    "one point two million",
    "1,234,567.25",
  )
  expect found("1,234,567", "<p>Visitors reached {written} this year.</p>") is not none
  expect found("1,234,567", "Visitors: 1,234,567.") == "1,234,567"
}

test "zero and falls are figures too" {
  expect found("0.0%", "Visitors: 0.0%") == "0.0"
  expect found("-4.7%", "Visitors fell 4.7%") == "4.7"
}

test "whatever else is in a page, a figure at its end is found" (before: Text) {
  // Binary files aren't searched.
  source = "{before.replace("\0", "").replace("%PDF-", "")} 1,234,567"
  expect found("1,234,567", source) is not none
}

test "a figure with smaller decimals is found beside its year" {
  card = "<div>Visitors <span>2027</span><span>47<small>.31</small></span></div>"
  expect found("47.31", card) == "47.31"
}

test "a figure is found with tags at any of its separators, whatever numbers it touches" (
  has_tag: [Bool; 6],
) {
  tags = has_tag.map(has => if has { "<b>" } else { "" })
  written = "1{tags[0]},{tags[1]}234{tags[2]},{tags[3]}567{tags[4]}.{tags[5]}8"
  before = each("", "<span>2027</span>", "<span>२०२७</span>", "Q1<!---->")
  after = each("", "<sup>1</sup>", "<span>2027</span>")
  expect found("1,234,567.8", "{before}<span>{written}</span>{after}") is some(number)
    and number.starts_with("1,234,567.8")
}

test "a figure that's parted by LaTeX, RTF, Markdown or an Arabic comma needs no word" {
  written = each(`78\,412`, `78{,}412`, `78\~412`, "78,**412**", "٧٨،٤١٢")
  expect found("78,412", "We had {written} arrivals.") is not none
  expect found("78,412", "We had 78 ships and 412 boats.") is none
}

test "nor does one that's parted by its scales" {
  written = "1 million 234 thousand 567"
  expect found("1,234,567", "We had {written} arrivals.") == written
  expect found("1,234,567", "We had 1 million arrivals.") is none
}

// What LaTeX, RTF, Markdown and Arabic may have between a number's groups, by what each shows as.
const shown_as_comma = [
  ",",
  "،",
  `{,}`,
  `,\!`,
  ",**",
  "**,",
  "**,**",
  ",*",
  ",_",
  "__,",
  ",`",
  ",~~",
]

const shown_as_space = [" ", `\,`, `\;`, `\:`, `\ `, `\~`, "~", `{\,}`, " **", "** **"]
const shown_as_point = [".", `{.}`, `\.`, ".**", "*."]

type Tenths = Int where 100_000 <= it <= 9_999_999_999
type Choices = [u8; 3]

fn choose(choices: [Str], n: u8) -> Str { choices[Int(n) % choices.size] }

test "a figure is read in full whatever marks are at each separator, in any kind of file" (
  value: Tenths,
  picks: Choices,
) {
  separators = each(shown_as_comma[..], shown_as_space[..])
  var number = ""
  for at, group in (value / 10).with_commas().split(',') {
    if at > 0 { number.add(choose(separators, picks[at - 1])) }
    number.add(group)
  }

  number.add("{choose(shown_as_point, picks[2])}{value % 10}")
  source = each(number, "<p>{number}</p>", quoted(number))
  expect found("{value / 10}.{value % 10}", source) is some(written)
    and written.bytes.filter(byte => byte.is_digit()) == "{value}".bytes
}

test "marks that stand between two numbers don't join them" {
  source =
    each("78*412", "78 * 412", "* 78\n* 412", `\frac{78}{412}`, "**78** | **412**", `78 \\ 412`)
  expect found("78,412", source) is none
}

test "parts in two cells, on two lines or after a decimal aren't joined" {
  (value, source) = each(
    ("4.5%", "<td>4</td><td>½</td>"),
    ("4.5%", "4<br>½"),
    ("4.5%", "4, ½"),
    ("4.5%", "4 .5"),
    ("4.73%", "<td>4</td><td>.73</td>"),
    ("982,938", "2026.982,938"),
  )
  expect found(value, far_from_word(source)) is none
  expect found("1,234,567", far_from_word("1,234,<br>567")) == "1,234"  // That's in thousands.
}

test "a figure that's spelled out with commas is found in full" {
  written = "One million, two hundred and thirty-four thousand, five hundred and sixty-seven"
  expect found("1,234,567", "{written} came.") == written
}

test "so is one with decimals or a half, as people say them" {
  (value, written) = each(
    ("4.73%", "four point seventy-three"),
    ("4.05%", "four point oh five"),
    ("0.73%", "point seven three"),
    ("4.5%", "four-and-a-half"),
    ("1,512,000", "a million and a half"),
  )
  expect found(value, far_from_word(written)) == written
}

test "a number in both words and digits is shown whole, even if its first part matches too" {
  expect found("1 million", "Visitors: one million 200") == "one million 200"
}

test "the idiom \"at one point\" doesn't hide the number after it" {
  expect found("512", "At one point five hundred visitors waited.") is not none
}

test "a figure that's said in quarters is found" {
  (value, written) = each(
    ("251,300", "A quarter of a million"),
    ("251,300", "a quarter-million"),
    ("748,900", "Three quarters of a million"),
  )
  expect found(value, "<p>{written} visitors</p>", "visitor") == written
  expect found("4.25%", "<h1>Tourism</h1>{"x ".repeat(100)}It grew by four and a quarter per cent.")
    == "four and a quarter"
}

test "a figure that's said as a half is found" {
  expect found("502,000", "<p>a half-million visitors</p>", "visitor") == "a half-million"
  expect found("502,000", "<p>half of a million visitors</p>", "visitor") == "half of a million"
  expect found("502,000", "<p>Visitors rose in the first half</p>", "visitor") is none
}

test "the year's quarters aren't numbers" {
  expect found("748,900", "<p>Visitors rose for three quarters</p>", "visitor") is none
  expect found("251,300", "<p>Visitors rose in a quarter of the year</p>", "visitor") is none
}

table Said       | words: Str       | decimals: Str {
  half           | "a half"         | ".5"
  quarter        | "a quarter"      | ".25"
  one_quarter    | "one quarter"    | ".25"
  three_quarters | "three quarters" | ".75"
}

type Whole = Int where 1 <= it <= 999_999

test "a fraction in words is added to a whole number in digits" (whole: Whole, said: Said) {
  (scale_before, scale_after) = each(("", ""), ("", " million"), (" million", ""))
  spaced = "{whole.with_commas()}{scale_before} and {said.words}{scale_after}"
  written = each(spaced, spaced.replace(" ", "-"))
  listed = "{whole}{said.decimals}{scale_before}{scale_after}"
  expect found(listed, far_from_word(written)) == written
}

test "a fraction sign is found after a space" {
  source = "<h1>GDP</h1>{"x ".repeat(100)}<p>It grew by 4 ½ per cent.</p>"
  expect index_of(["a,4.5%,GDP"]).matches(Page("a", source)).size == 1
}

test "a fraction sign joins its number across any space, however each is typed" {
  (sign, decimals) = each(
    ("¼", ".25"),
    ("½", ".5"),
    ("¾", ".75"),
    ("&frac12;", ".5"),
    (`\u00bd`, ".5"),
    ("<sup>½</sup>", ".5"),
  )
  gap = each("", " ", "  ", "\n ", "&nbsp;", "\u{202f}", " \u{200b}", "%20", "</b> ")
  whole = each("4", "४")
  expect found("4{decimals}%", far_from_word("<b>{whole}{gap}{sign}%")) == "4{decimals}"
  expect found("4{decimals} million", far_from_word("{whole}{gap}{sign} million")) is not none
}

test "the number and the sign still count apart" {
  expect found("0.25%", far_from_word("In 2026 ¼ per cent")) == ".25"
  expect found("1,234,567", far_from_word("1.234.567 ½")) == "1.234.567"
}
