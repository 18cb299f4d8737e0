// Where a figure can be in a file: in HTML, XML and attributes, in a quoted page, and in each
// encoding.
import ./page { Page }
import ./samples { Encoding, index_of }
import ./search_helpers { escaped, found, quoted }

test "a figure is found wherever it's hidden" {
  source = each(
    "<p>Visitors: 4<b>.</b>7</p>",
    "<p>Visitors: &#52;&#46;&#55;</p>",
    "<p>Visitors: 4.\u{200b}7</p>",
    "<p>Visitors: ४.७</p>",
    "<p>Visitors</p><!-- 4.7 -->",
    "<p>Visitors</p><img alt='4.7'>",
    "<p>Visitors</p><a href='?q=up%204%2E7'>",
    "<script>visitors = [3.1,4.7,2.0]</script>",
    "year,visitors\n2026,4.7\n",
  )
  expect found("4.7%", source) == "4.7"
  expect found("4.7%", "\0", name: "visitors-up-4.7.png") == "4.7"
}

test "what only looks like a tag in CDATA doesn't hide the text after it" {
  opening = each("<target,", "<a href='", "<style>", "<!--", "<script>")
  expect found("4.7%", "<item><![CDATA[Visitors {opening} up about 5%]]></item>") == "5"
}

test "a style element in an XML file doesn't hide a figure" {
  source = each(
    `<kml><Document><Style id="a"/><Placemark><name>Unemployment was 6%</name></Placemark></Document></kml>`,
    `<Workbook><Styles><Style ss:ID="s1"/></Styles><Row><Cell><Data>Unemployment</Data></Cell><Cell><Data>6</Data></Cell></Row></Workbook>`,
    `<html><head><style type="text/css"/></head><body><p>Unemployment was 6%.</p></body></html>`,
    `<record><abstract><style face="normal">Unemployment was 6%.</style></abstract></record>`,
  )
  expect index_of(["a,6%,unemployment"]).matches(Page("a", source)).size == 1
  expect found("78,412", "<doc><style/><p>We had 78,<b>412</b> arrivals.</p></doc>") == "78,412"
}

// HTML has rules of its own for what's in each of these but the first.
type ElementName = item | style | script | title | textarea | iframe | xmp | noembed | noframes
type Elements = List<(ElementName, Contents)> where it.size <= 6

table Contents | after_name: Str {
  closed       | " id='a'/>"
  empty        | "></NAME>"
  child        | "><font/></NAME>"
  sheet        | ">a \{ top: 0 }</NAME>"
}

test "a figure is found in an XML file, whatever the elements before and around it are called" (
  earlier: Elements,
  parent: ElementName,
  is_upper: Bool,
) {
  (value, text) = each(
    ("6%", "Visitors rose 6%."),
    ("6%", "\{Note: draft} Visitors rose 6%."),
    ("6%", "Visitors rose 6% \{note}"),
    ("6%", "<a>Visitors</a><b>6</b>"),
    ("78,412", "We had 78,<b>412</b> arrivals."),
  )
  others =
    earlier.map(((name, contents)) => "<NAME{contents.after_name}".replace("NAME", name.name))
  source = "<doc>{others.join("")}<{parent.name} face='normal'>{text}</{parent.name}></doc>"
  expect found(value, if is_upper { source.upper_ascii() } else { source }) is not none
}

test "one digit in a real style sheet isn't a match" {
  sheet = each(
    `td { width: 6% }`,
    `<!-- td { width: 6% } -->`,
    `/*<![CDATA[*/ td { color: red } /*]]>*/ tr > td { width: 6%; };`,
    `@media (width < 60em) { td { width: 6% } }`,
    `@import "6.css";`,
    `/* 6 columns */`,
    `td::after { content: "</b>"; width: 6% } tr {}`,
    `td { width: 6%`,
  )
  tag = each("<style>", `<STYLE type="text/css" media="print">`)
  before = each("<html><head>", "", "<svg><desc>", "<style/>")
  source = "{before}{tag}{sheet}</style></head><body><h1>Unemployment</h1></body></html>"
  expect index_of(["a,6%,unemployment"]).matches(Page("a", source)).is_empty()
}

test "a whole number is found in a data file's value, and not in its other attributes" {
  index = index_of(["a,5.0%,inflation"])
  data_file = `<Series INDICATOR="inflation"><Obs TIME_PERIOD="2031-03" OBS_VALUE="5"/></Series>`
  expect index.matches(Page("a.xml", data_file)).size == 1
  expect index.matches(Page("a.xml", data_file.replace("OBS_VALUE", "DECIMALS"))).is_empty()
  expect index.matches(Page("a.html", "<td colspan=5>Inflation</td>")).is_empty()
}

test "an attribute counts as `value` does just when its name ends in that" {
  (name, ends_in_value) = each(
    ("OBS_VALUE", true),
    ("ObsValue", true),
    ("obs-value", true),
    ("sdmx:VALUE", true),
    ("VALUE_TYPE", false),
    ("values", false),
  )
  (listed, content) =
    each(("5.0%", "5"), ("4.7%", "about five"), ("1,234,567", escaped("<p>1,2<b>34,5</b>67</p>")))
  between = each("", "<p>{"x ".repeat(60)}</p>")
  source = "<visitors>{between}<obs NAME=\"{content}\"/>"
  like = if ends_in_value { "value" } else { "class" }
  expect found(listed, source.replace("NAME", name)) == found(listed, source.replace("NAME", like))
}

test "such an attribute's digits don't push a word away from a number" {
  tag = "<obs OBS_VALUE=\"{"8".repeat(each(1, 200))}\"/>"
  expect found("4.7%", "<img alt='Visitors'>{tag}{":".repeat(75)}5") == "5"
}

test "nor do they hide the number in a plain `value`, which is a description" {
  tag = "<obs OBS_VALUE=\"{"8".repeat(200)}\"/>"
  expect found("4.7%", "<img alt='Visitors'>{tag}<input value='5'>") == "5"
}

test "a figure is found in a news feed's copy of a page, and after a script's line break" {
  feed = "<rss><description>&lt;p&gt;1&amp;nbsp;234&amp;nbsp;567&lt;/p&gt;</description></rss>"
  expect found("1,234,567", feed) == "1 234 567"
  expect found("4.7%", `{"text": "Visitors:\nfour point seven"}`) == "four point seven"
}

type Wrapper = feed | cdata | json_file | cautious_json | script | frame | chart_label

fn Wrapper.around(self, text: Str) -> Text {
  match self {
    :feed => "<rss><description>{escaped(text)}</description></rss>"
    :cdata => "<rss><![CDATA[{text.replace("]]>", "]]]]><![CDATA[>")}]]></rss>"
    :json_file => "[{quoted(text)}]"
    :cautious_json => "[{quoted(text).replace("<", `\u003c`).replace("&", `\u0026`)}]"
    :script => "<script>show({quoted(text)})</script>"
    :frame => "<iframe srcdoc=\"{escaped(text)}\"></iframe>"
    :chart_label => "<div data-label=\"{escaped(text)}\"></div>"
  }
}

test "a figure that's found in a page is found when that's quoted in another, or two" {
  source = each(
    "<p>1&nbsp;234&nbsp;567</p>",
    "<p>1,2<b class=\"x\">34,5</b>67</p>",
    "1\u{a0}234\u{a0}567",
    "1\n234\n567",
  )
  once = each(Wrapper.all).around(source)
  twice = each(Wrapper.all).around(once)
  for page in [source, once, twice] { expect found("1,234,567", page) is not none }
}

test "a bullet in a Windows-1252 file keeps two numbers apart" {
  bytes = concat(["2026", [u8(0x95)], "982,938"])
  expect index_of(["a,982938,visitor"]).matches(Page("a", bytes)).size == 1
}

table Row | text: Str {
  blank   | ""
  even    | "Feb,61003"
  odd     | "Jan,9900"
  quoted  | "“Fiji’s” – …"
  hindi   | "शेष दश, श"
  chinese | "游客人数"
}

type Rows = List<(Row, Encoding)> where it.size <= 3

test "a figure in any row of a UTF-16 file is found, however each row is encoded" (
  before: Rows,
  after: Rows,
  is_big_endian: Bool,
) {
  (value, row) =
    each(("78,412", "Mar,78412"), ("78,412", "78,<b>412</b>"), ("6%", "Mar\t6"), ("6%", "6"))
  line_end = each("\r\n", "\n")
  first: Encoding = if is_big_endian { :utf16_be } else { :utf16_le }
  bytes = concat([
    first.file_of("visitors{line_end}"),
    before.flat_map(((other, encoding)) => encoding.encode("{other.text}{line_end}")),
    each(Encoding.all).encode("{row}{line_end}"),
    after.flat_map(((other, encoding)) => encoding.encode("{other.text}{line_end}")),
  ])
  page = Page("a", bytes)
  expect page.is_opaque or index_of(["a,\"{value}\",visitor"]).matches(page).size == 1
}

// In UTF-16, one byte of श is a 6.
test "a file that's all UTF-16 and has no figure is clear" (rows: List<Row>) {
  text = "visitors\n{rows.map(row => row.text).join(each(" ", "\n", "\r\n"))}\n"
  page = Page("a", each(Encoding.utf16_le, :utf16_be).file_of(text))
  expect not page.is_opaque and index_of(["a,6%,visitor"]).matches(page).is_empty()
}
