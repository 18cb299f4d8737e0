import ./samples { index_of }

fn places_of(value: Str, source: Str, name: Str = "a") -> Occurrences {
  index = index_of(["a,\"{value}\",inflation"])
  page = Page(name, source)
  var locator = Locator(page)
  locator.locate(index.matches(page).first()?.hits else Hits.new())
}

fn written(value: Str, source: Str) -> List<Text> {
  places_of(value, source).shown.map(place => place.written)
}

test "each place is shown once, most shared digits first" {
  source = "<p>Inflation was 5%, or 4<b>.</b>7%, or 4.73%, or four point seven per cent.</p>"
  expect written("4.73%", source) == ["4.73", "4.7", "four point seven", "5"]
  expect written("1,234,567", "<p>Inflation: 1,234,567</p>") == ["1,234,567"]
  expect written("78,412", `Inflation: 78\,412, or 78,**412**`) == ["78 412", "78,412"]
  expect places_of("4.7%", "Inflation: 4.7", name: "up-4.7.html").shown.size == 2
}

test "twenty places are shown, even if they look alike, and it says if there are more" {
  count = each(1, 19, 20, 21, 25, 500)
  part = each("Inflation was 4.7 per cent. ", "<p>Inflation was 4.7%</p>", "<td>4.7</td>")
  places = places_of("4.7%", "Inflation {part.repeat(count)}")
  expect places.shown.size == min(count, 20) and places.has_more == (count > 20)
}

test "the closest place is shown, however many come before it" {
  last = each("<p>4.73</p>", "<a href='4.73'>", "<!-- 4.73 -->")
  places = places_of("4.73%", "{"<p>Inflation was 4.7%</p>".repeat(30)}{last}")
  expect places.shown[0].written == "4.73" and places.has_more
}

test "a number that only one form of the page has isn't taken for another" {
  hidden = each("<script>[{"3.1,".repeat(200)}4.7]</script>", "<hr width=4.7>", "<!--4.7-->")
  places = places_of("4.7%", "<h1>Inflation</h1>{hidden}<td>4<b>.</b>7</td>")
  expect places.shown.size == 2

  // The first cell is only near a word with the tags in, and the second only with them out.
  (far, long_tag) = ("x ".repeat(60), "<i class='{"y".repeat(120)}'>")
  cells = "<a href=inflation></a><td>5</td>{far}Inflation{long_tag}<td>5</td>"
  expect written("4.7%", cells) == ["5", "5"]
}

table Part    | source: Str {
  paragraph   | "<p>LABEL rose 4.7 per cent &amp; more.</p>"
  bold        | "<p>LABEL: <b>4.7</b>%</p>"
  split       | "<p>LABEL 4<b>.</b>7</p>"
  escaped     | "<p>LABEL &#52;.7 &lt; 9</p>"
  spelled     | "<p>LABEL four point seven</p>"
  cell        | "<tr><td class=\"c2\">LABEL</td>\n<td>4.7</td></tr>"
  description | "<img src=\"a1.png\" alt='LABEL 4.7'>"
  link        | "<a href=\"/LABEL/4.7\">More</a>"
  comment     | "<!-- LABEL 4.7 -->"
  script      | "<script>LABEL = [3.1, 4.7]</script>"
  style       | "<style>.LABEL \{ width: 4.7em }</style>"
}

type Parts = List<Part> where it.size <= 20

fn label(position: Size) -> Text { "row{Char(u8('a' + position))}" }

// Whether the excerpt is of the number that follows this label. Others may be at its edges.
fn Occurrence.follows(self, label: Str) -> Bool {
  @excerpt.cut_text(label) is (before, some(after))
    and after.cut_text(@written) is (gap, some(_))
    and before.size + label.size + gap.size <= excerpt_bytes
}

test "wherever the figure is in a page, each place is shown just once" (parts: Parts, gap: Bool) {
  var source = "<title>Inflation</title>"
  for position, part in parts {
    source.add(part.source.replace("LABEL", label(position)))
    if gap { source.add("<p>{"x ".repeat(40)}</p>") }
  }

  for page in [copy source, "<rss><![CDATA[{source}]]></rss>"] {
    places = places_of("4.7%", page)
    expect places.shown.size == parts.size and not places.has_more
    for position in 0..parts.size { expect places.shown.any(it => it.follows(label(position))) }
  }
}

test "a file that's read both as HTML and as XML shows each place once" {
  source = each(
    "<kml><name>Inflation 4.7</name><Style id='a'/><name>Then 4.7 too</name></kml>",
    "<doc><p>Inflation 4.7</p><style face='normal'>Then 4.7 too</style></doc>",
  )
  expect written("4.7%", source) == ["4.7", "4.7"]
}

test "a page that's quoted in a feed or a JSON file has the same places" {
  source = each(
    "<rss>&lt;p&gt;Inflation 4.7&lt;/p&gt;&lt;p&gt;Then &lt;b&gt;4.7&lt;/b&gt;&lt;/p&gt;</rss>",
    `{"body": "<p>Inflation 4.7<\/p>\n<p class=\"a\">Then <b>4.7<\/b><\/p>"}`,
    `{"body": "\u003cp>Inflation 4.7\u003c/p>\u003cp>Then\u00a0: 4.7\u003c/p>"}`,
  )
  expect written("4.7%", source) == ["4.7", "4.7"]
}

test "a number that runs on from an escape is shown both as it's typed and as it's meant" {
  expect written("4.7%", `["Inflation\u00a04.7"]`).sorted() == ["04.7", "4.7"]
}
