import ./samples { Encoding }

// The passages of the page's contents, without its markup and its name.
fn prose(source: Str) -> Text {
  passages = Page("a", source).passages.filter(passage => not passage.is_markup)
  passages[..passages.size - 1].map(passage => passage.text.trim()).join("|")
}

test "plain text is one passage, and the name is another" {
  expect Page("cpi-4.7.csv", "a,1\nb,2").passages == [
    Passage { text: "a,1 b,2", is_markup: false },
    Passage { text: "cpi-4.7.csv", is_markup: false },
  ]
}

test "tags and comments inside a number don't hide it" {
  expect prose("<p>4<b>.</b><!--x-->7</p>") == "4.7|4 . 7|<p>4<b>.<b><!--x-->7<p>"
}

test "cells stay apart" {
  expect prose("<tr><td>4</td><td>7</td></tr>") == "4 7|<tr><td>4<td><td>7<td><tr>"
}

test "entities and escapes are undone" {
  expect prose("<p>1&nbsp;234&#44;5</p>") == "1 234,5|<p>1 234,5<p>"
  expect prose(`{"n": "1\u00a0234"}`) == `{"n": "1\u00a0234"}|{"n": "1 234"}`
}

test "scripts and descriptions are kept in their places, without the numbers of the layout" {
  source = `<p class="col-5">Up<img alt="by 5"><script>n = 6</script><style>p{top:7}</style>`
  expect prose(source) == `Up|<p class col>Up<img alt"by 5"><script>n = 6<script><style><style>`
}

test "the whole source is kept, even what a browser would drop" {
  expect Page("a", "<p id=1 id=4.7").passages
    .has(Passage { text: "<p id=1 id=4.7", is_markup: true })
}

test "pictures, archives and PDFs are opaque, even inside a page" {
  source = each("PK\u{3}\u{4}\0", "%PDF-1.4 plain", `<img src="data:image/png;base64,AAAA">`)
  expect Page("a", source).is_opaque
}

test "a page that's saved as a mail or a single file is opaque" {
  source = "Content-Type: text/html\r\nContent-Transfer-Encoding: base64\r\n\r\nMSwyMzQsNTY3\r\n"
  expect Page("release.mht", source).is_opaque
}

test "data that's labeled as encoded is opaque, however the label is typed, and talk of it isn't" {
  gap = each("", " ", "\r\n\t")
  (label, is_encoded) = each(
    ("<img src='data:image/png;{gap}base64{gap},AAAA'>", true),
    ("<img src='data:image/png&#59;{gap}base64,AAAA'>", true),
    ("<a href='?picture=data%3Aimage%2Fpng%3Bbase64%2CAAAA'>", true),
    ("Content-Transfer-Encoding:{gap}base64", true),
    ("Content-Transfer-Encoding:{gap}quoted-printable", true),
    ("Content-Transfer-Encoding:{gap}8bit", false),
    ("<p>The API uses{gap}base64, or quoted-printable.</p>", false),
  )
  source = each(label, label.upper_ascii())
  expect Page("a", source).is_opaque == is_encoded
}

const base64 = "ABCDEFGHIJKLMNOPQRSTUVWXYZabcdefghijklmnopqrstuvwxyz0123456789+/"

type RunSize = Int where 0 <= it <= 1_100

test "a text file is opaque just when it has a run of 1,000 base64 characters" (
  sizes: [RunSize; 3],
) {
  for last in [sizes[2], 999, 1_000] {
    runs = [sizes[0], sizes[1], last].map(size => Text(base64.repeat(18)[..size]))
    for gap in [" ", "\n", "=", "-", "_", "é", "४", "\u{200b}", "<b>"] {
      expect Page("a", runs.join(gap)).is_opaque == runs.any(run => run.size >= 1_000)
    }
  }
}

test "such a run counts at every distance from the file's start" {
  for offset in 0..=2_000 {
    before = " ".repeat(offset)
    expect opaque.has_base64_run("{before}{"A".repeat(1_000)}")
    expect not opaque.has_base64_run("{before}{"A".repeat(999)}")
  }
}

test "such a run counts wherever it is, and however it's encoded or escaped" {
  size = each(999, 1_000)
  run = base64.repeat(16)[..size]
  source = each(
    "<script>show('{run}')</script>",
    "<img data-picture='{run}=='>",
    "<style>/* {run} */</style>",
    "[\"{run.replace("/", `\/`).replace("+", `\u002B`)}\"]",
    "<a href='?picture={run.replace("/", "%2F")}'>",
    "<picture>{run.replace("+", "&#43;")}</picture>",
  )
  in_utf16 = Encoding.utf16_le.file_of(source)
  for bytes in [source.bytes, in_utf16[..]] { expect Page("a", bytes).is_opaque == (size == 1_000) }
}

test "text isn't opaque, whatever its encoding" {
  expect not Page("a", "").is_opaque
  expect not Page("a", "a\tb\r\n").is_opaque
  expect not Page("a", [0xff, 0xfe, '4', 0]).is_opaque
}

test "a long file is opaque just when it has a zero, wherever that is" {
  filler = "é".repeat(40_000)
  expect not Page("a", "x{filler}").is_opaque
  expect Page("a", each("\0{filler}", "{filler}\0")).is_opaque
}

test "any file can be read" (name: Text, bytes: List<u8>) {
  expect not Page(name, bytes).passages.is_empty()
}
