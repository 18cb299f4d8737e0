// Turns a file into the passages of text that anyone who fetches it could read.
//
// Where there are two ways to take a text, a wrong guess would let a figure out, so both forms are
// searched. These are the steps that give a file its forms:
// 1. `Page.new` decodes the file, and a UTF-16 one also as if 8-bit text had been added to it.
// 2. `add_source_and_contents` takes each decoding as markup, as a quoted page and as it stands.
// 3. `add_html_and_xml` takes markup with its CDATA closed and open, and as HTML and as XML.
//    `Document.each_form` then gives its text without the tags and with them. `add_quoted_pages`
//    repeats this step for a page that's quoted inside.
// 4. `add_typed_and_meant` turns each text from those steps into passages, with and without its
//    escapes, the spaces before its fraction signs, and the markup between its digits.
import html
import ./digit_markup
import ./encoding
import ./escapes
import ./markup { Document }
import ./opaque
import ./plain_text
import ./raw_text

pub type Page {
  pub readonly passages: List<Passage> = [],
  // There's more in it than the passages, such as a picture or compressed data.
  pub readonly is_opaque: Bool = false,
}

pub data Passage {
  text: Text,       // as `plain_text.simplify` leaves it
  is_markup: Bool,  // It still has its tags, which are full of digits, as in <h1 colspan=2>.
}

// How far to follow a page that's quoted in another. Each layer is searched in full.
const max_layers = 2

// A page's name is public too, so it's one of the passages.
pub fn Page.new(name: Str, bytes: [u8]) -> Page {
  claim result.has_text(name)
  claim result.is_opaque or result.has_text(html.unescape(encoding.decode(bytes)))

  var page = Page {}
  if opaque.readable_text(bytes) is some(source) {
    page.is_opaque = opaque.has_control_characters(source)
    page.add_source_and_contents(source)
    if encoding.decode_as_mixed(bytes) is some(mixed) and mixed != source {
      page.add_source_and_contents(mixed)
    }
  } else {
    page.is_opaque = true
  }

  page.add_typed_and_meant(name)
  page
}

spec fn Page.has_text(self, text: Str) -> Bool {
  any passage in @passages { passage.text == plain_text.simplify(text) }
}

fn Page.add_source_and_contents(edit self, source: Str) {
  is_markup = source.trim_prefix("\u{feff}").trim_start().starts_with("<")
  if source.has('<') { @add_html_and_xml(source, max_layers) }
  if not is_markup { @add_quoted_pages(source, max_layers) }

  // The source has whatever a browser would drop, such as a repeated attribute.
  unescaped = html.unescape(source)
  @add_typed_and_meant(unescaped, is_markup)
  @is_opaque = @is_opaque
    or @passages.any(passage => opaque.has_encoded_data(passage.text))
    or opaque.has_base64_run(source)
    or opaque.has_base64_run(escapes.unescape(unescaped))
}

fn Page.add_html_and_xml(edit self, source: Str, layers: Int) {
  // The tokenizer takes CDATA for a comment that ends at the first `>`, though it may hold a page.
  opened = with_cdata_opened(source)
  in_both_forms(source, opened, as_html => {
    // Nothing says for sure whether a file is HTML or XML.
    in_both_forms(as_html, raw_text.cut_short(as_html), markup => {
      document = Document(markup)
      document.each_form(text => @add_typed_and_meant(text))
      document.each_quotable_part(text => @add_quoted_pages(text, layers))
    })
  })

  // CDATA may also hold plain text, in which a `<` starts no tag.
  if opened is none { return }
  for part in source.split_text("<![CDATA[").list()[1..] {
    @add_typed_and_meant(part.cut_text("]]>").0)
  }
}

// Returns none if it has no CDATA.
fn with_cdata_opened(source: Str) -> Text? {
  if not source.contains("<![CDATA[") { return none }
  source.replace("<![CDATA[", "").replace("]]>", "")
}

const tag_or_escape_starts = ascii_set(`<&%\`)

// A feed, a JSON file, a script or an attribute may quote a page that has its own tags and escapes.
fn Page.add_quoted_pages(edit self, text: Str, layers: Int) {
  if layers <= 0 or text.find_in(tag_or_escape_starts) is none { return }

  inner = escapes.unescape(text)
  if inner.contains("</") or html.unescape(inner) != inner { @add_html_and_xml(inner, layers - 1) }
  if escapes.unescape(inner) != inner {
    @add_typed_and_meant(inner)
    @add_quoted_pages(inner, layers - 1)
  }
}

fn Page.add_typed_and_meant(edit self, text: Str, is_markup: Bool = false) {
  // What looks like an escape may not be one, as in "4.7%2027".
  in_both_forms(text, escapes.unescape_if_any(text), spaced => {
    // "4 ½" may be one number or two.
    in_both_forms(spaced, plain_text.close_up_fractions(spaced), form => {
      // "78~412" may be LaTeX or a range.
      simple = plain_text.simplify(form)
      joined = digit_markup.remove(simple)
      @passages.push(Passage { text: simple, is_markup })
      if take joined is some(other) { @passages.push(Passage { text: other, is_markup }) }
    })
  })
}

// Passes on a text, and then its other form if it has one.
fn in_both_forms(text: Str, other: Str?, add: fn(Str)) {
  add(text)
  if other is some(second) { add(second) }
}
