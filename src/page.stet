// Turns a file into the passages of text that anyone who fetches it could read.
import html
import ./digit_markup
import ./encoding
import ./escapes
import ./markup { Document }
import ./opaque
import ./plain_text
import ./raw_text

pub type Page {
  pub readonly passages: List<Passage> = [],
  // There's more in it than the passages, such as a picture or compressed data.
  pub readonly is_opaque: Bool = false,
}

pub data Passage {
  text: Text,       // as `plain_text.simplify` leaves it
  is_markup: Bool,  // It still has its tags, which are full of digits, as in <h1 colspan=2>.
}

// How far to follow a page that's quoted in another. Each layer is searched in full.
const max_layers = 2

// A page's name is public too, so it's one of the passages.
pub fn Page.new(name: Str, bytes: [u8]) -> Page {
  claim result.has_text(name)
  claim result.is_opaque or result.has_text(html.unescape(encoding.decode(bytes)))

  var page = Page {}
  if opaque.readable_text(bytes) is some(source) {
    page.is_opaque = opaque.has_control_characters(source)
    page.add_source(source)
    if encoding.decode_as_mixed(bytes) is some(mixed) and mixed != source { page.add_source(mixed) }
  } else {
    page.is_opaque = true
  }

  page.add(name)
  page
}

fn Page.add_source(edit self, source: Str) {
  is_markup = source.trim_prefix("\u{feff}").trim_start().starts_with("<")
  if source.has('<') { @add_html(source, max_layers) }
  if not is_markup { @add_quoted(source, max_layers) }

  // The source has whatever a browser would drop, such as a repeated attribute.
  unescaped = html.unescape(source)
  @add(unescaped, is_markup)
  @is_opaque = @is_opaque
    or @passages.any(passage => opaque.has_encoded_data(passage.text))
    or opaque.has_base64_run(source)
    or opaque.has_base64_run(escapes.unescape(unescaped))
}

spec fn Page.has_text(self, text: Str) -> Bool {
  any passage in @passages { passage.text == plain_text.simplify(text) }
}

// What looks like an escape may not be one, as in "4.7%2027", so both forms are kept.
fn Page.add(edit self, text: Str, is_markup: Bool = false) {
  @add_simplified(text, is_markup)
  if text.has('%') or text.has('\\') {
    unescaped = escapes.unescape(text)
    if unescaped != text { @add_simplified(unescaped, is_markup) }
  }
}

// "4 ½" may be one number or two, so that's kept in both forms too.
fn Page.add_simplified(edit self, text: Str, is_markup: Bool) {
  @add_passage(plain_text.simplify(text), is_markup)
  if plain_text.close_up_fractions(text) is some(closed) {
    @add_passage(plain_text.simplify(closed), is_markup)
  }
}

// So is "78~412", which may be LaTeX or a range.
fn Page.add_passage(edit self, take simple: Text, is_markup: Bool) {
  unmarked = digit_markup.remove(simple)
  @passages.push(Passage { text: simple, is_markup })
  if take unmarked is some(text) { @passages.push(Passage { text, is_markup }) }
}

// A feed, a JSON file, a script or an attribute may quote a page that has its own tags and escapes.
fn Page.add_quoted(edit self, text: Str, layers: Int) {
  if layers <= 0 or text.find_in(tag_or_escape_starts) is none { return }

  inner = escapes.unescape(text)
  if inner.contains("</") or html.unescape(inner) != inner { @add_html(inner, layers - 1) }
  if escapes.unescape(inner) != inner {
    @add(inner)
    @add_quoted(inner, layers - 1)
  }
}

const tag_or_escape_starts = ascii_set(`<&%\`)

// The tokenizer takes CDATA for a comment that ends at the first `>`. What's in it may be a page or
// plain text, so it's also read as each of those.
fn Page.add_html(edit self, source: Str, layers: Int) {
  @add_markup(source, layers)
  if source.contains("<![CDATA[") {
    @add_markup(source.replace("<![CDATA[", "").replace("]]>", ""), layers)
    for part in source.split_text("<![CDATA[").list()[1..] { @add(part.cut_text("]]>").0) }
  }
}

// Nothing says for sure whether a file is HTML or XML, so it's read as both where they differ.
fn Page.add_markup(edit self, source: Str, layers: Int) {
  @add_tokens(source, layers)
  if raw_text.cut_short(source) is some(as_xml) { @add_tokens(as_xml, layers) }
}

fn Page.add_tokens(edit self, source: Str, layers: Int) {
  document = Document(source)
  for text in document.forms() { @add(text) }
  for text in document.quotable_parts() { @add_quoted(text, layers) }
}
