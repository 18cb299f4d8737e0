// Turns a file into the passages of text that anyone who fetches it could read.
import html
import unicode
import ./ascii { non_letters }
import ./digit_markup
import ./encoding
import ./escapes
import ./plain_text { block_edge }
import ./raw_text
import ./spelled

pub type Page {
  pub readonly passages: List<Passage> = [],
  // There's more in it than the passages, such as a picture or compressed data.
  pub readonly is_opaque: Bool = false,
}

pub data Passage {
  text: Text,       // as `plain_text.simplify` leaves it
  is_markup: Bool,  // It still has its tags, which are full of digits, as in <h1 colspan=2>.
}

// How far to follow a page that's quoted in another. Each layer is searched in full.
const max_layers = 2

// A page's name is public too, so it's one of the passages.
pub fn Page.new(name: Str, bytes: [u8]) -> Page {
  claim result.has_text(name)
  claim result.is_opaque or result.has_text(html.unescape(encoding.decode(bytes)))

  var page = Page {}
  if readable_text(bytes) is some(source) {
    page.is_opaque = source.find_in(control_characters) is not none
    page.add_source(source)
    if encoding.decode_as_mixed(bytes) is some(mixed) and mixed != source { page.add_source(mixed) }
  } else {
    page.is_opaque = true
  }

  page.add(name)
  page
}

fn Page.add_source(edit self, source: Str) {
  is_markup = source.trim_prefix("\u{feff}").trim_start().starts_with("<")
  if source.has('<') { @add_html(source, max_layers) }
  if not is_markup { @add_quoted(source, max_layers) }

  // The source has whatever a browser would drop, such as a repeated attribute.
  unescaped = html.unescape(source)
  @add(unescaped, is_markup)
  @is_opaque = @is_opaque
    or @passages.any(passage => has_encoded_data(passage.text))
    or has_base64_run(source)
    or has_base64_run(escapes.unescape(unescaped))
}

// The start of a video is enough to show that it's binary, and decoding the rest would take
// seconds.
const head_bytes = 65_536

fn readable_text(bytes: [u8]) -> Text? {
  if bytes.size > head_bytes and is_binary(encoding.decode(bytes[..head_bytes])) { return none }

  source = encoding.decode(bytes)
  if is_binary(source) { none } else { source }
}

fn is_binary(text: Str) -> Bool { text.has('\0') or text.first_bytes(1024).contains("%PDF-") }

spec fn Page.has_text(self, text: Str) -> Bool {
  any passage in @passages { passage.text == plain_text.simplify(text) }
}

const control_characters = ascii_set_where(c => c < ' ' and c is not '\t'..='\r')

// Looks for the label of a data URL, or of a part of a saved mail or a single-file web page.
fn has_encoded_data(text: Str) -> Bool {
  lower = text.lower_ascii()
  if not lower.contains("base64") and not lower.contains("quoted-printable") { return false }

  unspaced = lower.replace(" ", "")
  [";base64,", "transfer-encoding:base64", "transfer-encoding:quoted-printable"].any(
    label => unspaced.contains(label)
  )
}

const base64_characters = ascii_set_where(c => c is 'a'..='z' | 'A'..='Z' | '0'..='9' | '+' | '/')
const min_base64_run = 1_000

// A notebook's picture has no label. This isn't for passages, where the values of a data file may
// have been joined into one run.
fn has_base64_run(text: [u8]) -> Bool {
  // A run that's long enough has to cover one of these places.
  for at in 0..text.size by min_base64_run {
    end = text.skip(at, base64_characters)
    if end >= min_base64_run and text.skip(end - min_base64_run, base64_characters) == end {
      return true
    }
  }

  false
}

// What looks like an escape may not be one, as in "4.7%2027", so both forms are kept.
fn Page.add(edit self, text: Str, is_markup: Bool = false) {
  @add_simplified(text, is_markup)
  if text.has('%') or text.has('\\') {
    unescaped = escapes.unescape(text)
    if unescaped != text { @add_simplified(unescaped, is_markup) }
  }
}

// "4 ½" may be one number or two, so that's kept in both forms too.
fn Page.add_simplified(edit self, text: Str, is_markup: Bool) {
  @add_passage(plain_text.simplify(text), is_markup)
  if plain_text.close_up_fractions(text) is some(closed) {
    @add_passage(plain_text.simplify(closed), is_markup)
  }
}

// So is "78~412", which may be LaTeX or a range.
fn Page.add_passage(edit self, take simple: Text, is_markup: Bool) {
  unmarked = digit_markup.remove(simple)
  @passages.push(Passage { text: simple, is_markup })
  if take unmarked is some(text) { @passages.push(Passage { text, is_markup }) }
}

// A feed, a JSON file, a script or an attribute may quote a page that has its own tags and escapes.
fn Page.add_quoted(edit self, text: Str, layers: Int) {
  if layers <= 0 or text.find_in(tag_or_escape_starts) is none { return }

  inner = escapes.unescape(text)
  if inner.contains("</") or html.unescape(inner) != inner { @add_html(inner, layers - 1) }
  if escapes.unescape(inner) != inner {
    @add(inner)
    @add_quoted(inner, layers - 1)
  }
}

const tag_or_escape_starts = ascii_set(`<&%\`)

// The tokenizer takes CDATA for a comment that ends at the first `>`. What's in it may be a page or
// plain text, so it's also read as each of those.
fn Page.add_html(edit self, source: Str, layers: Int) {
  @add_markup(source, layers)
  if source.contains("<![CDATA[") {
    @add_markup(source.replace("<![CDATA[", "").replace("]]>", ""), layers)
    for part in source.split_text("<![CDATA[").list()[1..] { @add(part.cut_text("]]>").0) }
  }
}

// Nothing says for sure whether a file is HTML or XML, so it's read as both where they differ.
fn Page.add_markup(edit self, source: Str, layers: Int) {
  @add_tokens(source, layers)
  if raw_text.cut_short(source) is some(as_xml) { @add_tokens(as_xml, layers) }
}

// The visible text is added by itself. It's then added with the tags, descriptions, comments and
// scripts in their places, since a word in one may be near a number in another.
fn Page.add_tokens(edit self, source: Str, layers: Int) {
  var visible = Visible {}, in_place = InPlace {}, hidden = List<Text>(), open_tag = ""
  for token in html.tokenizer(source) {
    match token {
      :start(tag) => {
        for (name, value) in tag.attributes {
          if holds_content(name) { hidden.push(value) }
        }

        in_place.add_tag(tag.name, tag.attributes)
        visible.pass_tag(tag.name)
        open_tag = copy tag.name
      }
      :end(name) => {
        in_place.add_tag(name, [])
        visible.pass_tag(name)
        open_tag.clear()
      }
      :text(_) if open_tag == "style" => {}
      :text(text) => {
        in_place.add(text)
        if open_tag == "script" { hidden.push(text) } else { visible.add(text) }
      }
      :comment(comment) => {
        in_place.add("<!--{comment}-->")
        visible.pass_tag("")
        hidden.push(comment)
      }
    }
  }

  @add(visible.joined)
  if visible.digits_apart.size != visible.joined.size { @add(visible.digits_apart) }
  if not is_same_text(visible.apart, visible.joined) { @add(visible.apart) }
  @add(in_place.whole)
  if in_place.without_values is some(text) { @add(text) }

  @add_quoted(visible.joined, layers)
  for text in hidden { @add_quoted(text, layers) }
}

fn is_same_text(a: Str, b: Str) -> Bool {
  plain_text.simplify(a).trim() == plain_text.simplify(b).trim()
}

// A style sheet decides whether <span>4</span><span>7</span> is one number or two. So the text is
// kept in three forms.
type Visible {
  joined: Text = "",        // across such tags
  apart: Text = "",         // with a space for each
  digits_apart: Text = "",  // with a space only for those between two digits
  is_after_tag: Bool = false,
}

fn Visible.pass_tag(edit self, name: Str) {
  if starts_new_line(name) {
    @joined.push(block_edge)
    @digits_apart.push(block_edge)
    @apart.push(block_edge)
  } else {
    @apart.push(' ')
  }

  @is_after_tag = true
}

fn Visible.add(edit self, text: Str) {
  if @is_after_tag
      and is_digit(@joined.last_bytes(4).char_list().last())
      and is_digit(text.chars.first()) {
    @digits_apart.push(' ')
  }

  @joined.add(text)
  @apart.add(text)
  @digits_apart.add(text)
  @is_after_tag = false
}

fn is_digit(char: Char?) -> Bool { unicode.digit_value(char else return false) is not none }

// The digits of a data file's values may push a word away from a number. So a page that has such
// values is also kept without their numbers.
type InPlace { whole: Text = "", without_values: Text? = none }

fn InPlace.add(edit self, text: Str) {
  @whole.add(text)
  if edit @without_values is some(shorter) { shorter.add(text) }
}

fn InPlace.add_tag(edit self, name: Str, attributes: [(Text, Text)]) {
  has_value = attributes.any(((key, _)) => holds_content(key) and not is_description(key))
  if has_value and @without_values is none { @without_values = @whole }

  write_tag(edit @whole, name, attributes, holds_content)
  if edit @without_values is some(shorter) {
    write_tag(edit shorter, name, attributes, is_description)
  }
}

// Only some attributes keep their numbers, since those in the rest of a tag are mostly layout.
fn write_tag(edit text: Text, name: Str, attributes: [(Text, Text)], keeps: fn(Str) -> Bool) {
  text.push('<')
  add_without_numbers(edit text, name)
  for (attribute, value) in attributes {
    add_without_numbers(edit text, attribute)
    if keeps(attribute) { text.add("\"{value}\"") } else { add_without_numbers(edit text, value) }
  }

  text.push('>')
}

fn add_without_numbers(edit text: Text, markup: Str) {
  for word in markup.split_in(non_letters) {
    if word.is_empty() or spelled.value_of(word.lower_ascii()) is not none { continue }
    if not text.ends_with("<") { text.push(' ') }
    text.add(word)
  }
}

// The tokenizer puts names in lower case, so this covers SDMX's OBS_VALUE.
fn holds_content(attribute: Str) -> Bool {
  is_description(attribute) or attribute.ends_with("value")
}

fn is_description(attribute: Str) -> Bool {
  attribute is "alt" | "title" | "content" | "value" | "placeholder" | "label" | "summary"
    or attribute == "srcdoc"
    or attribute.starts_with("data-")
    or attribute.starts_with("aria-")
}

const block_tags: Set<Text> = Set.of(
  """
    address article aside blockquote br caption dd details div dl dt figcaption figure footer form
    h1 h2 h3 h4 h5 h6 header hr li main nav ol option p pre section summary table td text th title
    tr ul
    """.words()
    .map(word => Text(word))
)

fn starts_new_line(tag: Str) -> Bool { block_tags.has(tag) }
