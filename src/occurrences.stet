// Works out the places where a figure is in a page, for its note.
//
// A page is searched in several forms, so most places are found more than once. A passage doesn't
// record where its text came from, so places are told apart by the text around them.
import html
import ./ascii
import ./digit_markup
import ./escapes
import ./page { Page }
import ./plain_text
import ./reading { Reading }

pub data Occurrence {
  written: Text,  // the number as the page has it
  excerpt: Text,  // the same, with the text around it
}

// Those that share most digits with the figure come first.
pub data Occurrences { shown: List<Occurrence>, has_more: Bool = false }

const max_shown = 20
const excerpt_bytes = 60

// A reading that matches a figure, and the position of its passage in the page.
pub data Hit { passage: Size, reading: Reading, shared_digits: Int }

// Each passage's closest hits, best first. One more is kept than is shown, to tell if there's more.
pub type Hits { by_passage: Map<Size, List<Hit>> = Map() }

pub fn Hits.new() -> Hits { Hits {} }

pub fn Hits.has_room_for(self, hit: Hit) -> Bool {
  kept = @by_passage.get(hit.passage) else return true
  kept.size <= max_shown or kept[max_shown].shared_digits < hit.shared_digits
}

pub fn Hits.add(edit self, hit: Hit) {
  edit kept = @by_passage.get_or_insert(hit.passage, [])
  if kept.find_where(other => overlap(other.reading, hit.reading)) is some(at) {
    if kept[at].shared_digits >= hit.shared_digits { return }
    _ = kept.remove(at)
  }

  kept.insert(kept.count(other => other.shared_digits >= hit.shared_digits), hit)
  kept.truncate(max_shown + 1)
}

fn overlap(a: Reading, b: Reading) -> Bool { a.start < b.end and b.start < a.end }

// Two hits in one passage are never the same place, however alike they look.
data Place { context: Context, passages: Set<Size> }

// Several figures may match one number, so its context is kept, by its passage and its start.
pub type Locator { page: read Page, contexts: Map<(Size, Size), Context> = Map() }

pub fn Locator.new(page: Page) -> Locator { Locator { page } }

pub fn Locator.locate(edit self, hits: Hits) -> Occurrences {
  page = @page
  var places = List<Place>(), shown = List<Occurrence>()
  for hit in hits.by_passage.values().join([]).sorted_by(hit => -hit.shared_digits) {
    text = page.passages[hit.passage].text
    start = hit.reading.start
    context = @contexts.get_or_insert_by((hit.passage, start), () => Context(text, start))
    known = places.find_where(it => not it.passages.has(hit.passage) and it.context.fits(context))
    if known is some(at) {
      places[at].passages.add(hit.passage)
      continue
    }

    if shown.size == max_shown { return Occurrences { shown, has_more: true } }

    places.push(Place { context, passages: Set.of([hit.passage]) })
    shown.push(Occurrence {
      written: text[start..hit.reading.end],
      excerpt: hit.reading.with_margin(text, excerpt_bytes).trim(),
    })
  }

  Occurrences { shown }
}

// The text on each side of a number's start, less whatever differs between the forms of a page.
data Context { is_in_tag: Bool, before: Text, after: Text }

const window_bytes = 400
const context_bytes = 40

fn Context.new(text: Str, start: Size) -> Context {
  earlier = unquoted(text[..start].last_bytes(window_bytes))
  later = unquoted(text[start..].first_bytes(window_bytes))

  // One form of a page has only the letters of its tags.
  if earlier.cut_last('<') is (_, some(tag)) and is_tag(tag) and not tag.has('>') {
    rest = later.cut_in(ascii_set("<>")).0
    return Context { is_in_tag: true, before: letters_of(tag), after: letters_of(rest) }
  }

  before = without_tags(earlier)
  Context {
    is_in_tag: false,
    before: (before.cut_last('>').1 else before).last_bytes(context_bytes),
    after: without_tags(later).cut('>').0.first_bytes(context_bytes),
  }
}

// One form may have less of the text than another, as a quoted page does.
fn Context.fits(self, other: Context) -> Bool { @contains(other) or other.contains(self) }

fn Context.contains(self, part: Context) -> Bool {
  @is_in_tag == part.is_in_tag and @before.ends_with(part.before) and @after.starts_with(part.after)
}

const escape_starts = ascii_set(`&%\`)

// The tokenizer takes CDATA for a comment.
const cdata_edges = ["<![cdata[", "<!--[cdata[", "]]>", "]]-->"]

fn unquoted(text: Str) -> Text {
  var plain = text.lower_ascii()
  if text.bytes.find_in(escape_starts) is not none {
    plain = plain_text.simplify(html.unescape(escapes.unescape(text))).lower_ascii()
  }

  if plain.has('[') or plain.has(']') {
    for edge in cdata_edges { plain = plain.replace(edge, "") }
  }

  digit_markup.remove(plain) else plain
}

// This is given what follows a `<`.
fn is_tag(text: Str) -> Bool { text.get(0) is some('a'..='z' | '/' | '!' | '?') }

fn letters_of(text: Str) -> Text { text.split_in(ascii.non_letters).join("") }

// Drops the tags and the spaces. A `>` is left at each edge of what isn't visible, such as a
// script.
fn without_tags(markup: Str) -> Text {
  var text = ""
  for position, piece in markup.split_text("<") {
    if position == 0 or not is_tag(piece) {
      text.add(piece)
      continue
    }

    (tag, rest) = piece.cut('>')
    is_edge = ["script", "style", "!--"].any(name => tag.trim_prefix("/").starts_with(name))
    if is_edge or rest is none { text.push('>') }
    text.add(rest else "")
  }

  text.replace(" ", "")
}
