// HTML takes all that follows <style> or <script> for raw text, up to the end tag. In XML those are
// elements like any other, which may be empty or hold a page's words.
import html
import html/css_syntax
import html/scan

// Puts an end tag straight after each such start tag that only makes sense as XML, so that the
// tokenizer reads on as usual. Returns none if there's no such tag.
pub fn cut_short(source: Str) -> Text? {
  var changed = "", rest = source, tokens = html.tokenizer(source)

  // Where the last style element that wasn't a sheet ends. One inside it isn't a sheet either, and
  // looking at each would take quadratic time.
  var plain_until = 0
  while tokens.next() is some(token) {
    :start(tag) = token else continue
    at = source.size - rest.size + tokens.position
    if tag.is_self_closing {
      if not starts_raw_text(tag.name) { continue }
    } else if tag.name != "style" {
      continue
    } else if at > plain_until {
      end = scan.raw_text_end(source, at, "style")
      if is_style_sheet(source[at..end]) { continue }
      plain_until = end
    }

    changed.add("{rest[..tokens.position]}</{tag.name}>")
    rest = source[at..]
    tokens = html.tokenizer(rest)
  }

  if changed.is_empty() { none } else { changed + rest }
}

fn starts_raw_text(tag: Str) -> Bool {
  tag is "style" | "script" | "title" | "textarea" | "iframe" | "xmp" | "noembed" | "noframes"
}

const wrappers = ["<![CDATA[", "]]>", "<!--", "-->"]
const closers = ascii_set("}; \t\r\n")

// A sheet has no tags, and ends with a block of declarations unless it's only an @import or the
// like.
fn is_style_sheet(contents: Str) -> Bool {
  var css = css_syntax.strip_comments(contents)
  for wrapper in wrappers { css = css.replace(wrapper, "") }
  if css_syntax.find_outside(css, "<") < css.size { return false }

  (_, some(block)) = css.cut_last('{') else return css.is_blank() or css.trim().starts_with("@")
  (declarations, after) = block.cut('}')
  (declarations.is_blank() or declarations.has(':'))
    and (after else "").trim_chars(closers).is_empty()
}
