// Removes what LaTeX, RTF and Markdown put between a number's digits.
import unicode
import ./ascii { digits }

fn is_markup(char: Char) -> Bool { char is '\\' | '{' | '}' | '~' | '*' | '_' | '`' | '\u{60c}' }

fn is_in_gap(char: Char) -> Bool {
  is_markup(char) or char is ',' | '.' | '\'' | ' ' | ';' | ':' | '!'
}

// Turns LaTeX's 78{,}412 and Markdown's 78,**412** into 78,412. Returns none if the simplified text
// has nothing like that.
pub fn remove(simple: Str) -> Text? {
  var plain = "", copied: Size = 0, end: Size = 0
  while simple.bytes[end..].find_in(digits) is some(offset) {
    start = simple.skip(end + offset, digits)
    gap = unicode.split_prefix_where(simple[start..], is_in_gap).0
    end = start + gap.size
    if simple.get(end) is not some('0'..='9') or not gap.chars.any(is_markup) { continue }

    separator = separator_in(gap) else continue
    plain.add("{simple[copied..start]}{separator}")
    copied = end
  }

  if copied == 0 { none } else { plain + simple[copied..] }
}

// The markup of LaTeX, RTF and Markdown, and Arabic's comma, with what each shows as. The longer
// ones come first.
const shown_as: List<(Text, Text)> = [
  (`{\,}`, " "),
  (`{,}`, ","),
  (`{.}`, "."),
  (`\,`, " "),
  (`\;`, " "),
  (`\:`, " "),
  (`\ `, " "),
  (`\~`, " "),
  (`\.`, "."),
  (`\!`, ""),
  ("~~", ""),
  ("~", " "),
  ("*", ""),
  ("_", ""),
  ("`", ""),
  ("\u{60c}", ","),
]

// With no separator, only bold joins digits, since 78*412 is a product.
fn separator_in(gap: Str) -> Text? {
  var shown = Text(gap)
  for (markup, text) in shown_as { shown = shown.replace(markup, text) }
  if shown is "," | ", " | "." | " " | "'" or gap == "**" { shown } else { none }
}
