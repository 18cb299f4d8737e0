// Helpers for search.tests and the other search_*.tests.
import ./occurrences { Locator, Occurrence }
import ./page { Page }
import ./samples { index_of }
import ./search { Match }

pub fn closest(one: Match, page: Page) -> Occurrence {
  var locator = Locator(page)
  locator.locate(one.hits).shown[0]
}

// Returns how a page writes the register's one figure, if it has it.
pub fn found(value: Str, source: Str, words: Str = "visitor;tourism", name: Str = "a") -> Text? {
  page = Page(name, source)
  matches = index_of(["a,\"{value}\",{words}"]).matches(page)
  closest(try matches.first(), page).written
}

// With the word so far off, it takes two digits to match.
pub fn far_from_word(source: Str) -> Text { "Tourism {"x ".repeat(100)} {source}" }

pub fn escaped(text: Str) -> Text {
  text.replace("&", "&amp;").replace("<", "&lt;").replace(">", "&gt;").replace("\"", "&quot;")
}

pub fn quoted(text: Str) -> Text {
  body = text.replace(`\`, `\\`).replace(`"`, `\"`).replace("/", `\/`).replace("\n", `\n`)
  "\"{body.replace("\u{a0}", `\u00a0`)}\""
}
