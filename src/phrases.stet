// A figure's words and phrases, in the form in which a page is searched for them.
import unicode
import ./plain_text

const joiners = ascii_set(" -_")

// Puts a simplified text in lower case, with one space for whatever joins two of its words. A
// figure's words and a page are compared in this form.
pub fn as_words(simple: Str) -> Text {
  var words = List<u8>()
  words.reserve(simple.size)
  for byte in simple.trim_chars(joiners).bytes {
    if not joiners.has(byte) {
      words.push(byte.lower_ascii())
    } else if words.last() != ' ' {
      words.push(' ')
    }
  }

  words.into_text() else panic("only ASCII bytes were changed")
}

// Reads the register's cell of words. Lists are pasted from documents, and a word that kept a
// bullet or a quotation mark would never be found.
pub fn parse(cell: Str) -> List<Text> {
  var words = List<Text>()
  if trim_punctuation(plain_text.simplify(cell)).lower_ascii() == "n/a" { return words }

  for line in unicode.split_where(cell, is_tab_or_line_break) {
    for phrase in plain_text.simplify(line).split_in(ascii_set(";,/|")) {
      trimmed = trim_punctuation(phrase)
      add_phrase(edit words, trimmed)
      each_word_trimmed = phrase.words().map(trim_punctuation).join(" ")
      if each_word_trimmed != trimmed { add_phrase(edit words, each_word_trimmed) }
    }
  }

  if not words.is_empty() { add_lone_signs(edit words, cell) }
  words
}

// A sign that's listed by itself beside other words, such as %, is meant as a word. Only `;`, `,`
// and LF set one apart, since what comes before a tab, for one, is likely to be a bullet.
fn add_lone_signs(edit words: List<Text>, cell: Str) {
  for line in cell.split('\n') {
    for item in plain_text.simplify(line).split_in(ascii_set(";,")) {
      if trim_punctuation(item).is_empty() { add_phrase(edit words, item) }
    }
  }
}

// Reads the cell as the gate did before it ignored punctuation. Sign-offs from then name a figure
// by these words, so any change to them would withdraw those sign-offs.
pub fn as_in_old_records(cell: Str) -> List<Text> {
  var words = List<Text>()
  for phrase in plain_text.simplify(cell.replace("\n", ";")).split_in(ascii_set(";,")) {
    add_phrase(edit words, phrase)
  }

  words
}

// A page may close up a phrase's gaps, as in "nonfood prices" or nonFoodPrices.
fn add_phrase(edit words: List<Text>, phrase: Str) {
  spaced = as_words(phrase)
  if spaced.is_empty() { return }

  words.push_unique(spaced)
  words.push_unique(as_words(phrase.replace("-", "")))
  words.push_unique(spaced.replace(" ", ""))
}

fn is_tab_or_line_break(char: Char) -> Bool {
  char is '\t'..='\r' | '\u{85}' | '\u{2028}' | '\u{2029}'
}

fn trim_punctuation(text: Str) -> Str { unicode.trim_where(text, is_punctuation) }

// US$ keeps its sign, or it would be found in "business". Word's bullets are private characters.
fn is_punctuation(char: Char) -> Bool {
  match unicode.category(char) {
    :currency_symbol => false
    :private_use | :space_separator => true
    else => unicode.is_punctuation_or_symbol(char)
  }
}
