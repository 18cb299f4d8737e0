// A figure's words and phrases, in the form in which a page is searched for them.

const joiners = ascii_set(" -_")

// Puts a simplified text in lower case, with one space for whatever joins two of its words. A
// figure's words and a page are compared in this form.
pub fn as_words(simple: Str) -> Text {
  var words = List<u8>()
  words.reserve(simple.size)
  for byte in simple.trim_chars(joiners).bytes {
    if not joiners.has(byte) {
      words.push(byte.lower_ascii())
    } else if words.last() != ' ' {
      words.push(' ')
    }
  }

  words.into_text() else panic("only ASCII bytes were changed")
}
