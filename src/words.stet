// Steps through the words of a text that's in lower case, with single spaces.
import ./ascii { small_letters }
import ./number { scale_of }
import ./reading { Reading }

pub data Word { text: Str, end: Size }

pub fn word_at(text: Str, start: Size) -> Word {
  end = text.skip(start, small_letters)
  Word { text: text[start..end], end }
}

// Returns the word that follows a single space or hyphen at `end`.
pub fn next_word(text: Str, end: Size) -> Word? {
  if text.get(end) is some(' ' | '-') { word_at(text, end + 1) } else { none }
}

// Returns where these words end, if they come next.
pub fn skip_words(text: [u8], end: Size, words: [Str]) -> Size? {
  var at = end
  for expected in words {
    if text.get(at) is not some(' ' | '-') { return none }
    start = at + 1
    at = text.skip(start, small_letters)
    if text[start..at] != expected.bytes { return none }
  }

  at
}

// Reads the " million" of 1.2 million, and returns its power of ten and its end.
pub fn scale_word_at(text: [u8], at: Size) -> (Int, Size)? {
  start = if text.get(at) is some(' ' | '-') { at + 1 } else { at }
  end = text.skip(start, small_letters)
  (try scale_of(try text[start..end].utf8()), end)
}

// Reports the number with any scale that follows it, and then by itself.
pub fn push_with_scale(text: [u8], reading: Reading, edit readings: List<Reading>) {
  if scale_after(text, reading.end) is some((power, end)) {
    readings.push(Reading { ..reading, number: reading.number.scaled(power), end })
  }

  readings.push(reading)
}

// Reads " million" or " of a million", and returns its power of ten and its end.
pub fn scale_after(text: [u8], end: Size) -> (Int, Size)? {
  scale_word_at(text, skip_words(text, end, ["of", "a"]) else end)
}
