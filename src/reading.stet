// A number that has been found in a text, in digits or in words.
import ./number { Number }

// One way to read the bytes from `start` up to `end`.
pub data Reading { number: Number, start: Size, end: Size }

// Returns the reading's text, with up to `margin` bytes on each side.
pub fn Reading.with_margin(self, text: Str, margin: Size) -> Str {
  before = text[..@start].last_bytes(margin)
  after = text[@end..].first_bytes(margin)
  text[@start - before.size..@end + after.size]
}
