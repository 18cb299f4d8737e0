// Turns a file's bytes into text, whichever way it's encoded.

// Reads UTF-8, or UTF-16 with a byte-order mark. A byte that isn't UTF-8 is taken as Windows-1252,
// so a page that mixes the two still has its no-break spaces and apostrophes.
pub fn decode(bytes: [u8]) -> Text {
  (order, rest) = cut_byte_order_mark(bytes) else return decode_8_bit(bytes)
  Text.from_utf16(List.filled_by(rest.size / 2, i => order.unit(rest[2 * i], rest[2 * i + 1])))
}

type ByteOrder = little | big

fn cut_byte_order_mark(bytes: [u8]) -> (ByteOrder, [u8])? {
  if bytes.strip_prefix([0xff, 0xfe]) is some(rest) { return (:little, rest) }
  (:big, try bytes.strip_prefix([0xfe, 0xff]))
}

fn ByteOrder.unit(self, first: u8, second: u8) -> u16 {
  match self {
    :little => u16(second) * 256 + u16(first)
    :big => u16(first) * 256 + u16(second)
  }
}

// Reads a UTF-16 file that may have had 8-bit text added to it. Returns none if it isn't UTF-16.
// Chinese looks like such text too, so this is no substitute for `decode`.
pub fn decode_as_mixed(bytes: [u8]) -> Text? {
  (order, body) = try cut_byte_order_mark(bytes)
  var units = List<u16>(), rest = body

  // Only UTF-16 has zeros, so they show where its pairs are, even after an odd number of bytes.
  while not rest.is_empty() {
    end = match order {
      :little => min(rest.find_or_end(0) + 1, rest.size)
      :big => rest[1..].find_or_end(0) + 1
    }

    add_run(edit units, rest[..end], order)
    rest = rest[end..]
  }

  Text.from_utf16(units)
}

// The run's only zero, if any, is the high byte of its last character, or in big-endian its first.
fn add_run(edit units: List<u16>, run: [u8], order: ByteOrder) {
  if looks_8_bit(run) {
    units.extend(decode_8_bit(run.trim_chars("\0")).to_utf16())
    return
  }

  // A byte that's left over is at the end that's away from the zero.
  has_odd = run.size % 2 == 1
  start = if has_odd and order is :little { 1 } else { 0 }
  if start > 0 and run[0] != 0 { units.push(run[0]) }
  for at in start..run.size - 1 by 2 { units.push(order.unit(run[at], run[at + 1])) }
  if has_odd and order is :big and run.last() is some(last) and last != 0 { units.push(last) }
}

// In UTF-16, every other byte of Hindi, Arabic or curly quotes is a space, a tab or a control code.
fn looks_8_bit(run: [u8]) -> Bool {
  for at in 1..run.size {
    if run[at - 1..=at].all(byte => byte > ' ' or byte is '\r' | '\n') { return true }
  }

  false
}

fn decode_8_bit(bytes: [u8]) -> Text {
  if bytes.utf8() is some(valid) { return valid }

  var text = "", at = 0
  while at < bytes.size {
    (char, size) = bytes.decode_char(at) else (from_windows_1252(bytes[at]), 1)
    text.push_char(char)
    at += size
  }

  text
}

// The bytes from 0x80 to 0x9f, which are control characters in Latin-1.
const windows_extras = "€\u{81}‚ƒ„…†‡ˆ‰Š‹Œ\u{8d}Ž\u{8f}\u{90}‘’“”•–—˜™š›œ\u{9d}žŸ".char_list()

fn from_windows_1252(byte: u8) -> Char {
  if 0x80 <= byte <= 0x9f { windows_extras[byte - 0x80] } else { Char(byte) }
}
