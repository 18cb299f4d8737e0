// Undoes the escapes of URLs and scripts. The html package has those of HTML.
import ./encoding

// Undoes the %20 of a URL, and the \u00a0, \xa0, \n and \/ of a script.
pub fn unescape(text: [u8]) -> Text {
  var bytes = List<u8>(), at = 0
  while at < text.size {
    if text[at] == '%' and hex_at(text, at + 1, 2) is some(code) {
      bytes.push(u8(code))
      at += 3
    } else if text[at] == '\\' and script_escape(text, at) is some((char, size)) {
      bytes.extend("{char}")
      at += size
    } else {
      bytes.push(text[at])
      at += 1
    }
  }

  encoding.decode(bytes)
}

// Returns none if that would change nothing.
pub fn unescape_if_any(text: Str) -> Text? {
  if not text.has('%') and not text.has('\\') { return none }

  unescaped = unescape(text)
  if unescaped == text { none } else { unescaped }
}

fn script_escape(text: [u8], at: Size) -> (Char, Int)? {
  letter = try text.get(at + 1)
  size = match letter {
    'u' => 4
    'x' => 2
    'n' | 'r' | 't' => return (' ', 2)
    '\\' | '/' | '"' | '\'' => return (Char(letter), 2)
    else => return none
  }

  (try Char.of(try hex_at(text, at + 2, size)), size + 2)
}

fn hex_at(text: [u8], at: Int, size: Int) -> u32? {
  u32.of(try (try text.slice(at, at + size)).parse_digits(16))
}
